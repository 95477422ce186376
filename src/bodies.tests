// The JSON that the server tests send. None of it is built from the routes' own types.
import json
import ./amounts { Money, Quantity, Ratio }
import ./records { Decision, Paid, PaymentSheet, Review }

// ## Documents

// `changed` and `added` are the JSON of those lists' entries.
pub fn order(number: Int, changed: Str = "", added: Str = "") -> Text {
  """
    \{"number": {number}, "date": "2027-04-01", "reason": "Site conditions",
      "added": [{added}], "changed": [{changed}]}
    """
}

// Each of `lines` is a code, a quantity and an amount.
pub fn payment(number: Int, lines: [(Str, Int, Int)], is_final: Bool = false) -> Text {
  paid = lines.map(((code, quantity, amount)) => Paid {
    code,
    quantity: Quantity(quantity),
    amount: Money(amount),
  })

  json.encode(PaymentSheet { number, is_final, lines: paid })
}

// Makes a document's body into a correction of that version.
pub fn at_version(version: Int, body: Str) -> Text { "\{\"version\": {version}, {body[1..]}" }

// ## Links

// With no `factor`, the body leaves that field out.
pub fn proposal(line: Str = "ledge", item: Str = "rock", factor: Ratio? = none) -> Text {
  body = json.object().put("line", line).put("item", item).put("reason", "Renamed")
  if factor is some(given) { body.put("factor", given).finish() } else { body.finish() }
}

pub fn link_correction(factor: Ratio, reason: Str = "Two tons to the yard") -> Text {
  json.object().put("factor", factor).put("reason", reason).finish()
}

pub fn review(decision: Decision, version: Int?) -> Text {
  json.encode(Review { decision, version })
}
