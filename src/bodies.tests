// The JSON that the server tests send. None of it is built from the routes' own types.
import json { Json }
import ./amounts { Money, Price, Quantity, Ratio }
import ./records { Decision, Paid, PaymentSheet, Review }

// ## Documents

// `changed` and `added` are the JSON of those lists' entries.
pub fn order(number: Int, changed: Str = "", added: Str = "") -> Text {
  """
    \{"number": {number}, "date": "2027-04-01", "reason": "Site conditions",
      "added": [{added}], "changed": [{changed}]}
    """
}

// Each of `lines` is a code, a quantity and an amount.
pub fn payment(number: Int, lines: [(Str, Int, Int)], is_final: Bool = false) -> Text {
  paid = lines.map(((code, quantity, amount)) => Paid {
    code,
    quantity: Quantity(quantity),
    amount: Money(amount),
  })

  json.encode(PaymentSheet { number, is_final, lines: paid })
}

// ## Links

// With no `factor`, the body leaves that field out.
pub fn proposal(line: Str = "ledge", item: Str = "rock", factor: Ratio? = none) -> Text {
  body = json.object().put("line", line).put("item", item).put("reason", "Renamed")
  if factor is some(given) { body.put("factor", given).finish() } else { body.finish() }
}

pub fn link_correction(factor: Ratio, reason: Str = "Two tons to the yard") -> Text {
  json.object().put("factor", factor).put("reason", reason).finish()
}

pub fn review(decision: Decision, version: Int?) -> Text {
  json.encode(Review { decision, version })
}

// ## Changing a document's body

// Makes a document's body into a correction of that version.
pub fn at_version(version: Int, body: Str) -> Text { "\{\"version\": {version}, {body[1..]}" }

// Gives a field another value. `field` is the document's own, such as "title", or has a list, a
// line's code and that line's field, as in "items.rock.unit".
pub fn with_field<T: Json>(body: Str, field: Str, value: T) -> Text {
  var document = parse(body), path = field.split('.').map(step => copy step)
  if path.size == 3 {
    lines = document.list_at(path[0]) else panic("the body has that list")
    at = lines.find_where(line => line.get("code")?.as_text() == path[1])
      else panic("the list has that code")
    path[1] = "{at}"
  }

  new = parse(json.encode(value))
  expect document.edit_at(path.map(step => step[..]), stale => stale = new) is not none
  document.json()
}

pub fn with_price(bid: Str, code: Str, price: Price) -> Text {
  with_field(bid, "prices.{code}.unit_price", price)
}

pub fn without_field(body: Str, field: Str) -> Text {
  var document = parse(body)
  expect document.remove(field) is not none
  document.json()
}

fn parse(text: Str) -> json.Tree { json.try_decode<json.Tree>(text) else panic("it's JSON") }
