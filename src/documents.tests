// The rules for correcting any kind of document. A link has its own, which links.tests covers.
import json
import keys
import server/scenarios { anonymous }
import ./ash
import ./bodies { at_version, with_field, with_price, without_field }
import ./elm
import ./scene { decide, enter, join, race, read_copy, with_server }

with scenarios
with Keys, keys.KeyChecks = scene.test_keys()

// `path` is that of Ash Street's document of this kind, and for a bid it's the losing one. A
// correction changes a `heading`, or a `figure` in the first of the `rows`, which has `places`.
table Kind | path: Str                      | heading: Str | rows: Str | figure: Str  | places: Size {
  contract | "/contracts/1"                 | "title"      | "items"   | "quantity"   | 4
  bid      | "/contracts/1/bids/2"          | "bidder"     | "prices"  | "unit_price" | 5
  order    | "/contracts/1/change-orders/1" | "reason"     | "added"   | "quantity"   | 4
  payment  | "/contracts/1/payments/1"      | "date"       | "lines"   | "amount"     | 2
}

// Ann has entered all of Ash Street, and Rita has approved its link.
fn linked_job(losing_bid: Str = ash.bolt_bid) -> ash.Job {
  job = ash.finished_job([ash.acme_bid, losing_bid])
  expect decide(job.rita, job.propose(factor: 0.5), :approve) == 204
  job
}

// ## Versions
// People act on copies that they read earlier, and send back the version that they were shown.

fn version_of(path: Str) -> Int { anonymous().get(path).int_at("version") }

fn mistyped_bid() -> Text {
  with_price(with_field(ash.bolt_bid, "bidder", "Blot"), "rock", 800)
}

test "an old copy doesn't undo a correction" {
  with_server(() => {
    (job, bid) = (linked_job(mistyped_bid()), Kind.bid.path)
    old_copy = read_copy(bid).json()
    expect job.rita.put(bid, with_price(old_copy, "rock", 80)).status() == 204
    expect job.report().verdict == :another_is_lower

    refused = job.ann.put(bid, with_field(old_copy, "bidder", "Bolt"))
    expect job.report().verdict == :another_is_lower
    expect refused.status() == 409 and refused.contains("read it again")
  })
}

test "a bid's correction has to name its current version" {
  with_server(() => {
    (job, bid) = (linked_job(mistyped_bid()), Kind.bid.path)
    repriced = with_price(mistyped_bid(), "rock", 80)
    expect job.rita.put(bid, at_version(1, repriced)).status() == 204

    renamed = with_field(mistyped_bid(), "bidder", "Bolt")
    for version in [1, 3, 0] {
      expect job.ann.put(bid, at_version(version, renamed)).status() == 409
    }

    unnamed = job.ann.put(bid, renamed)
    expect unnamed.status() == 400 and unnamed.text_at("field") == "version"
    expect join("bo").put(bid, at_version(1, renamed)).status() == 403
    expect anonymous().get(bid).text_at("bidder") == "Blot" and version_of(bid) == 2
    expect job.report().verdict == :another_is_lower

    expect job.ann.put(bid, at_version(2, ash.bolt_bid)).status() == 204
    expect version_of(bid) == 3 and version_of(job.path) == 1
    listed = anonymous().get("{job.path}/bids")
    expect listed.int_at("0.version") == 1 and listed.int_at("1.version") == 3
  })
}

test "a version is corrected once, and is shown in lists but not in a report or a forecast" {
  with_server(() => {
    job = linked_job()
    for (path, corrected) in [
      (job.path, with_field(ash.contract, "title", "Oak Street")),
      (Kind.order.path, with_field(ash.ledge_order, "date", "2027-04-02")),
      (Kind.payment.path, with_field(ash.only_payment(), "date", "2027-05-02")),
    ] {
      expect job.ann.put(path, corrected).status() == 400 and version_of(path) == 1
      expect job.ann.put(path, at_version(1, corrected)).status() == 204
      expect job.ann.put(path, at_version(1, corrected)).status() == 409 and version_of(path) == 2
    }

    expect anonymous().get("/contracts").int_at("items.0.version") == 2
    for kind in ["change-orders", "payments"] {
      expect anonymous().get("{job.path}/{kind}").int_at("0.version") == 2
    }

    for kind in ["report", "forecast"] {
      shown = job.ann.get("{job.path}/{kind}")
      expect shown.status() == 200 and not shown.body.contains("version")
    }
  })
}

test "of two corrections of one version at once, one is saved, and its retry changes nothing" {
  with_server(() => {
    job = linked_job()
    people = [
      job.ann.with_header("idempotency-key", "a"),
      job.rita.with_header("idempotency-key", "r"),
    ]
    amounts = [40_001, 40_002]
    sent = amounts.map(
      amount => at_version(1, with_field(ash.only_payment(), "lines.pipe.amount", amount))
    )
    statuses = race(2, at => people[at].put(Kind.payment.path, sent[at]).status())
    expect statuses.sorted() == [204, 409]

    saved = if statuses[0] == 204 { 0 } else { 1 }
    shown = anonymous().get(Kind.payment.path)
    expect shown.json_at("lines.1.amount") == "{amounts[saved]}.00" and shown.int_at("version") == 2
    expect people[saved].put(Kind.payment.path, sent[saved]).status() == 204
    expect anonymous().get(Kind.payment.path).body == shown.body
  })
}

// Each `mark` gives another value. A date suits every heading.
fn change_heading(edit document: json.Tree, kind: Kind, mark: Int) {
  expect document.put(kind.heading, :text("{2030 + mark}-01-01"))
}

fn change_figure(edit document: json.Tree, kind: Kind, mark: Int) {
  var rows = copy document.list_at(kind.rows) else panic("a document has rows")
  figure = json.decode<json.Tree>("{mark + 1}.{"0".repeat(kind.places)}")
  expect rows[0].put(kind.figure, figure) and document.put(kind.rows, :list(rows))
}

type Action = reread | fix_heading | fix_figure | resend
data Step { is_anns: Bool, action: Action }
type Steps = List<Step> where it.size <= 12

// `corrections` is how many the document had had when it was read.
data Copied { document: json.Tree, corrections: Int }

test "a correction is saved just if nobody has made another since its copy was read" (
  steps: Steps,
) {
  with_server(() => {
    job = linked_job()
    for kind in Kind.all {
      path = kind.path
      var stored = read_copy(path), corrections = 0
      var copies = List.filled(2, Copied { document: stored, corrections })
      for mark, step in steps {
        edit own = copies[Int(step.is_anns)]
        match step.action {
          :reread => {
            own = Copied { document: read_copy(path), corrections }
            continue
          }
          :fix_heading => change_heading(edit own.document, kind, mark)
          :fix_figure => change_figure(edit own.document, kind, mark)
          :resend => {}
        }

        (sender, is_current) =
          (if step.is_anns { job.ann } else { job.rita }, own.corrections == corrections)
        expect sender.put(path, own.document.json()).status() == if is_current { 204 } else { 409 }
        if is_current {
          corrections += 1
          stored = copy own.document
          expect stored.put("version", :number(json.Number.from_int(1 + corrections)))
        }

        expect read_copy(path) == stored
      }
    }
  })
}

// ## Missing fields

// This takes the fields from the document as it's read, so it also covers ones that are added
// later.
test "a correction has to give every field of the document that it replaces" {
  with_server(() => {
    job = linked_job()
    path = each(Kind.all).path
    stored = read_copy(path)
    for member in stored.root().entries() {
      field = member.name
      whole = stored.json()
      for partial in [without_field(whole, field), with_field(whole, field, json.Tree.null)] {
        refused = job.ann.put(path, partial)
        expect read_copy(path) == stored
        expect refused.status() == 400 and refused.text_at("field") == field
      }
    }

    expect job.ann.put(path, stored.json()).status() == 204
  })
}

test "a correction can't leave out whether a bid won, but can say that it didn't" {
  with_server(() => {
    ann = join("ann")
    job = elm.awarded_job(ann)
    published = anonymous().get("{job}/report").body

    partial = without_field(elm.acme_bid, "is_winner")
    refused = ann.put("{job}/bids/1", at_version(1, partial))
    expect anonymous().get("{job}/report").body == published
    expect refused.status() == 400 and refused.text_at("field") == "is_winner"

    losing = with_field(elm.acme_bid, "is_winner", false)
    expect ann.put("{job}/bids/1", at_version(1, losing)).status() == 204
    expect anonymous().get("{job}/report").text_at("code") == "no_winner"

    new = enter(ann, "{job}/bids", with_field(partial, "bidder", "Cole"))
    expect ann.get(new).json_at("is_winner") == "false"
  })
}

test "a correction can't leave out an order's lines, but can send none" {
  with_server(() => {
    job = ash.ledge_job()
    order = "{job.path}/change-orders/1"
    for field in ["added", "changed"] {
      refused = job.ann.put(order, without_field(read_copy(order).json(), field))
      expect job.get_forecast().json_at("expected.paid") == "95000.00"
      expect refused.status() == 400 and refused.text_at("field") == field
      expect job.ann.get(order).int_at("version") == 1
    }

    emptied = `{"version":1,"number":1,"date":"2027-04-02","reason":"Void","added":[],"changed":[]}`
    expect job.ann.put(order, emptied).status() == 204
    expect job.get_forecast().json_at("expected.paid") == "45000.00"

    new = job.ann.get(
      job.enter("change-orders", `{"number":2,"date":"2027-05-01","reason":"Rain"}`)
    )
    expect new.json_at("added") == "[]" and new.json_at("changed") == "[]"
  })
}

test "a correction's change to a line keeps nothing from the one that it replaces" {
  with_server(() => {
    job = ash.awarded_job()
    both = bodies.order(1, `{"code":"rock","quantity_change":90,"unit_price":450}`)
    entered = job.enter("change-orders", both)
    expect job.forecast().expected.paid == 85_000

    only_quantity = bodies.order(1, `{"code":"rock","quantity_change":90}`)
    expect job.correct(entered, at_version(1, only_quantity)) == 204
    expect job.forecast().expected.paid == 90_000

    only_price = bodies.order(1, `{"code":"rock","unit_price":450}`)
    expect job.correct(entered, at_version(2, only_price)) == 204
    expect job.forecast().expected.paid == 44_500
  })
}

test "a correction can't leave out whether a payment is final, but can say that it isn't" {
  with_server(() => {
    job = ash.ledge_job()
    payment = job.enter("payments", ash.only_payment())
    published = job.get_report().body

    partial = without_field(ash.only_payment(), "is_final")
    refused = job.ann.put(payment, at_version(1, partial))
    expect job.get_report().body == published
    expect refused.status() == 400 and refused.text_at("field") == "is_final"

    not_final = with_field(ash.only_payment(), "is_final", false)
    expect job.ann.put(payment, at_version(1, not_final)).status() == 204
    expect job.get_report().text_at("verdict") == "too_early"

    new = job.enter("payments", `{"number":2,"date":"2027-06-01","lines":[]}`)
    expect job.ann.get(new).json_at("is_final") == "false"
  })
}
