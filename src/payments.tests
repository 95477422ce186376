import keys
import server/scenarios { anonymous }
import ./bodies { at_version, with_field }
import ./elm
import ./scene { join, race, with_server }

with scenarios
with Keys, keys.KeyChecks = scene.test_keys()

test "a payment is for the contract's lines, and none follows the final one" {
  with_server(() => {
    ann = join("ann")
    job = elm.finished_job(ann)
    expect anonymous().get("{job}/payments").int_at("size") == 2
    expect anonymous().get("{job}/payments/2").json_at("lines.2.amount") == "-2000.00"

    third = with_field(elm.first_payment, "number", 3)
    pays_no_line = with_field(third, "lines.rock.code", "gold")
    expect ann.post("{job}/payments", pays_no_line).text_at("field") == "lines[1].code"
    for late in [third, with_field(elm.final_payment, "number", 3)] {
      refused = ann.post("{job}/payments", late)
      expect refused.status() == 409 and refused.contains("after the final one")
    }

    expect ann.delete("{job}/change-orders/1").status() == 409
  })
}

test "a payment is corrected or deleted by its author or a reviewer" {
  with_server(() => {
    (ann, bo, rita) = (join("ann"), join("bo"), join("rita", :reviewer))
    payment = "{elm.finished_job(ann)}/payments/2"
    expect bo.put(payment, at_version(1, elm.final_payment)).status() == 403
      and bo.delete(payment).status() == 403
    expect ann.put(payment, at_version(1, elm.first_payment)).status() == 409
    dearer = with_field(elm.final_payment, "lines.fence.amount", 3100.5)
    expect ann.put(payment, at_version(1, dearer)).status() == 204
    expect bo.get(payment).json_at("lines.0.amount") == "3100.50"
    expect rita.delete(payment).status() == 204 and bo.get(payment).status() == 404
  })
}

test "when two volunteers enter the same payment at once, it's saved once" {
  with_server(() => {
    people = [join("ann"), join("bo")]
    payments = "{elm.awarded_job(people[0])}/payments"
    statuses = race(2, at => people[at].post(payments, elm.first_payment).status())
    expect statuses.sorted() == [201, 409]
  })
}

test "a retry doesn't pay twice, even if a reply is lost" {
  with_server(() => {
    ann = join("ann")
    payments = "{elm.awarded_job(ann)}/payments"
    retrying = ann.with_header("idempotency-key", "first")
    _ = simulate(only: [:lost_reply], () => retrying.post(payments, elm.first_payment))
    expect retrying.post(payments, elm.first_payment).status() == 201
    expect ann.get(payments).int_at("size") == 1
  })
}
