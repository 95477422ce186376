import keys
import sim
import tasks
import server/scenarios { anonymous, kill, start }
import ./scene {
  awarded_job, bolt_bid, elm_street, enter, finished_job, first_payment, join, with_server,
}

import ./walk

with scenarios
with Keys, keys.KeyChecks = scene.test_keys()

fn rock_payment(number: Int, quantity: Int) -> Text {
  """
    \{"number": {number}, "date": "2027-06-30",
      "lines": [\{"code": "rock", "quantity": {quantity}, "amount": 1}]}
    """
}

test "anyone can read a finished job's report, even after a restart" {
  with_server(() => {
    job = finished_job(join("ann"))
    kill()
    start([])

    shown = anonymous().get("{job}/report")
    expect shown.json_at("award") == "45400.00" and shown.json_at("paid") == "93900.00"
    expect shown.json_at("overrun") == "48500.00"
    expect shown.json_at("overrun_parts")
      == `{"quantity":-4000.00,"price":0.00,"new_work":52500.00}`
    expect shown.text_at("verdict") == "winner_is_lowest"

    // Bolt left the signs blank, so Acme's total leaves them out too.
    expect shown.text_at("lines.2.code") == "sign" and shown.text_at("lines.2.costs.1") == "unknown"
    expect shown.json_at("lines.2.costs.0.priced.as_built") == "400.00"
    expect shown.json_at("lines.3.costs") == `["unknown","unknown"]`
    expect shown.json_at("bids.0.as_built") == "41000.00"
    expect shown.json_at("bids.1.as_built") == "45800.00"
  })
}

test "a report has nothing from another contract" {
  with_server(() => {
    ann = join("ann")
    job = finished_job(ann)
    before = ann.get("{job}/report").body
    other = enter(ann, "/contracts", elm_street.replace("27-01", "27-02"))
    _ = enter(ann, "{other}/bids", bolt_bid)
    _ = enter(ann, "{other}/payments", first_payment)
    expect ann.get("{job}/report").body == before
    expect ann.get("{other}/report").text_at("code") == "no_winner"
    expect ann.get("/contracts/99/report").status() == 404
  })
}

test "there's no verdict until every payment up to the final one is entered" {
  with_server(() => {
    ann = join("ann")
    job = awarded_job(ann)
    _ = enter(ann, "{job}/payments", first_payment)
    expect ann.get("{job}/report").text_at("verdict") == "too_early"
    _ = enter(ann, "{job}/payments", `{"number":3,"date":"2027-07-31","is_final":true,"lines":[]}`)
    expect ann.get("{job}/report").text_at("verdict") == "too_early"
    _ = enter(ann, "{job}/payments", rock_payment(2, 100))
    expect ann.get("{job}/report").text_at("verdict") == "another_is_lower"
  })
}

test "a change that would make a line too large to price is refused" {
  with_server(() => {
    ann = join("ann")
    job = awarded_job(ann)
    expect ann.put("{job}/bids/2", bolt_bid.replace("50", "10000000000")).text_at("field")
      == "line pipe"
    expect ann.put("{job}/bids/2", bolt_bid.replace("80", "10000000000")).status() == 204
    expect ann.post("{job}/payments", rock_payment(1, 101)).status() == 409
    expect ann.put(job, elm_street.replace(": 10}", ": 101}")).status() == 409
    expect ann.get("{job}/report").status() == 200
  })
}

test "corrections can't take a quantity below zero, even if they're entered at once" {
  with_server(() => {
    people = [join("ann"), join("bo")]
    job = awarded_job(people[0])
    first = enter(people[0], "{job}/payments", rock_payment(1, 10))
    scene.open_connections()
    statuses =
      tasks.map_index(2, at => people[at].post("{job}/payments", rock_payment(2 + at, -6)).status())
    expect statuses.sorted() == [201, 409]
    expect people[0].delete(first).status() == 409
    expect anonymous().get("{job}/report").json_at("lines.1.built") == "4.0000"
  })
}

type FewSeeds = sim.Seed where it < 8

test "the report follows the documents through corrections, deletions and reviews" (
  seed: FewSeeds,
) {
  set_time_limit(5m)
  with_server(() => walk.run(seed, contracts: 6, steps: 100))
}

test "a report that's read during a correction has all of it or none" {
  with_server(() => {
    ann = join("ann")
    job = finished_job(ann)
    before = ann.get("{job}/report").body

    // The amounts and `is_final` are read by different statements.
    corrected = scene.final_payment.replace("3000", "3100").replace("true", "false")
    scene.open_connections()
    replies = simulate(only: [], () => tasks.map_index(4, at => {
      if at == 0 { ann.put("{job}/payments/2", corrected) } else { anonymous().get("{job}/report") }
    }))

    after = ann.get("{job}/report").body
    expect replies[0].status() == 204 and after != before
    expect replies[1..].all(reply => reply.body == before or reply.body == after)
  })
}

test "a link and a price that are only too large together can't both be saved" {
  with_server(() => {
    (ann, rita) = (join("ann"), join("rita", :reviewer))
    job = finished_job(ann)
    link =
      enter(ann, "{job}/links", `{"line":"ledge","item":"rock","factor":1000000,"reason":"Typo"}`)
    scene.open_connections()
    statuses = simulate(only: [], () => tasks.map_index(2, at => {
      if at == 0 {
        return ann.put("{job}/bids/2", bolt_bid.replace("80", "80000")).status()
      }

      rita.post("{link}/review", `{"decision":"approve"}`).status()
    }))

    expect statuses.sorted() == [204, 409]
    expect anonymous().get("{job}/report").status() == 200
  })
}
