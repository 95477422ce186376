import keys
import server/scenarios { Reply, anonymous, kill, start }
import ./ash
import ./bodies { at_version, payment, with_field }
import ./elm
import ./scene { decide, enter, expect_no_results, join, with_server }

with scenarios
with Keys, keys.KeyChecks = scene.test_keys()

fn of_both_bids(shown: Reply, field: Str) -> (Text, Text) {
  (shown.json_at("bids.0.{field}"), shown.json_at("bids.1.{field}"))
}

// ## Reading a report

test "anyone can read a finished job's report, even after a restart" {
  with_server(() => {
    job = elm.finished_job(join("ann"))
    kill()
    start([])

    shown = anonymous().get("{job}/report")
    expect shown.json_at("award") == "45400.00" and shown.json_at("paid") == "93900.00"
    expect shown.json_at("overrun") == "48500.00"
    expect shown.json_at("overrun_parts")
      == `{"quantity":-4000.00,"price":0.00,"new_work":52500.00}`
    expect shown.text_at("verdict") == "winner_is_lowest"

    // Bolt left the signs blank, so Acme's total leaves them out too.
    expect shown.text_at("lines.2.code") == "sign" and shown.text_at("lines.2.costs.1") == "unknown"
    expect shown.json_at("lines.2.costs.0.priced.as_built") == "400.00"
    expect shown.json_at("lines.3.costs") == `["unknown","unknown"]`
    expect shown.json_at("bids.0.as_built") == "41000.00"
    expect shown.json_at("bids.1.as_built") == "45800.00"
  })
}

test "a report has nothing from another contract" {
  with_server(() => {
    ann = join("ann")
    job = elm.finished_job(ann)
    before = ann.get("{job}/report").body
    other = enter(ann, "/contracts", with_field(elm.contract, "number", "27-02"))
    _ = enter(ann, "{other}/bids", elm.bolt_bid)
    _ = enter(ann, "{other}/payments", elm.first_payment)
    expect ann.get("{job}/report").body == before
    expect ann.get("{other}/report").text_at("code") == "no_winner"
    expect ann.get("/contracts/99/report").status() == 404
  })
}

test "a report that's read during a correction has all of it or none" {
  with_server(() => {
    ann = join("ann")
    job = elm.finished_job(ann)

    // The amounts and `is_final` are read by different statements.
    dearer = with_field(elm.final_payment, "lines.fence.amount", 3100)
    corrected = with_field(dearer, "is_final", false)
    scene.expect_all_or_none(anonymous(), "{job}/report", () => {
      ann.put("{job}/payments/2", at_version(1, corrected))
    })
  })
}

// ## Results wait until the job is finished

test "there's no verdict until every payment up to the final one is entered" {
  with_server(() => {
    ann = join("ann")
    job = elm.awarded_job(ann)
    _ = enter(ann, "{job}/payments", elm.first_payment)
    expect ann.get("{job}/report").text_at("verdict") == "too_early"
    _ = enter(ann, "{job}/payments", payment(3, [], is_final: true))
    expect ann.get("{job}/report").text_at("verdict") == "too_early"
    _ = enter(ann, "{job}/payments", payment(2, [("rock", 100, 1)]))
    expect ann.get("{job}/report").text_at("verdict") == "another_is_lower"
  })
}

test "a job that's built as estimated is never reported as an upset" {
  with_server(() => {
    job = ash.awarded_job()
    unpaid = job.get_report()
    expect_no_results(unpaid)
    expect unpaid.json_at("award") == "45000.00" and unpaid.json_at("paid") == "0.00"
    expect of_both_bids(unpaid, "rank_as_bid") == ("1", "2")

    _ = job.enter("payments", payment(1, [("rock", 10, 5000), ("pipe", 100, 4000)]))
    begun = job.get_report()
    expect_no_results(begun)
    expect begun.json_at("paid") == "9000.00"
    expect of_both_bids(begun, "as_built") == ("9000.00", "5800.00")

    _ = job.enter("payments", payment(2, [("pipe", 900, 36_000)], is_final: true))
    finished = job.get_report()
    expect finished.text_at("verdict") == "winner_is_lowest"
    expect finished.json_at("ranking_changed") == "false" and finished.json_at("upsets") == "[]"
    expect finished.json_at("overrun") == "0.00"
    expect finished.json_at("overrun_parts") == `{"quantity":0.00,"price":0.00,"new_work":0.00}`
    expect of_both_bids(finished, "rank_as_built") == ("1", "2")
  })
}

test "the results come with the last missing payment, and go again if it's removed" {
  with_server(() => {
    job = ash.awarded_job()
    _ = job.enter("payments", payment(2, [("rock", 90, 45_000)], is_final: true))
    expect_no_results(job.get_report())

    first = job.enter("payments", payment(1, [("pipe", 1000, 40_000), ("rock", 10, 5000)]))
    shown = job.get_report()
    expect shown.text_at("verdict") == "another_is_lower"
    expect of_both_bids(shown, "as_built") == ("90000.00", "58000.00")
    expect of_both_bids(shown, "rank_as_built") == ("2", "1")
    expect shown.int_at("upsets.size") == 1
    expect shown.json_at("upsets.0.lines") == `[{"code":"rock","swing":37800.00}]`
    expect shown.json_at("overrun") == "45000.00"
    expect shown.json_at("overrun_parts") == `{"quantity":45000.00,"price":0.00,"new_work":0.00}`

    expect job.ann.delete(first).status() == 204
    expect_no_results(job.get_report())
  })
}

test "a finished job has all of its results, even with nothing to compare" {
  with_server(() => {
    job = ash.awarded_job([ash.acme_bid])
    whole_job = payment(1, [("pipe", 1000, 41_000), ("rock", 10, 5000)], is_final: true)
    _ = job.enter("payments", whole_job)

    shown = job.get_report()
    expect shown.text_at("verdict") == "nothing_to_compare"
    expect shown.json_at("ranking_changed") == "false" and shown.json_at("upsets") == "[]"
    expect shown.int_at("bids.0.rank_as_built") == 1 and shown.json_at("overrun") == "1000.00"
    for parts in ["overrun_parts", "lines.0.overrun_parts"] {
      expect shown.json_at(parts) == `{"quantity":0.00,"price":1000.00,"new_work":0.00}`
    }
  })
}

// ## What a verdict leaves out

fn expect_left_out(job: ash.Job, verdict: Str, left_out: Str, paid: Str) {
  shown = job.get_report()
  expect shown.text_at("verdict") == verdict and shown.json_at("paid") == paid
  expect shown.json_at("paid_left_out") == left_out
}

test "a verdict says how much was paid for the work that it leaves out" {
  with_server(() => {
    job = ash.finished_job()
    link = job.propose(factor: 0.5)
    expect_left_out(job, "winner_is_lowest", left_out: "55000.00", paid: "95000.00")

    expect decide(scene.admin(), link, :approve) == 204
    expect_left_out(job, "another_is_lower", left_out: "0.00", paid: "95000.00")

    _ = job.enter("bids", `{"bidder":"Cole","prices":[{"code":"pipe","unit_price":60}]}`)
    expect_left_out(job, "winner_is_lowest", left_out: "55000.00", paid: "95000.00")
  })
}

test "a rival can be lower on the compared lines, though the ranking didn't change" {
  with_server(() => {
    only_pipe = `{"bidder":"Bolt","prices":[{"code":"pipe","unit_price":39}]}`
    job = ash.awarded_job([ash.acme_bid, only_pipe])
    whole_job = payment(1, [("pipe", 1000, 40_000), ("rock", 10, 5000)], is_final: true)
    _ = job.enter("payments", whole_job)
    expect_left_out(job, "another_is_lower", left_out: "5000.00", paid: "45000.00")

    shown = job.get_report()
    expect shown.json_at("ranking_changed") == "false" and shown.json_at("upsets") == "[]"
    expect shown.json_at("overrun") == "0.00"
    for total in ["as_bid", "as_built"] {
      expect of_both_bids(shown, total) == ("40000.00", "39000.00")
      expect of_both_bids(shown, "rank_{total}") == ("2", "1")
    }
  })
}

test "an unfinished job and its forecast also say how much is left out, after any credits" {
  with_server(() => {
    job = ash.ledge_job()
    _ = job.enter("payments", payment(1, [("pipe", 100, 4000), ("ledge", 20, 5500)]))
    _ = job.propose(factor: 0.5)
    expect_left_out(job, "too_early", left_out: "5500.00", paid: "9500.00")
    expect job.get_forecast().json_at("expected.paid_left_out") == "55000.00"

    _ = job.enter("payments", payment(2, [("ledge", -2, -550)]))
    expect_left_out(job, "too_early", left_out: "4950.00", paid: "8950.00")
  })
}

// ## A finished job with no compared work built

fn expect_nothing_to_compare(job: ash.Job, overrun: Str) {
  shown = job.get_report()
  expect shown.text_at("verdict") == "nothing_to_compare"
  expect shown.json_at("ranking_changed") == "false" and shown.json_at("upsets") == "[]"
  expect of_both_bids(shown, "as_built") == ("0.00", "0.00")
  expect of_both_bids(shown, "rank_as_built") == ("1", "1")
  expect of_both_bids(shown, "rank_as_bid") == ("1", "2")
  expect shown.json_at("overrun") == overrun
  expect scene.admin().get("{job.path}/forecast").json_at("expected") == shown.body
}

fn expect_bolt_is_lower(job: ash.Job, acme: Str, bolt: Str) {
  shown = job.get_report()
  expect shown.text_at("verdict") == "another_is_lower"
  expect of_both_bids(shown, "as_built") == (acme, bolt)
}

test "a job with nothing built isn't a tie" {
  with_server(() => {
    job = ash.ledge_job()
    _ = job.enter("payments", payment(1, [], is_final: true))
    expect_nothing_to_compare(job, overrun: "-45000.00")
  })
}

test "a job with only new work built has nothing to compare, until that's linked" {
  with_server(() => {
    job = ash.ledge_job()
    _ = job.enter("payments", payment(1, [("ledge", 200, 55_000)], is_final: true))
    link = job.propose(factor: 0.5)
    expect_nothing_to_compare(job, overrun: "10000.00")
    expect job.get_report().json_at("paid_left_out") == "55000.00"

    expect decide(scene.admin(), link, :approve) == 204
    expect_bolt_is_lower(job, acme: "50000.00", bolt: "8000.00")
  })
}

test "an empty final payment still gives a verdict on the work that was built before it" {
  with_server(() => {
    job = ash.ledge_job()
    _ = job.enter("payments", payment(1, [("pipe", 1000, 40_000), ("ledge", 200, 55_000)]))
    _ = job.enter("payments", payment(2, [], is_final: true))
    link = job.propose(factor: 0.5)
    expect decide(scene.admin(), link, :approve) == 204
    expect_bolt_is_lower(job, acme: "90000.00", bolt: "58000.00")
  })
}
