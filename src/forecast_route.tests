import keys
import server/scenarios { anonymous }
import ./amounts { LineQuantity, Money }
import ./ash
import ./bodies { at_version, order, payment, with_field, with_price }
import ./forecast { Forecast }
import ./overrun { Overrun }
import ./scene { admin, decide, with_server }
import ./tipping { TippingPoint }

with scenarios
with Keys, keys.KeyChecks = scene.test_keys()

fn enter_order(job: ash.Job, number: Int, changed: Str = "", added: Str = "") -> Text {
  job.enter("change-orders", order(number, changed, added))
}

const ledge: Str =
  `{"code":"ledge","description":"Ledge","unit":"CY","quantity":100,"unit_price":550}`

fn parts(quantity: Money = 0, price: Money = 0, new_work: Money = 0) -> Overrun {
  Overrun { quantity, price, new_work }
}

fn as_built(shown: Forecast) -> List<Money> { shown.expected.bids.map(bid => bid.as_built) }

fn bolt_after(growth: LineQuantity) -> TippingPoint { TippingPoint { bidder: "Bolt", growth } }

const cole_bid: Str = """
  \{"bidder": "Cole", "prices": [\{"code": "pipe", "unit_price": 46},
    \{"code": "rock", "unit_price": 290}]}
  """

test "a forecast is only for those who are signed in" {
  with_server(() => {
    job = ash.awarded_job()
    path = "{job.path}/forecast"
    for caller in [job.ann, job.rita, admin()] { expect caller.get(path).status() == 200 }

    expect anonymous().get(path).status() == 401
    expect admin().delete("/accounts/2/token").status() == 204
    expect job.get_forecast().status() == 401
  })
}

test "a forecast needs a contract that has a winner" {
  with_server(() => {
    job = ash.awarded_job([ash.bolt_bid])
    expect job.get_forecast().status() == 409 and job.get_forecast().text_at("code") == "no_winner"
    expect job.ann.get("/contracts/99/forecast").status() == 404
  })
}

test "a job that hasn't begun is forecast as it was bid" {
  with_server(() => {
    job = ash.awarded_job([ash.acme_bid, ash.bolt_bid, cole_bid])
    shown = job.forecast()
    expect not shown.is_final and shown.paid == 0 and shown.remaining_cost == 45_000
    expect shown.expected.verdict == :winner_is_lowest and shown.expected.overrun == 0

    // Cole is second, but would need 18.5715. Pipe has no tipping point.
    expect job.get_forecast().json_at("lines.1.tipping_point")
      == `{"bidder":"Bolt","growth":13.8096}`
    expect job.get_forecast().json_at("lines.0")
      == """
        \{"code":"pipe","authorized":1000.0000,"built":0.0000,"remaining":1000.0000,
        "unit_price":40.00000,"remaining_cost":40000.00,"warnings":[]}
        """.replace("\n", "")
  })
}

test "a forecast warns of work that was paid beyond what's authorized" {
  with_server(() => {
    job = ash.awarded_job()
    _ = job.enter("payments", payment(1, [("pipe", 100, 4000), ("rock", 30, 15_000)]))
    shown = job.forecast()
    (pipe, rock) = (shown.lines[0], shown.lines[1])
    expect rock.authorized == 10 and rock.built == 30 and rock.remaining == 0
    expect job.get_forecast().json_at("lines.1.warnings") == `["over_authorized"]`
    expect pipe.remaining == 900 and pipe.remaining_cost == 36_000
    expect shown.paid == 19_000 and shown.expected.paid == 55_000
    expect shown.expected.overrun == 10_000
    expect shown.expected.overrun_parts == parts(quantity: 10_000)
    expect shown.expected.verdict == :another_is_lower and as_built(shown) == [55_000, 52_400]
    expect shown.lines.all(line => line.tipping_point is none)
    scene.expect_no_results(job.get_report())
  })
}

test "a forecast counts an advance twice, since it has no quantity" {
  with_server(() => {
    job = ash.awarded_job()
    _ = job.enter("payments", payment(1, [("pipe", 0, 20_000)]))
    shown = job.forecast()
    pipe = shown.lines[0]
    expect pipe.remaining == 1000 and pipe.remaining_cost == 40_000 and pipe.warnings == []
    expect shown.expected.paid == 65_000 and shown.expected.overrun == 20_000
    expect shown.expected.overrun_parts == parts(price: 20_000)
  })
}

test "a job that has used all 300 payment numbers still has a forecast" {
  with_server(() => {
    job = ash.awarded_job()
    for number in 1..=300 {
      _ = job.enter("payments", payment(number, [("pipe", 1, 40)]))
    }

    expect job.report().verdict == :too_early

    shown = job.forecast()
    expect shown.paid == 12_000 and shown.remaining_cost == 33_000
    expect shown.expected.paid == 45_000
  })
}

test "a forecast takes the highest-numbered order's price, whichever was entered last" {
  with_server(() => {
    job = ash.awarded_job()
    _ = enter_order(job, 2, `{"code":"rock","quantity_change":40,"unit_price":450}`)
    _ = enter_order(job, 1, `{"code":"rock","quantity_change":50,"unit_price":480}`)
    _ = job.enter("payments", payment(1, [("rock", 10, 5000)]))
    shown = job.forecast()
    rock = shown.lines[1]
    expect rock.authorized == 100 and rock.remaining == 90
    expect rock.unit_price == 450 and rock.remaining_cost == 40_500
    expect shown.expected.paid == 85_500 and shown.expected.overrun == 40_500
    expect shown.expected.overrun_parts == parts(quantity: 45_000, price: -4500)
    expect as_built(shown) == [90_000, 58_000]
  })
}

test "a forecast counts the order that added a line among those that price it" {
  with_server(() => {
    job = ash.awarded_job()
    adding = enter_order(job, 5, added: ledge)
    earlier = enter_order(job, 4, `{"code":"ledge","unit_price":700}`)
    expect job.forecast().lines[2].unit_price == 550

    repriced = order(5, `{"code":"ledge","unit_price":500}`, added: ledge)
    expect job.ann.put(adding, at_version(1, repriced)).status() == 204
    _ = enter_order(job, 11, `{"code":"ledge","quantity_change":1}`)
    expect job.forecast().lines[2].unit_price == 500

    expect job.ann.put(earlier, at_version(1, order(10, `{"code":"ledge","unit_price":700}`)))
        .status()
      == 204
    expect job.forecast().lines[2].remaining_cost == 70_700
  })
}

test "a forecast follows a link once it's approved, and is the report once the job is finished" {
  with_server(() => {
    job = ash.awarded_job()
    _ = enter_order(job, 1, `{"code":"rock","quantity_change":-10}`, added: ledge)
    unlinked = job.forecast()
    link = job.propose()
    expect job.forecast() == unlinked
    expect unlinked.expected.overrun == 50_000 and unlinked.expected.verdict == :winner_is_lowest
    expect unlinked.expected.overrun_parts == parts(quantity: -5000, new_work: 55_000)
    expect unlinked.lines[1].tipping_point == bolt_after(23.8096)

    expect decide(admin(), link, :approve) == 204
    linked = job.forecast()
    expect linked.expected.overrun_parts == parts(quantity: 45_000, price: 5000)
    expect linked.expected.verdict == :another_is_lower and linked.lines[1].tipping_point is none
    expect linked.lines[2].code == "ledge" and linked.lines[2].remaining == 100
    expect linked.lines[2].remaining_cost == 55_000

    whole_job = payment(1, [("pipe", 900, 36_000), ("ledge", 110, 60_500)], is_final: true)
    _ = job.enter("payments", whole_job)
    finished = job.forecast()
    expect finished.is_final and finished.lines.all(line => line.remaining == 0)
    expect finished.lines[2].warnings == [:over_authorized]
    expect job.get_forecast().json_at("expected") == job.get_report().body
    expect finished.expected.overrun == 51_500
  })
}

test "a forecast gives no cost to work that has no price" {
  with_server(() => {
    only_pipe = `{"bidder":"Acme","is_winner":true,"prices":[{"code":"pipe","unit_price":40}]}`
    job = ash.awarded_job([only_pipe, ash.bolt_bid])
    expect job.get_forecast().json_at("lines.1")
      == """
        \{"code":"rock","authorized":10.0000,"built":0.0000,"remaining":10.0000,
        "remaining_cost":0.00,"warnings":["no_price"]}
        """.replace("\n", "")
    expect job.forecast().expected.paid == 40_000

    _ = enter_order(job, 1, `{"code":"rock","unit_price":100}`)
    shown = job.forecast()
    expect shown.lines[1].warnings == []
    expect shown.expected.overrun == 1000 and shown.expected.overrun_parts == parts(new_work: 1000)
    expect shown.expected.lines[1].costs[0] == :unknown
  })
}

test "a forecast adds up all the changes before it takes a negative total as 0" {
  with_server(() => {
    job = ash.awarded_job()
    _ = enter_order(job, 1, `{"code":"rock","quantity_change":-25}`)
    rock = job.forecast().lines[1]
    expect rock.authorized == 0 and rock.warnings == [:below_zero]

    _ = enter_order(job, 2, `{"code":"rock","quantity_change":20}`)
    shown = job.forecast()
    expect shown.lines[1].authorized == 5 and shown.lines[1].warnings == []
    expect shown.expected.overrun == -2500
    expect shown.lines[1].tipping_point == bolt_after(18.8096)
  })
}

test "a forecast has no tipping points for a tie, or once the job is finished" {
  with_server(() => {
    job = ash.awarded_job([ash.acme_bid, with_price(ash.bolt_bid, "pipe", 44.2)])
    expect job.forecast().expected.verdict == :tied
    expect job.forecast().lines[1].tipping_point is none

    // Payment 1 is missing, so the job isn't finished yet.
    _ = enter_order(job, 1, `{"code":"rock","quantity_change":-1}`)
    _ = job.enter("payments", payment(2, [("pipe", 1000, 40_000)], is_final: true))
    expect job.forecast().lines[1].tipping_point == bolt_after(1)

    _ = job.enter("payments", payment(1, []))
    expect job.forecast().expected.verdict == :winner_is_lowest
    expect job.forecast().lines[1].tipping_point is none
  })
}

test "a forecast's tipping point counts what's linked to the item toward its billion" {
  with_server(() => {
    job = ash.awarded_job([ash.acme_bid, with_price(ash.bolt_bid, "rock", 499.99999)])
    _ = enter_order(job, 1, `{"code":"rock","quantity_change":-10}`, added: ledge)
    expect job.forecast().lines[1].tipping_point == bolt_after(1_000_000_000)

    // The linked 100 close the gap by a tenth of a cent, which is rounded away.
    expect decide(admin(), job.propose(), :approve) == 204
    expect job.forecast().expected.verdict == :winner_is_lowest
    expect job.forecast().lines[1].tipping_point is none
  })
}

test "a forecast that's out of range is refused, and the order behind it isn't" {
  with_server(() => {
    job = ash.awarded_job()
    before = job.get_report().body
    huge = enter_order(job, 1, `{"code":"pipe","quantity_change":1000000000}`)
    expect job.get_forecast().status() == 409 and job.get_forecast().text_at("field") == "line pipe"
    expect job.get_report().body == before

    expect job.ann.delete(huge).status() == 204
    expect job.forecast().remaining_cost == 45_000
  })
}

test "a forecast is refused if a link or a rival's price takes it out of range" {
  with_server(() => {
    job = ash.awarded_job()
    _ = enter_order(job, 1, added: with_field(ledge, "quantity", 1000))
    link = job.propose(factor: 1_000_000)
    expect job.get_forecast().status() == 200
    expect decide(admin(), link, :approve) == 204
    expect job.get_forecast().status() == 409 and job.get_forecast().text_at("field") == "line rock"
    expect decide(admin(), link, :revoke) == 204

    _ = job.enter("bids", with_price(cole_bid, "rock", 10_000_000_000))
    _ = enter_order(job, 2, `{"code":"rock","quantity_change":90}`)
    expect job.get_forecast().status() == 200
    _ = enter_order(job, 3, `{"code":"rock","quantity_change":0.0001}`)
    expect job.get_forecast().status() == 409 and job.get_forecast().text_at("field") == "line rock"
  })
}

test "a forecast that's read during a correction has all of it or none" {
  with_server(() => {
    job = ash.awarded_job()
    entered = enter_order(job, 1, `{"code":"rock","quantity_change":5}`)

    // The lines and the changes to them are read by different statements.
    corrected = order(2, `{"code":"rock","quantity_change":-10}`, added: ledge)
    scene.expect_all_or_none(job.ann, "{job.path}/forecast", () => {
      job.ann.put(entered, at_version(1, corrected))
    })
  })
}
