// A slow, plain model of a forecast, worked out from the documents one change order at a time. It
// shares the program's records, and none of its functions.
import ./amounts { Money, Quantity, UnitPrice }
import ./forecast { Forecast }
import ./ledger { Ledger }
import ./model
import ./records { Entered, Paid, PaymentSheet, Records }
import ./remaining { ForecastLine, Warning }
import ./report { Report }
import ./tipping { TippingPoint }
import ./work { Line }

// What's left of a line. Unlike the program's, it may be out of range.
data Left {
  line: Line,
  authorized: Quantity,
  remaining: Quantity,
  unit_price: UnitPrice?,
  cents: i128,
  warnings: List<Warning>,
}

fn left_of(line: Line, now: Records) -> Left {
  ledger = now.ledger()
  winner = ledger.bids.first_where(bid => bid.is_winner) else panic("there's a winner")
  var total: Quantity = line.estimated, unit_price: UnitPrice? = winner.prices.get(line.code)
  for order in now.orders.map(order => order.content).sorted_by(order => order.number) {
    for added in order.added {
      if added.code == line.code { unit_price = added.unit_price }
    }

    for change in order.changed {
      if change.code != line.code { continue }
      total += change.quantity_change
      if change.unit_price is some(price) { unit_price = price }
    }
  }

  authorized: Quantity = if total < 0 { 0 } else { total }
  remaining: Quantity = if ledger.is_final or line.built >= authorized {
    0
  } else {
    authorized - line.built
  }

  warnings = Warning.all.filter(warning => match warning {
    :below_zero => total < 0
    :over_authorized => line.built > authorized
    :no_price => remaining != 0 and unit_price is none
  })

  cents = if unit_price is some(price) { model.cents(price, remaining.units) } else { 0 }
  Left { line, authorized, remaining, unit_price, cents, warnings }
}

fn all_left(now: Records) -> List<Left> {
  ledger = now.ledger()
  (ledger.items + ledger.added).map(line => left_of(line, now))
}

fn Left.can_be_paid(self) -> Bool {
  limit = 10.pow(12)  // ten billion, in cents
  @line.built + @remaining <= 1_000_000_000 and -limit <= @cents <= limit
}

fn Left.paid(self) -> Paid {
  Paid { code: @line.code, quantity: @remaining, amount: Money.units(Int(@cents)) }
}

// The lines of the payment that would finish the job.
pub fn last_payment(now: Records) -> List<Paid> { all_left(now).map(left => left.paid()) }

fn finished(now: Records) -> Ledger {
  var after = copy now
  content = PaymentSheet { number: 0, is_final: false, lines: last_payment(now) }
  after.payments.push(Entered { id: 0, by: 0, content })
  Ledger { ..after.ledger(), is_final: true }
}

// The codes that a refusal may name. There's a forecast just if there are none.
pub fn lines_at_fault(now: Records) -> List<Text> {
  unpayable = all_left(now).filter(left => not left.can_be_paid())
  if not unpayable.is_empty() { return unpayable.map(left => left.line.code) }

  ledger = finished(now)
  ledger.items
    .filter(item => not model.is_in_range(Ledger { ..ledger, items: [item] }))
    .map(item => item.code)
}

pub fn tipping_point(code: Str, expected: Report, ledger: Ledger) -> TippingPoint? {
  if ledger.is_final or expected.verdict != :winner_is_lowest { return none }
  item =
    try expected.lines.first_where(shown => shown.line.value.code == code and shown.is_compared)
  winner = try ledger.bids.find_where(bid => bid.is_winner)
  prices = ledger.bids.filter_map(bid => bid.prices.get(code))

  // Each is a growth in ten-thousandths, and a place in `bids`.
  var rivals = List<(i128, Int)>()
  for at, price in prices {
    if price >= prices[winner] { continue }
    gap = i128((expected.bids[at].as_built - expected.bids[winner].as_built).units) * 10_000_000
    saving = (prices[winner] - price).units
    rivals.push((gap / saving + Int(gap % saving != 0), at))
  }

  (units, at) = try rivals.min()
  if item.line.value.built.units + units > 10.pow(13) { return none }
  TippingPoint { bidder: ledger.bids[at].bidder, growth: Quantity.units(Int(units)) }
}

// Checks every field of the forecast. The contract has to have a winner, and no line at fault.
pub fn expect_forecast(shown: Forecast, now: Records) {
  model.expect_report(shown.expected, finished(now))
  lines = all_left(now).map(left => ForecastLine {
    code: left.line.code,
    authorized: left.authorized,
    built: left.line.built,
    remaining: left.remaining,
    unit_price: left.unit_price,
    remaining_cost: left.paid().amount,
    warnings: left.warnings,
    tipping_point: tipping_point(left.line.code, shown.expected, now.ledger()),
  })

  expect shown == Forecast {
    is_final: now.ledger().is_final,
    paid: now.payments.flat_map(payment => payment.content.lines).sum(line => line.amount),
    remaining_cost: last_payment(now).sum(line => line.amount),
    lines,
    expected: shown.expected,
  }
}
