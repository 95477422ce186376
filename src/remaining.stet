// How much of one line is still to be built, and what that will cost. Each line stands alone here,
// whether or not it's linked.
import sql { Row }
import ./amounts { LineQuantity, PaidAmount, Quantity, UnitPrice }
import ./pricing { Bid }
import ./tipping { TippingPoint }
import ./work { Line, TooLarge }

// What all the change orders come to for one line. `unit_price` is from the highest-numbered one
// that prices it.
pub data Changes { quantity_change: Quantity, unit_price: UnitPrice? }
pub Changes is Row

pub type Warning = below_zero | over_authorized | no_price

// A `tipping_point` depends on the whole job, so `forecast.of` adds it.
pub data ForecastLine {
  code: Text,
  authorized: Quantity,
  built: LineQuantity,
  remaining: LineQuantity,
  unit_price: UnitPrice?,
  remaining_cost: PaidAmount,
  warnings: List<Warning>,
  tipping_point: TippingPoint?,
}

// ## The rules, in whole numbers of each amount's last place

spec fn total_units(line: Line, changes: Changes?) -> Int {
  line.estimated.units + if changes is some(ordered) { ordered.quantity_change.units } else { 0 }
}

spec fn remaining_units(line: Line, changes: Changes?, is_final: Bool) -> Int {
  if is_final { 0 } else { max(total_units(line, changes) - line.built.units, 0) }
}

spec fn price_for(line: Line, changes: Changes?, winner: Bid) -> UnitPrice? {
  if changes is some(ordered) and ordered.unit_price is some(price) { return price }
  winner.prices.get(line.code)
}

// The line's total would be at most a billion, and the amount would round to at most 10 billion.
pub spec fn can_be_paid(line: Line, changes: Changes?, winner: Bid, is_final: Bool) -> Bool {
  opaque
  units = remaining_units(line, changes, is_final)
  line.built.units + units <= work.max_built_units
    and if price_for(line, changes, winner) is some(price) {
      (price.units * units).abs() < 10_000_000_000 * 1_000_000_000 + 5_000_000
    }
}

pub spec fn ForecastLine.is_left_of(
  self,
  line: Line,
  changes: Changes?,
  winner: Bid,
  is_final: Bool,
) -> Bool {
  @code == line.code
    and @authorized.units == max(total_units(line, changes), 0)
    and @built == line.built
    and @remaining.units == remaining_units(line, changes, is_final)
    and @unit_price == price_for(line, changes, winner)
    and @remaining_cost.units
      == if @unit_price is some(price) { amounts.cents_for(price, @remaining) } else { 0 }
}

// ## Working it out

// `changes` is none if no order names the line. Fails with TooLarge if the line couldn't be paid
// that quantity or that amount.
pub fn of(line: Line, changes: Changes?, winner: Bid, is_final: Bool) -> ForecastLine {
  claim succeeds == can_be_paid(line, changes, winner, is_final)
  claim if succeeds { result.is_left_of(line, changes, winner, is_final) }

  total = line.estimated + (changes?.quantity_change else 0)
  authorized = max(total, 0)
  in_the_end = LineQuantity.of(if is_final { line.built } else { max(authorized, line.built) })
    else fail TooLarge { code: line.code }
  remaining: LineQuantity = in_the_end - line.built
  unit_price = changes?.unit_price else winner.prices.get(line.code)

  var warnings = List<Warning>()
  if total < 0 { warnings.push(:below_zero) }
  if line.built > authorized { warnings.push(:over_authorized) }
  if remaining > 0 and unit_price is none { warnings.push(:no_price) }

  ForecastLine {
    code: line.code,
    authorized,
    built: line.built,
    remaining,
    unit_price,
    remaining_cost: amount_for(remaining, unit_price) else fail TooLarge { code: line.code },
    warnings,
    tipping_point: none,
  }
}

// Returns none if it's too much for one line of a payment.
fn amount_for(quantity: LineQuantity, unit_price: UnitPrice?) -> PaidAmount? {
  price = unit_price else return 0
  PaidAmount.of(try amounts.cost(price, quantity))
}
