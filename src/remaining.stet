// How much of one line is still to be built, and what that will cost. Each line stands alone here,
// whether or not it's linked.
import sql { Row }
import ./amounts { LineQuantity, PaidAmount, Quantity, UnitPrice }
import ./pricing { Bid }
import ./tipping { TippingPoint }
import ./work { Line, TooLarge }

// What all the change orders come to for one line. `unit_price` is from the highest-numbered one
// that prices it.
pub data Changes { quantity_change: Quantity, unit_price: UnitPrice? }
pub Changes is Row

pub type Warning = below_zero | over_authorized | no_price

// A `tipping_point` depends on the whole job, so `forecast.of` adds it.
pub data ForecastLine {
  code: Text,
  authorized: Quantity,
  built: LineQuantity,
  remaining: LineQuantity,
  unit_price: UnitPrice?,
  remaining_cost: PaidAmount,
  warnings: List<Warning>,
  tipping_point: TippingPoint?,
}

// `changes` is none if no order names the line. Fails with TooLarge if the line couldn't be paid
// that quantity or that amount.
pub fn of(line: Line, changes: Changes?, winner: Bid, is_final: Bool) -> ForecastLine {
  total = line.estimated + (changes?.quantity_change else 0)
  authorized = max(total, 0)
  in_the_end = LineQuantity.of(if is_final { line.built } else { max(authorized, line.built) })
    else fail TooLarge { code: line.code }
  remaining: LineQuantity = in_the_end - line.built
  unit_price = changes?.unit_price else winner.prices.get(line.code)

  var warnings = List<Warning>()
  if total < 0 { warnings.push(:below_zero) }
  if line.built > authorized { warnings.push(:over_authorized) }
  if remaining > 0 and unit_price is none { warnings.push(:no_price) }

  ForecastLine {
    code: line.code,
    authorized,
    built: line.built,
    remaining,
    unit_price,
    remaining_cost: amount_for(remaining, unit_price) else fail TooLarge { code: line.code },
    warnings,
    tipping_point: none,
  }
}

// Returns none if it's too much for one line of a payment.
fn amount_for(quantity: LineQuantity, unit_price: UnitPrice?) -> PaidAmount? {
  price = unit_price else return 0
  PaidAmount.of(try amounts.cost(price, quantity))
}
