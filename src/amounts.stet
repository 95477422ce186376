// Exact money and quantities. The ranges are far above any real contract's, and keep every total
// within an Int.

pub type Money = Decimal(2)
pub type Quantity = Decimal(4)
pub type Price = Decimal(5)
pub type Ratio = Decimal(6)

// A price or a payment is negative for a credit or a deduction.
pub type UnitPrice = Price where -10_000_000_000 <= it <= 10_000_000_000
pub type PaidAmount = Money where -10_000_000_000 <= it <= 10_000_000_000
pub type LineCost = Money where -1_000_000_000_000 <= it <= 1_000_000_000_000

pub type LineQuantity = Quantity where 0 <= it <= 1_000_000_000
pub type QuantityChange = Quantity where -1_000_000_000 <= it <= 1_000_000_000

// How many of a bid item's units one unit of a linked line stands for.
pub type Factor = Ratio where 0 < it <= 1_000_000

// Price times quantity to the nearest cent, with a half going away from zero.
pub spec fn cents_for(price: UnitPrice, quantity: LineQuantity) -> Int {
  claim -5_000_000 <= result * 10_000_000 - price.units * quantity.units <= 5_000_000

  exact = price.units * quantity.units
  (exact + if exact < 0 { -5_000_000 } else { 5_000_000 }) / 10_000_000
}

// The cost of this many ten-thousandths rounds to a trillion at most, either way.
pub spec fn is_in_range(price: UnitPrice, quantity_units: Int) -> Bool {
  opaque
  (price.units * quantity_units).abs() < 1_000_000_000_000 * 1_000_000_000 + 5_000_000
}

// Returns none if the cost is too large for one line.
pub fn cost(price: UnitPrice, quantity: LineQuantity) -> LineCost? {
  claim if result is some(money) { money.units == cents_for(price, quantity) }
  claim (result is not none) == is_in_range(price, quantity.units)

  cents = try price.units.mul_div(quantity.units, 10_000_000, :half_up)
  LineCost.of(Money.units(cents))
}

expect cost(12.5, 3) == 37.50
expect cost(0.005, 1) == 0.01
expect cost(-0.005, 1) == -0.01
expect cost(0.00499, 1) == 0
expect cost(1_000, 1_000_000_000) == 1_000_000_000_000
expect cost(1_000.00001, 1_000_000_000) is none
expect cost(10_000_000_000, 1_000_000_000) is none
