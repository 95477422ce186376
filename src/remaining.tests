import ./amounts { Money }
import ./samples { bid, line }

fn pipe(built: LineQuantity, change: Quantity, price: UnitPrice?, is_final: Bool) -> ForecastLine {
  changes = Changes { quantity_change: change, unit_price: price }
  of(line("pipe", 10, built), changes, bid("Winner", []), is_final)
}

fn running(built: LineQuantity, change: Quantity, price: UnitPrice? = none) -> ForecastLine {
  pipe(built, change, price, is_final: false)
}

test "warnings come in order, and each begins just past its limit" {
  expect running(0, -10).warnings == []
  expect running(0, -10.0001).warnings == [:below_zero]
  expect running(1, -11).warnings == [:below_zero, :over_authorized]
  expect running(10, 0).warnings == []
  expect running(10.0001, 0).warnings == [:over_authorized]
  expect running(9.9999, 0).warnings == [:no_price]
  expect running(9.9999, 0, price: 0).warnings == []
}

test "an order's price replaces the winner's, even if it's 0" {
  (rock, winner) = (line("rock", 10, 0), bid("Winner", [("rock", 500)]))
  for (ordered, cost) in [(UnitPrice.of(0), 0), (none, 5000)] {
    changes = Changes { quantity_change: 0, unit_price: ordered }
    expect of(rock, changes, winner, is_final: false).remaining_cost == Money(cost)
  }
}

test "the remaining cost is rounded to the cent, with a half going away from zero" {
  expect running(9, 0, price: 0.005).remaining_cost == 0.01
  expect running(9, 0, price: -0.005).remaining_cost == -0.01
  expect running(9, 0, price: 0.00499).remaining_cost == 0
}

test "what remains has to fit in a payment, and leave the line's total in range" {
  expect running(4, 999_999_990).remaining == 999_999_996
  expect running(4, 999_999_990.0001) fails TooLarge { code: "pipe" }
  expect running(0, 0, price: 1_000_000_000.00049).remaining_cost == 10_000_000_000
  expect running(0, 0, price: 1_000_000_000.0005) fails TooLarge { code: "pipe" }
  expect running(0, 0, price: -1_000_000_000.0005) fails TooLarge { code: "pipe" }
}

test "nothing remains of a finished job, however much was authorized" {
  finished = pipe(4, 5_000_000_000, none, is_final: true)
  expect finished.authorized == 5_000_000_010 and finished.remaining == 0
  expect finished.warnings == []
}
