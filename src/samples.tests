// Short ways to build the values that the core's tests need.
import random { Rng }
import ./amounts { Factor, LineQuantity, Money, PaidAmount, Price, Quantity, Ratio, UnitPrice }
import ./pricing { Bid }
import ./work { Line }

pub fn line(code: Str, estimated: LineQuantity, built: LineQuantity, paid: Money = 0) -> Line {
  Line { code, description: "Work on {code}", unit: "EA", estimated, built, paid }
}

// The bidder named "Winner" has the award.
pub fn bid(bidder: Str, prices: List<(Text, UnitPrice)>) -> Bid {
  Bid { bidder, is_winner: bidder == "Winner", prices: Map.of_pairs(prices) }
}

// ## Random amounts
// Most come from a short list, so that totals tie and roundings land on a half. A few are as large
// as their type allows.

fn draw<T: Copy>(edit rng: Rng, usual: [T], arbitrary: T, extreme: T) -> T {
  match rng.below(60) {
    0 => extreme
    1..=15 => arbitrary
    else => usual[rng.below(usual.size)]
  }
}

pub fn some_quantity(edit rng: Rng) -> LineQuantity {
  arbitrary = Quantity.units(rng.below(1_000_000))
  draw<LineQuantity>(edit rng, [0, 0.0001, 0.5, 1, 1, 2.3333, 3], arbitrary, 1_000_000_000)
}

pub fn some_price(edit rng: Rng) -> UnitPrice {
  arbitrary = Price.units(rng.below(3_000_000) - 500_000)
  extreme: UnitPrice = if rng.below(2) == 0 { 10_000_000_000 } else { -10_000_000_000 }
  draw<UnitPrice>(edit rng, [0, 0.005, -0.005, 0.01, 1, 2.345, -2.345], arbitrary, extreme)
}

pub fn some_factor(edit rng: Rng) -> Factor {
  arbitrary = Ratio.units(1 + rng.below(5_000_000))
  draw<Factor>(edit rng, [1, 0.5, 0.333333, 0.000001, 3], arbitrary, 1_000_000)
}

pub fn some_amount(edit rng: Rng) -> PaidAmount {
  arbitrary = Money.units(rng.below(200_000) - 50_000)
  draw<PaidAmount>(edit rng, [0, 0.01, -0.01, 7, -2.5], arbitrary, -10_000_000_000)
}
