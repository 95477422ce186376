// Short ways to build the values that the core's tests need.
import random { Rng }
import ./amounts { Factor, LineQuantity, Money, PaidAmount, Price, Quantity, Ratio, UnitPrice }
import ./ledger { Ledger }
import ./pricing { Bid }
import ./work { Line, Link, LinkStatus }

pub fn line(code: Str, estimated: LineQuantity, built: LineQuantity, paid: Money = 0) -> Line {
  Line { code, description: "Work on {code}", unit: "EA", estimated, built, paid }
}

// The bidder named "Winner" has the award.
pub fn bid(bidder: Str, prices: List<(Text, UnitPrice)>) -> Bid {
  Bid { bidder, is_winner: bidder == "Winner", prices: Map.of_pairs(prices) }
}

// ## Random amounts
// Most come from a short list, so that totals tie and roundings land on a half. A few are as large
// as their type allows.

fn draw<T: Copy>(edit rng: Rng, usual: [T], arbitrary: T, extreme: T) -> T {
  match rng.below(60) {
    0 => extreme
    1..=15 => arbitrary
    else => usual[rng.below(usual.size)]
  }
}

pub fn some_quantity(edit rng: Rng) -> LineQuantity {
  arbitrary = Quantity.units(rng.below(1_000_000))
  draw<LineQuantity>(edit rng, [0, 0.0001, 0.5, 1, 1, 2.3333, 3], arbitrary, 1_000_000_000)
}

pub fn some_price(edit rng: Rng) -> UnitPrice {
  arbitrary = Price.units(rng.below(3_000_000) - 500_000)
  extreme: UnitPrice = if rng.below(2) == 0 { 10_000_000_000 } else { -10_000_000_000 }
  draw<UnitPrice>(edit rng, [0, 0.005, -0.005, 0.01, 1, 2.345, -2.345], arbitrary, extreme)
}

pub fn some_factor(edit rng: Rng) -> Factor {
  arbitrary = Ratio.units(1 + rng.below(5_000_000))
  draw<Factor>(edit rng, [1, 0.5, 0.333333, 0.000001, 3], arbitrary, 1_000_000)
}

pub fn some_amount(edit rng: Rng) -> PaidAmount {
  arbitrary = Money.units(rng.below(200_000) - 50_000)
  draw<PaidAmount>(edit rng, [0, 0.01, -0.01, 7, -2.5], arbitrary, -10_000_000_000)
}

// ## Random contracts

fn some_line(edit rng: Rng, code: Str) -> Line {
  line(code, some_quantity(edit rng), some_quantity(edit rng), some_amount(edit rng))
}

pub fn some_ledger(edit rng: Rng) -> Ledger {
  items = List.filled_by(1 + rng.below(4), at => some_line(edit rng, "{at}"))
  added = List.filled_by(rng.below(5), at => some_line(edit rng, "new {at}"))

  var links = List<Link>()
  for each in added {
    for status in LinkStatus.all {
      if rng.below(2) == 0 { continue }
      item = items[rng.below(items.size)].code
      links.push(Link { line: each.code, item, factor: some_factor(edit rng), status })
    }
  }

  var bids = List.filled_by(1 + rng.below(5), at => {
    priced = items.filter(_ => rng.below(10) > 0)
    bid(
      if at == 0 { "Winner" } else { "Firm {at}" },
      priced.map(item => (item.code, some_price(edit rng))),
    )
  })

  rng.shuffle(edit links)
  rng.shuffle(edit bids)
  Ledger { items, added, links, bids, is_final: true }
}
