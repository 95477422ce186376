// What a bid would have charged, at the estimated quantities and at the built ones.
import json { Json }
import ./amounts { LineCost, LineQuantity, Money, UnitPrice }
import ./work { Line, TooLarge }

// `prices` is keyed by item code, and has no entry for an item that the bidder left blank.
pub data Bid { bidder: Text, is_winner: Bool, prices: Map<Text, UnitPrice> }

pub data Cost { unit_price: UnitPrice, as_bid: LineCost, as_built: LineCost }
pub Cost is Json

pub data Total { as_bid: Money, as_built: Money }

// What the bid charges for this much of an item, or nothing if it has no price for it.
pub spec fn Bid.cents_for(self, code: Str, quantity: LineQuantity) -> Int {
  if @prices.get(code) is some(price) { amounts.cents_for(price, quantity) } else { 0 }
}

pub spec fn Bid.is_in_range(self, code: Str, quantity_units: Int) -> Bool {
  if @prices.get(code) is some(price) { amounts.is_in_range(price, quantity_units) } else { true }
}

pub spec fn Bid.can_cost(self, line: Line) -> Bool {
  @is_in_range(line.code, line.estimated.units) and @is_in_range(line.code, line.built.units)
}

pub spec fn can_cost_all(bids: [Bid], lines: [Line]) -> Bool {
  every bid in bids {
    every line in lines { bid.can_cost(line) }
  }
}

pub spec fn Cost.is_of(self, bid: Bid, line: Line) -> Bool {
  bid.prices.get(line.code) == some(@unit_price)
    and @as_bid.units == bid.cents_for(line.code, line.estimated)
    and @as_built.units == bid.cents_for(line.code, line.built)
}

// Returns none if the bidder never priced the line.
pub fn Bid.cost_of(self, line: Line) -> Cost? {
  claim succeeds == @can_cost(line)
  claim if succeeds { (result is none) == not @prices.has(line.code) }
  claim if succeeds and result is some(cost) { cost.is_of(self, line) }

  unit_price = try @prices.get(line.code)
  Cost {
    unit_price,
    as_bid: amounts.cost(unit_price, line.estimated) else fail TooLarge { code: line.code },
    as_built: amounts.cost(unit_price, line.built) else fail TooLarge { code: line.code },
  }
}

pub spec fn Total.is_of(self, bid: Bid, lines: [Line]) -> Bool {
  @as_bid.units == lines.sum(line => bid.cents_for(line.code, line.estimated))
    and @as_built.units == lines.sum(line => bid.cents_for(line.code, line.built))
}

// Adds up those of the lines that the bidder priced.
pub fn Bid.total(self, lines: [Line]) -> Total {
  claim succeeds == every line in lines { @can_cost(line) }
  claim if succeeds { result.is_of(self, lines) }

  var total = Total { as_bid: 0, as_built: 0 }
  for line in lines {
    cost = @cost_of(line) else continue
    total.as_bid += cost.as_bid
    total.as_built += cost.as_built
  }

  total
}
