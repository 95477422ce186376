// How much more of one item it would take for a rival to catch up with the winner.
import ./amounts { LineQuantity, Quantity, UnitPrice }
import ./ranking { Standing }
import ./report { ReportLine }
import ./work

pub data TippingPoint { bidder: Text, growth: LineQuantity }

// `item` and `bids` are from a report in which the winner is lowest.
pub fn point(item: ReportLine, bids: [Standing]) -> TippingPoint? {
  if not item.is_compared { return none }
  winner = bids.find_where(bid => bid.is_winner) else panic("a report has a winner")

  var nearest: TippingPoint? = none
  for rival, bid in bids {
    growth = growth_to_catch_up(item, bids, rival, winner) else continue
    if nearest is some(earlier) and earlier.growth <= growth { continue }
    nearest = TippingPoint { bidder: bid.bidder, growth }
  }

  nearest
}

// Returns none if the rival's price is no lower, or the item would have to grow past a billion.
fn growth_to_catch_up(
  item: ReportLine,
  bids: [Standing],
  rival: Int,
  winner: Int,
) -> LineQuantity? {
  saving = price_of(item, winner) - price_of(item, rival)
  if saving <= 0 { return none }

  gap = bids[rival].as_built - bids[winner].as_built
  units = try gap.units.mul_div(10_000_000, saving.units, :ceiling)
  if units > work.max_built_units - item.line.value.built.units { return none }
  Quantity.units(units)
}

fn price_of(item: ReportLine, bid: Int) -> UnitPrice {
  :priced(cost) = item.costs[bid] else panic("every bidder priced a line that's compared")
  cost.unit_price
}
