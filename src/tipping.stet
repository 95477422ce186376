// How much more of one item it would take for a rival to catch up with the winner.
import ./amounts { LineQuantity, Quantity, UnitPrice }
import ./ranking { Standing }
import ./report_lines { ReportLine }
import ./verdict { Verdict }
import ./work

pub data TippingPoint { bidder: Text, growth: LineQuantity }

// At its bid prices, this many more ten-thousandths of the item would leave the rival no dearer
// than the winner. That's before any cost is rounded.
spec fn catches_up(
  item: ReportLine,
  bids: [Standing],
  rival: Int,
  winner: Int,
  units: Int,
) -> Bool {
  0 <= rival < bids.size
    and 0 <= winner < bids.size
    and item.costs.get(rival) is some(:priced(own))
    and item.costs.get(winner) is some(:priced(winning))
    and own.unit_price < winning.unit_price
    and (bids[rival].as_built.units - bids[winner].as_built.units) * 10_000_000
      <= (winning.unit_price.units - own.unit_price.units) * units
}

spec fn room(item: ReportLine) -> Int { work.max_built_units - item.line.value.built.units }

// The rival that's named catches up at that growth, and nobody does at any less. With no tipping
// point, nobody catches up before the item passes a billion.
pub spec fn is_right(found: TippingPoint?, item: ReportLine, bids: [Standing]) -> Bool {
  opaque
  if not item.is_compared { return found is none }
  any winner, lowest in bids {
    lowest.is_winner
      and if found is some(nearest) {
        units = nearest.growth.units
        units <= room(item)
          and (any rival, bid in bids {
            bid.bidder == nearest.bidder and catches_up(item, bids, rival, winner, units)
          })
          and every rival in 0..bids.size { not catches_up(item, bids, rival, winner, units - 1) }
      } else {
        every rival in 0..bids.size { not catches_up(item, bids, rival, winner, room(item)) }
      }
  }
}

// `item` and `bids` are from the same report.
pub fn point(item: ReportLine, bids: [Standing]) -> TippingPoint? {
  proved require Verdict.winner_is_lowest.is_true_of(bids)

  claim is_right(result, item, bids)

  if not item.is_compared { return none }
  winner = bids.find_min_by(bid => bid.as_built) else panic("a report has a winner")

  var nearest: TippingPoint? = none
  for rival, bid in bids {
    invariant if nearest is some(found) {
      found.growth.units <= room(item) and any at in 0..rival {
        bids[at].bidder == found.bidder and catches_up(item, bids, at, winner, found.growth.units)
      }
    }

    invariant every at in 0..rival {
      not catches_up(
        item,
        bids,
        at,
        winner,
        if nearest is some(found) { found.growth.units - 1 } else { room(item) },
      )
    }

    growth = growth_to_catch_up(item, bids, rival, winner) else continue
    if nearest is some(earlier) and earlier.growth <= growth { continue }
    nearest = TippingPoint { bidder: bid.bidder, growth }
  }

  nearest
}

// Returns none if the rival's price is no lower, or the item would have to grow past a billion.
fn growth_to_catch_up(
  item: ReportLine,
  bids: [Standing],
  rival: Int,
  winner: Int,
) -> LineQuantity? {
  proved require 0 <= rival < bids.size and 0 <= winner < bids.size
  proved require bids[winner].as_built <= bids[rival].as_built

  claim if result is some(growth) { growth.units <= room(item) }
  claim every units: Int {
    if units <= room(item) {
      catches_up(item, bids, rival, winner, units)
        == (result is some(growth) and growth.units <= units)
    }
  }

  saving = price_of(item, winner) - price_of(item, rival)
  if saving <= 0 { return none }

  gap = bids[rival].as_built - bids[winner].as_built
  units = try gap.units.mul_div(10_000_000, saving.units, :ceiling)
  if units > work.max_built_units - item.line.value.built.units { return none }
  Quantity.units(units)
}

fn price_of(item: ReportLine, bid: Int) -> UnitPrice {
  :priced(cost) = item.costs[bid] else panic("every bidder priced a line that's compared")
  cost.unit_price
}
