// Finds each pair of bids whose order changed, and the lines that changed it.
import json { Json }
import ./amounts { Money }
import ./pricing { Bid, Total }
import ./work { Line }

// Any two bids can swap places, so without a limit a report could list millions of swings.
const max_listed = 20

// How much this line's change in quantity moved the gap, in the rising bidder's favor.
pub data Swing { code: Text, swing: Money }

// `bidder` caught up with `passed`, or got ahead of it. A gap is the first one's total minus the
// second's. `lines` has the largest of the `deciding_lines`.
pub data Upset {
  bidder: Text,
  passed: Text,
  gap_as_bid: Money,
  gap_as_built: Money,
  deciding_lines: Int,
  lines: List<Swing>,
}

pub Upset is Json

// `growth` has how much each line's cost rose from the estimate.
data Repriced { bidder: Text, total: Total, growth: List<Money> }

// Every bid has to have a price for each of the lines.
pub fn find(compared: [Line], bids: [Bid]) -> List<Upset> {
  claim if pricing.can_cost_all(bids, compared) { succeeds }

  repriced = bids.map(bid => reprice(bid, compared))
  var upsets = List<Upset>()
  for rising in repriced {
    for falling in repriced {
      if upset_between(rising, falling, compared) is some(upset) { upsets.push(upset) }
    }
  }

  upsets
}

fn reprice(bid: Bid, compared: [Line]) -> Repriced {
  claim if every line in compared { bid.can_cost(line) } { succeeds }

  growth: List<Money> = compared.map(line => {
    cost = bid.cost_of(line) else panic("every bidder priced a line that's compared")
    cost.as_built - cost.as_bid
  })

  Repriced { bidder: bid.bidder, total: bid.total(compared), growth }
}

fn upset_between(rising: Repriced, falling: Repriced, compared: [Line]) -> Upset? {
  gap_as_bid = rising.total.as_bid - falling.total.as_bid
  gap_as_built = rising.total.as_built - falling.total.as_built
  if not has_moved_up(gap_as_bid, gap_as_built) { return none }

  var swings = List.filled_by(compared.size, at => (at, falling.growth[at] - rising.growth[at]))
  swings.sort_by_int(((_, swing)) => -swing.units)

  // The deciding lines are the fewest that would undo the upset, had they been built as estimated.
  // All the swings add up to the change in the gap, so this ends within the list.
  var gap = gap_as_built, deciding_lines = 0
  while has_moved_up(gap_as_bid, gap) {
    gap += swings[deciding_lines].1
    deciding_lines += 1
  }

  Upset {
    bidder: rising.bidder,
    passed: falling.bidder,
    gap_as_bid,
    gap_as_built,
    deciding_lines,
    lines: swings[..min(deciding_lines, max_listed)].map(((at, swing)) => Swing {
      code: compared[at].code,
      swing,
    }),
  }
}

// Making or breaking a tie counts, since it changes a rank.
fn has_moved_up(gap_before: Money, gap_after: Money) -> Bool {
  gap_after.units.sign() < gap_before.units.sign()
}
