// Ranks the bids on the work that all of them priced. Both rankings cover the same lines, so only
// a change in quantities can make them differ.
import json { Json }
import ./amounts { Money }
import ./pricing { Bid, Total }
import ./work { Line }

// `whole_bid` is the total that was submitted, with the lines that aren't compared. There's no
// `rank_as_built` until the job is finished.
pub data Standing {
  bidder: Text,
  is_winner: Bool,
  whole_bid: Money,
  as_bid: Money,
  as_built: Money,
  rank_as_bid: Int,
  rank_as_built: Int?,
}

pub Standing is Json

pub fn is_compared(line: Line, bids: [Bid]) -> Bool {
  claim result == every bid in bids { bid.prices.has(line.code) }

  bids.all(bid => bid.prices.has(line.code))
}

pub fn compared_lines(lines: [Line], bids: [Bid]) -> List<Line> {
  lines.filter(line => is_compared(line, bids))
}

// A line counts, at this bidder's own price, if every bidder priced it. No other line counts.
pub spec fn Standing.reprices(self, bid: Bid, lines: [Line], bids: [Bid]) -> Bool {
  shared = lines.filter(line => bids.all(each => each.prices.has(line.code)))
  @bidder == bid.bidder
    and @is_winner == bid.is_winner
    and @whole_bid.units == lines.sum(line => bid.cents_for(line.code, line.estimated))
    and @as_bid.units == shared.sum(line => bid.cents_for(line.code, line.estimated))
    and @as_built.units == shared.sum(line => bid.cents_for(line.code, line.built))
}

// A cheaper bid is ahead of a dearer one, and equal bids share a rank.
pub spec fn is_fair(standings: [Standing]) -> Bool {
  every a in standings {
    every b in standings {
      (a.rank_as_bid < b.rank_as_bid) == (a.as_bid < b.as_bid)
        and if a.rank_as_built is some(a_rank) and b.rank_as_built is some(b_rank) {
          (a_rank < b_rank) == (a.as_built < b.as_built)
        }
    }
  }
}

// A bid's rank is one more than the number of cheaper bids.
pub spec fn is_numbered(standings: [Standing]) -> Bool {
  every each in standings {
    each.rank_as_bid == 1 + standings.count(other => other.as_bid < each.as_bid)
      and if each.rank_as_built is some(rank) {
        rank == 1 + standings.count(other => other.as_built < each.as_built)
      }
  }
}

// Returns a standing for each bid, in the same order.
pub fn rank(lines: [Line], bids: [Bid], is_final: Bool) -> List<Standing> {
  claim succeeds == pricing.can_cost_all(bids, lines)
  claim if succeeds {
    result.size == bids.size
      and every at in 0..bids.size { result[at].reprices(bids[at], lines, bids) }
  }

  claim if succeeds { is_fair(result) }
  claim if succeeds { is_numbered(result) }
  claim if succeeds {
    every each in result { (each.rank_as_built is not none) == is_final }
  }

  compared = compared_lines(lines, bids)
  var totals = List<Total>()
  for at, bid in bids {
    invariant totals.size == at and every done in 0..at { totals[done].is_of(bids[done], compared) }

    totals.push(bid.total(compared))
  }

  (all_as_bid, all_as_built) =
    (totals.map(total => total.as_bid), totals.map(total => total.as_built))
  var standings = List<Standing>()
  for at, bid in bids {
    invariant standings.size == at
      and every done in 0..at { standings[done].reprices(bids[done], lines, bids) }

    standings.push(Standing {
      bidder: bid.bidder,
      is_winner: bid.is_winner,
      whole_bid: bid.total(lines).as_bid,
      as_bid: all_as_bid[at],
      as_built: all_as_built[at],
      rank_as_bid: place(all_as_bid[at], all_as_bid),
      rank_as_built: if is_final { place(all_as_built[at], all_as_built) } else { none },
    })
  }

  prove every each in standings {
    all_as_bid.has(each.as_bid)
      and each.rank_as_bid == 1 + cheaper(all_as_bid, each.as_bid)
      and all_as_built.has(each.as_built)
      and if each.rank_as_built is some(rank) { rank == 1 + cheaper(all_as_built, each.as_built) }
  }

  prove standings.map(each => each.as_bid) == all_as_bid
  prove standings.map(each => each.as_built) == all_as_built
  proof cheaper_keeps_order(all_as_bid)
  proof cheaper_keeps_order(all_as_built)
  standings
}

// Two bids swapped places, or made or broke a tie.
pub spec fn has_reordered_pair(standings: [Standing]) -> Bool {
  opaque
  any a in standings {
    any b in standings { (a.as_bid < b.as_bid) != (a.as_built < b.as_built) }
  }
}

pub fn has_changed(standings: [Standing]) -> Bool {
  proved require is_fair(standings) and is_numbered(standings)
  proved require every each in standings { each.rank_as_built is not none }

  claim result == has_reordered_pair(standings)

  standings.any(each => each.rank_as_bid != each.rank_as_built)
}

fn place(total: Money, totals: [Money]) -> Int { 1 + totals.count(other => other < total) }

spec fn cheaper(totals: [Money], total: Money) -> Int { totals.count(other => other < total) }

proof fn cheaper_keeps_order(totals: [Money]) {
  claim every a: Money {
    every b: Money {
      if a < b {
        cheaper(totals, a) + (if totals.has(a) { 1 } else { 0 }) <= cheaper(totals, b)
      }
    }
  }

  if not totals.is_empty() { cheaper_keeps_order(totals[..totals.size - 1]) }
}
