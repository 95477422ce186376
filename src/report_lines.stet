// How a report shows each line, with what every bidder would have charged for it.
import format { Flat }
import ./amounts { Money }
import ./overrun { Overrun }
import ./pricing { Bid, Cost }
import ./ranking
import ./work { Item, Line, LinkedLine, Work }

pub type BidderCost = priced(Cost) | unknown

// `costs` has one entry for each of the report's bids, in the same order.
pub data ReportLine {
  line: Flat<Line>,
  is_bid_item: Bool,
  is_compared: Bool,
  linked: List<LinkedLine>,
  overrun_parts: Overrun?,
  costs: List<BidderCost>,
}

// Each bidder's cost is at their own price, or is unknown if they never priced the work, which
// goes for all new work. A line is compared just if nobody's cost is unknown.
pub spec fn ReportLine.shows_costs_of(self, bids: [Bid]) -> Bool {
  line = @line.value
  @costs.size == bids.size
    and (@is_compared == (@is_bid_item and every cost in @costs { cost is :priced(_) }))
    and every at, bid in bids {
      match @costs[at] {
        :unknown => not @is_bid_item or not bid.prices.has(line.code)
        :priced(cost) => @is_bid_item and cost.is_of(bid, line)
      }
    }
}

pub spec fn has_compared_work(lines: [ReportLine]) -> Bool {
  any shown in lines { shown.is_compared and shown.line.value.built > 0 }
}

// Lists the bid sheet's items, and then the new work.
pub fn of(done: Work, bids: [Bid], winner: Bid, is_final: Bool) -> List<ReportLine> {
  claim if pricing.can_cost_all(bids, done.items.map(item => item.total))
      and every item in done.items { winner.can_cost(item.total) } {
    succeeds
  }

  claim if succeeds {
    result.size == done.items.size + done.new_work.size
      and (every at, shown in result { shown.is_bid_item == (at < done.items.size) })
      and (every at, item in done.items { result[at].line.value == item.total })
      and every at, line in done.new_work { result[done.items.size + at].line.value == line }
  }

  claim if succeeds {
    result[..done.items.size].map(shown => shown.line.value) == done.items.map(item => item.total)
  }

  claim if succeeds {
    result.sum(shown => shown.line.value.paid)
      == done.items.sum(item => item.total.paid) + done.new_work.sum(line => line.paid)
  }

  claim if succeeds {
    every shown in result {
      shown.shows_costs_of(bids) and (shown.overrun_parts is not none) == is_final
    }
  }

  done.items.map(item => show_item(item, bids, winner, is_final))
    + done.new_work.map(line => show_new_work(line, bids, is_final))
}

fn show_item(item: Item, bids: [Bid], winner: Bid, is_final: Bool) -> ReportLine {
  claim if winner.can_cost(item.total) and every bid in bids { bid.can_cost(item.total) } {
    succeeds
  }

  claim if succeeds { result.line.value == item.total and result.is_bid_item }
  claim if succeeds { result.shows_costs_of(bids) }

  var costs = List<BidderCost>()
  for done, bid in bids {
    invariant costs.size == done and every at in 0..done {
      match costs[at] {
        :unknown => not bids[at].prices.has(item.total.code)
        :priced(cost) => cost.is_of(bids[at], item.total)
      }
    }

    costs.push(if bid.cost_of(item.total) is some(cost) { :priced(cost) } else { :unknown })
  }

  ReportLine {
    line: Flat(item.total),
    is_bid_item: true,
    is_compared: ranking.is_compared(item.total, bids),
    linked: item.linked,
    overrun_parts: if is_final { overrun.of_item(item.total, winner) } else { none },
    costs,
  }
}

fn show_new_work(line: Line, bids: [Bid], is_final: Bool) -> ReportLine {
  claim result.shows_costs_of(bids)

  ReportLine {
    line: Flat(line),
    is_bid_item: false,
    is_compared: false,
    linked: [],
    overrun_parts: if is_final { overrun.of_new_work(line) } else { none },
    costs: List.filled(bids.size, BidderCost.unknown),
  }
}

pub fn paid_left_out(lines: [ReportLine]) -> Money {
  claim result + lines.filter(shown => shown.is_compared).sum(shown => shown.line.value.paid)
    == lines.sum(shown => shown.line.value.paid)

  lines.sum(shown => if shown.is_compared { 0 } else { shown.line.value.paid })
}
