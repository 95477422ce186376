// What readers are told about a contract, worked out from everything that has been entered.
import format { Flat }
import json { Json }
import ./amounts { Money }
import ./overrun { Overrun }
import ./pricing { Bid, Cost }
import ./ranking { Standing }
import ./upsets { Upset }
import ./work { Item, Line, Link, LinkedLine, Work }

// `items` are the bid sheet's lines, and `added` are the change orders'.
pub data Ledger {
  items: List<Line>,
  added: List<Line>,
  links: List<Link>,
  bids: List<Bid>,
  is_final: Bool,
}

// No item's quantity is over a billion, and no bid has a line that costs over a trillion.
pub spec fn Ledger.is_in_range(self) -> Bool {
  opaque
  every item in @items {
    built = work.built_units(item, @added, @links)
    built <= work.max_built_units and every bid in @bids {
      bid.is_in_range(item.code, item.estimated.units) and bid.is_in_range(item.code, built)
    }
  }
}

// Fails with TooLarge if the report would, but needs no winner.
pub fn Ledger.check_costs(self) {
  claim if work.has_distinct_codes(@items) { succeeds == @is_in_range() }

  proof work.others_are_ignored(@added, @links)
  lines = work.gather(@items, @added, work.approved(@links)).items.map(item => item.total)
  proof range_is_of_costs(self, lines)
  for bid in @bids { _ = bid.total(lines) }
}

proof fn range_is_of_costs(ledger: Ledger, lines: [Line]) {
  claim if lines.size == ledger.items.size and every at, item in ledger.items {
    lines[at].code == item.code
      and lines[at].estimated == item.estimated
      and lines[at].built.units == work.built_units(item, ledger.added, ledger.links)
  } {
    ledger.is_in_range() == pricing.can_cost_all(ledger.bids, lines)
  }
}

pub type Verdict = too_early | nothing_to_compare | winner_is_lowest | tied | another_is_lower

// What a verdict tells readers, by the totals as built.
pub spec fn Verdict.is_true_of(self, standings: [Standing]) -> Bool {
  match self {
    :too_early | :nothing_to_compare => true
    :winner_is_lowest => any at, winner in standings {
      winner.is_winner
        and every rival, other in standings { rival == at or other.as_built > winner.as_built }
    }
    :tied => any at, winner in standings {
      winner.is_winner
        and (every other in standings { other.as_built >= winner.as_built })
        and any rival, other in standings { rival != at and other.as_built == winner.as_built }
    }
    :another_is_lower => every winner in standings {
      if winner.is_winner {
        any other in standings { other.as_built < winner.as_built }
      }
    }
  }
}

pub type BidderCost = priced(Cost) | unknown

// `costs` has one entry for each of the report's bids, in the same order.
pub data ReportLine {
  line: Flat<Line>,
  is_bid_item: Bool,
  is_compared: Bool,
  linked: List<LinkedLine>,
  overrun_parts: Overrun?,
  costs: List<BidderCost>,
}

// Each bidder's cost is at their own price, or is unknown if they never priced the work, which
// goes for all new work. A line is compared just if nobody's cost is unknown.
spec fn ReportLine.shows_costs_of(self, bids: [Bid]) -> Bool {
  line = @line.value
  @costs.size == bids.size
    and (@is_compared == (@is_bid_item and every cost in @costs { cost is :priced(_) }))
    and every at, bid in bids {
      match @costs[at] {
        :unknown => not @is_bid_item or not bid.prices.has(line.code)
        :priced(cost) => @is_bid_item and cost.is_of(bid, line)
      }
    }
}

// `paid` is the final cost if `is_final`. Until then, every figure is for the work paid so far. The
// optional fields, here and in the bids and lines, are results, which only a finished job has.
pub data Report {
  is_final: Bool,
  verdict: Verdict,
  paid_left_out: Money,  // on the lines that aren't compared
  ranking_changed: Bool?,
  award: Money,
  paid: Money,
  overrun: Money?,
  overrun_parts: Overrun?,
  bids: List<Standing>,
  upsets: List<Upset>?,
  lines: List<ReportLine>,
}

pub Report is Json

// It has all of its results, or none of them.
spec fn Report.has_results_just_if(self, is_final: Bool) -> Bool {
  (@ranking_changed is not none) == is_final
    and (@upsets is not none) == is_final
    and (@overrun is not none) == is_final
    and (@overrun_parts is not none) == is_final
    and (every bid in @bids { (bid.rank_as_built is not none) == is_final })
    and every shown in @lines { (shown.overrun_parts is not none) == is_final }
}

spec fn Report.judges_bids(self) -> Bool {
  @verdict is :winner_is_lowest | :tied | :another_is_lower
    or @ranking_changed == true
    or (@upsets is some(listed) and listed.size > 0)
}

spec fn has_compared_work(lines: [ReportLine]) -> Bool {
  any shown in lines { shown.is_compared and shown.line.value.built > 0 }
}

spec fn Report.lists(self, ledger: Ledger) -> Bool {
  (items, new_work) = (ledger.items, work.unlinked(ledger.added, ledger.links))
  @lines.size == items.size + new_work.size
    and (every at, shown in @lines { shown.is_bid_item == (at < items.size) })
    and (every at, item in items {
      @lines[at].line.value.code == item.code and @lines[at].line.value.estimated == item.estimated
    })
    and every at, line in new_work { @lines[items.size + at].line.value == line }
}

pub data NoWinner {}

pub fn of(ledger: Ledger) -> Report {
  // Every contract that's in range has a report, once it has a winner.
  claim if work.has_distinct_codes(ledger.items) and ledger.is_in_range() {
    if ledger.bids.any(bid => bid.is_winner) { succeeds } else { fails NoWinner }
  }

  // There's a ranking as built, its upsets and an overrun if the job is finished, and never
  // otherwise.
  claim if succeeds { result.has_results_just_if(ledger.is_final) }

  // The parts of the overrun add up to the final cost minus the award.
  claim if succeeds and ledger.is_final {
    result.overrun is some(total)
      and result.overrun_parts is some(parts)
      and parts.quantity + parts.price + parts.new_work == total
      and total == result.paid - result.award
  }

  // The final cost is all that was paid, and the award is the winner's bid, whatever the links are.
  claim if succeeds {
    result.paid == ledger.items.sum(line => line.paid) + ledger.added.sum(line => line.paid)
  }

  claim if succeeds {
    ledger.bids.first_where(bid => bid.is_winner) is some(winner)
      and result.award.units
        == ledger.items.sum(line => winner.cents_for(line.code, line.estimated))
  }

  // The lines are the bid sheet's items, and then the added lines that have no approved link.
  claim if succeeds { result.lists(ledger) }

  // An item was built and paid for under its own code, and those of its approved links.
  claim if succeeds and work.has_distinct_codes(ledger.items) {
    every at, item in ledger.items {
      result.lines[at].line.value.is_total_of(item, ledger.added, ledger.links)
    }
  }

  // Each part of the overrun has its own cause.
  claim if succeeds
      and ledger.is_final
      and ledger.bids.first_where(bid => bid.is_winner) is some(winner) {
    items = result.lines[..ledger.items.size].map(shown => shown.line.value)
    result.overrun_parts is some(parts)
      and parts.has_causes(items, work.unlinked(ledger.added, ledger.links), winner)
  }

  // Work that a bidder never priced is shown as unknown, and isn't compared.
  claim if succeeds {
    every shown in result.lines { shown.shows_costs_of(ledger.bids) }
  }

  // Every cent was either paid on a compared line, or is said to be left out.
  claim if succeeds {
    compared = result.lines.filter(shown => shown.is_compared)
    result.paid_left_out + compared.sum(shown => shown.line.value.paid) == result.paid
  }

  // Every bid is repriced at the quantities that are shown, and ranked by its total.
  claim if succeeds {
    lines = result.lines[..ledger.items.size].map(shown => shown.line.value)
    result.bids.size == ledger.bids.size
      and every at, bid in ledger.bids { result.bids[at].reprices(bid, lines, ledger.bids) }
  }

  claim if succeeds {
    ranking.is_fair(result.bids) and ranking.is_numbered(result.bids)
  }

  // The verdict is true, and is only withheld from a job that's unfinished or has no comparison.
  claim if succeeds { result.verdict.is_true_of(result.bids) }
  claim if succeeds {
    can_compare = ledger.bids.size >= 2 and has_compared_work(result.lines)

    result.is_final == ledger.is_final
      and (result.verdict == :too_early) == not ledger.is_final
      and (result.verdict == :nothing_to_compare) == (ledger.is_final and not can_compare)
  }

  // Nobody is said to have won, tied or caught up, unless work that they all priced was built.
  claim if succeeds and result.judges_bids() { has_compared_work(result.lines) }

  claim if succeeds and ledger.is_final {
    result.ranking_changed is some(has_changed)
      and has_changed
        == (has_compared_work(result.lines) and ranking.has_reordered_pair(result.bids))
  }

  proof work.others_are_ignored(ledger.added, ledger.links)
  of_reviewed(Ledger { ..ledger, links: work.approved(ledger.links) })
}

// Links that aren't approved can be added, removed or changed, and the report stays the same.
pub proof fn only_approved_links_matter(ledger: Ledger, links: List<Link>) {
  require links.filter(link => link.status == :approved)
    == ledger.links.filter(link => link.status == :approved)

  claim outcome(Ledger { ..ledger, links }) == outcome(ledger)
}

pub fn outcome(ledger: Ledger) -> Report? {
  of(ledger) catch _ { return none }
}

fn of_reviewed(ledger: Ledger) -> Report {
  proved require every link in ledger.links { link.status == :approved }

  claim if work.has_distinct_codes(ledger.items) and ledger.is_in_range() {
    if ledger.bids.any(bid => bid.is_winner) { succeeds } else { fails NoWinner }
  }

  Ledger { items, added, links, bids, is_final } = ledger
  done = work.gather(items, added, links)
  winner = bids.first_where(bid => bid.is_winner) else fail NoWinner {}
  lines = done.items.map(item => item.total)

  // `lines` are the bid sheet's items as they were built, so they have the same range.
  proof range_is_of_costs(ledger, lines)

  // They have the same estimates.
  prove lines.sum(line => winner.cents_for(line.code, line.estimated))
    == items.sum(line => winner.cents_for(line.code, line.estimated))

  compared = ranking.compared_lines(lines, bids)

  standings = ranking.rank(lines, bids, is_final)
  award = winner.total(lines).as_bid
  paid = done.items.sum(item => item.total.paid) + done.new_work.sum(line => line.paid)
  shown = show_lines(done, bids, winner, is_final)

  // Without any, every bid comes to 0, which says nothing about them.
  has_work = shown.any(each => each.is_compared and each.line.value.built > 0)

  Report {
    is_final,
    verdict: verdict(standings, has_work, is_final),
    paid_left_out: paid_left_out(shown),
    ranking_changed: if is_final { has_work and ranking.has_changed(standings) } else { none },
    award,
    paid,
    overrun: if is_final { paid - award } else { none },
    overrun_parts: if is_final { overrun.split(done, winner) } else { none },
    bids: standings,
    upsets: if not is_final { none } else if has_work { upsets.find(compared, bids) } else { [] },
    lines: shown,
  }
}

// Part of a job says little about the whole of it, so there's no verdict until it's paid in full.
fn verdict(standings: [Standing], has_work: Bool, is_final: Bool) -> Verdict {
  proved require ranking.is_numbered(standings)
  proved require if is_final {
    every each in standings { each.rank_as_built is not none }
  }

  claim result.is_true_of(standings)

  if not is_final { return :too_early }
  if standings.size < 2 or not has_work { return :nothing_to_compare }

  lowest = standings.filter(each => each.rank_as_built == 1)
  if not lowest.any(each => each.is_winner) { return :another_is_lower }

  // Everyone in first place has the lowest total, so a second one there is tied with the winner.
  spec winner = standings.find_where(each => each.is_winner and each.rank_as_built == 1) else 0
  prove every first in standings {
    if first.rank_as_built == 1 {
      every other in standings { other.as_built >= first.as_built }
    }
  }

  prove if lowest.size != 1 {
    any rival, other in standings {
      rival != winner and other.as_built == standings[winner].as_built
    }
  }

  if lowest.size == 1 { :winner_is_lowest } else { :tied }
}

fn paid_left_out(lines: [ReportLine]) -> Money {
  claim result + lines.filter(shown => shown.is_compared).sum(shown => shown.line.value.paid)
    == lines.sum(shown => shown.line.value.paid)

  lines.sum(shown => if shown.is_compared { 0 } else { shown.line.value.paid })
}

fn show_lines(done: Work, bids: [Bid], winner: Bid, is_final: Bool) -> List<ReportLine> {
  claim if pricing.can_cost_all(bids, done.items.map(item => item.total))
      and every item in done.items { winner.can_cost(item.total) } {
    succeeds
  }

  claim if succeeds {
    result.size == done.items.size + done.new_work.size
      and (every at, shown in result { shown.is_bid_item == (at < done.items.size) })
      and (every at, item in done.items { result[at].line.value == item.total })
      and every at, line in done.new_work { result[done.items.size + at].line.value == line }
  }

  claim if succeeds {
    result[..done.items.size].map(shown => shown.line.value) == done.items.map(item => item.total)
  }

  claim if succeeds {
    result.sum(shown => shown.line.value.paid)
      == done.items.sum(item => item.total.paid) + done.new_work.sum(line => line.paid)
  }

  claim if succeeds {
    every shown in result {
      shown.shows_costs_of(bids) and (shown.overrun_parts is not none) == is_final
    }
  }

  done.items.map(item => show_item(item, bids, winner, is_final))
    + done.new_work.map(line => show_new_work(line, bids, is_final))
}

fn show_item(item: Item, bids: [Bid], winner: Bid, is_final: Bool) -> ReportLine {
  claim if winner.can_cost(item.total) and every bid in bids { bid.can_cost(item.total) } {
    succeeds
  }

  claim if succeeds { result.line.value == item.total and result.is_bid_item }
  claim if succeeds { result.shows_costs_of(bids) }

  var costs = List<BidderCost>()
  for done, bid in bids {
    invariant costs.size == done and every at in 0..done {
      match costs[at] {
        :unknown => not bids[at].prices.has(item.total.code)
        :priced(cost) => cost.is_of(bids[at], item.total)
      }
    }

    costs.push(if bid.cost_of(item.total) is some(cost) { :priced(cost) } else { :unknown })
  }

  ReportLine {
    line: Flat(item.total),
    is_bid_item: true,
    is_compared: ranking.is_compared(item.total, bids),
    linked: item.linked,
    overrun_parts: if is_final { overrun.of_item(item.total, winner) } else { none },
    costs,
  }
}

fn show_new_work(line: Line, bids: [Bid], is_final: Bool) -> ReportLine {
  claim result.shows_costs_of(bids)

  ReportLine {
    line: Flat(line),
    is_bid_item: false,
    is_compared: false,
    linked: [],
    overrun_parts: if is_final { overrun.of_new_work(line) } else { none },
    costs: List.filled(bids.size, BidderCost.unknown),
  }
}
