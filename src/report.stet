// What readers are told about a contract, worked out from everything that has been entered.
import json { Json }
import ./amounts { Money }
import ./ledger { Ledger, range_is_of_costs }
import ./overrun { Overrun }
import ./ranking { Standing }
import ./report_lines { ReportLine, has_compared_work }
import ./upsets { Upset }
import ./verdict { Verdict }
import ./work { Link }

// `paid` is the final cost if `is_final`. Until then, every figure is for the work paid so far. The
// optional fields, here and in the bids and lines, are results, which only a finished job has.
pub data Report {
  is_final: Bool,
  verdict: Verdict,
  paid_left_out: Money,  // on the lines that aren't compared
  ranking_changed: Bool?,
  award: Money,
  paid: Money,
  overrun: Money?,
  overrun_parts: Overrun?,
  bids: List<Standing>,
  upsets: List<Upset>?,
  lines: List<ReportLine>,
}

pub Report is Json

// It has all of its results, or none of them.
spec fn Report.has_results_just_if(self, is_final: Bool) -> Bool {
  (@ranking_changed is not none) == is_final
    and (@upsets is not none) == is_final
    and (@overrun is not none) == is_final
    and (@overrun_parts is not none) == is_final
    and (every bid in @bids { (bid.rank_as_built is not none) == is_final })
    and every shown in @lines { (shown.overrun_parts is not none) == is_final }
}

spec fn Report.judges_bids(self) -> Bool {
  @verdict is :winner_is_lowest | :tied | :another_is_lower
    or @ranking_changed == true
    or (@upsets is some(listed) and listed.size > 0)
}

spec fn Report.lists(self, ledger: Ledger) -> Bool {
  (items, new_work) = (ledger.items, work.unlinked(ledger.added, ledger.links))
  @lines.size == items.size + new_work.size
    and (every at, shown in @lines { shown.is_bid_item == (at < items.size) })
    and (every at, item in items {
      @lines[at].line.value.code == item.code and @lines[at].line.value.estimated == item.estimated
    })
    and every at, line in new_work { @lines[items.size + at].line.value == line }
}

pub data NoWinner {}

pub fn of(ledger: Ledger) -> Report {
  // Every contract that's in range has a report, once it has a winner.
  claim if work.has_distinct_codes(ledger.items) and ledger.is_in_range() {
    if ledger.bids.any(bid => bid.is_winner) { succeeds } else { fails NoWinner }
  }

  // There's a ranking as built, its upsets and an overrun if the job is finished, and never
  // otherwise.
  claim if succeeds { result.has_results_just_if(ledger.is_final) }

  // The parts of the overrun add up to the final cost minus the award.
  claim if succeeds and ledger.is_final {
    result.overrun is some(total)
      and result.overrun_parts is some(parts)
      and parts.quantity + parts.price + parts.new_work == total
      and total == result.paid - result.award
  }

  // The final cost is all that was paid, and the award is the winner's bid, whatever the links are.
  claim if succeeds {
    result.paid == ledger.items.sum(line => line.paid) + ledger.added.sum(line => line.paid)
  }

  claim if succeeds {
    ledger.bids.first_where(bid => bid.is_winner) is some(winner)
      and result.award.units
        == ledger.items.sum(line => winner.cents_for(line.code, line.estimated))
  }

  // The lines are the bid sheet's items, and then the added lines that have no approved link.
  claim if succeeds { result.lists(ledger) }

  // An item was built and paid for under its own code, and those of its approved links.
  claim if succeeds and work.has_distinct_codes(ledger.items) {
    every at, item in ledger.items {
      result.lines[at].line.value.is_total_of(item, ledger.added, ledger.links)
    }
  }

  // Each part of the overrun has its own cause.
  claim if succeeds
      and ledger.is_final
      and ledger.bids.first_where(bid => bid.is_winner) is some(winner) {
    items = result.lines[..ledger.items.size].map(shown => shown.line.value)
    result.overrun_parts is some(parts)
      and parts.has_causes(items, work.unlinked(ledger.added, ledger.links), winner)
  }

  // Work that a bidder never priced is shown as unknown, and isn't compared.
  claim if succeeds {
    every shown in result.lines { shown.shows_costs_of(ledger.bids) }
  }

  // Every cent was either paid on a compared line, or is said to be left out.
  claim if succeeds {
    compared = result.lines.filter(shown => shown.is_compared)
    result.paid_left_out + compared.sum(shown => shown.line.value.paid) == result.paid
  }

  // Every bid is repriced at the quantities that are shown, and ranked by its total.
  claim if succeeds {
    lines = result.lines[..ledger.items.size].map(shown => shown.line.value)
    result.bids.size == ledger.bids.size
      and every at, bid in ledger.bids { result.bids[at].reprices(bid, lines, ledger.bids) }
  }

  claim if succeeds {
    ranking.is_fair(result.bids) and ranking.is_numbered(result.bids)
  }

  // The verdict is true, and is only withheld from a job that's unfinished or has no comparison.
  claim if succeeds { result.verdict.is_true_of(result.bids) }
  claim if succeeds {
    can_compare = ledger.bids.size >= 2 and has_compared_work(result.lines)

    result.is_final == ledger.is_final
      and (result.verdict == :too_early) == not ledger.is_final
      and (result.verdict == :nothing_to_compare) == (ledger.is_final and not can_compare)
  }

  // Nobody is said to have won, tied or caught up, unless work that they all priced was built.
  claim if succeeds and result.judges_bids() { has_compared_work(result.lines) }

  claim if succeeds and ledger.is_final {
    result.ranking_changed is some(has_changed)
      and has_changed
        == (has_compared_work(result.lines) and ranking.has_reordered_pair(result.bids))
  }

  proof work.others_are_ignored(ledger.added, ledger.links)
  of_approved(Ledger { ..ledger, links: work.approved(ledger.links) })
}

// This never sees the other links, which is why they can't change a report.
fn of_approved(ledger: Ledger) -> Report {
  proved require every link in ledger.links { link.status == :approved }

  claim if work.has_distinct_codes(ledger.items) and ledger.is_in_range() {
    if ledger.bids.any(bid => bid.is_winner) { succeeds } else { fails NoWinner }
  }

  Ledger { items, added, links, bids, is_final } = ledger
  done = work.gather(items, added, links)
  winner = bids.first_where(bid => bid.is_winner) else fail NoWinner {}
  lines = done.items.map(item => item.total)

  // `lines` are the bid sheet's items as they were built, so they have the same range.
  proof range_is_of_costs(ledger, lines)

  // They have the same estimates.
  prove lines.sum(line => winner.cents_for(line.code, line.estimated))
    == items.sum(line => winner.cents_for(line.code, line.estimated))

  standings = ranking.rank(lines, bids, is_final)
  award = winner.total(lines).as_bid
  paid = done.items.sum(item => item.total.paid) + done.new_work.sum(line => line.paid)
  shown = report_lines.of(done, bids, winner, is_final)
  var report = Report {
    is_final,
    verdict: :too_early,
    paid_left_out: report_lines.paid_left_out(shown),
    ranking_changed: none,
    award,
    paid,
    overrun: none,
    overrun_parts: none,
    bids: standings,
    upsets: none,
    lines: shown,
  }

  // Part of a job says little about the whole of it, so there are no results until it's finished.
  if not is_final { return report }

  report.overrun = paid - award
  report.overrun_parts = overrun.split(done, winner)
  if report.lines.any(each => each.is_compared and each.line.value.built > 0) {
    report.verdict = verdict.of(report.bids)
    report.ranking_changed = ranking.has_changed(report.bids)
    report.upsets = upsets.find(ranking.compared_lines(lines, bids), bids)
  } else {
    // No compared work was built, so every bid comes to 0. That says nothing about the bidders.
    report.verdict = :nothing_to_compare
    report.ranking_changed = false
    report.upsets = []
  }

  report
}

// ## Rules that compare two calls

// Links that aren't approved can be added, removed or changed, and the report stays the same.
pub proof fn only_approved_links_matter(ledger: Ledger, links: List<Link>) {
  require links.filter(link => link.status == :approved)
    == ledger.links.filter(link => link.status == :approved)

  claim outcome(Ledger { ..ledger, links }) == outcome(ledger)
}

// A claim can only compare calls that return, so this turns a failure into none.
pub fn outcome(ledger: Ledger) -> Report? {
  of(ledger) catch _ { return none }
}
