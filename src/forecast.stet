// Where a job is heading, if all the work that's authorized gets built.
import json { Json }
import ./amounts { Money }
import ./ledger { Ledger }
import ./remaining { Changes, ForecastLine }
import ./report { NoWinner, Report }
import ./tipping
import ./verdict { Verdict }
import ./work { Line, Link }

// `is_final` and `paid` are as the report has them now. `expected` is the report that the contract
// would have if it were finished by one more payment, of what remains of each of the `lines`.
pub data Forecast {
  is_final: Bool,
  paid: Money,
  remaining_cost: Money,
  lines: List<ForecastLine>,
  expected: Report,
}

pub Forecast is Json

// `changes` is keyed by line code. Fails with TooLarge if that payment would be out of range.
pub fn of(ledger: Ledger, changes: Map<Text, Changes>) -> Forecast {
  claim if succeeds {
    ledger.bids.first_where(bid => bid.is_winner) is some(winner)
      and result.lines.size == ledger.items.size + ledger.added.size
      and every at, line in ledger.items + ledger.added {
        result.lines[at].is_left_of(line, changes.get(line.code), winner, ledger.is_final)
      }
  }

  // However much was authorized, a finished job that has a report has a forecast.
  claim if ledger.is_final
      and work.has_distinct_codes(ledger.items)
      and ledger.is_in_range()
      and ledger.bids.any(bid => bid.is_winner) {
    succeeds
  }

  // The final cost is what's been paid plus what remains.
  claim if succeeds {
    result.is_final == ledger.is_final
      and result.paid == ledger.items.sum(line => line.paid) + ledger.added.sum(line => line.paid)
      and result.remaining_cost == result.lines.sum(line => line.remaining_cost)
      and result.expected.paid == result.paid + result.remaining_cost
  }

  claim if succeeds {
    every at, line in result.lines {
      if not ledger.is_final
          and result.expected.verdict == :winner_is_lowest
          and at < ledger.items.size {
        tipping.is_right(line.tipping_point, result.expected.lines[at], result.expected.bids)
      } else {
        line.tipping_point is none
      }
    }
  }

  left = left_to_build(ledger, changes)
  finished = finish(ledger, left)
  prove if ledger.is_final {
    identical(finished.items, ledger.items) and identical(finished.added, ledger.added)
  }

  prove if ledger.is_final { identical(finished, ledger) }

  expected = report.of(finished)
  can_tip = not ledger.is_final and expected.verdict == :winner_is_lowest

  Forecast {
    is_final: ledger.is_final,
    paid: ledger.items.sum(line => line.paid) + ledger.added.sum(line => line.paid),
    remaining_cost: left.sum(line => line.remaining_cost),
    lines: if can_tip { with_tipping_points(left, ledger.items.size, expected) } else { left },
    expected,
  }
}

fn left_to_build(ledger: Ledger, changes: Map<Text, Changes>) -> List<ForecastLine> {
  winner = ledger.bids.first_where(bid => bid.is_winner) else fail NoWinner {}
  (ledger.items + ledger.added).map(
    line => remaining.of(line, changes.get(line.code), winner, ledger.is_final)
  )
}

// `lines` has the ledger's items, and then its added lines.
fn finish(ledger: Ledger, lines: [ForecastLine]) -> Ledger {
  proved require lines.size == ledger.items.size + ledger.added.size

  claim result.items.sum(line => line.paid) + result.added.sum(line => line.paid)
    == ledger.items.sum(line => line.paid)
      + ledger.added.sum(line => line.paid)
      + lines.sum(line => line.remaining_cost)

  Ledger {
    ..ledger,
    items: pay(ledger.items, lines[..ledger.items.size]),
    added: pay(ledger.added, lines[ledger.items.size..]),
    is_final: true,
  }
}

// Each line has been paid for what remained of it, and is otherwise the same.
spec fn is_paid_off(after: [Line], before: [Line], lines: [ForecastLine]) -> Bool {
  after.size == before.size and lines.size == before.size and every at, line in after {
    Line { ..line, built: before[at].built, paid: before[at].paid } == before[at]
      and line.built.units == before[at].built.units + lines[at].remaining.units
      and line.paid.units == before[at].paid.units + lines[at].remaining_cost.units
  }
}

fn pay(so_far: [Line], lines: [ForecastLine]) -> List<Line> {
  proved require lines.size == so_far.size

  claim is_paid_off(result, so_far, lines)
  claim result.sum(line => line.paid)
    == so_far.sum(line => line.paid) + lines.sum(line => line.remaining_cost)

  List.filled_by(so_far.size, at => Line {
    ..so_far[at],
    built: so_far[at].built + lines[at].remaining,
    paid: so_far[at].paid + lines[at].remaining_cost,
  })
}

// These lines and the report's both begin with the bid sheet's items.
fn with_tipping_points(lines: [ForecastLine], items: Size, expected: Report) -> List<ForecastLine> {
  proved require Verdict.winner_is_lowest.is_true_of(expected.bids)
  proved require items <= expected.lines.size

  claim result.size == lines.size and every at, line in result {
    ForecastLine { ..line, tipping_point: lines[at].tipping_point } == lines[at]
      and if at < items {
        tipping.is_right(line.tipping_point, expected.lines[at], expected.bids)
      } else {
        line.tipping_point is none
      }
  }

  List.filled_by(lines.size, at => ForecastLine {
    ..lines[at],
    tipping_point: if at < items { tipping.point(expected.lines[at], expected.bids) } else { none },
  })
}

// ## Rules that compare two calls

// A claim can only compare calls that return, so this turns a failure into none.
fn outcome(ledger: Ledger, changes: Map<Text, Changes>) -> Forecast? {
  of(ledger, changes) catch _ { return none }
}

// This does the same for `left_to_build`, so that a proof can name the lines that `of` paid for.
fn left_if_any(ledger: Ledger, changes: Map<Text, Changes>) -> List<ForecastLine>? {
  left_to_build(ledger, changes) catch _ { return none }
}

// Paying for the remaining work, and changing nothing else, gives the expected report.
pub proof fn paying_gives_expected(
  ledger: Ledger,
  changes: Map<Text, Changes>,
  items: List<Line>,
  added: List<Line>,
) {
  claim if outcome(ledger, changes) is some(shown)
      and is_paid_off(items, ledger.items, shown.lines[..ledger.items.size])
      and is_paid_off(added, ledger.added, shown.lines[ledger.items.size..]) {
    report.outcome(Ledger { ..ledger, items, added, is_final: true }) == shown.expected
  }

  shown = outcome(ledger, changes) else return
  if not is_paid_off(items, ledger.items, shown.lines[..ledger.items.size]) { return }
  if not is_paid_off(added, ledger.added, shown.lines[ledger.items.size..]) { return }
  left = left_if_any(ledger, changes) else return
  prove identical(finish(ledger, left).items, items)
  prove identical(finish(ledger, left).added, added)
}

pub proof fn finished_job_expects_its_report(ledger: Ledger, changes: Map<Text, Changes>) {
  require ledger.is_final

  claim if outcome(ledger, changes) is some(shown) { report.outcome(ledger) == shown.expected }

  paying_gives_expected(ledger, changes, ledger.items, ledger.added)
}

// Links that aren't approved can be added, removed or changed, and the forecast stays the same.
pub proof fn only_approved_links_matter(
  ledger: Ledger,
  changes: Map<Text, Changes>,
  links: List<Link>,
) {
  require links.filter(link => link.status == :approved)
    == ledger.links.filter(link => link.status == :approved)

  claim outcome(Ledger { ..ledger, links }, changes) == outcome(ledger, changes)

  left = left_if_any(ledger, changes) else return
  if finish(ledger, left) returns finished { report.only_approved_links_matter(finished, links) }
}
