// Where a job is heading, if all the work that's authorized gets built.
import json { Json }
import ./amounts { Money }
import ./remaining { Changes, ForecastLine }
import ./report { Ledger, NoWinner, Report }
import ./tipping
import ./work { Line }

// `is_final` and `paid` are as the report has them now. `expected` is the report that the contract
// would have if it were finished by one more payment, of what remains of each of the `lines`.
pub data Forecast {
  is_final: Bool,
  paid: Money,
  remaining_cost: Money,
  lines: List<ForecastLine>,
  expected: Report,
}

pub Forecast is Json

// `changes` is keyed by line code. Fails with TooLarge if that payment would be out of range.
pub fn of(ledger: Ledger, changes: Map<Text, Changes>) -> Forecast {
  winner = ledger.bids.first_where(bid => bid.is_winner) else fail NoWinner {}
  so_far = ledger.items + ledger.added
  var lines =
    so_far.map(line => remaining.of(line, changes.get(line.code), winner, ledger.is_final))
  expected = report.of(finish(ledger, lines))

  // Both lists of lines begin with the bid sheet's items.
  if not ledger.is_final and expected.verdict == :winner_is_lowest {
    for at in 0..ledger.items.size {
      lines[at].tipping_point = tipping.point(expected.lines[at], expected.bids)
    }
  }

  Forecast {
    is_final: ledger.is_final,
    paid: so_far.sum(line => line.paid),
    remaining_cost: lines.sum(line => line.remaining_cost),
    lines,
    expected,
  }
}

// `lines` has the ledger's items, and then its added lines.
fn finish(ledger: Ledger, lines: [ForecastLine]) -> Ledger {
  Ledger {
    ..ledger,
    items: pay(ledger.items, lines[..ledger.items.size]),
    added: pay(ledger.added, lines[ledger.items.size..]),
    is_final: true,
  }
}

fn pay(so_far: [Line], lines: [ForecastLine]) -> List<Line> {
  List.filled_by(so_far.size, at => Line {
    ..so_far[at],
    built: so_far[at].built + lines[at].remaining,
    paid: so_far[at].paid + lines[at].remaining_cost,
  })
}
