// Where a job is heading, if all the work that's authorized gets built.
import json { Json }
import ./amounts { Money }
import ./remaining { Changes, ForecastLine }
import ./report { Ledger, NoWinner }

// `is_final` and `paid` are as the report has them now.
pub data Forecast { is_final: Bool, paid: Money, remaining_cost: Money, lines: List<ForecastLine> }

pub Forecast is Json

// `changes` is keyed by line code.
pub fn of(ledger: Ledger, changes: Map<Text, Changes>) -> Forecast {
  winner = ledger.bids.first_where(bid => bid.is_winner) else fail NoWinner {}
  so_far = ledger.items + ledger.added
  lines = so_far.map(line => remaining.of(line, changes.get(line.code), winner, ledger.is_final))

  Forecast {
    is_final: ledger.is_final,
    paid: so_far.sum(line => line.paid),
    remaining_cost: lines.sum(line => line.remaining_cost),
    lines,
  }
}
