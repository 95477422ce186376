// Whether the winner would still have won.
import ./ranking { Standing }

pub type Verdict = too_early | nothing_to_compare | winner_is_lowest | tied | another_is_lower

// What a verdict tells readers, by the totals as built.
pub spec fn Verdict.is_true_of(self, standings: [Standing]) -> Bool {
  match self {
    :too_early | :nothing_to_compare => true
    :winner_is_lowest => any at, winner in standings {
      winner.is_winner
        and every rival, other in standings { rival == at or other.as_built > winner.as_built }
    }
    :tied => any at, winner in standings {
      winner.is_winner
        and (every other in standings { other.as_built >= winner.as_built })
        and any rival, other in standings { rival != at and other.as_built == winner.as_built }
    }
    :another_is_lower => every winner in standings {
      if winner.is_winner {
        any other in standings { other.as_built < winner.as_built }
      }
    }
  }
}

// Judges a finished job by its totals as built.
pub fn of(standings: [Standing]) -> Verdict {
  proved require ranking.is_numbered(standings)
  proved require every each in standings { each.rank_as_built is not none }

  claim result.is_true_of(standings)
  claim result != :too_early and (result == :nothing_to_compare) == (standings.size < 2)

  if standings.size < 2 { return :nothing_to_compare }

  lowest = standings.filter(each => each.rank_as_built == 1)
  if not lowest.any(each => each.is_winner) { return :another_is_lower }

  // Everyone in first place has the lowest total, so a second one there is tied with the winner.
  spec winner = standings.find_where(each => each.is_winner and each.rank_as_built == 1) else 0
  prove every first in standings {
    if first.rank_as_built == 1 {
      every other in standings { other.as_built >= first.as_built }
    }
  }

  prove if lowest.size != 1 {
    any rival, other in standings {
      rival != winner and other.as_built == standings[winner].as_built
    }
  }

  if lowest.size == 1 { :winner_is_lowest } else { :tied }
}
