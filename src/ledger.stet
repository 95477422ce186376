// All that a contract's report is worked out from, and the range that it has to stay within.
import ./pricing { Bid }
import ./work { Line, Link }

// `items` are the bid sheet's lines, and `added` are the change orders'.
pub data Ledger {
  items: List<Line>,
  added: List<Line>,
  links: List<Link>,
  bids: List<Bid>,
  is_final: Bool,
}

// No item's quantity is over a billion, and no bid has a line that costs over a trillion.
pub spec fn Ledger.is_in_range(self) -> Bool {
  opaque
  every item in @items {
    built = work.built_units(item, @added, @links)
    built <= work.max_built_units and every bid in @bids {
      bid.is_in_range(item.code, item.estimated.units) and bid.is_in_range(item.code, built)
    }
  }
}

// Fails with TooLarge if the report would, but needs no winner.
pub fn Ledger.check_costs(self) {
  claim if work.has_distinct_codes(@items) { succeeds == @is_in_range() }

  proof work.others_are_ignored(@added, @links)
  lines = work.gather(@items, @added, work.approved(@links)).items.map(item => item.total)
  proof range_is_of_costs(self, lines)
  for bid in @bids { _ = bid.total(lines) }
}

// Once `lines` are the items with their links, being in range is being able to cost them.
pub proof fn range_is_of_costs(ledger: Ledger, lines: [Line]) {
  claim if lines.size == ledger.items.size and every at, item in ledger.items {
    lines[at].code == item.code
      and lines[at].estimated == item.estimated
      and lines[at].built.units == work.built_units(item, ledger.added, ledger.links)
  } {
    ledger.is_in_range() == pricing.can_cost_all(ledger.bids, lines)
  }
}
