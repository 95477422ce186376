// A slow, plain model of a report, in whole numbers of each amount's last place. It shares the
// program's records, and none of its functions.
import format { Flat }
import ./amounts { LineCost, LineQuantity, Money, Quantity, UnitPrice }
import ./ledger { Ledger }
import ./overrun { Overrun }
import ./pricing { Bid, Cost }
import ./ranking { Standing }
import ./report { Report }
import ./report_lines { BidderCost, ReportLine }
import ./upsets { Upset }
import ./verdict { Verdict }
import ./work { Line, LinkedLine }

// Divides to the nearest whole number, with a half going away from zero.
fn divide(n: i128, by: i128) -> i128 {
  if n < 0 { return -divide(-n, by) }
  if n % by * 2 >= by { n / by + 1 } else { n / by }
}

pub fn cents(price: UnitPrice, quantity_units: i128) -> i128 {
  divide(quantity_units * price.units, 10_000_000)
}

fn cost(price: UnitPrice, quantity: LineQuantity) -> LineCost {
  Money.units(Int(cents(price, quantity.units)))
}

fn linked_to(item: Line, ledger: Ledger) -> List<LinkedLine> {
  var linked = List<LinkedLine>()
  for line in ledger.added {
    for link in ledger.links {
      if link.status == :approved and link.line == line.code and link.item == item.code {
        linked.push(LinkedLine { line, factor: link.factor })
      }
    }
  }

  linked
}

fn built_units(item: Line, ledger: Ledger) -> i128 {
  linked = linked_to(item, ledger).sum(each => i128(each.line.built.units) * each.factor.units)
  divide(i128(item.built.units) * 1_000_000 + linked, 1_000_000)
}

pub fn is_in_range(ledger: Ledger) -> Bool {
  limit = 10.pow(14)  // a trillion, in cents
  ledger.items.all(item => {
    most = max(built_units(item, ledger), i128(item.estimated.units))
    prices = ledger.bids.filter_map(bid => bid.prices.get(item.code))
    most <= 10.pow(13) and prices.all(price => -limit <= cents(price, most) <= limit)
  })
}

fn bidder_cost(bid: Bid, line: Line) -> BidderCost {
  unit_price = bid.prices.get(line.code) else return :unknown
  :priced(Cost {
    unit_price,
    as_bid: cost(unit_price, line.estimated),
    as_built: cost(unit_price, line.built),
  })
}

fn overrun_of(shown: ReportLine, winner: Int) -> Overrun {
  paid = shown.line.value.paid
  match shown.costs[winner] {
    :unknown => Overrun { quantity: 0, price: 0, new_work: paid }
    :priced(bid) => Overrun {
      quantity: bid.as_built - bid.as_bid,
      price: paid - bid.as_built,
      new_work: 0,
    }
  }
}

fn item_line(item: Line, ledger: Ledger) -> ReportLine {
  linked = linked_to(item, ledger)
  line = Line {
    ..item,
    built: Quantity.units(Int(built_units(item, ledger))),
    paid: item.paid + linked.sum(each => each.line.paid),
  }

  costs = ledger.bids.map(bid => bidder_cost(bid, line))
  ReportLine {
    line: Flat(line),
    is_bid_item: true,
    is_compared: not costs.has(:unknown),
    linked,
    overrun_parts: none,
    costs,
  }
}

fn report_lines(ledger: Ledger) -> List<ReportLine> {
  var lines = ledger.items.map(item => item_line(item, ledger))
  for line in ledger.added {
    if ledger.links.any(link => link.line == line.code and link.status == :approved) { continue }
    lines.push(ReportLine {
      line: Flat(line),
      is_bid_item: false,
      is_compared: false,
      linked: [],
      overrun_parts: none,
      costs: ledger.bids.map(_ => BidderCost.unknown),
    })
  }

  lines
}

// The bidder's total, had the lines in `as_estimated` been built just as they were estimated.
fn total(lines: [ReportLine], bidder: Int, as_estimated: [Text]) -> Money {
  var sum: Money = 0
  for shown in lines {
    :priced(each) = shown.costs[bidder] else continue
    sum += if as_estimated.has(shown.line.value.code) { each.as_bid } else { each.as_built }
  }

  sum
}

fn codes(lines: [ReportLine]) -> List<Text> { lines.map(shown => shown.line.value.code) }

fn place(totals: [Money], bidder: Int) -> Int {
  1 + (totals.sorted().find(totals[bidder]) else panic("it's one of the totals"))
}

fn standings(lines: [ReportLine], bids: [Bid]) -> List<Standing> {
  compared = lines.filter(shown => shown.is_compared)
  as_bid = List.filled_by(bids.size, at => total(compared, at, codes(lines)))
  as_built = List.filled_by(bids.size, at => total(compared, at, []))
  List.filled_by(bids.size, at => Standing {
    bidder: bids[at].bidder,
    is_winner: bids[at].is_winner,
    whole_bid: total(lines, at, codes(lines)),
    as_bid: as_bid[at],
    as_built: as_built[at],
    rank_as_bid: place(as_bid, at),
    rank_as_built: none,
  })
}

fn verdict(bids: [Standing], winner: Int, has_work: Bool, is_final: Bool) -> Verdict {
  if not is_final { return :too_early }
  best_rival = bids.filter(bid => not bid.is_winner).map(bid => bid.as_built).min()
    else return :nothing_to_compare
  if not has_work { return :nothing_to_compare }
  if best_rival < bids[winner].as_built { return :another_is_lower }
  if best_rival == bids[winner].as_built { :tied } else { :winner_is_lowest }
}

// Checks every field of the report. The ledger has to be in range, and have one winner.
pub fn expect_report(report: Report, ledger: Ledger) {
  winner = ledger.bids.find_where(bid => bid.is_winner) else panic("the ledger has a winner")
  lines = report_lines(ledger)
  compared = lines.filter(shown => shown.is_compared)
  bids = standings(lines, ledger.bids)
  has_work = compared.any(shown => shown.line.value.built != 0)
  award = bids[winner].whole_bid
  paid = (ledger.items + ledger.added).sum(line => line.paid)

  // An unfinished job has only these facts.
  var expected = Report {
    is_final: ledger.is_final,
    verdict: verdict(bids, winner, has_work, ledger.is_final),
    paid_left_out: paid - compared.sum(shown => shown.line.value.paid),
    ranking_changed: none,
    award,
    paid,
    overrun: none,
    overrun_parts: none,
    bids,
    upsets: none,
    lines,
  }

  if ledger.is_final {
    upsets = report.upsets else panic("a finished job has a list of upsets")
    if has_work { expect_upsets(upsets, compared, ledger.bids) } else { expect upsets.is_empty() }
    add_results(edit expected, winner, upsets)
  }

  expect report == expected
}

fn add_results(edit report: Report, winner: Int, upsets: List<Upset>) {
  as_built = report.bids.map(bid => bid.as_built)
  for at, edit bid in report.bids { bid.rank_as_built = place(as_built, at) }
  report.ranking_changed = not upsets.is_empty()
  report.upsets = upsets

  parts = report.lines.map(shown => overrun_of(shown, winner))
  for at, edit shown in report.lines { shown.overrun_parts = parts[at] }
  report.overrun = report.paid - report.award
  report.overrun_parts = Overrun {
    quantity: parts.sum(part => part.quantity),
    price: parts.sum(part => part.price),
    new_work: parts.sum(part => part.new_work),
  }
}

// ## Upsets

data Pair { compared: List<ReportLine>, rising: Int, falling: Int }

fn Pair.gap(self, as_estimated: [Text]) -> Money {
  total(@compared, @rising, as_estimated) - total(@compared, @falling, as_estimated)
}

fn Pair.has_passed(self, as_estimated: [Text]) -> Bool {
  (before, after) = (@gap(codes(@compared)), @gap(as_estimated))
  (before > 0 and after <= 0) or (before == 0 and after < 0)
}

fn subsets(all: [Text]) -> List<List<Text>> {
  last = all.last() else return [[]]
  rest = subsets(all[..all.size - 1])
  rest + rest.map(subset => subset + [last])
}

fn expect_upsets(upsets: [Upset], compared: [ReportLine], bids: [Bid]) {
  var found = 0
  for rising, first in bids {
    for falling, second in bids {
      pair = Pair { compared, rising, falling }
      listed = upsets.filter(each => each.bidder == first.bidder and each.passed == second.bidder)
      expect listed.size == Int(pair.has_passed([]))
      for upset in listed { expect_upset(upset, pair) }
      found += listed.size
    }
  }

  expect found == upsets.size
}

// An upset's lines undo it, and no fewer would.
fn expect_upset(upset: Upset, pair: Pair) {
  expect upset.gap_as_bid == pair.gap(codes(pair.compared)) and upset.gap_as_built == pair.gap([])

  named = upset.lines.map(each => each.code)
  expect upset.deciding_lines == named.size and not pair.has_passed(named)
  expect subsets(codes(pair.compared))
    .all(fewer => fewer.size >= named.size or pair.has_passed(fewer))

  swings = codes(pair.compared).map(code => pair.gap([code]) - pair.gap([]))
  expect upset.lines.all(each => each.swing == pair.gap([each.code]) - pair.gap([]))
  expect upset.lines.map(each => each.swing) == swings.sorted().reversed().first_items(named.size)
}
