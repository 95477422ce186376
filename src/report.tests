import ./amounts { Factor, Price, Quantity, Ratio }
import ./samples { bid, line }
import ./work { LinkStatus }

fn verdict_for(bids: List<Bid>, is_final: Bool = true) -> Verdict {
  of(Ledger { items: [line("pipe", 1, 2)], added: [], links: [], bids, is_final }).verdict
}

test "the verdict says where the winner ends up, if that can be known" {
  winner = bid("Winner", [("pipe", 5)])
  expect verdict_for([winner, bid("Other", [("pipe", 6)])]) == :winner_is_lowest
  expect verdict_for([winner, bid("Other", [("pipe", 5)])]) == :tied
  expect verdict_for([winner, bid("Other", [("pipe", 4)])]) == :another_is_lower
  expect verdict_for([winner, bid("Other", [("pipe", 4)])], is_final: false) == :too_early
  expect verdict_for([winner, bid("Other", [])]) == :nothing_to_compare
  expect verdict_for([winner]) == :nothing_to_compare
  expect verdict_for([bid("Other", [])]) fails NoWinner {}
}

test "the verdict doesn't depend on the order of the bids, or on a tie between the others" {
  (first, second, expected): (Int, Int, Verdict) = each(
    (4, 4, :another_is_lower),
    (4, 5, :another_is_lower),
    (6, 4, :another_is_lower),
    (5, 5, :tied),
    (6, 5, :tied),
    (6, 6, :winner_is_lowest),
  )
  var bids: List<Bid> = [bid("A", [("pipe", Price(first))]), bid("B", [("pipe", Price(second))])]
  bids.insert(each(0..=2), bid("Winner", [("pipe", 5)]))
  expect verdict_for(bids) == expected
}

// ## A plain model, in whole numbers, of three bids on three items. The first bid won.

type Small = Int where 0 <= it <= 9
type Third = Int where 0 <= it <= 2
data ModelItem { estimated: Small, built: Small, paid: Small, prices: [Small; 3], blank_for: Small }
data ModelAdded { built: Small, paid: Small, item: Third, extra_factor: Third, status: LinkStatus }
data Model { items: [ModelItem; 3], added: List<ModelAdded> }

fn Model.ledger(self) -> Ledger {
  bids: List<Bid> = [bid("Winner", []), bid("B", []), bid("C", [])]
  var ledger = Ledger { items: [], added: [], links: [], bids, is_final: true }
  for at, item in @items {
    ledger.items.push(
      line("{at}", Quantity(item.estimated), Quantity(item.built), Money(item.paid))
    )
    for bidder in 0..3 {
      if item.blank_for != bidder {
        ledger.bids[bidder].prices["{at}"] = Price(item.prices[bidder])
      }
    }
  }

  for at, added in @added {
    ledger.added.push(line("new {at}", 1, Quantity(added.built), Money(added.paid)))
    factor: Factor = Ratio(1 + added.extra_factor)
    ledger.links.push(Link { line: "new {at}", item: "{added.item}", factor, status: added.status })
  }

  ledger
}

fn Model.built(self, at: Int) -> Int {
  linked = @added.filter(added => added.item == at and added.status == :approved)
  @items[at].built + linked.sum(added => added.built * (1 + added.extra_factor))
}

// The bidder's total, had the items in `as_estimated` been built just as they were estimated.
fn Model.total(self, bidder: Int, as_estimated: [Int]) -> Int {
  var total = 0
  for at, item in @items {
    if item.blank_for < 3 { continue }
    total += item.prices[bidder] * if as_estimated.has(at) { item.estimated } else { @built(at) }
  }

  total
}

fn Model.has_passed(self, rising: Int, falling: Int, as_estimated: [Int]) -> Bool {
  before = @total(rising, [0, 1, 2]) - @total(falling, [0, 1, 2])
  after = @total(rising, as_estimated) - @total(falling, as_estimated)
  (before > 0 and after <= 0) or (before == 0 and after < 0)
}

test "totals, ranks and unknown work match the model" (model: Model) {
  report = of(model.ledger())
  totals = List.filled_by(3, bidder => model.total(bidder, []))
  for bidder, standing in report.bids {
    expect standing.as_bid == Money(model.total(bidder, [0, 1, 2]))
    expect standing.as_built == Money(totals[bidder])
    expect standing.rank_as_built - 1 == totals.sorted().find(totals[bidder])
    for at, shown in report.lines {
      expect (shown.costs[bidder] == :unknown) == (at >= 3 or model.items[at].blank_for == bidder)
      expect shown.is_compared == not shown.costs.has(:unknown)
    }
  }

  expect report.overrun_parts == Overrun {
    quantity: report.lines.sum(each => each.overrun_parts.quantity),
    price: report.lines.sum(each => each.overrun_parts.price),
    new_work: report.lines.sum(each => each.overrun_parts.new_work),
  }
}

const subsets: List<List<Int>> = [[], [0], [1], [2], [0, 1], [0, 2], [1, 2], [0, 1, 2]]

test "an upset's lines undo it, and no fewer would" (model: Model) {
  report = of(model.ledger())
  expect report.ranking_changed == not report.upsets.is_empty()
  for rising, first in report.bids {
    for falling, second in report.bids {
      found = report.upsets.first_where(
        each => each.bidder == first.bidder and each.passed == second.bidder
      )
      expect (found is not none) == model.has_passed(rising, falling, [])

      upset = found else continue
      named = upset.lines.filter_map(each => each.code.to_int())
      expect not model.has_passed(rising, falling, named)
      expect subsets.all(
        fewer => fewer.size >= named.size or model.has_passed(rising, falling, fewer)
      )
    }
  }
}
