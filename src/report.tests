import random
import sim
import ./amounts { Factor, LineQuantity, Price, Quantity, Ratio }
import ./model
import ./pricing { Bid }
import ./samples { bid, line, some_ledger }
import ./work { Line, LinkStatus }

fn verdict_for(bids: List<Bid>, is_final: Bool = true) -> Verdict {
  of(Ledger { items: [line("pipe", 1, 2)], added: [], links: [], bids, is_final }).verdict
}

test "the verdict says where the winner ends up, if that can be known" {
  winner = bid("Winner", [("pipe", 5)])
  expect verdict_for([winner, bid("Other", [("pipe", 6)])]) == :winner_is_lowest
  expect verdict_for([winner, bid("Other", [("pipe", 5)])]) == :tied
  expect verdict_for([winner, bid("Other", [("pipe", 4)])]) == :another_is_lower
  expect verdict_for([winner, bid("Other", [("pipe", 4)])], is_final: false) == :too_early
  expect verdict_for([winner, bid("Other", [])]) == :nothing_to_compare
  expect verdict_for([winner]) == :nothing_to_compare
  expect verdict_for([bid("Other", [])]) fails NoWinner {}
}

test "any quantity built is enough for a verdict, and money alone isn't" {
  (built, paid, expected): (LineQuantity, Money, Verdict) =
    each((0.0001, 0, :winner_is_lowest), (0, 500, :nothing_to_compare))
  bids: List<Bid> = [bid("Winner", [("pipe", 500)]), bid("Other", [("pipe", 600)])]
  items: List<Line> = [line("pipe", 1, built, paid), line("unpriced", 1, 1, 7)]
  expect of(Ledger { items, added: [], links: [], bids, is_final: true }).verdict == expected
}

test "the verdict doesn't depend on the order of the bids, or on a tie between the others" {
  (first, second, expected): (Int, Int, Verdict) = each(
    (4, 4, :another_is_lower),
    (4, 5, :another_is_lower),
    (6, 4, :another_is_lower),
    (5, 5, :tied),
    (6, 5, :tied),
    (6, 6, :winner_is_lowest),
  )
  var bids: List<Bid> = [bid("A", [("pipe", Price(first))]), bid("B", [("pipe", Price(second))])]
  bids.insert(each(0..=2), bid("Winner", [("pipe", 5)]))
  expect verdict_for(bids) == expected
}

// ## Three bids on three items, in small whole numbers. The first bid won.

type Small = Int where 0 <= it <= 9
type Third = Int where 0 <= it <= 2
data SmallItem { estimated: Small, built: Small, paid: Small, prices: [Small; 3], blank_for: Small }
data SmallAdded { built: Small, paid: Small, item: Third, extra_factor: Third, status: LinkStatus }
data SmallJob { items: [SmallItem; 3], added: List<SmallAdded> }

fn SmallJob.ledger(self) -> Ledger {
  bids: List<Bid> = [bid("Winner", []), bid("B", []), bid("C", [])]
  var ledger = Ledger { items: [], added: [], links: [], bids, is_final: true }
  for at, item in @items {
    ledger.items.push(
      line("{at}", Quantity(item.estimated), Quantity(item.built), Money(item.paid))
    )
    for bidder in 0..3 {
      if item.blank_for != bidder {
        ledger.bids[bidder].prices["{at}"] = Price(item.prices[bidder])
      }
    }
  }

  for at, added in @added {
    ledger.added.push(line("new {at}", 1, Quantity(added.built), Money(added.paid)))
    factor: Factor = Ratio(1 + added.extra_factor)
    ledger.links.push(Link { line: "new {at}", item: "{added.item}", factor, status: added.status })
  }

  ledger
}

test "a report in whole numbers matches the model" (job: SmallJob) {
  model.expect_report(of(job.ledger()), job.ledger())
}

// ## Fractions, credits and extremes, with any number of bids and any of them as the winner

test "a report matches the model, and only fails if it's out of range" (seed: sim.Seed) {
  var rng = random.new(seed), verdicts = Set<Verdict>(), refused = 0
  for _ in 0..400 {
    finished = some_ledger(edit rng)
    for ledger in [finished, Ledger { ..finished, is_final: false }] {
      if model.is_in_range(ledger) {
        expect ledger.check_costs() succeeds
        report = of(ledger)
        model.expect_report(report, ledger)
        verdicts.add(report.verdict)
      } else {
        expect ledger.check_costs() fails work.TooLarge { .. }
        expect of(ledger) fails work.TooLarge { .. }
        refused += 1
      }
    }
  }

  // Otherwise the ledgers have stopped being varied enough.
  expect verdicts.size == Verdict.all.size and refused > 0
}

// What a reader needs, to see how much of the job a verdict covers.
data PublishedLine { is_compared: Bool, paid: Money }
data Published is Json { paid: Money, paid_left_out: Money, lines: List<PublishedLine> }

test "every cent is either on a compared line or published as left out" (seed: sim.Seed) {
  var rng = random.new(seed)
  for _ in 0..100 {
    report = outcome(Ledger { ..some_ledger(edit rng), is_final: rng.below(2) == 0 }) else continue
    shown = json.decode<Published>(json.encode(report))
    compared = shown.lines.filter(each => each.is_compared)
    expect shown.paid_left_out + compared.sum(each => each.paid) == shown.paid
  }
}
