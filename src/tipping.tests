import ./ledger { Ledger }
import ./pricing { Bid }
import ./report
import ./samples { bid, line }

// One unit of pipe was built, so with no rock, a bid's total is its price for pipe.
fn priced(bidder: Str, pipe: UnitPrice, rock: UnitPrice) -> Bid {
  bid(bidder, [("pipe", pipe), ("rock", rock)])
}

fn for_rock(bids: List<Bid>, built: LineQuantity = 0) -> TippingPoint? {
  items: List<work.Line> = [line("pipe", 1, 1), line("rock", 1, built)]
  shown = report.of(Ledger { items, added: [], links: [], bids, is_final: true })
  expect shown.verdict == :winner_is_lowest
  point(shown.lines[1], shown.bids)
}

test "a growth is rounded up, unless it's exact" {
  winner = priced("Winner", 0, 5)
  expect for_rock([winner, priced("A", 1, 2)])?.growth == 0.3334
  expect for_rock([winner, priced("A", 1, 1)])?.growth == 0.25
  expect for_rock([winner, priced("A", 0.01, -10_000_000_000)])?.growth == 0.0001
}

test "only a lower price on a compared item can tip it" {
  winner = priced("Winner", 0, 5)
  expect for_rock([winner, priced("A", 1, 5), priced("B", 1, 6)]) is none
  expect for_rock([winner, priced("A", 1, 2), bid("B", [("pipe", 1)])]) is none
}

test "rivals whose growths are the same once they're rounded are tied, and the first is given" {
  var bids: List<Bid> = [priced("A", 2, 2), priced("B", 1, 2), priced("C", 1, 1.9999)]
  bids.insert(each(0..=3), priced("Winner", 0, 5))
  expect for_rock(bids) == TippingPoint { bidder: "B", growth: 0.3334 }
}

test "a growth can take an item to a billion, and no further" {
  bids: List<Bid> = [priced("Winner", 0, 1), priced("A", 1_000_000_000, 0)]
  expect for_rock(bids)?.growth == 1_000_000_000
  expect for_rock(bids, built: 7)?.growth == 999_999_993

  // The rock that's built is too little to cost a cent, so the gap stays the same.
  expect for_rock(bids, built: 0.0001) is none
}

test "a rival whose growth is too large to count doesn't hide another" {
  (winner, far) = (priced("Winner", 0, 5), priced("A", 10_000_000_000, 4.99999))
  expect for_rock([winner, far]) is none
  expect for_rock([winner, far, priced("B", 1, 1)])?.bidder == "B"
}
