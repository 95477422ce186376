import ./samples { bid, line }

fn ranks(standings: [Standing]) -> List<(Int, Int?)> {
  standings.map(each => (each.rank_as_bid, each.rank_as_built))
}

test "a bid that's dear on the line that grew falls behind" {
  lines = [line("pipe", 100, 100), line("rock", 1, 20)]
  bids = [bid("Winner", [("pipe", 8), ("rock", 100)]), bid("Other", [("pipe", 10), ("rock", 10)])]
  standings = rank(lines, bids, is_final: true)
  expect standings.map(each => (each.as_bid, each.as_built)) == [(900, 2800), (1010, 1200)]
  expect ranks(standings) == [(1, 2), (2, 1)]
}

test "a line that one bidder left blank counts for nobody" {
  lines = [line("pipe", 100, 100), line("rock", 1, 20)]
  standings = rank(
    lines,
    [bid("Winner", [("pipe", 8), ("rock", 100)]), bid("Other", [("pipe", 10)])],
    is_final: true,
  )
  expect standings.map(each => (each.whole_bid, each.as_built)) == [(900, 800), (1000, 1000)]
  expect ranks(standings) == [(1, 1), (2, 2)]
}

test "equal bids share a rank, and the next is skipped" {
  bids = [bid("A", [("pipe", 9)]), bid("B", [("pipe", 8)]), bid("C", [("pipe", 8)])]
  expect ranks(rank([line("pipe", 1, 0)], bids, is_final: true)) == [(3, 1), (1, 1), (1, 1)]
}
