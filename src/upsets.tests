import ./samples { bid, line }

test "an upset names the line that decided it, and not one that only helped" {
  lines = [line("pipe", 100, 100), line("sign", 1, 2), line("rock", 1, 20)]
  bids = [
    bid("Winner", [("pipe", 8), ("sign", 6), ("rock", 100)]),
    bid("Other", [("pipe", 10), ("sign", 5), ("rock", 10)]),
  ]
  expect find(lines, bids) == [
    Upset {
      bidder: "Other",
      passed: "Winner",
      gap_as_bid: 109,
      gap_as_built: -1602,
      deciding_lines: 1,
      lines: [Swing { code: "rock", swing: 1710 }],
    },
  ]
}

test "a line that shrank can decide, and so can a tie" {
  lines = [line("pipe", 10, 10), line("sod", 100, 0)]
  bids = [bid("Winner", [("pipe", 5), ("sod", 0.01)]), bid("Other", [("pipe", 5), ("sod", 1)])]
  expect find(lines, bids).map(upset => (upset.gap_as_built, upset.lines[0].swing)) == [(0, 99)]
}

test "bids that keep their order have no upset" {
  expect find([line("pipe", 10, 1)], [bid("A", [("pipe", 1)]), bid("B", [("pipe", 2)])]).is_empty()
}

test "many deciding lines are all counted, and the largest are listed" {
  var lines: List<Line> = [line("base", 1, 1)]
  var (winner, other) = (bid("Winner", [("base", 0)]), bid("Other", [("base", 0.5)]))
  for n in 1..=30 {
    lines.push(line("{n}", 0, amounts.Quantity(n)))
    winner.prices["{n}"] = 1
    other.prices["{n}"] = 0
  }

  upset = find(lines, [winner, other])[0]
  expect upset.deciding_lines == 30 and upset.lines.size == 20
  expect upset.lines[0].code == "30" and upset.lines[19].code == "11"
}
