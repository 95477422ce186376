import ./samples { bid, line }

test "an overrun is split into quantity, price and new work" {
  // 150 were built where 100 were estimated, and paid for at 12 where 10 was bid.
  done = work.gather([line("pipe", 100, 150, 1800)], [line("fence", 1, 1, 70)], [])
  expect split(done, bid("Winner", [("pipe", 10)]))
    == Overrun { quantity: 500, price: 300, new_work: 70 }
}

test "an item that was never built is a saving in quantity" {
  expect of_item(line("pipe", 100, 0), bid("Winner", [("pipe", 10)]))
    == Overrun { quantity: -1000, price: 0, new_work: 0 }
}

test "money that was paid for no quantity is price" {
  expect of_item(line("pipe", 0, 0, 25), bid("Winner", [("pipe", 10)]))
    == Overrun { quantity: 0, price: 25, new_work: 0 }
}

test "an item that the winner left blank is new work, and one bid at nothing isn't" {
  rock = line("rock", 5, 5, 90)
  expect of_item(rock, bid("Winner", [])) == Overrun { quantity: 0, price: 0, new_work: 90 }
  expect of_item(rock, bid("Winner", [("rock", 0)]))
    == Overrun { quantity: 0, price: 90, new_work: 0 }
}
