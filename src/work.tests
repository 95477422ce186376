import ./samples { line }

fn link(from: Str, factor: Factor = 1, status: LinkStatus = :approved) -> Link {
  Link { line: from, item: "pipe", factor, status }
}

test "a renamed line counts toward its item" {
  work = gather([line("pipe", 100, 40, 400)], [line("conduit", 60, 70, 770)], [link("conduit")])
  expect work.items[0].total == line("pipe", 100, 110, 1170)
  expect work.new_work.is_empty()
}

test "the parts of a divided line are converted, and rounded together" {
  codes = ["a", "b", "c"]
  parts = codes.map(code => line(code, 1, 1, 10))
  work = gather([line("pipe", 1, 0)], parts, codes.map(code => link(code, 0.333333)))
  expect work.items[0].total == line("pipe", 1, 1, 30)
  expect work.items[0].linked.map(each => each.line) == parts
}

test "a line is new work unless its link is approved" {
  status: LinkStatus = each(:pending, :rejected, :revoked)
  (pipe, conduit) = (line("pipe", 100, 40, 400), line("conduit", 60, 70, 770))
  work = gather([pipe], [conduit], approved([link("conduit", 1, status)]))
  expect work == Work { items: [Item { total: pipe, linked: [] }], new_work: [conduit] }
}

test "a link can't take a quantity out of range" {
  factor: Factor = each(1, 1_000_000)
  expect gather(
    [line("pipe", 1, 1)],
    [line("a", 1, 1_000_000_000)],
    [link("a", factor)],
  ) fails TooLarge { code: "pipe" }
}
