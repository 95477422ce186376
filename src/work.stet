// What was built, in terms of the original bid items. An approved link counts a line that a change
// order added toward the item that it renames or divides. Any other added line is new work.
import json { Json }
import sql { Row }
import ./amounts { Factor, LineQuantity, Money, Quantity }

// A line of a bid sheet or a change order, with the totals of its payments.
pub data Line {
  code: Text,
  description: Text,
  unit: Text,
  estimated: LineQuantity,
  built: LineQuantity,
  paid: Money,
}

pub Line is Json

pub type LinkStatus = pending | approved | rejected | revoked
pub LinkStatus is Json
pub LinkStatus is Row

pub data Link { line: Text, item: Text, factor: Factor, status: LinkStatus }
pub Link is Row

pub data LinkedLine { line: Line, factor: Factor }
pub LinkedLine is Json

// A bid item. The `built` and `paid` of its `total` include the lines that are linked to it.
pub data Item { total: Line, linked: List<LinkedLine> }

pub data Work { items: List<Item>, new_work: List<Line> }

// The quantity or the cost of the line with this code is out of range.
pub data TooLarge { code: Text }

pub fn approved(links: [Link]) -> List<Link> { links.filter(link => link.status == :approved) }

// A line's code is part of its primary key, so this holds of any that were read.
pub spec fn has_distinct_codes(lines: [Line]) -> Bool {
  every a in 0..lines.size {
    every b in 0..a { lines[a].code != lines[b].code }
  }
}

// The factor, in millionths, of the line's approved link to this item, or 0 if it has none. The
// database allows a line only one approved link.
pub spec fn factor_toward(item: Str, line: Str, links: [Link]) -> Int {
  link = links.first_where(link => link.line == line and link.status == :approved) else return 0
  if link.item == item { link.factor.units } else { 0 }
}

// An item's own quantity plus its linked lines' at their factors, rounded once to four places.
pub spec fn built_units(item: Line, added: [Line], links: [Link]) -> Int {
  millionths = added.sum(line => line.built.units * factor_toward(item.code, line.code, links))
  item.built.units + (millionths + 500_000) / 1_000_000
}

// A billion, in ten-thousandths.
pub const max_built_units = 1_000_000_000 * 10_000

pub spec fn paid_cents(item: Line, added: [Line], links: [Link]) -> Int {
  item.paid.units + added.sum(line => if factor_toward(item.code, line.code, links) > 0 {
    line.paid.units
  } else {
    0
  })
}

pub spec fn Line.is_total_of(self, item: Line, added: [Line], links: [Link]) -> Bool {
  @built.units == built_units(item, added, links) and @paid.units == paid_cents(item, added, links)
}

// The added lines that have no approved link, which makes them new work.
pub spec fn unlinked(added: [Line], links: [Link]) -> [Line] {
  added.filter(line => not links.any(link => link.line == line.code and link.status == :approved))
}

pub fn gather(items: [Line], added: [Line], links: [Link]) -> Work {
  proved require every link in links { link.status == :approved }

  claim if has_distinct_codes(items) {
    succeeds == every item in items { built_units(item, added, links) <= max_built_units }
  }

  // No payment is lost or counted twice.
  claim if succeeds {
    result.items.sum(item => item.total.paid) + result.new_work.sum(line => line.paid)
      == items.sum(line => line.paid) + added.sum(line => line.paid)
  }

  // The bid sheet stays as it was.
  claim if succeeds { are_same_items(result.items, items) }

  // Each item has its own quantity and payments, and those of the lines that are linked to it.
  claim if succeeds and has_distinct_codes(items) {
    every at, item in items { result.items[at].total.is_total_of(item, added, links) }
  }

  // A line is new work just if it has no approved link.
  claim if succeeds { result.new_work == unlinked(added, links) }

  // A line only counts toward an item by an approved link.
  claim if succeeds {
    every item in result.items { item.has_only_links_among(links) }
  }

  var work = follow_links(items, added, links)
  spec moved = work.items
  for done, edit item in work.items {
    // The items still to come are as they were, and each earlier one has its linked quantities
    // added.
    invariant every at in done..moved.size { work.items[at] == moved[at] }
    invariant every at in 0..done {
      work.items[at].total.built.units
        == moved[at].total.built.units
          + (moved[at].linked.sum(each => each.line.built.units * each.factor.units) + 500_000)
            / 1_000_000
    }

    item.total.built = combined_quantity(item.total, item.linked)
  }

  work
}

pub spec fn Item.has_only_links_among(self, links: [Link]) -> Bool {
  every each in @linked {
    links.has(Link {
      line: each.line.code,
      item: @total.code,
      factor: each.factor,
      status: :approved,
    })
  }
}

pub spec fn are_same_items(items: [Item], lines: [Line]) -> Bool {
  items.size == lines.size and every at in 0..lines.size {
    items[at].total.code == lines[at].code and items[at].total.estimated == lines[at].estimated
  }
}

// Moves each linked line, and what was paid for it, to its item.
fn follow_links(items: [Line], added: [Line], links: [Link]) -> Work {
  proved require every link in links { link.status == :approved }

  claim result.items.sum(item => item.total.paid) + result.new_work.sum(line => line.paid)
    == items.sum(line => line.paid) + added.sum(line => line.paid)
  claim are_same_items(result.items, items)
  claim result.new_work == unlinked(added, links)
  claim every item in result.items { item.has_only_links_among(links) }
  claim if has_distinct_codes(items) {
    every at, item in items { result.items[at].holds(item, added, links) }
  }

  var work = Work { items: items.map(line => Item { total: line, linked: [] }), new_work: [] }
  for done, line in added {
    invariant work.items.sum(item => item.total.paid) + work.new_work.sum(line => line.paid)
      == items.sum(line => line.paid) + added[..done].sum(line => line.paid)
    invariant are_same_items(work.items, items)
    invariant every item in work.items { item.has_only_links_among(links) }
    invariant work.new_work == unlinked(added[..done], links)
    invariant if has_distinct_codes(items) {
      every at, item in items { work.items[at].holds(item, added[..done], links) }
    }

    if links.first_where(link => link.line == line.code) is some(link) {
      edit item = work.items.first_where(item => item.total.code == link.item)
        else panic("a link leads to a bid item")
      item.total.paid += line.paid
      item.linked.push(LinkedLine { line, factor: link.factor })
    } else {
      work.new_work.push(line)
    }
  }

  work
}

// Its linked lines have been moved to it, but their quantities haven't yet been added to its own.
spec fn Item.holds(self, item: Line, added: [Line], links: [Link]) -> Bool {
  @total.built == item.built
    and @total.paid.units == paid_cents(item, added, links)
    and @linked.sum(each => each.line.built.units * each.factor.units)
      == added.sum(line => line.built.units * factor_toward(item.code, line.code, links))
}

// This rounds once, at the end, so that three thirds of a lump sum make a whole one.
fn combined_quantity(own: Line, linked: [LinkedLine]) -> LineQuantity {
  claim succeeds
    == (own.built.units
        + (linked.sum(each => each.line.built.units * each.factor.units) + 500_000) / 1_000_000
      <= max_built_units)
  claim if succeeds {
    exact =
      own.built.units * 1_000_000 + linked.sum(each => each.line.built.units * each.factor.units)
    -500_000 < result.units * 1_000_000 - exact <= 500_000
  }

  millionths = linked.sum(each => i128(each.line.built.units) * each.factor.units)
  units = Int.of((millionths + 500_000) / 1_000_000 + own.built.units)
    else fail TooLarge { code: own.code }
  LineQuantity.of(Quantity.units(units)) else fail TooLarge { code: own.code }
}

// ## Lemmas

// Dropping the links that aren't approved changes no total.
pub proof fn others_are_ignored(added: [Line], links: [Link]) {
  claim unlinked(added, links.filter(link => link.status == :approved)) == unlinked(added, links)
  claim every item: Line {
    built_units(item, added, links.filter(link => link.status == :approved))
        == built_units(item, added, links)
      and paid_cents(item, added, links.filter(link => link.status == :approved))
        == paid_cents(item, added, links)
  }

  same_link_is_found(links)
  prove every line in added {
    links
        .filter(link => link.status == :approved)
        .any(link => link.line == line.code and link.status == :approved)
      == links.any(link => link.line == line.code and link.status == :approved)
  }
}

proof fn same_link_is_found(links: [Link]) {
  claim every item: Text {
    every line: Text {
      factor_toward(item, line, links.filter(link => link.status == :approved))
        == factor_toward(item, line, links)
    }
  }

  if not links.is_empty() { same_link_is_found(links[..links.size - 1]) }
}
