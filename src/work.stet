// What was built, in terms of the original bid items. An approved link counts a line that a change
// order added toward the item that it renames or divides. Any other added line is new work.
import json { Json }
import sql { Row }
import ./amounts { Factor, LineQuantity, Money, Quantity }

// A line of a bid sheet or a change order, with the totals of its payments.
pub data Line {
  code: Text,
  description: Text,
  unit: Text,
  estimated: LineQuantity,
  built: LineQuantity,
  paid: Money,
}

pub Line is Json

pub type LinkStatus = pending | approved | rejected | revoked
pub LinkStatus is Json
pub LinkStatus is Row

pub data Link { line: Text, item: Text, factor: Factor, status: LinkStatus }
pub Link is Row

pub data LinkedLine { line: Line, factor: Factor }
pub LinkedLine is Json

// A bid item. The `built` and `paid` of its `total` include the lines that are linked to it.
pub data Item { total: Line, linked: List<LinkedLine> }

pub data Work { items: List<Item>, new_work: List<Line> }

// The quantity or the cost of the line with this code is out of range.
pub data TooLarge { code: Text }

pub fn approved(links: [Link]) -> List<Link> { links.filter(link => link.status == :approved) }

pub fn gather(items: [Line], added: [Line], links: [Link]) -> Work {
  proved require every link in links { link.status == :approved }

  // No payment is lost or counted twice.
  claim if succeeds {
    result.items.sum(item => item.total.paid) + result.new_work.sum(line => line.paid)
      == items.sum(line => line.paid) + added.sum(line => line.paid)
  }

  // The bid sheet stays as it was.
  claim if succeeds { are_same_items(result.items, items) }

  // A line only counts toward an item by an approved link, and is only new work without one.
  claim if succeeds {
    every item in result.items {
      every each in item.linked {
        links.has(Link {
          line: each.line.code,
          item: item.total.code,
          factor: each.factor,
          status: :approved,
        })
      }
    }
  }

  claim if succeeds {
    every line in result.new_work {
      every link in links { link.line != line.code or link.status != :approved }
    }
  }

  var work = follow_links(items, added, links)
  for edit item in work.items {
    item.total.built = combined_quantity(item.total, item.linked)
  }

  work
}

pub spec fn are_same_items(items: [Item], lines: [Line]) -> Bool {
  items.size == lines.size and every at in 0..lines.size {
    items[at].total.code == lines[at].code and items[at].total.estimated == lines[at].estimated
  }
}

// Moves each linked line, and what was paid for it, to its item.
fn follow_links(items: [Line], added: [Line], links: [Link]) -> Work {
  var work = Work { items: items.map(line => Item { total: line, linked: [] }), new_work: [] }
  for line in added {
    if links.first_where(link => link.line == line.code) is some(link) {
      edit item = work.items.first_where(item => item.total.code == link.item)
        else panic("a link leads to a bid item")
      item.total.paid += line.paid
      item.linked.push(LinkedLine { line, factor: link.factor })
    } else {
      work.new_work.push(line)
    }
  }

  work
}

// This rounds once, at the end, so that three thirds of a lump sum make a whole one.
fn combined_quantity(own: Line, linked: [LinkedLine]) -> LineQuantity {
  claim if succeeds {
    exact =
      own.built.units * 1_000_000 + linked.sum(each => each.line.built.units * each.factor.units)
    -500_000 < result.units * 1_000_000 - exact <= 500_000
  }

  millionths = linked.sum(each => i128(each.line.built.units) * each.factor.units)
  units = Int.of((millionths + 500_000) / 1_000_000 + own.built.units)
    else fail TooLarge { code: own.code }
  LineQuantity.of(Quantity.units(units)) else fail TooLarge { code: own.code }
}
