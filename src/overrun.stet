// Splits the difference between the final cost and the award into its causes.
import json { Json }
import ./amounts { Money }
import ./pricing { Bid }
import ./work { Line, Work }

// Each part is negative where it saved money.
pub data Overrun { quantity: Money, price: Money, new_work: Money }
pub Overrun is Json

// The quantity part is how much the winner's own bid grew, and the new-work part is what was paid
// for work that it had no price for. That leaves the rest of the overrun to the price part.
pub spec fn Overrun.has_causes(self, items: [Line], new_work: [Line], winner: Bid) -> Bool {
  opaque
  @quantity.units
      == items.sum(line => winner.cents_for(line.code, line.built))
        - items.sum(line => winner.cents_for(line.code, line.estimated))
    and @new_work.units
      == new_work.sum(line => line.paid.units)
        + items.sum(line => if winner.prices.has(line.code) { 0 } else { line.paid.units })
}

pub fn of_new_work(line: Line) -> Overrun { Overrun { quantity: 0, price: 0, new_work: line.paid } }

// A change in quantity is valued at the winner's bid price, and the rest of what was paid is price.
// An item that the winner never priced was no part of the award, so it's new work.
pub fn of_item(line: Line, winner: Bid) -> Overrun {
  cost = winner.cost_of(line) else return of_new_work(line)
  Overrun { quantity: cost.as_built - cost.as_bid, price: line.paid - cost.as_built, new_work: 0 }
}

pub fn split(done: Work, winner: Bid) -> Overrun {
  claim if every item in done.items { winner.can_cost(item.total) } { succeeds }

  // The parts add up to the final cost minus the award.
  claim if succeeds {
    result.quantity.units + result.price.units + result.new_work.units
      == done.items.sum(item => item.total.paid.units)
        + done.new_work.sum(line => line.paid.units)
        - done.items.sum(item => winner.cents_for(item.total.code, item.total.estimated))
  }

  claim if succeeds {
    result.has_causes(done.items.map(item => item.total), done.new_work, winner)
  }

  var total = Overrun { quantity: 0, price: 0, new_work: done.new_work.sum(line => line.paid) }
  for at, item in done.items {
    invariant total.quantity.units
      == done.items[..at].sum(item => winner.cents_for(item.total.code, item.total.built))
        - done.items[..at].sum(item => winner.cents_for(item.total.code, item.total.estimated))
    invariant total.new_work.units
      == done.new_work.sum(line => line.paid.units)
        + done.items[..at].sum(item => if winner.prices.has(item.total.code) {
          0
        } else {
          item.total.paid.units
        })

    part = of_item(item.total, winner)
    total.quantity += part.quantity
    total.price += part.price
    total.new_work += part.new_work
  }

  total
}
