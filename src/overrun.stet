// Splits the difference between the final cost and the award into its causes.
import json { Json }
import ./amounts { Money }
import ./pricing { Bid }
import ./work { Line, Work }

// Each part is negative where it saved money.
pub data Overrun { quantity: Money, price: Money, new_work: Money }
pub Overrun is Json

pub fn of_new_work(line: Line) -> Overrun { Overrun { quantity: 0, price: 0, new_work: line.paid } }

// A change in quantity is valued at the winner's bid price, and the rest of what was paid is price.
// An item that the winner never priced was no part of the award, so it's new work.
pub fn of_item(line: Line, winner: Bid) -> Overrun {
  cost = winner.cost_of(line) else return of_new_work(line)
  Overrun { quantity: cost.as_built - cost.as_bid, price: line.paid - cost.as_built, new_work: 0 }
}

pub fn split(done: Work, winner: Bid) -> Overrun {
  // The parts add up to the final cost minus the award.
  claim if succeeds {
    result.quantity.units + result.price.units + result.new_work.units
      == done.items.sum(item => item.total.paid.units)
        + done.new_work.sum(line => line.paid.units)
        - done.items.sum(item => winner.cents_for(item.total.code, item.total.estimated))
  }

  // The quantity part is how much the winner's own bid grew.
  claim if succeeds {
    result.quantity.units
      == done.items.sum(item => winner.cents_for(item.total.code, item.total.built))
        - done.items.sum(item => winner.cents_for(item.total.code, item.total.estimated))
  }

  // The new-work part is what was paid for work that the winner's bid had no price for.
  claim if succeeds {
    result.new_work.units
      == done.new_work.sum(line => line.paid.units)
        + done.items.sum(item => if winner.prices.has(item.total.code) {
          0
        } else {
          item.total.paid.units
        })
  }

  var total = Overrun { quantity: 0, price: 0, new_work: done.new_work.sum(line => line.paid) }
  for item in done.items {
    part = of_item(item.total, winner)
    total.quantity += part.quantity
    total.price += part.price
    total.new_work += part.new_work
  }

  total
}
