// Reads a contract's ledger from the database.
import sql { Row }
import server/db { Tx }
import server/row
import ./access
import ./amounts { LineQuantity, Money, Quantity, UnitPrice }
import ./ledger { Ledger }
import ./pricing { Bid }
import ./refusals
import ./work { Line, Link }

data LineRow is Row {
  code: Text,
  description: Text,
  unit: Text,
  quantity: LineQuantity,
  change_order_id: Int?,
}

data Totals is Row { code: Text, built: Quantity, paid: Money }

// This reads each table once, and matches the rows itself. Postgres expects a contract that's newer
// than its statistics to have one row, so a join would read all the payments again for each line.
pub fn load(edit tx: Tx, contract_id: Int) -> Ledger {
  rows =
    tx.all<LineRow>("select * from {access.lines(contract_id)} order by change_order_id, position")
  paid_lines = tx.all<Totals>("""
    select code, sum(quantity) as built, sum(amount) as paid
    from {access.payment_lines(contract_id)} group by code
    """)
  totals = Map.of(paid_lines, each => (each.code, each))

  Ledger {
    items: rows.filter(each => each.change_order_id is none).map(each => each.line(totals)),
    added: rows.filter(each => each.change_order_id is not none).map(each => each.line(totals)),
    links: tx.all<Link>("select * from {access.links(contract_id)} order by id"),
    bids: load_bids(edit tx, contract_id),
    is_final: is_fully_entered(edit tx, contract_id),
  }
}

// A line that has no payments has no totals.
fn LineRow.line(self, totals: Map<Text, Totals>) -> Line {
  own = totals.get(@code)
  built = LineQuantity.of(own?.built else 0) else fail refusals.bad_total_quantity(@code)
  Line {
    code: @code,
    description: @description,
    unit: @unit,
    estimated: @quantity,
    built,
    paid: own?.paid else 0,
  }
}

data BidRow is Row { id: Int, bidder: Text, is_winner: Bool }
data PriceRow is Row { bid_id: Int, code: Text, unit_price: UnitPrice }

fn load_bids(edit tx: Tx, contract_id: Int) -> List<Bid> {
  rows = tx.all<BidRow>("select * from {access.bids(contract_id)} order by id")
  var bids = rows.map(bid => Bid { bidder: bid.bidder, is_winner: bid.is_winner, prices: Map() })
  for price in tx.all<PriceRow>("select * from {access.bid_prices(contract_id)}") {
    at = rows.find_where(bid => bid.id == price.bid_id) else panic("a price belongs to a bid")
    bids[at].prices[price.code] = price.unit_price
  }

  bids
}

// Payments may be entered in any order, so the final one can be here before an earlier one is.
fn is_fully_entered(edit tx: Tx, contract_id: Int) -> Bool {
  row.required(tx.one<Bool>("""
    select coalesce(max(number) filter (where is_final) = count(*), false)
    from {access.payments(contract_id)}
    """))
}
