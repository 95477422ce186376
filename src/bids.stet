// The routes for bids. A bid has a unit price for each item, apart from any that it left blank.
import error
import format { Flat }
import json { Json }
import sql { Row }
import server/db { Tx }
import server/http { Anyone, Created }
import server/row
import server/verbs { Verbs }
import ./access { Editor, Login, Stamp, Volunteer }
import ./amounts { UnitPrice }
import ./contracts
import ./lines
import ./range_guard
import ./replies { Added }
import ./texts { Code, Name }

const max_per_contract = 50

pub fn add_routes(edit router: http.Router<Login>) {
  router.query("GET /contracts/:contract_id/bids", list_bids)
  router.change("POST /contracts/:contract_id/bids", add_bid)
  router.query("GET /contracts/:contract_id/bids/:id", show_bid)
  router.change("PUT /contracts/:contract_id/bids/:id", correct_bid)
  router.change("DELETE /contracts/:contract_id/bids/:id", delete_bid)
}

data ItemPrice is Json, Row { code: Code, unit_price: UnitPrice }
data BidSheet is Json { bidder: Name, is_winner: Bool = false, prices: List<ItemPrice> }

// This has no defaults, since one would erase what the sender left out.
data Correction is Json { version: Int, bidder: Name, is_winner: Bool, prices: List<ItemPrice> }

data Bid is Json, Row { id: Int, version: Int, bidder: Text, is_winner: Bool, entered_by: Int }
data WholeBid is Json { bid: Flat<Bid>, prices: List<ItemPrice> }
data StoredPrice is Row { bid_id: Int, contract_id: Int, price: ItemPrice }

fn list_bids(_: Anyone, edit tx: Tx, contract_id: Int) -> List<Bid> {
  _ = contracts.find(edit tx, contract_id)
  tx.all<Bid>("select * from {access.bids(contract_id)} order by id")
}

fn show_bid(_: Anyone, edit tx: Tx, contract_id: Int, id: Int) -> WholeBid {
  WholeBid {
    bid: Flat(error.found(tx.find<Bid>(access.bids(contract_id), id))),
    prices: tx.all<ItemPrice>(
      "select * from {access.bid_prices(contract_id)} where bid_id = {id} order by code"
    ),
  }
}

fn add_bid(caller: Volunteer, edit tx: Tx, contract_id: Int, sheet: BidSheet) -> Created<Added> {
  editor = access.lock_contract(edit tx, caller, contract_id)
  check_fits(edit tx, editor, sheet.is_winner, sheet.prices, replaces: none)
  added = row.required(tx.execute_one<Added>("""
    insert into {editor.bids()} (contract_id, bidder, is_winner, entered_by)
    values ({contract_id}, {sheet.bidder}, {sheet.is_winner}, {editor.writer.account_id}) returning id
    """))

  save_prices(edit tx, editor, added.id, sheet.prices)
  Created(added)
}

fn correct_bid(caller: Volunteer, edit tx: Tx, contract_id: Int, id: Int, sent: Correction) {
  editor = access.lock_contract(edit tx, caller, contract_id)
  editor.check_may_correct(tx.find<Stamp>(access.bids(contract_id), id), sent.version)
  check_fits(edit tx, editor, sent.is_winner, sent.prices, replaces: id)
  tx.execute("""
    update {editor.bids()}
    set version = {sent.version + 1}, bidder = {sent.bidder}, is_winner = {sent.is_winner}
    where id = {id}
    """)
  save_prices(edit tx, editor, id, sent.prices)
}

fn delete_bid(caller: Volunteer, edit tx: Tx, contract_id: Int, id: Int) {
  editor = access.lock_contract(edit tx, caller, contract_id)
  editor.check_may_change(tx.find<Stamp>(access.bids(contract_id), id))
  tx.execute("delete from {editor.bids()} where id = {id}")
}

fn check_fits(edit tx: Tx, editor: Editor, is_winner: Bool, prices: [ItemPrice], replaces: Int?) {
  error.check(not prices.is_empty(), "A bid needs at least one price.")
  lines.check_are_items(edit tx, editor, "prices", prices.map(price => price.code))

  others = tx.all<Bid>("select * from {editor.bids()} where id is distinct from {replaces}")
  if others.size >= max_per_contract {
    fail error.conflict("A contract can have at most {max_per_contract} bids.")
  }

  if is_winner and others.any(bid => bid.is_winner) {
    fail error.conflict("Another bid is already the winner.")
  }
}

fn save_prices(edit tx: Tx, editor: Editor, bid_id: Int, prices: [ItemPrice]) {
  stored = prices.map(price => StoredPrice { bid_id, contract_id: editor.contract_id, price })
  range_guard.change_figures(edit tx, editor, (edit guarded_tx, figures) => {
    guarded_tx.execute("delete from {figures.bid_prices()} where bid_id = {bid_id}")
    _ = guarded_tx.insert_all(figures.bid_prices(), stored)
  })
}
