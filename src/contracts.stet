// The routes for contracts, each with the items that bidders were asked to price.
import error
import format { Flat }
import json { Json }
import sql { Row }
import server/db { Page, Tx }
import server/http { Anyone, Created }
import server/owned
import server/verbs { Verbs }
import ./access { Editor, Login, Stamp, Volunteer }
import ./amounts { LineQuantity }
import ./lines
import ./range_guard
import ./replies { Added }
import ./texts { Code, Description, Name }

pub fn add_routes(edit router: http.Router<Login>) {
  router.read("GET /contracts", list_contracts)
  router.change("POST /contracts", add_contract)
  router.query("GET /contracts/:contract_id", show_contract)
  router.change("PUT /contracts/:contract_id", correct_contract)
  router.change("DELETE /contracts/:contract_id", delete_contract)
}

data Item is Json, Row { code: Code, description: Description, unit: Name, quantity: LineQuantity }
data ContractSheet is Json { agency: Name, number: Name, title: Description, items: List<Item> }

data Correction is Json {
  version: Int,
  agency: Name,
  number: Name,
  title: Description,
  items: List<Item>,
}

pub data Contract is Json, Row {
  id: Int,
  version: Int,
  agency: Text,
  number: Text,
  title: Text,
  entered_by: Int,
}

data WholeContract is Json { contract: Flat<Contract>, items: List<Item> }
data Filter is http.Query { agency: Text? = none }

fn list_contracts(_: Anyone, filter: Filter, paging: owned.Wanted<100>) -> Page<Contract> {
  var rows = access.contracts()
  if filter.agency is some(agency) { rows = rows.where("lower(agency) = lower({agency})") }
  db.page<Contract>(rows, "id", paging.page())
}

pub fn find(edit tx: Tx, contract_id: Int) -> Contract {
  error.found(tx.find<Contract>(access.contracts(), contract_id))
}

fn show_contract(_: Anyone, edit tx: Tx, contract_id: Int) -> WholeContract {
  WholeContract {
    contract: Flat(find(edit tx, contract_id)),
    items: tx.all<Item>(
      "select * from {access.lines(contract_id)} where change_order_id is null order by position"
    ),
  }
}

fn add_contract(caller: Volunteer, edit tx: Tx, sheet: ContractSheet) -> Created<Added> {
  writer = access.lock_account(edit tx, caller)
  added = tx.execute_one<Added>("""
    insert into {writer.own_contracts()} (agency, number, title, entered_by)
    values ({sheet.agency}, {sheet.number}, {sheet.title}, {writer.account_id})
    on conflict do nothing returning id
    """)
    else fail error.conflict("That contract has already been entered.")

  editor = access.lock_contract(edit tx, caller, added.id)
  save_items(edit tx, editor, sheet.items)
  Created(added)
}

fn correct_contract(caller: Volunteer, edit tx: Tx, contract_id: Int, sent: Correction) {
  editor = access.lock_contract(edit tx, caller, contract_id)
  editor.check_may_correct(tx.find<Stamp>(access.contracts(), contract_id), sent.version)
  tx.execute("""
    update {editor.contract()}
    set version = {sent.version + 1}, agency = {sent.agency}, number = {sent.number},
      title = {sent.title}
    """)
  save_items(edit tx, editor, sent.items)
}

fn delete_contract(caller: Volunteer, edit tx: Tx, contract_id: Int) {
  editor = access.lock_contract(edit tx, caller, contract_id)
  editor.check_may_change(tx.find<Stamp>(access.contracts(), contract_id))
  _ = tx.try_execute("delete from {editor.contract()}") catch error.Error {
    cause: :foreign_key(_),
    ..,
  } {
    fail error.conflict("A contract can't be deleted while it has other documents.")
  }
}

fn save_items(edit tx: Tx, editor: Editor, items: [Item]) {
  error.check(not items.is_empty(), "A contract needs at least one item.")
  range_guard.change_figures(edit tx, editor, (edit guarded_tx, figures) => {
    lines.save(edit guarded_tx, editor, figures.items(), none, "items", items, item => item.code)
  })
}
