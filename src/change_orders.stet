// The routes for change orders, which add lines to a contract or change the ones that it has. They
// record what was authorized. What was built, and what it cost, comes from the payments.
import error
import format { Flat }
import json { Json }
import sql { Row }
import time { Date }
import server/db { Tx }
import server/http { Anyone, Created }
import server/verbs { Verbs }
import ./access { Editor, Login, Stamp, Volunteer }
import ./amounts { LineQuantity, QuantityChange, UnitPrice }
import ./contracts
import ./lines
import ./replies { Added }
import ./texts { Code, Description, Name }

pub fn add_routes(edit router: http.Router<Login>) {
  router.query("GET /contracts/:contract_id/change-orders", list_orders)
  router.change("POST /contracts/:contract_id/change-orders", add_order)
  router.query("GET /contracts/:contract_id/change-orders/:id", show_order)
  router.change("PUT /contracts/:contract_id/change-orders/:id", correct_order)
  router.change("DELETE /contracts/:contract_id/change-orders/:id", delete_order)
}

type OrderNumber = Int where 1 <= it <= 1000

data NewLine is Json, Row {
  code: Code,
  description: Description,
  unit: Name,
  quantity: LineQuantity,
  unit_price: UnitPrice,
}

data LineChange is Json, Row {
  code: Code,
  quantity_change: QuantityChange = 0,
  unit_price: UnitPrice?,
}

data OrderSheet is Json {
  number: OrderNumber,
  date: Date,
  reason: Description,
  added: List<NewLine> = [],
  changed: List<LineChange> = [],
}

// This has no defaults, since one would erase what the sender left out.
data Correction is Json {
  version: Int,
  number: OrderNumber,
  date: Date,
  reason: Description,
  added: List<NewLine>,
  changed: List<LineChange>,
}

data Order is Json, Row {
  id: Int,
  version: Int,
  number: Int,
  date: Date,
  reason: Text,
  entered_by: Int,
}

data WholeOrder is Json { order: Flat<Order>, added: List<NewLine>, changed: List<LineChange> }
data StoredChange is Row { change_order_id: Int, contract_id: Int, change: LineChange }

fn list_orders(_: Anyone, edit tx: Tx, contract_id: Int) -> List<Order> {
  _ = contracts.find(edit tx, contract_id)
  tx.all<Order>("select * from {access.change_orders(contract_id)} order by number")
}

fn show_order(_: Anyone, edit tx: Tx, contract_id: Int, id: Int) -> WholeOrder {
  WholeOrder {
    order: Flat(error.found(tx.find<Order>(access.change_orders(contract_id), id))),
    // The table's constraint gives each of these a `unit_price`, which only a bid item lacks.
    added: tx.all<NewLine>(
      "select * from {access.lines(contract_id)} where change_order_id = {id} order by position"
    ),
    changed: tx.all<LineChange>(
      "select * from {access.line_changes(contract_id)} where change_order_id = {id} order by code"
    ),
  }
}

fn add_order(
  caller: Volunteer,
  edit tx: Tx,
  contract_id: Int,
  sheet: OrderSheet,
) -> Created<Added> {
  editor = access.lock_contract(edit tx, caller, contract_id)
  added = tx.execute_one<Added>("""
    insert into {editor.change_orders()} (contract_id, number, date, reason, entered_by)
    values ({contract_id}, {sheet.number}, {sheet.date}, {sheet.reason}, {editor.writer.account_id})
    on conflict (contract_id, number) do nothing returning id
    """)
    else fail error.conflict("That change order has already been entered.")

  save_lines(edit tx, editor, added.id, sheet.added, sheet.changed)
  Created(added)
}

fn correct_order(caller: Volunteer, edit tx: Tx, contract_id: Int, id: Int, sent: Correction) {
  editor = access.lock_contract(edit tx, caller, contract_id)
  editor.check_may_correct(tx.find<Stamp>(access.change_orders(contract_id), id), sent.version)
  tx.execute("""
    update {editor.change_orders()}
    set version = {sent.version + 1}, number = {sent.number}, date = {sent.date},
      reason = {sent.reason}
    where id = {id}
    """)
  save_lines(edit tx, editor, id, sent.added, sent.changed)
}

fn delete_order(caller: Volunteer, edit tx: Tx, contract_id: Int, id: Int) {
  editor = access.lock_contract(edit tx, caller, contract_id)
  editor.check_may_change(tx.find<Stamp>(access.change_orders(contract_id), id))
  save_lines(edit tx, editor, id, [], [])
  tx.execute("delete from {editor.change_orders()} where id = {id}")
}

fn save_lines(
  edit tx: Tx,
  editor: Editor,
  change_order_id: Int,
  added: [NewLine],
  changed: [LineChange],
) {
  contract_id = editor.contract_id
  tx.execute("delete from {editor.line_changes()} where change_order_id = {change_order_id}")

  lines.save(
    edit tx,
    editor,
    editor.added_lines(),
    change_order_id,
    "added",
    added,
    line => line.code,
  )
  lines.check_exist(edit tx, editor, "changed", changed.map(change => change.code))
  changes = changed.map(change => StoredChange { change_order_id, contract_id, change })
  _ = tx.insert_all(editor.line_changes(), changes)
}
