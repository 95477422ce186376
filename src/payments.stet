// The routes for progress payments. Each has the quantities and amounts of its own period, not the
// totals to date.
import error
import format { Flat }
import json { Json }
import sql { Row }
import time { Date }
import server/db { Tx }
import server/http { Anyone, Created }
import server/verbs { Verbs }
import ./access { Figures, Login, Stamp, Volunteer }
import ./amounts { PaidAmount, QuantityChange }
import ./contracts
import ./lines
import ./range_guard
import ./replies { Added }
import ./texts { Code }

pub fn add_routes(edit router: http.Router<Login>) {
  router.query("GET /contracts/:contract_id/payments", list_payments)
  router.change("POST /contracts/:contract_id/payments", add_payment)
  router.query("GET /contracts/:contract_id/payments/:id", show_payment)
  router.change("PUT /contracts/:contract_id/payments/:id", correct_payment)
  router.change("DELETE /contracts/:contract_id/payments/:id", delete_payment)
}

type PaymentNumber = Int where 1 <= it <= 300

data PaidLine is Json, Row { code: Code, quantity: QuantityChange, amount: PaidAmount }

data PaymentSheet is Json {
  number: PaymentNumber,
  date: Date,
  is_final: Bool = false,
  lines: List<PaidLine>,
}

// This has no defaults, since one would erase what the sender left out.
data Correction is Json {
  version: Int,
  number: PaymentNumber,
  date: Date,
  is_final: Bool,
  lines: List<PaidLine>,
}

data Payment is Json, Row {
  id: Int,
  version: Int,
  number: Int,
  date: Date,
  is_final: Bool,
  entered_by: Int,
}

data WholePayment is Json { payment: Flat<Payment>, lines: List<PaidLine> }
data StoredPaidLine is Row { payment_id: Int, contract_id: Int, line: PaidLine }

fn list_payments(_: Anyone, edit tx: Tx, contract_id: Int) -> List<Payment> {
  _ = contracts.find(edit tx, contract_id)
  tx.all<Payment>("select * from {access.payments(contract_id)} order by number")
}

fn show_payment(_: Anyone, edit tx: Tx, contract_id: Int, id: Int) -> WholePayment {
  WholePayment {
    payment: Flat(error.found(tx.find<Payment>(access.payments(contract_id), id))),
    lines: tx.all<PaidLine>(
      "select * from {access.payment_lines(contract_id)} where payment_id = {id} order by code"
    ),
  }
}

fn add_payment(
  caller: Volunteer,
  edit tx: Tx,
  contract_id: Int,
  sheet: PaymentSheet,
) -> Created<Added> {
  editor = access.lock_contract(edit tx, caller, contract_id)
  range_guard.change_figures(edit tx, editor, (edit guarded_tx, figures) => {
    added = guarded_tx.execute_one<Added>("""
      insert into {figures.payments()} (contract_id, number, date, is_final, entered_by)
      values ({contract_id}, {sheet.number}, {sheet.date}, {sheet.is_final}, {editor.writer.account_id})
      on conflict (contract_id, number) do nothing returning id
      """)
      else fail error.conflict("That payment has already been entered.")

    add_lines(edit guarded_tx, figures, added.id, sheet.lines)
    Created(added)
  })
}

fn correct_payment(caller: Volunteer, edit tx: Tx, contract_id: Int, id: Int, sent: Correction) {
  editor = access.lock_contract(edit tx, caller, contract_id)
  editor.check_may_correct(tx.find<Stamp>(access.payments(contract_id), id), sent.version)
  range_guard.change_figures(edit tx, editor, (edit guarded_tx, figures) => {
    guarded_tx.execute("""
      update {figures.payments()}
      set version = {sent.version + 1}, number = {sent.number}, date = {sent.date},
        is_final = {sent.is_final}
      where id = {id}
      """)
    guarded_tx.execute("delete from {figures.payment_lines()} where payment_id = {id}")
    add_lines(edit guarded_tx, figures, id, sent.lines)
  })
}

fn delete_payment(caller: Volunteer, edit tx: Tx, contract_id: Int, id: Int) {
  editor = access.lock_contract(edit tx, caller, contract_id)
  editor.check_may_change(tx.find<Stamp>(access.payments(contract_id), id))
  range_guard.change_figures(edit tx, editor, (edit guarded_tx, figures) => {
    guarded_tx.execute("delete from {figures.payments()} where id = {id}")
  })
}

fn add_lines(edit tx: Tx, figures: Figures, payment_id: Int, paid: [PaidLine]) {
  editor = figures.editor
  lines.check_exist(edit tx, editor, "lines", paid.map(line => line.code))
  stored = paid.map(line => StoredPaidLine { payment_id, contract_id: editor.contract_id, line })
  _ = tx.insert_all(figures.payment_lines(), stored)
}
