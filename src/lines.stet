// A contract's lines. Its bid sheet has the first ones, and change orders add more. Every other
// document names them by their codes.
import error
import sql { Row }
import server/db { Tx }
import ./access { Editor, Lines, Writable }

pub const max_per_contract = 3000

// `line` has the other columns. An item has no `unit_price`, so that stays null.
data StoredLine<T> { contract_id: Int, change_order_id: Int?, position: Int, line: T }

StoredLine<T: Row> is Row

// Replaces the lines of one change order, or with none, of the bid sheet. A line that keeps its
// code keeps its prices and payments. `field` is the request's name for the list.
pub fn save<T: Row + Copy>(
  edit tx: Tx,
  editor: Editor,
  rows: Writable<Lines>,
  change_order_id: Int?,
  field: Str,
  lines: [T],
  code_of: fn(T) -> Text,
) {
  codes = lines.map(code_of)
  taken = Set.of(
    tx.all<Text>(
      "select code from {access.lines(editor.contract_id)} where change_order_id is distinct from {change_order_id}"
    )
  )
  check_distinct(field, codes)
  if codes.find_where(code => taken.has(code)) is some(at) {
    fail at_code(error.conflict("is already a line of this contract"), field, at)
  }

  if taken.size + lines.size > max_per_contract {
    fail error.conflict("A contract can have at most {max_per_contract} lines.")
  }

  _ = tx.try_execute("""
    delete from {rows}
    where change_order_id is not distinct from {change_order_id} and code <> all({codes})
    """) catch error.Error { cause: :foreign_key(_), .. } {
    fail error.conflict("A line can't be removed while another document names it.")
  }

  stored = List.filled_by(lines.size, position => StoredLine {
    contract_id: editor.contract_id,
    change_order_id,
    position,
    line: lines[position],
  })

  _ = tx.insert_all(rows, stored, on_conflict: """
    (contract_id, code) do update set position = excluded.position,
      description = excluded.description, unit = excluded.unit,
      quantity = excluded.quantity, unit_price = excluded.unit_price
    """)
}

// Fails unless each code names a different item of the bid sheet.
pub fn check_are_items(edit tx: Tx, editor: Editor, field: Str, codes: [Text]) {
  items = tx.all<Text>(
    "select code from {access.lines(editor.contract_id)} where change_order_id is null"
  )
  check_among(Set.of(items), field, codes, error.bad_request("isn't an item of the bid sheet"))
}

// Fails unless each code names a different line of the contract.
pub fn check_exist(edit tx: Tx, editor: Editor, field: Str, codes: [Text]) {
  known = tx.all<Text>("select code from {access.lines(editor.contract_id)}")
  check_among(Set.of(known), field, codes, error.bad_request("isn't a line of this contract"))
}

fn check_among(known: Set<Text>, field: Str, codes: [Text], take if_unknown: error.Error) {
  check_distinct(field, codes)
  if codes.find_where(code => not known.has(code)) is some(at) {
    fail at_code(if_unknown, field, at)
  }
}

fn check_distinct(field: Str, codes: [Text]) {
  var seen = Set<Text>()
  for at, code in codes {
    if seen.has(code) {
      fail at_code(error.bad_request("is listed twice"), field, at)
    }

    seen.add(code)
  }
}

fn at_code(take problem: error.Error, field: Str, at: Int) -> error.Error {
  error.with_field(problem, "{field}[{at}].code")
}
