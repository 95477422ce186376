// Reads everything that a contract's report depends on, and publishes the report.
import error
import runtime
import sql { Row }
import server/db { Tx }
import server/http { Anyone }
import server/row
import server/slots
import server/verbs { Verbs }
import ./access { Editor, Figures, Login }
import ./amounts { LineQuantity, Money, Quantity, UnitPrice }
import ./contracts
import ./ledger { Ledger }
import ./pricing { Bid }
import ./report { NoWinner, Report }
import ./work { Line, Link, TooLarge }

pub fn add_routes(edit router: http.Router<Login>) {
  router.read("GET /contracts/:contract_id/report", show_report)
}

const max_reports_at_once = 2

// Each contract has its own queue, so that a crowd for one doesn't take all the connections.
pub fn in_turn<R: Owned>(contract_id: Int, task: fn() -> R fails error.Error) -> R {
  runtime.set_tenant(0)  // Otherwise a caller who is signed in would go ahead of the readers.
  slots.run_when_free("report {contract_id}", () => max_reports_at_once, 25s, task)
    else fail error.new(503, code: "busy")
}

fn show_report(_: Anyone, request: http.Request, contract_id: Int) -> Report {
  in_turn(contract_id, () => work_out(request, contract_id))
}

// A large report takes a while to work out, so that's done off the core and the connection.
fn work_out(request: http.Request, contract_id: Int) -> Report {
  ledger = db.snapshot(tx => {
    _ = contracts.find(edit tx, contract_id)
    load(edit tx, contract_id)
  })

  request.compute(() => report_on(ledger))
}

fn report_on(ledger: Ledger) -> Report {
  report.of(ledger) catch problem {
    match problem {
      NoWinner(_) => fail no_winner()
      TooLarge(_) => panic("change_figures refuses a change that makes a line too large")
    }
  }
}

// This is the only way to write items, prices, payments or a link's status. It refuses a change
// that would leave the contract with no report.
pub fn change_figures<R: Owned>(
  edit tx: Tx,
  editor: Editor,
  change: fn(edit Tx, Figures) -> R fails error.Error,
) -> R {
  // Unless the whole change fails, the range check has passed since the figures were handed out.
  claim after Editor.unchecked_figures(changer) returned _ {
    fails or check_in_range(_, changer) returned _
  }

  outcome = change(edit tx, editor.unchecked_figures())
  check_in_range(edit tx, editor)
  outcome
}

fn check_in_range(edit tx: Tx, editor: Editor) {
  claim if succeeds {
    last load(_, editor.contract_id) returned ledger and Ledger.check_costs(ledger) returned _
  }

  ledger = load(edit tx, editor.contract_id)
  ledger.check_costs() catch problem { fail too_large(problem.code) }
}

pub fn no_winner() -> error.Error {
  error.conflict("The winning bid hasn't been entered.", code: "no_winner")
}

pub fn too_large(code: Str) -> error.Error {
  at_line(error.conflict("would have too large a quantity or cost"), code)
}

fn at_line(take problem: error.Error, code: Str) -> error.Error {
  error.with_field(problem, "line {code}")
}

data LineRow is Row {
  code: Text,
  description: Text,
  unit: Text,
  quantity: LineQuantity,
  change_order_id: Int?,
}

data Totals is Row { code: Text, built: Quantity, paid: Money }

// This reads each table once, and matches the rows itself. Postgres expects a contract that's newer
// than its statistics to have one row, so a join would read all the payments again for each line.
pub fn load(edit tx: Tx, contract_id: Int) -> Ledger {
  rows =
    tx.all<LineRow>("select * from {access.lines(contract_id)} order by change_order_id, position")
  paid_lines = tx.all<Totals>("""
    select code, sum(quantity) as built, sum(amount) as paid
    from {access.payment_lines(contract_id)} group by code
    """)
  totals = Map.of(paid_lines, each => (each.code, each))

  Ledger {
    items: rows.filter(each => each.change_order_id is none).map(each => each.line(totals)),
    added: rows.filter(each => each.change_order_id is not none).map(each => each.line(totals)),
    links: tx.all<Link>("select * from {access.links(contract_id)} order by id"),
    bids: load_bids(edit tx, contract_id),
    is_final: is_fully_entered(edit tx, contract_id),
  }
}

// A line that has no payments has no totals.
fn LineRow.line(self, totals: Map<Text, Totals>) -> Line {
  own = totals.get(@code)
  built = LineQuantity.of(own?.built else 0) else fail at_line(
    error.conflict("would have a total quantity below 0 or over a billion"),
    @code,
  )
  Line {
    code: @code,
    description: @description,
    unit: @unit,
    estimated: @quantity,
    built,
    paid: own?.paid else 0,
  }
}

data BidRow is Row { id: Int, bidder: Text, is_winner: Bool }
data PriceRow is Row { bid_id: Int, code: Text, unit_price: UnitPrice }

fn load_bids(edit tx: Tx, contract_id: Int) -> List<Bid> {
  rows = tx.all<BidRow>("select * from {access.bids(contract_id)} order by id")
  var bids = rows.map(bid => Bid { bidder: bid.bidder, is_winner: bid.is_winner, prices: Map() })
  for price in tx.all<PriceRow>("select * from {access.bid_prices(contract_id)}") {
    at = rows.find_where(bid => bid.id == price.bid_id) else panic("a price belongs to a bid")
    bids[at].prices[price.code] = price.unit_price
  }

  bids
}

// Payments may be entered in any order, so the final one can be here before an earlier one is.
fn is_fully_entered(edit tx: Tx, contract_id: Int) -> Bool {
  row.required(tx.one<Bool>("""
    select coalesce(max(number) filter (where is_final) = count(*), false)
    from {access.payments(contract_id)}
    """))
}
