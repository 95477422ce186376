// The route that gives a contract's forecast to the team, and reads its change orders for that.
import sql { Row }
import server/db { Tx }
import server/http
import server/verbs { Verbs }
import ./access { Login, Volunteer }
import ./forecast { Forecast }
import ./ledger { Ledger }
import ./readers
import ./refusals
import ./remaining { Changes }
import ./report { NoWinner }
import ./stored_ledger
import ./work { TooLarge }

pub fn add_routes(edit router: http.Router<Login>) {
  // A forecast is a guess, so it's never public.
  claim before http.Router.adds(_, route, _) { route.entry is :credential and not route.writes }

  router.read("GET /contracts/:contract_id/forecast", show_forecast)
}

fn show_forecast(_: Volunteer, request: http.Request, contract_id: Int) -> Forecast {
  readers.work_out(
    request,
    contract_id,
    tx => (stored_ledger.load(edit tx, contract_id), load_changes(edit tx, contract_id)),
    ((ledger, changes)) => forecast_for(ledger, changes),
  )
}

fn forecast_for(ledger: Ledger, changes: Map<Text, Changes>) -> Forecast {
  forecast.of(ledger, changes) catch problem {
    match problem {
      NoWinner(_) => fail refusals.no_winner()
      TooLarge(line) => fail refusals.too_large(line.code)
    }
  }
}

data OrderRow is Row { id: Int, number: Int }
data ChangesRow is Row { code: Text, changes: Changes }

// A contract can have millions of changes, so Postgres adds them up, in one pass. It only uses
// several cores for that if they're grouped before the union. Like `stored_ledger.load`, this has
// no join. `width_bucket` finds an order among the sorted ids instead.
//
// Each `priced` has an order's number, 1 if it adds the line or 2 if it reprices it, and its price.
// Arrays compare from the left, so the greatest has the price that counts.
fn load_changes(edit tx: Tx, contract_id: Int) -> Map<Text, Changes> {
  orders = tx.all<OrderRow>("select * from {access.change_orders(contract_id)} order by id")
  (ids, numbers) = (orders.map(order => order.id), orders.map(order => order.number))
  number: sql.Fragment<OrderRow> =
    "({numbers}::bigint[])[width_bucket(change_order_id, {ids}::bigint[])]"
  rows = tx.all<ChangesRow>("""
    select code, sum(quantity_change) as quantity_change, (max(priced))[3] as unit_price
    from (
      select code, sum(quantity_change) as quantity_change,
        max(array[number, 2, unit_price]) filter (where unit_price is not null) as priced
      from (select *, {number} as number from {access.line_changes(contract_id)}) as changed
      group by code
      union all
      select code, 0, array[number, 1, unit_price]
      from (select *, {number} as number from {access.lines(contract_id)}) as added
      where change_order_id is not null) as ordered
    group by code
    """)

  Map.of(rows, row => (row.code, row.changes))
}
