// How reports and forecasts are served. A large one takes a while, so its readers take turns.
import error
import runtime
import server/db { Tx }
import server/http
import server/slots
import ./contracts

// This counts a contract's reports and forecasts together.
const max_readers_at_once = 2

// Waits for the contract's turn, and runs `load` on one snapshot. It then runs `compute` off the
// core and the connection. Fails with 404 if there is no such contract.
pub fn work_out<Loaded: Owned, R: Copy + Owned>(
  request: http.Request,
  contract_id: Int,
  load: fn(edit Tx) -> Loaded fails error.Error,
  compute: fn(Loaded) -> R fails error.Error,
) -> R {
  in_turn(contract_id, () => {
    loaded = db.snapshot(tx => {
      _ = contracts.find(edit tx, contract_id)
      load(edit tx)
    })

    request.compute(() => compute(loaded))
  })
}

// Each contract has one queue, for both its report and its forecast, so that a crowd for one
// contract doesn't take all the connections.
fn in_turn<R: Owned>(contract_id: Int, task: fn() -> R fails error.Error) -> R {
  runtime.set_tenant(0)  // Otherwise a caller who is signed in would go ahead of those who aren't.
  slots.run_when_free("readers of {contract_id}", () => max_readers_at_once, 25s, task)
    else fail error.new(503, code: "busy")
}
