// The route that publishes a contract's report.
import server/http { Anyone }
import server/verbs { Verbs }
import ./access { Login }
import ./ledger { Ledger }
import ./readers
import ./refusals
import ./report { NoWinner, Report }
import ./stored_ledger
import ./work { TooLarge }

pub fn add_routes(edit router: http.Router<Login>) {
  router.read("GET /contracts/:contract_id/report", show_report)
}

fn show_report(_: Anyone, request: http.Request, contract_id: Int) -> Report {
  readers.work_out(request, contract_id, tx => stored_ledger.load(edit tx, contract_id), report_on)
}

fn report_on(ledger: Ledger) -> Report {
  report.of(ledger) catch problem {
    match problem {
      NoWinner(_) => fail refusals.no_winner()
      TooLarge(_) => panic("change_figures refuses a change that makes a line too large")
    }
  }
}
