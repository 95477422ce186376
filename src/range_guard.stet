// Keeps every contract within the range that a report can be worked out for.
import error
import server/db { Tx }
import ./access { Editor, Figures }
import ./ledger { Ledger }
import ./refusals
import ./stored_ledger

// This is the only way to write items, prices, payments or a link's status. It refuses a change
// that would leave the contract with no report. `tx` is lent to this call, so `change` is handed it
// back, under a name such as `guarded_tx`. It's still the caller's transaction.
pub fn change_figures<R: Owned>(
  edit tx: Tx,
  editor: Editor,
  change: fn(edit Tx, Figures) -> R fails error.Error,
) -> R {
  // Unless the whole change fails, the range check has passed since the figures were handed out.
  claim after Editor.unchecked_figures(changer) returned _ {
    fails or check_in_range(_, changer) returned _
  }

  outcome = change(edit tx, editor.unchecked_figures())
  check_in_range(edit tx, editor)
  outcome
}

fn check_in_range(edit tx: Tx, editor: Editor) {
  claim if succeeds {
    last stored_ledger.load(_, editor.contract_id) returned ledger
      and Ledger.check_costs(ledger) returned _
  }

  ledger = stored_ledger.load(edit tx, editor.contract_id)
  ledger.check_costs() catch problem { fail refusals.too_large(problem.code) }
}
