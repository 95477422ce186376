// Ash Street, a job for the server tests that's small enough to work out by hand. It has 1,000 FT
// of pipe and 10 CY of rock. Acme won at 40 and 500, and Bolt bid 50 and 80.
import json
import server/scenarios { Reply, TestClient, anonymous }
import ./amounts { Ratio }
import ./bodies { payment, proposal }
import ./forecast { Forecast }
import ./report { Report }
import ./scene { enter, join }

pub const contract: Str = """
  \{"agency": "Springfield", "number": "27-02", "title": "Ash Street", "items": [
    \{"code": "pipe", "description": "Pipe", "unit": "FT", "quantity": 1000},
    \{"code": "rock", "description": "Rock", "unit": "CY", "quantity": 10}]}
  """

pub const acme_bid: Str = """
  \{"bidder": "Acme", "is_winner": true, "prices": [\{"code": "pipe", "unit_price": 40},
    \{"code": "rock", "unit_price": 500}]}
  """

pub const bolt_bid: Str = """
  \{"bidder": "Bolt", "is_winner": false, "prices": [\{"code": "pipe", "unit_price": 50},
    \{"code": "rock", "unit_price": 80}]}
  """

// The rock is taken off, and comes back as ledge, which is measured in tons.
pub const ledge_order: Str = """
  \{"number": 1, "date": "2027-04-01", "reason": "Site conditions", "added": [
    \{"code": "ledge", "description": "Ledge", "unit": "TON", "quantity": 200, "unit_price": 275}],
    "changed": [\{"code": "rock", "quantity_change": -10}]}
  """

pub fn only_payment() -> Text {
  payment(1, [("pipe", 1000, 40_000), ("ledge", 200, 55_000)], is_final: true)
}

// ## The job on a server

// Ann enters everything, and Rita is a reviewer. Their accounts are 2 and 3.
pub data Job { ann: TestClient, rita: TestClient, path: Text }

pub fn awarded_job(bids: [Str] = [acme_bid, bolt_bid]) -> Job {
  (ann, rita) = (join("ann"), join("rita", :reviewer))
  job = Job { ann, rita, path: enter(ann, "/contracts", contract) }
  for bid in bids { _ = job.enter("bids", bid) }
  job
}

// It also has `ledge_order`.
pub fn ledge_job(bids: [Str] = [acme_bid, bolt_bid]) -> Job {
  job = awarded_job(bids)
  _ = job.enter("change-orders", ledge_order)
  job
}

// It also has `ledge_order` and `only_payment`, but no link.
pub fn finished_job(bids: [Str] = [acme_bid, bolt_bid]) -> Job {
  job = ledge_job(bids)
  _ = job.enter("payments", only_payment())
  job
}

// Returns the new record's path.
pub fn Job.enter(self, kind: Str, body: Str) -> Text { enter(@ann, "{@path}/{kind}", body) }

// Proposes linking the ledge to the rock. Once that's approved at 0.5, Bolt is lower.
pub fn Job.propose(self, factor: Ratio? = none) -> Text {
  @enter("links", proposal(factor: factor))
}

// Returns the status of Ann's correction.
pub fn Job.correct(self, path: Str, body: Str) -> Int { @ann.put(path, body).status() }

pub fn Job.get_report(self) -> Reply { anonymous().get("{@path}/report") }
pub fn Job.report(self) -> Report { json.decode_strict<Report>(@get_report().body) }

pub fn Job.get_forecast(self) -> Reply { @ann.get("{@path}/forecast") }
pub fn Job.forecast(self) -> Forecast { json.decode_strict<Forecast>(@get_forecast().body) }
