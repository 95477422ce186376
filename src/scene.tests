// Helpers for tests that run the real server beside an empty database.
import json
import keys { FakeKeys }
import tasks
import server/db { Schema }
import server/scenarios { Reply, TestClient, anonymous, as_user }
import server/test_db
import ./access { Role }
import ./bodies { payment }
import ./database
import ./main
import ./records { Decision }

const admin_token: Str = "the admin's token for tests"

// The test database accepts any client, so its password is empty.
pub fn test_keys() -> FakeKeys {
  FakeKeys.with_keys([("DATABASE_URL", "".bytes), ("ADMIN_TOKEN", admin_token.bytes)])
}

pub fn with_token(name: Str, token: Str) -> TestClient {
  as_user(name).with_header("authorization", "Bearer {token}")
}

pub fn admin() -> TestClient { with_token("admin", admin_token) }

pub fn join(name: Str, role: Role = :volunteer) -> TestClient {
  body = json.object().put("name", name).put("role", role).finish()
  id = admin().post("/accounts", body).int_at("id")
  with_token(name, admin().post("/accounts/{id}/token", "").text_at("token"))
}

pub fn with_server(scene: fn()) { test_db.run(main.main, database.Migrations.steps, scene) }

// Posts a document, and returns its path.
pub fn enter(client: TestClient, path: Str, body: Str) -> Text {
  reply = client.post(path, body)
  expect reply.status() == 201
  "{path}/{reply.int_at("id")}"
}

// Reads a document, in the form that its correction takes.
pub fn read_copy(path: Str) -> json.Tree {
  var document = json.decode<json.Tree>(anonymous().get(path).body)
  for field in ["id", "entered_by"] { _ = document.remove(field) }
  document
}

// Sends a review of the link at that path, and returns its status.
pub fn decide(client: TestClient, link: Str, decision: Decision, version: Int? = 1) -> Int {
  client.post("{link}/review", bodies.review(decision, version)).status()
}

// Makes `count` requests at once, and returns their results in order. The whole test is run again
// for each order of their steps that's tried, with no faults.
pub fn race<T>(count: Int, request: concurrent fn(Int) -> T) -> List<T> {
  // Otherwise the second request waits for a new connection to the database, and the first is over
  // before it begins.
  _ = tasks.map_index(8, _ => anonymous().get("/contracts"))
  simulate(only: [], () => tasks.map_index(count, request))
}

// Reads `path` three times while `correct` is sent, which has to change what's read.
pub fn expect_all_or_none(reader: TestClient, path: Str, correct: concurrent fn() -> Reply) {
  before = reader.get(path).body
  replies = race(4, at => if at == 0 { correct() } else { reader.get(path) })
  after = reader.get(path).body
  expect replies[0].status() == 204 and after != before
  expect replies[1..].all(reply => reply.body == before or reply.body == after)
}

// ## Elm Street, a job whose winner bid low on pipe and high on rock

pub const elm_street: Str = """
  \{"agency": "Springfield", "number": "27-01", "title": "Elm Street", "items": [
    \{"code": "pipe", "description": "Storm pipe", "unit": "FT", "quantity": 1000},
    \{"code": "rock", "description": "Rock excavation", "unit": "CY", "quantity": 10},
    \{"code": "sign", "description": "Signs", "unit": "EA", "quantity": 4}]}
  """

pub const acme_bid: Str = """
  \{"bidder": "Acme", "is_winner": true, "prices": [\{"code": "pipe", "unit_price": 40},
    \{"code": "rock", "unit_price": 500}, \{"code": "sign", "unit_price": 100}]}
  """

pub const bolt_bid: Str = """
  \{"bidder": "Bolt", "is_winner": false, "prices": [\{"code": "pipe", "unit_price": 50},
    \{"code": "rock", "unit_price": 80}]}
  """

// Enters Elm Street and its two bids, and returns its path.
pub fn awarded_job(client: TestClient) -> Text {
  job = enter(client, "/contracts", elm_street)
  for bid in [acme_bid, bolt_bid] { _ = enter(client, "{job}/bids", bid) }
  job
}

// Rock comes back under a new name, and a fence is added.
pub const ledge_order: Str = """
  \{"number": 1, "date": "2027-04-01", "reason": "Site conditions", "added": [
    \{"code": "ledge", "description": "Ledge", "unit": "CY", "quantity": 90, "unit_price": 550},
    \{"code": "fence", "description": "Fence", "unit": "LS", "quantity": 1, "unit_price": 3000}],
    "changed": [\{"code": "pipe", "quantity_change": -100}]}
  """

pub const first_payment: Str = """
  \{"number": 1, "date": "2027-04-30", "is_final": false, "lines": [
    \{"code": "pipe", "quantity": 950, "amount": 38000},
    \{"code": "rock", "quantity": 10, "amount": 5000}]}
  """

pub const final_payment: Str = """
  \{"number": 2, "date": "2027-05-31", "is_final": true, "lines": [
    \{"code": "pipe", "quantity": -50, "amount": -2000},
    \{"code": "sign", "quantity": 4, "amount": 400},
    \{"code": "ledge", "quantity": 90, "amount": 49500},
    \{"code": "fence", "quantity": 1, "amount": 3000}]}
  """

// Enters all of Elm Street's documents, and returns its path.
pub fn finished_job(client: TestClient) -> Text {
  job = awarded_job(client)
  _ = enter(client, "{job}/change-orders", ledge_order)
  for payment in [first_payment, final_payment] { _ = enter(client, "{job}/payments", payment) }
  job
}

// ## Ash Street, which has only the pipe and the rock

pub const pipe_and_rock: Str = """
  \{"agency": "Springfield", "number": "27-02", "title": "Ash Street", "items": [
    \{"code": "pipe", "description": "Pipe", "unit": "FT", "quantity": 1000},
    \{"code": "rock", "description": "Rock", "unit": "CY", "quantity": 10}]}
  """

pub const winning_bid: Str = """
  \{"bidder": "Acme", "is_winner": true, "prices": [\{"code": "pipe", "unit_price": 40},
    \{"code": "rock", "unit_price": 500}]}
  """

pub fn job_with(client: TestClient, bids: [Str]) -> Text {
  job = enter(client, "/contracts", pipe_and_rock)
  for bid in bids { _ = enter(client, "{job}/bids", bid) }
  job
}

// The rock is taken off, and comes back as ledge, which is measured in tons.
pub const tons_of_ledge: Str = """
  \{"number": 1, "date": "2027-04-01", "reason": "Site conditions", "added": [
    \{"code": "ledge", "description": "Ledge", "unit": "TON", "quantity": 200, "unit_price": 275}],
    "changed": [\{"code": "rock", "quantity_change": -10}]}
  """

// Enters Ash Street with both bids and that order, and returns its path.
pub fn ledge_job(client: TestClient) -> Text {
  job = job_with(client, [winning_bid, bolt_bid])
  _ = enter(client, "{job}/change-orders", tons_of_ledge)
  job
}

// That job's only payment.
pub fn pipe_and_ledge() -> Text {
  payment(1, [("pipe", 1000, 40_000), ("ledge", 200, 55_000)], is_final: true)
}

pub fn expect_no_results(shown: Reply) {
  expect shown.text_at("verdict") == "too_early" and shown.json_at("is_final") == "false"
  results = ["ranking_changed", "upsets", "rank_as_built", "overrun", "overrun_parts"]
  expect results.filter(field => shown.body.contains(json.quote(field))) == []
}
