// Helpers for tests that run the real server beside an empty database.
import json
import keys { FakeKeys }
import tasks
import server/db { Schema }
import server/scenarios { Reply, TestClient, anonymous, as_user }
import server/test_db
import ./access { Role }
import ./bodies
import ./database
import ./main
import ./records { Decision }

const admin_token: Str = "the admin's token for tests"

// The test database accepts any client, so its password is empty.
pub fn test_keys() -> FakeKeys {
  FakeKeys.with_keys([("DATABASE_URL", "".bytes), ("ADMIN_TOKEN", admin_token.bytes)])
}

pub fn with_token(name: Str, token: Str) -> TestClient {
  as_user(name).with_header("authorization", "Bearer {token}")
}

pub fn admin() -> TestClient { with_token("admin", admin_token) }

pub fn join(name: Str, role: Role = :volunteer) -> TestClient {
  body = json.object().put("name", name).put("role", role).finish()
  id = admin().post("/accounts", body).int_at("id")
  with_token(name, admin().post("/accounts/{id}/token", "").text_at("token"))
}

pub fn with_server(scene: fn()) { test_db.run(main.main, database.Migrations.steps, scene) }

// Posts a document, and returns its path.
pub fn enter(client: TestClient, path: Str, body: Str) -> Text {
  reply = client.post(path, body)
  expect reply.status() == 201
  "{path}/{reply.int_at("id")}"
}

// Reads a document, in the form that its correction takes.
pub fn read_copy(path: Str) -> json.Tree {
  var document = json.decode<json.Tree>(anonymous().get(path).body)
  for field in ["id", "entered_by"] { _ = document.remove(field) }
  document
}

// Sends a review of the link at that path, and returns its status.
pub fn decide(client: TestClient, link: Str, decision: Decision, version: Int? = 1) -> Int {
  client.post("{link}/review", bodies.review(decision, version)).status()
}

// Makes `count` requests at once, and returns their results in order. The whole test is run again
// for each order of their steps that's tried, with no faults.
pub fn race<T>(count: Int, request: concurrent fn(Int) -> T) -> List<T> {
  // Otherwise the second request waits for a new connection to the database, and the first is over
  // before it begins.
  _ = tasks.map_index(8, _ => anonymous().get("/contracts"))
  simulate(only: [], () => tasks.map_index(count, request))
}

// Reads `path` three times while `correct` is sent, which has to change what's read.
pub fn expect_all_or_none(reader: TestClient, path: Str, correct: concurrent fn() -> Reply) {
  before = reader.get(path).body
  replies = race(4, at => if at == 0 { correct() } else { reader.get(path) })
  after = reader.get(path).body
  expect replies[0].status() == 204 and after != before
  expect replies[1..].all(reply => reply.body == before or reply.body == after)
}

pub fn expect_no_results(shown: Reply) {
  expect shown.text_at("verdict") == "too_early" and shown.json_at("is_final") == "false"
  results = ["ranking_changed", "upsets", "rank_as_built", "overrun", "overrun_parts"]
  expect results.filter(field => shown.body.contains(json.quote(field))) == []
}
