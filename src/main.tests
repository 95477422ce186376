// These tests find each route by themselves, so they also cover ones that are added later.
import server/access_test { Customer }
import server/request_search
import server/scenarios
import server/test_db
import ./bodies { at_version, link_correction, proposal, with_field }
import ./elm
import ./records { Decision }
import ./scene { decide, enter, join, with_server }

with scenarios
with Keys, keys.KeyChecks = scene.test_keys()

const fuel_order: Str = """
  \{"number": 2, "date": "2027-05-01", "reason": "Fuel", "added": [],
    "changed": [\{"code": "pipe", "unit_price": 9}]}
  """

fn set_up_team(name: Str) -> Customer {
  (author, other) = (join(name), join("{name} other"))
  reviewer = join("{name} reviewer", :reviewer)

  sheet = with_field(elm.contract, "agency", name)
  job = enter(author, "/contracts", sheet)
  expect author.put(job, at_version(1, sheet)).status() == 204

  // The job is finished, so that the search reaches a report's ranking and overrun.
  only_payment = with_field(elm.first_payment, "is_final", true)
  for (kind, body) in [
    ("bids", elm.acme_bid),
    ("change-orders", elm.ledge_order),
    ("change-orders", fuel_order),
    ("payments", only_payment),
  ] {
    expect author.put(enter(author, "{job}/{kind}", body), at_version(1, body)).status() == 204
  }

  spare = enter(author, "{job}/change-orders", `{"number":3,"date":"2027-05-01","reason":"Rain"}`)
  expect author.delete(spare).status() == 204

  // The search replays these. An approval is refused the second time, but a rejection isn't.
  (ledge, fence) = (proposal("ledge", "rock"), proposal("fence", "sign"))
  reviews: List<(Str, List<Decision>)> = [
    (fence, [:reject]),
    (fence, [:approve, :revoke]),
    (ledge, [:approve]),
  ]
  for (proposed, decisions) in reviews {
    link = enter(author, "{job}/links", proposed)
    for decision in decisions { expect decide(reviewer, link, decision) == 204 }
  }

  pending = enter(author, "{job}/links", fence)
  expect author.put(pending, link_correction(2, "Two signs to a fence")).status() == 204
  expect author.get("{job}/report").status() == 200

  author_id = author.get(job).int_at("entered_by")
  Customer {
    people: [reviewer, author, other],
    staff: [scene.admin()],
    staff_only: ["/accounts/*"],
    never_changes: [
      ([author], "select * from link where status <> 'pending'"),
      ([other], "select * from link where (status <> 'pending' or proposed_by = {author_id})"),
      ([other], "select * from contract where entered_by = {author_id}"),
      ([other], "select * from bid join bid_price on bid_id = id where entered_by = {author_id}"),
      (
        [other],
        "select * from change_order join line on change_order_id = id where entered_by = {author_id}",
      ),
      (
        [other],
        "select * from payment join payment_line on payment_id = id where entered_by = {author_id}",
      ),
    ],
  }
}

test "no route lets a role do more than it should" {
  set_time_limit(15m)

  // The whole group works on the same contracts, and their documents are for anyone to read.
  access_test.run(
    with_server,
    set_up_team,
    [:shared("/*"), :shared_reply("GET /contracts/*")],
    read_rows: test_db.rows,
  )
}

// Before it searches at all, each seed starts some 260 servers to find its requests, which takes
// over two minutes. So a few long searches try far more in the same time than 128 short ones would.
type FewSeeds = request_search.Seed where it < 4

test "no sequence of requests causes a 500" (seed: FewSeeds) {
  set_time_limit(30m)

  // Nobody on the team is an admin, so the search would keep trying these in vain.
  for_admins = ["POST /accounts", "POST /accounts/:id/token", "DELETE /accounts/:id/token"]
  request_search.run(with_server, seed, set_up_team, except: for_admins, requests: 10_000)
}
