import keys
import tasks
import server/scenarios { TestClient, anonymous }
import ./scene { awarded_job, elm_street, enter, finished_job, join, ledge_order, with_server }

with scenarios
with Keys, keys.KeyChecks = scene.test_keys()

fn proposal(line: Str = "ledge", item: Str = "rock", factor: amounts.Ratio = 1) -> Text {
  json.object()
    .put("line", line)
    .put("item", item)
    .put("factor", factor)
    .put("reason", "Same work")
    .finish()
}

fn decide(client: TestClient, link: Str, decision: Decision) -> Int {
  client.post("{link}/review", json.encode(Review { decision })).status()
}

test "a link changes the report only while it's approved" {
  with_server(() => {
    (ann, rita) = (join("ann"), join("rita", :reviewer))
    job = finished_job(ann)
    unlinked = anonymous().get("{job}/report").body

    link = enter(ann, "{job}/links", proposal())
    expect decide(rita, enter(ann, "{job}/links", proposal("fence")), :reject) == 204
    expect anonymous().get("{job}/report").body == unlinked
    expect rita.get("/links?status=pending&contract_id=1").int_at("items.size") == 1
    expect anonymous().get("/links").status() == 401

    expect decide(rita, link, :approve) == 204
    shown = anonymous().get("{job}/report")
    expect shown.text_at("verdict") == "another_is_lower"
      and shown.json_at("ranking_changed") == "true"
    expect shown.json_at("overrun_parts")
      == `{"quantity":41000.00,"price":4500.00,"new_work":3000.00}`
    expect shown.json_at("upsets.0.lines") == `[{"code":"rock","swing":37800.00}]`
    expect shown.text_at("lines.1.linked.0.line.code") == "ledge"

    expect decide(rita, link, :revoke) == 204 and decide(rita, link, :approve) == 409
    expect anonymous().get("{job}/report").body == unlinked
  })
}

test "only a reviewer approves a link, and never their own" {
  with_server(() => {
    (ann, rita, ravi) = (join("ann"), join("rita", :reviewer), join("ravi", :reviewer))
    link = enter(rita, "{finished_job(ann)}/links", proposal())
    expect decide(anonymous(), link, :approve) == 401
    expect decide(ann, link, :approve) == 403 and decide(rita, link, :approve) == 403
    expect decide(ravi, link, :approve) == 204 and decide(ann, link, :revoke) == 403
  })
}

// Returns each link's JSON, from its status on.
fn reviews(client: TestClient) -> List<Text> {
  listed = client.get("/links")
  List.filled_by(listed.int_at("items.size"), at => {
    link = listed.json_at("items.{at}")
    copy link[(link.find_bytes(`"status"`) else panic("a link has a status"))..link.size - 1]
  })
}

test "a link shows who approved it, even once it's revoked" {
  with_server(() => {
    // Their accounts are 2, 3 and 4.
    (ann, rita, rob) = (join("ann"), join("rita", :reviewer), join("rob", :reviewer))
    job = finished_job(ann)
    link = enter(ann, "{job}/links", proposal())
    expect reviews(ann) == [`"status":"pending","proposed_by":2`]

    expect decide(rita, link, :approve) == 204
    expect reviews(ann) == [`"status":"approved","proposed_by":2,"reviewed_by":3,"approved_by":3`]
    expect not anonymous().get("{job}/report").contains("approved_by")

    revoked: Str = `"status":"revoked","proposed_by":2,"reviewed_by":4,"approved_by":3`
    expect decide(rob, link, :revoke) == 204 and reviews(ann) == [revoked]

    expect decide(rob, enter(ann, "{job}/links", proposal()), :reject) == 204
    expect reviews(ann) == [revoked, `"status":"rejected","proposed_by":2,"reviewed_by":4`]
  })
}

test "when two reviewers approve a link at once, it shows the one who succeeded" {
  with_server(() => {
    (ann, reviewers) = (join("ann"), [join("rita", :reviewer), join("rob", :reviewer)])
    link = enter(ann, "{finished_job(ann)}/links", proposal())
    scene.open_connections()
    statuses =
      simulate(only: [], () => tasks.map_index(2, at => decide(reviewers[at], link, :approve)))
    expect statuses.sorted() == [204, 409]
    expect ann.get("/links").int_at("items.0.approved_by") == if statuses[0] == 204 { 3 } else { 4 }
  })
}

test "a link leads from an added line to a bid item, and keeps it in range" {
  with_server(() => {
    (ann, rita) = (join("ann"), join("rita", :reviewer))
    job = finished_job(ann)
    for wrong in [
      proposal("pipe"),
      proposal("gold"),
      proposal(item: "fence"),
      proposal(factor: 0),
    ] {
      expect ann.post("{job}/links", wrong).status() == 400
    }

    expect ann.put("{job}/bids/2", scene.bolt_bid.replace("80", "80000")).status() == 204
    expect decide(rita, enter(ann, "{job}/links", proposal(factor: 1_000_000)), :approve) == 409
  })
}

test "when two links from one line are approved at once, only one counts" {
  with_server(() => {
    (ann, reviewers) = (join("ann"), [join("rita", :reviewer), join("ravi", :reviewer)])
    job = finished_job(ann)
    rivals = ["rock", "pipe"].map(item => enter(ann, "{job}/links", proposal("ledge", item)))
    scene.open_connections()
    expect tasks.map_index(2, at => decide(reviewers[at], rivals[at], :approve)).sorted()
      == [204, 409]
  })
}

test "a linked line can't be removed or made into other work until its link is revoked" {
  with_server(() => {
    (ann, rita) = (join("ann"), join("rita", :reviewer))
    job = awarded_job(ann)
    order = enter(ann, "{job}/change-orders", ledge_order)
    link = enter(ann, "{job}/links", proposal())
    expect ann.put(order, ledge_order.replace("Ledge", "Topsoil")).status() == 409
    expect decide(rita, link, :approve) == 204

    expect ann.put(order, ledge_order.replace("Ledge", "Topsoil")).status() == 409
    expect ann.put(job, elm_street.replace("CY", "TON")).status() == 409
    expect ann.delete(order).status() == 409
    expect ann.put(order, ledge_order.replace("550", "560")).status() == 204
    expect decide(rita, link, :revoke) == 204 and ann.delete(order).status() == 204
  })
}

// No constraint stands behind this, so it fails if changes to a contract stop taking turns.
test "when two links that are only too large together are approved at once, one is refused" {
  with_server(() => {
    (ann, reviewers) = (join("ann"), [join("rita", :reviewer), join("ravi", :reviewer)])
    job = finished_job(ann)
    expect ann.put("{job}/bids/2", scene.bolt_bid.replace("80", "800000")).status() == 204
    links = [proposal("ledge", factor: 10_000), proposal("fence", factor: 1_000_000)].map(
      body => enter(ann, "{job}/links", body)
    )

    scene.open_connections()
    statuses =
      simulate(only: [], () => tasks.map_index(2, at => decide(reviewers[at], links[at], :approve)))
    expect statuses.sorted() == [204, 409]
    expect anonymous().get("{job}/report").status() == 200
  })
}
