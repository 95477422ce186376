import keys
import server/scenarios { TestClient, anonymous }
import ./amounts { Money, Quantity, Ratio }
import ./ash
import ./bodies { at_version, link_correction, proposal, with_field, with_price }
import ./elm
import ./overrun { Overrun }
import ./records
import ./report { Report }
import ./scene { decide, enter, join, race, with_server }

with scenarios
with Keys, keys.KeyChecks = scene.test_keys()

fn listed_links(job: ash.Job) -> List<Link> {
  json.decode_strict<List<Link>>(job.ann.get("/links").json_at("items"))
}

fn only_link(job: ash.Job) -> Link {
  listed = listed_links(job)
  expect listed.size == 1
  listed[0]
}

fn expect_built(shown: Report, rock: Quantity, acme: Money, bolt: Money) {
  expect shown.lines[1].line.value.built == rock
  expect shown.bids.map(bid => bid.as_built) == [acme, bolt]
}

// ## Proposals

test "a link leads from an added line to a bid item, and keeps it in range" {
  with_server(() => {
    (ann, rita) = (join("ann"), join("rita", :reviewer))
    job = elm.finished_job(ann)
    for wrong in [
      proposal("pipe"),
      proposal("gold"),
      proposal(item: "fence"),
      proposal(factor: 0),
    ] {
      expect ann.post("{job}/links", wrong).status() == 400
    }

    dear_rock = with_price(elm.bolt_bid, "rock", 80_000)
    expect ann.put("{job}/bids/2", at_version(1, dear_rock)).status() == 204
    expect decide(rita, enter(ann, "{job}/links", proposal(factor: 1_000_000)), :approve) == 409
  })
}

// test/pending_links.py reaches the limit of 3,000.
test "a contract's pending links are listed in pages, in the order of entry" {
  with_server(() => {
    job = ash.ledge_job()
    for _ in 0..101 { _ = job.propose() }

    pending = "/links?status=pending&contract_id=1"
    first = job.ann.get(pending)
    second = job.ann.get("{pending}&after={first.text_at("next").percent_encode()}")
    ids = [first, second].map(
      page => json.decode<List<Link>>(page.json_at("items")).map(link => link.id)
    )
    expect ids[0] == List.filled_by(100, at => at + 1) and ids[1] == [101]
    expect json.parse(second.body).at("next").opt_text() is none
  })
}

test "a linked line can't be removed or made into other work until its link is revoked" {
  with_server(() => {
    (ann, rita) = (join("ann"), join("rita", :reviewer))
    job = elm.awarded_job(ann)
    order = enter(ann, "{job}/change-orders", elm.ledge_order)
    link = enter(ann, "{job}/links", proposal())
    topsoil = with_field(elm.ledge_order, "added.ledge.description", "Topsoil")
    expect ann.put(order, at_version(1, topsoil)).status() == 409
    expect decide(rita, link, :approve) == 204

    expect ann.put(order, at_version(1, topsoil)).status() == 409
    tons_of_rock = with_field(elm.contract, "items.rock.unit", "TON")
    expect ann.put(job, at_version(1, tons_of_rock)).status() == 409
    expect ann.delete(order).status() == 409
    repriced = with_field(elm.ledge_order, "added.ledge.unit_price", 560)
    expect ann.put(order, at_version(1, repriced)).status() == 204
    expect decide(rita, link, :revoke) == 204 and ann.delete(order).status() == 204
  })
}

// ## Reviews

test "a link changes the report only while it's approved" {
  with_server(() => {
    (ann, rita) = (join("ann"), join("rita", :reviewer))
    job = elm.finished_job(ann)
    unlinked = anonymous().get("{job}/report").body

    link = enter(ann, "{job}/links", proposal())
    expect decide(rita, enter(ann, "{job}/links", proposal("fence")), :reject) == 204
    expect anonymous().get("{job}/report").body == unlinked
    expect rita.get("/links?status=pending&contract_id=1").int_at("items.size") == 1
    expect anonymous().get("/links").status() == 401

    expect decide(rita, link, :approve) == 204
    shown = anonymous().get("{job}/report")
    expect shown.text_at("verdict") == "another_is_lower"
      and shown.json_at("ranking_changed") == "true"
    expect shown.json_at("overrun_parts")
      == `{"quantity":41000.00,"price":4500.00,"new_work":3000.00}`
    expect shown.json_at("upsets.0.lines") == `[{"code":"rock","swing":37800.00}]`
    expect shown.text_at("lines.1.linked.0.line.code") == "ledge"

    expect decide(rita, link, :revoke) == 204 and decide(rita, link, :approve) == 409
    expect anonymous().get("{job}/report").body == unlinked
  })
}

test "only a reviewer approves a link, and never their own" {
  with_server(() => {
    (ann, rita, ravi) = (join("ann"), join("rita", :reviewer), join("ravi", :reviewer))
    link = enter(rita, "{elm.finished_job(ann)}/links", proposal())
    expect decide(anonymous(), link, :approve) == 401
    expect decide(ann, link, :approve) == 403 and decide(rita, link, :approve) == 403
    expect decide(ravi, link, :approve) == 204 and decide(ann, link, :revoke) == 403
  })
}

// Returns each link's JSON, from its status on.
fn reviews(client: TestClient) -> List<Text> {
  listed = client.get("/links")
  List.filled_by(listed.int_at("items.size"), at => {
    link = listed.json_at("items.{at}")
    copy link[(link.find_bytes(`"status"`) else panic("a link has a status"))..link.size - 1]
  })
}

test "a link shows who approved it, even once it's revoked" {
  with_server(() => {
    // Their accounts are 2, 3 and 4.
    (ann, rita, rob) = (join("ann"), join("rita", :reviewer), join("rob", :reviewer))
    job = elm.finished_job(ann)
    link = enter(ann, "{job}/links", proposal())
    expect reviews(ann) == [`"status":"pending","proposed_by":2`]

    expect decide(rita, link, :approve) == 204
    expect reviews(ann) == [`"status":"approved","proposed_by":2,"reviewed_by":3,"approved_by":3`]
    expect not anonymous().get("{job}/report").contains("approved_by")

    revoked: Str = `"status":"revoked","proposed_by":2,"reviewed_by":4,"approved_by":3`
    expect decide(rob, link, :revoke) == 204 and reviews(ann) == [revoked]

    expect decide(rob, enter(ann, "{job}/links", proposal()), :reject) == 204
    expect reviews(ann) == [revoked, `"status":"rejected","proposed_by":2,"reviewed_by":4`]
  })
}

test "when two reviewers approve a link at once, it shows the one who succeeded" {
  with_server(() => {
    (ann, reviewers) = (join("ann"), [join("rita", :reviewer), join("rob", :reviewer)])
    link = enter(ann, "{elm.finished_job(ann)}/links", proposal())
    statuses = race(2, at => decide(reviewers[at], link, :approve))
    expect statuses.sorted() == [204, 409]
    expect ann.get("/links").int_at("items.0.approved_by") == if statuses[0] == 204 { 3 } else { 4 }
  })
}

test "when two links from one line are approved at once, only one counts" {
  with_server(() => {
    (ann, reviewers) = (join("ann"), [join("rita", :reviewer), join("ravi", :reviewer)])
    job = elm.finished_job(ann)
    rivals = ["rock", "pipe"].map(item => enter(ann, "{job}/links", proposal("ledge", item)))
    expect race(2, at => decide(reviewers[at], rivals[at], :approve)).sorted() == [204, 409]
  })
}

// ## Corrections

test "a correction replaces a link's factor and reason, and counts once it's approved" {
  with_server(() => {
    job = ash.finished_job()
    link = job.propose()
    (proposed, unlinked) = (only_link(job), job.report())
    expect job.correct(link, link_correction(0.5)) == 204 and job.report() == unlinked
    expect only_link(job)
      == Link { ..proposed, version: 2, factor: 0.5, reason: "Two tons to the yard" }
    expect only_link(job) is Link { line: "ledge", item: "rock", proposed_by: 2, .. }

    expect decide(job.rita, link, :approve, 2) == 204
    shown = job.report()
    expect_built(shown, rock: 100, acme: 90_000, bolt: 58_000)
    expect shown.overrun == 50_000
    expect shown.overrun_parts == Overrun { quantity: 45_000, price: 5_000, new_work: 0 }
  })
}

test "the last correction is the one that counts" {
  with_server(() => {
    job = ash.finished_job()
    link = job.propose()
    expect job.correct(link, link_correction(0.5)) == 204
      and job.correct(link, link_correction(0.1)) == 204
    expect only_link(job).factor == 0.1 and decide(job.rita, link, :approve, 3) == 204

    shown = job.report()
    expect_built(shown, rock: 20, acme: 50_000, bolt: 51_600)
    expect shown.verdict == :winner_is_lowest and shown.overrun == 50_000
    expect shown.overrun_parts == Overrun { quantity: 5_000, price: 45_000, new_work: 0 }
  })
}

test "a forecast uses a correction once it's approved" {
  with_server(() => {
    job = ash.ledge_job()
    link = job.propose()
    unlinked = job.forecast()
    expect job.correct(link, link_correction(0.4)) == 204 and job.forecast() == unlinked
    expect decide(job.rita, link, :approve, 2) == 204
    expect_built(job.forecast().expected, rock: 80, acme: 80_000, bolt: 56_400)
  })
}

test "only a link's proposer makes a correction, and under its own contract" {
  with_server(() => {
    job = ash.finished_job()
    link = job.propose()
    for other in [join("bo"), job.rita, scene.admin()] {
      expect other.put(link, link_correction(0.5)).status() == 403
    }

    expect anonymous().put(link, link_correction(0.5)).status() == 401
    for path in [
      "{elm.awarded_job(job.ann)}/links/1",
      "/contracts/9/links/1",
      "{job.path}/links/9",
    ] {
      expect job.ann.put(path, link_correction(0.5)).status() == 404
    }

    expect only_link(job).factor == 1 and only_link(job).reason == "Renamed"
  })
}

test "a correction has just a factor and a reason, within a proposal's limits" {
  with_server(() => {
    job = ash.finished_job()
    link = job.propose()
    proposed = only_link(job)
    for wrong in [
      `{"reason":"Tons"}`,
      `{"factor":null,"reason":"Tons"}`,
      `{"factor":0.5}`,
      `{"factor":0.5,"reason":"Tons","item":"rock"}`,
      `{"factor":0.5,"reason":"Tons","line":"ledge"}`,
      `{"factor":0,"reason":"Tons"}`,
      `{"factor":0.1234567,"reason":"Tons"}`,
      `{"factor":1000001,"reason":"Tons"}`,
      link_correction(0.5, ""),
      link_correction(0.5, "🚧".repeat(501)),
    ] {
      expect job.correct(link, wrong) == 400 and only_link(job) == proposed
    }

    expect job.correct(link, link_correction(1_000_000, "🚧".repeat(500))) == 204
    expect only_link(job).factor == 1_000_000
  })
}

test "a rejected or revoked link takes no correction" {
  with_server(() => {
    job = ash.finished_job()
    link = job.propose()
    decisions: List<records.Decision> = if each(true, false) {
      [:reject]
    } else {
      [:approve, :revoke]
    }

    for decision in decisions { expect decide(job.rita, link, decision) == 204 }

    closed = only_link(job)
    expect job.correct(link, link_correction(0.5)) == 409
      and job.correct(link, link_correction(1)) == 409
    expect job.rita.put(link, link_correction(0.5)).status() == 403
    expect only_link(job) == closed and closed.factor == 1
  })
}

test "an approved link takes no correction" {
  with_server(() => {
    job = ash.finished_job()
    link = job.propose()
    expect decide(job.rita, link, :approve) == 204
    (approved, published) = (only_link(job), job.report())

    for body in [
      link_correction(0.1),
      link_correction(1, "Reworded"),
      link_correction(1, "Renamed"),
    ] {
      expect job.correct(link, body) == 409
      expect only_link(job) == approved and job.report() == published
    }
  })
}

// Returns the review's status, and then the correction's.
fn race_correction(
  job: ash.Job,
  link: Str,
  decision: records.Decision,
  version: Int?,
) -> List<Int> {
  race(2, at => {
    if at == 0 {
      decide(job.rita, link, decision, version)
    } else {
      job.correct(link, link_correction(0.5))
    }
  })
}

test "a correction that races a rejection is saved before it, or refused" {
  with_server(() => {
    job = ash.finished_job()
    link = job.propose()
    statuses = race_correction(job, link, :reject, none)
    saved = only_link(job)
    expect statuses[0] == 204 and saved.status == :rejected
    expect (statuses[1] == 204 and saved.factor == 0.5)
      or (statuses[1] == 409 and saved.factor == 1)
  })
}

// ## Versions

test "a link's correction can't name a version" {
  with_server(() => {
    job = ash.ledge_job()
    refused = job.ann.put(job.propose(factor: 0.5), at_version(1, link_correction(0.1)))
    expect refused.status() == 400 and refused.text_at("field") == "version"
    expect only_link(job).factor == 0.5 and only_link(job).version == 1
  })
}

test "an approval has to name the link's current version" {
  with_server(() => {
    job = ash.finished_job()
    link = job.propose(factor: 0.5)
    expect job.correct(link, link_correction(0.1)) == 204

    expect decide(job.rita, link, :approve, none) == 400
    for version in [1, 3, 0] {
      refused = job.rita.post("{link}/review", bodies.review(:approve, version))
      expect refused.status() == 409 and refused.contains("read it again")
    }

    expect only_link(job) is Link { status: :pending, approved_by: none, .. }
    expect_built(job.report(), rock: 0, acme: 40_000, bolt: 50_000)

    expect only_link(job).version == 2 and decide(job.rita, link, :approve, 2) == 204
    expect job.report().verdict == :winner_is_lowest
    expect_built(job.report(), rock: 20, acme: 50_000, bolt: 51_600)
  })
}

test "a review leaves a link's version as it is, and closing a link needs none" {
  with_server(() => {
    job = ash.finished_job()
    link = job.propose(factor: 0.5)
    expect only_link(job).version == 1 and decide(job.rita, link, :approve, 1) == 204
    expect job.report().verdict == :another_is_lower
    expect_built(job.report(), rock: 100, acme: 90_000, bolt: 58_000)
    expect only_link(job).reason == "Renamed" and only_link(job).version == 1

    expect decide(job.rita, link, :revoke, 2) == 409
    expect decide(job.rita, link, :revoke, none) == 204 and only_link(job).version == 1
    again = job.propose(factor: 0.5)
    expect decide(job.rita, again, :reject, 2) == 409
    expect decide(job.rita, again, :reject, none) == 204
  })
}

test "of a correction and an approval at once, only one is saved" {
  with_server(() => {
    job = ash.finished_job()
    link = job.propose()
    statuses = race_correction(job, link, :approve, 1)
    saved = only_link(job)
    expect (statuses == [204, 409]
        and saved is Link { status: :approved, version: 1, .. }
        and saved.factor == 1)
      or (statuses == [409, 204]
        and saved is Link { status: :pending, version: 2, .. }
        and saved.factor == 0.5)
  })
}

fn latest_link(job: ash.Job) -> Link { listed_links(job).last() else panic("a link was proposed") }

type Step = reread | new_factor | new_reason | approve | start_over
type Steps = List<Step> where it.size <= 16

test "an approved link always has the factor and reason that its approver read" (steps: Steps) {
  with_server(() => {
    job = ash.ledge_job()
    var link = job.propose(factor: 0.5)
    var ritas_copy = latest_link(job), approved: Link? = none

    for at, step in steps + [Step.approve] {
      before = latest_link(job)
      match step {
        :reread => ritas_copy = before
        :new_factor | :new_reason => {
          factor = if step == :new_factor { Ratio(at + 1) } else { before.factor }
          reason = if step == :new_reason { "Reason {at}" } else { copy before.reason }
          _ = job.correct(link, link_correction(factor, reason))
        }
        :approve => {
          status = decide(job.rita, link, :approve, ritas_copy.version)
          if ritas_copy == before and approved is none { expect status == 204 }
          if status == 204 { approved = ritas_copy }
        }
        :start_over => {
          expect decide(job.rita, link, if approved is none { :reject } else { :revoke }, none)
            == 204
          link = job.propose(factor: 0.5)
          ritas_copy = latest_link(job)
          approved = none
        }
      }

      now = latest_link(job)
      if approved is some(seen) {
        expect now == Link { ..seen, status: :approved, reviewed_by: 3, approved_by: 3 }
      } else {
        expect now.status == :pending
      }
    }
  })
}
