import keys
import server/scenarios { anonymous }
import ./bodies { at_version, payment, proposal, with_field, with_price }
import ./elm
import ./scene { decide, enter, join, race, with_server }

with scenarios
with Keys, keys.KeyChecks = scene.test_keys()

test "a change that would make a line too large to price is refused" {
  with_server(() => {
    ann = join("ann")
    job = elm.awarded_job(ann)
    dear_pipe = with_price(elm.bolt_bid, "pipe", 10_000_000_000)
    expect ann.put("{job}/bids/2", at_version(1, dear_pipe)).text_at("field") == "line pipe"
    dear_rock = with_price(elm.bolt_bid, "rock", 10_000_000_000)
    expect ann.put("{job}/bids/2", at_version(1, dear_rock)).status() == 204
    expect ann.post("{job}/payments", payment(1, [("rock", 101, 1)])).status() == 409
    more_rock = with_field(elm.contract, "items.rock.quantity", 101)
    expect ann.put(job, at_version(1, more_rock)).status() == 409
    expect ann.get("{job}/report").status() == 200
  })
}

test "corrections can't take a quantity below zero, even if they're entered at once" {
  with_server(() => {
    people = [join("ann"), join("bo")]
    job = elm.awarded_job(people[0])
    first = enter(people[0], "{job}/payments", payment(1, [("rock", 10, 1)]))
    statuses =
      race(2, at => people[at].post("{job}/payments", payment(2 + at, [("rock", -6, 1)])).status())
    expect statuses.sorted() == [201, 409]
    expect people[0].delete(first).status() == 409
    expect anonymous().get("{job}/report").json_at("lines.1.built") == "4.0000"
  })
}

test "a link and a price that are only too large together can't both be saved" {
  with_server(() => {
    (ann, rita) = (join("ann"), join("rita", :reviewer))
    job = elm.finished_job(ann)
    link = enter(ann, "{job}/links", proposal(factor: 1_000_000))
    dear_rock = with_price(elm.bolt_bid, "rock", 80_000)
    statuses = race(2, at => {
      if at == 0 {
        return ann.put("{job}/bids/2", at_version(1, dear_rock)).status()
      }

      decide(rita, link, :approve)
    })

    expect statuses.sorted() == [204, 409]
    expect anonymous().get("{job}/report").status() == 200
  })
}

// No constraint stands behind this, so it fails if changes to a contract stop taking turns.
test "when two links that are only too large together are approved at once, one is refused" {
  with_server(() => {
    (ann, reviewers) = (join("ann"), [join("rita", :reviewer), join("ravi", :reviewer)])
    job = elm.finished_job(ann)
    dear_rock = with_price(elm.bolt_bid, "rock", 800_000)
    expect ann.put("{job}/bids/2", at_version(1, dear_rock)).status() == 204
    links = [proposal("ledge", factor: 10_000), proposal("fence", factor: 1_000_000)].map(
      body => enter(ann, "{job}/links", body)
    )

    statuses = race(2, at => decide(reviewers[at], links[at], :approve))
    expect statuses.sorted() == [204, 409]
    expect anonymous().get("{job}/report").status() == 200
  })
}
