import keys
import server/scenarios { anonymous }
import ./ash
import ./bodies { at_version, with_field, with_price }
import ./elm
import ./scene { enter, join, race, with_server }

with scenarios
with Keys, keys.KeyChecks = scene.test_keys()

test "a bid prices the sheet's items, and is entered once" {
  with_server(() => {
    ann = join("ann")
    job = elm.awarded_job(ann)
    expect anonymous().get("{job}/bids").text_at("1.bidder") == "Bolt"
    expect anonymous().get("{job}/bids/2").json_at("prices.1")
      == `{"code":"rock","unit_price":80.00000}`

    expect ann.post("{job}/bids", with_field(elm.bolt_bid, "bidder", "BOLT")).status() == 409
    expect ann.post("{job}/bids", `{"bidder":"Cole","prices":[]}`).status() == 400
    cole_bid = with_field(elm.bolt_bid, "bidder", "Cole")
    for code in ["pipe", "gold"] {
      refused = ann.post("{job}/bids", with_field(cole_bid, "prices.rock.code", code))
      expect refused.status() == 400 and refused.text_at("field") == "prices[1].code"
    }
  })
}

test "a code is compared exactly, and a bidder's name ignores only its case" {
  with_server(() => {
    job = ash.awarded_job()
    bids = "{job.path}/bids"
    refused = job.ann.post(bids, `{"bidder":"Cole","prices":[{"code":"ROCK","unit_price":90}]}`)
    expect refused.status() == 400 and refused.text_at("field") == "prices[0].code"
    _ = job.enter("change-orders", with_field(ash.ledge_order, "added.ledge.code", "Rock"))

    for (bidder, status) in [("Cole Co", 201), ("COLE CO", 409), ("Cole  Co", 201)] {
      expect job.ann.post(bids, with_field(ash.bolt_bid, "bidder", bidder)).status() == status
    }
  })
}

test "a bid is corrected or deleted by its author or a reviewer, under its own contract" {
  with_server(() => {
    (ann, bo, rita) = (join("ann"), join("bo"), join("rita", :reviewer))
    bid = "{elm.awarded_job(ann)}/bids/2"
    other = enter(ann, "/contracts", with_field(elm.contract, "number", "27-02"))
    expect ann.put("{other}/bids/2", at_version(1, elm.bolt_bid)).status() == 404
    expect bo.put(bid, at_version(1, elm.bolt_bid)).status() == 403
      and bo.delete(bid).status() == 403

    expect ann.put(bid, at_version(1, with_price(elm.bolt_bid, "rock", 85.125))).status() == 204
    expect bo.get(bid).json_at("prices.1.unit_price") == "85.12500"
    expect rita.delete(bid).status() == 204 and bo.get(bid).status() == 404
  })
}

test "correcting the sheet keeps its bids, and can't drop an item that has a price" {
  with_server(() => {
    ann = join("ann")
    job = elm.awarded_job(ann)
    more_pipe = with_field(elm.contract, "items.pipe.quantity", 1100)
    expect ann.put(job, at_version(1, more_pipe)).status() == 204
    no_signs = with_field(elm.contract, "items.sign.code", "post")
    expect ann.put(job, at_version(2, no_signs)).contains("can't be removed")
    expect ann.delete(job).status() == 409
    expect ann.get("{job}/bids/1").int_at("prices.size") == 3
  })
}

test "when two volunteers each enter a winner at once, only one is saved" {
  with_server(() => {
    people = [join("ann"), join("bo")]
    job = enter(people[0], "/contracts", elm.contract)
    winners = ["Acme", "Cole"].map(bidder => with_field(elm.acme_bid, "bidder", bidder))
    statuses = race(2, at => people[at].post("{job}/bids", winners[at]).status())
    expect statuses.sorted() == [201, 409]
  })
}
