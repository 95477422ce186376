import keys
import server/scenarios { anonymous }
import ./bodies { at_version, with_field }
import ./elm
import ./scene { enter, join, with_server }

with scenarios
with Keys, keys.KeyChecks = scene.test_keys()

test "a change order adds lines and changes others, and leaves the bid sheet alone" {
  with_server(() => {
    ann = join("ann")
    job = elm.awarded_job(ann)
    orders = "{job}/change-orders"
    adds_an_item = with_field(elm.ledge_order, "added.fence.code", "sign")
    expect ann.post(orders, adds_an_item).text_at("field") == "added[1].code"
    changes_no_line = with_field(elm.ledge_order, "changed.pipe.code", "gold")
    expect ann.post(orders, changes_no_line).text_at("field") == "changed[0].code"

    shown = anonymous().get(enter(ann, orders, elm.ledge_order))
    expect shown.text_at("added.1.code") == "fence"
    expect shown.json_at("changed.0.quantity_change") == "-100.0000"
    expect ann.post(orders, elm.ledge_order).status() == 409
    expect anonymous().get(orders).int_at("size") == 1

    expect ann.get(job).int_at("items.size") == 3
    prices_ledge = with_field(elm.bolt_bid, "prices.rock.code", "ledge")
    expect ann.put("{job}/bids/2", at_version(1, prices_ledge)).status() == 400
    expect ann.put(job, at_version(1, elm.contract)).status() == 204
    expect ann.get("{orders}/{shown.int_at("id")}").int_at("added.size") == 2
  })
}

test "a change order can be corrected, and deleted once nothing names its lines" {
  with_server(() => {
    (ann, bo) = (join("ann"), join("bo"))
    orders = "{elm.awarded_job(ann)}/change-orders"
    first = enter(ann, orders, elm.ledge_order)
    second = enter(
      bo,
      orders,
      `{"number":2,"date":"2027-05-01","reason":"Fuel","changed":[{"code":"ledge","unit_price":9}]}`,
    )
    expect bo.put(first, at_version(1, elm.ledge_order)).status() == 403
      and bo.delete(first).status() == 403
    with_gate = with_field(elm.ledge_order, "added.fence.code", "gate")
    expect ann.put(first, at_version(1, with_gate)).status() == 204
    expect ann.get(first).text_at("added.1.code") == "gate"

    expect ann.delete(first).status() == 409
    expect bo.delete(second).status() == 204 and ann.delete(first).status() == 204
  })
}
