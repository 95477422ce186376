import keys
import server/scenarios { anonymous }
import ./bodies { at_version, with_field }
import ./elm
import ./scene { enter, join, with_server }

with scenarios
with Keys, keys.KeyChecks = scene.test_keys()

test "a volunteer enters a contract once, and anyone can read it" {
  with_server(() => {
    ann = join("ann")
    expect anonymous().post("/contracts", elm.contract).status() == 401
    job = enter(ann, "/contracts", elm.contract)
    for (agency, status) in [("SPRINGFIELD", 409), ("Springfield ", 400)] {
      expect ann.post("/contracts", with_field(elm.contract, "agency", agency)).status() == status
    }

    expect anonymous().get(job).text_at("items.1.description") == "Rock excavation"
    expect anonymous().get("/contracts?agency=springfield").int_at("items.size") == 1
    expect anonymous().get("/contracts?agency=Shelbyville").int_at("items.size") == 0
    expect anonymous().get("/contracts/99").status() == 404
  })
}

test "a sheet with a bad item saves nothing, and the reply says which" {
  with_server(() => {
    ann = join("ann")
    twice = ann.post("/contracts", with_field(elm.contract, "items.sign.code", "pipe"))
    expect twice.status() == 400 and twice.text_at("field") == "items[2].code"
    for quantity in ["-1", "0.00001", "1000000001"] {
      sheet = with_field(elm.contract, "items.pipe.quantity", json.decode<json.Tree>(quantity))
      expect ann.post("/contracts", sheet).status() == 400
    }

    expect ann.post("/contracts", `{"agency":"A","number":"1","title":"T","items":[]}`).status()
      == 400
    expect ann.get("/contracts").int_at("items.size") == 0
  })
}

test "a contract is corrected or deleted by its author or a reviewer" {
  with_server(() => {
    (ann, bo, rita) = (join("ann"), join("bo"), join("rita", :reviewer))
    job = enter(ann, "/contracts", elm.contract)
    retitled = with_field(elm.contract, "title", "Oak Street")
    corrected = with_field(retitled, "items.sign.code", "post")
    expect bo.put(job, at_version(1, corrected)).status() == 403 and bo.delete(job).status() == 403
    expect ann.put(job, at_version(1, corrected)).status() == 204

    shown = bo.get(job)
    expect shown.text_at("title") == "Oak Street" and shown.int_at("items.size") == 3
    expect shown.text_at("items.2.code") == "post"
    expect rita.delete(job).status() == 204
      and ann.put(job, at_version(2, corrected)).status() == 404
  })
}
