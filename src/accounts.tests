import keys
import server/scenarios { anonymous }
import ./scene { admin, join, with_server }

with scenarios
with Keys, keys.KeyChecks = scene.test_keys()

test "only an admin hands out tokens, and a new token ends the last one" {
  with_server(() => {
    rita = join("rita", :reviewer)
    expect anonymous().post("/accounts/2/token", "").status() == 401
    expect rita.post("/accounts/2/token", "").status() == 403
    expect rita.post("/accounts", `{"name":"eve","role":"admin"}`).status() == 403
    expect admin().post("/accounts/2/token", "").status() == 201
    expect rita.post("/accounts/2/token", "").status() == 401
  })
}

test "someone whose token is revoked can enter nothing more" {
  with_server(() => {
    ann = join("ann")
    expect ann.get("/accounts").status() == 403
    expect admin().get("/accounts").json_at("items.1") == `{"id":2,"name":"ann","role":"volunteer"}`
    expect admin().delete("/accounts/2/token").status() == 204
    expect ann.post("/contracts", scene.elm_street).status() == 401
  })
}
