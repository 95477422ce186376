import keys
import server/scenarios { anonymous }
import ./scene { admin, join, with_server }

with scenarios
with Keys, keys.KeyChecks = scene.test_keys()

test "only an admin hands out tokens, and a new token ends the last one" {
  with_server(() => {
    rita = join("rita", :reviewer)
    expect anonymous().post("/accounts/2/token", "").status() == 401
    expect rita.post("/accounts/2/token", "").status() == 403
    expect rita.post("/accounts", `{"name":"eve","role":"admin"}`).status() == 403
    expect admin().post("/accounts/2/token", "").status() == 201
    expect rita.post("/accounts/2/token", "").status() == 401
  })
}
