import keys
import server/scenarios { anonymous }
import ./scene { join, with_server }

with scenarios
with Keys, keys.KeyChecks = scene.test_keys()

test "a volunteer enters a contract once" {
  with_server(() => {
    ann = join("ann")
    sheet = `{"agency":"Springfield","number":"27-01","title":"Elm Street"}`
    expect anonymous().post("/contracts", sheet).status() == 401
    expect ann.post("/contracts", sheet).status() == 201
    expect ann.post("/contracts", sheet.replace("Springfield", "SPRINGFIELD")).status() == 409
    expect ann.post("/contracts", sheet.replace("Springfield", "Springfield ")).status() == 400
  })
}
