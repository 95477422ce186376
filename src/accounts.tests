import keys
import tasks
import server/scenarios { TestClient, anonymous, wait }
import ./bodies { proposal }
import ./elm
import ./scene { admin, decide, enter, join, race, with_server }

with scenarios
with Keys, keys.KeyChecks = scene.test_keys()

test "only an admin hands out tokens, and a new token ends the last one" {
  with_server(() => {
    rita = join("rita", :reviewer)
    expect anonymous().post("/accounts/2/token", "").status() == 401
    expect rita.post("/accounts/2/token", "").status() == 403
    expect rita.post("/accounts", `{"name":"eve","role":"admin"}`).status() == 403
    expect admin().post("/accounts/2/token", "").status() == 201
    expect rita.post("/accounts/2/token", "").status() == 401
  })
}

test "someone whose token is revoked can enter nothing more" {
  with_server(() => {
    ann = join("ann")
    expect ann.get("/accounts").status() == 403
    expect admin().get("/accounts").json_at("items.1") == `{"id":2,"name":"ann","role":"volunteer"}`
    expect admin().delete("/accounts/2/token").status() == 204
    expect ann.post("/contracts", elm.contract).status() == 401
  })
}

test "an approval that's still arriving when its reviewer's token is revoked isn't saved" {
  with_server(() => {
    (ann, rita) = (join("ann"), join("rita", :reviewer))
    job = elm.finished_job(ann)
    link = enter(ann, "{job}/links", proposal())
    before = anonymous().get("{job}/report").body

    // This isn't a `race`, since the clock sets the order.
    statuses = tasks.map_index(2, at => {
      if at == 0 { return decide(rita.with_slow_body(1s), link, :approve) }

      wait(500ms)
      admin().delete("/accounts/3/token").status()
    })

    expect statuses == [401, 204]
    expect anonymous().get("{job}/report").body == before
  })
}

test "of two admins who revoke each other at once, one is left" {
  with_server(() => {
    admins = [join("ada", :admin), join("abe", :admin)]  // Their accounts are 2 and 3.
    statuses = race(2, at => admins[at].delete("/accounts/{3 - at}/token").status())
    expect statuses.sorted() == [204, 401]
    expect admins.count(each => each.get("/accounts").status() == 200) == 1
  })
}

test "the admin isn't told that ADMIN_TOKEN was revoked or replaced, since it still works" {
  with_server(() => {
    for refused in [admin().delete("/accounts/1/token"), admin().post("/accounts/1/token", "")] {
      expect refused.status() == 409 and refused.contains("ADMIN_TOKEN")
    }

    expect admin().get("/accounts").status() == 200
  })
}

// ## Any run of the admin's requests

// Account 1 is ADMIN_TOKEN's, and the others only exist once they've been added.
type AccountId = Int where 0 <= it <= 4
type Step = add(access.Role) | issue(AccountId) | revoke(AccountId)
type Steps = List<Step> where it.size <= 12

data Holder { account: Int, client: TestClient, has_ended: Bool = false }

test "a token works until the admin is told that it has ended, and no longer" (steps: Steps) {
  with_server(() => {
    var holders: List<Holder> = [Holder { account: 1, client: admin() }], accounts = 1
    for step in steps {
      match step {
        :add(role) => {
          body = json.object().put("name", "Someone").put("role", role).finish()
          accounts += 1
          expect admin().post("/accounts", body).int_at("id") == accounts
        }
        :issue(id) | :revoke(id) => {
          path = "/accounts/{id}/token"
          reply = if step is :issue(_) { admin().post(path, "") } else { admin().delete(path) }
          expect (reply.status() == 404) == not (1 <= id <= accounts)
          expect reply.status() is 201 | 204 | 404 or (id == 1 and reply.status() == 409)
          for edit holder in holders {
            if holder.account == id and reply.status() < 300 { holder.has_ended = true }
          }

          if reply.status() == 201 {
            client = scene.with_token("holder", reply.text_at("token"))
            holders.push(Holder { account: id, client })
          }
        }
      }

      for holder in holders {
        expect holder.client.get("/links").status() == if holder.has_ended { 401 } else { 200 }
      }
    }
  })
}
