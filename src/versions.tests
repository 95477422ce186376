// People act on copies that they read earlier, and send back the version that they were shown.
import json { Json }
import keys
import server/scenarios { TestClient }
import ./amounts { Ratio }
import ./scene { enter, join, with_server }
import ./work { LinkStatus }

with scenarios
with Keys, keys.KeyChecks = scene.test_keys()

// ## Links

data LinkCopy is Json { id: Int, factor: Ratio, reason: Text, status: LinkStatus, version: Int }

fn latest_link(client: TestClient) -> LinkCopy {
  json.decode<List<LinkCopy>>(client.get("/links").json_at("items")).last()
    else panic("a link was proposed")
}

type LinkStep = reread | new_factor | new_reason | approve | start_over
type LinkSteps = List<LinkStep> where it.size <= 16

test "an approved link always has the factor and reason that its approver read" (steps: LinkSteps) {
  with_server(() => {
    (ann, rita) = (join("ann"), join("rita", :reviewer))
    links = "{scene.ledge_job(ann)}/links"
    var link = enter(ann, links, scene.ledge_as_rock)
    var ritas_copy = latest_link(rita), approved: LinkCopy? = none

    for at, step in steps + [LinkStep.approve] {
      before = latest_link(ann)
      match step {
        :reread => ritas_copy = before
        :new_factor | :new_reason => {
          factor = if step == :new_factor { Ratio(at + 1) } else { before.factor }
          reason = if step == :new_reason { "Reason {at}" } else { copy before.reason }
          _ = ann.put(link, json.object().put("factor", factor).put("reason", reason).finish())
        }
        :approve => {
          reply = rita.post("{link}/review", scene.approval(ritas_copy.version))
          if ritas_copy == before and approved is none { expect reply.status() == 204 }
          if reply.status() == 204 { approved = ritas_copy }
        }
        :start_over => {
          decision = if approved is none {
            `{"decision":"reject"}`
          } else {
            `{"decision":"revoke"}`
          }

          expect rita.post("{link}/review", decision).status() == 204
          link = enter(ann, links, scene.ledge_as_rock)
          ritas_copy = latest_link(rita)
          approved = none
        }
      }

      now = latest_link(ann)
      if approved is some(seen) {
        expect now == LinkCopy { ..seen, status: :approved }
      } else {
        expect now.status == :pending
      }
    }
  })
}
