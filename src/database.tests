// The routes refuse all of these before Postgres sees them, so only a plain statement can tell
// whether its own rules still hold.
import keys
import sql
import server/scenarios
import server/test_db
import ./main
import ./scene { enter, finished_job, join, with_server }

with scenarios
with Keys, keys.KeyChecks = scene.test_keys()

fn is_saved(statement: sql.Statement) -> Bool {
  with db.Pool = db.new_pool(), db.Db = test_db.of_scene() {
    db.transaction(tx => tx.must_change(statement)) catch problem {
      expect problem.status != 404
      return false
    }
  }

  true
}

test "Postgres itself only lets another reviewer approve a link, and one for each line" {
  with_server(() => {
    // Their accounts are 2, 3 and 4.
    (ann, rita, _) = (join("ann"), join("rita", :reviewer), join("ravi", :reviewer))
    job = finished_job(ann)
    for item in ["rock", "pipe"] {
      _ = enter(
        rita,
        "{job}/links",
        "\{\"line\":\"ledge\",\"item\":\"{item}\",\"reason\":\"Renamed\"}",
      )
    }

    expect not is_saved("update link set status = 'approved' where id = 1")
    expect not is_saved("update link set status = 'approved', reviewed_by = 2 where id = 1")
    expect not is_saved("update link set status = 'approved', reviewed_by = 3 where id = 1")
    expect is_saved("update link set status = 'approved', reviewed_by = 4 where id = 1")
    expect not is_saved("update link set status = 'approved', reviewed_by = 4 where id = 2")

    expect not is_saved("update link set factor = 2 where id = 1")
    expect is_saved("update link set status = 'revoked' where id = 1")
    expect not is_saved("update link set status = 'approved' where id = 1")
  })
}

fn can_add_link(line: Str, item: Str, status: Str, reviewed_by: Int?) -> Bool {
  is_saved("""
    insert into link (contract_id, line, item, factor, reason, status, proposed_by, reviewed_by)
    values (1, {line}, {item}, 1, 'Renamed', {status}, 2, {reviewed_by})
    """)
}

test "Postgres itself only takes a pending link, from an added line to a bid item" {
  with_server(() => {
    _ = finished_job(join("ann"))
    expect can_add_link("ledge", "rock", "pending", none)
    expect not can_add_link("ledge", "rock", "approved", 1)
    expect not can_add_link("pipe", "rock", "pending", none)
    expect not can_add_link("ledge", "fence", "pending", none)
  })
}

test "Postgres itself refuses a second winner" {
  with_server(() => {
    _ = finished_job(join("ann"))
    expect not is_saved("update bid set is_winner = true where bidder = 'Bolt'")
    expect is_saved("update bid set is_winner = false where bidder = 'Acme'")
    expect is_saved("update bid set is_winner = true where bidder = 'Bolt'")
  })
}

test "a token that an older build stored for ADMIN_TOKEN's account ends, and can't come back" {
  older = Migrations.steps[..14]
  test_db.run(main.main, older, inserts: ["update account set token_hash = sha256('old')"], () => {
    expect scene.with_token("holder", "old").get("/accounts").status() == 401
    expect not is_saved("update account set token_hash = sha256('old')")
  })
}
