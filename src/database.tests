// The routes refuse all of these before Postgres sees them, so only a plain statement can tell
// whether its own rules still hold.
import keys
import sql
import server/scenarios
import server/test_db
import ./bodies { proposal }
import ./elm
import ./scene { enter, join, with_server }

with scenarios
with Keys, keys.KeyChecks = scene.test_keys()

pub fn is_saved(statement: sql.Statement) -> Bool {
  with db.Pool = db.new_pool(), db.Db = test_db.of_scene() {
    db.transaction(tx => tx.must_change(statement)) catch problem {
      expect problem.status != 404
      return false
    }
  }

  true
}

pub fn can_set_link(id: Int, status: Str, reviewed_by: Int?, approved_by: Int?) -> Bool {
  is_saved("""
    update link set status = {status}, reviewed_by = {reviewed_by}, approved_by = {approved_by}
    where id = {id}
    """)
}

test "Postgres itself only lets another reviewer approve a link, and one for each line" {
  with_server(() => {
    // Their accounts are 2, 3 and 4.
    (ann, rita, _) = (join("ann"), join("rita", :reviewer), join("ravi", :reviewer))
    job = elm.finished_job(ann)
    for item in ["rock", "pipe"] { _ = enter(rita, "{job}/links", proposal("ledge", item)) }

    expect not can_set_link(1, "approved", none, none)
    expect not can_set_link(1, "approved", 2, 2)
    expect not can_set_link(1, "approved", 3, 3)
    expect can_set_link(1, "approved", 4, 4)
    expect not can_set_link(2, "approved", 4, 4)

    expect not is_saved("update link set factor = 2 where id = 1")
    expect is_saved("update link set status = 'revoked' where id = 1")
    expect not is_saved("update link set status = 'approved' where id = 1")
  })
}

test "Postgres itself records who approves a link, and never lets that change" {
  with_server(() => {
    // Their accounts are 2, 3 and 4.
    (ann, _, _) = (join("ann"), join("rita", :reviewer), join("rob", :reviewer))
    _ = enter(ann, "{elm.finished_job(ann)}/links", proposal())

    expect not can_set_link(1, "rejected", 3, 3)
    expect not can_set_link(1, "approved", 3, none) and not can_set_link(1, "approved", 3, 4)
    expect can_set_link(1, "approved", 3, 3)
    expect not can_set_link(1, "approved", 4, 4)

    expect not can_set_link(1, "revoked", 4, none) and not can_set_link(1, "revoked", 4, 4)
    expect can_set_link(1, "revoked", 4, 3)
    expect not can_set_link(1, "revoked", 4, none) and not can_set_link(1, "revoked", 4, 4)
  })
}

test "Postgres itself only corrects a link while it's pending, and as its next version" {
  with_server(() => {
    (ann, _) = (join("ann"), join("rita", :reviewer))  // Their accounts are 2 and 3.
    job = elm.finished_job(ann)
    for _ in 0..2 { _ = enter(ann, "{job}/links", proposal()) }

    expect not is_saved("update link set factor = 2")
    expect not is_saved("update link set reason = 'Pending'")
    expect not is_saved("update link set factor = 2, version = 3")
    expect is_saved("update link set factor = 2, reason = 'Pending', version = 2")
    for version in [2, 3] {
      expect not is_saved("""
        update link set factor = 3, version = {version},
          status = 'approved', reviewed_by = 3, approved_by = 3 where id = 1
        """)
    }

    expect can_set_link(1, "approved", 3, 3)
    expect_takes_no_correction(1)
    expect not can_set_link(1, "pending", none, none) and not can_set_link(1, "approved", 1, 3)

    expect can_set_link(1, "revoked", 3, 3) and can_set_link(2, "rejected", 3, none)
    for id in [1, 2] { expect_takes_no_correction(id) }
  })
}

fn expect_takes_no_correction(id: Int) {
  for rise in [0, 1] {
    expect not is_saved("update link set factor = 3, version = version + {rise} where id = {id}")
    expect not is_saved(
      "update link set reason = 'New', version = version + {rise} where id = {id}"
    )
  }

  expect not is_saved("update link set version = version + 1 where id = {id}")
}

test "Postgres itself never lets a link's line, item or proposer change" {
  with_server(() => {
    (ann, _) = (join("ann"), join("bo"))  // Their accounts are 2 and 3.
    _ = enter(ann, "{elm.finished_job(ann)}/links", proposal())

    expect not is_saved("update link set line = 'fence'")
    expect not is_saved("update link set item = 'pipe'")
    expect not is_saved("update link set proposed_by = 3")
    expect not is_saved("update link set item = 'pipe', status = 'rejected', reviewed_by = 1")
    expect is_saved("update link set line = 'ledge', item = 'rock', proposed_by = 2")
  })
}

fn can_add_link(line: Str, item: Str, status: Str, reviewed_by: Int?) -> Bool {
  is_saved("""
    insert into link
      (contract_id, line, item, factor, reason, status, proposed_by, reviewed_by, approved_by)
    values (1, {line}, {item}, 1, 'Renamed', {status}, 2, {reviewed_by}, {reviewed_by})
    """)
}

test "Postgres itself only takes a pending link, from an added line to a bid item" {
  with_server(() => {
    _ = elm.finished_job(join("ann"))
    expect can_add_link("ledge", "rock", "pending", none)
    expect not can_add_link("ledge", "rock", "approved", 1)
    expect not can_add_link("pipe", "rock", "pending", none)
    expect not can_add_link("ledge", "fence", "pending", none)
  })
}

test "Postgres itself refuses a second winner" {
  with_server(() => {
    _ = elm.finished_job(join("ann"))
    expect not is_saved("update bid set version = 2, is_winner = true where bidder = 'Bolt'")
    expect is_saved("update bid set version = 2, is_winner = false where bidder = 'Acme'")
    expect is_saved("update bid set version = 2, is_winner = true where bidder = 'Bolt'")
  })
}

test "Postgres itself only changes a document into its next version" {
  with_server(() => {
    _ = elm.finished_job(join("ann"))
    for (version, is_next) in [(1, false), (3, false), (2, true), (2, false), (1, false)] {
      expect is_saved("update contract set title = 'Oak Street', version = {version}") == is_next
      expect is_saved("update bid set bidder = bidder || '!', version = {version}") == is_next
      expect is_saved("update change_order set reason = 'Rain', version = {version}") == is_next
      expect is_saved("update payment set date = date + 1, version = {version}") == is_next
    }
  })
}
