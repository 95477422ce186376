// Starts the server on rows that an older build stored, so that the later migrations run on them.
import json
import keys
import sql
import server/scenarios
import server/test_db
import ./bodies { at_version, payment }
import ./database { can_set_link, first_tables, is_saved, unstored_admin_token }
import ./main
import ./scene { decide }

with scenarios
with Keys, keys.KeyChecks = scene.test_keys()

test "a token that an older build stored for ADMIN_TOKEN's account ends, and can't come back" {
  inserts: List<Sql> = ["update account set token_hash = sha256('old')"]
  test_db.run(main.main, first_tables, inserts: inserts, () => {
    expect scene.with_token("holder", "old").get("/accounts").status() == 401
    expect not is_saved("update account set token_hash = sha256('old')")
  })
}

const before_approvers = first_tables + unstored_admin_token

// Links 1 to 4 are revoked, rejected, approved and pending.
const older_links: List<Sql> = [
  "insert into account (name, role) values ('ann', 'volunteer'), ('rita', 'reviewer')",
  "insert into contract (agency, number, title, entered_by) values ('State', '1', 'Road', 2)",
  """
    insert into change_order (contract_id, number, date, reason, entered_by)
    values (1, 1, '2027-01-01', 'Rain', 2)
    """,
  """
    insert into line (contract_id, code, change_order_id, position, description, unit, quantity, unit_price)
    values (1, 'rock', null, 0, 'Rock', 'CY', 1, null), (1, 'ledge', 1, 0, 'Ledge', 'CY', 1, 1)
    """,
  """
    insert into link (contract_id, line, item, factor, reason, status, proposed_by)
    select 1, 'ledge', 'rock', 1, 'Renamed', 'pending', 2 from generate_series(1, 4)
    """,
  "update link set status = 'approved', reviewed_by = 3 where id = 1",
  "update link set status = 'revoked' where id = 1",
  "update link set status = 'rejected', reviewed_by = 3 where id = 2",
  "update link set status = 'approved', reviewed_by = 3 where id = 3",
]

fn listed_numbers(field: Str) -> List<Int?> {
  listed = json.parse(scene.admin().get("/links").body)
  listed.at("items").items().map(link => link.at(field).opt_int())
}

test "of the links that an older build stored, just the approved one gets an approver" {
  test_db.run(main.main, before_approvers, inserts: older_links, () => {
    expect listed_numbers("approved_by") == [none, none, 3, none]
    expect not can_set_link(1, "revoked", 3, 3)

    expect decide(scene.admin(), "/contracts/1/links/3", :revoke, none) == 204
    expect decide(scene.admin(), "/contracts/1/links/4", :approve) == 204
    expect listed_numbers("approved_by") == [none, none, 3, 1]
    expect listed_numbers("reviewed_by") == [3, 3, 1, 1]
  })
}

const older_documents: List<Sql> = [
  "insert into bid (contract_id, bidder, is_winner, entered_by) values (1, 'Acme', true, 2)",
  """
    insert into payment (contract_id, number, date, is_final, entered_by)
    values (1, 1, '2027-01-01', false, 2)
    """,
]

test "whatever an older build stored is at version 1" {
  test_db.run(main.main, before_approvers, inserts: older_links + older_documents, () => {
    expect listed_numbers("version") == [1, 1, 1, 1]
    for path in ["", "/bids/1", "/change-orders/1", "/payments/1"] {
      expect scene.admin().get("/contracts/1{path}").int_at("version") == 1
    }

    corrected = at_version(1, payment(1, [("rock", 1, 5)]))
    expect scene.admin().put("/contracts/1/payments/1", corrected).status() == 204
  })
}
