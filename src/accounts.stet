// Admins add accounts, and hand out their tokens.
import error
import json { Json }
import sql { Row }
import server/auth
import server/db { Page, Tx }
import server/http { Created }
import server/owned
import server/row
import server/verbs { Verbs }
import ./access { Admin, Login, Role }
import ./replies { Added }
import ./texts { Name }

pub fn add_routes(edit router: http.Router<Login>) {
  router.read("GET /accounts", list_accounts)
  router.change("POST /accounts", add_account)
  router.change("DELETE /accounts/:id/token", revoke_token)

  // A token is never stored, so a retry can't be sent the same one. It gets a new one.
  router.change("POST /accounts/:id/token", replace_token, key: :ignored)
}

data Account is Json, Row { id: Int, name: Text, role: Role }

fn list_accounts(admin: Admin, paging: owned.Wanted<100>) -> Page<Account> {
  db.page<Account>(access.accounts_for(admin), "id", paging.page())
}

data NewAccount is Json { name: Name, role: Role }

fn add_account(admin: Admin, edit tx: Tx, new: NewAccount) -> Created<Added> {
  accounts = access.accounts_to_change(edit tx, admin)
  Created(row.required(tx.execute_one<Added>("""
    insert into {accounts} (name, role) values ({new.name}, {new.role})
    returning *
    """)))
}

// The account's last token stops working.
fn replace_token(admin: Admin, edit tx: Tx, id: Int) -> http.Response {
  token = auth.new_token()
  set_token(edit tx, admin, id, token.hash)
  http.json_with_token(201, "token", token)
}

// The account stays, since documents and links say who entered them.
fn revoke_token(admin: Admin, edit tx: Tx, id: Int) { set_token(edit tx, admin, id, none) }

// Fails with 404 if there is no such account.
fn set_token(edit tx: Tx, admin: Admin, id: Int, hash: [u8; 32]?) {
  if id == access.admin_id {
    fail error.conflict("That account's token is ADMIN_TOKEN. Change the setting, and restart.")
  }

  accounts = access.accounts_to_change(edit tx, admin)
  tx.must_change("update {accounts} set token_hash = {hash} where id = {id}")
}
