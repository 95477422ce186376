// Who is calling, and which rows they may reach. A statement takes each table from one of these
// functions. Contracts are public records, so anyone may read them.

import json { Json }
import keys
import sql { Row }
import server/auth
import server/http { SignedIn, Staff }
import server/tables

// ## Callers

// In order of rank, since the library knows a role by its number.
pub type Role = volunteer | reviewer | admin
pub Role is Json
pub Role is Row

pub type Volunteer = SignedIn<Text>
pub type Admin = Staff<Text>

// The first migration adds this account.
const admin_id: Str = "1"

data TokenOwner is Row { id: Int, role: Role }

// The admin's token is a setting. Every other is stored, as its hash.
pub fn sign_in(request: http.SignInRequest, admin_token: keys.Key) -> auth.SignIn<Text> {
  proof = auth.verify_key("ADMIN_TOKEN", request.bearer(), admin_token) catch e {
    return auth.key_unavailable(e)
  }

  if proof is not none {
    return auth.by_proof_lookup(proof, _ => :found(copy admin_id, Int(Role.admin)))
  }

  auth.by_hash(request.bearer(), hash => {
    owner = Accounts.whole().find_by_token<TokenOwner>("token_hash", hash) else return :unknown
    :found("{owner.id}", Int(owner.role))
  })
}

pub fn account_id(caller: Volunteer) -> Int {
  caller.id.to_int() else panic("sign_in names each caller by their account's id")
}

// ## Tables

pub type Writable<T> = sql.Writable<T, sql.Everyone>

pub type Accounts {}
Accounts is tables.Shared { name = "account" }

pub fn accounts_for(_: Admin) -> Writable<Accounts> { Accounts.rows() }

pub type Contracts {}

Contracts is tables.Shared {
  name = "contract"
  fixed = ["entered_by"]
}

pub fn own_contracts(caller: Volunteer) -> Writable<Contracts> {
  Contracts.rows().restrict_to("entered_by = {account_id(caller)}")
}
