// Who is calling, and which rows they may reach. A statement takes each table from one of these
// functions. Contracts are public records, so anyone may read them.

import error
import json { Json }
import keys
import sql { Row }
import server/auth
import server/db { Tx }
import server/http { SignedIn, Staff }
import server/tables
import server/verbs
import ./versions

// ## Callers

// In order of rank, since the library knows a role by its number.
pub type Role = volunteer | reviewer | admin
pub Role is Json
pub Role is Row

const reviewer_rank = 1
expect reviewer_rank == Int(Role.reviewer)

// `token_hash` is none for ADMIN_TOKEN, which isn't stored.
pub type Login { account_id: Int, token_hash: [u8; 32]? }

// Each of these also lets in the roles above it.
pub type Volunteer = SignedIn<Login>
pub type Reviewer = verbs.HasRole<Login, reviewer_rank>
pub type Admin = Staff<Login>

// ADMIN_TOKEN's account, which the first migration adds.
pub const admin_id = 1

data TokenOwner is Row { id: Int, role: Role }

// The admin's token is a setting. Every other is stored, as its hash.
pub fn sign_in(request: http.SignInRequest, admin_token: keys.Key) -> auth.SignIn<Login> {
  proof = auth.verify_key("ADMIN_TOKEN", request.bearer(), admin_token) catch e {
    return auth.key_unavailable(e)
  }

  if proof is not none {
    return auth.by_proof_lookup_with_id(
      proof,
      _ => :found(Login { account_id: admin_id, token_hash: none }, Int(Role.admin)),
      login => "{login.account_id}",
    )
  }

  auth.by_hash_with_id(
    request.bearer(),
    hash => {
      owner = Accounts.whole().find_by_token<TokenOwner>("token_hash", hash) else return :unknown
      :found(Login { account_id: owner.id, token_hash: hash }, Int(owner.role))
    },
    login => "{login.account_id}",
  )
}

// Someone whose token still works, and can't be revoked until this transaction ends. No table can
// be written without one.
pub check Writer { pub account_id: Int, is_reviewer: Bool }

// Fails with 401 if the token has ended since the request was signed in. Call this before taking
// any other lock. It makes an account's writes take turns, since Postgres would let an endless run
// of shared locks keep a revocation waiting.
pub fn lock_account(edit tx: Tx, caller: Volunteer) -> Writer {
  if caller.id.token_hash is some(hash) {
    _ = tx.one<Int>("select id from {Accounts.rows()} where token_hash = {hash} for update")
      else fail error.new(401, "That token has been revoked.")
  }

  Writer { account_id: caller.id.account_id, is_reviewer: caller.role >= Int(Role.reviewer) }
}

// Someone who is changing a contract. They hold its lock, so changes to one contract take
// turns, and what a handler has checked is still true when it commits.
pub check Editor { pub contract_id: Int, pub writer: Writer }

// Fails with 404 if there is no such contract.
pub fn lock_contract(edit tx: Tx, caller: Volunteer, contract_id: Int) -> Editor {
  writer = lock_account(edit tx, caller)
  _ = error.found(
    tx.one<Int>("select id from {Contracts.rows()} where id = {contract_id} for update")
  )
  Editor { contract_id, writer }
}

// What any kind of document has, for deciding who may change it.
pub data Stamp is Row { id: Int, entered_by: Int, version: Int }

// A document is corrected or deleted by whoever entered it, or by a reviewer. `stored` is none if
// there's no such document.
pub fn Editor.check_may_change(self, stored: Stamp?) {
  claim succeeds
    == (stored is some(stamp) and (stamp.entered_by == @writer.account_id or @writer.is_reviewer))

  if error.found(stored).entered_by != @writer.account_id and not @writer.is_reviewer {
    fail error.forbidden("Only a reviewer can change what someone else entered.")
  }
}

// A correction also has to name the version that it replaces.
pub fn Editor.check_may_correct(self, stored: Stamp?, named: Int) {
  claim succeeds
    == (stored is some(stamp)
      and (stamp.entered_by == @writer.account_id or @writer.is_reviewer)
      and stamp.version == named)

  @check_may_change(stored)
  versions.check_is_current(named, error.found(stored).version)
}

// An editor who may also write what a report is worked out from: the bid sheet's items, prices,
// payments and links' statuses. Get one from `range_guard.change_figures`, which then checks the
// result.
pub check Figures { pub editor: read Editor }

pub fn Editor.unchecked_figures(self) -> Figures { Figures { editor: self } }

// ## Tables

pub type Writable<T> = sql.Writable<T, sql.Everyone>

pub type Accounts {}
Accounts is tables.Shared { name = "account" }

pub fn accounts_for(_: Admin) -> sql.Rows<Accounts> { Accounts.rows().read_only() }

pub fn accounts_to_change(edit tx: Tx, admin: Admin) -> Writable<Accounts> {
  _ = lock_account(edit tx, http.caller_of_staff(admin))
  Accounts.rows()
}

pub type Contracts {}

Contracts is tables.Shared {
  name = "contract"
  fixed = ["entered_by"]
}

pub fn contracts() -> sql.Rows<Contracts> { Contracts.rows().read_only() }

pub fn Writer.own_contracts(self) -> Writable<Contracts> {
  Contracts.rows().restrict_to("entered_by = {@account_id}")
}

pub fn Editor.contract(self) -> Writable<Contracts> {
  Contracts.rows().restrict_to("id = {@contract_id}")
}

pub type Lines {}

Lines is tables.Shared {
  name = "line"
  fixed = ["change_order_id"]
}

pub fn lines(contract_id: Int) -> sql.Rows<Lines> {
  Lines.rows().where("contract_id = {contract_id}").read_only()
}

pub fn Figures.items(self) -> Writable<Lines> {
  Lines.rows().restrict_to("contract_id = {@editor.contract_id} and change_order_id is null")
}

// Nobody bid on these, and one that has a payment or an approved link can't be removed. So no
// change to them can take a contract out of range.
pub fn Editor.added_lines(self) -> Writable<Lines> {
  Lines.rows().restrict_to("contract_id = {@contract_id} and change_order_id is not null")
}

pub type Bids {}

Bids is tables.Shared {
  name = "bid"
  fixed = ["entered_by"]
}

pub fn bids(contract_id: Int) -> sql.Rows<Bids> {
  Bids.rows().where("contract_id = {contract_id}").read_only()
}

pub fn Editor.bids(self) -> Writable<Bids> {
  Bids.rows().restrict_to("contract_id = {@contract_id}")
}

pub type BidPrices {}
BidPrices is tables.Shared { name = "bid_price" }

pub fn bid_prices(contract_id: Int) -> sql.Rows<BidPrices> {
  BidPrices.rows().where("contract_id = {contract_id}").read_only()
}

pub fn Figures.bid_prices(self) -> Writable<BidPrices> {
  BidPrices.rows().restrict_to("contract_id = {@editor.contract_id}")
}

pub type ChangeOrders {}

ChangeOrders is tables.Shared {
  name = "change_order"
  fixed = ["entered_by"]
}

pub fn change_orders(contract_id: Int) -> sql.Rows<ChangeOrders> {
  ChangeOrders.rows().where("contract_id = {contract_id}").read_only()
}

pub fn Editor.change_orders(self) -> Writable<ChangeOrders> {
  ChangeOrders.rows().restrict_to("contract_id = {@contract_id}")
}

pub type LineChanges {}
LineChanges is tables.Shared { name = "line_change" }

pub fn line_changes(contract_id: Int) -> sql.Rows<LineChanges> {
  LineChanges.rows().where("contract_id = {contract_id}").read_only()
}

pub fn Editor.line_changes(self) -> Writable<LineChanges> {
  LineChanges.rows().restrict_to("contract_id = {@contract_id}")
}

pub type Payments {}

Payments is tables.Shared {
  name = "payment"
  fixed = ["entered_by"]
}

pub fn payments(contract_id: Int) -> sql.Rows<Payments> {
  Payments.rows().where("contract_id = {contract_id}").read_only()
}

pub fn Figures.payments(self) -> Writable<Payments> {
  Payments.rows().restrict_to("contract_id = {@editor.contract_id}")
}

pub type PaymentLines {}
PaymentLines is tables.Shared { name = "payment_line" }

pub fn payment_lines(contract_id: Int) -> sql.Rows<PaymentLines> {
  PaymentLines.rows().where("contract_id = {contract_id}").read_only()
}

pub fn Figures.payment_lines(self) -> Writable<PaymentLines> {
  PaymentLines.rows().restrict_to("contract_id = {@editor.contract_id}")
}

pub type Links {}

Links is tables.Shared {
  name = "link"
  fixed = ["line", "item", "proposed_by"]
}

pub fn links(contract_id: Int) -> sql.Rows<Links> {
  Links.rows().where("contract_id = {contract_id}").read_only()
}

pub fn Editor.pending_links(self) -> Writable<Links> {
  Links.rows().restrict_to("contract_id = {@contract_id} and status = 'pending'")
}

// A write to these can't change a link's status, so it can't change a report.
pub fn Editor.own_pending_links(self) -> Writable<Links> {
  Links.rows().restrict_to(
    "contract_id = {@contract_id} and proposed_by = {@writer.account_id} and status = 'pending'"
  )
}

pub fn Figures.links(self) -> Writable<Links> {
  Links.rows().restrict_to("contract_id = {@editor.contract_id}")
}

// Proposals are the group's working notes. Readers see a link once it's approved, in the report.
pub fn all_links(_: Volunteer) -> sql.Rows<Links> { Links.rows().read_only() }
