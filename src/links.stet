// The routes for links. A link says that a line from a change order is a bid item under another
// name, or one of the parts that it was divided into. It only counts once a reviewer approves it.
import error
import json { Json }
import sql { Row }
import server/db { Page, Tx }
import server/http { Created }
import server/owned
import server/row
import server/verbs { Verbs }
import ./access { Editor, Login, Reviewer, Volunteer }
import ./amounts { Factor }
import ./lines
import ./range_guard
import ./replies { Added }
import ./texts { Code, Description }
import ./versions
import ./work { LinkStatus }

const max_pending = lines.max_per_contract

pub fn add_routes(edit router: http.Router<Login>) {
  router.read("GET /links", list_links)
  router.change("POST /contracts/:contract_id/links", propose)
  router.change("PUT /contracts/:contract_id/links/:id", correct)
  router.change("POST /contracts/:contract_id/links/:id/review", review)
}

data Link is Json, Row {
  id: Int,
  version: Int,
  contract_id: Int,
  line: Text,
  item: Text,
  factor: Factor,
  reason: Text,
  status: LinkStatus,
  proposed_by: Int,
  reviewed_by: Int?,
  approved_by: Int?,
}

data Filter is http.Query { contract_id: Int? = none, status: LinkStatus? = none }

fn list_links(caller: Volunteer, filter: Filter, paging: owned.Wanted<100>) -> Page<Link> {
  var rows = access.all_links(caller)
  if filter.contract_id is some(id) { rows = rows.where("contract_id = {id}") }
  if filter.status is some(status) { rows = rows.where("status = {status}") }
  db.page<Link>(rows, "id", paging.page())
}

data Proposal is Json { line: Code, item: Code, factor: Factor = 1, reason: Description }

fn propose(caller: Volunteer, edit tx: Tx, contract_id: Int, new: Proposal) -> Created<Added> {
  editor = access.lock_contract(edit tx, caller, contract_id)
  line = tx.one<Text>(
    "select code from {access.lines(contract_id)} where code = {new.line} and change_order_id is not null"
  )
  item = tx.one<Text>(
    "select code from {access.lines(contract_id)} where code = {new.item} and change_order_id is null"
  )
  _ = error.check_field("line", line, "isn't a line that a change order added")
  _ = error.check_field("item", item, "isn't an item of the bid sheet")

  pending = row.required(tx.one<Int>("select count(*) from {editor.pending_links()}"))
  if pending >= max_pending {
    fail error.conflict("A contract can have at most {max_pending} links waiting for review.")
  }

  Created(row.required(tx.execute_one<Added>("""
    insert into {editor.pending_links()} (contract_id, line, item, factor, reason, status, proposed_by)
    values ({contract_id}, {new.line}, {new.item}, {new.factor}, {new.reason}, 'pending',
      {editor.writer.account_id})
    returning id
    """)))
}

data Correction is Json { factor: Factor, reason: Description }

fn correct(caller: Volunteer, edit tx: Tx, contract_id: Int, id: Int, sent: Correction) {
  claim before Tx.execute(_, _) { check_may_correct_link(_, _) returned _ }

  editor = access.lock_contract(edit tx, caller, contract_id)
  check_may_correct_link(editor, error.found(tx.find<Link>(access.links(contract_id), id)))
  tx.execute("""
    update {editor.own_pending_links()}
    set factor = {sent.factor}, reason = {sent.reason}, version = version + 1 where id = {id}
    """)
}

fn check_may_correct_link(editor: Editor, link: Link) {
  claim succeeds == (link.proposed_by == editor.writer.account_id and link.status == :pending)

  if link.proposed_by != editor.writer.account_id {
    fail error.forbidden("Only the account that proposed a link can correct it.")
  }

  if link.status != :pending { fail error.conflict("That link is {link.status}.") }
}

table Decision | before: LinkStatus | after: LinkStatus {
  approve      | :pending           | :approved
  reject       | :pending           | :rejected
  revoke       | :approved          | :revoked
}

data Review is Json { decision: Decision, version: Int? }

fn review(reviewer: Reviewer, edit tx: Tx, contract_id: Int, id: Int, sent: Review) {
  claim before Tx.execute(_, _) { check_may_review_link(_, _, sent) returned _ }

  editor = access.lock_contract(edit tx, reviewer.caller, contract_id)
  link = error.found(tx.find<Link>(access.links(contract_id), id))
  check_may_review_link(editor, link, sent)
  if sent.decision == :approve { check_has_no_rival(edit tx, link) }

  reviewed_by = editor.writer.account_id
  approved_by = if sent.decision == :approve { some(reviewed_by) } else { link.approved_by }
  range_guard.change_figures(edit tx, editor, (edit guarded_tx, figures) => {
    guarded_tx.execute("""
      update {figures.links()}
      set status = {sent.decision.after}, reviewed_by = {reviewed_by}, approved_by = {approved_by}
      where id = {id}
      """)
  })
}

fn check_may_review_link(editor: Editor, link: Link, sent: Review) {
  claim succeeds == match sent.decision {
    :approve => link.status == :pending
      and link.proposed_by != editor.writer.account_id
      and sent.version == link.version
    :reject => link.status == :pending and (sent.version is none or sent.version == link.version)
    :revoke => link.status == :approved and (sent.version is none or sent.version == link.version)
  }

  is_approval = sent.decision == :approve
  if is_approval {
    _ = error.check_field("version", sent.version, "is needed to approve a link")
  }

  if link.status != sent.decision.before { fail error.conflict("That link is {link.status}.") }
  if is_approval and link.proposed_by == editor.writer.account_id {
    fail error.forbidden("Another reviewer has to approve a link that you proposed.")
  }

  if sent.version is some(named) { versions.check_is_current(named, link.version) }
}

fn check_has_no_rival(edit tx: Tx, link: Link) {
  links = access.links(link.contract_id)
  rival = tx.one<Int>("select id from {links} where line = {link.line} and status = 'approved'")
  if rival is some(id) {
    fail error.conflict("Link {id} is already approved for that line.")
  }
}
