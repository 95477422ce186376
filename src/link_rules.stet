// Every rule about links that Postgres enforces today. database.stet runs each as a migration, so
// never edit one. To change a rule, drop it there, and add its successor here under a new name.
//
// The table also has these constraints, from the steps "create_link" and "add_link_approved_by":
// - `has_reviewer`: a link has a reviewer just if it isn't pending.
// - `approved_by_another`: an approved link's reviewer isn't its proposer.
// - `has_approver`: an approved link's approver is its reviewer, and a pending or rejected one has
//   none.
// - `counted_once`: a line has at most one approved link.
import server/db_rules

// ## Rules that a request can run into

// Removing a line removes its links, so this is what keeps the line.
pub const linked_line_stays = db_rules.on_delete(
  "linked_line_stays",
  "link",
  "old.status in ('rejected', 'revoked')",
  message: "A line can't be removed while it has a pending or approved link.",
)

// Otherwise a correction could put other work under a link that a reviewer has already read.
pub const linked_line_keeps_its_meaning = db_rules.on_update(
  "linked_line_keeps_its_meaning",
  "line",
  """
    (new.description = old.description and new.unit = old.unit) or not exists (
      select 1 from link
      where link.contract_id = new.contract_id and new.code in (link.line, link.item)
        and link.status in ('pending', 'approved'))
    """,
  message: "A line's description and unit can't change while it has a pending or approved link.",
)

// ## Rules that the routes already keep
// These are here for a route that doesn't.

// A new link is pending, and leads from an added line to a bid item.
pub const link_starts_as_a_proposal = db_rules.on_insert(
  "link_starts_as_a_proposal",
  "link",
  """
    new.status = 'pending'
      and exists (select 1 from line where line.contract_id = new.contract_id
        and line.code = new.line and line.change_order_id is not null)
      and exists (select 1 from line where line.contract_id = new.contract_id
        and line.code = new.item and line.change_order_id is null)
    """,
)

pub const link_keeps_its_lines_and_proposer = db_rules.on_update(
  "link_keeps_its_lines_and_proposer",
  "link",
  """
    (new.contract_id, new.line, new.item, new.proposed_by)
      = (old.contract_id, old.line, old.item, old.proposed_by)
    """,
)

// Only a reviewer changes a link's status, in one of three ways. A rejected or revoked link never
// changes.
pub const link_is_corrected_or_reviewed = db_rules.on_update(
  "link_is_corrected_or_reviewed",
  "link",
  """
    (new.status = old.status and old.status in ('pending', 'approved'))
      or ((old.status, new.status)
          in (('pending', 'approved'), ('pending', 'rejected'), ('approved', 'revoked'))
        and exists (select 1 from account
          where account.id = new.reviewed_by and account.role in ('reviewer', 'admin')))
    """,
)

pub const link_keeps_its_approver = db_rules.on_update(
  "link_keeps_its_approver",
  "link",
  "old.status = 'pending' or new.approved_by is not distinct from old.approved_by",
)

// So a version stands for one factor and reason, and a review changes none of the three.
pub const only_a_pending_link_is_corrected = db_rules.on_update(
  "only_a_pending_link_is_corrected",
  "link",
  """
    (new.factor, new.reason, new.version) = (old.factor, old.reason, old.version)
      or (new.status = 'pending' and new.version = old.version + 1)
    """,
)

// This came first, and was never dropped. It refuses nothing that the rule above allows.
pub const reviewed_link_keeps_its_factor = db_rules.on_update(
  "reviewed_link_keeps_its_factor",
  "link",
  "new.status = 'pending' or new.factor = old.factor",
)
