// The tables, and the history of changes to them. Some of the rules here were later dropped, so
// read link_rules.stet for the ones about links that stand today.
import server/db { Step }
import server/db_rules
import server/idempotency_sql
import ./link_rules

pub type Migrations {}

// At startup the server runs any of these that it hasn't run before. To change a table, add a step
// at the end, and never edit one that has run.
pub Migrations is db.Schema {
  steps = first_tables + unstored_admin_token + link_approvers + link_corrections + record_versions
}

pub const first_tables: List<Step> = [
  // Another app has another id, so neither starts on the other's database. Only change it if you
  // copy this project to begin a new app.
  db.app_id("efff348023f60b34"),
  idempotency_sql.create_table,
  db.step(
    "create_account",
    """
      create table account (
        id bigserial primary key,
        name text not null,
        role text not null,
        token_hash bytea unique);
      insert into account (name, role) values ('admin', 'admin')
      """,
  ),
  db.step(
    "create_contract",
    """
      create table contract (
        id bigserial primary key,
        agency text not null,
        number text not null,
        title text not null,
        entered_by bigint not null references account);
      create unique index contract_entered_once on contract (lower(agency), lower(number))
      """,
  ),
  // A line with no change order is an item of the bid sheet.
  db.step(
    "create_line",
    """
      create table line (
        contract_id bigint not null references contract on delete cascade,
        code text not null,
        change_order_id bigint,
        position integer not null,
        description text not null,
        unit text not null,
        quantity numeric(14, 4) not null,
        unit_price numeric(16, 5),
        primary key (contract_id, code),
        check ((change_order_id is null) = (unit_price is null)))
      """,
  ),
  db.step(
    "create_bid",
    """
      create table bid (
        id bigserial primary key,
        contract_id bigint not null references contract,
        bidder text not null,
        is_winner boolean not null,
        entered_by bigint not null references account);
      create unique index bid_entered_once on bid (contract_id, lower(bidder));
      create unique index one_winner on bid (contract_id) where is_winner;
      create table bid_price (
        bid_id bigint not null references bid on delete cascade,
        contract_id bigint not null,
        code text not null,
        unit_price numeric(16, 5) not null,
        primary key (bid_id, code),
        foreign key (contract_id, code) references line);
      create index bid_price_by_line on bid_price (contract_id, code)
      """,
  ),
  db.step(
    "create_change_order",
    """
      create table change_order (
        id bigserial primary key,
        contract_id bigint not null references contract,
        number integer not null,
        date date not null,
        reason text not null,
        entered_by bigint not null references account,
        constraint change_order_entered_once unique (contract_id, number));
      alter table line add foreign key (change_order_id) references change_order;
      create index line_by_change_order on line (change_order_id);
      create table line_change (
        change_order_id bigint not null references change_order,
        contract_id bigint not null,
        code text not null,
        quantity_change numeric(14, 4) not null,
        unit_price numeric(16, 5),
        primary key (change_order_id, code),
        foreign key (contract_id, code) references line);
      create index line_change_by_line on line_change (contract_id, code)
      """,
  ),
  db.step(
    "create_payment",
    """
      create table payment (
        id bigserial primary key,
        contract_id bigint not null references contract,
        number integer not null,
        date date not null,
        is_final boolean not null,
        entered_by bigint not null references account,
        constraint payment_entered_once unique (contract_id, number));
      create table payment_line (
        payment_id bigint not null references payment on delete cascade,
        contract_id bigint not null,
        code text not null,
        quantity numeric(14, 4) not null,
        amount numeric(13, 2) not null,
        primary key (payment_id, code),
        foreign key (contract_id, code) references line);
      create index payment_line_by_line on payment_line (contract_id, code)
      """,
  ),
  db_rules.always(
    "final_payment_is_last",
    "contract",
    """
      (select coalesce(min(number) filter (where is_final) = max(number), true)
        from payment where contract_id = contract.id)
      """,
    message: "No payment can come after the final one.",
  ),
  db.step(
    "create_link",
    """
      create table link (
        id bigserial primary key,
        contract_id bigint not null,
        line text not null,
        item text not null,
        factor numeric(13, 6) not null,
        reason text not null,
        status text not null,
        proposed_by bigint not null references account,
        reviewed_by bigint references account,
        foreign key (contract_id, line) references line on delete cascade,
        foreign key (contract_id, item) references line on delete cascade,
        constraint has_reviewer check ((status = 'pending') = (reviewed_by is null)),
        constraint approved_by_another check (status <> 'approved' or reviewed_by <> proposed_by));
      create unique index counted_once on link (contract_id, line) where status = 'approved';
      create index link_by_line on link (contract_id, line);
      create index link_by_item on link (contract_id, item);
      create index link_by_status on link (status, id)
      """,
  ),
  link_rules.linked_line_stays,
  link_rules.linked_line_keeps_its_meaning,
  link_rules.link_starts_as_a_proposal,
  // This rule is dropped in `link_approvers`.
  db_rules.on_update("link_changes_only_by_review", "link", former_review_rule),
]

// So that changing ADMIN_TOKEN ends every way into its account.
pub const unstored_admin_token: List<Step> = [
  db.step(
    "admin_has_no_stored_token",
    """
      update account set token_hash = null where id = 1;
      alter table account add constraint admin_has_no_stored_token
        check (id <> 1 or token_hash is null)
      """,
  ),
]

const link_approvers: List<Step> = [
  // Filling the new column isn't a review, so that rule is dropped, and added again after it.
  db_rules.drop("link_changes_only_by_review"),
  // A link that was revoked before this step has no approver, since nobody knows who it was.
  db.step(
    "add_link_approved_by",
    """
      alter table link add column approved_by bigint references account;
      update link set approved_by = reviewed_by where status = 'approved';
      alter table link add constraint has_approver check (case status
        when 'approved' then approved_by is not distinct from reviewed_by
        when 'revoked' then true
        else approved_by is null end)
      """,
  ),
  // This rule is dropped in `link_corrections`.
  db_rules.on_update("link_is_only_changed_by_review", "link", former_review_rule),
  link_rules.link_keeps_its_approver,
]

const link_corrections: List<Step> = [
  link_rules.link_keeps_its_lines_and_proposer,
  link_rules.reviewed_link_keeps_its_factor,
  db_rules.drop("link_is_only_changed_by_review"),
  link_rules.link_is_corrected_or_reviewed,
]

const record_versions: List<Step> = [
  db.step("add_link_version", "alter table link add column version bigint not null default 1"),
  link_rules.only_a_pending_link_is_corrected,
  db.step(
    "add_contract_version",
    "alter table contract add column version bigint not null default 1",
  ),
  db.step("add_bid_version", "alter table bid add column version bigint not null default 1"),
  db.step(
    "add_change_order_version",
    "alter table change_order add column version bigint not null default 1",
  ),
  db.step(
    "add_payment_version",
    "alter table payment add column version bigint not null default 1",
  ),
  // A correction saves the version that it named plus 1, so these refuse one that named another.
  db_rules.on_update("contract_version_is_next", "contract", "new.version = old.version + 1"),
  db_rules.on_update("bid_version_is_next", "bid", "new.version = old.version + 1"),
  db_rules.on_update(
    "change_order_version_is_next",
    "change_order",
    "new.version = old.version + 1",
  ),
  db_rules.on_update("payment_version_is_next", "payment", "new.version = old.version + 1"),
]

// This is only history, and `link_rules.link_is_corrected_or_reviewed` has taken its place. It was
// added and dropped twice, under two names.
//
// A first start logs the harmless errors 0A000 and 26000 when it's added the second time. The same
// statement tries the rule both times, and Postgres refuses to reuse it once the table has gained a
// column. The step then succeeds on a retry. Avoiding that would mean editing a step that has run.
const former_review_rule: Literal = """
  (old.status, new.status)
      in (('pending', 'approved'), ('pending', 'rejected'), ('approved', 'revoked'))
    and exists (select 1 from account
      where account.id = new.reviewed_by and account.role in ('reviewer', 'admin'))
  """
