// The tables.
import server/db
import server/db_rules
import server/idempotency_sql
import server/owned

// Conditions on the round of a row that's written. They're part of the migrations that use them, so
// never edit one.
const new_is_open: Literal = """
  exists (select 1 from round r
    where r.audit_id = new.audit_id and r.number = new.round and r.closed_at is null)
  """

const old_is_open: Literal = """
  exists (select 1 from round r
    where r.audit_id = old.audit_id and r.number = old.round and r.closed_at is null)
  """

const both_are_open: Literal = """
  new.audit_id = old.audit_id and new.round = old.round and exists (select 1 from round r
    where r.audit_id = old.audit_id and r.number = old.round and r.closed_at is null)
  """

pub type Migrations {}

// At startup the server runs any of these that it hasn't run before. To change a table, add a step
// at the end, and never edit one that has run.
pub Migrations is db.Schema {
  steps = [
    db.app_id("8ef15c6b30c3d192"),
    idempotency_sql.create_table,
    db.step(
      "create_account",
      """
        create table account (
          name text primary key,
          role text not null check (role in ('client', 'consultant', 'admin')),
          token_hash bytea unique);
        insert into account (name, role) values ('admin', 'admin')
        """,
    ),
    owned.create_memberships_table,
    db.step(
      "create_audit",
      """
        create table audit (
          id text primary key,
          title text not null,
          created_at timestamptz not null default now())
        """,
    ),
    db_rules.always(
      "audit_has_lead",
      "audit",
      "exists (select 1 from st_seat where tenant = audit.id and role = 'lead')",
      message: "An audit needs at least one lead.",
    ),
    db.step(
      "create_round",
      """
        create table round (
          audit_id text not null references audit,
          number bigint not null check (number >= 1),
          started_at timestamptz not null default now(),
          closed_at timestamptz,
          primary key (audit_id, number));
        create unique index one_open_round on round (audit_id) where closed_at is null
        """,
    ),
    db.step(
      "create_checklist_and_parts",
      """
        create table criterion (
          audit_id text not null,
          round bigint not null,
          key text not null,
          title text not null,
          position bigserial,
          primary key (audit_id, round, key),
          foreign key (audit_id, round) references round);
        create table part (
          audit_id text not null,
          round bigint not null,
          kind text not null check (kind in ('page', 'component')),
          key text not null,
          title text not null,
          url text,
          position bigserial,
          primary key (audit_id, round, kind, key),
          foreign key (audit_id, round) references round);
        create table placement (
          audit_id text not null,
          round bigint not null,
          page text not null,
          component text not null,
          page_kind text not null generated always as ('page') stored,
          component_kind text not null generated always as ('component') stored,
          primary key (audit_id, round, page, component),
          foreign key (audit_id, round, page_kind, page) references part on delete cascade,
          foreign key (audit_id, round, component_kind, component) references part)
        """,
    ),
    db.step(
      "create_journey",
      """
        create table journey (
          audit_id text not null,
          round bigint not null,
          key text not null,
          title text not null,
          position bigserial,
          primary key (audit_id, round, key),
          foreign key (audit_id, round) references round);
        create table step (
          audit_id text not null,
          round bigint not null,
          journey text not null,
          position bigint not null,
          page text not null,
          page_kind text not null generated always as ('page') stored,
          primary key (audit_id, round, journey, position),
          foreign key (audit_id, round, journey) references journey on delete cascade,
          foreign key (audit_id, round, page_kind, page) references part)
        """,
    ),
    db.step(
      "create_finding",
      """
        create table finding (
          audit_id text not null,
          round bigint not null,
          kind text not null,
          part text not null,
          criterion text not null,
          outcome text not null check (outcome in ('passed', 'failed', 'not_applicable')),
          note text not null,
          recorded_by text not null,
          recorded_at timestamptz not null default now(),
          primary key (audit_id, round, kind, part, criterion),
          foreign key (audit_id, round, kind, part) references part,
          foreign key (audit_id, round, criterion) references criterion);
        create index finding_by_criterion on finding (audit_id, round, criterion)
        """,
    ),

    // A closed round never changes. A new table of a round's rows needs these three rules too.
    db_rules.on_update("closed_round_is_final", "round", "old.closed_at is null"),
    db_rules.on_delete("closed_round_is_kept", "round", "old.closed_at is null"),
    db_rules.on_insert("criterion_added_while_open", "criterion", new_is_open),
    db_rules.on_update("criterion_edited_while_open", "criterion", both_are_open),
    db_rules.on_delete("criterion_deleted_while_open", "criterion", old_is_open),
    db_rules.on_insert("part_added_while_open", "part", new_is_open),
    db_rules.on_update("part_edited_while_open", "part", both_are_open),
    db_rules.on_delete("part_deleted_while_open", "part", old_is_open),
    db_rules.on_insert("placement_added_while_open", "placement", new_is_open),
    db_rules.on_update("placement_edited_while_open", "placement", both_are_open),
    db_rules.on_delete("placement_deleted_while_open", "placement", old_is_open),
    db_rules.on_insert("journey_added_while_open", "journey", new_is_open),
    db_rules.on_update("journey_edited_while_open", "journey", both_are_open),
    db_rules.on_delete("journey_deleted_while_open", "journey", old_is_open),
    db_rules.on_insert("step_added_while_open", "step", new_is_open),
    db_rules.on_update("step_edited_while_open", "step", both_are_open),
    db_rules.on_delete("step_deleted_while_open", "step", old_is_open),
    db_rules.on_insert("finding_added_while_open", "finding", new_is_open),
    db_rules.on_update("finding_edited_while_open", "finding", both_are_open),
    db_rules.on_delete("finding_deleted_while_open", "finding", old_is_open),

    // `tested_in` is null unless the finding was carried. An older build would take a carried
    // finding for one that was made in its round, so it mustn't start. No old row needs checking.
    db.step(
      "add_finding_tested_in",
      """
        alter table finding add column tested_in bigint,
          add constraint carried_is_earlier_and_clear
            check (tested_in is null or (tested_in < round and outcome <> 'failed')) not valid
        """,
    ).block_rollback(),

    // The checks whose failure was replaced or withdrawn in that round. A row outlasts its part and
    // its criterion, which may be entered again. An older build would carry onto these checks.
    db.step(
      "create_past_failure",
      """
        create table past_failure (
          audit_id text not null,
          round bigint not null,
          kind text not null,
          part text not null,
          criterion text not null,
          primary key (audit_id, round, kind, part, criterion),
          foreign key (audit_id, round) references round)
        """,
    ).block_rollback(),
    db_rules.on_insert("past_failure_added_while_open", "past_failure", new_is_open),
    db_rules.on_update("past_failure_edited_while_open", "past_failure", both_are_open),
    db_rules.on_delete("past_failure_deleted_while_open", "past_failure", old_is_open),

    // entry_order.stet says what these are for.
    db.step(
      "create_vacancy",
      """
        create table vacancy (
          audit_id text not null,
          round bigint not null,
          list text not null check (list in ('criterion', 'part')),
          position bigint not null,
          primary key (audit_id, round, list, position),
          foreign key (audit_id, round) references round)
        """,
    ),
    db_rules.on_insert("vacancy_added_while_open", "vacancy", new_is_open),
    db_rules.on_update("vacancy_edited_while_open", "vacancy", both_are_open),
    db_rules.on_delete("vacancy_deleted_while_open", "vacancy", old_is_open),
  ]
}
