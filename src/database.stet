// The tables.
import server/db
import server/db_rules
import server/idempotency_sql
import server/owned

pub type Migrations {}

// At startup the server runs any of these that it hasn't run before. To change a table, add a step
// at the end, and never edit one that has run.
pub Migrations is db.Schema {
  steps = [
    db.app_id("8ef15c6b30c3d192"),
    idempotency_sql.create_table,
    db.step(
      "create_account",
      """
        create table account (
          name text primary key,
          role text not null check (role in ('client', 'consultant', 'admin')),
          token_hash bytea unique);
        insert into account (name, role) values ('admin', 'admin')
        """,
    ),
    owned.create_memberships_table,
    db.step(
      "create_audit",
      """
        create table audit (
          id text primary key,
          title text not null,
          created_at timestamptz not null default now())
        """,
    ),
    db_rules.always(
      "audit_has_lead",
      "audit",
      "exists (select 1 from st_seat where tenant = audit.id and role = 'lead')",
      message: "An audit needs at least one lead.",
    ),
    db.step(
      "create_round",
      """
        create table round (
          audit_id text not null references audit,
          number bigint not null check (number >= 1),
          started_at timestamptz not null default now(),
          closed_at timestamptz,
          primary key (audit_id, number));
        create unique index one_open_round on round (audit_id) where closed_at is null
        """,
    ),
    db.step(
      "create_checklist_and_parts",
      """
        create table criterion (
          audit_id text not null,
          round bigint not null,
          key text not null,
          title text not null,
          position bigserial,
          primary key (audit_id, round, key),
          foreign key (audit_id, round) references round);
        create table part (
          audit_id text not null,
          round bigint not null,
          kind text not null check (kind in ('page', 'component')),
          key text not null,
          title text not null,
          url text,
          position bigserial,
          primary key (audit_id, round, kind, key),
          foreign key (audit_id, round) references round);
        create table placement (
          audit_id text not null,
          round bigint not null,
          page text not null,
          component text not null,
          page_kind text not null generated always as ('page') stored,
          component_kind text not null generated always as ('component') stored,
          primary key (audit_id, round, page, component),
          foreign key (audit_id, round, page_kind, page) references part on delete cascade,
          foreign key (audit_id, round, component_kind, component) references part)
        """,
    ),
    db.step(
      "create_journey",
      """
        create table journey (
          audit_id text not null,
          round bigint not null,
          key text not null,
          title text not null,
          position bigserial,
          primary key (audit_id, round, key),
          foreign key (audit_id, round) references round);
        create table step (
          audit_id text not null,
          round bigint not null,
          journey text not null,
          position bigint not null,
          page text not null,
          page_kind text not null generated always as ('page') stored,
          primary key (audit_id, round, journey, position),
          foreign key (audit_id, round, journey) references journey on delete cascade,
          foreign key (audit_id, round, page_kind, page) references part)
        """,
    ),
    db.step(
      "create_finding",
      """
        create table finding (
          audit_id text not null,
          round bigint not null,
          kind text not null,
          part text not null,
          criterion text not null,
          outcome text not null check (outcome in ('passed', 'failed', 'not_applicable')),
          note text not null,
          recorded_by text not null,
          recorded_at timestamptz not null default now(),
          primary key (audit_id, round, kind, part, criterion),
          foreign key (audit_id, round, kind, part) references part,
          foreign key (audit_id, round, criterion) references criterion);
        create index finding_by_criterion on finding (audit_id, round, criterion)
        """,
    ),
  ]
}
