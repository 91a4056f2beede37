// The tables, and the rules that the database itself keeps.
import server/db
import server/db_group
import server/db_rules
import server/idempotency_sql
import server/jobs_sql
import server/members_sql
import server/session_sql
import ./store

pub type Migrations {}

// Conditions on a row that's part of a report. Steps that have run use them, so never edit them.
const new_is_unsigned: Literal =
  "not exists (select 1 from weighing where id = new.weighing_id and status = 'signed')"

const old_is_unsigned: Literal =
  "not exists (select 1 from weighing where id = old.weighing_id and status = 'signed')"

const stays_in_unsigned: Literal = """
  not exists (select 1 from weighing where id = old.weighing_id and status = 'signed')
  and new.weighing_id = old.weighing_id
  """

// At startup the server runs any of these that it hasn't run before. To change a table, add a step
// at the end, and never edit one that has run.
pub Migrations is db.Schema {
  plain = store.plain_tables
  steps = [
    // Another app has another id, so neither starts on the other's database.
    db.app_id("3d971b60b7f80cb5"),
    idempotency_sql.create_table,
    members_sql.create_table,
    session_sql.create_table,
    jobs_sql.create_calls_table,  // Invitations need these two.
    members_sql.create_reset_table,
    db_group.create_table,
    db.step(
      "create_weighing",
      """
        create table weighing (
          id bigserial primary key,
          mechanic_id text not null references st_member,
          mechanic text not null,
          opened_at timestamptz not null,
          revision bigint not null,
          aircraft text not null,
          tolerance_lb numeric(8, 1) not null check (tolerance_lb >= 0),
          pitch_deg numeric(4, 2),
          unique (mechanic_id, id))
        """,
    ),
    db.step(
      "create_reaction",
      """
        create table reaction (
          mechanic_id text not null,
          weighing_id bigint not null,
          scale text not null check (scale in ('nose', 'left_main', 'right_main')),
          measured jsonb not null,
          primary key (mechanic_id, weighing_id, scale),
          foreign key (mechanic_id, weighing_id) references weighing (mechanic_id, id))
        """,
    ),
    db.step(
      "create_fluid",
      """
        create table fluid (
          mechanic_id text not null,
          weighing_id bigint not null,
          name text not null,
          state text not null check (state in ('drained', 'aboard')),
          counts_in_empty_weight boolean not null,
          weight_lb numeric(8, 1) not null check (weight_lb >= 0),
          arm_in numeric(7, 2) not null,
          primary key (mechanic_id, weighing_id, name),
          foreign key (mechanic_id, weighing_id) references weighing (mechanic_id, id))
        """,
    ),
    db.step(
      "add_weighing_figures",
      """
        alter table weighing
          add column status text not null default 'draft',
          add column figures jsonb,
          add constraint figures_unless_draft check ((status = 'draft') = (figures is null))
        """,
    ),
    db.step(
      "add_weighing_signature",
      """
        alter table weighing
          add column signature jsonb,
          add constraint signature_if_signed check ((status = 'signed') = (signature is not null));
        create index weighing_by_status on weighing (status, id)
        """,
    ),

    // The database keeps a signed report as it is too, whatever program asks.
    db_rules.on_update("signed_weighing_not_updated", "weighing", "old.status <> 'signed'"),
    db_rules.on_delete("signed_weighing_not_deleted", "weighing", "old.status <> 'signed'"),
    db_rules.on_insert("signed_reaction_not_added", "reaction", new_is_unsigned),
    db_rules.on_update("signed_reaction_not_updated", "reaction", stays_in_unsigned),
    db_rules.on_delete("signed_reaction_not_deleted", "reaction", old_is_unsigned),
    db_rules.on_insert("signed_fluid_not_added", "fluid", new_is_unsigned),
    db_rules.on_update("signed_fluid_not_updated", "fluid", stays_in_unsigned),
    db_rules.on_delete("signed_fluid_not_deleted", "fluid", old_is_unsigned),

    // As it starts, the server fills in these two tables for earlier reports. An older build
    // wouldn't keep them up.
    db.step(
      "create_aircraft_name",
      """
        create table aircraft_name (name text primary key, aircraft_key text not null);
        create index aircraft_name_by_key on aircraft_name (aircraft_key)
        """,
    ).block_rollback(),
    db.step(
      "index_weighing_by_aircraft",
      "create index concurrently if not exists weighing_by_aircraft on weighing (aircraft)",
    ),
    db.step(
      "create_current_report",
      "create table current_report (aircraft_key text primary key, weighing_id bigint not null unique)",
    ).block_rollback(),

    // This stops an older build that's still serving from signing a report that wouldn't be
    // current.
    db_rules.on_update(
      "signed_weighing_is_current",
      "weighing",
      "new.status <> 'signed' or exists (select 1 from current_report where weighing_id = new.id)",
    ),
    db.step(
      "add_weighing_base",
      """
        alter table weighing
          add column base jsonb,
          alter column tolerance_lb drop not null,
          add constraint tolerance_or_base check ((tolerance_lb is null) = (base is not null))
        """,
    ),
    db.step(
      "add_weighing_equipment",
      "alter table weighing add column equipment jsonb not null default '\{}'",
    ),
    db.step(
      "add_weighing_totals",
      """
        alter table weighing
          add column totals jsonb,
          drop constraint figures_unless_draft,
          add constraint figures_unless_draft check (
            (figures is not null) = (status <> 'draft' and base is null)
            and (totals is not null) = (status <> 'draft' and base is not null))
        """,
    ),
  ]
}
