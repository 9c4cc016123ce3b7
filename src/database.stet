// The tables.
import server/db
import server/db_group
import server/idempotency_sql
import server/jobs_sql
import server/members_sql
import server/session_sql

pub type Migrations {}

// At startup the server runs any of these that it hasn't run before. To change a table, add a step
// at the end, and never edit one that has run.
pub Migrations is db.Schema {
  steps = [
    // Another app has another id, so neither starts on the other's database.
    db.app_id("bcea9f276a0e1448"),
    idempotency_sql.create_table,
    members_sql.create_table,
    session_sql.create_table,
    members_sql.create_reset_table,
    jobs_sql.create_calls_table,
    db.step(
      "create_transformer",
      """
        create table transformer (
          id bigserial primary key,
          name text not null unique,
          hot_spot_limit_c numeric(4, 1) not null,
          yearly_aging_budget_hours numeric(9, 3) not null,
          normal_load_percent integer not null,
          top_oil_rise_c numeric(4, 1) not null,
          hot_spot_rise_c numeric(4, 1) not null,
          loss_ratio numeric(4, 2) not null,
          oil_time_constant_minutes integer not null,
          winding_time_constant_minutes integer not null)
        """,
    ),
    db_group.create_table,
    db.step(
      "create_permit",
      """
        create table permit (
          id bigserial primary key,
          transformer_id bigint not null references transformer,
          requested_by text not null references st_member,
          requested_at timestamptz not null,
          start_minute bigint not null,
          ambient_c numeric(3, 1) not null,
          profile jsonb not null,
          status text not null check (status in ('pending', 'approved', 'refused')));
        create index permit_by_transformer on permit (transformer_id, id);
        create index permit_by_status on permit (status, id)
        """,
    ),
    db.step(
      "add_decisions",
      """
        alter table permit
          add column decided_by text references st_member,
          add column decided_at timestamptz,
          add column reason text,
          add column failed_step jsonb,
          add constraint decision_is_signed check ((status = 'pending') = (decided_by is null)),
          add constraint no_self_approval check (status <> 'approved' or decided_by <> requested_by);
        create table yearly_aging (
          transformer_id bigint not null references transformer,
          year bigint not null,
          ms bigint not null,
          primary key (transformer_id, year))
        """,
    ),
    db.step(
      "create_yearly_budget",
      """
        create table yearly_budget (
          transformer_id bigint not null references transformer,
          year bigint not null,
          hours numeric(9, 3) not null,
          primary key (transformer_id, year))
        """,
    ),
    // An older build would apply the latest figures to the past.
    db.step(
      "create_revision",
      """
        create table revision (
          transformer_id bigint not null references transformer,
          until_minute bigint not null,
          hot_spot_limit_c numeric(4, 1) not null,
          yearly_aging_budget_hours numeric(9, 3) not null,
          normal_load_percent integer not null,
          top_oil_rise_c numeric(4, 1) not null,
          hot_spot_rise_c numeric(4, 1) not null,
          loss_ratio numeric(4, 2) not null,
          oil_time_constant_minutes integer not null,
          winding_time_constant_minutes integer not null,
          primary key (transformer_id, until_minute))
        """,
    ).block_rollback(),
    // An older build would leave out the minutes that a withdrawn permit kept.
    db.step(
      "add_withdrawals",
      """
        alter table permit
          add column withdrawn_by text references st_member,
          add column withdrawn_at timestamptz,
          add column withdrawal_reason text,
          add column counted_minutes integer,
          drop constraint permit_status_check,
          add constraint permit_status_check
            check (status in ('pending', 'approved', 'refused', 'withdrawn')),
          drop constraint decision_is_signed,
          add constraint decision_is_signed check (
            (status = 'pending') = (decided_by is null) or (status = 'withdrawn' and counted_minutes = 0)),
          drop constraint no_self_approval,
          add constraint no_self_approval
            check (status not in ('approved', 'withdrawn') or decided_by <> requested_by),
          add constraint withdrawal_is_signed check (
            (status = 'withdrawn') = (withdrawn_by is not null)
              and (status = 'withdrawn') = (counted_minutes is not null))
        """,
    ).block_rollback(),
    // An older build would approve a replacement and leave the old permit standing.
    db.step(
      "add_replacements",
      """
        alter table permit
          add column replaces bigint references permit,
          add column replaced_by bigint references permit;
        create unique index replaced_only_once on permit (replaces)
          where replaces is not null and decided_by is not null and status <> 'refused'
        """,
    ).block_rollback(),
    // An older build would take a permit that's been handed over for its first requester's.
    db.step(
      "add_handovers",
      """
        alter table permit
          add column handed_to text references st_member,
          add constraint no_approval_by_holder
            check (status not in ('approved', 'withdrawn') or decided_by <> handed_to)
        """,
    ).block_rollback(),
  ]
}
