// The tables.
import server/db
import server/idempotency_sql
import server/jobs_sql
import server/members_sql
import server/session_sql

pub type Migrations {}

// At startup the server runs any of these that it hasn't run before. To change a table, add a step
// at the end, and never edit one that has run.
pub Migrations is db.Schema {
  steps = [
    // Another app has another id, so neither starts on the other's database.
    db.app_id("bcea9f276a0e1448"),
    idempotency_sql.create_table,
    members_sql.create_table,
    session_sql.create_table,
    members_sql.create_reset_table,
    jobs_sql.create_calls_table,
    db.step(
      "create_transformer",
      """
        create table transformer (
          id bigserial primary key,
          name text not null unique,
          hot_spot_limit_c numeric(4, 1) not null,
          yearly_aging_budget_hours numeric(9, 3) not null,
          normal_load_percent integer not null,
          top_oil_rise_c numeric(4, 1) not null,
          hot_spot_rise_c numeric(4, 1) not null,
          loss_ratio numeric(4, 2) not null,
          oil_time_constant_minutes integer not null,
          winding_time_constant_minutes integer not null)
        """,
    ),
  ]
}
