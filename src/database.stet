// The tables, and how accounts are kept.
import server/api_keys_sql
import server/db
import server/db_rules
import server/idempotency_sql
import server/jobs_sql
import server/members_sql
import server/owned
import server/session_sql

pub const accounts: members_sql.Accounts = members_sql.Accounts {}

pub type Migrations {}

// At startup the server runs any of these that it hasn't run before. To change a table, add a step
// at the end, and never edit one that has run.
pub Migrations is db.Schema {
  steps = [
    db.app_id("b15a4bac771c6ef7"),
    idempotency_sql.create_table,
    members_sql.create_table,
    session_sql.create_table,
    owned.create_memberships_table,
    db.step(
      "create_project",
      """
        create table project (
          id text primary key,
          name text not null,
          night_starts_at_hour integer not null)
        """,
    ),
    db.step(
      "create_cover_group",
      """
        create table cover_group (
          project_id text not null references project,
          id bigserial primary key,
          name text not null,
          definition text not null,
          cross_bins bigint not null,
          is_retired boolean not null default false,
          unique (project_id, id));
        create unique index cover_group_by_name on cover_group (project_id, name) where not is_retired
        """,
    ),
    api_keys_sql.create_table,
    api_keys_sql.membership_foreign_key,
    jobs_sql.create_calls_table,
    // A trace is short-lived, and compressing it would take longer than the rest of its upload.
    db.step(
      "create_trace",
      """
        create table trace (
          project_id text not null references project,
          id bigserial primary key,
          delete_at timestamptz,
          unique (project_id, id));
        create index trace_by_delete_at on trace (delete_at, id) where delete_at is not null;
        create table trace_chunk (
          project_id text not null,
          trace_id bigint not null,
          position bigint not null,
          bytes bytea not null,
          primary key (project_id, trace_id, position),
          foreign key (project_id, trace_id) references trace (project_id, id) on delete cascade);
        alter table trace_chunk alter bytes set storage external
        """,
    ),
    db.step(
      "create_run",
      """
        create table run (
          project_id text not null references project,
          id bigserial primary key,
          name text not null,
          trace_sha256 text not null,
          uploaded_at timestamptz not null default now(),
          night date not null,
          status text not null default 'queued',
          report text,
          unique (project_id, id),
          unique (project_id, name));
        create index run_by_status on run (project_id, status, id);
        create index run_by_night on run (project_id, night, id)
        """,
    ),
    db_rules.on_update("run_is_judged_once", "run", "old.status = 'queued'"),
    db.step(
      "create_counts",
      """
        create table run_counts (
          project_id text not null,
          run_id bigint not null,
          group_id bigint not null,
          counts text not null,
          primary key (project_id, run_id, group_id),
          foreign key (project_id, run_id) references run (project_id, id),
          foreign key (project_id, group_id) references cover_group (project_id, id));
        create table total (
          project_id text not null,
          group_id bigint not null,
          night date not null,
          runs bigint not null,
          counts text not null,
          primary key (project_id, group_id, night),
          foreign key (project_id, group_id) references cover_group (project_id, id))
        """,
    ),
    db_rules.on_insert(
      "only_accepted_runs_count",
      "run_counts",
      "exists (select 1 from run where run.id = new.run_id and run.status = 'accepted')",
    ),
  ]
}
