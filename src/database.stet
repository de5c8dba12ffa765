// The tables, and how accounts are kept.
import server/api_keys_sql
import server/db
import server/db_rules
import server/idempotency_sql
import server/jobs_sql
import server/members_sql
import server/owned
import server/session_sql

pub const accounts: members_sql.Accounts = members_sql.Accounts {}

pub type Migrations {}

// At startup the server runs any of these that it hasn't run before. To change a table, add a step
// at the end, and never edit one that has run.
pub Migrations is db.Schema {
  steps = [
    db.app_id("b15a4bac771c6ef7"),
    idempotency_sql.create_table,
    members_sql.create_table,
    session_sql.create_table,
    owned.create_memberships_table,
    db.step(
      "create_project",
      """
        create table project (
          id text primary key,
          name text not null,
          night_starts_at_hour integer not null)
        """,
    ),
    db.step(
      "create_cover_group",
      """
        create table cover_group (
          project_id text not null references project,
          id bigserial primary key,
          name text not null,
          definition text not null,
          cross_bins bigint not null,
          is_retired boolean not null default false,
          unique (project_id, id));
        create unique index cover_group_by_name on cover_group (project_id, name) where not is_retired
        """,
    ),
    api_keys_sql.create_table,
    api_keys_sql.membership_foreign_key,
    jobs_sql.create_calls_table,
    // A trace is short-lived, and compressing it would take longer than the rest of its upload.
    db.step(
      "create_trace",
      """
        create table trace (
          project_id text not null references project,
          id bigserial primary key,
          delete_at timestamptz,
          unique (project_id, id));
        create index trace_by_delete_at on trace (delete_at, id) where delete_at is not null;
        create table trace_chunk (
          project_id text not null,
          trace_id bigint not null,
          position bigint not null,
          bytes bytea not null,
          primary key (project_id, trace_id, position),
          foreign key (project_id, trace_id) references trace (project_id, id) on delete cascade);
        alter table trace_chunk alter bytes set storage external
        """,
    ),
    db.step(
      "create_run",
      """
        create table run (
          project_id text not null references project,
          id bigserial primary key,
          name text not null,
          trace_sha256 text not null,
          uploaded_at timestamptz not null default now(),
          night date not null,
          status text not null default 'queued',
          report text,
          unique (project_id, id),
          unique (project_id, name));
        create index run_by_status on run (project_id, status, id);
        create index run_by_night on run (project_id, night, id)
        """,
    ),
    db_rules.on_update("run_is_judged_once", "run", "old.status = 'queued'"),
    db.step(
      "create_counts",
      """
        create table run_counts (
          project_id text not null,
          run_id bigint not null,
          group_id bigint not null,
          counts text not null,
          primary key (project_id, run_id, group_id),
          foreign key (project_id, run_id) references run (project_id, id),
          foreign key (project_id, group_id) references cover_group (project_id, id));
        create table total (
          project_id text not null,
          group_id bigint not null,
          night date not null,
          runs bigint not null,
          counts text not null,
          primary key (project_id, group_id, night),
          foreign key (project_id, group_id) references cover_group (project_id, id))
        """,
    ),
    db_rules.on_insert(
      "only_accepted_runs_count",
      "run_counts",
      "exists (select 1 from run where run.id = new.run_id and run.status = 'accepted')",
    ),

    // The next steps keep each night's total equal to the sum of its runs' counts. Adding up every
    // run again would slow as they pile up, so they check that each commit adds just its own run.
    // `position` is the order in which counts were added. A build that doesn't set `last_run` can't
    // accept a run.
    db.step(
      "add_counts_position",
      """
        alter table run_counts add column position bigint not null default 0;
        create sequence run_counts_position owned by run_counts.position;
        alter table run_counts alter position set default nextval('run_counts_position')
        """,
    ),
    db.step("add_total_last_run", "alter table total add column last_run bigint").block_rollback(),
    db_rules.on_update("counts_never_change", "run_counts", "false"),
    db_rules.on_delete("counts_are_never_deleted", "run_counts", "false"),
    db_rules.on_delete("totals_are_never_deleted", "total", "false"),
    db_rules.on_update(
      "accepted_run_has_its_counts",
      "run",
      """
        new.status <> 'accepted' or json_array_length(new.report::json -> 'groups')
          = (select count(*) from run_counts where project_id = new.project_id and run_id = new.id)
        """,
    ),

    // The next two are plain triggers. As db_rules they made all projects take turns to commit, and
    // a large project's runs took over twice as long. They rely on the project's lock instead.
    // 23R01 is the code that db_rules raise, so the log names the rule.
    db.step(
      "counts_reach_every_night",
      """
        create function counts_reach_every_night() returns trigger language plpgsql
        set plan_cache_mode = force_generic_plan as $$
        declare
          own_night date := (select night from run where id = new.run_id);
        begin
          if (
            select min(night) = own_night and every(last_run is not distinct from new.run_id) from total
            where project_id = new.project_id and group_id = new.group_id and night >= own_night
          ) is not true then
            raise using errcode = '23R01', constraint = tg_name;
          end if;
          return null;
        end $$;
        create constraint trigger counts_reach_every_night after insert on run_counts
          deferrable initially deferred for each row execute function counts_reach_every_night()
        """,
    ),

    // This compares the runs, the samples and each signal's bins. Reading a million cross bins too
    // would take half a second for each run. They're saved in the same text, and their sums are
    // proved.
    db.step(
      "total_adds_one_run",
      """
        create function samples_and_bins(counts text) returns bigint[] language sql immutable
        return string_to_array(translate(split_part(counts, ',"cross_bins"', 1), '[]"\{:samplebin', ''), ',')::bigint[];

        create function total_adds_one_run() returns trigger language plpgsql
        set plan_cache_mode = force_generic_plan as $$
        declare
          own_night date := (select night from run where id = new.last_run);
          added run_counts;
          base total;
          belongs boolean;
        begin
          select * into added from run_counts
          where project_id = new.project_id and group_id = new.group_id and run_id = new.last_run;

          if tg_op = 'INSERT' then
            select * into base from total
            where project_id = new.project_id and group_id = new.group_id and night < new.night
            order by night desc limit 1;
            belongs := own_night = new.night;
          else
            base := old;
            belongs := (new.group_id, new.night) = (old.group_id, old.night) and own_night <= new.night
              and added.position > coalesce((
                select position from run_counts
                where project_id = old.project_id and group_id = old.group_id and run_id = old.last_run), 0);
          end if;

          if (belongs and new.runs = coalesce(base.runs, 0) + 1 and not exists (
            select from unnest(samples_and_bins(base.counts), samples_and_bins(added.counts), samples_and_bins(new.counts))
              as number (was, gained, becomes)
            where becomes is distinct from coalesce(was, 0) + gained
          )) is not true then
            raise using errcode = '23R01', constraint = tg_name;
          end if;
          return null;
        end $$;
        create trigger total_adds_one_run after insert or update on total
          for each row execute function total_adds_one_run()
        """,
    ),

    // An abandoned run wasn't judged, so it can be queued again. This replaces run_is_judged_once.
    db_rules.on_update(
      "judged_run_is_final",
      "run",
      """
        old.status = 'queued'
          or (old.status = 'abandoned' and new.status = 'queued' and new.trace_sha256 = old.trace_sha256)
        """,
    ),
    db_rules.drop("run_is_judged_once"),

    // total_adds_one_run now compares the skipped and undecided edges too, which older counts lack.
    // An older build would ignore a group's conditions, so it must not start.
    db.step(
      "check_skipped_and_undecided",
      """
        create or replace function samples_and_bins(counts text) returns bigint[] language sql immutable
        return (
          select array[samples, coalesce(skipped, 0), coalesce(undecided, 0)]
            || string_to_array(translate(bins, '[]', ''), ',')::bigint[]
          from json_to_record((split_part(counts, ',"cross_bins"', 1) || '}')::json)
            as head (samples bigint, skipped bigint, undecided bigint, bins text))
        """,
    ).block_rollback(),
  ]
}
