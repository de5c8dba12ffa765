// Keeps each group's running totals in the database. merge.stet says what its rows hold. Many
// groups are read at once, since a statement for each would be slow on a busy machine.
import error
import json
import sql { Row }
import time { Date }
import server/auth
import server/db { Tx }
import server/owned { Tenant }
import ./access
import ./cover { Group }
import ./merge { Nightly, Total, adds_run }
import ./tally { Counts }
import ./verdict { Verdict }

data Stored is Row { night: Date, runs: Int, counts: json.AsText<Counts> }
data OfGroup is Row { group_id: Int, stored: Stored }

fn Stored.total(self) -> Total { Total { runs: @runs, counts: @counts.value } }

// Returns what one run added to a group's totals, if it added anything.
pub fn of_run(edit tx: Tx, project: Tenant, group: Int, run: Int) -> Total? {
  counts = try tx.one<json.AsText<Counts>>(
    "select counts from {access.run_counts(project)} where run_id = {run} and group_id = {group}"
  )
  Total { runs: 1, counts: counts.value }
}

// Returns each group's totals at the end of a night, or none if it had no runs by then.
pub fn through(edit tx: Tx, project: Tenant, groups: [Int], night: Date) -> List<Total?> {
  rows = tx.all<OfGroup>("""
    select latest.* from unnest({copy groups}::bigint[]) as wanted (id), lateral (
      select group_id, night, runs, counts from {access.totals(project)}
      where group_id = wanted.id and night <= {night} order by night desc limit 1) latest
    """)

  var by_group = Map.of(rows, row => (row.group_id, row.stored.total()))
  groups.map(group => by_group.swap_remove(group))
}

// The same, for one night's runs alone.
pub fn during(edit tx: Tx, project: Tenant, groups: [Int], night: Date) -> List<Total?> {
  var sums = through(edit tx, project, groups, night)
  for at, earlier in through(edit tx, project, groups, night_before(night)) {
    if sums[at] is some(total) and earlier is some(before) {
      counts = merge.difference(total.counts, before.counts)
      sums[at] = Total { runs: total.runs - before.runs, counts }
    }
  }

  sums
}

pub fn zero(group: Group) -> Total { Total { runs: 0, counts: Counts.zero(group) } }

pub fn night_before(night: Date) -> Date {
  night.plus_days(-1) else fail error.bad_request("that night is too long ago")
}

// The rows of one group that a run adds to: its total at the end of the run's night, and any later.
data Affected { so_far: Total?, later: List<Nightly> }

// Returns one for each group.
fn load_affected(edit tx: Tx, project: Tenant, groups: [Int], night: Date) -> List<Affected> {
  so_far = through(edit tx, project, groups, night)
  later = tx.all<OfGroup>("""
    select group_id, night, runs, counts from {access.totals(project)}
    where group_id in ({groups}) and night > {night} order by night
    """)

  List.filled_by(groups.size, at => Affected {
    so_far: so_far[at],
    later: later
      .filter(row => row.group_id == groups[at])
      .map(row => Nightly { night: row.stored.night, total: row.stored.total() }),
  })
}

// `groups` has the ids of the groups that the run was sampled for, in the same order.
pub fn add_run(
  edit tx: Tx,
  project: Tenant,
  run: Int,
  night: Date,
  groups: [Int],
  verdict: Verdict,
) {
  // Otherwise two runs could each add to the totals as they were before the other.
  claim before load_affected(_, _, _, _) {
    any Tx.lock<auth.TenantMarker>(_, locked) returned _ { identical(locked, project) }
  }

  // Each group gets its own counts, once, on top of its own rows. A run that wasn't accepted adds
  // nothing.
  claim before add_to_group(_, to_project, of_run, of_night, group, counts, affected) {
    identical(to_project, project)
      and of_run == run
      and of_night == night
      and verdict is :accepted(all)
      and all.get(add_to_group.calls.size) == some(counts)
      and groups.get(add_to_group.calls.size) == some(group)
      and last load_affected(_, from_project, groups, night) returned loaded
      and identical(from_project, project)
      and loaded.get(add_to_group.calls.size) == some(affected)
  }

  claim if succeeds and verdict is :accepted(all) { add_to_group.calls.size == all.size }

  tx.lock(project)
  added = merge.contribution(verdict)
  if added.is_empty() { return }
  loaded = load_affected(edit tx, project, groups, night)
  for at, counts in added {
    add_to_group(edit tx, project, run, night, groups[at], counts, loaded[at])
  }
}

fn add_to_group(
  edit tx: Tx,
  project: Tenant,
  run: Int,
  night: Date,
  group: Int,
  counts: Counts,
  affected: Affected,
) {
  // What's saved is what was loaded, plus this run.
  claim before save(_, _, to_group, of_run, recorded, rows) {
    to_group == group
      and of_run == run
      and recorded == counts
      and adds_run(rows, affected.so_far, affected.later, night, counts)
  }

  claim save.calls.size <= 1
  claim save returned _

  rows = merge.with_run(affected.so_far, affected.later, night, counts)
  save(edit tx, project, group, run, counts, rows)
}

fn save(edit tx: Tx, project: Tenant, group: Int, run: Int, counts: Counts, rows: [Nightly]) {
  // Its primary key refuses to count a run twice.
  tx.execute("""
    insert into {access.run_counts(project)} (run_id, group_id, counts)
    values ({run}, {group}, {json.AsText(counts)})
    """)

  for row in rows {
    tx.execute("""
      insert into {access.totals(project)} (group_id, night, runs, counts, last_run)
      values ({group}, {row.night}, {row.total.runs}, {json.AsText(row.total.counts)}, {run})
      on conflict (project_id, group_id, night)
      do update set runs = excluded.runs, counts = excluded.counts, last_run = excluded.last_run
      """)
  }
}
