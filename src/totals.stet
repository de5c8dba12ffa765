// Keeps each group's running totals in the database. merge.stet says what its rows hold.
import error
import json
import sql { Row }
import time { Date }
import server/auth
import server/db { Tx }
import server/owned { Tenant }
import ./access
import ./cover { Group }
import ./groups
import ./merge { Nightly, Total, adds_run }
import ./tally { Counts }
import ./verdict { Verdict }

data Stored is Row { night: Date, runs: Int, counts: json.AsText<Counts> }
data OfGroup is Row { group_id: Int, stored: Stored }

fn Stored.total(self) -> Total { Total { runs: @runs, counts: @counts.value } }

// ## Reading

// The runs up to the end of a night, or only that night's own.
pub data Period { night: Date, own_runs_only: Bool = false }

// Returns what one run added to a group's totals, if it added anything.
pub fn of_run(edit tx: Tx, project: Tenant, group: Int, run: Int) -> Total? {
  counts = try tx.one<json.AsText<Counts>>(
    "select counts from {access.run_counts(project)} where run_id = {run} and group_id = {group}"
  )
  Total { runs: 1, counts: counts.value }
}

pub fn of_group(edit tx: Tx, project: Tenant, id: Int, group: Group, period: Period) -> Total {
  var loaded = load(edit tx, project, [id], period)
  take_total(edit loaded, id, group)
}

// Gives `visit` each group that's in use, with its id and its totals for the two periods. Many are
// read at once, since a statement for each would be slow on a busy machine.
pub fn for_each_group(
  edit tx: Tx,
  project: Tenant,
  first: Period,
  second: Period,
  visit: fn(Int, Group, Total, Total) fails error.Error,
) {
  in_use = groups.in_use(edit tx, project)
  groups.in_batches(edit tx, project, in_use, (edit in_tx, ids, definitions) => {
    var firsts = load(edit in_tx, project, ids, first)
    var seconds = load(edit in_tx, project, ids, second)
    for at, id in ids {
      group = Group(definitions[at])
      visit(id, group, take_total(edit firsts, id, group), take_total(edit seconds, id, group))
    }
  })
}

// Totals by their groups' ids. A group that had no runs by then is left out.
type Loaded = Map<Int, Total>

fn take_total(edit loaded: Loaded, id: Int, group: Group) -> Total {
  loaded.swap_remove(id) else Total { runs: 0, counts: Counts.zero(group) }
}

fn load(edit tx: Tx, project: Tenant, ids: [Int], period: Period) -> Loaded {
  var loaded = load_through(edit tx, project, ids, period.night)
  if not period.own_runs_only { return loaded }
  for id, earlier in load_through(edit tx, project, ids, night_before(period.night)) {
    if edit loaded.get(id) is some(total) {
      total.runs -= earlier.runs
      total.counts = merge.difference(total.counts, earlier.counts)
    }
  }

  loaded
}

fn load_through(edit tx: Tx, project: Tenant, ids: [Int], night: Date) -> Loaded {
  rows = tx.all<OfGroup>("""
    select latest.* from unnest({copy ids}::bigint[]) as wanted (id), lateral (
      select group_id, night, runs, counts from {access.totals(project)}
      where group_id = wanted.id and night <= {night} order by night desc limit 1) latest
    """)

  Map.of(rows, row => (row.group_id, row.stored.total()))
}

pub fn night_before(night: Date) -> Date {
  night.plus_days(-1) else fail error.bad_request("that night is too long ago")
}

// ## Adding a run

// The rows of one group that a run adds to: its total at the end of the run's night, and any later.
data Affected { so_far: Total?, later: List<Nightly> }

// Returns one for each group.
fn load_affected(edit tx: Tx, project: Tenant, ids: [Int], night: Date) -> List<Affected> {
  var so_far = load_through(edit tx, project, ids, night)
  later = tx.all<OfGroup>("""
    select group_id, night, runs, counts from {access.totals(project)}
    where group_id in ({ids}) and night > {night} order by night
    """)

  List.filled_by(ids.size, at => Affected {
    so_far: so_far.swap_remove(ids[at]),
    later: later
      .filter(row => row.group_id == ids[at])
      .map(row => Nightly { night: row.stored.night, total: row.stored.total() }),
  })
}

// `ids` are those of the groups that the run was sampled for, in the verdict's order.
pub fn add_run(edit tx: Tx, project: Tenant, run: Int, night: Date, ids: [Int], verdict: Verdict) {
  // Otherwise two runs could each add to the totals as they were before the other.
  claim before load_affected(_, _, _, _) {
    any Tx.lock<auth.TenantMarker>(_, locked) returned _ { identical(locked, project) }
  }

  // Each group gets its own counts, once, on top of its own rows. A run that wasn't accepted adds
  // nothing.
  claim before add_to_group(_, to_project, of_run, of_night, group, counts, affected) {
    identical(to_project, project)
      and of_run == run
      and of_night == night
      and verdict is :accepted(all)
      and all.get(add_to_group.calls.size) == some(counts)
      and ids.get(add_to_group.calls.size) == some(group)
      and last load_affected(_, from_project, ids, night) returned loaded
      and identical(from_project, project)
      and loaded.get(add_to_group.calls.size) == some(affected)
  }

  claim if succeeds and verdict is :accepted(all) { add_to_group.calls.size == all.size }

  tx.lock(project)
  added = merge.contribution(verdict)
  if added.is_empty() { return }
  loaded = load_affected(edit tx, project, ids, night)
  for at, counts in added {
    add_to_group(edit tx, project, run, night, ids[at], counts, loaded[at])
  }
}

fn add_to_group(
  edit tx: Tx,
  project: Tenant,
  run: Int,
  night: Date,
  group: Int,
  counts: Counts,
  affected: Affected,
) {
  // What's saved is what was loaded, plus this run.
  claim before save(_, _, to_group, of_run, recorded, rows) {
    to_group == group
      and of_run == run
      and recorded == counts
      and adds_run(rows, affected.so_far, affected.later, night, counts)
  }

  claim save.calls.size <= 1
  claim save returned _

  rows = merge.with_run(affected.so_far, affected.later, night, counts)
  save(edit tx, project, group, run, counts, rows)
}

fn save(edit tx: Tx, project: Tenant, group: Int, run: Int, counts: Counts, rows: [Nightly]) {
  // Its primary key refuses to count a run twice.
  tx.execute("""
    insert into {access.run_counts(project)} (run_id, group_id, counts)
    values ({run}, {group}, {json.AsText(counts)})
    """)

  for row in rows {
    tx.execute("""
      insert into {access.totals(project)} (group_id, night, runs, counts, last_run)
      values ({group}, {row.night}, {row.total.runs}, {json.AsText(row.total.counts)}, {run})
      on conflict (project_id, group_id, night)
      do update set runs = excluded.runs, counts = excluded.counts, last_run = excluded.last_run
      """)
  }
}
