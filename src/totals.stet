// Each group's running totals. A group has a row for each night on which it had an accepted run,
// with the sum of the runs of that night and all earlier ones.
import error
import json
import sql { Row }
import time { Date }
import server/db { Tx }
import server/owned { Tenant }
import ./access
import ./cover { Group }
import ./merge
import ./tally { Counts }
import ./verdict { Verdict }

pub data Total { runs: Int, counts: Counts }

data Stored is Row { runs: Int, counts: json.AsText<Counts> }

// Returns what one run added to a group's totals, if it added anything.
pub fn of_run(edit tx: Tx, project: Tenant, group: Int, run: Int) -> Total? {
  counts = try tx.one<json.AsText<Counts>>(
    "select counts from {access.run_counts(project)} where run_id = {run} and group_id = {group}"
  )
  Total { runs: 1, counts: counts.value }
}

// Returns a group's totals at the end of a night. `id` is the group's.
pub fn through(edit tx: Tx, project: Tenant, id: Int, group: Group, night: Date) -> Total {
  latest(edit tx, project, id, night) else Total { runs: 0, counts: Counts.zero(group) }
}

// Returns the sum of one night's runs alone.
pub fn during(edit tx: Tx, project: Tenant, id: Int, group: Group, night: Date) -> Total {
  total = through(edit tx, project, id, group, night)
  earlier = through(edit tx, project, id, group, night_before(night))
  Total { runs: total.runs - earlier.runs, counts: merge.difference(total.counts, earlier.counts) }
}

pub fn night_before(night: Date) -> Date {
  night.plus_days(-1) else fail error.bad_request("that night is too long ago")
}

fn latest(edit tx: Tx, project: Tenant, group: Int, night: Date) -> Total? {
  stored = try tx.one<Stored>("""
    select runs, counts from {access.totals(project)}
    where group_id = {group} and night <= {night} order by night desc limit 1
    """)

  Total { runs: stored.runs, counts: stored.counts.value }
}

// `groups` has the ids of the groups that the run was sampled for, in the same order.
pub fn add_run(
  edit tx: Tx,
  project: Tenant,
  run: Int,
  night: Date,
  groups: [Int],
  verdict: Verdict,
) {
  // Otherwise two runs could each add to the totals as they were before the other.
  tx.lock(project)

  for at, counts in merge.contribution(verdict) {
    // Its primary key refuses to count a run twice.
    tx.execute("""
      insert into {access.run_counts(project)} (run_id, group_id, counts)
      values ({run}, {groups[at]}, {json.AsText(counts)})
      """)

    // A run may be evaluated after those of a later night, whose totals have to include it too.
    later = tx.all<Date>(
      "select night from {access.totals(project)} where group_id = {groups[at]} and night > {night}"
    )
    for each_night in later + [night] {
      add_to_night(edit tx, project, groups[at], each_night, counts)
    }
  }
}

fn add_to_night(edit tx: Tx, project: Tenant, group: Int, night: Date, counts: Counts) {
  total = match latest(edit tx, project, group, night) {
    some(before) => Total { runs: before.runs + 1, counts: merge.sum(before.counts, counts) }
    none => Total { runs: 1, counts }
  }

  tx.execute("""
    insert into {access.totals(project)} (group_id, night, runs, counts)
    values ({group}, {night}, {total.runs}, {json.AsText(total.counts)})
    on conflict (project_id, group_id, night) do update set runs = excluded.runs, counts = excluded.counts
    """)
}
