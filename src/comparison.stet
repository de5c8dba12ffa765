// Compares tonight's totals with last night's, or any night's with another's.
import error
import json { Json }
import tasks
import time { Date }
import server/db { Tx }
import server/http
import server/owned { Tenant }
import server/verbs { Verbs }
import ./access { Engineer }
import ./cover { Group }
import ./coverage { Figures }
import ./groups
import ./merge { Total }
import ./projects
import ./reports { BinPage, Paging }
import ./tally { Counts }
import ./totals

pub fn add_routes(edit router: http.Router<Text>) {
  // These work out the kind of every cross bin.
  router.with(http.Options { cpu: 2s }, slow => {
    slow.query("GET /projects/:project/comparison", compare_project)
    slow.query("GET /projects/:project/groups/:group/comparison", compare_group)
  })
}

// Running totals can only gain bins. With `own_runs_only`, each side has just its own night's runs,
// which also shows the bins that are no longer hit.
data Wanted is http.Query {
  night: Date? = none,
  against: Date? = none,
  own_runs_only: Bool = false,
}

data Nights { before: Date, after: Date, own_runs_only: Bool }

fn Wanted.nights(self, edit tx: Tx, project: Tenant) -> Nights {
  after = @night else projects.current_night(edit tx, project)
  Nights { before: @against else totals.night_before(after), after, own_runs_only: @own_runs_only }
}

// Each group's totals for the two nights.
fn Nights.load(self, edit tx: Tx, project: Tenant, ids: [Int]) -> (List<Total?>, List<Total?>) {
  if @own_runs_only {
    before = totals.during(edit tx, project, ids, @before)
    return (before, totals.during(edit tx, project, ids, @after))
  }

  before = totals.through(edit tx, project, ids, @before)
  (before, totals.through(edit tx, project, ids, @after))
}

data Summary is Json {
  night: Date,
  runs: Int,
  samples: Int,
  skipped: Int,
  undecided: Int,
  hit: Int,
  total: Int,
  cross: Figures,
}

fn summarize(group: Group, night: Date, total: Total) -> Summary {
  measured = coverage.measure(group, total.counts)
  Summary {
    night,
    runs: total.runs,
    samples: total.counts.samples,
    skipped: total.counts.skipped,
    undecided: total.counts.undecided,
    hit: measured.overall.hit,
    total: measured.overall.total,
    cross: measured.cross,
  }
}

// ## Every group that's in use

data GroupSummary is Json { id: Int, name: Text, before: Summary, after: Summary }
data ProjectComparison is Json { groups: List<GroupSummary> }

fn compare_project(engineer: Engineer, edit tx: Tx, wanted: Wanted) -> ProjectComparison {
  nights = wanted.nights(edit tx, engineer.project)
  var summaries = List<GroupSummary>()
  for ids in groups.in_use(edit tx, engineer.project).chunks(groups.batch_size) {
    (before, after) = nights.load(edit tx, engineer.project, ids)
    for at, definition in groups.definitions_of(edit tx, engineer.project, ids) {
      group = Group(definition)
      summaries.push(GroupSummary {
        id: ids[at],
        name: group.name,
        before: summarize(group, nights.before, before[at] else totals.zero(group)),
        after: summarize(group, nights.after, after[at] else totals.zero(group)),
      })

      if not tasks.yield_now() { fail error.unavailable("the comparison was canceled") }
    }
  }

  ProjectComparison { groups: summaries }
}

// ## One group, with the bins that only one side hit

data ChangedBin is Json { signal: Text, bin: Text, hits_before: Int, hits_after: Int }
data ChangedCrossBin is Json { bins: Map<Text, Text>, hits_before: Int, hits_after: Int }

data GroupComparison is Json {
  name: Text,
  before: Summary,
  after: Summary,
  changed_bins: List<ChangedBin>,
  changed_cross_bins: BinPage<ChangedCrossBin>,
}

fn compare_group(
  engineer: Engineer,
  edit tx: Tx,
  group: Int,
  wanted: Wanted,
  paging: Paging,
) -> GroupComparison {
  nights = wanted.nights(edit tx, engineer.project)
  found = Group(groups.definition_of(edit tx, engineer.project, group))
  (befores, afters) = nights.load(edit tx, engineer.project, [group])
  before = befores[0] else totals.zero(found)
  after = afters[0] else totals.zero(found)
  changed =
    coverage.changed_bins(found.cross_kinds, before.counts.cross_bins, after.counts.cross_bins)
  GroupComparison {
    name: found.name,
    before: summarize(found, nights.before, before),
    after: summarize(found, nights.after, after),
    changed_bins: changed_signal_bins(found, before.counts, after.counts),
    changed_cross_bins: paging.page(changed, number => ChangedCrossBin {
      bins: reports.bins_in(found, number),
      hits_before: before.counts.cross_bins[number],
      hits_after: after.counts.cross_bins[number],
    }),
  }
}

fn changed_signal_bins(group: Group, before: Counts, after: Counts) -> List<ChangedBin> {
  var changed = List<ChangedBin>()
  for at, signal in group.signals {
    for bin in coverage.changed_bins(
      signal.bins.map(each => each.kind),
      before.bins[at],
      after.bins[at],
    ) {
      changed.push(ChangedBin {
        signal: signal.name,
        bin: signal.bins[bin].name,
        hits_before: before.bins[at][bin],
        hits_after: after.bins[at][bin],
      })
    }
  }

  changed
}
