// Compares tonight's totals with last night's, or any night's with another's.
import error
import json { Json }
import tasks
import time { Date }
import server/db { Tx }
import server/http
import server/owned { Tenant }
import server/verbs { Verbs }
import ./access { Engineer }
import ./cover { Group }
import ./coverage { Figures }
import ./cross_pages { BinPage, Paging, bins_in }
import ./groups
import ./merge { Total }
import ./projects
import ./tally { Counts }
import ./totals { Period }

pub fn add_routes(edit router: http.Router<Text>) {
  // These work out the kind of every cross bin.
  router.with(http.Options { cpu: 2s }, slow => {
    slow.query("GET /projects/:project/comparison", compare_project)
    slow.query("GET /projects/:project/groups/:group/comparison", compare_group)
  })
}

// Running totals can only gain bins. With `own_runs_only`, each side has just its own night's runs,
// which also shows the bins that are no longer hit.
data Wanted is http.Query {
  night: Date? = none,
  against: Date? = none,
  own_runs_only: Bool = false,
}

// Returns the periods of `against` and `night`, which a reply shows as `before` and `after`.
fn Wanted.periods(self, edit tx: Tx, project: Tenant) -> (Period, Period) {
  night = @night else projects.current_night(edit tx, project)
  against = @against else totals.night_before(night)
  own_runs_only = @own_runs_only
  (Period { night: against, own_runs_only }, Period { night, own_runs_only })
}

// One side of a comparison.
data Side is Json {
  night: Date,
  runs: Int,
  samples: Int,
  skipped: Int,
  undecided: Int,
  hit: Int,
  total: Int,
  cross: Figures,
}

fn Side.new(group: Group, period: Period, total: Total) -> Side {
  measured = coverage.measure(group, total.counts)
  Side {
    night: period.night,
    runs: total.runs,
    samples: total.counts.samples,
    skipped: total.counts.skipped,
    undecided: total.counts.undecided,
    hit: measured.overall.hit,
    total: measured.overall.total,
    cross: measured.cross,
  }
}

// ## Every group that's in use

data ComparedGroup is Json { id: Int, name: Text, before: Side, after: Side }
data ProjectComparison is Json { groups: List<ComparedGroup> }

fn compare_project(engineer: Engineer, edit tx: Tx, wanted: Wanted) -> ProjectComparison {
  (against, night) = wanted.periods(edit tx, engineer.project)
  var compared = List<ComparedGroup>()
  totals.for_each_group(edit tx, engineer.project, against, night, (id, group, before, after) => {
    compared.push(ComparedGroup {
      id,
      name: group.name,
      before: Side(group, against, before),
      after: Side(group, night, after),
    })

    if not tasks.yield_now() { fail error.unavailable("the comparison was canceled") }
  })

  ProjectComparison { groups: compared }
}

// ## One group, with the bins that only one side hit

data ChangedBin is Json { signal: Text, bin: Text, hits_before: Int, hits_after: Int }
data ChangedCrossBin is Json { bins: Map<Text, Text>, hits_before: Int, hits_after: Int }

data GroupComparison is Json {
  name: Text,
  before: Side,
  after: Side,
  changed_bins: List<ChangedBin>,
  changed_cross_bins: BinPage<ChangedCrossBin>,
}

fn compare_group(
  engineer: Engineer,
  edit tx: Tx,
  group: Int,
  wanted: Wanted,
  paging: Paging,
) -> GroupComparison {
  (against, night) = wanted.periods(edit tx, engineer.project)
  found = Group(groups.definition_of(edit tx, engineer.project, group))
  before = totals.of_group(edit tx, engineer.project, group, found, against)
  after = totals.of_group(edit tx, engineer.project, group, found, night)
  changed =
    coverage.changed_bins(found.cross_kinds, before.counts.cross_bins, after.counts.cross_bins)
  GroupComparison {
    name: found.name,
    before: Side(found, against, before),
    after: Side(found, night, after),
    changed_bins: changed_signal_bins(found, before.counts, after.counts),
    changed_cross_bins: paging.page(changed, number => ChangedCrossBin {
      bins: bins_in(found, number),
      hits_before: before.counts.cross_bins[number],
      hits_after: after.counts.cross_bins[number],
    }),
  }
}

fn changed_signal_bins(group: Group, before: Counts, after: Counts) -> List<ChangedBin> {
  var changed = List<ChangedBin>()
  for at, signal in group.signals {
    for bin in coverage.changed_bins(
      signal.bins.map(each => each.kind),
      before.bins[at],
      after.bins[at],
    ) {
      changed.push(ChangedBin {
        signal: signal.name,
        bin: signal.bins[bin].name,
        hits_before: before.bins[at][bin],
        hits_after: after.bins[at][bin],
      })
    }
  }

  changed
}
