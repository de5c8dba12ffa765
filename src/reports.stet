// What engineers see of a group's coverage.
import error
import json { Json }
import time { Date }
import server/db { Tx }
import server/http
import server/owned { Tenant }
import server/verbs { Verbs }
import ./access { Engineer }
import ./cover { Group }
import ./coverage { Figures }
import ./cross_pages { BinPage, Paging, bins_in }
import ./groups
import ./merge { Total }
import ./projects
import ./signals { Kind }
import ./totals { Period }

pub fn add_routes(edit router: http.Router<Text>) {
  // These work out the kind of every cross bin.
  router.with(http.Options { cpu: 2s }, slow => {
    slow.query("GET /projects/:project/groups/:group/coverage", show_coverage)
    slow.query("GET /projects/:project/groups/:group/cross-bins", list_cross_bins)
  })
}

// Which counts to show. It's the totals so far, unless this names an earlier night or one run.
data Scope is http.Query { night: Date? = none, run: Int? = none }

fn load(edit tx: Tx, project: Tenant, id: Int, scope: Scope) -> (Group, Total) {
  group = Group(groups.definition_of(edit tx, project, id))
  if scope.run is some(run) {
    if scope.night is not none {
      fail error.bad_request("give a night or a run, but not both")
    }

    total = totals.of_run(edit tx, project, id, run)
      else fail error.not_found("that run added nothing to this group")
    return (group, total)
  }

  night = scope.night else projects.current_night(edit tx, project)
  total = totals.of_group(edit tx, project, id, group, Period { night })
  (group, total)
}

// ## Figures

data BinView is Json { name: Text, kind: Kind, hits: Int, cross: Figures }
data SignalView is Json { name: Text, hit: Int, total: Int, bins: List<BinView> }

data CoverageView is Json {
  name: Text,
  runs: Int,
  samples: Int,
  skipped: Int,
  undecided: Int,
  hit: Int,
  total: Int,
  cross: Figures,
  signals: List<SignalView>,
}

spec fn shows(view: CoverageView, group: Group, total: Total) -> Bool {
  total.counts.fits(group)
    and view.runs == total.runs
    and view.samples == total.counts.samples
    and coverage.are_figures_of(view.cross, group.cross_kinds, total.counts.cross_bins)
    and view.signals.size == group.signals.size
    and every at, signal in view.signals {
      signal.bins.size == group.signals[at].bins.size and every bin, shown in signal.bins {
        shown.name == group.signals[at].bins[bin].name
          and shown.hits == total.counts.bins[at][bin]
          and coverage.is_cross_of(shown.cross, group, total.counts, at, bin)
      }
    }
}

fn show_coverage(engineer: Engineer, edit tx: Tx, group: Int, scope: Scope) -> CoverageView {
  // One load gives each bin's `cross` and the rest of the reply, so they're of the same runs.
  claim load.calls.size <= 1
  claim if succeeds {
    last load(_, _, _, _) returned (found, total) and shows(result, found, total)
  }

  (found, total) = load(edit tx, engineer.project, group, scope)
  measured = coverage.measure(found, total.counts)
  cross_by_bin = coverage.cross_by_bin(found, total.counts)
  var signals = List<SignalView>()
  for at, signal in found.signals {
    bins = List.filled_by(signal.bins.size, bin => BinView {
      name: signal.bins[bin].name,
      kind: signal.bins[bin].kind,
      hits: total.counts.bins[at][bin],
      cross: cross_by_bin[at][bin],
    })

    figures = measured.signals[at]
    signals.push(SignalView { name: signal.name, hit: figures.hit, total: figures.total, bins })
  }

  CoverageView {
    name: found.name,
    runs: total.runs,
    samples: total.counts.samples,
    skipped: total.counts.skipped,
    undecided: total.counts.undecided,
    hit: measured.overall.hit,
    total: measured.overall.total,
    cross: measured.cross,
    signals,
  }
}

// ## Cross bins

data Filter is http.Query { only_empty: Bool = false }
data CrossBinView is Json { bins: Map<Text, Text>, kind: Kind, hits: Int }

fn list_cross_bins(
  engineer: Engineer,
  edit tx: Tx,
  group: Int,
  scope: Scope,
  filter: Filter,
  paging: Paging,
) -> BinPage<CrossBinView> {
  (found, total) = load(edit tx, engineer.project, group, scope)
  numbers = if filter.only_empty {
    coverage.empty_cross_bins(found, total.counts)
  } else {
    List.filled_by(found.cross_kinds.size, number => number)
  }

  paging.page(numbers, number => CrossBinView {
    bins: bins_in(found, number),
    kind: found.cross_kinds[number],
    hits: total.counts.cross_bins[number],
  })
}
