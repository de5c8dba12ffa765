// Adds a run's counts to a group's totals.
import maps
import time { Date }
import ./tally { Counts }
import ./verdict { Verdict }

part proofs/merge

// Returns what a run adds to the totals: the counts for each of its groups, or nothing at all.
pub fn contribution(verdict: Verdict) -> [Counts] {
  claim if verdict is :accepted(counts) { result == counts } else { result.is_empty() }

  if verdict is :accepted(counts) { counts } else { [] }
}

// One of the numbers in a Counts.
pub type Counter = samples | skipped | undecided | bin(signal: Int, bin: Int) | cross_bin(Int)

// It's 0 for a bin that the group doesn't have.
pub fn count_at(counts: Counts, counter: Counter) -> Int {
  match counter {
    :samples => counts.samples
    :skipped => counts.skipped
    :undecided => counts.undecided
    :bin(signal, bin) => (counts.bins.get(signal) else return 0).get(bin) else 0
    :cross_bin(number) => counts.cross_bins.get(number) else 0
  }
}

pub fn have_same_shape(one: Counts, other: Counts) -> Bool {
  one.cross_bins.size == other.cross_bins.size
    and one.bins.size == other.bins.size
    and every at in 0..one.bins.size { one.bins[at].size == other.bins[at].size }
}

pub fn sum(total: Counts, run: Counts) -> Counts {
  require have_same_shape(total, run)
  claim have_same_shape(result, total)
  claim every counter: Counter {
    count_at(result, counter) == count_at(total, counter) + count_at(run, counter)
  }

  Counts {
    samples: total.samples + run.samples,
    skipped: total.skipped + run.skipped,
    undecided: total.undecided + run.undecided,
    bins: List.filled_by(total.bins.size, at => add_each(total.bins[at], run.bins[at])),
    cross_bins: add_each(total.cross_bins, run.cross_bins),
  }
}

fn add_each(one: [Int], other: [Int]) -> List<Int> {
  List.filled_by(one.size, at => one[at] + other[at])
}

// Returns what was added to `earlier` to make `total`.
pub fn difference(total: Counts, earlier: Counts) -> Counts {
  require have_same_shape(total, earlier)
  claim have_same_shape(result, total)
  claim every counter: Counter {
    count_at(result, counter) == count_at(total, counter) - count_at(earlier, counter)
  }

  Counts {
    samples: total.samples - earlier.samples,
    skipped: total.skipped - earlier.skipped,
    undecided: total.undecided - earlier.undecided,
    bins: List.filled_by(total.bins.size, at => subtract_each(total.bins[at], earlier.bins[at])),
    cross_bins: subtract_each(total.cross_bins, earlier.cross_bins),
  }
}

fn subtract_each(one: [Int], other: [Int]) -> List<Int> {
  List.filled_by(one.size, at => one[at] - other[at])
}

// ## Running totals
// A group has a row for each night on which it had an accepted run, with the sum of the runs of
// that night and all earlier ones.

pub data Total { runs: Int, counts: Counts }
pub data Nightly { night: Date, total: Total }

// One of the numbers in a Total.
pub type Figure = runs | count(Counter)

fn figure_in(total: Total, figure: Figure) -> Int {
  match figure {
    :runs => total.runs
    :count(counter) => count_at(total.counts, counter)
  }
}

// A figure at the end of a night. If two rows are for one night, the second has replaced the first.
spec fn through(rows: [Nightly], night: Date, figure: Figure) -> Int {
  last = rows.last() else return 0
  if last.night <= night { return figure_in(last.total, figure) }
  through(rows[..rows.size - 1], night, figure)
}

// A run is added to its own night and to every later one, once, and to no earlier night.
spec fn is_added(before: [Nightly], after: [Nightly], night: Date, counts: Counts) -> Bool {
  every asked: Date {
    every figure: Figure {
      through(after, asked, figure)
        == through(before, asked, figure)
          + if night <= asked { figure_in(Total { runs: 1, counts }, figure) } else { 0 }
    }
  }
}

// Whether saving `saved` adds a run to a group's rows. `earlier` stands for those up to its night,
// of which only the last total is loaded.
pub spec fn adds_run(
  saved: [Nightly],
  so_far: Total?,
  later: [Nightly],
  night: Date,
  counts: Counts,
) -> Bool {
  saved.map(row => row.night) == [night] + later.map(row => row.night)
    and every earlier: List<Nightly> {
      if ends_with(earlier, so_far, night) {
        is_added(earlier + later, earlier + saved, night, counts)
      }
    }
}

spec fn ends_with(earlier: [Nightly], so_far: Total?, night: Date) -> Bool {
  earlier.last()?.total == so_far and every row in earlier { row.night <= night }
}

// Returns the rows to save for an accepted run. `so_far` is the total at the end of its night, and
// `later` has the rows after that, since a run may be evaluated after those of a later night.
pub fn with_run(so_far: Total?, later: [Nightly], night: Date, counts: Counts) -> List<Nightly> {
  require later.all(row => night < row.night)
  claim adds_run(result, so_far, later, night, counts)

  var rows: List<Nightly> = [Nightly { night, total: plus_run(so_far, counts) }]
  for row in later {
    rows.push(Nightly { night: row.night, total: plus_run(row.total, counts) })
  }

  prove every earlier: List<Nightly> {
    if ends_with(earlier, so_far, night) {
      is_added(earlier + later, earlier + rows, night, counts)
    }
  } by {
    later_rows_follow(earlier, so_far, rows[0], later, rows[1..], counts)
  }

  rows
}

spec fn is_sum(after: Total, total: Total?, counts: Counts) -> Bool {
  every figure: Figure {
    figure_in(after, figure)
      == figure_in(Total { runs: 1, counts }, figure)
        + if total is some(before) { figure_in(before, figure) } else { 0 }
  }
}

fn plus_run(total: Total?, counts: Counts) -> Total {
  claim is_sum(result, total, counts)

  match total {
    some(before) => Total { runs: before.runs + 1, counts: sum(before.counts, counts) }
    none => Total { runs: 1, counts }
  }
}

// ## The totals are the sum of the accepted runs

pub data Run { night: Date, verdict: Verdict }

// What a run should add to one night's figure, for the group at this position in its counts.
fn share_of(run: Run, group: Int, night: Date, figure: Figure) -> Int {
  :accepted(all) = run.verdict else return 0
  counts = all.get(group) else return 0
  if run.night <= night { figure_in(Total { runs: 1, counts }, figure) } else { 0 }
}

pub spec fn adds_up(
  rows: [Nightly],
  runs: Map<Int, Run>,
  group: Int,
  night: Date,
  figure: Figure,
) -> Bool {
  through(rows, night, figure) == maps.sum(runs, run => share_of(run, group, night, figure))
}

// The server never loads all of the runs, so this is only a theorem. totals.add_run claims that it
// takes these same steps: it adds the `contribution`, and saves rows that meet `adds_run`.
pub fn keeps_adding_up(
  earlier: List<Nightly>,
  later: [Nightly],
  edit runs: Map<Int, Run>,
  id: Int,
  run: Run,
  group: Int,
  night: Date,
  figure: Figure,
) -> List<Nightly> {
  require earlier.all(row => row.night <= run.night) and later.all(row => run.night < row.night)
  claim if succeeds and adds_up(earlier + later, old runs, group, night, figure) {
    adds_up(earlier + result, runs, group, night, figure)
  }

  // That sum is over the new run and all the earlier ones.
  claim if succeeds {
    not (old runs).has(id) and every other: Int {
      runs.get(other) == if other == id { some(run) } else { (old runs).get(other) }
    }
  }

  maps.insert(edit runs, id, run)
  counts = contribution(run.verdict).get(group) else return copy later
  with_run(earlier.last()?.total, later, run.night, counts)
}
