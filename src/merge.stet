// Adds a run's counts to a group's totals.
import maps
import ./tally { Counts }
import ./verdict { Verdict }

// Returns what a run adds to the totals: the counts for each of its groups, or nothing at all.
pub fn contribution(verdict: Verdict) -> [Counts] {
  claim if verdict is :accepted(counts) { result == counts } else { result.is_empty() }

  if verdict is :accepted(counts) { counts } else { [] }
}

// One of the numbers in a Counts.
pub type Counter = samples | bin(signal: Int, bin: Int) | cross_bin(Int)

// It's 0 for a bin that the group doesn't have.
pub fn count_at(counts: Counts, counter: Counter) -> Int {
  match counter {
    :samples => counts.samples
    :bin(signal, bin) => (counts.bins.get(signal) else return 0).get(bin) else 0
    :cross_bin(number) => counts.cross_bins.get(number) else 0
  }
}

pub fn have_same_shape(one: Counts, other: Counts) -> Bool {
  one.cross_bins.size == other.cross_bins.size
    and one.bins.size == other.bins.size
    and every at in 0..one.bins.size { one.bins[at].size == other.bins[at].size }
}

pub fn sum(total: Counts, run: Counts) -> Counts {
  require have_same_shape(total, run)
  claim have_same_shape(result, total)
  claim every counter: Counter {
    count_at(result, counter) == count_at(total, counter) + count_at(run, counter)
  }

  Counts {
    samples: total.samples + run.samples,
    bins: List.filled_by(total.bins.size, at => add_each(total.bins[at], run.bins[at])),
    cross_bins: add_each(total.cross_bins, run.cross_bins),
  }
}

fn add_each(one: [Int], other: [Int]) -> List<Int> {
  List.filled_by(one.size, at => one[at] + other[at])
}

// Returns what was added to `earlier` to make `total`.
pub fn difference(total: Counts, earlier: Counts) -> Counts {
  require have_same_shape(total, earlier)
  claim have_same_shape(result, total)
  claim every counter: Counter {
    count_at(result, counter) == count_at(total, counter) - count_at(earlier, counter)
  }

  Counts {
    samples: total.samples - earlier.samples,
    bins: List.filled_by(total.bins.size, at => subtract_each(total.bins[at], earlier.bins[at])),
    cross_bins: subtract_each(total.cross_bins, earlier.cross_bins),
  }
}

fn subtract_each(one: [Int], other: [Int]) -> List<Int> {
  List.filled_by(one.size, at => one[at] - other[at])
}

// ## The totals are the sum of the accepted runs
// The server keeps these in its database, and never loads all of the runs. This is the same step on
// values, for the group at one position in the runs' counts.

fn accepted_count(verdict: Verdict, group: Int, counter: Counter) -> Int {
  :accepted(counts) = verdict else return 0
  count_at(counts.get(group) else return 0, counter)
}

pub spec fn adds_up(total: Counts, runs: Map<Int, Verdict>, group: Int, counter: Counter) -> Bool {
  count_at(total, counter) == maps.sum(runs, verdict => accepted_count(verdict, group, counter))
}

pub fn keeps_adding_up(
  edit total: Counts,
  edit runs: Map<Int, Verdict>,
  id: Int,
  verdict: Verdict,
  group: Int,
  counter: Counter,
) {
  claim if adds_up(old total, old runs, group, counter) { adds_up(total, runs, group, counter) }

  maps.insert(edit runs, id, verdict)
  if contribution(verdict).get(group) is some(counts) { total = sum(total, counts) }
}
