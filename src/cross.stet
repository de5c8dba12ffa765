// The cross of some signals has a cross bin for each combination of one bin from every signal.
// Cross bins are numbered from 0, like digits, with the last signal's bin changing fastest.
import ./signals { Signal, Value, holds }

pub const max_cross_bins = 100_000

pub spec fn cross_size(signals: [Signal]) -> Int {
  claim result >= 0

  last = signals.last() else return 1
  cross_size(signals[..signals.size - 1]) * last.bins.size
}

// The position of each signal's bin in the cross bin with this number.
pub spec fn picks_of(signals: [Signal], number: Int) -> [Int] {
  claim result.size == signals.size
  claim if 0 <= number < cross_size(signals) { is_combination(signals, result) }

  last = signals.last() else return []
  size = max(last.bins.size, 1)
  picks_of(signals[..signals.size - 1], number / size) + [number % size]
}

pub spec fn is_combination(signals: [Signal], picks: [Int]) -> Bool {
  picks.size == signals.size
    and every at in 0..picks.size { 0 <= picks[at] < signals[at].bins.size }
}

// Whether each of the sample's values is in the bin that's picked for its signal.
pub spec fn falls_into(signals: [Signal], picks: [Int], sample: [Value]) -> Bool {
  is_combination(signals, picks)
    and sample.size == signals.size
    and every at in 0..picks.size { holds(signals[at].bins[picks[at]], sample[at]) }
}

spec fn number_of(signals: [Signal], picks: [Int]) -> Int {
  last = signals.last() else return 0
  pick = picks.last() else return 0
  number_of(signals[..signals.size - 1], picks[..picks.size - 1]) * last.bins.size + pick
}

// Every combination has a cross bin.
pub proof fn no_combination_is_missed(signals: [Signal], picks: [Int]) {
  require is_combination(signals, picks)
  claim 0 <= number_of(signals, picks) < cross_size(signals)
  claim picks_of(signals, number_of(signals, picks)) == picks

  if signals.size > 0 {
    no_combination_is_missed(signals[..signals.size - 1], picks[..picks.size - 1])
  }
}

// No two cross bins have the same combination.
pub proof fn no_combination_is_repeated(signals: [Signal], number: Int) {
  require 0 <= number < cross_size(signals)
  claim number_of(signals, picks_of(signals, number)) == number

  if signals.last() is some(last) {
    no_combination_is_repeated(signals[..signals.size - 1], number / last.bins.size)
  }
}

// No sample falls into two cross bins.
pub proof fn cross_bins_never_overlap(signals: [Signal], one: Int, other: Int, sample: [Value]) {
  require 0 <= one < cross_size(signals) and 0 <= other < cross_size(signals)
  claim if falls_into(signals, picks_of(signals, one), sample)
      and falls_into(signals, picks_of(signals, other), sample) {
    one == other
  }

  no_combination_is_repeated(signals, one)
  no_combination_is_repeated(signals, other)
  prove if falls_into(signals, picks_of(signals, one), sample)
      and falls_into(signals, picks_of(signals, other), sample) {
    picks_of(signals, one) == picks_of(signals, other)
  }
}

// Returns how many cross bins the signals have, or none if that's over the limit.
pub fn count_bins(signals: [Signal]) -> Size? {
  claim if result is some(count) { count == cross_size(signals) and count <= max_cross_bins }

  var count = 1
  for signal in signals {
    count *= signal.bins.size
    if count > max_cross_bins { return none }
  }

  count
}

pub fn picks(signals: [Signal], number: Int) -> List<Int> {
  proved require 0 <= number < cross_size(signals)
  claim result == picks_of(signals, number)

  var found = List<Int>(), rest = number
  for at, signal in reverse signals {
    invariant picks_of(signals[..at], rest) + found == picks_of(signals, number)

    found.insert(0, rest % signal.bins.size)
    rest /= signal.bins.size
  }

  found
}

// Returns the number of the cross bin that a sample falls into. It has none if any of its values is
// in no bin.
pub fn bin_of(signals: [Signal], sample: [Value]) -> Size? {
  require sample.size == signals.size
  claim if result is some(number) { number < cross_size(signals) }
  claim every number in 0..cross_size(signals) {
    falls_into(signals, picks_of(signals, number), sample) == (result == some(number))
  }

  var found = 0
  spec var picked: List<Int> = []
  for at, signal in signals {
    invariant picked.size == at and found >= 0
    invariant falls_into(signals[..at], picked, sample[..at])
    invariant found == number_of(signals[..at], picked)

    bin = try signal.bin_of(sample[at])
    found = found * signal.bins.size + bin
    spec picked = picked + [bin]
  }

  // The sample is in the cross bin that was found, and in no other.
  proof no_combination_is_missed(signals, picked)
  prove every number in 0..cross_size(signals) {
    if falls_into(signals, picks_of(signals, number), sample) { number == found }
  } by {
    no_combination_is_repeated(signals, number)
    prove if falls_into(signals, picks_of(signals, number), sample) {
      picks_of(signals, number) == picked
    }
  }

  found
}
