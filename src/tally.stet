// Counts the samples that one run takes of one cover group.
import json { Json }
import ./cover { Group }
import ./cross { falls_into, picks_of }
import ./signals { Signal, Value, holds }

// How many samples were taken, and how many of them fell into each bin of each signal, and into
// each cross bin. The clock's other edges were skipped or undecided.
pub data Counts {
  samples: Int,
  skipped: Int = 0,
  undecided: Int = 0,
  bins: List<List<Int>>,
  cross_bins: List<Int>,
}

pub Counts is Json { is_saved = true }

pub fn Counts.zero(group: Group) -> Counts {
  claim result.fits(group) and result.samples == 0 and result.skipped == 0 and result.undecided == 0
  claim every hits in result.bins {
    every count in hits { count == 0 }
  }

  claim every count in result.cross_bins { count == 0 }

  Counts {
    samples: 0,
    bins: group.signals.map(signal => List.filled(signal.bins.size, 0)),
    cross_bins: List.filled(group.cross_kinds.size, 0),
  }
}

pub fn Counts.fits(self, group: Group) -> Bool {
  @cross_bins.size == group.cross_kinds.size
    and @bins.size == group.signals.size
    and every at in 0..@bins.size { @bins[at].size == group.signals[at].bins.size }
}

// `values` has one for each of the group's signals. `time` is in the trace's own unit.
pub data Sample { time: u64, values: List<Value> }

// It's copied for each turn of an evaluation, so the group is shared.
pub type Tally {
  pub readonly group: Frozen<Group>,
  pub readonly counts: Counts,
  pub readonly first_illegal: Sample? = none,
  pub readonly seen: ProofOnly<List<Sample>> = proof_only([]),
}
  claim @counts.fits(@group) and @counts.samples == @seen.size

  // A bin's count is the number of samples whose value it holds.
  claim every at in 0..@group.signals.size {
    every bin in 0..@group.signals[at].bins.size {
      @counts.bins[at][bin]
        == @seen.count(sample => is_in_bin(@group.signals, at, bin, sample.values))
    }
  }

  // A cross bin's count is the number of samples that match it.
  claim every number in 0..@group.cross_kinds.size {
    @counts.cross_bins[number]
      == @seen.count(sample => is_in_cross_bin(@group.signals, number, sample.values))
  }

  // The first illegal sample is kept, and no other kind of sample is.
  claim match @seen.find_where(sample => is_illegal(@group, sample.values)) {
    some(at) => @first_illegal == some(@seen[at])
    none => @first_illegal is none
  }

pub spec fn is_in_bin(signals: [Signal], at: Int, pick: Int, values: [Value]) -> Bool {
  signals.get(at) is some(signal)
    and signal.bins.get(pick) is some(bin)
    and values.get(at) is some(value)
    and holds(bin, value)
}

pub spec fn is_in_cross_bin(signals: [Signal], number: Int, values: [Value]) -> Bool {
  falls_into(signals, picks_of(signals, number), values)
}

pub spec fn is_in_illegal_bin(signals: [Signal], values: [Value]) -> Bool {
  any at in 0..signals.size {
    any bin in 0..signals[at].bins.size {
      signals[at].bins[bin].kind is :illegal and is_in_bin(signals, at, bin, values)
    }
  }
}

pub spec fn is_illegal(group: Group, values: [Value]) -> Bool {
  is_in_illegal_bin(group.signals, values) or any number in 0..group.cross_kinds.size {
    group.cross_kinds[number] is :illegal and is_in_cross_bin(group.signals, number, values)
  }
}

pub fn Tally.new(take group: Group) -> Tally {
  claim identical(result.group, group) and result.seen.size == 0
  claim result.counts.skipped == 0 and result.counts.undecided == 0

  counts = Counts.zero(group)
  Tally { group: Frozen.of(group), counts }
}

pub fn Tally.add(edit self, time: u64, values: [Value]) {
  require values.size == @group.signals.size
  claim identical(@group, old @group)
  claim @seen == old @seen + [Sample { time, values }]
  claim @counts.skipped == old @counts.skipped and @counts.undecided == old @counts.undecided

  has_illegal_bin = add_to_bins(edit @counts.bins, @group.signals, values)
  var is_illegal_cross = false
  if cross.bin_of(@group.signals, values) is some(number) {
    @counts.cross_bins[number] += 1
    is_illegal_cross = @group.cross_kinds[number] is :illegal
  }

  if (has_illegal_bin or is_illegal_cross) and @first_illegal is none {
    @first_illegal = Sample { time, values: copy values }
  }

  @counts.samples += 1
  @seen = proof_only(@seen + [Sample { time, values }])
}

pub fn Tally.add_skipped(edit self) { @counts.skipped += 1 }

pub fn Tally.add_undecided(edit self) { @counts.undecided += 1 }

// Returns whether any of the values is in an illegal bin.
fn add_to_bins(edit hits: List<List<Int>>, signals: [Signal], values: [Value]) -> Bool {
  proved require values.size == signals.size and hits.size == signals.size
  proved require every at in 0..hits.size { hits[at].size == signals[at].bins.size }
  claim hits.size == signals.size
    and every at in 0..hits.size { hits[at].size == signals[at].bins.size }
  claim every at in 0..hits.size {
    every bin in 0..hits[at].size {
      hits[at][bin] == (old hits)[at][bin] + if is_in_bin(signals, at, bin, values) { 1 } else { 0 }
    }
  }

  claim result == is_in_illegal_bin(signals, values)

  var has_illegal = false
  for at, signal in signals {
    bin = signal.bin_of(values[at]) else continue
    hits[at][bin] += 1
    if signal.bins[bin].kind is :illegal { has_illegal = true }
  }

  has_illegal
}
