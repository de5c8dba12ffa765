// Says what a sample is, for the claims of the code that takes them. None of this runs. It goes by
// signals' names and a trace's changes alone, and knows nothing of slots.
import ./conditions { Condition, Decision, Truth, decision_of, truth_of }
import ./cover { Group }
import ./signals { Value }
import ./tally { Sample, Tally }

part proofs/samples

pub spec data Change { time: u64, signal: Text, value: Value }

// The last value that a signal was given before `time`.
pub spec fn value_before(changes: [Change], signal: Text, time: Int) -> Value {
  last = changes.last() else return none
  if last.signal == signal and last.time < time { return last.value }
  value_before(changes[..changes.size - 1], signal, time)
}

pub spec fn values_before(changes: [Change], group: Group, time: Int) -> [Value] {
  group.signals.map(signal => value_before(changes, signal.name, time))
}

pub spec fn is_edge(changes: [Change], group: Group, time: Int) -> Bool {
  before = value_before(changes, group.clock, time)
  after = value_before(changes, group.clock, time + 1)
  match group.edge {
    :rising => before == some(0) and after == some(1)
    :falling => before == some(1) and after == some(0)
  }
}

// A signal's value from just before each of the group's edges that come before `end`.
pub spec fn values_at_edges(changes: [Change], group: Group, signal: Text, end: Int) -> [Value] {
  if end <= 0 { return [] }
  earlier = values_at_edges(changes, group, signal, end - 1)
  if not is_edge(changes, group, end - 1) { return earlier }
  earlier + [value_before(changes, signal, end - 1)]
}

spec fn truths_at(changes: [Change], group: Group, asked: [Condition], time: Int) -> [Truth] {
  asked.map(each => truth_of(each, values_at_edges(changes, group, each.signal, time + 1)))
}

// It's none if the group has no edge at this time.
pub spec fn decision_at(changes: [Change], group: Group, time: Int) -> Decision? {
  if not is_edge(changes, group, time) { return none }
  decision_of(
    truths_at(changes, group, group.sample_when.all_of, time),
    truths_at(changes, group, group.sample_when.any_of, time),
  )
}

// How many of the group's edges before `end` have this decision.
pub spec fn count_of(changes: [Change], group: Group, decision: Decision, end: Int) -> Int {
  if end <= 0 { return 0 }
  count_of(changes, group, decision, end - 1)
    + if decision_at(changes, group, end - 1) == decision { 1 } else { 0 }
}

// There's one sample for each of the group's sampled edges before `end`, in order, and no other. As
// a flip-flop would, each has the values from just before its edge.
pub spec fn are_samples(samples: [Sample], changes: [Change], group: Group, end: Int) -> Bool {
  opaque

  (every sample in samples {
    sample.time < end
      and decision_at(changes, group, sample.time) == :sampled
      and sample.values == values_before(changes, group, sample.time)
  })
    and (every at in 1..samples.size { samples[at - 1].time < samples[at].time })
    and every time: u64 {
      if time < end and decision_at(changes, group, time) == :sampled {
        any sample in samples { sample.time == time }
      }
    }
}

pub spec fn is_tally_of(tally: Tally, changes: [Change], end: Int) -> Bool {
  are_samples(tally.seen, changes, tally.group, end)
    and tally.counts.samples == count_of(changes, tally.group, :sampled, end)
    and tally.counts.skipped == count_of(changes, tally.group, :skipped, end)
    and tally.counts.undecided == count_of(changes, tally.group, :undecided, end)
}

// A time is a u64, so this comes after every change.
pub const end_of_time: i128 = 1 << 64

// No edge is lost, and none is counted twice.
pub proof fn each_edge_is_counted_once(tally: Tally, changes: [Change], end: Int) {
  require is_tally_of(tally, changes, end)
  claim tally.counts.samples + tally.counts.skipped + tally.counts.undecided
    == range_list(0, end).count(time => is_edge(changes, tally.group, time))
}

pub proof fn no_conditions_no_edge_left_out(changes: [Change], group: Group, time: Int) {
  require group.sample_when.all_of.is_empty() and group.sample_when.any_of.is_empty()
  claim (decision_at(changes, group, time) == :sampled) == is_edge(changes, group, time)
}

// Garbage is never sampled, whatever `for_edges` is: not in reset, not while every enable is off,
// and not on the strength of an unknown value.
pub proof fn sampled_edges_are_enabled(changes: [Change], group: Group, time: u64) {
  require decision_at(changes, group, time) == :sampled
  claim every condition in group.sample_when.all_of { is_on(changes, condition, time) }
  claim group.sample_when.any_of.is_empty()
    or any condition in group.sample_when.any_of { is_on(changes, condition, time) }
}

spec fn is_on(changes: [Change], condition: Condition, time: Int) -> Bool {
  value_before(changes, condition.signal, time) is some(number)
    and any range in condition.ranges { range.low <= number <= range.high }
}
