// Decides whether a run passed, and describes the samples that failed it.
import json { Json }
import ./cover { Group }
import ./signals { Kind, Value }
import ./tally { Counts, Sample, Tally, is_illegal }

// Only an accepted run has counts, one for each of its groups, so no other can add to the totals.
pub type Verdict = accepted(List<Counts>) | failed(List<IllegalSample>) | unreadable

// A group's first illegal sample. `rules` names the illegal cross rules that it matched.
pub data IllegalSample { group: Text, time: u64, values: List<SampledValue>, rules: List<Text> }
pub IllegalSample is Json { writes_null = true }

pub data SampledValue { signal: Text, value: Value, bin: Text?, kind: Kind? }
pub SampledValue is Json { writes_null = true }

// An illegal sample fails a run even if its trace turns out to be malformed further on.
pub fn decide(tallies: [Tally], is_well_formed: Bool) -> Verdict {
  claim (result is :failed(_)) == any tally in tallies {
    any sample in tally.seen { is_illegal(tally.group, sample.values) }
  }

  claim (result is :accepted(_)) == (is_well_formed and result is not :failed(_))
  claim if result is :accepted(counts) { counts == tallies.map(tally => tally.counts) }
  claim if result is :failed(reported) {
    every tally in tallies {
      if tally.first_illegal is some(sample) {
        any each in reported { names(each, tally.group, sample) }
      }
    }
  }

  var illegal = List<IllegalSample>()
  for tally in tallies {
    if tally.first_illegal is some(sample) { illegal.push(describe(tally.group, sample)) }
  }

  if not illegal.is_empty() { return :failed(illegal.sorted_by(sample => sample.time)) }
  if is_well_formed { :accepted(tallies.map(tally => copy tally.counts)) } else { :unreadable }
}

spec fn names(reported: IllegalSample, group: Group, sample: Sample) -> Bool {
  reported.group == group.name
    and reported.time == sample.time
    and reported.values.map(each => each.signal) == group.signals.map(signal => signal.name)
    and reported.values.map(each => each.value) == sample.values
}

fn describe(group: Group, sample: Sample) -> IllegalSample {
  require sample.values.size == group.signals.size
  claim names(result, group, sample)

  var values = List<SampledValue>()
  for at, signal in group.signals {
    value = sample.values[at]
    values.push(match signal.bin_of(value) {
      some(bin) => SampledValue {
        signal: signal.name,
        value,
        bin: signal.bins[bin].name,
        kind: signal.bins[bin].kind,
      }
      none => SampledValue { signal: signal.name, value, bin: none, kind: none }
    })
  }

  IllegalSample { group: group.name, time: sample.time, values, rules: broken_rules(group, values) }
}

fn broken_rules(group: Group, values: [SampledValue]) -> List<Text> {
  group.rules
    .filter(rule => rule.kind is :illegal and values.all(sampled => matches(rule, sampled)))
    .map(rule => copy rule.name)
}

fn matches(rule: cover.CrossRule, sampled: SampledValue) -> Bool {
  bin = sampled.bin else return false
  bin_names = rule.when.get(sampled.signal) else return true
  bin_names.has(bin)
}
