// Decides whether a run passed, and describes the samples that failed it.
import json { Json }
import ./cover { CrossRule, Group, selects }
import ./cross { picks_of }
import ./signals { Kind, Signal, Value, holds }
import ./tally { Counts, Sample, Tally, is_illegal, is_in_cross_bin }

// Only an accepted run has counts, one for each of its groups, so no other can add to the totals.
pub type Verdict = accepted(List<Counts>) | failed(List<IllegalSample>) | unreadable

// A group's first illegal sample. `rules` names the illegal cross rules that it matched.
pub data IllegalSample { group: Text, time: u64, values: List<SampledValue>, rules: List<Text> }
pub IllegalSample is Json { writes_null = true }

pub data SampledValue { signal: Text, value: Value, bin: Text?, kind: Kind? }
pub SampledValue is Json { writes_null = true }

// An illegal sample fails a run even if its trace turns out to be malformed further on.
pub fn decide(tallies: [Tally], is_well_formed: Bool) -> Verdict {
  claim (result is :failed(_)) == any tally in tallies {
    any sample in tally.seen { is_illegal(tally.group, sample.values) }
  }

  claim (result is :accepted(_)) == (is_well_formed and result is not :failed(_))
  claim if result is :accepted(counts) { counts == tallies.map(tally => tally.counts) }

  // The report has each group's first illegal sample and nothing else, earliest first.
  claim if result is :failed(reported) {
    every tally in tallies {
      if tally.first_illegal is not none {
        any each in reported { is_report_of(each, tally) }
      }
    }
  }

  claim if result is :failed(reported) {
    every each in reported {
      any tally in tallies { is_report_of(each, tally) }
    }
  }

  claim if result is :failed(reported) {
    reported.size == tallies.count(tally => tally.first_illegal is not none)
      and every at in 1..reported.size { reported[at - 1].time <= reported[at].time }
  }

  // Nobody is told that a sample failed their run without being told why.
  claim if result is :failed(reported) {
    every each in reported { gives_a_reason(each) }
  }

  var illegal = List<IllegalSample>()
  for tally in tallies {
    if tally.first_illegal is some(sample) { illegal.push(describe(tally.group, sample)) }
  }

  if not illegal.is_empty() { return :failed(illegal.sorted_by(sample => sample.time)) }
  if is_well_formed { :accepted(tallies.map(tally => copy tally.counts)) } else { :unreadable }
}

spec fn is_report_of(reported: IllegalSample, tally: Tally) -> Bool {
  tally.first_illegal is some(sample) and names(reported, tally.group, sample)
}

spec fn names(reported: IllegalSample, group: Group, sample: Sample) -> Bool {
  opaque

  reported.group == group.name
    and reported.time == sample.time
    and shows_values(reported.values, group.signals, sample.values)
    and reported.rules
      == group.rules.filter(rule => is_broken(rule, group, sample.values)).map(rule => rule.name)
}

spec fn shows_values(shown: [SampledValue], signals: [Signal], values: [Value]) -> Bool {
  shown.size == signals.size
    and values.size == signals.size
    and every at in 0..signals.size { shows(shown[at], signals[at], values[at]) }
}

// A value is shown with the name and the kind of the bin that holds it, or with neither.
spec fn shows(shown: SampledValue, signal: Signal, value: Value) -> Bool {
  shown.signal == signal.name
    and shown.value == value
    and if any bin in signal.bins { holds(bin, value) } {
      every bin in signal.bins {
        if holds(bin, value) { shown.bin == some(bin.name) and shown.kind == some(bin.kind) }
      }
    } else {
      shown.bin is none and shown.kind is none
    }
}

// Whether this is an illegal rule that marks the cross bin which the values fall into.
spec fn is_broken(rule: CrossRule, group: Group, values: [Value]) -> Bool {
  rule.kind is :illegal and any number in 0..group.cross_kinds.size {
    is_in_cross_bin(group.signals, number, values)
      and selects(rule, group.signals, picks_of(group.signals, number))
  }
}

spec fn gives_a_reason(reported: IllegalSample) -> Bool {
  not reported.rules.is_empty() or any sampled in reported.values { sampled.kind == some(:illegal) }
}

fn describe(group: Group, sample: Sample) -> IllegalSample {
  require sample.values.size == group.signals.size
  claim names(result, group, sample)
  claim result.time == sample.time
  claim if is_illegal(group, sample.values) { gives_a_reason(result) }

  values = List.filled_by(group.signals.size, at => show(group.signals[at], sample.values[at]))
  rules = broken_rules(group, sample.values)
  IllegalSample { group: group.name, time: sample.time, values, rules }
}

fn show(signal: Signal, value: Value) -> SampledValue {
  claim shows(result, signal, value)

  at = signal.bin_of(value)
    else return SampledValue { signal: signal.name, value, bin: none, kind: none }
  SampledValue { signal: signal.name, value, bin: signal.bins[at].name, kind: signal.bins[at].kind }
}

fn broken_rules(group: Group, values: [Value]) -> List<Text> {
  require values.size == group.signals.size
  claim result == group.rules.filter(rule => is_broken(rule, group, values)).map(rule => rule.name)

  number = cross.bin_of(group.signals, values) else return []
  picks = cross.picks(group.signals, number)
  var broken = List<Text>()
  for rule in group.rules {
    if rule.kind is :illegal and matches(rule, group.signals, picks) { broken.push(rule.name) }
  }

  broken
}

fn matches(rule: CrossRule, signals: [Signal], picks: [Int]) -> Bool {
  proved require cross.is_combination(signals, picks)
  claim result == selects(rule, signals, picks)

  for at, signal in signals {
    bin_names = rule.when.get(signal.name) else continue
    if not bin_names.has(signal.bins[picks[at]].name) { return false }
  }

  true
}
