// Samples one trace for some cover groups, a chunk at a time.
import json { Json }
import ./cover { Group }
import ./header { Header }
import ./malformed { Malformed }
import ./sampler { Sampler }
import ./samples { count_of, decision_at, end_of_time, is_tally_of, values_before }
import ./tally { Counts, Tally, is_illegal }
import ./vcd
import ./verdict { Verdict }

pub type Evaluation {
  reader: vcd.Reader,
  sampler: Sampler,
  pub readonly malformed: Malformed? = none,
}

pub spec fn Evaluation.groups(self) -> [Group] { @sampler.groups() }

pub fn Evaluation.new(take groups: List<Group>) -> Evaluation {
  claim identical(result.groups(), old groups) and result.sampler.changes().is_empty()

  sampler = Sampler(groups)
  Evaluation { reader: vcd.Reader(sampler.names()), sampler }
}

// Whatever follows a malformed part of the trace is left unread.
pub fn Evaluation.add(edit self, chunk: [u8]) {
  claim identical(@groups(), (old self).groups())

  if @malformed is not none { return }
  @reader.add(chunk, (time, slot, value) => @sampler.add(time, slot, value)) catch malformed {
    @malformed = malformed
  }
}

pub fn Evaluation.work_done(self) -> Int { @sampler.work_done }

// What a run's report says about one group. A signal or a clock that the trace lacks is missing.
pub data GroupSummary is Json {
  name: Text,
  samples: Int,
  skipped: Int = 0,
  undecided: Int = 0,
  missing_signals: List<Text>,
}

pub data Outcome {
  verdict: Verdict,
  timescale: Text?,
  groups: List<GroupSummary>,
  malformed: Malformed?,
}

pub fn Evaluation.finish(take self) -> Outcome {
  var ended = self
  ended.read_to_end()
  ended.conclude()
}

fn Evaluation.read_to_end(edit self) {
  claim identical(@groups(), (old self).groups())

  if @malformed is not none { return }
  @reader.finish((time, slot, value) => @sampler.add(time, slot, value)) catch malformed {
    @malformed = malformed
  }
}

spec fn has_illegal_sample(changes: [samples.Change], group: Group) -> Bool {
  any time: u64 {
    decision_at(changes, group, time) == :sampled
      and is_illegal(group, values_before(changes, group, time))
  }
}

// Tally's claims say what the counts of some samples are.
spec fn are_counts_of(counts: Counts, changes: [samples.Change], group: Group) -> Bool {
  any tally: Tally {
    identical(tally.group, group)
      and is_tally_of(tally, changes, end_of_time)
      and tally.counts == counts
  }
}

// The verdict follows from the changes that the reader found. Finding them is only tested.
fn Evaluation.conclude(take self) -> Outcome {
  spec changes = (old self).sampler.changes()
  spec groups = (old self).groups()
  claim (result.verdict is :failed(_)) == any group in groups { has_illegal_sample(changes, group) }
  claim (result.verdict is :accepted(_))
    == ((old self).malformed is none and result.verdict is not :failed(_))
  claim if result.verdict is :accepted(counts) {
    counts.size == groups.size
      and every at, group in groups { are_counts_of(counts[at], changes, group) }
  }

  // Whatever the verdict, each group's edges are counted as what they were.
  claim result.groups.size == groups.size and every at, group in groups {
    result.groups[at].samples == count_of(changes, group, :sampled, end_of_time)
      and result.groups[at].skipped == count_of(changes, group, :skipped, end_of_time)
      and result.groups[at].undecided == count_of(changes, group, :undecided, end_of_time)
  }

  Evaluation { reader, sampler, malformed } = take self
  tallies = sampler.finish()
  prove every at, tally in tallies {
    has_illegal_sample(changes, groups[at])
      == any sample in tally.seen { is_illegal(tally.group, sample.values) }
  }

  var summaries = List<GroupSummary>()
  for tally in tallies { summaries.push(summarize(tally, reader.header)) }
  Outcome {
    verdict: verdict.decide(tallies, is_well_formed: malformed is none),
    timescale: reader.header.timescale,
    groups: summaries,
    malformed,
  }
}

fn summarize(tally: Tally, header: Header) -> GroupSummary {
  claim result.samples == tally.counts.samples
    and result.skipped == tally.counts.skipped
    and result.undecided == tally.counts.undecided

  group = tally.group
  var missing_signals = List<Text>()
  if not header.is_declared(group.clock) { missing_signals.push(group.clock) }
  for signal in group.signals {
    if not header.is_declared(signal.name) { missing_signals.push_unique(signal.name) }
  }

  for name in group.sample_when.signals() {
    if not header.is_declared(name) { missing_signals.push_unique(name) }
  }

  Counts { samples, skipped, undecided, .. } = tally.counts
  GroupSummary { name: group.name, samples, skipped, undecided, missing_signals }
}
