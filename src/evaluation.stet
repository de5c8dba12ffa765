// Samples one trace for some cover groups, a chunk at a time.
import json { Json }
import ./cover { Group }
import ./sampler { Sampler }
import ./tally { Tally }
import ./vcd { Malformed }
import ./verdict { Verdict }

pub type Evaluation {
  reader: vcd.Reader,
  sampler: Sampler,
  pub readonly malformed: Malformed? = none,
}

pub fn Evaluation.new(take groups: List<Group>) -> Evaluation {
  sampler = Sampler(groups)
  Evaluation { reader: vcd.Reader(sampler.names()), sampler }
}

// Whatever follows a malformed part of the trace is left unread.
pub fn Evaluation.add(edit self, chunk: [u8]) {
  if @malformed is not none { return }
  @reader.add(chunk, (time, slot, value) => @sampler.add(time, slot, value)) catch malformed {
    @malformed = malformed
  }
}

// What a run's report says about one group. A signal or a clock that the trace lacks is missing.
pub data GroupSummary is Json { name: Text, samples: Int, missing_signals: List<Text> }

pub data Outcome {
  verdict: Verdict,
  timescale: Text?,
  groups: List<GroupSummary>,
  malformed: Malformed?,
}

pub fn Evaluation.finish(take self) -> Outcome {
  var ended = self
  ended.read_to_end()
  ended.conclude()
}

fn Evaluation.read_to_end(edit self) {
  if @malformed is not none { return }
  @reader.finish((time, slot, value) => @sampler.add(time, slot, value)) catch malformed {
    @malformed = malformed
  }
}

fn Evaluation.conclude(take self) -> Outcome {
  Evaluation { reader, sampler, malformed } = take self
  tallies = sampler.finish()
  Outcome {
    verdict: verdict.decide(tallies, is_well_formed: malformed is none),
    timescale: reader.timescale,
    groups: tallies.map(tally => summarize(tally, reader)),
    malformed,
  }
}

fn summarize(tally: Tally, reader: vcd.Reader) -> GroupSummary {
  group = tally.group
  var missing_signals = List<Text>()
  if not reader.is_declared(group.clock) { missing_signals.push(group.clock) }
  for signal in group.signals {
    if not reader.is_declared(signal.name) { missing_signals.push_unique(signal.name) }
  }

  GroupSummary { name: group.name, samples: tally.counts.samples, missing_signals }
}
