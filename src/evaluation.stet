// Samples one trace for some cover groups, a chunk at a time.
import json { Json }
import ./cover { Edge, Group }
import ./signals { Value }
import ./tally { Tally }
import ./vcd { Malformed }
import ./verdict { Verdict }

// The slots in which the reader keeps a group's clock and signals.
data Wiring { clock: Size, signals: List<Size> }

// `wirings` has one for each of `tallies`.
pub type Evaluation {
  reader: vcd.Reader,
  wirings: List<Wiring>,
  tallies: List<Tally>,
  pub readonly malformed: Malformed? = none,
}

pub fn Evaluation.new(take groups: List<Group>) -> Evaluation {
  var slots = Map<Text, Size>(), wirings = List<Wiring>(), tallies = List<Tally>()
  for group in take groups {
    clock = slot_for(edit slots, group.clock)
    signals = group.signals.map(signal => slot_for(edit slots, signal.name))
    wirings.push(Wiring { clock, signals })
    tallies.push(Tally(group))
  }

  Evaluation { reader: vcd.Reader(slots.keys()), wirings, tallies }
}

fn slot_for(edit slots: Map<Text, Size>, name: Str) -> Size {
  next = slots.size
  slots.get_or_insert(name, next)
}

// Whatever follows a malformed part of the trace is left unread.
pub fn Evaluation.add(edit self, chunk: [u8]) {
  if @malformed is not none { return }
  @reader.add(
    chunk,
    (time, before, after) => sample(edit @tallies, @wirings, time, before, after),
  ) catch malformed {
    @malformed = malformed
  }
}

// As a flip-flop would, a sample sees the values from just before the edge.
fn sample(edit tallies: [Tally], wirings: [Wiring], time: u64, before: [Value], after: [Value]) {
  for at, wiring in wirings {
    if edge_between(before[wiring.clock], after[wiring.clock]) == tallies[at].group.edge {
      tallies[at].add(time, wiring.signals.map(slot => before[slot]))
    }
  }
}

table edge_between(before: Value, after: Value) -> Edge? {
  some(0) | some(1) => :rising
  some(1) | some(0) => :falling
  _       | _       => none
}

// What a run's report says about one group. A signal or a clock that the trace lacks is missing.
pub data GroupSummary is Json { name: Text, samples: Int, missing_signals: List<Text> }

pub data Outcome {
  verdict: Verdict,
  timescale: Text?,
  groups: List<GroupSummary>,
  malformed: Malformed?,
}

pub fn Evaluation.finish(take self) -> Outcome {
  var ended = self
  ended.read_to_end()

  // A simulator may die just after an illegal sample, before it writes another time.
  ended.reader.end_time_step(
    (time, before, after) => sample(edit ended.tallies, ended.wirings, time, before, after)
  )
  Outcome {
    verdict: verdict.decide(ended.tallies, is_well_formed: ended.malformed is none),
    timescale: ended.reader.timescale,
    groups: List.filled_by(ended.tallies.size, at => ended.summarize(at)),
    malformed: ended.malformed,
  }
}

fn Evaluation.read_to_end(edit self) {
  if @malformed is not none { return }
  @reader.finish(
    (time, before, after) => sample(edit @tallies, @wirings, time, before, after)
  ) catch malformed {
    @malformed = malformed
  }
}

fn Evaluation.summarize(self, at: Int) -> GroupSummary {
  group = @tallies[at].group
  wiring = @wirings[at]
  var missing_signals = List<Text>()
  if not @reader.is_declared(wiring.clock) { missing_signals.push(group.clock) }
  for position, slot in wiring.signals {
    if not @reader.is_declared(slot) { missing_signals.push_unique(group.signals[position].name) }
  }

  GroupSummary { name: group.name, samples: @tallies[at].counts.samples, missing_signals }
}
