// Follows the values that a trace gives its signals, and samples each group at those edges of its
// clock where its conditions hold.
import ./conditions { Condition, Decision, Truth, Watch, decision_of, truth_of }
import ./cover { Edge, Group }
import ./signals { Value }
import ./tally { Sample, Tally }

part proofs/sampler

// ## What a sample is
// These go by signals' names and a trace's changes alone, and know nothing of slots.

pub spec data Change { time: u64, signal: Text, value: Value }

// The last value that a signal was given before `time`.
pub spec fn value_before(changes: [Change], signal: Text, time: Int) -> Value {
  last = changes.last() else return none
  if last.signal == signal and last.time < time { return last.value }
  value_before(changes[..changes.size - 1], signal, time)
}

pub spec fn values_before(changes: [Change], group: Group, time: Int) -> [Value] {
  group.signals.map(signal => value_before(changes, signal.name, time))
}

pub spec fn is_edge(changes: [Change], group: Group, time: Int) -> Bool {
  before = value_before(changes, group.clock, time)
  after = value_before(changes, group.clock, time + 1)
  match group.edge {
    :rising => before == some(0) and after == some(1)
    :falling => before == some(1) and after == some(0)
  }
}

// A signal's value from just before each of the group's edges that come before `end`.
spec fn values_at_edges(changes: [Change], group: Group, signal: Text, end: Int) -> [Value] {
  if end <= 0 { return [] }
  earlier = values_at_edges(changes, group, signal, end - 1)
  if not is_edge(changes, group, end - 1) { return earlier }
  earlier + [value_before(changes, signal, end - 1)]
}

spec fn truths_at(changes: [Change], group: Group, asked: [Condition], time: Int) -> [Truth] {
  asked.map(each => truth_of(each, values_at_edges(changes, group, each.signal, time + 1)))
}

// It's none if the group has no edge at this time.
pub spec fn decision_at(changes: [Change], group: Group, time: Int) -> Decision? {
  if not is_edge(changes, group, time) { return none }
  decision_of(
    truths_at(changes, group, group.sample_when.all_of, time),
    truths_at(changes, group, group.sample_when.any_of, time),
  )
}

// How many of the group's edges before `end` have this decision.
pub spec fn count_of(changes: [Change], group: Group, decision: Decision, end: Int) -> Int {
  if end <= 0 { return 0 }
  count_of(changes, group, decision, end - 1)
    + if decision_at(changes, group, end - 1) == decision { 1 } else { 0 }
}

// There's one sample for each of the group's sampled edges before `end`, in order, and no other. As
// a flip-flop would, each has the values from just before its edge.
pub spec fn are_samples(samples: [Sample], changes: [Change], group: Group, end: Int) -> Bool {
  opaque

  (every sample in samples {
    sample.time < end
      and decision_at(changes, group, sample.time) == :sampled
      and sample.values == values_before(changes, group, sample.time)
  })
    and (every at in 1..samples.size { samples[at - 1].time < samples[at].time })
    and every time: u64 {
      if time < end and decision_at(changes, group, time) == :sampled {
        any sample in samples { sample.time == time }
      }
    }
}

pub spec fn is_tally_of(tally: Tally, changes: [Change], end: Int) -> Bool {
  are_samples(tally.seen, changes, tally.group, end)
    and tally.counts.samples == count_of(changes, tally.group, :sampled, end)
    and tally.counts.skipped == count_of(changes, tally.group, :skipped, end)
    and tally.counts.undecided == count_of(changes, tally.group, :undecided, end)
}

// A time is a u64, so this comes after every change.
pub const end_of_time: i128 = 1 << 64

// No edge is lost, and none is counted twice.
pub proof fn each_edge_is_counted_once(tally: Tally, changes: [Change], end: Int) {
  require is_tally_of(tally, changes, end)
  claim tally.counts.samples + tally.counts.skipped + tally.counts.undecided
    == range_list(0, end).count(time => is_edge(changes, tally.group, time))
}

pub proof fn no_conditions_no_edge_left_out(changes: [Change], group: Group, time: Int) {
  require group.sample_when.all_of.is_empty() and group.sample_when.any_of.is_empty()
  claim (decision_at(changes, group, time) == :sampled) == is_edge(changes, group, time)
}

// Garbage is never sampled, whatever `for_edges` is: not in reset, not while every enable is off,
// and not on the strength of an unknown value.
pub proof fn sampled_edges_are_enabled(changes: [Change], group: Group, time: u64) {
  require decision_at(changes, group, time) == :sampled
  claim every condition in group.sample_when.all_of { is_on(changes, condition, time) }
  claim group.sample_when.any_of.is_empty()
    or any condition in group.sample_when.any_of { is_on(changes, condition, time) }
}

spec fn is_on(changes: [Change], condition: Condition, time: Int) -> Bool {
  value_before(changes, condition.signal, time) is some(number)
    and any range in condition.ranges { range.low <= number <= range.high }
}

// ## The signals' values

// A signal's latest value, the time at which it was set, and what it held before that time.
data Wire { now: Value = none, set_at: u64? = none, before: Value = none }

// Each signal that's wanted has a slot, which is its position in `names`. `changed` has the slots
// that were set at `time`. Nothing visits the others, so a signal costs nothing while it's idle.
type Wires {
  names: List<Text>,
  time: u64 = 0,
  by_slot: List<Wire>,
  changed: List<Size> = [],
  changes: ProofOnly<List<Change>> = proof_only([]),
}
  claim @by_slot.size == @names.size and are_different(@names)
  claim every change in @changes { change.time <= @time }
  claim every slot, wire in @by_slot {
    wire.value_before(@time) == value_before(@changes, @names[slot], @time)
      and wire.now == value_before(@changes, @names[slot], @time + 1)
  }

  claim are_different(@changed) and every slot in @changed { slot < @names.size }
  claim every slot, wire in @by_slot {
    (wire.set_at else 0) <= @time and @changed.has(slot) == (wire.set_at == @time)
  }

fn Wire.value_before(self, time: u64) -> Value {
  if @set_at == time { @before } else { @now }
}

// A slot's value before anything changed at the current time.
fn Wires.before(self, slot: Size) -> Value { @by_slot[slot].value_before(@time) }

fn Wires.edge_of(self, slot: Size) -> Edge? { edge_between(@before(slot), @by_slot[slot].now) }

spec fn are_different<T: Equal>(items: [T]) -> Bool {
  every later in 0..items.size {
    every earlier in 0..later { items[earlier] != items[later] }
  }
}

fn Wires.new(take names: List<Text>) -> Wires {
  proved require are_different(names)

  by_slot = List.filled(names.size, Wire {})
  Wires { names, by_slot }
}

fn Wires.set(edit self, time: u64, slot: Size, value: Value) {
  require time >= @time and slot < @names.size
  claim @names == old @names and @time == time
  claim @changes == old @changes + [Change { time, signal: @names[slot], value }]

  prove every each in 0..@names.size {
    value_before(@changes, @names[each], time + 1) == @by_slot[each].now
      and if time > @time {
        value_before(@changes, @names[each], time) == @by_slot[each].now
      }
  }

  if time > @time {
    @changed.clear()
    @time = time
  }

  edit wire = @by_slot[slot]
  if wire.set_at != time {
    wire.before = wire.now
    wire.set_at = time
    @changed.push(slot)
  }

  wire.now = value
  @changes = proof_only(@changes + [Change { time, signal: @names[slot], value }])
}

// ## Conditions

// A watch for each condition in a list, and the slot of its signal.
data Probes { slots: List<Size>, watches: List<Watch> }
data Gate { all_of: Probes, any_of: Probes }

spec fn are_probes_of(probes: Probes, asked: [Condition], names: [Text]) -> Bool {
  probes.slots.size == asked.size
    and probes.watches.size == asked.size
    and every at in 0..asked.size {
      names.get(probes.slots[at]) == some(asked[at].signal)
        and probes.watches[at].condition == asked[at]
    }
}

spec fn have_seen(watches: [Watch], changes: [Change], group: Group, end: Int) -> Bool {
  every watch in watches {
    watch.seen == values_at_edges(changes, group, watch.condition.signal, end)
  }
}

spec fn is_gate_of(gate: Gate, group: Group, names: [Text], changes: [Change], end: Int) -> Bool {
  are_probes_of(gate.all_of, group.sample_when.all_of, names)
    and are_probes_of(gate.any_of, group.sample_when.any_of, names)
    and have_seen(gate.all_of.watches, changes, group, end)
    and have_seen(gate.any_of.watches, changes, group, end)
}

fn Probes.new(asked: [Condition], slots: Map<Text, Size>) -> Probes {
  Probes { slots: asked.map(each => slots[each.signal]), watches: asked.map(each => Watch(each)) }
}

fn Probes.add_edge(edit self, wires: Wires) {
  claim @slots == old @slots and @watches.size == (old @watches).size
  claim every at, slot in @slots {
    @watches[at].condition == (old @watches)[at].condition
      and @watches[at].seen == (old @watches)[at].seen + [wires.before(slot)]
  }

  for at, slot in @slots { @watches[at].add(wires.before(slot)) }
}

// Every watch has to see every edge, even one that another condition has already decided.
fn Gate.add_edge(edit self, wires: Wires) -> Decision {
  // A group without conditions doesn't pay for them.
  if @all_of.slots.is_empty() and @any_of.slots.is_empty() { return :sampled }

  @all_of.add_edge(wires)
  @any_of.add_edge(wires)
  conditions.decide(@all_of.watches, @any_of.watches)
}

// ## Sampling

// The slots in which a group's clock and signals are kept.
data Wiring { clock: Size, signals: List<Size> }

spec fn is_wiring_of(wiring: Wiring, group: Group, names: [Text]) -> Bool {
  names.get(wiring.clock) == some(group.clock)
    and wiring.signals.size == group.signals.size
    and every at, slot in wiring.signals { names.get(slot) == some(group.signals[at].name) }
}

// For each slot, the positions of the groups whose clock it is.
type Clocked = List<List<Size>>

spec fn is_clocked_of(clocked: Clocked, wirings: [Wiring], slot_count: Int) -> Bool {
  clocked.size == slot_count
    and (every at, wiring in wirings {
      clocked.get(wiring.clock) is some(groups) and groups.has(at)
    })
    and every slot, groups in clocked {
      are_different(groups) and every at in groups { wirings.get(at)?.clock == some(slot) }
    }
}

fn clocked_of(wirings: [Wiring], slot_count: Size) -> Clocked {
  claim is_clocked_of(result, wirings, slot_count)

  var clocked = List<List<Size>>.filled(slot_count, [])
  for at, wiring in wirings { clocked[wiring.clock].push(at) }

  clocked
}

pub type Sampler {
  wires: Wires,
  wirings: List<Wiring>,
  clocked: Clocked,
  gates: List<Gate>,
  tallies: List<Tally>,
  pub readonly edges_shown: Int = 0,  // to each group, rising or falling, as a measure of work
}
  claim are_sampled(@tallies, @gates, @wirings, @wires.names, @wires.changes, @wires.time)
  claim is_clocked_of(@clocked, @wirings, @wires.names.size)

spec fn are_sampled(
  tallies: [Tally],
  gates: [Gate],
  wirings: [Wiring],
  names: [Text],
  changes: [Change],
  end: Int,
) -> Bool {
  wirings.size == tallies.size and gates.size == tallies.size and every at in 0..tallies.size {
    is_wiring_of(wirings[at], tallies[at].group, names)
      and is_gate_of(gates[at], tallies[at].group, names, changes, end)
      and is_tally_of(tallies[at], changes, end)
  }
}

pub spec fn Sampler.changes(self) -> [Change] { @wires.changes }

pub spec fn Sampler.groups(self) -> [Group] { @tallies.map(tally => tally.group) }

pub fn Sampler.new(take groups: List<Group>) -> Sampler {
  claim identical(result.groups(), old groups) and result.changes().is_empty()

  var wanted = Set<Text>()
  for group in groups {
    wanted.add(group.clock)
    for signal in group.signals { wanted.add(signal.name) }
    wanted.extend(group.sample_when.signals())
  }

  names = wanted.keys()
  slots = slots_of(names)
  var wirings = List<Wiring>(), gates = List<Gate>(), tallies = List<Tally>()
  for group in take groups {
    signals = group.signals.map(signal => slots[signal.name])
    wirings.push(Wiring { clock: slots[group.clock], signals })
    gates.push(Gate {
      all_of: Probes(group.sample_when.all_of, slots),
      any_of: Probes(group.sample_when.any_of, slots),
    })

    tallies.push(Tally(group))
  }

  clocked = clocked_of(wirings, names.size)
  Sampler { wires: Wires(names), wirings, clocked, gates, tallies }
}

fn slots_of(names: [Text]) -> Map<Text, Size> {
  claim every name, slot in result { names.get(slot) == some(name) }

  var slots = Map<Text, Size>()
  for slot, name in names { slots[name] = slot }
  slots
}

// The signals that the groups and their conditions name, and their clocks, by slot.
pub fn Sampler.names(self) -> [Text] { @wires.names }

// Changes have to come in order of time.
pub fn Sampler.add(edit self, time: u64, slot: Size, value: Value) {
  claim identical(@groups(), (old self).groups()) and @names() == (old self).names()
  claim @changes() == (old self).changes() + [Change { time, signal: @names()[slot], value }]

  if time > @wires.time {
    @edges_shown += sample_edges(edit @tallies, edit @gates, @wirings, @clocked, @wires)
  }

  spec earlier = @wires
  @wires.set(time, slot, value)
  spec change = Change { time, signal: @wires.names[slot], value }
  prove every at in 0..@tallies.size {
    is_tally_of(@tallies[at], @wires.changes, time)
      and is_gate_of(@gates[at], @tallies[at].group, @wires.names, @wires.changes, time)
  } by {
    if time > earlier.time {
      no_change_no_edge(@tallies[at], earlier.changes, earlier.time + 1, time)
      no_change_no_count(earlier.changes, @tallies[at].group, earlier.time + 1, time)
    }

    past_is_fixed(@tallies[at], earlier.changes, change)
    past_values_are_fixed(earlier.changes, @tallies[at].group, change, time)
  }
}

pub fn Sampler.finish(take self) -> List<Tally> {
  claim identical(result.map(tally => tally.group), (old self).groups())
  claim every tally in result { is_tally_of(tally, (old self).changes(), end_of_time) }

  var Sampler { wires, wirings, clocked, gates, tallies, .. } = take self
  _ = sample_edges(edit tallies, edit gates, wirings, clocked, wires)
  prove every tally in tallies { is_tally_of(tally, wires.changes, end_of_time) } by {
    no_change_no_edge(tally, wires.changes, wires.time + 1, end_of_time)
  }

  tallies
}

// Takes the samples of the wires' current time. A group costs nothing unless its clock has an edge,
// and this returns how many have one.
fn sample_edges(
  edit tallies: [Tally],
  edit gates: [Gate],
  wirings: [Wiring],
  clocked: Clocked,
  wires: Wires,
) -> Int {
  proved require is_clocked_of(clocked, wirings, wires.names.size)
  proved require are_sampled(tallies, gates, wirings, wires.names, wires.changes, wires.time)
  claim are_sampled(tallies, gates, wirings, wires.names, wires.changes, wires.time + 1)
  claim every at in 0..tallies.size { identical(tallies[at].group, (old tallies)[at].group) }

  var shown = 0
  for done, slot in wires.changed {
    invariant every at in 0..tallies.size {
      is_sampled(
        tallies[at],
        gates[at],
        wires,
        has_edge_in(wires.changed[..done], wirings[at], wires),
      )
    }

    if wires.edge_of(slot) is none { continue }
    shown += clocked[slot].size
    spec earlier = wires.changed[..done]
    for visited, at in clocked[slot] {
      invariant every each in 0..tallies.size {
        is_done = has_edge_in(earlier, wirings[each], wires) or clocked[slot][..visited].has(each)
        is_sampled(tallies[each], gates[each], wires, is_done)
      }

      sample_edge(edit tallies[at], edit gates[at], wirings[at], wires)
    }
  }

  prove every at in 0..tallies.size { is_sampled(tallies[at], gates[at], wires, true) } by {
    if wires.edge_of(wirings[at].clock) is none { no_edge_no_change(tallies[at], gates[at], wires) }
  }

  shown
}

spec fn has_edge_in(slots: [Size], wiring: Wiring, wires: Wires) -> Bool {
  slots.has(wiring.clock) and wires.edge_of(wiring.clock) is not none
}

// Whether a group is up to date until the wires' current time, and if `is_done`, through it.
spec fn is_sampled(tally: Tally, gate: Gate, wires: Wires, is_done: Bool) -> Bool {
  end = wires.time + if is_done { 1 } else { 0 }
  is_gate_of(gate, tally.group, wires.names, wires.changes, end)
    and is_tally_of(tally, wires.changes, end)
}

fn sample_edge(edit tally: Tally, edit gate: Gate, wiring: Wiring, wires: Wires) {
  proved require is_wiring_of(wiring, tally.group, wires.names)
  proved require is_gate_of(gate, tally.group, wires.names, wires.changes, wires.time)
  proved require is_tally_of(tally, wires.changes, wires.time)
  claim identical(tally.group, old tally.group)
  claim is_gate_of(gate, tally.group, wires.names, wires.changes, wires.time + 1)
  claim is_tally_of(tally, wires.changes, wires.time + 1)

  if wires.edge_of(wiring.clock) == tally.group.edge {
    decision = gate.add_edge(wires)
    prove decision_at(wires.changes, tally.group, wires.time) == decision
    match decision {
      :sampled => {
        // A list would be allocated for each sample.
        var values: [Value; cover.max_signals] = [none; cover.max_signals]
        for at, slot in wiring.signals { values[at] = wires.before(slot) }
        tally.add(wires.time, values[..wiring.signals.size])
      }
      :skipped => tally.add_skipped()
      :undecided => tally.add_undecided()
    }
  }
}

table edge_between(before: Value, after: Value) -> Edge? {
  some(0) | some(1) => :rising
  some(1) | some(0) => :falling
  _       | _       => none
}
