// Samples each group at those edges of its clock where its conditions hold. samples.stet says what
// that has to come to.
import ./cover { Group }
import ./gate { Gate, is_gate_of }
import ./samples { Change, decision_at, end_of_time, is_edge, is_tally_of }
import ./signals { Value }
import ./tally { Tally }
import ./wires { Wires, are_different }

part proofs/sampler

// The slots in which a group's clock and signals are kept.
data Wiring { clock: Size, signals: List<Size> }

spec fn is_wiring_of(wiring: Wiring, group: Group, names: [Text]) -> Bool {
  names.get(wiring.clock) == some(group.clock)
    and wiring.signals.size == group.signals.size
    and every at, slot in wiring.signals { names.get(slot) == some(group.signals[at].name) }
}

// For each slot, the positions of the groups whose clock it is.
type Clocked = List<List<Size>>

spec fn is_clocked_of(clocked: Clocked, wirings: [Wiring], slot_count: Int) -> Bool {
  clocked.size == slot_count
    and (every at, wiring in wirings {
      clocked.get(wiring.clock) is some(groups) and groups.has(at)
    })
    and every slot, groups in clocked {
      are_different(groups) and every at in groups { wirings.get(at)?.clock == some(slot) }
    }
}

fn clocked_of(wirings: [Wiring], slot_count: Size) -> Clocked {
  claim is_clocked_of(result, wirings, slot_count)

  var clocked = List<List<Size>>.filled(slot_count, [])
  for at, wiring in wirings { clocked[wiring.clock].push(at) }

  clocked
}

pub type Sampler {
  wires: Wires,
  wirings: List<Wiring>,
  clocked: Clocked,
  gates: List<Gate>,
  tallies: List<Tally>,
  pub readonly edges_shown: Int = 0,  // to each group, rising or falling, as a measure of work
}
  claim are_sampled(@tallies, @gates, @wirings, @wires.names, @wires.changes, @wires.time)
  claim is_clocked_of(@clocked, @wirings, @wires.names.size)

spec fn are_sampled(
  tallies: [Tally],
  gates: [Gate],
  wirings: [Wiring],
  names: [Text],
  changes: [Change],
  end: Int,
) -> Bool {
  wirings.size == tallies.size and gates.size == tallies.size and every at in 0..tallies.size {
    is_wiring_of(wirings[at], tallies[at].group, names)
      and is_gate_of(gates[at], tallies[at].group, names, changes, end)
      and is_tally_of(tallies[at], changes, end)
  }
}

pub spec fn Sampler.changes(self) -> [Change] { @wires.changes }

pub spec fn Sampler.groups(self) -> [Group] { @tallies.map(tally => tally.group) }

pub fn Sampler.new(take groups: List<Group>) -> Sampler {
  claim identical(result.groups(), old groups) and result.changes().is_empty()

  var wanted = Set<Text>()
  for group in groups {
    wanted.add(group.clock)
    for signal in group.signals { wanted.add(signal.name) }
    wanted.extend(group.sample_when.signals())
  }

  wires = Wires(wanted.keys())
  slots = wires.slots_by_name()
  var wirings = List<Wiring>(), gates = List<Gate>(), tallies = List<Tally>()
  for group in take groups {
    signals = group.signals.map(signal => slots[signal.name])
    wirings.push(Wiring { clock: slots[group.clock], signals })
    gates.push(Gate(group.sample_when, slots))
    tallies.push(Tally(group))
  }

  clocked = clocked_of(wirings, wires.names.size)
  Sampler { wires, wirings, clocked, gates, tallies }
}

// The signals that the groups and their conditions name, and their clocks, by slot.
pub fn Sampler.names(self) -> [Text] { @wires.names }

// Changes have to come in order of time.
pub fn Sampler.add(edit self, time: u64, slot: Size, value: Value) {
  claim identical(@groups(), (old self).groups()) and @names() == (old self).names()
  claim @changes() == (old self).changes() + [Change { time, signal: @names()[slot], value }]

  if time > @wires.time {
    @edges_shown += sample_edges(edit @tallies, edit @gates, @wirings, @clocked, @wires)
  }

  spec earlier = @wires
  @wires.set(time, slot, value)
  spec change = Change { time, signal: @wires.names[slot], value }
  prove every at in 0..@tallies.size {
    is_tally_of(@tallies[at], @wires.changes, time)
      and is_gate_of(@gates[at], @tallies[at].group, @wires.names, @wires.changes, time)
  } by {
    if time > earlier.time {
      samples.no_change_no_edge(@tallies[at], earlier.changes, earlier.time + 1, time)
      samples.no_change_no_count(earlier.changes, @tallies[at].group, earlier.time + 1, time)
    }

    samples.past_is_fixed(@tallies[at], earlier.changes, change)
    samples.past_values_are_fixed(earlier.changes, @tallies[at].group, change, time)
  }
}

pub fn Sampler.finish(take self) -> List<Tally> {
  claim identical(result.map(tally => tally.group), (old self).groups())
  claim every tally in result { is_tally_of(tally, (old self).changes(), end_of_time) }

  var Sampler { wires, wirings, clocked, gates, tallies, .. } = take self
  _ = sample_edges(edit tallies, edit gates, wirings, clocked, wires)
  prove every tally in tallies { is_tally_of(tally, wires.changes, end_of_time) } by {
    samples.no_change_no_edge(tally, wires.changes, wires.time + 1, end_of_time)
  }

  tallies
}

// Takes the samples of the wires' current time. A group costs nothing unless its clock has an edge,
// and this returns how many have one.
fn sample_edges(
  edit tallies: [Tally],
  edit gates: [Gate],
  wirings: [Wiring],
  clocked: Clocked,
  wires: Wires,
) -> Int {
  proved require is_clocked_of(clocked, wirings, wires.names.size)
  proved require are_sampled(tallies, gates, wirings, wires.names, wires.changes, wires.time)
  claim are_sampled(tallies, gates, wirings, wires.names, wires.changes, wires.time + 1)
  claim every at in 0..tallies.size { identical(tallies[at].group, (old tallies)[at].group) }

  var shown = 0
  for done, slot in wires.changed {
    invariant every at in 0..tallies.size {
      is_sampled(
        tallies[at],
        gates[at],
        wires,
        has_edge_in(wires.changed[..done], wirings[at], wires),
      )
    }

    if wires.edge_of(slot) is none { continue }
    shown += clocked[slot].size
    spec earlier = wires.changed[..done]
    for visited, at in clocked[slot] {
      invariant every each in 0..tallies.size {
        is_done = has_edge_in(earlier, wirings[each], wires) or clocked[slot][..visited].has(each)
        is_sampled(tallies[each], gates[each], wires, is_done)
      }

      sample_edge(edit tallies[at], edit gates[at], wirings[at], wires)
    }
  }

  prove every at in 0..tallies.size { is_sampled(tallies[at], gates[at], wires, true) } by {
    if wires.edge_of(wirings[at].clock) is none { no_edge_no_change(tallies[at], gates[at], wires) }
  }

  shown
}

spec fn has_edge_in(slots: [Size], wiring: Wiring, wires: Wires) -> Bool {
  slots.has(wiring.clock) and wires.edge_of(wiring.clock) is not none
}

// Whether a group is up to date until the wires' current time, and if `is_done`, through it.
spec fn is_sampled(tally: Tally, gate: Gate, wires: Wires, is_done: Bool) -> Bool {
  end = wires.time + if is_done { 1 } else { 0 }
  is_gate_of(gate, tally.group, wires.names, wires.changes, end)
    and is_tally_of(tally, wires.changes, end)
}

fn sample_edge(edit tally: Tally, edit gate: Gate, wiring: Wiring, wires: Wires) {
  proved require is_wiring_of(wiring, tally.group, wires.names)
  proved require is_gate_of(gate, tally.group, wires.names, wires.changes, wires.time)
  proved require is_tally_of(tally, wires.changes, wires.time)
  claim identical(tally.group, old tally.group)
  claim is_gate_of(gate, tally.group, wires.names, wires.changes, wires.time + 1)
  claim is_tally_of(tally, wires.changes, wires.time + 1)

  if wires.edge_of(wiring.clock) == tally.group.edge {
    decision = gate.add_edge(wires)
    prove decision_at(wires.changes, tally.group, wires.time) == decision
    match decision {
      :sampled => {
        // A list would be allocated for each sample.
        var values: [Value; cover.max_signals] = [none; cover.max_signals]
        for at, slot in wiring.signals { values[at] = wires.value_to_sample(slot) }
        tally.add(wires.time, values[..wiring.signals.size])
      }
      :skipped => tally.add_skipped()
      :undecided => tally.add_undecided()
    }
  }
}
