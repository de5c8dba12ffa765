// Samples each group at those edges of its clock where its conditions hold. samples.stet says what
// that has to come to.
import ./cover { Edge, Group }
import ./gate { Gate, is_gate_of }
import ./samples { Change, decision_at, end_of_time, is_edge, is_tally_of }
import ./signals { Value }
import ./tally { Tally }
import ./wires { Wires, are_different }

part proofs/sampler

// ## One group

// All that's kept for one group. `clock` and `signals` are slots in the wires.
data Monitor { clock: Size, signals: List<Size>, gate: Gate, tally: Tally }

// Whether it watches its group's own wires, and has dealt with just the edges before `end`.
spec fn is_up_to(monitor: Monitor, names: [Text], changes: [Change], end: Int) -> Bool {
  group = monitor.tally.group
  names.get(monitor.clock) == some(group.clock)
    and monitor.signals.size == group.signals.size
    and (every at, slot in monitor.signals { names.get(slot) == some(group.signals[at].name) })
    and is_gate_of(monitor.gate, group, names, changes, end)
    and is_tally_of(monitor.tally, changes, end)
}

// `slots` has to have each name that's in the group.
fn Monitor.new(take group: Group, slots: Map<Text, Size>) -> Monitor {
  clock = slots[group.clock]
  signals = group.signals.map(signal => slots[signal.name])
  gate = Gate(group.sample_when, slots)
  Monitor { clock, signals, gate, tally: Tally(group) }
}

// Deals with the edge that its clock has at the wires' current time, if it's the group's kind.
fn Monitor.sample_edge(edit self, edge: Edge, wires: Wires) {
  proved require is_up_to(self, wires.names, wires.changes, wires.time)
  proved require wires.edge_of(@clock) == edge
  claim identical(@tally.group, old @tally.group) and @clock == old @clock
  claim is_up_to(self, wires.names, wires.changes, wires.time + 1)

  if edge == @tally.group.edge {
    decision = @gate.add_edge(wires)
    prove decision_at(wires.changes, @tally.group, wires.time) == decision
    match decision {
      :sampled => {
        // A list would be allocated for each sample.
        var values: [Value; cover.max_signals] = [none; cover.max_signals]
        for at, slot in @signals { values[at] = wires.value_to_sample(slot) }
        @tally.add(wires.time, values[..@signals.size])
      }
      :skipped => @tally.add_skipped()
      :undecided => @tally.add_undecided()
    }
  }
}

// ## All the groups

// For each slot, the positions of the monitors whose clock it is.
type Clocked = List<List<Size>>

spec fn is_clocked_of(clocked: Clocked, monitors: [Monitor], slot_count: Int) -> Bool {
  clocked.size == slot_count
    and (every at, monitor in monitors {
      clocked.get(monitor.clock) is some(listed) and listed.has(at)
    })
    and every slot, listed in clocked {
      are_different(listed) and every at in listed { monitors.get(at)?.clock == some(slot) }
    }
}

fn clocked_of(monitors: [Monitor], slot_count: Size) -> Clocked {
  claim is_clocked_of(result, monitors, slot_count)

  var clocked = List<List<Size>>.filled(slot_count, [])
  for at, monitor in monitors { clocked[monitor.clock].push(at) }

  clocked
}

pub type Sampler {
  wires: Wires,
  monitors: List<Monitor>,
  clocked: Clocked,
  pub readonly work_done: Int = 0,  // one for each group at each edge of its clock, up or down
}
  claim every monitor in @monitors { is_up_to(monitor, @wires.names, @wires.changes, @wires.time) }
  claim is_clocked_of(@clocked, @monitors, @wires.names.size)

pub spec fn Sampler.changes(self) -> [Change] { @wires.changes }

pub spec fn Sampler.groups(self) -> [Group] { @monitors.map(monitor => monitor.tally.group) }

pub fn Sampler.new(take groups: List<Group>) -> Sampler {
  claim identical(result.groups(), old groups) and result.changes().is_empty()

  var wanted = Set<Text>()
  for group in groups {
    wanted.add(group.clock)
    for signal in group.signals { wanted.add(signal.name) }
    wanted.extend(group.sample_when.signals())
  }

  wires = Wires(wanted.keys())
  slots = wires.slots_by_name()
  var monitors = List<Monitor>()
  for group in take groups { monitors.push(Monitor(group, slots)) }

  clocked = clocked_of(monitors, wires.names.size)
  Sampler { wires, monitors, clocked }
}

// The signals that the groups and their conditions name, and their clocks, by slot.
pub fn Sampler.names(self) -> [Text] { @wires.names }

// Changes have to come in order of time.
pub fn Sampler.add(edit self, time: u64, slot: Size, value: Value) {
  claim identical(@groups(), (old self).groups()) and @names() == (old self).names()
  claim @changes() == (old self).changes() + [Change { time, signal: @names()[slot], value }]

  if time > @wires.time { @work_done += sample_edges(edit @monitors, @clocked, @wires) }

  spec earlier = @wires
  @wires.set(time, slot, value)
  spec change = Change { time, signal: @wires.names[slot], value }
  prove every monitor in @monitors { is_up_to(monitor, @wires.names, @wires.changes, time) } by {
    if time > earlier.time {
      samples.no_change_no_edge(monitor.tally, earlier.changes, earlier.time + 1, time)
      samples.no_change_no_count(earlier.changes, monitor.tally.group, earlier.time + 1, time)
    }

    samples.past_is_fixed(monitor.tally, earlier.changes, change)
    samples.past_values_are_fixed(earlier.changes, monitor.tally.group, change, time)
  }
}

pub fn Sampler.finish(take self) -> List<Tally> {
  claim identical(result.map(tally => tally.group), (old self).groups())
  claim every tally in result { is_tally_of(tally, (old self).changes(), end_of_time) }

  var Sampler { wires, monitors, clocked, .. } = take self
  _ = sample_edges(edit monitors, clocked, wires)
  var tallies = List<Tally>()
  for monitor in take monitors { tallies.push(take monitor.tally) }
  prove every tally in tallies { is_tally_of(tally, wires.changes, end_of_time) } by {
    samples.no_change_no_edge(tally, wires.changes, wires.time + 1, end_of_time)
  }

  tallies
}

// Takes the samples of the wires' current time. A group costs nothing unless its clock has an edge,
// and this returns how many have one.
fn sample_edges(edit monitors: [Monitor], clocked: Clocked, wires: Wires) -> Int {
  proved require is_clocked_of(clocked, monitors, wires.names.size)
  proved require every monitor in monitors { is_at(monitor, wires, is_done: false) }
  claim every monitor in monitors { is_at(monitor, wires, is_done: true) }
  claim every at, monitor in monitors { is_same_monitor(monitor, (old monitors)[at]) }

  var work = 0
  for done, slot in wires.changed {
    invariant every at, monitor in monitors {
      is_same_monitor(monitor, (old monitors)[at])
        and is_at(monitor, wires, has_edge_in(wires.changed[..done], monitor, wires))
    }

    edge = wires.edge_of(slot) else continue
    work += clocked[slot].size
    spec earlier = wires.changed[..done]
    for visited, at in clocked[slot] {
      invariant every each, monitor in monitors {
        is_done = has_edge_in(earlier, monitor, wires) or clocked[slot][..visited].has(each)
        is_same_monitor(monitor, (old monitors)[each]) and is_at(monitor, wires, is_done)
      }

      monitors[at].sample_edge(edge, wires)
    }
  }

  prove every monitor in monitors { is_at(monitor, wires, is_done: true) } by {
    if wires.edge_of(monitor.clock) is none { no_edge_no_change(monitor, wires) }
  }

  work
}

// Whether a monitor has come as far as the wires' current time, and if `is_done`, through it.
spec fn is_at(monitor: Monitor, wires: Wires, is_done: Bool) -> Bool {
  is_up_to(monitor, wires.names, wires.changes, wires.time + if is_done { 1 } else { 0 })
}

spec fn is_same_monitor(one: Monitor, other: Monitor) -> Bool {
  identical(one.tally.group, other.tally.group) and one.clock == other.clock
}

spec fn has_edge_in(slots: [Size], monitor: Monitor, wires: Wires) -> Bool {
  slots.has(monitor.clock) and wires.edge_of(monitor.clock) is not none
}
