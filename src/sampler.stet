// Follows the values that a trace gives its signals, and samples each group at its clock's edges.
import ./cover { Edge, Group }
import ./signals { Value }
import ./tally { Tally }

// The slots in which a group's clock and signals are kept.
data Wiring { clock: Size, signals: List<Size> }

// Each signal that's wanted has a slot, which is its position in `names`. `before` has the values
// as they were before anything changed at `time`.
type Wires { names: List<Text>, time: u64 = 0, before: List<Value>, now: List<Value> }

fn Wires.new(take names: List<Text>) -> Wires {
  unknown = List<Value>.filled(names.size, none)
  Wires { names, before: unknown, now: unknown }
}

fn Wires.set(edit self, time: u64, slot: Size, value: Value) {
  require time >= @time and slot < @names.size

  if time > @time {
    for each, latest in @now { @before[each] = latest }
    @time = time
  }

  @now[slot] = value
}

// `wirings` has one for each of `tallies`.
pub type Sampler { wires: Wires, wirings: List<Wiring>, tallies: List<Tally> }

pub fn Sampler.new(take groups: List<Group>) -> Sampler {
  var slots = Map<Text, Size>(), wirings = List<Wiring>(), tallies = List<Tally>()
  for group in take groups {
    clock = slot_for(edit slots, group.clock)
    signals = group.signals.map(signal => slot_for(edit slots, signal.name))
    wirings.push(Wiring { clock, signals })
    tallies.push(Tally(group))
  }

  Sampler { wires: Wires(slots.keys()), wirings, tallies }
}

fn slot_for(edit slots: Map<Text, Size>, name: Str) -> Size {
  next = slots.size
  slots.get_or_insert(name, next)
}

// The clocks and signals of all the groups, by slot.
pub fn Sampler.names(self) -> [Text] { @wires.names }

// Changes have to come in order of time.
pub fn Sampler.add(edit self, time: u64, slot: Size, value: Value) {
  if time > @wires.time { sample_edges(edit @tallies, @wirings, @wires) }
  @wires.set(time, slot, value)
}

// Returns a tally for each group, in order.
pub fn Sampler.finish(take self) -> List<Tally> {
  var tallies = take @tallies
  sample_edges(edit tallies, @wirings, @wires)
  tallies
}

// As a flip-flop would, a sample sees the values from just before the edge.
fn sample_edges(edit tallies: [Tally], wirings: [Wiring], wires: Wires) {
  for at, wiring in wirings {
    if edge_between(wires.before[wiring.clock], wires.now[wiring.clock]) == tallies[at].group.edge {
      tallies[at].add(wires.time, wiring.signals.map(slot => wires.before[slot]))
    }
  }
}

table edge_between(before: Value, after: Value) -> Edge? {
  some(0) | some(1) => :rising
  some(1) | some(0) => :falling
  _       | _       => none
}
