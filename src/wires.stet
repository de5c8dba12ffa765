// Follows the values that a trace gives the signals that are wanted.
import ./cover { Edge }
import ./samples { Change, value_before }
import ./signals { Value }

// A signal's latest value, the time at which it was set, and what it held before that time.
data Wire { latest: Value = none, set_at: u64? = none, previous: Value = none }

// Each signal that's wanted has a slot, which is its position in `names`. `changed` has the slots
// that were set at `time`. Nothing visits the others, so a signal costs nothing while it's idle.
pub type Wires {
  pub readonly names: List<Text>,
  pub readonly time: u64 = 0,
  by_slot: List<Wire>,
  pub readonly changed: List<Size> = [],
  pub readonly changes: ProofOnly<List<Change>> = proof_only([]),
}
  claim @by_slot.size == @names.size and are_different(@names)
  claim every change in @changes { change.time <= @time }
  claim every slot, wire in @by_slot {
    value_before(@changes, @names[slot], @time)
        == (if wire.set_at == @time { wire.previous } else { wire.latest })
      and value_before(@changes, @names[slot], @time + 1) == wire.latest
  }

  claim are_different(@changed) and every slot in @changed { slot < @names.size }
  claim every slot, wire in @by_slot {
    (wire.set_at else 0) <= @time and @changed.has(slot) == (wire.set_at == @time)
  }

pub spec fn are_different<T: Equal>(items: [T]) -> Bool {
  every later in 0..items.size {
    every earlier in 0..later { items[earlier] != items[later] }
  }
}

pub fn Wires.new(take names: List<Text>) -> Wires {
  proved require are_different(names)

  by_slot = List.filled(names.size, Wire {})
  Wires { names, by_slot }
}

pub fn Wires.slots_by_name(self) -> Map<Text, Size> {
  claim every name, slot in result { @names.get(slot) == some(name) }

  var slots = Map<Text, Size>()
  for slot, name in @names { slots[name] = slot }
  slots
}

pub fn Wires.set(edit self, time: u64, slot: Size, value: Value) {
  require time >= @time and slot < @names.size
  claim @names == old @names and @time == time
  claim @changes == old @changes + [Change { time, signal: @names[slot], value }]

  prove every each in 0..@names.size {
    value_before(@changes, @names[each], time + 1) == @by_slot[each].latest
      and if time > @time {
        value_before(@changes, @names[each], time) == @by_slot[each].latest
      }
  }

  if time > @time {
    @changed.clear()
    @time = time
  }

  edit wire = @by_slot[slot]
  if wire.set_at != time {
    wire.previous = wire.latest
    wire.set_at = time
    @changed.push(slot)
  }

  wire.latest = value
  @changes = proof_only(@changes + [Change { time, signal: @names[slot], value }])
}

// What an edge at the current time sees of a signal, which is none of that time's changes.
pub fn Wires.value_to_sample(self, slot: Size) -> Value {
  claim result == value_before(@changes, @names[slot], @time)

  wire = @by_slot[slot]
  if wire.set_at == @time { wire.previous } else { wire.latest }
}

// The edge that a signal has at the current time, if it has one.
pub fn Wires.edge_of(self, slot: Size) -> Edge? {
  edge_between(@value_to_sample(slot), @by_slot[slot].latest)
}

table edge_between(before: Value, after: Value) -> Edge? {
  some(0) | some(1) => :rising
  some(1) | some(0) => :falling
  _       | _       => none
}
