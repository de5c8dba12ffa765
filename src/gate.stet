// Applies a group's conditions to the wires, at each edge of its clock.
import ./conditions { Condition, Decision, SampleWhen, Watch }
import ./cover { Group }
import ./samples { Change, value_before, values_at_edges }
import ./wires { Wires }

// A watch for each condition in a list, and the slot of its signal.
type Probes { slots: List<Size>, watches: List<Watch> }
  claim @slots.size == @watches.size

pub type Gate { all_of: Probes, any_of: Probes }

spec fn are_probes_of(probes: Probes, asked: [Condition], names: [Text]) -> Bool {
  probes.slots.size == asked.size
    and probes.watches.size == asked.size
    and every at in 0..asked.size {
      names.get(probes.slots[at]) == some(asked[at].signal)
        and probes.watches[at].condition == asked[at]
    }
}

spec fn have_seen(watches: [Watch], changes: [Change], group: Group, end: Int) -> Bool {
  every watch in watches {
    watch.seen == values_at_edges(changes, group, watch.condition.signal, end)
  }
}

pub spec fn is_gate_of(
  gate: Gate,
  group: Group,
  names: [Text],
  changes: [Change],
  end: Int,
) -> Bool {
  are_probes_of(gate.all_of, group.sample_when.all_of, names)
    and are_probes_of(gate.any_of, group.sample_when.any_of, names)
    and have_seen(gate.all_of.watches, changes, group, end)
    and have_seen(gate.any_of.watches, changes, group, end)
}

// `slots` has to have each signal that the conditions name.
pub fn Gate.new(when: SampleWhen, slots: Map<Text, Size>) -> Gate {
  Gate { all_of: Probes(when.all_of, slots), any_of: Probes(when.any_of, slots) }
}

fn Probes.new(asked: [Condition], slots: Map<Text, Size>) -> Probes {
  Probes { slots: asked.map(each => slots[each.signal]), watches: asked.map(each => Watch(each)) }
}

fn Probes.add_edge(edit self, wires: Wires) {
  claim @slots == old @slots and @watches.size == (old @watches).size
  claim every at, slot in @slots {
    earlier = (old @watches)[at]
    @watches[at].condition == earlier.condition
      and wires.names.get(slot) is some(name)
      and @watches[at].seen == earlier.seen + [value_before(wires.changes, name, wires.time)]
  }

  for at, edit watch in @watches { watch.add(wires.value_to_sample(@slots[at])) }
}

// Every watch has to see every edge, even one that another condition has already decided.
pub fn Gate.add_edge(edit self, wires: Wires) -> Decision {
  // A group without conditions doesn't pay for them.
  if @all_of.slots.is_empty() and @any_of.slots.is_empty() { return :sampled }

  @all_of.add_edge(wires)
  @any_of.add_edge(wires)
  conditions.decide(@all_of.watches, @any_of.watches)
}
