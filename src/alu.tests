// The design that most tests use, which is the one in example/, and its groups.
import json
import ./cover { Definition, Group }
import ./signals { Value }
import ./tally { Tally }

// ## Groups

// Its 12 cross bins are op × b, in the order that they're listed. Its `total` is 10.
pub const alu: Str = embed "../example/alu.json"

// It's alu with a second rule, which ignores adding zero. So its `total` is 9.
pub const pruned: Text = alu_named("pruned").replace(
  `["zero"]}}`,
  `["zero"]}},`
    + `{"name": "add_nothing", "kind": "ignored", "when": {"top.op": ["add"], "top.b": ["zero"]}}`,
)

// It's alu, sampled out of reset while the design is reading or writing.
pub const gated: Str = embed "../example/gated.json"

pub fn alu_named(name: Str) -> Text { alu.replace(`"alu"`, "\"{name}\"") }

pub fn on_falling_edges(definition: Str) -> Text { definition.replace("rising", "falling") }

pub fn alu_when(sample_when: Str) -> Text {
  alu.replace(`"edge"`, "\"sample_when\": {sample_when}, \"edge\"")
}

pub fn group_of(definition: Str) -> Group { Group(json.decode<Definition>(definition)) }

// ## Counts

// Each sample is an op and a b, and its time is its position.
pub fn tally_of(samples: [(Value, Value)], definition: Str = alu) -> Tally {
  var tally = Tally(group_of(definition))
  for time, (op, b) in samples { tally.add(u64(time), [op, b]) }
  tally
}
