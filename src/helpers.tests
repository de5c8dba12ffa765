// What the tests that run no server share. The scenes' helpers are in main.tests, and the groups
// and traces that both kinds use are in alu.tests.
import random { Rng }
import ./alu { group_of }
import ./evaluation { Evaluation, Outcome }
import ./signals { Value }
import ./vcd { Reader }

pub fn pick<T: Copy>(edit rng: Rng, items: [T]) -> T { items[rng.below(items.size)] }

pub fn evaluate(definitions: [Text], trace: Str, chunk_size: Size = 1 << 20) -> Outcome {
  var evaluation = Evaluation(definitions.map(definition => group_of(definition)))
  for chunk in trace.bytes.chunks(chunk_size) { evaluation.add(chunk) }
  evaluation.finish()
}

// ## The changes that are read from a trace

pub fn show_change(time: u64, name: Str, value: Value) -> Text {
  if value is some(number) { "{time}: {name}={number}" } else { "{time}: {name}=x" }
}

fn read_into(edit changes: List<Text>, trace: [u8], names: [Text], chunk_size: Size) {
  var reader = Reader(names)
  for chunk in trace.chunks(chunk_size) {
    reader.add(chunk, (time, slot, value) => changes.push(show_change(time, names[slot], value)))
  }

  reader.finish((time, slot, value) => changes.push(show_change(time, names[slot], value)))
}

// Fails if the trace is malformed.
pub fn changes_in(trace: [u8], names: [Text], chunk_size: Size = 1 << 20) -> List<Text> {
  var changes = List<Text>()
  read_into(edit changes, trace, names, chunk_size)
  changes
}

// Returns the changes that were read, and whether that was the whole trace.
pub fn read_until_damage(
  trace: [u8],
  names: [Text],
  chunk_size: Size = 1 << 20,
) -> (List<Text>, Bool) {
  var changes = List<Text>()
  read_into(edit changes, trace, names, chunk_size) catch _ { return (changes, false) }
  (changes, true)
}
