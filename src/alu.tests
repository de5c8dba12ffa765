// The design that most tests use, which is the one in example/, with its groups and its traces.
import json
import ./cover { Definition, Group }
import ./signals { Value }
import ./tally { Counts, Tally }

// ## Groups

// Its 12 cross bins are op × b, in the order that they're listed. Its `total` is 10.
pub const alu: Str = embed "../example/alu.json"

// It's alu with a second rule, which ignores adding zero. So its `total` is 9.
pub const pruned: Text = alu_named("pruned").replace(
  `["zero"]}}`,
  `["zero"]}},`
    + `{"name": "add_nothing", "kind": "ignored", "when": {"top.op": ["add"], "top.b": ["zero"]}}`,
)

// It's alu, sampled out of reset while the design is reading or writing.
pub const gated: Str = embed "../example/gated.json"

pub fn alu_named(name: Str) -> Text { alu.replace(`"alu"`, "\"{name}\"") }

pub fn on_falling_edges(definition: Str) -> Text { definition.replace("rising", "falling") }

pub fn alu_when(sample_when: Str) -> Text {
  alu.replace(`"edge"`, "\"sample_when\": {sample_when}, \"edge\"")
}

pub fn group_of(definition: Str) -> Group { Group(json.decode<Definition>(definition)) }

// ## Traces
// They all have example/alu.vcd's codes: ! for clk, " for op and # for b.

pub const example_trace: Str = embed "../example/alu.vcd"
pub const div_by_zero_trace: Str = embed "../example/div_by_zero.vcd"

pub const whole_op: Str = `$var wire 2 " op [1:0] $end`
pub const whole_b: Str = "$var wire 8 # b [7:0] $end"
pub const whole_rst_n: Str = "$var wire 1 n rst_n $end"

// It declares the clock on line 3, and then each of these on a line of its own.
pub fn header_with(declarations: [Text]) -> Text {
  """
    $timescale 1ns $end
    $scope module top $end
    $var wire 1 ! clk $end
    {declarations.join("\n")}
    $upscope $end
    $enddefinitions $end

    """
}

pub const alu_header: Text = header_with([whole_op, whole_b])

expect example_trace.starts_with(alu_header)

// The values are set as the clock falls, and it then rises. Cycles 0, 1 and 2 rise at 5, 15 and 25.
pub fn cycle(number: Int, values: Str) -> Text {
  "#{number * 10} 0! {values} #{number * 10 + 5} 1!\n"
}

fn op_and_b(op: Int, b: Int) -> Text { "b{op.to_radix(2, 1)} \" b{b.to_radix(2, 1)} #" }

// It has a cycle for each op and b.
pub fn trace_of(samples: [(Int, Int)]) -> Text {
  var trace = copy alu_header
  for at, (op, b) in samples { trace.add(cycle(at, op_and_b(op, b))) }
  trace
}

// It has a cycle for each text, which gives rst_n, rd, wr, op and b, as in "1 x H 0 200".
pub fn gated_trace(edges: [Text]) -> Text {
  var trace =
    header_with([whole_op, whole_b, whole_rst_n, "$var wire 1 r rd $end", "$var wire 1 w wr $end"])
  for at, edge in edges {
    [rst_n, rd, wr, op, b] = edge.words().list() else panic("an edge has five values")
    trace.add(cycle(at, "{rst_n}n {rd}r {wr}w {op_and_b(number_in(op), number_in(b))}"))
  }

  trace
}

fn number_in(word: Str) -> Int { word.to_int() else panic("it's a number") }

// ## Counts

// What alu counts for one sample, from the positions of its bins.
pub fn one_sample(op: Int?, b: Int?) -> Counts {
  Counts {
    samples: 1,
    bins: [
      List.filled_by(4, bin => if op == bin { 1 } else { 0 }),
      List.filled_by(3, bin => if b == bin { 1 } else { 0 }),
    ],
    cross_bins: List.filled_by(12, n => if op == n / 3 and b == n % 3 { 1 } else { 0 }),
  }
}

// The positions of some of its bins.
pub const div = 1
pub const small = 1
pub const large = 2

// Each sample is an op and a b, and its time is its position.
pub fn tally_of(samples: [(Value, Value)], definition: Str = alu) -> Tally {
  var tally = Tally(group_of(definition))
  for time, (op, b) in samples { tally.add(u64(time), [op, b]) }
  tally
}
