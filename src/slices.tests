// Traces that declare a name more than once, as when a vector is dumped in slices.
import random { Rng }
import ./alu { alu, alu_when, cycle, div, header_with, large, one_sample, small, whole_b, whole_op }
import ./evaluation { GroupSummary, Outcome }
import ./helpers { changes_in, evaluate }
import ./tally { Counts }

fn evaluate_alu(declarations: [Text], values: Str) -> Outcome {
  evaluate([alu], header_with(declarations) + cycle(0, values))
}

test "a vector that's dumped only in slices is missing" {
  (high, low, values) = each(
    ("$var wire 7 # b [7:1] $end", "$var wire 1 c b [0] $end", `b1 " b0 # 1c`),
    ("$var wire 4 # b [7:4] $end", "$var wire 4 c b [3:0] $end", `b1 " b0 # b0 c`),
  )

  outcome = evaluate_alu([whole_op, each("{high} {low}", "{low} {high}")], values)
  expect outcome.verdict == :accepted([one_sample(div, none)])
  expect outcome.groups[0].missing_signals == ["top.b"]
}

test "a single bit shows that a slice isn't the whole vector, and is a signal of its own" {
  low_bit = """
    \{"name": "bit", "clock": "top.clk",
     "signals": [\{"name": "top.op[0]", "bins": [\{"name": "1", "ranges": [\{"low": 1, "high": 1}]}]}]}
    """

  header = header_with([`$var wire 1 " op [1:1] $end`, "$var wire 1 q op [0] $end", whole_b])
  outcome = evaluate([alu, low_bit], header + cycle(0, `1" 1q b1 #`))
  expect outcome.groups.map(group => group.missing_signals.join(" ")) == ["top.op", ""]
  expect outcome.verdict
    == :accepted([one_sample(none, small), Counts { samples: 1, bins: [[1]], cross_bins: [1] }])
}

test "the declaration that includes the others is the signal, in any order" {
  var of_b: List<Text> = ["$var wire 4 c b [3:0] $end", "$var wire 1 d b [7] $end"]
  if each(false, true) { of_b.reverse() }
  of_b.insert(each(0..3), "$var wire 8 # {each("b [7:0]", "b [0:7]", "b")} $end")

  outcome = evaluate_alu([whole_op, of_b.join(" ")], `b1 " b0 c b10000000 # 1d`)
  expect outcome.verdict == :accepted([one_sample(div, large)])
  expect outcome.groups[0].missing_signals.is_empty()
}

test "a lone slice is read as the whole vector, and a declaration may be repeated" {
  of_b = each("$var wire 4 # b [7:4] $end", "{whole_b} {whole_b}")
  expect evaluate_alu([whole_op, of_b], `b1 " b101 #`).verdict
    == :accepted([one_sample(div, small)])
}

test "two codes for the whole of a signal are malformed" {
  outcome = evaluate_alu([whole_op, whole_b, "$var wire 8 c b [7:0] $end"], `b1 " b101 #`)
  expect outcome.verdict is :unreadable
  expect outcome.malformed
    == Malformed { line: 6, reason: "a sampled signal's name is used for two signals" }
}

test "two codes for a range are only refused once no wider declaration can come" {
  two_signals = "a sampled signal's name is used for two signals"
  (name, last, line, reason): (Str, Str, Int, Str) = each(
    ("b", "oops", 3, two_signals),
    ("b [7:0]", "oops", 4, "this isn't a VCD declaration"),
    ("b [7:0]", "$enddefinitions $end", 3, two_signals),
  )

  outcome = evaluate([alu], """
    $scope module top $end
    $var wire 8 a {name} $end
    $var wire 8 c {name} $end
    {last}
    """)

  expect outcome.verdict is :unreadable
  expect outcome.malformed is some(problem) and problem.line == line and problem.reason == reason
}

test "a condition's signal is missing if it's dumped only in slices" {
  when = `{"all_of": [{"signal": "top.en", "ranges": [{"low": 0, "high": 15}]}]}`
  of_en = "$var wire 2 e en [3:2] $end $var wire 2 f en [1:0] $end"
  outcome = evaluate(
    [alu_when(when)],
    header_with([whole_op, whole_b, of_en]) + cycle(0, `b1 " b0 # b1 e b1 f`),
  )

  expect outcome.verdict is :accepted(_)
  expect outcome.groups
    == [GroupSummary { name: "alu", samples: 0, undecided: 1, missing_signals: ["top.en"] }]
}

test "a clock is missing if it's dumped only in slices" {
  trace = header_with([whole_op, whole_b, "$var wire 1 k clk [1] $end"]) + cycle(0, `b1 " b0 #`)
  outcome = evaluate([alu], trace.replace("! clk", "! clk [0:0]"))
  expect outcome.verdict is :accepted(_)
  expect outcome.groups == [GroupSummary { name: "alu", samples: 0, missing_signals: ["top.clk"] }]
}

test "only the whole signal's code has to be short, and its only one" {
  long = "c".repeat(1_001)
  slices =
    each("$var wire 2 {long} v [1:0] $end", "$var wire 2 s v [1:0] $end $var wire 2 t v [0:1] $end")
  expect changes_in("{slices} $var wire 3 w v [2:0] $end $enddefinitions $end 1w", ["v"])
    == ["0: v=1"]
  expect changes_in("{slices} $var wire 1 w v [2] $end $enddefinitions $end 1w", ["v"]) == []
  expect changes_in("{slices}\n$enddefinitions $end", ["v"]) fails e and e.line == 1
}

test "a range that isn't two numbers includes only itself" {
  (other, changes): (Text, List<Text>) = each(
    ("1 a v [N-1:0]", ["0: v=1"]),
    ("1 c v", ["0: v=0"]),
    ("1 c v [N:N]", []),
    ("1 c v [7:0]", []),
    ("1 c v [0]", []),
  )

  header = "$var wire 1 c c $end $var wire 8 a v [N-1:0] $end $var wire {other} $end"
  expect changes_in("{header} $enddefinitions $end 1a 0c", ["v"]) == changes
}

test "an array's word may be dumped in slices too" {
  header = "$var reg 8 a m[0] [7:0] $end $var reg 1 c m[1] [7] $end $var reg 7 d m[1] [6:0] $end"
  expect changes_in("{header} $enddefinitions $end 1a 1c 1d", ["m", "m[0]", "m[1]", "m[1][7]"])
    == ["0: m[0]=1", "0: m[1][7]=1"]
}

// ## Any declarations, in any order
// The model is written from NOTES.md. It lists each declaration's bits, and calls none of the code.

// `bits` is none if it has no range. The value of each code is its own number.
data Drawn { name: Text, selection: Text, bits: List<Int>?, code: Int }

fn draw_declaration(edit rng: Rng) -> Drawn {
  (left, right) = (rng.between(-1, 2), rng.between(-1, 2))
  (selection, bits): (Text, List<Int>?) = match rng.below(10) {
    0 => ("", none)
    1..=3 => ("[{left}]", some([left]))
    else => (
      "[{left}:{right}]",
      List.filled_by(Size((left - right).abs() + 1), n => min(left, right) + n),
    )
  }

  Drawn { name: if rng.chance(0.8) { "v" } else { "vv" }, selection, bits, code: rng.below(4) }
}

fn includes(one: Drawn, other: Drawn) -> Bool {
  bits = one.bits else return true
  other.bits is some(wanted) and wanted.all(bit => bits.has(bit))
}

// The codes that are declared for the whole of a signal, such as v or v[0].
fn codes_of(signal: Str, drawn: [Drawn]) -> List<Int> {
  if signal.has('[') {
    alike = drawn.filter(each => each.name + each.selection == signal)
    return Set.of(alike.map(each => each.code)).keys()
  }

  named = drawn.filter(each => each.name == signal)
  wholes = named.filter(each => {
    (each.bits is none or each.selection.has(':')) and named.all(other => includes(each, other))
  })

  Set.of(wholes.map(each => each.code)).keys()
}

test "a signal is the declaration that includes every other of its name, or is missing" (
  seed: u64,
) {
  var rng = random.new(seed)
  for _ in 0..20 {
    drawn = List.filled_by(rng.between(1, 5), _ => draw_declaration(edit rng))
    var trace = ""
    for each in drawn {
      gap = if rng.chance(0.5) { " " } else { "" }
      trace.add("$var wire 4 c{each.code} {each.name}{gap}{each.selection} $end ")
    }

    trace.add("$enddefinitions $end ")
    for code in Set.of(drawn.map(each => each.code)) {
      trace.add("b{code.to_radix(2, 1)} c{code} ")
    }

    names = rng.sample<Text>(["v", "vv", "v[0]", "v[-1]"], rng.between(1, 4))
    if names.any(name => codes_of(name, drawn).size > 1) {
      expect changes_in(trace, names) fails e
        and e.reason == "a sampled signal's name is used for two signals"
    } else {
      expect changes_in(trace, names, rng.between(1, 50)).sorted()
        == names.flat_map(name => codes_of(name, drawn).map(code => "0: {name}={code}")).sorted()
    }
  }
}
