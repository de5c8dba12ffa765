import ./alu {
  alu, alu_header, div_by_zero_trace, example_trace, group_of, on_falling_edges, pruned, trace_of,
}
import ./helpers { evaluate }
import ./tally { Counts }

test "a sample doesn't see a change at the time of its edge, whichever is written first" {
  edge = each(`#5 b11 " 1!`, `#5 1! b11 "`)
  outcome = evaluate([alu], alu_header + `#0 0! b1 " b1 # ` + edge)
  expect outcome.verdict is :accepted([counts]) and counts.bins == [[0, 1, 0, 0], [0, 1, 0]]
}

test "a clock that comes out of x has no edge" {
  expect evaluate([alu], alu_header + "#0 1! #5 x! #6 1! #7 0! #8 z! #9 1!").groups[0].samples == 0
}

test "a clock has no edge where dumping is turned on again" {
  changes = `#0 0! b0 " b1 # #5 1! #10 0! #12 $dumpoff x! bx " bx # $end `
    + `#25 $dumpon 1! b1 " b10000000 # $end #30 0! #35 1!`
  expect evaluate([alu], alu_header + changes).verdict == :accepted([
    Counts {
      samples: 2,
      bins: [[1, 1, 0, 0], [0, 1, 1]],
      cross_bins: [0, 1, 0, 0, 0, 1, 0, 0, 0, 0, 0, 0],
    },
  ])
}

test "the README's second trace fails" {
  expect evaluate([alu], div_by_zero_trace).verdict is :failed([sample])
    and sample.time == 5
    and sample.rules == ["div_by_zero"]
}

test "a missing signal is reported, and the group's others are still watched" {
  outcome =
    evaluate([alu.replace("top.b", "top.c"), alu.replace("top.clk", "clk")], trace_of([(3, 1)]))
  expect outcome.groups == [
    GroupSummary { name: "alu", samples: 1, missing_signals: ["top.c"] },
    GroupSummary { name: "alu", samples: 0, missing_signals: ["clk"] },
  ]

  expect outcome.verdict is :failed([sample]) and sample.time == 5
}

test "a malformed trace isn't accepted, and doesn't hide an earlier illegal sample" {
  damage = each("#90 oops", "#90 b1", "oops", "b1", "#", "#4", "$comment")
  expect evaluate([alu], trace_of([(0, 1)]) + damage).verdict is :unreadable
  expect evaluate([alu], trace_of([(1, 0)]) + damage).verdict is :failed([_])
}

test "damage that hides an illegal sample doesn't get its run accepted" {
  start = trace_of([(0, 1)]) + "#10 0!\n"
  trace = each(
    start + `$ b11 " #15 1! $comment done $end`,
    start + `$dumpal b11 " $end #15 1!`,
    start + "b11 q #15 1!",
    start + "b11 \" #15 running\n1!",
    start + "\0".repeat(16) + "#20 0!",
    start.replace("clk $end", "clk") + `b11 " #15 1!`,
    alu_header.replace("$enddefinitions $end", "$enddefinitions") + `$dumpvars 0! b11 " $end #5 1!`,
  )

  expect evaluate([alu], trace).verdict is :unreadable
}

// ## VHDL's levels, and scopes with no name

test "a clock rises from L to H, but not between 1 and H" {
  trace = alu_header + `#0 L! bLh " bHl1 # #5 H! #10 1! #15 H!`
  expect evaluate([alu], trace).verdict == :accepted([
    Counts {
      samples: 1,
      bins: [[0, 1, 0, 0], [0, 1, 0]],
      cross_bins: [0, 0, 0, 0, 1, 0, 0, 0, 0, 0, 0, 0],
    },
  ])
}

test "W is unknown, in a value and in a clock" {
  trace = alu_header + `#0 0! bHW " b1 # #5 1! #10 W! #15 H!`
  expect evaluate([alu], trace).verdict == :accepted([
    Counts { samples: 1, bins: [[0, 0, 0, 0], [0, 1, 0]], cross_bins: List.filled(12, 0) },
  ])
}

test "a scope with no name adds nothing to its signals' names" {
  trace = each(
    "$scope module $end " + example_trace.replace("$upscope $end", "$upscope $end $upscope $end"),
    example_trace.replace("$var wire 8", "$scope module $end $upscope $end $var wire 8"),
  )

  outcome = evaluate([alu], trace)
  expect outcome.groups == [GroupSummary { name: "alu", samples: 2, missing_signals: [] }]
  expect outcome.verdict == :accepted([
    Counts {
      samples: 2,
      bins: [[1, 1, 0, 0], [0, 1, 1]],
      cross_bins: [0, 1, 0, 0, 0, 1, 0, 0, 0, 0, 0, 0],
    },
  ])
}

test "only a module may have no name" {
  scope = each("$scope top $end", "$scope begin $end", "$scope $end")
  outcome = evaluate([alu], example_trace.replace("$scope module top $end", scope))
  expect outcome.verdict is :unreadable
    and outcome.malformed == Malformed { line: 2, reason: "a $scope needs a kind and a name" }
}

// ## A model
// It's written from the spec and from pruned's definition, and calls none of the code.

type Op = Int where 0 <= it <= 3
type ChunkSize = Size where 1 <= it <= 40
type Change = toggle | clock_unknown | op(Op) | op_unknown | b(u8) | advance
data Wires { clock: Int? = none, op: Int? = none, b: Int? = none }

// Returns the trace, and the wires at the end of each unit of its time.
fn simulate_design(changes: [Change]) -> (Text, List<Wires>) {
  var trace = copy alu_header, wires = Wires {}, history = List<Wires>()
  for change in changes {
    match change {
      :toggle => {
        level = if wires.clock == 0 { 1 } else { 0 }
        wires.clock = level
        history.push(wires)
        trace.add("{level}! #{history.size} ")
      }
      :clock_unknown => {
        wires.clock = none
        trace.add("x! ")
      }
      :op(op) => {
        wires.op = op
        trace.add("b{op.to_radix(2, 1)} \" ")
      }
      :op_unknown => {
        wires.op = none
        trace.add(`b1x " `)
      }
      :b(b) => {
        wires.b = Int(b)
        trace.add("b{Int(b).to_radix(2, 8)} # ")
      }
      :advance => {
        history.push(wires)
        trace.add("#{history.size} ")
      }
    }
  }

  history.push(wires)
  (trace, history)
}

fn bin_of_b(b: Int?) -> Int? {
  match try b {
    0 => 0
    1..=15 => 1
    128..=255 => 2
    else => none
  }
}

test "a run agrees with a plain model" (
  changes: List<Change>,
  is_rising: Bool,
  chunk_size: ChunkSize,
) {
  (trace, history) = simulate_design(changes)
  (from, to) = if is_rising { (0, 1) } else { (1, 0) }
  var samples = List<(Int, Wires)>()
  for time in 1..history.size {
    if history[time - 1].clock == from and history[time].clock == to {
      samples.push((time, history[time - 1]))
    }
  }

  definition = if is_rising { copy pruned } else { on_falling_edges(pruned) }
  found = evaluate([definition], trace, chunk_size).verdict
  if samples.first_where(((_, at)) => at.op == 3 or (at.op == 1 and at.b == 0))
      is some((time, wires)) {
    expect found is :failed([sample])
      and Int(sample.time) == time
      and sample.values.map(each => each.value.map(n => Int(n))) == [wires.op, wires.b]
    return
  }

  expect found == :accepted([
    Counts {
      samples: samples.size,
      bins: [
        List.filled_by(4, op => samples.count(((_, at)) => at.op == op)),
        List.filled_by(3, bin => samples.count(((_, at)) => bin_of_b(at.b) == bin)),
      ],
      cross_bins: List.filled_by(
        12,
        n => samples.count(((_, at)) => at.op == n / 3 and bin_of_b(at.b) == n % 3),
      ),
    },
  ])
}
