const header: Str = """
  $date today $end
  $comment not a $var at all $end
  $timescale 10 ps $end
  $scope module top $end
  $var wire 1 ! clk $end
  $scope module alu $end
  $var wire 1 ! clk $end
  $var reg 80 # data [79:0] $end
  $var reg 4 $end op[3:0] $end
  $var wire 1 % flags [3] $end
  $upscope $end
  $var real 64 & gain $end
  $upscope $end
  $enddefinitions $end

  """

fn show(time: u64, name: Str, value: Value) -> Text {
  if value is some(number) { "{time}: {name}={number}" } else { "{time}: {name}=x" }
}

fn changes_in(trace: [u8], names: [Text], chunk_size: Size = 1 << 20) -> List<Text> {
  var reader = Reader(names), changes = List<Text>()
  for chunk in trace.chunks(chunk_size) {
    reader.add(chunk, (time, slot, value) => changes.push(show(time, names[slot], value)))
  }

  reader.finish((time, slot, value) => changes.push(show(time, names[slot], value)))
  changes
}

test "signals are found by their full names, wherever the chunks end" {
  trace = header + "#0\r\n$dumpvars 0! b101 # bx $end 1% $end\n#5 1! B11 $end\n#7 r0.5 & #9 z%"
  names: List<Text> = ["top.clk", "top.alu.clk", "top.alu.data", "top.alu.op", "top.alu.flags[3]"]
  expect changes_in(trace, names, each(1, 2, 3, 7, 1_000)) == [
    "0: top.clk=0",
    "0: top.alu.clk=0",
    "0: top.alu.data=5",
    "0: top.alu.op=x",
    "0: top.alu.flags[3]=1",
    "5: top.clk=1",
    "5: top.alu.clk=1",
    "5: top.alu.op=3",
    "9: top.alu.flags[3]=x",
  ]
}

test "the header gives the timescale, and says which signals there are" {
  var reader = Reader(["top.gain", "top.alu.gain"])
  reader.add(header, (_, _, _) => {})
  expect reader.timescale == "10ps"
    and reader.is_declared("top.gain")
    and not reader.is_declared("top.alu.gain")
}

test "a trace starts at time 0, and may give a time twice" {
  expect changes_in(header + "0! #4 1! #4 0! 1!", ["top.clk"])
    == ["0: top.clk=0", "4: top.clk=1", "4: top.clk=0", "4: top.clk=1"]
}

test "a value is a number only if its bits are known and it fits in 64" {
  (bits, value) = each(
    ("0".repeat(16) + "1".repeat(64), "18446744073709551615"),
    ("1" + "0".repeat(64), "x"),
    ("1" + "0".repeat(79), "x"),
    ("10z1", "x"),
    ("U", "x"),
  )

  expect changes_in(header + "b{bits} #", ["top.alu.data"]) == ["0: top.alu.data={value}"]
}

test "a malformed change is refused with its line" {
  (body, reason) = each(
    ("#5\n#4", "time goes backward"),
    ("\n#1.5", "a time isn't a 64-bit number"),
    ("\nb12 #", "this isn't a value or a time"),
    ("\noops", "this isn't a value or a time"),
    ("\n1", "a value has no code"),
    ("\nb #", "a value has no bits"),
    ("\nb1", "the trace is cut short"),
    ("\n$comment", "the trace is cut short"),
    ("\n$var", "a declaration comes after $enddefinitions"),
    ("\nb" + "0".repeat(1 << 20), "a word is over 1 MiB"),
  )

  expect changes_in(header + body, []) fails e and e.line == 16 and e.reason == reason
}

test "a malformed header is refused" {
  (trace, reason) = each(
    ("", "the trace ends before $enddefinitions"),
    ("time,clk\n0,1", "this isn't a VCD declaration"),
    ("$upscope $end", "no scope is open"),
    ("$timescale 1 / s $end", "the $timescale isn't a time"),
    ("$var wire ! clk $end $end", "a $var needs a kind, a width, a code and a name"),
    (
      "$var wire 1 ! a $end $var wire 1 # a $end",
      "a sampled signal's name is used for two signals",
    ),
  )

  expect changes_in(trace, ["a"]) fails e and e.reason == reason
}

test "damage is refused or read, and never panics" (at: u16, damage: List<u8>) {
  trace = header + "#0 0! b101 # #5 1!"
  cut = Int(at) % trace.size
  _ = changes_in(concat([trace.bytes[..cut], damage, trace.bytes[cut..]]), ["top.clk"]) catch _ {}
}
