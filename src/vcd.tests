import random
import ./helpers { changes_in, pick, read_until_damage, show_change }
import ./scopes
import ./signals { Value }

const nested_header: Str = """
  $date today $end
  $comment not a $var at all $end
  $timescale 10 ps $end
  $scope module top $end
  $var wire 1 ! clk $end
  $scope module alu $end
  $var wire 1 ! clk $end
  $var reg 80 # data [79:0] $end
  $var reg 4 $end op[3:0] $end
  $var wire 1 % flags [3] $end
  $upscope $end
  $var real 64 & gain $end
  $upscope $end
  $enddefinitions $end

  """

test "signals are found by their full names, wherever the chunks end" {
  trace =
    nested_header + "#0\r\n$dumpvars 0! b101 # bx $end 1% $end\n#5 1! B11 $end\n#7 r0.5 & #9 z%"
  names: List<Text> = ["top.clk", "top.alu.clk", "top.alu.data", "top.alu.op", "top.alu.flags[3]"]
  expect changes_in(trace, names, each(1, 2, 3, 7, 1_000)) == [
    "0: top.clk=0",
    "0: top.alu.clk=0",
    "0: top.alu.data=5",
    "0: top.alu.op=x",
    "0: top.alu.flags[3]=1",
    "5: top.clk=1",
    "5: top.alu.clk=1",
    "5: top.alu.op=3",
    "9: top.alu.flags[3]=x",
  ]
}

test "the header gives the timescale, and says which signals there are" {
  var reader = Reader(["top.gain", "top.alu.gain"])
  reader.add(nested_header, (_, _, _) => {})
  expect reader.header.timescale == "10ps"
    and reader.header.is_declared("top.gain")
    and not reader.header.is_declared("top.alu.gain")
}

test "a header may have a simulator's own keywords" {
  expect changes_in("$attrbegin misc 02 STD_LOGIC 1030 $end " + nested_header + "1!", ["top.clk"])
    == ["0: top.clk=1"]
}

test "a trace starts at time 0, and may give a time twice" {
  expect changes_in(nested_header + "0! #4 1! #4 0! 1!", ["top.clk"])
    == ["0: top.clk=0", "4: top.clk=1", "4: top.clk=0", "4: top.clk=1"]
}

test "a value is a number only if its bits are known and it fits in 64" {
  (bits, value) = each(
    ("0".repeat(16) + "1".repeat(64), "18446744073709551615"),
    ("1" + "0".repeat(64), "x"),
    ("1" + "0".repeat(79), "x"),
    ("10z1", "x"),
    ("U", "x"),
  )

  expect changes_in(nested_header + "b{bits} #", ["top.alu.data"]) == ["0: top.alu.data={value}"]
}

test "an L or an H is a level only in a value's bits" {
  trace = "$var wire 1 H a $end $var wire 1 1 b $end $enddefinitions $end LH bH H sH 1 H1"
  expect changes_in(trace, ["a", "b"]) == ["0: a=0", "0: a=1", "0: b=x", "0: b=1"]
}

test "a malformed change is refused with its line" {
  (body, reason) = each(
    ("#5\n#4", "time goes backward"),
    ("\n#1.5", "a time isn't a 64-bit number"),
    ("\nb12 #", "this isn't a value or a time"),
    ("\noops", "this isn't a value or a time"),
    ("\n1", "a value has no code"),
    ("\n1q", "no $var has this value's code"),
    ("\n$dumpal", "this isn't a VCD keyword"),
    ("\n\0", "there's a control character"),
    ("\nb #", "a value has no bits"),
    ("\nb1", "the trace is cut short"),
    ("\n$comment", "the trace is cut short"),
    ("\n$var", "a declaration comes after $enddefinitions"),
    ("\nr" + "0".repeat(1 << 20), "a word is over 1 MiB"),
  )

  expect changes_in(nested_header + body, []) fails e and e.line == 16 and e.reason == reason
}

test "a malformed header is refused" {
  (trace, reason) = each(
    ("", "the trace ends before $enddefinitions"),
    ("time,clk\n0,1", "this isn't a VCD declaration"),
    ("$var wire 1 ! a $upscope $end", "a declaration has no $end"),
    ("$upscope $end", "no scope is open"),
    ("$timescale 1 / s $end", "the $timescale isn't a time"),
    ("$var wire ! clk $end $end", "a $var needs a kind, a width, a code and a name"),
    (
      "$var wire 1 ! a $end $var wire 1 # a $end",
      "a sampled signal's name is used for two signals",
    ),
  )

  expect changes_in(trace, ["a"]) fails e and e.reason == reason
}

test "a sampled signal's code is kept, so it can't be huge" {
  code = "c".repeat(1_000)
  expect changes_in("$var wire 1 {code} a $end $enddefinitions $end 1{code}", ["a"]) == ["0: a=1"]

  trace = "$var wire 1 {code}c a $end $enddefinitions $end 1{code}c"
  expect changes_in(trace, []) == []
  expect changes_in(trace, ["a"]) fails e and e.reason == "a sampled signal's code is too long"
}

test "damage is refused or read, and never panics" (at: u16, damage: List<u8>) {
  trace = nested_header + "#0 0! b101 # #5 1!"
  cut = Int(at) % trace.size
  _ = changes_in(concat([trace.bytes[..cut], damage, trace.bytes[cut..]]), ["top.clk"]) catch _ {}
}

// ## Scopes

test "a signal's name has the names of the scopes that are open, however they nest" (seed: u64) {
  var rng = random.new(seed), trace = "", open = List<Text>(), names = List<Text>()
  for _ in 0..rng.between(1, 40) {
    if not open.is_empty() and rng.chance(0.4) {
      _ = open.pop()
      trace.add("$upscope $end ")
    } else {
      name = pick<Text>(edit rng, ["", "", "a", "module"])
      open.push(name)
      trace.add("$scope module {name} $end ")
    }

    signal = "s{names.size}"
    trace.add("$var wire 1 ! {signal} $end ")
    names.push((open.filter(name => name != "") + [signal]).join("."))
  }

  // Each $upscope closes one scope, so there's room for just as many as are open.
  trace.add("$upscope $end ".repeat(open.size))
  expect changes_in(trace + "$enddefinitions $end 1!", names, rng.between(1, 50))
    == names.map(name => "0: {name}=1")
  expect changes_in(trace + "$upscope $end", names) fails e and e.reason == "no scope is open"
}

test "scopes with no name nest to any depth, even where a path has no more room" {
  (top, depth) = ("t".repeat(scopes.max_path_bytes - 1), 100_000)
  trace = "$scope module {top} $end "
    + "$scope module $end ".repeat(depth)
    + "$var wire 1 ! a $end "
    + "$upscope $end ".repeat(depth)
    + "$var wire 1 ! b $end $enddefinitions $end 1!"
  expect changes_in(trace, ["{top}.a", "{top}.b"]).size == 2
}

// ## Nothing but a comment is passed over

const watched: List<Text> = [
  "top.clk", "top.alu.data", "top.alu.op", "top.alu.flags[3]", "top.gain",
]

const watched_codes: List<Text> = ["!", "#", "$end", "%", "&"]

test "a header that has lost an $end is refused, or gives the same changes" {
  body = "#0 $dumpvars 0! b1 # b1 $end 1% r1 & $end #5 1!"
  lines = nested_header.lines()
  at = each(0..lines.size)
  damaged =
    List.filled_by(lines.size, n => copy lines[n].trim_suffix(if n == at { "$end" } else { "" }))
  (changes, is_whole) = read_until_damage(damaged.join("\n") + "\n" + body, watched)
  expect not is_whole or changes == changes_in(nested_header + body, watched)
}

// The same as read_until_damage for what follows the header, by IEEE 1364's grammar. It watches the
// first `count` signals.
fn read_plainly(body: Str, count: Size) -> (List<Text>, Bool) {
  var words = body.split(' ').filter(word => word != "").reversed()
  var changes = List<Text>(), time: u64 = 0, is_in_comment = false
  while words.pop() is some(word) {
    if word.has('\0') { return (changes, false) }
    if is_in_comment or word == "$comment" {
      is_in_comment = word != "$end"
    } else if word.strip_prefix("#")?.to_u64() is some(next) and next >= time {
      time = next
    } else if word is not "$dumpall" | "$end" {
      (value, code): (Value, Str) = match word {
        "b0" | "b1" => (word[1..].to_u64(), words.pop() else "")
        _ if word[0] is 'r' | 's' => (none, words.pop() else "")
        _ if word[0] is '0' | '1' | 'x' => (word[..1].to_u64(), word[1..])
        else => return (changes, false)
      }

      slot = watched_codes.find_where(each => each == code) else return (changes, false)
      if slot < count { changes.push(show_change(time, watched[slot], value)) }
    }
  }

  (changes, not is_in_comment)
}

const sound_items: List<Text> = [
  "0!",
  "1!",
  "x%",
  "b1 #",
  "b0 $end",
  "r1 &",
  "$dumpall 1% $end",
  "$comment a $var 1! $end",
]

// A stray word is one of the first and then one of the second, which may happen to make sense.
const stray_starts: List<Text> = ["", "1", "x", "r", "s", "#", "$"]
const stray_ends: List<Text> = ["", "!", "!!", "#", "q", "7", "\0", "end", "comment", "dumpal"]

test "a trace is read as far as its first word that makes no sense, and no further" (seed: u64) {
  var rng = random.new(seed)
  for _ in 0..20 {
    var body = ""
    for step in 0..rng.below(16) {
      body.add(match rng.below(10) {
        0 => "{pick(edit rng, stray_starts)}{pick(edit rng, stray_ends)} "
        1 | 2 => "#{step} "
        else => "{pick(edit rng, sound_items)} "
      })
    }

    count = rng.between(0, watched.size)
    expect read_until_damage(nested_header + body, watched[..count], rng.between(1, 50))
      == read_plainly(body, count)
  }
}
