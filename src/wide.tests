// Vectors whose values are longer than any other word may be.
import random
import ./alu { alu, cycle, div, header_with, one_sample, small, whole_b, whole_op }
import ./helpers { changes_in, evaluate, pick }
import ./malformed { Malformed }

// As the server reads a trace.
const chunk_size = 8 << 10

test "a wide vector that no group names doesn't hide an illegal sample" {
  trace = header_with([whole_op, whole_b, "$var reg 16777216 m mem [16777215:0] $end"])
    + cycle(0, "b{"10".repeat(1 << 23)} m b1 \" b0 #")

  expect evaluate([alu], trace, chunk_size).verdict is :failed([sample])
    and sample.time == 5
    and sample.rules == ["div_by_zero"]
}

test "a wide vector that a group names is read by the usual rules" {
  (first, middle, bin): (Text, Text, Int?) =
    each(("0", "0", some(small)), ("1", "0", none), ("0", "x", none))
  zeros = "0".repeat((1 << 20) - 2)
  trace = header_with([whole_op, "$var wire 2097152 # b [2097151:0] $end"])
    + cycle(0, "b1 \" b{first}{zeros}{middle}0{zeros}1 #")

  expect evaluate([alu], trace, chunk_size).verdict == :accepted([one_sample(div, bin)])
}

const header: Str = "$var wire 64 ! v $end $var wire 64 b w $end $enddefinitions $end\n"

test "a value's length, and where the chunks end, don't change how it's read" (seed: u64) {
  var rng = random.new(seed)
  number = rng.next() >> rng.below(64)
  size = pick(edit rng, [64, 100, 1 << 20, 2 << 20]) + rng.between(1, 9)
  var bits = copy (number.to_radix(2, 64).pad_start(size, '0').bytes)

  // One digit, somewhere above the last 64, decides what becomes of the value.
  digit = pick<u8>(edit rng, ['0', 'L', '1', 'h', 'x', '-', '2'])
  bits[pick(edit rng, [0, rng.below(size - 64), size - 65])] = digit
  trace = concat([header, pick<Text>(edit rng, ["b", "B"]), bits, " ! b1 b"])
  names: List<Text> = if rng.chance(0.5) { ["v", "w"] } else { ["w"] }
  step = if size < 1_000 { rng.between(1, 100) } else { 1 << rng.between(10, 22) }

  if digit == '2' {
    expect changes_in(trace, names, step) fails Malformed {
      line: 2,
      reason: "this isn't a value or a time",
    }
  } else {
    value = if digit is '0' | 'L' { "{number}" } else { "x" }
    expect changes_in(trace, names, step)
      == names.map(name => "0: {name}={if name == "v" { value } else { "1" }}")
  }
}

test "any other word may have 1 MiB and no more, wherever the chunks end" {
  // Some of these words look like a vector's value, but aren't where one could be.
  (before, first, after) = each(
    ("$comment ", "b", " $end {header}"),
    ("{header}$comment ", "b", " $end"),
    ("$var wire 1 ", "b", " u $end {header}"),
    (header, "#", ""),
    (header, "r", " !"),
    (header, "s", " !"),
  )

  (word, step) = (first + "0".repeat((1 << 20) - 1), each(chunk_size, 4 << 20))
  _ = changes_in(before + word + after, [], step)
  expect changes_in(
    before + word + each("0", "0".repeat(chunk_size) + "\0") + after,
    [],
    step,
  ) fails e and e.reason == "a word is over 1 MiB"
}
