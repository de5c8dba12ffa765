// Vectors whose values are longer than any other word may be.
import ./evaluation { evaluate, example_group }
import ./slices { div, one_cycle, one_sample, small, whole_b, whole_op }

// As the server reads a trace.
const chunk_size = 8 << 10

test "a wide vector that no group names doesn't hide an illegal sample" {
  trace = one_cycle(
    [whole_op, whole_b, "$var reg 16777216 m mem [16777215:0] $end"],
    "b{"10".repeat(1 << 23)} m b1 p b0 a",
  )

  expect evaluate([example_group], trace, chunk_size).verdict is :failed([sample])
    and sample.time == 5
    and sample.rules == ["div_by_zero"]
}

test "a wide vector that a group names is read by the usual rules" {
  (first, middle, bin): (Text, Text, Int?) =
    each(("0", "0", some(small)), ("1", "0", none), ("0", "x", none))
  zeros = "0".repeat((1 << 20) - 2)
  trace = one_cycle(
    [whole_op, "$var wire 2097152 a b [2097151:0] $end"],
    "b1 p b{first}{zeros}{middle}0{zeros}1 a",
  )

  expect evaluate([example_group], trace, chunk_size).verdict == :accepted([one_sample(div, bin)])
}
