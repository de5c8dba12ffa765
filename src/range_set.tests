type Level = u64 where it <= 12

test "a set has the numbers of its ranges, however they overlap" (ends: List<(Level, Level)>) {
  ranges = ends.map(((one, other)) => Range { low: min(one, other), high: max(one, other) })
  set = RangeSet(ranges)
  for number in u64(0)..14 {
    expect set.has(number) == ranges.any(range => range.low <= number <= range.high)
  }
}

test "a range inside another takes nothing from it, even at the end of 64 bits" {
  top = u64.max_value()
  set = RangeSet([
    Range { low: 5, high: 6 },
    Range { low: 1, high: top },
    Range { low: 1, high: 1 },
  ])
  expect set.has(each(1, 7, top)) and not set.has(0)
}
