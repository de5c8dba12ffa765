fn bin(ranges: [(u64, u64)]) -> Bin {
  Bin { name: "bin", ranges: ranges.map(((low, high)) => Range { low, high }) }
}

test "a value falls into the bin that holds it, in whatever order the ranges are given" {
  top = u64.max_value()
  signal = Signal("op", [bin([(8, 9), (0, 0)]), bin([(top, top)]), bin([(1, 3)])])
  expect signal.bin_of(0) == 0 and signal.bin_of(9) == 0
  expect signal.bin_of(1) == 2 and signal.bin_of(3) == 2
  expect signal.bin_of(top) == 1
  expect signal.bin_of(each(4, 7, 10, top - 1)) is none
  expect signal.bin_of(none) is none
}

test "ranges that share even one value are refused" {
  expect Signal("op", [bin([(0, 4)]), bin([(4, 9)])]) fails Overlap { value: 4 }
  expect Signal("op", [bin([(3, 3)]), bin([(0, 9)])]) fails Overlap { value: 3 }
  expect Signal("op", [bin([(0, 2), (2, 5)])]) fails Overlap { value: 2 }
}

type Small = u64 where it < 24

test "bins are refused only if they overlap" (ends: List<(Small, Small)>) {
  ranges = ends.map(((a, b)) => (u64(min(a, b)), u64(max(a, b))))
  var is_shared = false
  for value in u64(0)..24 {
    if ranges.count(((low, high)) => low <= value <= high) > 1 { is_shared = true }
  }

  bins = ranges.map(range => bin([range]))
  if is_shared {
    expect Signal("op", bins) fails Overlap { .. }
  } else {
    expect Signal("op", bins).bins == bins
  }
}
