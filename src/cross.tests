import ./signals { Bin, Range }

// Its bins hold the values 0, 1, 2 and so on, one each.
fn signal_with(bin_count: u64) -> Signal {
  var bins = List<Bin>()
  for value in 0..bin_count {
    bins.push(Bin { name: "{value}", ranges: [Range { low: value, high: value }] })
  }

  Signal("signal", bins)
}

test "cross bins are numbered with the last signal changing fastest" {
  signals: List<Signal> = [signal_with(2), signal_with(3), signal_with(4)]
  expect count_bins(signals) == 24
  expect bin_of(signals, [0, 0, 1]) == 1 and bin_of(signals, [0, 1, 0]) == 4
  expect bin_of(signals, [1, 2, 3]) == 23
  expect picks(signals, 6) == [0, 1, 2] and picks(signals, 23) == [1, 2, 3]
}

test "a sample with a value in no bin is in no cross bin" {
  signals: List<Signal> = [signal_with(2), signal_with(3)]
  expect bin_of(signals, [2, 0]) is none and bin_of(signals, [0, none]) is none
}

test "a cross may have 100,000 bins, and no more" {
  expect count_bins([signal_with(100), signal_with(1_000)]) == 100_000
  expect count_bins([signal_with(101), signal_with(1_000)]) is none
}
