import ./alu { tally_of }

test "samples are counted in their bins and cross bins" {
  tally = tally_of([(0, 1), (0, 15), (1, 200), (2, 0), (0, 16), (none, 3)])
  expect tally.counts == Counts {
    samples: 6,
    bins: [[3, 1, 1, 0], [1, 3, 1]],
    cross_bins: [0, 2, 0, 0, 0, 1, 1, 0, 0, 0, 0, 0],
  }

  expect tally.first_illegal is none
}

test "the first illegal sample is kept" {
  expect tally_of([(0, 1), (1, 0), (3, 1)]).first_illegal == Sample { time: 1, values: [1, 0] }
}

test "an illegal bin is hit even while another signal is in no bin" {
  expect tally_of([(3, none)]).first_illegal == Sample { time: 0, values: [3, none] }
  expect tally_of([(1, none), (none, 0)]).first_illegal is none
}
