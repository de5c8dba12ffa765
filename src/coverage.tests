import ./tally { tally_of }

test "only bins that are neither ignored nor illegal are in the figures" {
  tally = tally_of([(0, 1), (0, 1), (0, 0), (2, 200), (3, 1), (1, 0)])
  expect measure(tally.group, tally.counts) == Coverage {
    signals: [Figures { hit: 2, total: 2 }, Figures { hit: 3, total: 3 }],
    cross: Figures { hit: 1, total: 4 },
    overall: Figures { hit: 6, total: 9 },
  }

  expect empty_cross_bins(tally.group, tally.counts) == [2, 4, 5]
}

test "nothing is hit before the first sample" {
  tally = tally_of([])
  expect measure(tally.group, tally.counts).overall == Figures { hit: 0, total: 9 }
}
