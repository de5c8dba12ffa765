import ./alu { pruned, tally_of }
import ./cover { Definition, SignalBins }
import ./signals { Bin, Range }
import ./tally { Tally }

test "only bins that are neither ignored nor illegal are in the figures" {
  tally = tally_of([(0, 1), (0, 1), (0, 0), (2, 200), (3, 1), (1, 0)], pruned)
  expect measure(tally.group, tally.counts) == Coverage {
    signals: [Figures { hit: 2, total: 2 }, Figures { hit: 3, total: 3 }],
    cross: Figures { hit: 1, total: 4 },
    overall: Figures { hit: 6, total: 9 },
  }

  expect empty_cross_bins(tally.group, tally.counts) == [2, 4, 5]
}

test "nothing is hit before the first sample" {
  tally = tally_of([], pruned)
  expect measure(tally.group, tally.counts).overall == Figures { hit: 0, total: 9 }
}

test "among 100,000 cross bins, each that's hit counts once for each of its bins" {
  digits =
    List.filled_by(10, n => Bin { name: "{n}", ranges: [Range { low: u64(n), high: u64(n) }] })
  five = List.filled_by(5, at => SignalBins { name: "s{at}", bins: digits })
  var tally = Tally(Group(Definition { name: "digits", clock: "clk", signals: five }))
  tally.add(5, [0, 0, 0, 0, 0])
  tally.add(15, [0, 1, 2, 3, 4])
  tally.add(25, [0, 1, 2, 3, 4])

  figures = cross_by_bin(tally.group, tally.counts)
  expect figures.all(bins => bins.all(bin => bin.total == 10_000))
  expect figures.map(bins => bins.map(bin => bin.hit)) == [
    [2, 0, 0, 0, 0, 0, 0, 0, 0, 0],
    [1, 1, 0, 0, 0, 0, 0, 0, 0, 0],
    [1, 0, 1, 0, 0, 0, 0, 0, 0, 0],
    [1, 0, 0, 1, 0, 0, 0, 0, 0, 0],
    [1, 0, 0, 0, 1, 0, 0, 0, 0, 0],
  ]
}
