part of coverage

spec fn is_hit_by(group: Group, samples: [Sample], number: Int, at: Int, bin: Int) -> Bool {
  counts_for(group, number, at, bin)
    and samples.count(sample => is_in_cross_bin(group.signals, number, sample.values)) > 0
}

// A sample is in at most one cross bin, and then it's in each bin that the cross bin contains.
proof fn each_hit_takes_a_sample(group: Group, samples: [Sample], at: Int, bin: Int) {
  claim range_list(0, group.cross_kinds.size)
      .count(number => is_hit_by(group, samples, number, at, bin))
    <= samples.count(sample => is_in_bin(group.signals, at, bin, sample.values))

  last = samples.last() else return
  (earlier, numbers) = (samples[..samples.size - 1], range_list(0, group.cross_kinds.size))
  each_hit_takes_a_sample(group, earlier, at, bin)
  match numbers.find_where(number => is_in_cross_bin(group.signals, number, last.values)) {
    some(found) => {
      prove every number in numbers {
        if is_in_cross_bin(group.signals, number, last.values) { number == found }
      } by {
        cross.cross_bins_never_overlap(group.signals, number, found, last.values)
      }

      count_differs_at(
        numbers,
        found,
        number => is_hit_by(group, samples, number, at, bin),
        number => is_hit_by(group, earlier, number, at, bin),
      )
    }
    none => count_same(
      numbers,
      number => is_hit_by(group, samples, number, at, bin),
      number => is_hit_by(group, earlier, number, at, bin),
    )
  }
}

proof fn a_sum_hits_no_more(
  group: Group,
  one: [Int],
  other: [Int],
  both: [Int],
  at: Int,
  bin: Int,
  end: Int,
) {
  require end <= min(both.size, min(one.size, other.size))
  require every number in 0..end { both[number] == one[number] + other[number] }
  claim hit_for(group, both, at, bin, end)
    <= hit_for(group, one, at, bin, end) + hit_for(group, other, at, bin, end)

  if end > 0 {
    a_sum_hits_no_more(group, one, other, both, at, bin, end - 1)
  }
}
