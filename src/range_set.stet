// The numbers in some ranges, which may overlap. A condition can have thousands of ranges and is
// asked at every edge, so they're merged once and then searched.
import ./signals { Range }

pub spec fn is_in_ranges(number: Int, ranges: [Range]) -> Bool {
  any range in ranges { range.low <= number <= range.high }
}

pub type RangeSet { merged: List<Range> }
  claim are_apart(@merged)

spec fn are_apart(ranges: [Range]) -> Bool {
  every later in 0..ranges.size {
    every earlier in 0..later { ranges[earlier].high < ranges[later].low }
  }
}

pub spec fn RangeSet.is_set_of(self, ranges: [Range]) -> Bool {
  every number: u64 {
    is_in_ranges(number, @merged) == is_in_ranges(number, ranges)
  }
}

pub fn RangeSet.new(ranges: [Range]) -> RangeSet {
  claim result.is_set_of(ranges)

  var merged = List<Range>()
  in_order = ranges.sorted_by(each => each.low)
  for at, range in in_order {
    invariant if merged.last() is some(last) {
      every later in at..in_order.size { last.low <= in_order[later].low }
    }

    invariant every number: u64 {
      is_in_ranges(number, merged) == is_in_ranges(number, in_order[..at])
    }

    if merged.last() is some(last) and range.low <= last.high {
      merged[merged.size - 1] = Range { low: last.low, high: max(last.high, range.high) }
    } else {
      merged.push(range)
    }
  }

  RangeSet { merged }
}

pub fn RangeSet.has(self, number: u64) -> Bool {
  claim result == is_in_ranges(number, @merged)

  at = @merged.partition_point(range => range.high < number)
  at < @merged.size and @merged[at].low <= number
}
