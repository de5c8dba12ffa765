// A signal of a cover group, whose values are divided into bins.
import json { Json }

// A signal's full name in a trace, such as top.alu.op.
pub type SignalName = Text where 1 <= it.size <= 1_000

// What a signal held when it was sampled. It's none if that wasn't a number, as when a bit was x.
pub type Value = u64?

// Both ends are included.
pub data Range is Json { low: u64, high: u64 } where low <= high, "can't have low above high"

// Only a bin that's `counted` is part of coverage. A sample in an `illegal` one fails its run.
pub type Kind = counted | ignored | illegal

pub type Name = Text where 1 <= it.size <= 200
pub type Ranges = List<Range> where not it.is_empty(), "can't be empty"

pub data Bin is Json { name: Name, ranges: Ranges, kind: Kind = :counted }

pub spec fn holds(bin: Bin, value: Value) -> Bool {
  value is some(number) and any range in bin.ranges { range.low <= number <= range.high }
}

// One range of one bin.
data Span { range: Range, bin: Size }

// `spans` has the ranges of all the bins in order, so that a value's bin can be searched for.
pub type Signal { pub readonly name: Text, pub readonly bins: List<Bin>, spans: List<Span> }
  claim are_apart(@spans)
  claim every span in @spans {
    span.bin < @bins.size and @bins[span.bin].ranges.has(span.range)
  }
  claim every bin in 0..@bins.size {
    every range in @bins[bin].ranges { @spans.has(Span { range, bin }) }
  }

spec fn are_apart(spans: [Span]) -> Bool {
  every later in 0..spans.size {
    every earlier in 0..later { spans[earlier].range.high < spans[later].range.low }
  }
}

// Two of a signal's ranges both hold `value`.
pub data Overlap { value: u64 }

pub fn Signal.new(name: Str, bins: [Bin]) -> Signal {
  claim if succeeds { result.name == name and result.bins == bins }

  var spans = List<Span>()
  for index, bin in bins {
    for next in bin.ranges {
      insert_in_order(edit spans, Span { range: next, bin: index })
    }
  }

  Signal { name, bins: copy bins, spans }
}

fn insert_in_order(edit spans: List<Span>, new: Span) {
  proved require are_apart(spans)
  claim if succeeds { are_apart(spans) }
  claim if succeeds {
    every span: Span { spans.has(span) == (span == new or (old spans).has(span)) }
  }

  at = spans.partition_point(span => span.range.high < new.range.low)
  if at < spans.size and spans[at].range.low <= new.range.high {
    fail Overlap { value: max(spans[at].range.low, new.range.low) }
  }

  spans.insert(at, new)
}

// Returns the position of the bin that `value` falls into, if there is one.
pub fn Signal.bin_of(self, value: Value) -> Size? {
  claim if result is some(bin) { bin < @bins.size }

  // No other bin holds the value, and if there's no result, none does.
  claim every bin in 0..@bins.size { holds(@bins[bin], value) == (result == some(bin)) }

  number = try value
  at = @spans.partition_point(span => span.range.high < number)
  if at < @spans.size and @spans[at].range.low <= number { @spans[at].bin } else { none }
}

pub proof fn bins_never_overlap(signal: Signal, one: Size, other: Size, value: Value) {
  require one < signal.bins.size and other < signal.bins.size and one != other
  claim not (holds(signal.bins[one], value) and holds(signal.bins[other], value))
}
