// The conditions under which a group is sampled, and what they make of each edge of its clock.
import json { Json }
import ./range_set { RangeSet, is_in_ranges }
import ./signals { Ranges, SignalName, Value }

// ## As an engineer writes them

pub type EdgeCount = Int where 1 <= it <= 1_000_000

// The database would refuse a NUL too, but without naming the field.
pub type WatchedName = SignalName where not it.contains("\0"), "can't have a NUL"

pub data Condition is Json { signal: WatchedName, ranges: Ranges, for_edges: EdgeCount = 1 }
pub data SampleWhen is Json { all_of: List<Condition> = [], any_of: List<Condition> = [] }

// The signals that the conditions name, in order. One may come more than once.
pub fn SampleWhen.signals(self) -> List<Text> {
  @all_of.map(each => copy each.signal) + @any_of.map(each => copy each.signal)
}

// ## What they mean

pub type Truth = no | unknown | yes
pub type Decision = sampled | skipped | undecided

// `values` has the signal's value from just before each of the group's edges, up to this one.
pub spec fn truth_of(condition: Condition, values: [Value]) -> Truth {
  first = values.size - condition.for_edges
  if first < 0 { return :no }
  if any at in first..values.size { is_outside(condition, values[at]) } { return :no }
  if any at in first..values.size { values[at] is none } { :unknown } else { :yes }
}

pub spec fn is_outside(condition: Condition, value: Value) -> Bool {
  value is some(number) and not is_in_ranges(number, condition.ranges)
}

pub spec fn decision_of(all_of: [Truth], any_of: [Truth]) -> Decision {
  if all_of.has(:no) or (not any_of.is_empty() and any_of.all(truth => truth is :no)) {
    return :skipped
  }

  if all_of.all(truth => truth is :yes) and (any_of.is_empty() or any_of.has(:yes)) {
    return :sampled
  }

  :undecided
}

// ## One condition, from edge to edge

// It keeps no values, but counts the edges since the last one that was outside the ranges, and
// since the last that was unknown. So `for_edges` costs nothing. Both counts start with the trace.
// It's copied for each turn of an evaluation, so the ranges are shared.
pub type Watch {
  pub readonly condition: ProofOnly<Condition>,
  for_edges: EdgeCount,
  allowed: Frozen<RangeSet>,
  since_outside: Int = 0,
  since_unknown: Int = 0,
  pub readonly seen: ProofOnly<List<Value>> = proof_only([]),
}
  claim @for_edges == @condition.for_edges and @allowed.is_set_of(@condition.ranges)
  claim is_count_since(@since_outside, @seen.map(value => is_outside(@condition, value)))
  claim is_count_since(@since_unknown, @seen.map(value => value is none))

// Whether just this many come after the last that's true.
spec fn is_count_since(count: Int, happened: [Bool]) -> Bool {
  first = happened.size - count
  0 <= first <= happened.size
    and (first == 0 or happened[first - 1])
    and every at in first..happened.size { not happened[at] }
}

pub fn Watch.new(condition: Condition) -> Watch {
  claim result.condition == condition and result.seen.is_empty()

  Watch {
    condition: proof_only(condition),
    for_edges: condition.for_edges,
    allowed: Frozen.of(RangeSet(condition.ranges)),
  }
}

// Call this at each of the group's edges, with the signal's value from just before it.
pub fn Watch.add(edit self, value: Value) {
  claim @condition == old @condition and @seen == old @seen + [value]

  was_outside = value is some(number) and not @allowed.has(number)
  @since_outside = if was_outside { 0 } else { @since_outside + 1 }
  @since_unknown = if value is none { 0 } else { @since_unknown + 1 }
  @seen = proof_only(@seen + [value])
}

pub fn Watch.truth(self) -> Truth {
  claim result == truth_of(@condition, @seen)

  if @since_outside < @for_edges { return :no }
  if @since_unknown < @for_edges { :unknown } else { :yes }
}

// ## All of a group's conditions

spec fn truths_of(watches: [Watch]) -> [Truth] {
  watches.map(watch => truth_of(watch.condition, watch.seen))
}

pub fn decide(all_of: [Watch], any_of: [Watch]) -> Decision {
  claim result == decision_of(truths_of(all_of), truths_of(any_of))

  var of_all = Truth.yes, of_any = if any_of.is_empty() { Truth.yes } else { Truth.no }
  for at, watch in all_of {
    invariant (of_all is :no) == truths_of(all_of)[..at].has(:no)
    invariant (of_all is :yes) == truths_of(all_of)[..at].all(truth => truth is :yes)

    of_all = both(of_all, watch.truth())
  }

  for at, watch in any_of {
    invariant (of_any is :yes) == (any_of.is_empty() or truths_of(any_of)[..at].has(:yes))
    invariant (of_any is :no)
      == (not any_of.is_empty() and truths_of(any_of)[..at].all(truth => truth is :no))

    of_any = either(of_any, watch.truth())
  }

  match both(of_all, of_any) {
    :yes => :sampled
    :no => :skipped
    :unknown => :undecided
  }
}

table both(one: Truth, other: Truth) -> Truth {
  :no  | _    => :no
  _    | :no  => :no
  :yes | :yes => :yes
  _    | _    => :unknown
}

table either(one: Truth, other: Truth) -> Truth {
  :yes | _    => :yes
  _    | :yes => :yes
  :no  | :no  => :no
  _    | _    => :unknown
}
