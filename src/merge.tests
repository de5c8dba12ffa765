import ./alu { tally_of }
import ./signals { Value }

test "the sum of two runs' counts is what one run of all their samples would count" (
  first: List<(Value, Value)>,
  second: List<(Value, Value)>,
) {
  expect sum(tally_of(first).counts, tally_of(second).counts) == tally_of(first + second).counts
}

test "skipped and undecided edges are added and taken away as samples are" {
  one = Counts { ..tally_of([(0, 1)]).counts, skipped: 2, undecided: 3 }
  other = Counts { ..tally_of([]).counts, skipped: 10, undecided: 20 }
  expect sum(one, other) == Counts { ..one, skipped: 12, undecided: 23 }
  expect difference(sum(one, other), one) == other
}

test "only an accepted run contributes" {
  expect contribution(verdict.decide([tally_of([(0, 1)])], true)).size == 1
  expect contribution(verdict.decide([tally_of([(0, 1)])], false)).is_empty()
  expect contribution(verdict.decide([tally_of([(0, 1)]), tally_of([(3, 1)])], true)).is_empty()
}
