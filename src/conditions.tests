import ./signals { Range }

// A watch for the value 1, after these values.
fn watch_after(values: [Value], for_edges: EdgeCount = 1) -> Watch {
  var watch = Watch(Condition { signal: "s", ranges: [Range { low: 1, high: 1 }], for_edges })
  for value in values { watch.add(value) }
  watch
}

test "a condition looks at its last few edges, and false wins over unknown" {
  values: List<Value> = [none, 1, 1, 1, 0, none, 1, 1, 1]
  truths = List.filled_by(values.size, at => watch_after(values[..=at], 3).truth().name)
  expect truths.join(" ") == "no no unknown yes no no no unknown yes"
}

test "a condition can wait for a million edges" {
  var watch = watch_after(List<Value>.filled(999_999, 1), 1_000_000)
  expect watch.truth() is :no
  watch.add(1)
  expect watch.truth() is :yes
}

test "an edge is undecided only if its unknown values could make it go either way" {
  (all_of, any_of, expected): (List<Value>, List<Value>, Decision) = each(
    ([], [], :sampled),
    ([1, 1], [], :sampled),
    ([1], [none, 0, 1], :sampled),
    ([none, 0], [1], :skipped),
    ([none], [0, 0], :skipped),
    ([], [0], :skipped),
    ([1, none], [1], :undecided),
    ([1], [0, none], :undecided),
  )

  watches = (all_of + any_of).map(value => watch_after([value]))
  expect decide(watches[..all_of.size], watches[all_of.size..]) == expected
}
