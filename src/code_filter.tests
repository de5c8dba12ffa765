test "it has every code that was added, and few others" {
  var filter = CodeFilter()
  for n in 0..100_000 { filter.add("{n}") }
  expect List.filled_by(100_000, n => filter.may_have("{n}")).all(is_found => is_found)
  expect List.filled_by(100_000, n => filter.may_have("-{n}")).count(is_found => is_found) < 30
}
