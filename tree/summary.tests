test "a node's coverage follows its slots as they come and go" {
  var summary = Summary.new()
  summary.add_entry(63)
  expect summary.coverage(7) == :unmarked
  summary.record(63, 7, :marked)
  expect summary.coverage(7) == :marked and summary.coverage(0) == :unmarked
  summary.add_entry(0)
  expect summary.coverage(7) == :mixed
  summary.vacate(0)
  expect summary.coverage(7) == :marked
  summary.add_entry(63)
  expect summary.coverage(7) == :mixed
  summary.vacate(63)
  expect summary.coverage(7) == :unmarked
}
