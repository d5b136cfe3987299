import ./condition { having, lacking }

test "what a branch reports follows its slots as they come and go" {
  var summary = Summary.new()
  summary.add(63, lacking(7))
  expect summary.has_anywhere(lacking(7)) and not summary.has_anywhere(having(7))
  summary.add(63, having(7))
  summary.discard(63, lacking(7))
  expect summary.has_anywhere(having(7)) and not summary.has_anywhere(lacking(7))
  expect not summary.has_anywhere(having(0))
  summary.add(0, lacking(7))
  expect summary.has_anywhere(having(7)) and summary.has_anywhere(lacking(7))
  summary.vacate(0)
  expect summary.has_anywhere(having(7)) and not summary.has_anywhere(lacking(7))
  summary.vacate(63)
  expect summary.occupied() == 0 and not summary.has_anywhere(having(7))
}
