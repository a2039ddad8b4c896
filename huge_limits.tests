import ./budget { span }

test "a search only stalls if a large limit is too low for the best gain, and few rules help" {
  narrow = List.filled_by(2000, at => span(at, at + 1, 5))
  expect would_stall(narrow + [span(0, 2000, 9999)], each(1001, 1999))
  expect not would_stall(narrow + [span(0, 2000, 9999)], each(1000, 2000, Int.max_value()))
  expect not would_stall(narrow + [span(0, 2000, 10_000)], 1500)
  expect not would_stall(narrow, 1500)
}
