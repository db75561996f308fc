test "a percentage is rounded down to a microsecond, and the larger amount applies" {
  expect Allowance { percent: 10 }.added_to(19) == 20
  expect Allowance { micros: 2, percent: 10 }.added_to(19) == 21
  expect Allowance { micros: 2, percent: 10 }.added_to(39) == 42
}

test "the largest allowance covers any delay that's known, and no other" {
  largest = Allowance { micros: Int.max_value(), percent: Int.max_value() }
  baseline: Int? = each(some(0), some(1 << 60), none)
  expect largest.admits(Both { baseline, candidate: 1 << 60 })
  expect not largest.admits(Both { baseline, candidate: none })
}
