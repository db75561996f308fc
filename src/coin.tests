// The larger thresholds were worked out with Python's math.comb.
test "heads are rare from a threshold on" {
  (tosses, threshold) =
    each((7, 7), (10, 10), (11, 10), (20, 16), (63, 42), (64, 42), (100, 63), (1100, 590))
  expect is_rare(threshold, tosses) and is_rare(tosses, tosses)
  expect not is_rare(threshold - 1, tosses) and not is_rare(0, tosses)
}

test "nothing is rare in six tosses or fewer" {
  tosses = each(0..=6)
  expect not is_rare(tosses, tosses)
}

test "the answer matches a count of every outcome" {
  (tosses, odds) = (each(1..=14), each(2, 100, 4096, 4097))
  outcomes = List.filled_by(1 << tosses, outcome => Int(u64(outcome).count_ones()))
  for heads in 0..=tosses {
    expect is_rare(heads, tosses, odds)
      == (odds * outcomes.count(each => each >= heads) <= outcomes.size)
  }
}
