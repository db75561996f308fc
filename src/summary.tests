import ./ledger { Delays }

test "a percentile is a value that was measured, by the nearest rank" {
  values: List<Int?> = [40, 15, 50, 35, 20]
  expect [1, 20, 21, 50, 80, 81, 100].map(percent => percentile(values, percent))
    == [15, 15, 20, 35, 40, 50, 50]
}

test "unanswered keys aren't left out, but rank last" {
  values: List<Int?> = [none, 7, none, 3]
  expect [25, 50, 51, 100].map(percent => percentile(values, percent)) == [3, 7, none, none]
}

test "dropping a key never improves a percentile" (first: u8, rest: List<u8?>, percent: Percent) {
  others = rest.map(value => value.map(number => Int(number)))
  if percentile(others + [none], percent) is some(with_drop) {
    expect percentile(others + [Int(first)], percent) is some(without) and without <= with_drop
  }
}

test "merged keys count toward the delays, and unanswered ones toward the bytes" {
  keys = [
    KeyResult { outcome: :merged(Delays { first_response: 8ms, completed: 9ms }), bytes: 0 },
    KeyResult { outcome: :answered(Delays { first_response: 1ms, completed: 2ms }), bytes: 30 },
    KeyResult { outcome: :unanswered, bytes: 70 },
  ]

  expect tally(keys) == Tally { answered: 1, merged: 1, unanswered: 1 }
  expect Quantity.all.map(quantity => quantity.percentile(keys, 50)) == [8000, 9000, 30]
  expect Quantity.all.map(quantity => quantity.percentile(keys, 100)) == [none, none, 70]
}
