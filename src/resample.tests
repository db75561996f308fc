fn both(baseline: List<Int>, candidate: List<Int>) -> Both<List<Int>> {
  Both { baseline, candidate }
}

fn known(baseline: List<Int>, candidate: List<Int>) -> Both<List<Int?>> {
  both(baseline, candidate).map(values => values.map(value => some(value)))
}

fn judge(baseline: List<Int>, candidate: List<Int>) -> Finding {
  find_differences([known(baseline, candidate)], baseline.size)[0]
}

fn from(first: Int, count: Size) -> List<Int> { List.filled_by(count, index => first + index) }

test "a clean split is a difference, in the right direction" {
  expect judge(from(0, 6), from(10, 6)).difference == :higher
  expect judge(from(10, 6), from(0, 6)).difference == :lower
}

test "equal or mingled trials are noise" {
  expect judge(List.filled(8, 3), List.filled(8, 3)) == Finding { difference: :noise, p_value: 1.0 }
  expect judge(from(0, 8), from(1, 8)).difference == :noise
}

test "one wild trial makes no difference, and doesn't hide one where there's only one measure" {
  expect judge(from(0, 10), from(0, 9) + [1_000_000]).difference == :noise
  expect judge(from(0, 9) + [1_000_000], from(20, 10)).difference == :higher
}

test "an unanswered key ranks above the largest number" {
  dropped = Both<List<Int?>> {
    baseline: List.filled(6, some(Int.max_value())),
    candidate: [none, none, none, none, none, none],
  }

  expect find_differences([dropped], 6)[0].difference == :higher
}

test "too few trials decide nothing, whatever they show" {
  count = each(1..=4)
  expect judge(from(0, count), from(each(0, 100), count)).difference == :too_few_trials
}

test "five trials are enough for one measure, but not for several" {
  split = known(from(0, 5), from(10, 5))
  other = known([0, 2, 4, 6, 8], [1, 3, 5, 7, 9])
  expect find_differences([split], 5)[0].difference == :higher
  expect find_differences([split, other], 5)[0].difference == :too_few_trials
}

// The model tries every way of choosing five of the ten trials, and compares each pair.
test "the p-value matches an exact count" (values: [u8; 10]) {
  set_time_limit(120s)
  var leads = List<Int>()
  for chosen in 0..1024 {
    if from(0, 10).count(trial => (chosen >> trial) % 2 == 1) != 5 { continue }

    var wins = 0
    for a in 0..10 {
      for b in 0..10 {
        if (chosen >> a) % 2 > (chosen >> b) % 2 { wins += (Int(values[a]) - values[b]).sign() }
      }
    }

    leads.push(wins.abs())
  }

  exact = F64(leads.count(wins => wins >= leads[0])) / 252.0
  numbers = values.map(value => Int(value))
  expect (judge(numbers[..5], numbers[5..]).p_value - exact).abs() < 0.015
}

// Twelve measures of ten trials, with the skewed noise that timings have.
fn noisy_measures(edit rng: random.Rng) -> List<Both<List<Int?>>> {
  List.filled_by(12, _ => {
    values = List.filled_by(20, _ => 1000 + rng.below(10) * rng.below(10) + rng.below(30))
    known(values[..10], values[10..])
  })
}

test "equal builds are seldom said to differ, however many measures there are" {
  set_time_limit(120s)
  var rng = random.new(7), alarms = 0
  for _ in 0..200 {
    findings = find_differences(noisy_measures(edit rng), 10)
    if findings.any(finding => finding.difference is not :noise) { alarms += 1 }
  }

  expect alarms <= 5  // Two are expected, and judging each measure alone would give about twenty.
}

test "a slowdown of a tenth is found among the noise" {
  var rng = random.new(each(0..10))
  var measures = noisy_measures(edit rng)
  for edit value in measures[3].candidate { value = value.map(number => number + 100) }
  expect find_differences(measures, 10)[3].difference == :higher
}

test "the interval is as wide as the trials are scattered" {
  expect estimate_change(both([5, 5, 5], [8, 8, 8])) == Estimate { value: 3, low: 3, high: 3 }
  change = estimate_change(both(from(0, 21), from(100, 21)))
  expect change.value == 100 and 92 <= change.low <= 96 and 104 <= change.high <= 108
}
