// Compares the two builds on each measure of each action, and reaches one verdict.
import ./comparison { Both }
import ./ledger { KeyResult }
import ./plan { Plan }
import ./resample { Change, Difference, estimate_change, find_differences }
import ./summary { Quantity, percentile, tally }
import ./trial { Trial }

// One number for an action in one trial. More bytes are reported, but aren't a slowdown.
pub table Measure | label: Str           | is_time: Bool | is_slowdown: Bool {
  first_p50       | "first response p50" | true          | true
  completed_p50   | "completed p50"      | true          | true
  completed_p95   | "completed p95"      | true          | true
  completed_max   | "completed max"      | true          | true
  unanswered      | "unanswered keys"    | false         | true
  bytes           | "bytes drawn"        | false         | false
}

// Returns none for a delay that falls on an unanswered key.
fn Measure.of(self, keys: [KeyResult]) -> Int? {
  match self {
    :first_p50 => Quantity.first_response.percentile(keys, 50)
    :completed_p50 => Quantity.completed.percentile(keys, 50)
    :completed_p95 => Quantity.completed.percentile(keys, 95)
    :completed_max => Quantity.completed.percentile(keys, 100)
    :unanswered => tally(keys).unanswered
    :bytes => keys.sum(key => key.bytes)
  }
}

pub data Row {
  action: Size,
  measure: Measure,
  medians: Both<Int?>,  // Over the trials.
  change: Change?,      // None if a trial's value is unknown, or there are too few trials.
  difference: Difference,
  p_value: F64,
}

// Two delays that are both past the timeout may be far apart.
pub fn Row.is_unmeasured(self) -> Bool { @medians.baseline is none and @medians.candidate is none }

pub fn Row.is_slowdown(self) -> Bool { @measure.is_slowdown and @difference is :higher }

pub fn compare(plan: Plan, trials: Both<List<Trial>>) -> List<Row> {
  var series = List<(Size, Measure, Both<List<Int?>>)>()
  for action in 0..plan.actions.size {
    keys = trials.map(build => summary.of_action(plan, build, action))
    for measure in Measure.all {
      series.push((action, measure, keys.map(build => build.map(trial => measure.of(trial)))))
    }
  }

  ranked = series.map(((_, _, values)) => values.map(build => with_unanswered_last(build)))
  findings = find_differences(ranked, trials.baseline.size)

  var rows = List<Row>()
  for index, (action, measure, values) in series {
    is_known = not values.baseline.has(none) and not values.candidate.has(none)
    has_enough_trials = findings[index].difference is not :too_few_trials
    rows.push(Row {
      action,
      measure,
      medians: values.map(build => percentile(build, 50)),
      change: if is_known and has_enough_trials { estimate_change(ranked[index]) } else { none },
      difference: findings[index].difference,
      p_value: findings[index].p_value,
    })
  }

  rows
}

// This keeps the order of the values, which is all that `find_differences` looks at.
fn with_unanswered_last(values: [Int?]) -> List<Int> {
  values.map(value => value else Int.max_value())
}

pub table Verdict | exit_code: u8 | text: Str {
  no_slowdown     | 0             | "No slowdown stands out from the noise."
  slower          | 1             | "The candidate is slower."
  ended_early     | 3             | "Can't tell: a build ended before its keys were done."
  unmeasured      | 3             | "Can't tell: both builds left keys unanswered. Check the plan."
  too_few_trials  | 3             | "Can't tell: there were too few trials. Raise --trials."
}

pub fn decide(rows: [Row], trials: Both<List<Trial>>) -> Verdict {
  claim (result is :slower)
    == rows.any(row => row.measure is not :bytes and row.difference is :higher)

  // Missing evidence is never a pass.
  claim if result.exit_code == 0 {
    rows.all(row => row.difference is not :too_few_trials)
      and rows.all(row => row.medians.baseline is not none or row.medians.candidate is not none)
      and trials.baseline.all(trial => trial.early_end is none)
      and trials.candidate.all(trial => trial.early_end is none)
  }

  if rows.any(row => row.is_slowdown()) { return :slower }
  if ended_early(trials.baseline) or ended_early(trials.candidate) { return :ended_early }
  if rows.any(row => row.is_unmeasured()) { return :unmeasured }
  if rows.any(row => row.difference is :too_few_trials) { return :too_few_trials }
  :no_slowdown
}

fn ended_early(trials: [Trial]) -> Bool { trials.any(trial => trial.early_end is not none) }
