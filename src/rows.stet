// Compares the two builds on each measure of each action.
import ./budget { BudgetCheck, check_budget }
import ./builds { Both }
import ./measure { Measure }
import ./outliers { is_above_the_rest, is_plain_slowdown, plain_is_higher }
import ./plan { Plan }
import ./resample {
  Difference, Estimate, Finding, candidate_lead, estimate_change, find_differences, is_supported,
  lead_over,
}
import ./summary { percentile }
import ./tolerance { Allowance, Amount, Excuse }
import ./trial { Trial }

pub data Row {
  action: Size,
  measure: Measure,
  medians: Both<Int?>,  // Over the trials.
  change: Estimate?,    // None if a trial's value is unknown, or there are too few trials.
  difference: Difference,
  p_value: F64,
  allowance: Allowance?,
  excuse: Excuse?,  // None unless the allowance or the tool's own work changes the verdict.
  budget: BudgetCheck?,
  may_hide_slowdown: Bool,  // Only the baseline's slowest trials make this delay look like noise.
}

// Two delays that are both past the timeout may be far apart.
pub fn Row.is_unmeasured(self) -> Bool { @medians.baseline is none and @medians.candidate is none }

pub fn Row.is_slowdown(self) -> Bool {
  @measure.is_slowdown and @difference is :higher and @excuse is none
}

// Only a real slowdown is excused. An allowance has to be above zero, and the median trials say
// how.
spec fn Row.is_fairly_excused(self) -> Bool {
  excuse = @excuse else return true
  if excuse is :own_work { return @difference is :higher }

  allowance = @allowance else return false
  @difference is :higher
    and (allowance.micros > 0 or allowance.percent > 0)
    and (excuse is :allowed) == allowance.covers(@medians.candidate, @medians.baseline)
}

// Whether the row gives a plain slowdown away, by being neither noise, faster nor allowed.
spec fn Row.owns_up_to(self, baseline: [Int?], candidate: [Int?]) -> Bool {
  if @measure.is_time and is_plain_slowdown(baseline, candidate, @allowance else Allowance {}) {
    @may_hide_slowdown
      or @difference is :too_few_trials
      or (@difference is :higher and @excuse != :allowed)
  }
}

pub spec fn Row.is_candidates_doing(self, plan: Plan, trials: Both<List<Trial>>) -> Bool {
  baseline = values_of(plan, trials.baseline, @action, @measure)
  least = values_of(plan, without_own_work(trials.candidate), @action, @measure)
  if @is_slowdown() { lead_over(least, raised(baseline, @allowance)) > 0 }
}

spec fn raised(baseline: [Int?], allowance: Allowance?) -> [Int?] {
  if allowance is some(allowed) { baseline.map(value => allowed.added_to(value)) } else { baseline }
}

// What one row is worked out from: its value in each trial of each build, and the plan's lines.
data Series {
  action: Size,
  measure: Measure,
  values: Both<List<Int?>>,
  least: List<Int?>,  // The candidate's values, without the tool's own work.
  allowance: Allowance?,
  budget: Amount?,
}

// This measure of this action, in each of these trials.
pub spec fn values_of(plan: Plan, trials: [Trial], action: Size, measure: Measure) -> [Int?] {
  trials.map(trial => measure.of(trial.by_action(plan)[action]))
}

// Returns each row's value in each of the trials.
fn measure_trials(plan: Plan, trials: [Trial]) -> List<List<Int?>> {
  claim result.size == plan.actions.size * Measure.all.size
  claim every index, values in result {
    values
      == values_of(plan, trials, index / Measure.all.size, Measure.all[index % Measure.all.size])
  }

  by_trial = trials.map(trial => {
    trial.by_action(plan).map(keys => Measure.all.map(measure => measure.of(keys)))
  })

  List.filled_by(plan.actions.size * Measure.all.size, index => {
    by_trial.map(actions => actions[index / Measure.all.size][index % Measure.all.size])
  })
}

fn without_own_work(trials: [Trial]) -> List<Trial> {
  trials.map(trial => trial.without_own_work())
}

pub fn compare(plan: Plan, trials: Both<List<Trial>>) -> List<Row> {
  // There's one row for each measure of each action.
  claim result.size == plan.actions.size * Measure.all.size
  claim every index, row in result {
    row.action == index / Measure.all.size and Int(row.measure) == index % Measure.all.size
  }

  // Each is worked out from its own action and measure, with each build on its own side.
  claim every row in result {
    baseline = values_of(plan, trials.baseline, row.action, row.measure)
    candidate = values_of(plan, trials.candidate, row.action, row.measure)
    row.medians.baseline == percentile(baseline, 50)
      and row.medians.candidate == percentile(candidate, 50)
      and is_supported(row.difference, row.p_value, baseline, candidate)
      and row.owns_up_to(baseline, candidate)
  }

  claim every row in result { row.is_candidates_doing(plan, trials) }

  // Each is judged by the plan's lines for its own action and measure.
  claim every row in result {
    row.allowance == plan.tolerances.allowance(row.action, row.measure)
      and row.budget?.budget == plan.tolerances.budget(row.action, row.measure)
      and row.is_fairly_excused()
      and if row.budget is some(check) {
        check.is_right_for(
          values_of(plan, trials.candidate, row.action, row.measure),
          values_of(plan, without_own_work(trials.candidate), row.action, row.measure),
        )
      }
  }

  measured = trials.map(build => measure_trials(plan, build))
  unhindered = measure_trials(plan, without_own_work(trials.candidate))
  series = List.filled_by(plan.actions.size * Measure.all.size, index => {
    action = index / Measure.all.size
    measure = Measure.all[index % Measure.all.size]
    Series {
      action,
      measure,
      values: measured.map(build => build[index]),
      least: unhindered[index],
      allowance: plan.tolerances.allowance(action, measure),
      budget: plan.tolerances.budget(action, measure),
    }
  })

  findings = find_differences(series.map(each => each.values), trials.baseline.size)

  // A row's `p` depends on the other rows, so they're all tested again together.
  retests = if series.any(each => each.allowance is not none) {
    find_differences(series.map(each => each.with_allowance()), trials.baseline.size)
  } else {
    copy findings
  }

  prove every at, each in series {
    if retests[at].difference is :higher {
      lead_over(each.values.candidate, each.with_allowance().baseline) > 0
    }
  }

  last_tests = if series.any(each => each.is_moved_by_own_work()) {
    find_differences(series.map(each => each.at_best()), trials.baseline.size)
  } else {
    copy retests
  }

  prove every at, each in series {
    if last_tests[at].difference is :higher {
      lead_over(each.least, each.with_allowance().baseline) > 0
    }
  }

  List.filled_by(series.size, at => series[at].row(findings[at], retests[at], last_tests[at]))
}

// Returns the values, with the allowance added to each of the baseline's.
fn Series.with_allowance(self) -> Both<List<Int?>> {
  claim result.baseline == raised(@values.baseline, @allowance)
  claim result.candidate == @values.candidate

  allowance = @allowance else return @values
  Both { ..@values, baseline: @values.baseline.map(value => allowance.added_to(value)) }
}

// The same, with the tool's own work taken off each of the candidate's.
fn Series.at_best(self) -> Both<List<Int?>> { Both { ..@with_allowance(), candidate: @least } }

// Whether taking that work off changes the order of some trials.
fn Series.is_moved_by_own_work(self) -> Bool {
  candidate_lead(@at_best()) < candidate_lead(@with_allowance())
}

// `retest` is what's found once the allowances are added, and `last_test` once the tool's own work
// is taken off too.
fn Series.row(self, finding: Finding, retest: Finding, last_test: Finding) -> Row {
  proved require is_supported(
    finding.difference, finding.p_value, @values.baseline, @values.candidate,
  )
  proved require if retest.difference is :higher {
    lead_over(@values.candidate, raised(@values.baseline, @allowance)) > 0
  }

  proved require if last_test.difference is :higher {
    lead_over(@least, raised(@values.baseline, @allowance)) > 0
  }

  claim if result.is_slowdown() { lead_over(@least, raised(@values.baseline, @allowance)) > 0 }
  claim result.action == @action and result.measure == @measure
  claim result.medians.baseline == percentile(@values.baseline, 50)
  claim result.medians.candidate == percentile(@values.candidate, 50)
  claim result.difference == finding.difference and identical(result.p_value, finding.p_value)
  claim result.allowance == @allowance and result.budget?.budget == @budget
  claim result.is_fairly_excused()
  claim result.owns_up_to(@values.baseline, @values.candidate)
  claim if retest.difference is :higher { result.excuse is none | some(:own_work) }
  claim if last_test.difference is :higher or @least == @values.candidate {
    result.excuse != :own_work
  }

  claim if result.budget is some(check) { check.is_right_for(@values.candidate, @least) }

  is_known = not @values.baseline.has(none) and not @values.candidate.has(none)
  has_enough_trials = finding.difference is not :too_few_trials
  known = @values.map(build => build.filter_map(value => value))
  medians = @values.map(build => percentile(build, 50))
  proof plain_is_higher(@values.baseline, @values.candidate, @allowance else Allowance {})

  // An allowance of zero changes nothing, even if those of other rows have moved this row's `p`.
  is_excused = finding.difference is :higher
    and retest.difference is not :higher
    and @with_allowance() != @values

  // Nor does work that's too little to change the order of any two trials.
  may_be_own_work = finding.difference is :higher
    and last_test.difference is not :higher
    and @is_moved_by_own_work()
  excuse: Excuse? = if is_excused {
    @allowance.map(allowance => allowance.excuse(medians))
  } else if may_be_own_work {
    :own_work
  } else {
    none
  }

  Row {
    action: @action,
    measure: @measure,
    medians,
    change: if is_known and has_enough_trials { estimate_change(known) } else { none },
    difference: finding.difference,
    p_value: finding.p_value,
    allowance: @allowance,
    excuse,
    budget: @budget.map(budget => check_budget(budget, @values.candidate, @least)),
    may_hide_slowdown: @measure.is_time
      and finding.difference is :noise
      and is_above_the_rest(@values, @allowance else Allowance {}),
  }
}
