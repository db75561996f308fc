// Compares the two builds on each measure of each action, and gives each row its verdict.
import ./budget { BudgetCheck, check_budget }
import ./builds { Both }
import ./measure { Measure }
import ./outliers { is_above_the_rest, is_plain_slowdown, plain_is_higher }
import ./plan { Plan }
import ./resample {
  Difference, Estimate, Finding, candidate_lead, estimate_change, find_differences, is_supported,
  lead_over,
}
import ./summary { percentile }
import ./tolerance { Allowance, Amount }
import ./trial { Trial }

// `found` is what the shuffles made of the row, as it was measured.
pub table RowVerdict | found: Difference {
  slower             | :higher
  more_bytes         | :higher
  allowed            | :higher
  unclear_slowdown   | :higher  // It's over its allowance, but not so far as to stand out.
  own_work           | :higher  // The tool's own work could account for it.
  lower              | :lower
  noise              | :noise
  hidden_slowdown    | :noise  // Only the baseline's slowest trials make it look like noise.
  unmeasured         | :noise
  too_few_trials     | :too_few_trials
}

pub data Row {
  action: Size,
  measure: Measure,
  medians: Both<Int?>,  // Over the trials.
  change: Estimate?,    // None if a trial's value is unknown, or there are too few trials.
  p_value: F64,
  verdict: RowVerdict,
  allowance: Allowance?,
  budget: BudgetCheck?,
}

// Two delays that are both past the timeout may be far apart.
pub fn are_past_timeout(medians: Both<Int?>) -> Bool {
  medians.baseline is none and medians.candidate is none
}

// This measure of this action, in each of these trials.
pub spec fn values_of(plan: Plan, trials: [Trial], action: Size, measure: Measure) -> [Int?] {
  trials.map(trial => measure.of(trial.keys_of(plan, action)))
}

pub spec fn Row.values_in(self, plan: Plan, trials: [Trial]) -> [Int?] {
  values_of(plan, trials, @action, @measure)
}

// Whether the candidate is above the baseline in more pairs of trials than it's below, even with
// the allowance added and the tool's own work taken off.
pub spec fn Row.leads_without_own_work(self, plan: Plan, trials: Both<List<Trial>>) -> Bool {
  baseline = raised(@values_in(plan, trials.baseline), @allowance)
  lead_over(@values_in(plan, without_own_work(trials.candidate)), baseline) > 0
}

spec fn raised(baseline: [Int?], allowance: Allowance?) -> [Int?] {
  if allowance is some(allowed) { baseline.map(value => allowed.added_to(value)) } else { baseline }
}

pub fn compare(plan: Plan, trials: Both<List<Trial>>) -> List<Row> {
  // There's one row for each measure of each action.
  claim result.size == plan.actions.size * Measure.all.size
  claim every index, row in result {
    row.action == index / Measure.all.size and Int(row.measure) == index % Measure.all.size
  }

  // Each is worked out from its own action and measure, with each build on its own side.
  claim every row in result {
    baseline = row.values_in(plan, trials.baseline)
    candidate = row.values_in(plan, trials.candidate)
    row.medians.baseline == percentile(baseline, 50)
      and row.medians.candidate == percentile(candidate, 50)
      and is_supported(row.verdict.found, row.p_value, baseline, candidate)
  }

  // Each is judged by the plan's lines for its own action and measure.
  claim every row in result {
    row.allowance == plan.tolerances.allowance(row.action, row.measure)
      and row.budget?.budget == plan.tolerances.budget(row.action, row.measure)
      and if row.budget is some(check) {
        check.is_right_for(
          row.values_in(plan, trials.candidate),
          row.values_in(plan, without_own_work(trials.candidate)),
        )
      }
  }

  // Bytes are never a slowdown, and nothing else is let off as bytes.
  claim every row in result {
    if row.verdict is :slower | :more_bytes { (row.verdict is :slower) == (row.measure != :bytes) }
  }

  // Only an allowance above zero excuses a row, and the median trials say how.
  claim every row in result {
    if row.verdict is :allowed | :unclear_slowdown {
      row.allowance is some(allowance)
        and (allowance.micros > 0 or allowance.percent > 0)
        and (row.verdict is :allowed)
          == allowance.covers(row.medians.candidate, row.medians.baseline)
    }
  }

  // The tool's own work can't make a slowdown, and isn't blamed in a row that has none of it.
  claim every row in result {
    if row.verdict is :slower { row.leads_without_own_work(plan, trials) }
  }

  claim every row in result {
    if row.verdict is :own_work {
      row.values_in(plan, without_own_work(trials.candidate))
        != row.values_in(plan, trials.candidate)
    }
  }

  // A plain slowdown is never called noise, faster or allowed.
  claim every row in result {
    if row.measure.is_time and row.verdict is :noise | :unmeasured | :lower | :allowed {
      not is_plain_slowdown(
        row.values_in(plan, trials.baseline),
        row.values_in(plan, trials.candidate),
        row.allowance else Allowance {},
      )
    }
  }

  series = measure_series(plan, trials)
  findings = find_differences(series.map(each => each.values), trials.baseline.size)
  excuses = find_excuses(series, trials.baseline.size)
  List.filled_by(series.size, at => series[at].row(findings[at], excuses[at]))
}

fn measure_series(plan: Plan, trials: Both<List<Trial>>) -> List<Series> {
  claim result.size == plan.actions.size * Measure.all.size
  claim every index, each in result {
    each.action == index / Measure.all.size and Int(each.measure) == index % Measure.all.size
  }

  claim every each in result {
    (action, measure) = (each.action, each.measure)
    each.values.baseline == values_of(plan, trials.baseline, action, measure)
      and each.values.candidate == values_of(plan, trials.candidate, action, measure)
      and each.without_own_work
        == values_of(plan, without_own_work(trials.candidate), action, measure)
      and each.allowance == plan.tolerances.allowance(action, measure)
      and each.budget == plan.tolerances.budget(action, measure)
  }

  measured = trials.map(build => measure_trials(plan, build))
  measured_without_own_work = measure_trials(plan, without_own_work(trials.candidate))
  List.filled_by(plan.actions.size * Measure.all.size, index => {
    action = index / Measure.all.size
    measure = Measure.all[index % Measure.all.size]
    Series {
      action,
      measure,
      values: measured.map(build => build[index]),
      without_own_work: measured_without_own_work[index],
      allowance: plan.tolerances.allowance(action, measure),
      budget: plan.tolerances.budget(action, measure),
    }
  })
}

// Returns each row's value in each of the trials.
fn measure_trials(plan: Plan, trials: [Trial]) -> List<List<Int?>> {
  claim result.size == plan.actions.size * Measure.all.size
  claim every index, values in result {
    values
      == values_of(plan, trials, index / Measure.all.size, Measure.all[index % Measure.all.size])
  }

  by_trial = trials.map(trial => {
    trial.by_action(plan).map(keys => Measure.all.map(measure => measure.of(keys)))
  })

  List.filled_by(plan.actions.size * Measure.all.size, index => {
    by_trial.map(actions => actions[index / Measure.all.size][index % Measure.all.size])
  })
}

fn without_own_work(trials: [Trial]) -> List<Trial> {
  trials.map(trial => trial.without_own_work())
}

// What one row is worked out from: its value in each trial of each build, and the plan's lines.
data Series {
  action: Size,
  measure: Measure,
  values: Both<List<Int?>>,
  without_own_work: List<Int?>,  // The candidate's values.
  allowance: Allowance?,
  budget: Amount?,
}

// What may account for a row's being found higher. The second comes on top of the first.
type Excuse = allowance | own_work

// Returns the values with the allowance added to each of the baseline's, and for `own_work`, with
// that taken off each of the candidate's too.
fn Series.values_given(self, excuse: Excuse) -> Both<List<Int?>> {
  claim result.baseline == raised(@values.baseline, @allowance)
  claim result.candidate == if excuse is :own_work { @without_own_work } else { @values.candidate }

  allowance = @allowance else Allowance {}
  Both {
    baseline: @values.baseline.map(value => allowance.added_to(value)),
    candidate: if excuse is :own_work { @without_own_work } else { @values.candidate },
  }
}

// An allowance of zero excuses nothing, even if those of other rows move this row's `p`. Nor does
// work that's too little to change the order of any two trials.
fn Series.is_changed_by(self, excuse: Excuse) -> Bool {
  with_allowance = @values_given(:allowance)
  match excuse {
    :allowance => with_allowance != @values
    :own_work => candidate_lead(@values_given(:own_work)) < candidate_lead(with_allowance)
  }
}

// An excuse needs an allowance above zero, or some of the tool's own work. With no excuse, a lead
// survives both.
spec fn Series.bears_out(self, excuse: Excuse?) -> Bool {
  match excuse {
    some(:allowance) => @allowance is some(allowed) and (allowed.micros > 0 or allowed.percent > 0)
    some(:own_work) => @without_own_work != @values.candidate
    none => if lead_over(@values.candidate, @values.baseline) > 0 {
      lead_over(@without_own_work, raised(@values.baseline, @allowance)) > 0
    }
  }
}

// Returns the first excuse that holds for each row.
fn find_excuses(series: [Series], trials: Size) -> List<Excuse?> {
  claim result.size == series.size
  claim every at, each in series { each.bears_out(result[at]) }
  claim every at, found in result {
    if found is some(excuse) { retest(series, excuse, trials)[at] }
  }

  by_allowance = retest(series, :allowance, trials)
  by_own_work = retest(series, :own_work, trials)
  List.filled_by(series.size, at => {
    if by_allowance[at] { :allowance } else if by_own_work[at] { :own_work } else { none }
  })
}

// Returns whether the excuse holds for each row. A row's `p` depends on the other rows, so they're
// all tested again together.
fn retest(series: [Series], excuse: Excuse, trials: Size) -> List<Bool> {
  claim result.size == series.size
  claim every at, each in series {
    values = series.map(other => other.values_given(excuse))
    result[at]
      == (each.is_changed_by(excuse) and find_differences(values, trials)[at].difference != :higher)
  }

  if not series.any(each => each.is_changed_by(excuse)) { return List.filled(series.size, false) }

  findings = find_differences(series.map(each => each.values_given(excuse)), trials)
  List.filled_by(series.size, at => {
    series[at].is_changed_by(excuse) and findings[at].difference is not :higher
  })
}

fn Series.row(self, finding: Finding, excuse: Excuse?) -> Row {
  claim result.verdict.found == finding.difference and identical(result.p_value, finding.p_value)

  is_known = not @values.baseline.has(none) and not @values.candidate.has(none)
  has_enough_trials = finding.difference is not :too_few_trials
  known = @values.map(build => build.filter_map(value => value))
  Row {
    action: @action,
    measure: @measure,
    medians: @medians(),
    change: if is_known and has_enough_trials { estimate_change(known) } else { none },
    p_value: finding.p_value,
    verdict: @verdict(finding.difference, excuse),
    allowance: @allowance,
    budget: @budget.map(budget => check_budget(budget, @values.candidate, @without_own_work)),
  }
}

fn Series.medians(self) -> Both<Int?> { @values.map(build => percentile(build, 50)) }

fn Series.verdict(self, found: Difference, excuse: Excuse?) -> RowVerdict {
  require not @values.baseline.is_empty() and not @values.candidate.is_empty()
  claim if result is :allowed | :unclear_slowdown { excuse == :allowance }
  claim if result is :own_work { excuse == :own_work }

  spec is_plain =
    is_plain_slowdown(@values.baseline, @values.candidate, @allowance else Allowance {})
  claim if @measure.is_time and is_plain {
    result is not :noise | :unmeasured | :allowed
      and lead_over(@values.candidate, @values.baseline) > 0
  }

  allowance = @allowance else Allowance {}
  proof plain_is_higher(@values.baseline, @values.candidate, allowance)
  match found {
    :higher => match excuse {
      none => if @measure.is_slowdown { :slower } else { :more_bytes }
      some(:allowance) => if allowance.admits(@medians()) { :allowed } else { :unclear_slowdown }
      some(:own_work) => :own_work
    }
    :lower => :lower
    :noise if are_past_timeout(@medians()) => :unmeasured
    :noise if @measure.is_time and is_above_the_rest(@values, allowance) => :hidden_slowdown
    :noise => :noise
    :too_few_trials => :too_few_trials
  }
}
