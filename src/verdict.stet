// Reaches one verdict on a run, from its rows and from how its trials ended.
import ./builds { Both }
import ./measure { Measure }
import ./outliers { is_plain_slowdown }
import ./plan { Plan }
import ./rows { Row, are_past_timeout, compare }
import ./tolerance { Allowance }
import ./trial { Trial }

// The first of these that there's a reason for decides the run.
pub table Verdict  | exit_code: u8 | text: Str {
  slower           | 1             | "The candidate is slower."
  over_budget      | 1             | "The candidate is over budget."
  crashed          | 3             | "Can't tell: a build crashed."
  ended_early      | 3             | "Can't tell: a build ended before its keys were done."
  unmeasured       | 3             | "Can't tell: both builds left keys unanswered. Check the plan."
  no_baseline      | 3             | no_baseline_text
  too_few_trials   | 3             | "Can't tell: there were too few trials. Raise --trials."
  dropped_keys     | 3             | dropped_keys_text
  own_work         | 3             | own_work_text
  hidden_slowdown  | 3             | hidden_slowdown_text
  unclear_slowdown | 3             | "Can't tell whether a slowdown is within its allowance."
  unclear_budget   | 3             | "Can't tell whether the candidate is within its budget."
  allowed          | 0             | "The candidate has slowdowns that are allowed by the plan."
  no_slowdown      | 0             | "No slowdown stands out from the noise."
}

const no_baseline_text =
  "Can't tell: the baseline answered none of an action's keys. Check the plan or raise the timeout."

const dropped_keys_text = "Can't tell: most of the candidate's trials left a key unanswered."

const own_work_text =
  "Can't tell: keylag's own work could account for the extra delay. Try a smaller `size`."

const hidden_slowdown_text = "Can't tell whether the baseline's slowest trials hide a slowdown."

// A verdict that applies to a run, and what the report has to say of it.
pub data Reason {
  verdict: Verdict,
  rows: List<Row> = [],      // These are named even if another verdict decides the run.
  actions: List<Size> = [],  // These are only named if this one does.
  note: Text? = none,        // This goes with the notes on the builds, whichever does.
}

// Whether it names some rows, which are just those that are slower, or else over budget.
pub spec fn Reason.names_a_failure(self, all_rows: [Row]) -> Bool {
  failed = if @verdict is :slower {
    all_rows.filter(row => row.verdict is :slower)
  } else {
    all_rows.filter(row => row.budget?.verdict == :over)
  }

  @rows.size > 0 and identical(@rows, failed)
}

// `reasons` are in the order of their verdicts, and there's always at least one.
pub data Judgment { rows: List<Row>, reasons: List<Reason> }

pub fn Judgment.verdict(self) -> Verdict { @reasons[0].verdict }

pub fn judge(plan: Plan, trials: Both<List<Trial>>) -> Judgment {
  spec passes = result.verdict().exit_code == 0
  claim result.rows.size == plan.actions.size * Measure.all.size
  claim every index, row in result.rows {
    row.action == index / Measure.all.size and Int(row.measure) == index % Measure.all.size
  }

  // A failure has a row to show for it.
  claim if result.verdict().exit_code == 1 { result.reasons[0].names_a_failure(result.rows) }

  // In a pass, at least half of the candidate's trials kept to each budget.
  claim every row in result.rows {
    if passes and plan.tolerances.budget(row.action, row.measure) is some(budget) {
      values = row.values_in(plan, trials.candidate)
      2 * values.count(value => value is some(n) and n <= budget) >= values.size
    }
  }

  // Any real slowdown is in a delay, and the candidate's median is known and within the allowance.
  claim every row in result.rows {
    if passes and row.measure is not :bytes and row.verdict.found is :higher {
      row.measure is not :unanswered
        and plan.tolerances.allowance(row.action, row.measure) is some(allowance)
        and allowance.covers(row.medians.candidate, row.medians.baseline)
    }
  }

  // The tool's own work can't make a slowdown.
  claim every row in result.rows {
    if row.verdict is :slower { row.leads_without_own_work(plan, trials) }
  }

  // No trial of a pass had a crash.
  claim if passes {
    every trial in trials.baseline + trials.candidate { trial.crash is none }
  }

  // In a pass, at least half of the candidate's trials finished every key of the plan.
  claim if passes {
    2 * count_flawless(trials.candidate) >= trials.candidate.size
  }

  // A fifth of the baseline's trials can't hide a slowdown that's plain in all of the candidate's.
  claim every row in result.rows {
    if passes and row.measure.is_time {
      not is_plain_slowdown(
        row.values_in(plan, trials.baseline),
        row.values_in(plan, trials.candidate),
        plan.tolerances.allowance(row.action, row.measure) else Allowance {},
      )
    }
  }

  rows = compare(plan, trials)
  Judgment { reasons: decide(plan, rows, trials), rows }
}

fn decide(plan: Plan, rows: [Row], trials: Both<List<Trial>>) -> List<Reason> {
  claim result.size > 0

  spec verdict = result[0].verdict
  claim (verdict is :slower) == rows.any(row => row.verdict is :slower)
  claim (verdict.exit_code == 1)
    == (verdict is :slower or rows.any(row => row.budget?.verdict == :over))
  claim if verdict.exit_code == 1 { result[0].names_a_failure(rows) }

  // In a pass, every budget is met and every excused slowdown is allowed, and the verdict admits
  // it.
  claim if verdict.exit_code == 0 {
    rows.all(row => row.verdict is not :unclear_slowdown | :own_work)
      and rows.all(row => row.budget is none or row.budget?.verdict == :met)
      and (verdict is :allowed) == rows.any(row => row.verdict is :allowed)
  }

  // Missing evidence is never a pass.
  claim if verdict.exit_code == 0 {
    rows.all(row => row.verdict is not :too_few_trials | :hidden_slowdown)
      and rows.all(row => row.medians.baseline is not none or row.medians.candidate is not none)
      and trials.baseline.all(trial => trial.early_end is none and trial.crash is none)
      and trials.candidate.all(trial => trial.early_end is none and trial.crash is none)
  }

  // A pass had something of the baseline's to compare with, for every action.
  claim if verdict.exit_code == 0 {
    every action in 0..plan.actions.size { has_delays(plan, trials.baseline, action) }
  }

  claim if verdict.exit_code == 0 {
    2 * count_flawless(trials.candidate) >= trials.candidate.size
  }

  var reasons = List<Reason>()
  for at, each in Verdict.all {
    // The first reason is its own verdict's, and no verdict that applies comes before it.
    invariant if reasons.first() is some(first) {
      Int(first.verdict) < at
        and identical(first.verdict.find_reason(plan, rows, trials), some(first))
    }

    invariant every earlier: Verdict {
      if Int(earlier) < at and (reasons.is_empty() or Int(earlier) < Int(reasons[0].verdict)) {
        earlier.find_reason(plan, rows, trials) returns _
          and earlier.find_reason(plan, rows, trials) is none
      }
    }

    if each.find_reason(plan, rows, trials) is some(reason) { reasons.push(reason) }
  }

  if reasons.is_empty() { [Reason { verdict: :no_slowdown }] } else { reasons }
}

// Returns none if this verdict doesn't apply to the run.
fn Verdict.find_reason(self, plan: Plan, rows: [Row], trials: Both<List<Trial>>) -> Reason? {
  claim if self is :dropped_keys and result is none {
    2 * count_flawless(trials.candidate) >= trials.candidate.size
  }

  claim if self is :no_baseline and result is none {
    every action in 0..plan.actions.size { has_delays(plan, trials.baseline, action) }
  }

  match self {
    :slower => @for_rows(rows, row => row.verdict is :slower)
    :over_budget => @for_rows(rows, row => row.budget?.verdict == :over)
    :own_work =>
      @for_rows(rows, row => row.verdict is :own_work or row.budget?.verdict == :own_work)
    :hidden_slowdown => @for_rows(rows, row => row.verdict is :hidden_slowdown)
    :unclear_slowdown => @for_rows(rows, row => row.verdict is :unclear_slowdown)
    :unclear_budget => @for_rows(rows, row => row.budget?.verdict == :unclear)
    :allowed => @for_rows(rows, row => row.verdict is :allowed)

    :crashed => @only_if(any_trial(trials, trial => trial.crash is not none))
    :ended_early => @only_if(any_trial(trials, trial => trial.early_end is not none))
    // This goes by the medians, since even a row that reads `faster` may have no delay to show.
    :unmeasured => @only_if(rows.any(row => are_past_timeout(row.medians)))
    :too_few_trials => @only_if(rows.any(row => row.verdict is :too_few_trials))
    :no_slowdown => none  // It's what's left if no other applies.

    :no_baseline => {
      actions = unanswered_actions(plan, trials.baseline)
      if actions.is_empty() { none } else { Reason { verdict: self, actions } }
    }
    :dropped_keys => {
      count = try most_with_unanswered_keys(trials.candidate)
      note = "The candidate left a key unanswered in {count} of {trials.candidate.size} trials."
      Reason { verdict: self, note }
    }
  }
}

fn Verdict.for_rows(self, rows: [Row], is_named: fn(Row) -> Bool) -> Reason? {
  named = rows.filter(is_named)
  if named.is_empty() { none } else { Reason { verdict: self, rows: named } }
}

fn Verdict.only_if(self, applies: Bool) -> Reason? {
  if applies { Reason { verdict: self } } else { none }
}

fn any_trial(trials: Both<List<Trial>>, is_wanted: fn(Trial) -> Bool) -> Bool {
  trials.baseline.any(is_wanted) or trials.candidate.any(is_wanted)
}

// Returns the actions whose keys are all unanswered in the median trial.
fn unanswered_actions(plan: Plan, trials: [Trial]) -> List<Size> {
  claim every action in 0..plan.actions.size {
    result.has(action) != has_delays(plan, trials, action)
  }

  blanks = trials.map(trial => {
    trial.by_action(plan).map(keys => keys.all(key => key.outcome is :unanswered))
  })

  // Of two middle trials, the median is the one with fewer unanswered keys, as in a row.
  var actions = List<Size>()
  for action in 0..plan.actions.size {
    prove blanks.count(is_blank => is_blank[action])
      == trials.size - count_with_delays(plan, trials, action)
    if 2 * blanks.count(is_blank => is_blank[action]) > trials.size { actions.push(action) }
  }

  actions
}

// Whether at least half of the trials finished one of the action's keys.
spec fn has_delays(plan: Plan, trials: [Trial], action: Size) -> Bool {
  2 * count_with_delays(plan, trials, action) >= trials.size
}

spec fn count_with_delays(plan: Plan, trials: [Trial], action: Size) -> Int {
  trials.count(trial => trial.keys_of(plan, action).any(key => key.outcome is not :unanswered))
}

// Returns how many of the trials left a key unanswered, in whichever actions, if over half did.
fn most_with_unanswered_keys(trials: [Trial]) -> Size? {
  claim (result is none) == (2 * count_flawless(trials) >= trials.size)
  claim if result is some(count) { count == trials.size - count_flawless(trials) }

  count = trials.count(trial => trial.results.any(key => key.outcome is :unanswered))
  if 2 * count > trials.size { count } else { none }
}

spec fn count_flawless(trials: [Trial]) -> Int {
  trials.count(trial => trial.results.all(key => key.outcome is :answered(_) | :merged(_)))
}
