// What a plan says is too slow, which of its lines applies to a row, and how the row fares.
import ./coin
import ./comparison { Both }
import ./measure { Measure }
import ./summary { percentile }

// Microseconds for a delay, and otherwise a count.
pub type Amount = Int where it >= 0

// A line is among the settings, or under one of the plan's action names.
pub type Scope = settings | action(Size)

// How much slower than the baseline the candidate may be. The larger of the two applies.
pub data Allowance { micros: Amount = 0, percent: Amount = 0 }

pub data Tolerances {
  allowances: Map<(Scope, Measure?), Allowance> = Map(),  // One that names no row is under none.
  budgets: Map<(Scope, Measure), Amount> = Map(),
}

pub fn Tolerances.allowance(self, action: Size, measure: Measure) -> Allowance? {
  if not measure.is_time { return none }

  @allowances.get((:action(action), measure))
    else @allowances.get((:action(action), none))
    else @allowances.get((:settings, measure))
    else @allowances.get((:settings, none))
}

// Returns the most that the candidate may take in this row.
pub fn Tolerances.budget(self, action: Size, measure: Measure) -> Amount? {
  @budgets.get((:action(action), measure)) else @budgets.get((:settings, measure))
}

// Returns the longest delay that's allowed where the baseline has this one. An unanswered key's
// delay stays unknown.
pub fn Allowance.added_to(self, baseline: Int?) -> Int? {
  delay = i128(try baseline)
  longest = delay + max(i128(@micros), delay * @percent / 100)

  // No delay is above the largest Int, so that allows just what a larger sum would.
  Int(min(longest, i128(Int.max_value())))
}

// What an allowance makes of a slowdown that no longer stands out once it's added.
pub type Excuse = allowed | unclear

pub fn Allowance.excuse(self, medians: Both<Int?>) -> Excuse {
  // If the baseline's delay is past the timeout, any that's known is shorter.
  longest = @added_to(medians.baseline) else Int.max_value()
  if is_within(medians.candidate, longest) { :allowed } else { :unclear }
}

pub type BudgetVerdict = met | over | unclear

pub data BudgetCheck { budget: Amount, trials_over: Size, verdict: BudgetVerdict }

// `values` has the candidate's value in each trial.
pub fn check_budget(budget: Amount, values: [Int?]) -> BudgetCheck {
  trials_over = values.count(value => not is_within(value, budget))
  verdict: BudgetVerdict = if is_within(percentile(values, 50), budget) {
    :met
  } else if coin.is_rare(trials_over, values.size) {
    :over
  } else {
    :unclear
  }

  BudgetCheck { budget, trials_over, verdict }
}

// A value of none is a delay that falls on an unanswered key, which is beyond every limit.
fn is_within(value: Int?, limit: Int) -> Bool { value is some(number) and number <= limit }
