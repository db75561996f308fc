// What a plan says is too slow, which of its lines applies to a row, and how the row fares.
import ./builds { Both }
import ./coin
import ./measure { Measure }
import ./resample { is_above }
import ./summary { percentile }

// Microseconds for a delay, and otherwise a count.
pub type Amount = Int where it >= 0

// A line is among the settings, or under one of the plan's action names.
pub type Scope = settings | action(Size)

// How much slower than the baseline the candidate may be. The larger of the two applies.
pub data Allowance { micros: Amount = 0, percent: Amount = 0 }

pub data Tolerances {
  allowances: Map<(Scope, Measure?), Allowance> = Map(),  // One that names no row is under none.
  budgets: Map<(Scope, Measure), Amount> = Map(),
}

pub fn Tolerances.allowance(self, action: Size, measure: Measure) -> Allowance? {
  claim if measure is :unanswered | :bytes { result is none }

  if not measure.is_time { return none }

  @allowances.get((:action(action), measure))
    else @allowances.get((:action(action), none))
    else @allowances.get((:settings, measure))
    else @allowances.get((:settings, none))
}

// Returns the most that the candidate may take in this row.
pub fn Tolerances.budget(self, action: Size, measure: Measure) -> Amount? {
  @budgets.get((:action(action), measure)) else @budgets.get((:settings, measure))
}

// Whether the candidate's delay is known, and is no further above the baseline's than this allows.
pub spec fn Allowance.covers(self, candidate: Int?, baseline: Int?) -> Bool {
  delay = candidate else return false
  usual = baseline else return true
  delay - usual <= @micros or 100 * (delay - usual) <= @percent * usual
}

// Returns the longest delay that's allowed where the baseline has this one. An unanswered key's
// delay stays unknown.
pub fn Allowance.added_to(self, baseline: Int?) -> Int? {
  claim (result is none) == (baseline is none)
  claim if result is some(longest) {
    every delay in Int.min_value()..=Int.max_value() {
      (delay <= longest) == @covers(delay, baseline)
    }
  }

  delay = i128(try baseline)
  longest = delay + max(i128(@micros), delay * @percent / 100)

  // No delay is above the largest Int, so that allows just what a larger sum would.
  Int(min(longest, i128(Int.max_value())))
}

// What becomes of a slowdown that no longer stands out once its allowance is added, or else once
// the tool's own work is taken off too.
pub type Excuse = allowed | unclear | own_work

pub fn Allowance.excuse(self, medians: Both<Int?>) -> Excuse {
  claim result == if @covers(medians.candidate, medians.baseline) { :allowed } else { :unclear }

  // If the baseline's delay is past the timeout, any that's known is shorter.
  longest = @added_to(medians.baseline) else Int.max_value()
  if is_within(medians.candidate, longest) { :allowed } else { :unclear }
}

pub type BudgetVerdict = met | over | unclear | own_work

pub data BudgetCheck { budget: Amount, trials_over: Size, verdict: BudgetVerdict }

// `values` has the candidate's value in each trial, and `least` has it without the tool's own work.
pub spec fn BudgetCheck.is_right_for(self, values: [Int?], least: [Int?]) -> Bool {
  over = values.count(value => is_above(value, @budget))
  is_plain = 2 * over > values.size and coin.is_one_in(100, over, values.size)
  is_its_own = coin.is_one_in(100, least.count(value => is_above(value, @budget)), least.size)
  @trials_over == over and match @verdict {
    :met => 2 * values.count(value => value is some(n) and n <= @budget) >= values.size
    :over => is_plain and is_its_own
    :own_work => is_plain and not is_its_own
    :unclear => 2 * over > values.size and not coin.is_one_in(100, over, values.size)
  }
}

pub fn check_budget(budget: Amount, values: [Int?], least: [Int?]) -> BudgetCheck {
  require not values.is_empty()
  claim result.budget == budget and result.is_right_for(values, least)
  claim (result.verdict is :met) == not is_above(percentile(values, 50), budget)

  trials_over = values.count(value => not is_within(value, budget))
  proof median_is_over(values, budget)
  verdict: BudgetVerdict = if is_within(percentile(values, 50), budget) {
    :met
  } else if not coin.is_rare(trials_over, values.size) {
    :unclear
  } else if coin.is_rare(least.count(value => not is_within(value, budget)), least.size) {
    :over
  } else {
    :own_work
  }

  BudgetCheck { budget, trials_over, verdict }
}

// The median trial is over a budget just when more than half of the trials are.
proof fn median_is_over(values: [Int?], budget: Int) {
  require not values.is_empty()
  claim is_above(percentile(values, 50), budget)
    == (2 * values.count(value => is_above(value, budget)) > values.size)

  within_or_over(values, budget)
}

proof fn within_or_over(values: [Int?], budget: Int) {
  claim values.count(value => value is some(n) and n <= budget)
      + values.count(value => is_above(value, budget))
    == values.size
}

// A value of none is a delay that falls on an unanswered key, which is beyond every limit.
pub fn is_within(value: Int?, limit: Int) -> Bool { value is some(number) and number <= limit }
