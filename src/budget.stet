// Says whether the candidate's trials keep to a budget.
import ./coin
import ./resample { is_above }
import ./summary { percentile }
import ./tolerance { Amount, is_within }

pub type BudgetVerdict = met | over | unclear | own_work

pub data BudgetCheck { budget: Amount, trials_over: Size, verdict: BudgetVerdict }

// Both lists have the candidate's value in each trial.
pub spec fn BudgetCheck.is_right_for(self, values: [Int?], without_own_work: [Int?]) -> Bool {
  over = values.count(value => is_above(value, @budget))
  is_plain = 2 * over > values.size and coin.is_one_in(100, over, values.size)
  still_over = without_own_work.count(value => is_above(value, @budget))
  is_still_plain = coin.is_one_in(100, still_over, without_own_work.size)
  @trials_over == over and match @verdict {
    :met => 2 * values.count(value => value is some(n) and n <= @budget) >= values.size
    :over => is_plain and is_still_plain
    :own_work => is_plain and not is_still_plain
    :unclear => 2 * over > values.size and not coin.is_one_in(100, over, values.size)
  }
}

pub fn check_budget(budget: Amount, values: [Int?], without_own_work: [Int?]) -> BudgetCheck {
  require not values.is_empty()
  claim result.budget == budget and result.is_right_for(values, without_own_work)
  claim (result.verdict is :met) == not is_above(percentile(values, 50), budget)

  trials_over = values.count(value => not is_within(value, budget))
  still_over = without_own_work.count(value => not is_within(value, budget))
  proof median_is_over(values, budget)
  verdict: BudgetVerdict = if is_within(percentile(values, 50), budget) {
    :met
  } else if not coin.is_rare(trials_over, values.size) {
    :unclear
  } else if coin.is_rare(still_over, without_own_work.size) {
    :over
  } else {
    :own_work
  }

  BudgetCheck { budget, trials_over, verdict }
}

// The median trial is over a budget just when more than half of the trials are.
proof fn median_is_over(values: [Int?], budget: Int) {
  require not values.is_empty()
  claim is_above(percentile(values, 50), budget)
    == (2 * values.count(value => is_above(value, budget)) > values.size)

  within_or_over(values, budget)
}

proof fn within_or_over(values: [Int?], budget: Int) {
  claim values.count(value => value is some(n) and n <= budget)
      + values.count(value => is_above(value, budget))
    == values.size
}
