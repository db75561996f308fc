// Says whether the candidate's trials keep to a budget.
import ./coin
import ./resample { is_above }
import ./summary { percentile }
import ./tolerance { Amount, is_within }

pub type BudgetVerdict = met | over | unclear | own_work

pub data BudgetCheck { budget: Amount, trials_over: Size, verdict: BudgetVerdict }

// `values` has the candidate's value in each trial, and `least` has it without the tool's own work.
pub spec fn BudgetCheck.is_right_for(self, values: [Int?], least: [Int?]) -> Bool {
  over = values.count(value => is_above(value, @budget))
  is_plain = 2 * over > values.size and coin.is_one_in(100, over, values.size)
  is_its_own = coin.is_one_in(100, least.count(value => is_above(value, @budget)), least.size)
  @trials_over == over and match @verdict {
    :met => 2 * values.count(value => value is some(n) and n <= @budget) >= values.size
    :over => is_plain and is_its_own
    :own_work => is_plain and not is_its_own
    :unclear => 2 * over > values.size and not coin.is_one_in(100, over, values.size)
  }
}

pub fn check_budget(budget: Amount, values: [Int?], least: [Int?]) -> BudgetCheck {
  require not values.is_empty()
  claim result.budget == budget and result.is_right_for(values, least)
  claim (result.verdict is :met) == not is_above(percentile(values, 50), budget)

  trials_over = values.count(value => not is_within(value, budget))
  proof median_is_over(values, budget)
  verdict: BudgetVerdict = if is_within(percentile(values, 50), budget) {
    :met
  } else if not coin.is_rare(trials_over, values.size) {
    :unclear
  } else if coin.is_rare(least.count(value => not is_within(value, budget)), least.size) {
    :over
  } else {
    :own_work
  }

  BudgetCheck { budget, trials_over, verdict }
}

// The median trial is over a budget just when more than half of the trials are.
proof fn median_is_over(values: [Int?], budget: Int) {
  require not values.is_empty()
  claim is_above(percentile(values, 50), budget)
    == (2 * values.count(value => is_above(value, budget)) > values.size)

  within_or_over(values, budget)
}

proof fn within_or_over(values: [Int?], budget: Int) {
  claim values.count(value => value is some(n) and n <= budget)
      + values.count(value => is_above(value, budget))
    == values.size
}
