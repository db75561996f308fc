// What a plan says is too slow, and which of its lines applies to a row.
import ./builds { Both }
import ./measure { Measure }

// Microseconds for a delay, and otherwise a count.
pub type Amount = Int where it >= 0

// A line is among the settings, or under one of the plan's action names.
pub type Scope = settings | action(Size)

// How much slower than the baseline the candidate may be. The larger of the two applies.
pub data Allowance { micros: Amount = 0, percent: Amount = 0 }

pub data Tolerances {
  allowances: Map<(Scope, Measure?), Allowance> = Map(),  // One that names no row is under none.
  budgets: Map<(Scope, Measure), Amount> = Map(),
}

pub fn Tolerances.allowance(self, action: Size, measure: Measure) -> Allowance? {
  claim if measure is :unanswered | :bytes { result is none }

  if not measure.is_time { return none }

  @allowances.get((:action(action), measure))
    else @allowances.get((:action(action), none))
    else @allowances.get((:settings, measure))
    else @allowances.get((:settings, none))
}

// Returns the most that the candidate may take in this row.
pub fn Tolerances.budget(self, action: Size, measure: Measure) -> Amount? {
  @budgets.get((:action(action), measure)) else @budgets.get((:settings, measure))
}

// Whether the candidate's delay is known, and is no further above the baseline's than this allows.
pub spec fn Allowance.covers(self, candidate: Int?, baseline: Int?) -> Bool {
  delay = candidate else return false
  usual = baseline else return true
  delay - usual <= @micros or 100 * (delay - usual) <= @percent * usual
}

// Returns the longest delay that's allowed where the baseline has this one. An unanswered key's
// delay stays unknown.
pub fn Allowance.added_to(self, baseline: Int?) -> Int? {
  claim (result is none) == (baseline is none)
  claim if result is some(longest) {
    every delay in Int.min_value()..=Int.max_value() {
      (delay <= longest) == @covers(delay, baseline)
    }
  }

  delay = i128(try baseline)
  longest = delay + max(i128(@micros), delay * @percent / 100)

  // No delay is above the largest Int, so that allows just what a larger sum would.
  Int(min(longest, i128(Int.max_value())))
}

// Whether the candidate's median trial is within the allowance.
pub fn Allowance.admits(self, medians: Both<Int?>) -> Bool {
  claim result == @covers(medians.candidate, medians.baseline)

  // If the baseline's delay is past the timeout, any that's known is shorter.
  longest = @added_to(medians.baseline) else Int.max_value()
  is_within(medians.candidate, longest)
}

// A value of none is a delay that falls on an unanswered key, which is beyond every limit.
pub fn is_within(value: Int?, limit: Int) -> Bool { value is some(number) and number <= limit }
