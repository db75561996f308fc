// A few slow trials of the baseline can keep the shuffles from finding a slowdown of any size.
import ./builds { Both }
import ./resample { is_above, lead_over, score }
import ./summary { percentile }
import ./tolerance { Allowance, is_within }

// Whether every trial of the candidate is too slow for four fifths of the baseline's, or more.
pub spec fn is_plain_slowdown(baseline: [Int?], candidate: [Int?], allowance: Allowance) -> Bool {
  5 * baseline.count(usual => is_outdone(usual, candidate, allowance)) >= 4 * baseline.size
}

spec fn is_outdone(usual: Int?, candidate: [Int?], allowance: Allowance) -> Bool {
  usual is not none and every delay in candidate { not allowance.covers(delay, usual) }
}

// Sets aside the slowest fifth of the baseline's trials, rounded down. Returns whether every trial
// of the candidate is above all the rest, with the allowance added to them.
pub fn is_above_the_rest(values: Both<List<Int?>>, allowance: Allowance) -> Bool {
  require not values.baseline.is_empty()
  claim result == is_plain_slowdown(values.baseline, values.candidate, allowance)

  longest = allowance.added_to(percentile(values.baseline, 80)) else return false
  values.candidate.all(delay => not is_within(delay, longest))
}

// So a plain slowdown is never called faster, and its allowance never covers it.
pub proof fn plain_is_higher(baseline: [Int?], candidate: [Int?], allowance: Allowance) {
  require not baseline.is_empty() and not candidate.is_empty()
  claim if is_plain_slowdown(baseline, candidate, allowance) {
    lead_over(candidate, baseline) > 0
      and not allowance.covers(percentile(candidate, 50), percentile(baseline, 50))
  }

  if is_plain_slowdown(baseline, candidate, allowance) {
    prove every delay in candidate { score(delay, baseline) > 0 }
  }
}
