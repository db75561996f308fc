// A few slow trials of the baseline can keep the shuffles from finding a slowdown of any size.
import ./tolerance { Allowance }

// Whether every trial of the candidate is too slow for four fifths of the baseline's, or more.
pub spec fn is_plain_slowdown(baseline: [Int?], candidate: [Int?], allowance: Allowance) -> Bool {
  5 * baseline.count(usual => is_outdone(usual, candidate, allowance)) >= 4 * baseline.size
}

spec fn is_outdone(usual: Int?, candidate: [Int?], allowance: Allowance) -> Bool {
  usual is not none and every delay in candidate { not allowance.covers(delay, usual) }
}
