// Follows how far the candidate's trials are above the baseline's as they come in, and says when
// that's too far to be chance. It ranks trials as the resampling does, but needs no shuffles.
import ./builds { Both }
import ./resample { lead_over, lead_over_one, leads_add, score_of }

pub type Standings {
  pub readonly values: Both<List<Int?>> = Both { baseline: [], candidate: [] },
  pub readonly lead: Int = 0,  // The candidate's, over the baseline.
}
  claim @lead == lead_over(@values.candidate, @values.baseline)

pub fn Standings.new() -> Standings { Standings {} }

// Takes in one more trial of each build.
pub fn Standings.add(edit self, round: Both<Int?>) {
  claim @values.baseline == old @values.baseline + [round.baseline]
  claim @values.candidate == old @values.candidate + [round.candidate]

  @lead += score_of(round.candidate, @values.baseline)
  @values.candidate.push(round.candidate)
  @lead -= score_of(round.baseline, @values.candidate)
  proof leads_add(@values.candidate, @values.baseline, [round.baseline])
  proof lead_over_one(@values.candidate, round.baseline)
  @values.baseline.push(round.baseline)
}

// Returns no less than the chance that equal builds, with this many trials each, would give the
// candidate this lead or more.
//
// This is Chernoff's bound on the pairs that the candidate is below in, and the product is their
// generating function (Mann and Whitney's). Ties only lower that. Any rate above zero gives a true
// bound, and this one is close to the best, from a slight lead up to a clean split.
pub fn chance_of(lead: Int, trials: Size) -> F64 {
  require lead <= trials * trials

  if lead <= 0 { return 1.0 }

  n = F64(trials)
  below = (n * n - F64(lead)) / 2.0
  rate = 3.0 * F64(lead) / (n * (2.0 * below * (n * n + F64(lead)) + 1.0).sqrt())
  var log_chance = rate * below
  for trial in 1..=trials {
    i = F64(trial)
    log_chance += ((-rate * (n + i)).expm1() / (-rate * i).expm1() * i / (n + i)).ln()
  }

  log_chance.exp()
}
