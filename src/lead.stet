// Follows how far the candidate's trials are above the baseline's as they come in, and says when
// that's too far to be chance. It ranks trials as the resampling does, but needs no shuffles.
import ./comparison { Both }
import ./resample { margin, margin_over_one, margins_add, score_of }

pub type Lead {
  pub readonly values: Both<List<Int?>> = Both { baseline: [], candidate: [] },
  pub readonly pairs: Int = 0,  // How many more have the candidate's trial above than below.
}
  claim @pairs == margin(@values.candidate, @values.baseline)

pub fn Lead.new() -> Lead { Lead {} }

// Takes in one more trial of each build.
pub fn Lead.add(edit self, round: Both<Int?>) {
  claim @values.baseline == old @values.baseline + [round.baseline]
  claim @values.candidate == old @values.candidate + [round.candidate]

  @pairs += score_of(round.candidate, @values.baseline)
  @values.candidate.push(round.candidate)
  @pairs -= score_of(round.baseline, @values.candidate)
  proof margins_add(@values.candidate, @values.baseline, [round.baseline])
  proof margin_over_one(@values.candidate, round.baseline)
  @values.baseline.push(round.baseline)
}

// Returns no less than the chance that equal builds, with this many trials each, would give the
// candidate a lead of this many pairs or more.
//
// This is Chernoff's bound on the pairs that the candidate is below in, and the product is their
// generating function (Mann and Whitney's). Ties only lower that. Any rate above zero gives a true
// bound, and this one is close to the best, from a slight lead up to a clean split.
pub fn chance_of(pairs: Int, trials: Size) -> F64 {
  require pairs <= trials * trials

  if pairs <= 0 { return 1.0 }

  (lead, n) = (F64(pairs), F64(trials))
  below = (n * n - lead) / 2.0
  rate = 3.0 * lead / (n * (2.0 * below * (n * n + lead) + 1.0).sqrt())
  var log_chance = rate * below
  for trial in 1..=trials {
    i = F64(trial)
    log_chance += ((-rate * (n + i)).expm1() / (-rate * i).expm1() * i / (n + i)).ln()
  }

  log_chance.exp()
}
