// Tells real differences from noise. The unit is always a whole trial, because the keys of one
// trial share its luck, and treating them as independent would make noise look real.
import random
import ./comparison { Both }

// The chance that two equal builds are said to differ, in any measure of the whole report.
const false_alarm_rate = 0.01

// With fewer, even a clean split of the trials happens by chance more often than that.
const min_trials = 5

const shuffles = 20_000
const bootstraps = 2000

// The same measurements always get the same verdict.
const seed = 1

// How the candidate's values compare with the baseline's.
pub type Difference = higher | lower | noise | too_few_trials

pub data Finding { difference: Difference, p_value: F64 }

// Each measure has one value for each of `trials` trials of each build.
//
// If the builds are the same, any trial could have come from either. So this deals the trials out
// at random many times, and sees how often the most lopsided measure is as lopsided as a real one.
// Taking the most lopsided allows for the number of measures (the Westfall-Young method).
pub fn find_differences(measures: [Both<List<Int>>], trials: Size) -> List<Finding> {
  require measures.all(values => values.baseline.size == trials == values.candidate.size)

  scores = measures.map(values => rank_scores(values.candidate + values.baseline))
  var order = List.filled_by(2 * trials, index => index)
  leads = scores.map(measure => lead(measure, order[..trials]))

  var rng = random.new(seed), chance_leads = List<Int>()
  for _ in 0..shuffles {
    rng.shuffle(edit order)
    var largest = 0
    for measure in scores { largest = max(largest, lead(measure, order[..trials]).abs()) }
    chance_leads.push(largest)
  }

  can_decide = trials >= min_trials and p_value(trials * trials, chance_leads) <= false_alarm_rate
  leads.map(real_lead => {
    chance = p_value(real_lead.abs(), chance_leads)
    Finding { difference: difference(can_decide, chance, real_lead), p_value: chance }
  })
}

fn difference(can_decide: Bool, chance: F64, real_lead: Int) -> Difference {
  if not can_decide { return :too_few_trials }
  if chance > false_alarm_rate { return :noise }
  if real_lead > 0 { :higher } else { :lower }
}

// A trial's score is how many trials it's above, less how many it's below. Only the order counts,
// so one wild trial can't make a difference or hide one.
fn rank_scores(values: [Int]) -> List<Int> {
  values.map(value => values.count(other => other < value) - values.count(other => other > value))
}

// Of all pairs of a trial in the group and one outside it, returns how many more have the higher
// value inside than outside.
fn lead(scores: [Int], group: [Int]) -> Int { group.sum(trial => scores[trial]) }

// The real deal counts as one of the random ones, so this is never zero.
fn p_value(real_lead: Int, chance_leads: [Int]) -> F64 {
  F64(chance_leads.count(chance => chance >= real_lead) + 1) / F64(chance_leads.size + 1)
}

pub data Change { estimate: Int, low: Int, high: Int }

// Returns how far the candidate's median trial is above the baseline's, with a 95% interval from
// drawing the trials again with replacement (the bootstrap).
pub fn estimate_change(values: Both<List<Int>>) -> Change {
  var rng = random.new(seed), changes = List<Int>()
  for _ in 0..bootstraps {
    candidate = median(redraw(values.candidate, edit rng))
    changes.push(candidate - median(redraw(values.baseline, edit rng)))
  }

  changes.sort()
  tail = bootstraps / 40
  Change {
    estimate: median(values.candidate) - median(values.baseline),
    low: changes[tail],
    high: changes[bootstraps - 1 - tail],
  }
}

fn redraw(values: [Int], edit rng: random.Rng) -> List<Int> {
  List.filled_by(values.size, _ => values[rng.below(values.size)])
}

// Of two middle values this is the lower, as a 50th percentile is.
fn median(values: [Int]) -> Int { values.sorted()[(values.size - 1) / 2] }
