// Tells real differences from noise. The unit is always a whole trial, because the keys of one
// trial share its luck, and treating them as independent would make noise look real.
import random
import ./builds { Both }

// The chance that two equal builds are said to differ, in any measure of the whole report.
const false_alarm_rate = 0.01

// With fewer, even a clean split of the trials happens by chance more often than that.
const min_trials = 5

const shuffles = 20_000
const bootstraps = 2000

// The same measurements always get the same verdict.
const seed = 1

// How the candidate's values compare with the baseline's.
pub type Difference = higher | lower | noise | too_few_trials

pub data Finding { difference: Difference, p_value: F64 }

// A value of none stands for an unanswered key, which is slower than any other.
pub spec fn is_above(value: Int?, other: Int?) -> Bool {
  other is some(known) and (value is none or (value is some(number) and number > known))
}

// Our lead is how many more of the pairs of one value from each side have ours above than below.
pub spec fn lead_over(ours: [Int?], theirs: [Int?]) -> Int {
  ours.sum(value => score(value, theirs))
}

pub spec fn score(value: Int?, others: [Int?]) -> Int {
  others.count(other => is_above(value, other)) - others.count(other => is_above(other, value))
}

// Whether these trials, and this p-value, support the finding.
pub spec fn is_supported(
  found: Difference,
  chance: F64,
  baseline: [Int?],
  candidate: [Int?],
) -> Bool {
  match found {
    :higher => baseline.size >= 5 and not (chance > 0.01) and lead_over(candidate, baseline) > 0
    :lower => baseline.size >= 5 and not (chance > 0.01) and lead_over(candidate, baseline) <= 0
    :noise => baseline.size >= 5 and chance > 0.01
    :too_few_trials => true
  }
}

// Each measure has one value for each of `trials` trials of each build.
//
// If the builds are the same, any trial could have come from either. So this deals the trials out
// at random many times, and sees how often the most lopsided measure is as lopsided as a real one.
// Taking the most lopsided allows for the number of measures (the Westfall-Young method).
pub fn find_differences(measures: [Both<List<Int?>>], trials: Size) -> List<Finding> {
  require measures.all(values => values.baseline.size == trials == values.candidate.size)
  claim result.size == measures.size
  claim every index, found in result {
    is_supported(
      found.difference,
      found.p_value,
      measures[index].baseline,
      measures[index].candidate,
    )
  }

  scores = measures.map(values => rank_scores(values.candidate + values.baseline))
  leads = measures.map(values => candidate_lead(values))

  var order = List.filled_by(2 * trials, index => index)
  var rng = random.new(seed), chance_leads = List<Int>()
  for _ in 0..shuffles {
    rng.shuffle(edit order)
    var largest = 0
    for each in scores {
      largest = max(largest, group_lead(each, order[..trials]).abs())
    }

    chance_leads.push(largest)
  }

  can_decide = trials >= min_trials and p_value(trials * trials, chance_leads) <= false_alarm_rate
  leads.map(real_lead => {
    chance = p_value(real_lead.abs(), chance_leads)
    Finding { difference: difference(can_decide, chance, real_lead), p_value: chance }
  })
}

fn difference(can_decide: Bool, chance: F64, real_lead: Int) -> Difference {
  if not can_decide { return :too_few_trials }
  if chance > false_alarm_rate { return :noise }
  if real_lead > 0 { :higher } else { :lower }
}

// A trial's score is how many trials it's above, less how many it's below. Only the order counts,
// so one wild trial can't make a difference. It can hide one, which outliers.stet looks for.
fn rank_scores(values: [Int?]) -> List<Int> {
  claim result == values.map(value => score(value, values))

  values.map(value => score_of(value, values))
}

pub fn score_of(value: Int?, others: [Int?]) -> Int {
  claim result == score(value, others)

  others.count(other => is_less(other, value)) - others.count(other => is_less(value, other))
}

fn is_less(value: Int?, other: Int?) -> Bool {
  claim result == is_above(other, value)

  number = value else return false
  number < (other else return true)
}

pub fn candidate_lead(values: Both<List<Int?>>) -> Int {
  claim result == lead_over(values.candidate, values.baseline)

  all = values.candidate + values.baseline
  scores = rank_scores(all)
  proof lead_is_opposite(values.candidate, values.candidate)
  proof leads_add(values.candidate, values.candidate, values.baseline)
  scores[..values.candidate.size].sum()
}

pub proof fn leads_add(ours: [Int?], first: [Int?], second: [Int?]) {
  claim lead_over(ours, first + second) == lead_over(ours, first) + lead_over(ours, second)
}

pub proof fn lead_over_one(ours: [Int?], other: Int?) {
  claim lead_over(ours, [other]) == -score(other, ours)
}

proof fn lead_is_opposite(ours: [Int?], theirs: [Int?]) {
  claim lead_over(ours, theirs) == -lead_over(theirs, ours)

  if theirs.size > 0 {
    rest = theirs[..theirs.size - 1]
    last = theirs[theirs.size - 1]
    lead_is_opposite(ours, rest)

    // The lead over all of theirs is that over the rest, plus that over the last.
    leads_add(ours, rest, [last])
    lead_over_one(ours, last)
  }
}

// Returns the lead of the trials in the group over all the others.
fn group_lead(scores: [Int], group: [Int]) -> Int { group.sum(trial => scores[trial]) }

// The real deal counts as one of the random ones, so this is never zero.
fn p_value(real_lead: Int, chance_leads: [Int]) -> F64 {
  F64(chance_leads.count(chance => chance >= real_lead) + 1) / F64(chance_leads.size + 1)
}

pub data Estimate { value: Int, low: Int, high: Int }

// Returns how far the candidate's median trial is above the baseline's, with a 95% interval from
// drawing the trials again with replacement (the bootstrap).
pub fn estimate_change(values: Both<List<Int>>) -> Estimate {
  var rng = random.new(seed), changes = List<Int>()
  for _ in 0..bootstraps {
    candidate = median(bootstrap_sample(values.candidate, edit rng))
    changes.push(candidate - median(bootstrap_sample(values.baseline, edit rng)))
  }

  changes.sort()
  tail = bootstraps / 40
  Estimate {
    value: median(values.candidate) - median(values.baseline),
    low: changes[tail],
    high: changes[bootstraps - 1 - tail],
  }
}

fn bootstrap_sample(values: [Int], edit rng: random.Rng) -> List<Int> {
  List.filled_by(values.size, _ => values[rng.below(values.size)])
}

// Of two middle values this is the lower, as a 50th percentile is.
fn median(values: [Int]) -> Int { values.sorted()[(values.size - 1) / 2] }
