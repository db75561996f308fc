import random
import ./samples { open_and_scroll, plan_with, slower_by, steady, trials_of }
import ./verdict { judge }

test "a single trial gets no interval, which would look exact" {
  rows = compare(open_and_scroll(), Both { baseline: steady(1), candidate: steady(1) })
  expect rows.all(row => row.change is none)
}

// The model below takes this for an unanswered key's delay, and adds nothing to it.
const never_answered = 1_000_000

fn middle(values: [Int?]) -> Int {
  values.map(value => value else never_answered).sorted()[(values.size - 1) / 2]
}

// Runs the test for differences on the six rows of each action.
fn model_findings(baseline: [List<Int?>], candidate: [List<Int?>]) -> List<Finding> {
  var rows = List<Both<List<Int?>>>()
  for action in 0..3 {
    completed = Both { baseline: baseline[action], candidate: candidate[action] }
    rows += [
      completed.map(build => build.map(value => value.map(_ => 0))),
      completed,
      completed,
      completed,
      completed.map(build => build.map(value => some(if value is none { 1 } else { 0 }))),
      completed.map(build => build.map(_ => some(0))),
    ]
  }

  find_differences(rows, baseline[0].size)
}

fn random_delays(edit rng: random.Rng, most_added: Int) -> List<List<Int?>> {
  List.filled_by(3, _ => {
    (added, drops) = (rng.below(most_added + 1), rng.below(8) == 0)
    List.filled_by(10, _ => {
      if drops and rng.below(3) == 0 { none } else { some(100 + added + rng.below(20)) }
    })
  })
}

test "allowances and budgets agree with a plain model" {
  set_time_limit(120s)
  var rng = random.new(19), seen = Set<Text>()
  for _ in 0..60 {
    baseline = random_delays(edit rng, 0)
    candidate = random_delays(edit rng, 30)
    amounts = List.filled_by(3, _ => (rng.below(3) * 12, rng.below(3) * 9, 115 + rng.below(50)))
    plan = plan_with(action_lines: amounts.map(((micros, percent, budget)) => {
      "allow {micros}us or {percent}%\nbudget completed p95 {budget}us"
    }))

    trials = Both { baseline: trials_of(baseline), candidate: trials_of(candidate) }
    rows = compare(plan, trials)

    raised = List.filled_by(3, action => {
      (micros, percent, _) = amounts[action]
      baseline[action].map(value => value.map(delay => delay + max(micros, delay * percent / 100)))
    })

    before = model_findings(baseline, candidate)
    after = model_findings(raised, candidate)
    expect rows.map(row => (row.verdict.found, row.p_value))
      == before.map(found => (found.difference, found.p_value))

    for action, (micros, percent, budget) in amounts {
      at = 6 * action + 2
      median = middle(candidate[action])
      expected: RowVerdict? = if before[at].difference != :higher {
        none
      } else if micros + percent == 0 {
        :slower
      } else if after[at].difference == :higher {
        seen.add("slower beyond an allowance")
        :slower
      } else if median < never_answered and median <= middle(raised[action]) {
        :allowed
      } else {
        :unclear_slowdown
      }

      over = candidate[action].count(value => (value else never_answered) > budget)
      standing = if median <= budget { "met" } else if over == 10 { "over" } else { "unclear" }
      if expected is some(verdict) { expect rows[at].verdict == verdict }
      expect rows[at].budget is some(check)
        and check.trials_over == over
        and check.verdict.name == standing
      seen.extend(["budget {standing}", expected?.name else "not higher"])
    }
  }

  expect seen.size == 8
}

test "another row's allowance can't excuse a row whose own is zero" {
  usual = List.filled_by(10, at => some(100 + 10 * at))
  baseline = [usual, usual, usual]
  candidate = [slower_by(51, usual[..2]) + slower_by(45, usual[2..]), usual, usual]

  // The first action only just stands out, and no longer does once the others get their allowances.
  raised = [usual, slower_by(1000, usual), slower_by(45, usual)]
  expect model_findings(baseline, candidate)[1].difference == :higher
  expect model_findings(raised, candidate)[1].difference == :noise

  plan = plan_with(action_lines: [each("", "allow 0ms", "allow 0%"), "allow 1ms", "allow 45us"])
  trials = Both { baseline: trials_of(baseline), candidate: trials_of(candidate) }
  expect judge(plan, trials).verdict() == :slower
}
