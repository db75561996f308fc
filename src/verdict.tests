import random
import ./ledger { Delays }
import ./samples {
  answered, open_and_scroll, plan_with, set_own_work, slower_by, steady, trials_of, trials_with,
}

// Returns the verdict, and the measures that differ.
fn judged(baseline: List<Trial>, candidate: List<Trial>) -> (Verdict, List<Text>) {
  judgment = judge(open_and_scroll(), Both { baseline, candidate })
  differing = judgment.rows.filter(row => row.verdict.found is :higher | :lower)
  (judgment.verdict(), differing.map(row => "{row.action} {row.measure.name} {row.verdict.found}"))
}

test "equal builds pass" { expect judged(steady(), steady()) == (:no_slowdown, []) }

test "a slowdown is found in the action that has it, and a speedup passes" {
  slow = trials_with(trial => trial.results[0] = answered(6ms))
  expect judged(steady(), slow)
    == (:slower, ["0 completed_p50 higher", "0 completed_p95 higher", "0 completed_max higher"])
  expect judged(slow, steady()).0 == :no_slowdown
}

test "a hitch in one key of forty is a slowdown" {
  expect judged(steady(), trials_with(trial => trial.results[7] = answered(300ms)))
    == (:slower, ["1 completed_max higher"])
}

test "a build can't win by dropping its slowest key" {
  slow = trials_with(trial => trial.results[7] = answered(300ms))
  dropping = trials_with(trial => trial.results[7].outcome = :unanswered)
  expect judged(slow, dropping) == (:slower, ["1 completed_max higher", "1 unanswered higher"])
}

test "many slow keys in one trial are one piece of evidence" {
  var unlucky = steady()
  unlucky[4].results = List.filled(41, answered(900ms))
  expect judged(steady(), unlucky) == (:no_slowdown, [])
}

test "more bytes are a difference, but not a slowdown" {
  expect judged(steady(), trials_with(trial => trial.results[0].bytes = 5000))
    == (:no_slowdown, ["0 bytes higher"])
}

test "missing evidence isn't a pass" {
  expect judged(steady(3), steady(3)).0 == :too_few_trials

  deaf = trials_with(trial => trial.results[0].outcome = :unanswered)
  expect judged(deaf, deaf).0 == :unmeasured

  var cut_short = steady()
  cut_short[2].early_end = "exit code 1"
  expect judged(steady(), cut_short).0 == :ended_early

  var crashed = steady()
  crashed[2].crash = :segv
  expect judged(steady(), crashed).0 == :crashed
}

test "two medians that are past the timeout can't be compared, even in a row that's faster" {
  deaf = trials_with(trial => trial.results[0].outcome = :unanswered, 60)
  judgment = judge(open_and_scroll(), Both { baseline: deaf, candidate: deaf[..31] + steady(29) })
  expect judgment.rows[1].verdict == :lower and judgment.verdict() == :unmeasured
}

test "the baseline's median trial decides whether there's anything to compare with" {
  (count, blank) = (each(9, 10), each(4, 5, 6))
  var baseline = steady(count)
  for edit trial in baseline[..blank] { trial.results[0].outcome = :unanswered }

  rows = compare(open_and_scroll(), Both { baseline, candidate: steady(count) })
  is_blank = rows.any(row => row.measure is :unanswered and row.medians.baseline == 1)
  expect is_blank == (2 * blank > count)
  expect judged(baseline, steady(count)).0 == if is_blank { :no_baseline } else { :no_slowdown }
}

test "an early end is a better reason than a silent baseline, and too few trials a worse one" {
  var deaf = trials_with(trial => trial.results[0].outcome = :unanswered, 3)
  expect judged(deaf, steady(3)).0 == :no_baseline
  deaf[0].early_end = "exit code 1"
  expect judged(deaf, steady(3)).0 == :ended_early
}

test "no fifth of the baseline's trials hides a slowdown, however slow they are" {
  set_time_limit(120s)
  var rng = random.new(31), seen = Set<Verdict>()
  for _ in 0..40 {
    (count, allowance) = (7 + rng.below(10), rng.below(2) * 50)
    usual = List.filled_by(count, _ => some(100 + rng.below(20)))
    var disturbed = copy usual
    for edit delay in disturbed[..count / 5] {
      delay = if rng.below(4) == 0 { none } else { 100 + rng.below(1000) }
    }

    rng.shuffle(edit disturbed)
    plan = plan_with(action_lines: ["allow {allowance}us", "", ""])
    trials = Both {
      baseline: trials_of([disturbed, usual, usual]),
      candidate: trials_of([slower_by(20 + allowance, usual), usual, usual]),
    }

    verdict = judge(plan, trials).verdict()
    expect verdict.exit_code != 0
    seen.add(verdict)
  }

  expect seen.size > 1
}

test "just a fifth of the baseline's trials is set aside, rounded down" {
  (count, slow, verdict) = each(
    (9, 1, Verdict.hidden_slowdown),
    (9, 2, Verdict.no_slowdown),
    (10, 2, Verdict.hidden_slowdown),
    (10, 3, Verdict.no_slowdown),
  )
  usual = List.filled_by(count, at => some(100 + at))
  var disturbed = copy usual
  for edit delay in disturbed[..slow] { delay = 9000 }

  // The other rows vary, so that there's more for `p` to allow for.
  (second, third) = (usual.reversed(), usual[3..] + usual[..3])
  trials = Both {
    baseline: trials_of([disturbed, second, third]),
    candidate: trials_of([slower_by(1000, usual), third, second]),
  }

  expect judge(plan_with(action_lines: ["", "", ""]), trials).verdict() == verdict
}

// Returns trials in which the first key takes this long, of which the tool's own work may be part.
fn hindered(delay: Duration, own_work: Duration) -> List<Trial> {
  trials_with(trial => {
    trial.results[0] = answered(delay)
    set_own_work(edit trial, 0, Delays { first_response: 0ms, completed: own_work })
  })
}

test "a candidate only fails for what the tool's own work can't account for" {
  (line, own_work, verdict) = each(
    ("", 0ms, Verdict.slower),
    ("", 2ms, Verdict.slower),
    ("", 2950us, Verdict.own_work),
    ("", 6ms, Verdict.own_work),
    ("allow 2ms", 500us, Verdict.slower),
    ("allow 2ms", 1ms, Verdict.own_work),
    ("allow 4ms", 6ms, Verdict.allowed),
    ("allow 4ms\nbudget completed max 7ms", 999us, Verdict.over_budget),
    ("allow 4ms\nbudget completed max 7ms", 1ms, Verdict.own_work),
    ("allow 4ms\nbudget completed max 8ms", 1ms, Verdict.allowed),
  )
  trials = Both { baseline: steady(), candidate: hindered(8ms, own_work) }
  expect judge(open_and_scroll(line), trials).verdict() == verdict
}

test "the tool's own work in one action doesn't excuse a slowdown in another" {
  var candidate = hindered(8ms, 6ms)
  for edit trial in candidate { trial.results[7] = answered(9ms) }

  reasons = judge(open_and_scroll(), Both { baseline: steady(), candidate }).reasons
  expect reasons.map(reason => (reason.verdict, reason.rows.map(row => row.action)))
    == [(:slower, [1]), (:own_work, [0, 0, 0])]
}

test "the tool's own work doesn't make equal builds differ" {
  expect judged(hindered(8ms, 6ms), hindered(8ms, 6ms)) == (:no_slowdown, [])
}
