import ./ledger { Delays, KeyResult }
import ./plan { parse }

const two_actions = """
  ready
    shows >
  action open
    press o
    shows menu
  action scroll
    press j 40 times
    shows \{1,2..}
  """

fn answered(delay: Duration) -> KeyResult {
  KeyResult { outcome: :answered(Delays { first_response: 1ms, completed: delay }), bytes: 10 }
}

// Returns trials in which each key takes 5 ms and a little noise, after `alter` has changed them.
fn trials_with(alter: fn(edit Trial), count: Size = 10) -> List<Trial> {
  List.filled_by(count, index => {
    var trial = Trial { results: List.filled(41, answered(5ms + index * 10us)) }
    alter(edit trial)
    trial
  })
}

fn steady(count: Size = 10) -> List<Trial> {
  trials_with(_ => {}, count)
}

// Returns the verdict, and the measures that differ.
fn judged(baseline: List<Trial>, candidate: List<Trial>) -> (Verdict, List<Text>) {
  trials = Both { baseline, candidate }
  plan = parse(two_actions)
  rows = compare(plan, trials)
  differing = rows.filter(row => row.difference is :higher | :lower)
  (
    decide(plan, rows, trials),
    differing.map(row => "{row.action} {row.measure.name} {row.difference}"),
  )
}

test "equal builds pass" { expect judged(steady(), steady()) == (:no_slowdown, []) }

test "a slowdown is found in the action that has it, and a speedup passes" {
  slow = trials_with(trial => trial.results[0] = answered(6ms))
  expect judged(steady(), slow)
    == (:slower, ["0 completed_p50 higher", "0 completed_p95 higher", "0 completed_max higher"])
  expect judged(slow, steady()).0 == :no_slowdown
}

test "a hitch in one key of forty is a slowdown" {
  expect judged(steady(), trials_with(trial => trial.results[7] = answered(300ms)))
    == (:slower, ["1 completed_max higher"])
}

test "a build can't win by dropping its slowest key" {
  slow = trials_with(trial => trial.results[7] = answered(300ms))
  dropping = trials_with(trial => trial.results[7].outcome = :unanswered)
  expect judged(slow, dropping) == (:slower, ["1 completed_max higher", "1 unanswered higher"])
}

test "many slow keys in one trial are one piece of evidence" {
  var unlucky = steady()
  unlucky[4].results = List.filled(41, answered(900ms))
  expect judged(steady(), unlucky) == (:no_slowdown, [])
}

test "more bytes are a difference, but not a slowdown" {
  expect judged(steady(), trials_with(trial => trial.results[0].bytes = 5000))
    == (:no_slowdown, ["0 bytes higher"])
}

test "missing evidence isn't a pass" {
  expect judged(steady(3), steady(3)).0 == :too_few_trials

  deaf = trials_with(trial => trial.results[0].outcome = :unanswered)
  expect judged(deaf, deaf).0 == :unmeasured

  var crashed = steady()
  crashed[2].early_end = "signal 11"
  expect judged(steady(), crashed).0 == :ended_early
}

test "the baseline's median trial decides whether there's anything to compare with" {
  (count, blank) = (each(9, 10), each(4, 5, 6))
  var baseline = steady(count)
  for edit trial in baseline[..blank] { trial.results[0].outcome = :unanswered }

  rows = compare(parse(two_actions), Both { baseline, candidate: steady(count) })
  is_blank = rows.any(row => row.measure is :unanswered and row.medians.baseline == 1)
  expect is_blank == (2 * blank > count)
  expect judged(baseline, steady(count)).0 == if is_blank { :no_baseline } else { :no_slowdown }
}

test "an early end is a better reason than a silent baseline, and too few trials a worse one" {
  var deaf = trials_with(trial => trial.results[0].outcome = :unanswered, 3)
  expect judged(deaf, steady(3)).0 == :no_baseline
  deaf[0].early_end = "signal 11"
  expect judged(deaf, steady(3)).0 == :ended_early
}

test "a single trial gets no interval, which would look exact" {
  rows = compare(parse(two_actions), Both { baseline: steady(1), candidate: steady(1) })
  expect rows.all(row => row.change is none)
}
