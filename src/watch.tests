import random
import ./ledger { Delays, KeyResult }
import ./plan { Key, parse }
import ./samples { key, plan_with, round_of, set_own_work }
import ./verdict { Verdict, judge }

// Returns the first of the rounds after which the failure is clear. They're numbered from 1.
fn first_clear(plan: Plan, rounds: Int, run: fn(Int) -> Both<Trial>) -> Int? {
  var watch = Watch.new(plan)
  for round in 1..=rounds {
    watch.add(plan, run(round))
    if watch.is_clear_failure() { return round }
  }

  none
}

// The same, where every round is alike.
fn steadily(plan: Plan, baseline: KeyResult, candidate: KeyResult) -> Int? {
  first_clear(plan, 100, _ => round_of(plan, baseline, candidate))
}

test "a candidate that fails in every trial is soon clear" {
  expect steadily(plan_with(""), key(100), key(101)) == 11
  expect steadily(plan_with("allow 10us"), key(100), key(111)) == 11
  expect steadily(plan_with("allow 10s"), key(100), KeyResult {}) == 11
  expect steadily(plan_with("budget completed max 99us"), key(100), key(100)) == 15
  expect steadily(plan_with("budget bytes drawn 10"), key(100), key(100, 11)) == 15
  expect steadily(plan_with("budget unanswered keys 0"), KeyResult {}, KeyResult {}) == 15
}

test "nothing else is a failure" {
  expect steadily(plan_with(""), key(100), key(100)) is none
  expect steadily(plan_with(""), key(100), key(50, 20)) is none
  expect steadily(plan_with(""), KeyResult {}, each(key(100), KeyResult {})) is none
  expect steadily(plan_with(each("allow 10us", "allow 10%")), key(100), key(110)) is none
  expect steadily(plan_with("budget completed max 100us"), key(200), key(100)) is none
}

test "nor is a delay that may be the tool's own work" {
  plan = plan_with(each("", "allow 1s\nbudget completed max 100us"))
  micros = each(150, 151)
  var round = round_of(plan, key(100), key(micros))
  set_own_work(edit round.candidate, 1, Delays { first_response: 50us, completed: 50us })
  expect (first_clear(plan, 100, _ => round) is none) == (micros == 150)
}

test "each row goes by its own action's lines, and by all the keys of that name" {
  plan = parse("""
    allow 50us
    ready
      shows >
    action a
      press j
      shows 1
    action b
      press j
      shows 2
      allow 5us
    action a
      press j
      shows 3
    """)
  (delays, expected) =
    each(([110, 100, 110], none), ([100, 110, 100], some(11)), ([160, 100, 100], some(11)))
  round = Both { baseline: [100; 3], candidate: delays }.map(build => Trial {
    results: build.map(micros => key(micros)),
  })

  expect first_clear(plan, 30, _ => round) == expected
}

test "one slow action is clear within 20 rounds, in a plan with the most that there can be" {
  set_time_limit(120s)

  // Reading so many actions from a plan's text would take most of the time.
  var plan = plan_with("", [""])
  plan.actions = List.filled_by(100_000, at => "a{at}")
  plan.keys = List.filled_by(100_000, action => Key { ..plan.keys[0], action })
  expect steadily(plan, key(100), key(101)) == 19
}

test "one wild trial doesn't keep a slowdown from being clear within 20 rounds" {
  (plan, wild) = (plan_with("", ["", "", "", ""]), each(1..=11))
  found = first_clear(plan, 20, round => {
    round_of(plan, key(if round == wild { 9000 } else { 100 + round }), key(3000 + round))
  })

  expect found is not none
}

test "a failure that's lost in the noise at first is clear later, and the report agrees" {
  (lines, baseline, verdict) = each(
    ("", 100, Verdict.slower),
    ("allow 10us", 90, Verdict.slower),
    ("budget completed p50 150us", 300, Verdict.over_budget),
  )
  plan = plan_with(lines)
  var rng = random.new(each(0..5))
  var trials = Both { baseline: List<Trial>(), candidate: List<Trial>() }
  found = first_clear(plan, 1000, _ => {
    round = round_of(plan, key(baseline + rng.below(100)), key(125 + rng.below(100)))
    trials.baseline.push(round.baseline)
    trials.candidate.push(round.candidate)
    round
  })

  expect found is some(rounds) and rounds > 20
  expect judge(plan, trials).verdict() == verdict
}

// The candidate is as slow as it may be: level with the baseline, or with that plus the allowance,
// or over its budget in just half of the trials.
test "noise is seldom a clear failure, though it's looked at after every round" {
  set_time_limit(120s)
  (lines, baseline) = each(("", 100), ("allow 30us", 70), ("budget completed p50 149us", 900))
  plan = plan_with(lines, [""])
  var rng = random.new(22), alarms = 0
  for _ in 0..2000 {
    found = first_clear(plan, 60, _ => {
      round_of(plan, key(baseline + rng.below(100)), key(100 + rng.below(100)))
    })

    if found is not none { alarms += 1 }
  }

  expect alarms <= 2
}
