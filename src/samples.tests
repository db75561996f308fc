// Makes plans, keys and trials, for the tests that judge them without running a build.
import ./builds { Both }
import ./ledger { Delays, KeyResult }
import ./plan { Plan, parse }
import ./trial { Trial }
import ./workload { no_share }

// Returns a plan with these settings, and an action of one key for each of `action_lines`.
pub fn plan_with(settings: Str = "", action_lines: [Text] = ["", ""]) -> Plan {
  actions = List.filled_by(action_lines.size, at => {
    "action a{at}\npress j\nshows {at}\n{action_lines[at]}\n"
  })

  parse("{settings}\nready\nshows >\n{actions.join("")}")
}

// Returns a plan with these settings, whose first action has one key and whose second has 40.
pub fn open_and_scroll(settings: Str = "") -> Plan {
  parse("""
    {settings}
    ready
      shows >
    action open
      press o
      shows menu
    action scroll
      press j 40 times
      shows \{1,2..}
    """)
}

pub fn answered(
  completed: Duration,
  first_response: Duration = 0us,
  bytes: Size = 10,
) -> KeyResult {
  KeyResult { outcome: :answered(Delays { first_response, completed }), bytes }
}

// Returns a key that's drawn in one write, after this many microseconds.
pub fn key(micros: Int, bytes: Size = 10) -> KeyResult {
  answered(micros * 1us, micros * 1us, bytes)
}

// Returns trials of `open_and_scroll` in which each key takes 5 ms and a little noise.
pub fn steady(count: Size = 10) -> List<Trial> {
  List.filled_by(count, index => Trial { results: List.filled(41, answered(5ms + index * 10us)) })
}

// The same, after `alter` has changed each of them.
pub fn trials_with(alter: fn(edit Trial), count: Size = 10) -> List<Trial> {
  var trials = steady(count)
  for edit trial in trials { alter(edit trial) }
  trials
}

// Returns trials of `plan_with`. `delays` has each action's microseconds in each trial, or none
// where its key was unanswered.
pub fn trials_of(delays: [List<Int?>]) -> List<Trial> {
  List.filled_by(delays[0].size, trial => Trial {
    results: delays.map(action => {
      micros = action[trial] else return KeyResult {}
      answered(micros * 1us, bytes: 0)
    }),
  })
}

// Says that this much of one key's delays may be the tool's own work, and none of the others'.
pub fn set_own_work(edit trial: Trial, index: Size, share: Delays) {
  trial.own_work.shares = List.filled(trial.results.size, no_share)
  trial.own_work.shares[index] = share
}

pub fn slower_by(micros: Int, delays: [Int?]) -> List<Int?> {
  delays.map(delay => delay.map(known => known + micros))
}

// Returns a round in which the plan's last key has these results, and the others take 100 us.
pub fn round_of(plan: Plan, baseline: KeyResult, candidate: KeyResult) -> Both<Trial> {
  others = List.filled(plan.keys.size - 1, key(100))
  Both { baseline, candidate }.map(last => Trial { results: others + [last] })
}
