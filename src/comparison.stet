// Runs two builds in turn, so that a drift in the machine's speed falls on both.
import error
import ./builds { Both, Build }
import ./plan { Plan }
import ./trial { NotReady, Trial }
import ./verdict { Judgment, judge }
import ./watch { Watch }

pub data BuildFailed { build: Build, why: Text, screen: Text = "" }

// The trials that ran, and what they show.
pub data Comparison { trials: Both<List<Trial>>, judgment: Judgment }

// Runs `count` trials of each build, or with `fail_fast`, stops once the candidate has clearly
// failed. `announce` is given each round's number before it begins.
pub fn run_trials(
  commands: Both<List<Text>>,
  plan: Plan,
  count: Int,
  fail_fast: Bool,
  announce: fn(Int),
) -> Comparison {
  spec ran = result.trials

  // The builds take turns, the baseline first.
  claim before trial.run(command, _) {
    command == if trial.run.calls.size % 2 == 0 { commands.baseline } else { commands.candidate }
  }

  // Each build gets as many trials as the other, and each of them came from its own command.
  claim if succeeds {
    ran.baseline.size == ran.candidate.size
      and every each in ran.baseline { is_from(each, commands.baseline) }
      and every each in ran.candidate { is_from(each, commands.candidate) }
  }

  // Every trial that was started is whole and is counted, and the verdict is on all of them.
  claim if succeeds {
    trial.run.calls.size == ran.baseline.size + ran.candidate.size
      and are_whole(ran.baseline, plan)
      and are_whole(ran.candidate, plan)
      and identical(result.judgment, judge(plan, ran))
  }

  // That's `count` trials each, unless `fail_fast` stopped the run. Then it isn't a pass, and has a
  // row to name as slower or over budget.
  claim if succeeds and ran.baseline.size != max(count, 0) {
    fail_fast
      and ran.baseline.size < count
      and result.judgment.verdict().exit_code == 1
      and result.judgment.verdict() is :slower | :over_budget
      and result.judgment.reasons[0].names_a_failure(result.judgment.rows)
  }

  var trials = Both { baseline: List<Trial>(), candidate: List<Trial>() }
  var watch = if fail_fast { Watch.new(plan) } else { none }
  for round in 0..count {
    invariant trial.run.calls.size == 2 * round

    announce(round + 1)
    trials.baseline.push(run_build(:baseline, commands, plan))
    trials.candidate.push(run_build(:candidate, commands, plan))

    edit watching = watch else continue
    watching.add(plan, trials.map(build => build[round]))
    if watching.is_clear_failure() {
      // The watch only estimates what the report will say, so the report has the last word.
      judgment = judge(plan, trials)
      if judgment.verdict().exit_code == 1 { return Comparison { trials, judgment } }
    }
  }

  Comparison { judgment: judge(plan, trials), trials }
}

spec fn are_whole(trials: [Trial], plan: Plan) -> Bool {
  every each in trials { each.results.size == plan.keys.size }
}

spec fn is_from(measured: Trial, command: [Text]) -> Bool {
  any trial.run(words, _) returned ran { words == command and ran == measured }
}

fn run_build(build: Build, commands: Both<List<Text>>, plan: Plan) -> Trial {
  trial.run(commands.of(build), plan) catch e {
    fail match e {
      NotReady(failure) => BuildFailed { build, why: failure.why, screen: failure.screen }
      error.Error(failure) => BuildFailed { build, why: "{failure}" }
    }
  }
}
