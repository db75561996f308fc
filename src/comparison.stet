// Runs two builds in turn, so that a drift in the machine's speed falls on both.
import error
import ./plan { Plan }
import ./trial { NotReady, Trial }

pub type Build = baseline | candidate

// Holds one value for each build.
pub data Both<T> { baseline: T, candidate: T }

pub fn Both.of<T>(self, build: Build) -> edit T {
  match build {
    :baseline => @baseline
    :candidate => @candidate
  }
}

pub fn Both.map<T, U>(self, f: fn(T) -> U) -> Both<U> {
  Both { baseline: f(@baseline), candidate: f(@candidate) }
}

pub data BuildFailed { build: Build, why: Text, screen: Text = "" }

// Runs `count` trials of each build. `announce` is given each round's number before it begins.
pub fn run_trials(
  commands: Both<List<Text>>,
  plan: Plan,
  count: Int,
  announce: fn(Int),
) -> Both<List<Trial>> {
  // The builds take turns, the baseline first.
  claim before trial.run(command, _) {
    command == if trial.run.calls.size % 2 == 0 { commands.baseline } else { commands.candidate }
  }

  // Each build gets `count` trials, and each of them came from its own command.
  claim if succeeds {
    result.baseline.size == max(count, 0) == result.candidate.size
      and every each in result.baseline { is_from(each, commands.baseline) }
      and every each in result.candidate { is_from(each, commands.candidate) }
  }

  var trials = Both { baseline: List<Trial>(), candidate: List<Trial>() }
  for round in 0..count {
    announce(round + 1)
    trials.baseline.push(run_build(:baseline, commands, plan))
    trials.candidate.push(run_build(:candidate, commands, plan))
  }

  trials
}

spec fn is_from(measured: Trial, command: [Text]) -> Bool {
  any trial.run(words, _) returned ran { words == command and ran == measured }
}

fn run_build(build: Build, commands: Both<List<Text>>, plan: Plan) -> Trial {
  trial.run(commands.of(build), plan) catch e {
    fail match e {
      NotReady(failure) => BuildFailed { build, why: failure.why, screen: failure.screen }
      error.Error(failure) => BuildFailed { build, why: "{failure}" }
    }
  }
}
