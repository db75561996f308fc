// Runs two builds in turn, so that a drift in the machine's speed falls on both.
import error
import ./plan { Plan }
import ./trial { NotReady, Trial }

pub type Build = baseline | candidate

// Holds one value for each build.
pub data Both<T> { baseline: T, candidate: T }

pub fn Both.of<T>(self, build: Build) -> edit T {
  match build {
    :baseline => @baseline
    :candidate => @candidate
  }
}

pub fn Both.map<T, U>(self, f: fn(T) -> U) -> Both<U> {
  Both { baseline: f(@baseline), candidate: f(@candidate) }
}

pub data BuildFailed { build: Build, why: Text, screen: Text = "" }

// Runs `count` trials of each build. `announce` is given each round's number before it begins.
pub fn run_trials(
  commands: Both<List<Text>>,
  plan: Plan,
  count: Int,
  announce: fn(Int),
) -> Both<List<Trial>> {
  var trials = Both { baseline: List<Trial>(), candidate: List<Trial>() }
  for round in 1..=count {
    announce(round)
    for build in Build.all {
      trials.of(build).push(trial.run(commands.of(build), plan) catch e {
        fail match e {
          NotReady(failure) => BuildFailed { build, why: failure.why, screen: failure.screen }
          error.Error(failure) => BuildFailed { build, why: "{failure}" }
        }
      })
    }
  }

  trials
}
