// keylag PLAN BASELINE CANDIDATE
import cli
import io
import net
import shlex
import unix
import ./builds { Both, Build }
import ./comparison { BuildFailed, Comparison, run_trials }
import ./key_log
import ./plan { Plan, PlanError }
import ./pty
import ./report

// Times each key in PLAN on two builds of a terminal program, and says whether they really differ.
// BASELINE and CANDIDATE are commands, as in 'old/edit notes.txt'.
data Options {
  plan: cli.File,
  baseline: Text,
  candidate: Text,
  trials: TrialCount = 10,  // how many times to run each build
  csv: Bool,                // list every key as CSV, in place of the report
  fail_fast: Bool,          // stop once it's clear that the candidate is slower or over budget
}

type TrialCount = Int where it >= 1, "has to be at least 1"

Options is cli.Cli {
  plan as "PLAN"
  baseline as "BASELINE"
  candidate as "CANDIDATE"
  trials as "-n --trials N"
}

// Only `send` writes to a build, and it proves that the echo is off.
claim never uses Net.write except [pty.Pty.send]

const exit_trouble: u8 = 2

fn command_words(build: Build, command: Str) -> List<Text> {
  words = shlex.split(command) else fail BuildFailed { build, why: "its command has an open quote" }
  if words.is_empty() { fail BuildFailed { build, why: "its command is empty" } }
  words
}

fn run(options: Options) -> u8 {
  schedule = plan.parse(io.read_text(options.plan.path()))
  commands = Both {
    baseline: command_words(:baseline, options.baseline),
    candidate: command_words(:candidate, options.candidate),
  }

  Comparison { trials, judgment } = run_trials(
    commands,
    schedule,
    options.trials,
    options.fail_fast,
    round => {
      if Terminal.is_terminal(:error) { io.print_error("trial {round} of {options.trials}") }
    },
  )

  stopped = report.stopped(trials.baseline.size, options.trials)
  if options.csv {
    io.write_stdout(key_log.text(schedule, trials))
    if stopped is some(line) { io.print_error(line) }
  } else {
    io.write_stdout(report.text(schedule, trials, judgment, stopped))
  }

  judgment.verdict().exit_code
}

fn main() -> u8 {
  options = cli.read<Options>("keylag") catch e { return cli.report(e) }
  run(options) catch e {
    io.print_error(
      "keylag: " + match e {
        io.Error(failure) => "{failure.unquoted()}"
        PlanError(mistake) => {
          line = if mistake.line is some(number) { ":{number}" } else { "" }
          "{options.plan.text()}{line}: {mistake.message}"
        }
        BuildFailed(failure) => {
          screen = if failure.screen.is_empty() { "" } else { ". Its screen:\n{failure.screen}" }
          "the {failure.build.name} failed: {failure.why}{screen}"
        }
      }
    )

    exit_trouble
  }
}
