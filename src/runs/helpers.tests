// Plans, scripted builds and ways to read a report, for the tests that run the real main.
import exec { FakeChildren, Script, ScriptStep }
import tasks
import unix { Children, SignalKind }
import server/scenarios { CommandResult, run_command, write_file }

with scenarios

pub const typing = """
  every 50ms
  pause 100ms
  ready
    shows >
  action type, quickly
    type ab
    cursor after \{typed}
  """

pub const down = """
  every 50ms
  pause 50ms
  timeout 500ms
  ready
    shows "line 1"
  action down
    press j 3 times
    shows "line \{2,3..}"
  """

pub const up = """

  action up
    press k 2 times
    shows "up \{1,2..}"
  """

// Goes on from where `down` ends, with the same key.
pub const more = """
  action more
    press j 3 times
    shows "line \{5,6..}"
  """

pub const all_delays = "first response p50, completed p50, completed p95, completed max"

// Makes a build that takes this long over each of these keys.
pub fn add_build(name: Str, keys: Str, delay: Duration) {
  var steps: List<ScriptStep> = [:stdout(">")]
  for key in keys.chars {
    steps += [:read_until("{key}"), :sleep(delay), :stdout("{key}")]
  }

  Exec.register(name, Script { steps: steps + [:sleep(1h)] })
}

// Returns a build that takes this many milliseconds over each of the first j keys, and then over
// each of the first k keys. It draws nothing for a cost of none, or for any later key. For a j, it
// writes `first` as it begins, and pads its redraw to `bytes`.
pub fn editor(downs: [Int?], ups: [Int] = [], first: Str = "", bytes: Size = 0) -> Script {
  var steps: List<ScriptStep> = [:stdout("line 1")]
  for index, cost in downs {
    steps.push(:read_until("j"))
    delay = (cost else continue) * 1ms
    steps += [:stdout(first), :sleep(delay), :stdout("\rline {index + 2}".pad_end(bytes))]
  }

  for index, cost in ups {
    steps += [:read_until("k"), :sleep(cost * 1ms), :stdout("\r\nup {index + 1}")]
  }

  Script { steps: steps + [:sleep(1h)] }
}

pub fn add_editor(name: Str, downs: [Int?], ups: [Int] = []) {
  Exec.register(name, editor(downs, ups))
}

// Makes old and new take this many milliseconds over each key.
pub fn add_editors(old_cost: Int, new_cost: Int) {
  add_editor("old", [old_cost; 3])
  add_editor("new", [new_cost; 3])
}

// Has a build play this script in its next `count` trials, in place of its usual one.
pub fn add_odd_trials(name: Str, count: Size, script: Script) {
  for _ in 0..count { Exec.register_once(name, script) }
}

// The simulated machine numbers its processes from here.
const first_pid = 4_000_000

// Sends a signal to each of these starts of a build, counted from 1, once its keys are done.
pub fn with_deaths(
  deaths: [(Int, SignalKind)],
  run: fn() -> CommandResult,
  after: Duration = 280ms,
) -> CommandResult {
  (result, _) = tasks.race(run, () => {
    for (start, signal) in deaths {
      while Exec.calls.size < start and tasks.sleep(10ms) is :woke {}
      _ = tasks.sleep(after)
      with Children = FakeChildren.new() {
        newest =
          List.filled_by(100, at => first_pid + at).last_where(pid => Children.is_running(pid))
        expect newest is some(pid) and Children.deliver(pid, signal, false)
      }
    }

    _ = tasks.sleep(24h)
  })

  result
}

// Runs the builds called old and new, with these lines among the settings of `down` and at its end.
pub fn run_down(settings: Str, ending: Str = "", options: Str = "") -> CommandResult {
  write_file("plan", "{settings}\nevery 100ms\n{down.trim_prefix("every 50ms\n")}\n{ending}")
  run_command("plan old new {options}")
}

// Whether each build has been started this many times, in turn.
pub fn has_run_rounds(rounds: Size) -> Bool {
  Exec.calls.map(words => words.join(" "))
    == List.filled_by(2 * rounds, at => Text(["old", "new"][at % 2]))
}

// Returns what follows the line about lateness.
pub fn ending(result: CommandResult) -> Text {
  result.stdout.cut_text("max 0.00ms.\n").1 else panic("there's no report")
}

// Returns the words of the report's line that starts this way.
pub fn report_line(result: CommandResult, start: Str) -> Text {
  line = result.stdout.lines().first_where(line => line.starts_with(start)) else return "no line"
  line.words().list().join(" ")
}

pub fn trouble(message: Str) -> CommandResult {
  CommandResult { exit_code: 2, stderr: "keylag: {message}\n" }
}
