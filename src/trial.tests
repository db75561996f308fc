import exec { FakeExec, FakeStreams, Script, ScriptStep, Scripts }
import sim
import ./ledger { Delays, Outcome }
import ./plan { parse }

with Exec, Scripts = FakeExec.new(), Net = FakeStreams.new()

// Its keys are due at 100, 150 and 200 ms.
const typing = """
  every 50ms
  pause 100ms
  timeout 1s
  ready
    shows >
  action typing
    type abc
    cursor after \{typed}
  """

// Runs a trial of a build that takes a while to start, and then takes these steps.
fn try_build(steps: List<ScriptStep>, plan: Str = typing) -> Trial {
  sim.set_max_delay(0ms)  // These tests are about exact times.
  Exec.register("editor", Script { steps: [:sleep(3s), :stdout(">")] + steps })
  run(["editor"], parse(plan))
}

fn Trial.outcomes(self) -> List<Outcome> { @results.map(result => result.outcome) }

fn after(ms: Int) -> Delays { Delays { first_response: ms * 1ms, completed: ms * 1ms } }

fn answer(key: Str, delay: Duration) -> List<ScriptStep> {
  [:read_until(key), :sleep(delay), :stdout(key)]
}

test "a quick build answers each key, and the trial ends with the last pause" {
  start = Clock.monotonic()
  trial = try_build(answer("a", 5ms) + answer("b", 7ms) + answer("c", 9ms) + [:sleep(1h)])
  expect trial.outcomes() == [:answered(after(5)), :answered(after(7)), :answered(after(9))]
  expect trial.early_end is none and not trial.had_echo_on
  expect Clock.monotonic() - start == 3300ms
}

test "a stall delays the keys behind it, which are still typed on time" {
  trial = try_build(answer("a", 500ms) + answer("b", 5ms) + answer("c", 5ms))
  expect trial.outcomes() == [:answered(after(500)), :answered(after(455)), :answered(after(410))]
  expect trial.results.all(result => result.lateness == 0s)
  expect trial.early_end is none
}

test "one redraw for three keys merges two of them" {
  trial = try_build([:read_until("c"), :sleep(1ms), :stdout("abc"), :sleep(1h)])
  expect trial.outcomes() == [:merged(after(101)), :merged(after(51)), :answered(after(1))]
}

test "a synchronized update is complete when it ends" {
  trial = try_build([
    :read_until("a"),
    :sleep(2ms),
    :stdout("\u{1b}[?2026ha"),
    :sleep(8ms),
    :stdout("\u{1b}[?2026l"),
  ])
  expect trial.results[0].outcome == :answered(Delays { first_response: 2ms, completed: 10ms })
  expect trial.results[0].bytes == 17
}

test "a build that hangs gets every key, and is given up on at the last one's timeout" {
  start = Clock.monotonic()
  expect try_build([:sleep(1h)]).outcomes() == [:unanswered, :unanswered, :unanswered]
  expect Exec.stdin_of(0) == "abc"
  expect Clock.monotonic() - start == 4200ms
}

test "a build that exits leaves the rest of its keys unanswered" {
  trial = try_build(answer("a", 5ms))
  expect trial.outcomes() == [:answered(after(5)), :unanswered, :unanswered]
  expect trial.early_end == "exit code 0"
}

test "a query is answered, so the build doesn't wait for it" {
  trial = try_build([:stdout("\u{1b}[6n"), :read_until("\u{1b}[1;2R")] + answer("a", 5ms))
  expect trial.results[0].outcome == :answered(after(5))
}

test "echo is switched off before a key is typed" {
  trial = try_build(answer("a", 5ms), "start with echo\n{typing}")
  expect trial.had_echo_on and trial.results[0].outcome == :answered(after(5))
  expect Exec.terminal is some(modes) and not modes.has(:echo)
}

test "a build that never gets ready is an error, which has its screen" {
  Exec.register("hangs", Script { steps: [:stdout("loading"), :sleep(1h)] })
  expect run(["hangs"], parse(typing)) fails NotReady {
    why: "it wasn't ready after 10s",
    screen: "loading",
  }

  Exec.register("quits", Script { code: 4, steps: [:stdout("no file")] })
  expect run(["quits"], parse(typing)) fails NotReady {
    why: "it ended with exit code 4 before it was ready",
    screen: "no file",
  }
}
