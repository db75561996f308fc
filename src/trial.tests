import exec { FakeExec, FakeStreams, Script, ScriptStep, Scripts }
import sim
import ./ledger { Delays, Outcome }
import ./plan { parse }

with Exec, Scripts = FakeExec.new(), Net = FakeStreams.new()

// Its keys are due at 100, 150 and 200 ms.
const typing = """
  every 50ms
  pause 100ms
  timeout 1s
  ready
    shows >
  action typing
    type abc
    cursor after \{typed}
  """

// Runs a trial of a build that takes a while to start, and then takes these steps.
fn try_build(steps: List<ScriptStep>, plan: Str = typing) -> Trial {
  sim.set_max_delay(0ms)  // These tests are about exact times.
  Exec.register("editor", Script { steps: [:sleep(3s), :stdout(">")] + steps })
  Exec.wait.answer_next(:stopped(SignalKind.stop.number))  // A simulated build can't be paused.
  run(["editor"], parse(plan))
}

fn Trial.outcomes(self) -> List<Outcome> { @results.map(result => result.outcome) }

fn after(ms: Int) -> Delays { Delays { first_response: ms * 1ms, completed: ms * 1ms } }

fn answer(key: Str, delay: Duration) -> List<ScriptStep> {
  [:read_until(key), :sleep(delay), :stdout(key)]
}

test "a quick build answers each key, and the trial ends with the last pause" {
  start = Clock.monotonic()
  trial = try_build(answer("a", 5ms) + answer("b", 7ms) + answer("c", 9ms) + [:sleep(1h)])
  expect trial.outcomes() == [:answered(after(5)), :answered(after(7)), :answered(after(9))]
  expect trial.early_end is none and not trial.had_echo_on
  expect Clock.monotonic() - start == 3300ms
}

test "a stall delays the keys behind it, which are still typed on time" {
  trial = try_build(answer("a", 500ms) + answer("b", 5ms) + answer("c", 5ms))
  expect trial.outcomes() == [:answered(after(500)), :answered(after(455)), :answered(after(410))]
  expect trial.results.all(result => result.lateness == 0s)
  expect trial.early_end is none
}

test "one redraw for three keys merges two of them" {
  trial = try_build([:read_until("c"), :sleep(1ms), :stdout("abc"), :sleep(1h)])
  expect trial.outcomes() == [:merged(after(101)), :merged(after(51)), :answered(after(1))]
}

test "a synchronized update is complete when it ends" {
  trial = try_build([
    :read_until("a"),
    :sleep(2ms),
    :stdout("\u{1b}[?2026ha"),
    :sleep(8ms),
    :stdout("\u{1b}[?2026l"),
  ])
  expect trial.results[0].outcome == :answered(Delays { first_response: 2ms, completed: 10ms })
  expect trial.results[0].bytes == 17
}

test "a change isn't hidden by a synchronized update that begins right after it" {
  trial = try_build([
    :read_until("a"),
    :sleep(2ms),
    :stdout("a\u{1b}[?2026h"),
    :sleep(200ms),
    :stdout("\u{1b}[?2026l"),
  ])
  expect trial.results[0].outcome == :answered(after(2))
}

test "a build that hangs gets every key, and is given up on at the last one's timeout" {
  start = Clock.monotonic()
  expect try_build([:sleep(1h)]).outcomes() == [:unanswered, :unanswered, :unanswered]
  expect Exec.stdin_of(0) == "abc"
  expect Clock.monotonic() - start == 4200ms
}

test "a build that exits leaves the rest of its keys unanswered" {
  trial = try_build(answer("a", 5ms))
  expect trial.outcomes() == [:answered(after(5)), :unanswered, :unanswered]
  expect trial.early_end == "exit code 0"
}

test "a query is answered, so the build doesn't wait for it" {
  trial = try_build([:stdout("\u{1b}[6n"), :read_until("\u{1b}[1;2R")] + answer("a", 5ms))
  expect trial.results[0].outcome == :answered(after(5))
}

test "echo is switched off before a key is typed" {
  trial = try_build(answer("a", 5ms), "start with echo\n{typing}")
  expect trial.had_echo_on and trial.results[0].outcome == :answered(after(5))
  expect Exec.terminal is some(modes) and not modes.has(:echo)
}

test "a build that never gets ready is an error, which has its screen" {
  Exec.register("hangs", Script { steps: [:stdout("loading"), :sleep(1h)] })
  expect run(["hangs"], parse(typing)) fails NotReady {
    why: "it wasn't ready after 10s",
    screen: "loading",
  }

  Exec.register("quits", Script { code: 4, steps: [:stdout("no file")] })
  expect run(["quits"], parse(typing)) fails NotReady {
    why: "it ended with exit code 4 before it was ready",
    screen: "no file",
  }
}

const down_only = """
  ready
    shows "line 1"
  action down
    press j 3 times
    shows "line \{2,3..}"
  """

// Its keys are due at 300, 350, 400, 700 and 750 ms.
const down_and_up = """
  every 50ms
  timeout 500ms
  {down_only}
  action up
    press k 2 times
    shows "line \{3,2..}"
  """

fn show_line(number: Int) -> ScriptStep { :stdout("\rline {number}") }

// A build that takes this many milliseconds over each of the keys j, j, j, k and k.
fn moving(costs: [Int]) -> List<ScriptStep> {
  var steps: List<ScriptStep> = [show_line(1)]
  for index, cost in costs {
    (key, line) = [("j", 2), ("j", 3), ("j", 4), ("k", 3), ("k", 2)][index]
    steps += [:read_until(key), :sleep(cost * 1ms), show_line(line)]
  }

  steps + [:sleep(1h)]
}

fn answered(delays: [Int]) -> List<Outcome> { delays.map(ms => Outcome.answered(after(ms))) }

fn unanswered(count: Size) -> List<Outcome> { List.filled(count, Outcome.unanswered) }

test "the redraws of keys that ran out of time don't finish later keys" {
  expect try_build(moving([620, 30, 30, 100, 100]), down_and_up).outcomes()
    == unanswered(3) + answered([380, 430])
}

test "a change that comes after its timeout isn't the next key's response, or its bytes" {
  trial = try_build(moving([1050, 20, 20]), "every 100ms\npause 100ms\ntimeout 1s\n{down_only}")
  expect trial.outcomes() == unanswered(1) + answered([970, 890])
  expect trial.results.map(result => result.bytes) == [7, 7, 7]
}

test "keys that the build has been seen to pass don't take a later key's redraw" {
  steps: List<ScriptStep> = [show_line(1), :sleep(950ms), show_line(4)]
    + [:sleep(50ms), show_line(3), :sleep(50ms), show_line(2), :sleep(1h)]
  expect try_build(steps, down_and_up).outcomes() == unanswered(3) + answered([300, 300])
}

test "a build that exits after its last key has run out of time didn't end early" {
  steps: List<ScriptStep> = [show_line(1), :sleep(1900ms)] + each([:stdout("\rbye   ")], [])
  trial = try_build(steps, "pause 1s\ntimeout 100ms\n{down_only}")
  expect trial.outcomes() == unanswered(3) and trial.early_end is none
}

// Its keys are due from 300 to 500 ms, and from 800 to 950 ms.
const type_and_erase = """
  every 50ms
  ready
    shows ">"
  action typing
    type "abcde"
    cursor after \{typed}
  action erase
    press backspace 4 times
    cursor at 1 \{7,6..}
  """

// A build that takes this many milliseconds over the first key of that plan, and over each other.
fn editing(first: Int, others: Int) -> List<ScriptStep> {
  var steps: List<ScriptStep> = [:stdout(" ")] + answer("a", first * 1ms)
  for letter in ["b", "c", "d", "e"] { steps += answer(letter, others * 1ms) }
  for _ in 0..4 {
    steps += [:read_until("\u{7f}"), :sleep(others * 1ms), :stdout("\u{8} \u{8}")]
  }

  steps + [:sleep(1h)]
}

test "the redraws for typing don't finish the backspaces that wait behind them" {
  expect try_build(editing(200, 200), type_and_erase).outcomes()
    == answered([200, 350, 500, 650, 800, 700, 850, 1000, 1150])
}

test "one long stall shows in every backspace, whatever their action proves or is called" {
  plan = each(
    type_and_erase,
    type_and_erase + "\nproves previous",
    type_and_erase.replace("erase", "typing"),
  )
  expect try_build(editing(900, 20), plan).outcomes()
    == answered([900, 870, 840, 810, 780, 500, 470, 440, 410])
}

test "a quick build answers every key of a plan that comes back to a screen" {
  expect try_build(editing(5, 5), type_and_erase).outcomes() == answered(List.filled(9, 5))
}

test "a redraw that could be for an earlier key is counted for that key alone" {
  steps: List<ScriptStep> = [show_line(1), :sleep(780ms), show_line(2), :sleep(1h)]
  expect try_build(steps, down_and_up).outcomes() == answered([480]) + unanswered(4)
}

// Its keys are due at 100, 160, 260 and 320 ms.
const cursor_down_and_up = """
  every 60ms
  pause 100ms
  ready
    shows >
  action down
    press j 2 times
    cursor at \{2,3..} 2
  action up
    press k 2 times
    cursor at \{2,1..} 2
  """

test "a cursor that comes back where it was doesn't finish the keys that will return there" {
  // This build hides the cursor as it works on one key, as Vim does, and shows it before moving it.
  busy = each(0, 1)
  var steps = List<ScriptStep>()
  for index, (key, row) in [("j", 2), ("j", 3), ("k", 2), ("k", 1)] {
    steps.push(:read_until(key))
    if index == busy {
      steps += [:stdout("\u{1b}[?25l"), :sleep(500ms), :stdout("\u{1b}[?25h")]
    }

    steps += [:sleep(50ms), :stdout("\u{1b}[{row};2H")]
  }

  trial = try_build(steps + [:sleep(1h)], cursor_down_and_up)
  expect trial.outcomes().map(outcome => outcome.delays()?.completed.ms())
    == if busy == 0 { [550, 540, 490, 480] } else { [50, 550, 500, 490] }
}

// Returns a plan that opens a line, takes these actions and then types.
fn insert_after(actions: Str) -> Text {
  """
    every 50ms
    ready
      shows ">"
    action open
      press O
      shows INSERT
    {actions}
    action typing
      type abc
      cursor after \{typed}
    """
}

test "a redraw that shows the end of one action can finish the next too" {
  trial = try_build([:sleep(900ms), :stdout("INSERT abc"), :sleep(1h)], insert_after(""))
  expect trial.outcomes()
    == [:merged(after(600)), :merged(after(300)), :merged(after(250)), :answered(after(200))]
}

test "to finish a later action, a redraw has to show the end of each one between" {
  plan = insert_after("action save\npress ctrl+s\nshows saved")
  expect try_build([:sleep(1200ms), :stdout("INSERT abc"), :sleep(1h)], plan).outcomes()
    == answered([900]) + unanswered(4)
  expect try_build([:sleep(1200ms), :stdout("INSERT saved abc"), :sleep(1h)], plan).outcomes()
    == [900, 600, 300, 250].map(ms => Outcome.merged(after(ms))) + answered([200])
}

test "a key whose change was there already still keeps its redraw from later actions" {
  plan = type_and_erase.replace(`cursor after {typed}`, `shows {typed}`)
  title: List<ScriptStep> = [:stdout("\r\nabout\u{1b}[1;2H")]
  expect try_build(title + editing(900, 20), plan).outcomes()
    == [
      Outcome.merged(Delays { first_response: 900ms, completed: 940ms }),
      Outcome.merged(Delays { first_response: 870ms, completed: 890ms }),
    ] + answered([840, 810, 780, 500, 470, 440, 410])
}

test "a cursor after 19 doesn't finish the key that's to put it after 9" {
  plan = """
    every 10ms
    timeout 5s
    ready
      shows >
    action count down
      press x 11 times
      cursor after \{19,18..}
    """
  var steps = List<ScriptStep>()
  for number in reverse 9..=19 {
    steps += [:read_until("x"), :sleep(200ms), :stdout("\r\u{1b}[K{number}")]
  }

  expect try_build(steps, plan).outcomes() == answered(List.filled_by(11, key => 200 + 190 * key))
}

test "a new line doesn't finish the spaces that wait to indent it" {
  plan = """
    every 10ms
    pause 10ms
    ready
      shows >
    action new line
      press enter
      cursor at 2 1
    action indent
      type "  "
      cursor after \{typed}
    """
  steps: List<ScriptStep> = [:read_until("\r"), :sleep(200ms), :stdout("\r\n")]
  expect try_build(steps + answer(" ", 200ms) + answer(" ", 200ms), plan).outcomes()
    == answered([200, 390, 580])
}

test "a key that's drawn in the last column is answered" {
  columns = each(3, 4)
  steps = answer("a", 5ms) + answer("b", 5ms) + answer("c", 5ms) + [:sleep(1h)]
  expect try_build(steps, "size {columns} 5\n{typing}").outcomes() == answered([5, 5, 5])
}

// Something that a build may do in place of answering.
type Antic = stalls | draws | begins_update | ends_update | asks | floods

table Antic.output(self) -> Text {
  :stalls        => ""
  :draws         => "a"
  :begins_update => "\u{1b}[?2026h"
  :ends_update   => "\u{1b}[?2026l"
  :asks          => "\u{1b}[6n"
  :floods        => "\u{1b}[?2026h.\u{1b}[?2026l".repeat(5)
}

test "keys are typed on time, and each byte is charged, whatever the build does" (
  antics: List<(Antic, u8)>,
) {
  // Output comes at odd milliseconds, so none ties with a key or with the end of the trial.
  var steps: List<ScriptStep> = [:sleep(1ms)], at = 1ms, bytes = 0
  for (antic, length) in antics {
    wait = Int(length % 32) * 2ms
    at += wait
    steps += [:sleep(wait), :stdout(antic.output())]
    if 100ms < at < 1200ms { bytes += antic.output().size }
  }

  trial = try_build(steps + [:sleep(1h)])
  expect trial.results.all(result => result.lateness == 0s)
  expect Exec.stdin_of(0).bytes.filter(byte => byte is 'a'..='z') == "abc".bytes
  expect trial.results.sum(result => result.bytes) == bytes
}

// Linux may end a wait late by a thousandth of its length, or a two-hundredth under `nice`. The
// simulated clock counts whole milliseconds.
data NiceTimer {}

NiceTimer is Timer {
  fn sleep(self, time: Duration) -> Timer.sleep { Timer.sleep(time + (time / 200).ms() * 1ms) }
  fn block_core(self, time: Duration) { Timer.block_core(time) }
}

test "a key is on time after a long pause, though long waits end late" {
  with Timer = NiceTimer {} {
    trial = try_build(answer("a", 1ms), typing.replace("pause 100ms", "pause 5s"))
    expect trial.results[0].lateness == 0s and trial.results[0].outcome == :answered(after(1))
  }
}

test "keys are on time however far apart they are, whether or not the build is drawing" (
  pause_ms: u16,
  every_ms: u16,
  ticks_ms: List<u16>,
) {
  plan = typing.replace("100ms", "{Int(pause_ms) + 1}ms").replace("50ms", "{Int(every_ms) + 1}ms")
  var steps = List<ScriptStep>()
  for tick in ticks_ms { steps += [:sleep(Int(tick) * 1ms), :stdout(".")] }

  with Timer = NiceTimer {} {
    expect try_build(steps + [:sleep(1000h)], plan).results.all(result => result.lateness == 0s)
  }
}
