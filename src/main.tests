// These tests run the real main on a simulated machine, where each build plays a script.
import exec { FakeChildren, Script, ScriptStep }
import sim
import tasks
import unix { Children, SignalKind }
import server/scenarios { CommandResult, run_command, write_file }

with scenarios

const typing = """
  every 50ms
  pause 100ms
  ready
    shows >
  action type, quickly
    type ab
    cursor after \{typed}
  """

// Makes a build that takes this long over each of these keys.
fn add_build(name: Str, keys: Str, delay: Duration) {
  var steps: List<ScriptStep> = [:stdout(">")]
  for key in keys.chars {
    steps += [:read_until("{key}"), :sleep(delay), :stdout("{key}")]
  }

  Exec.register(name, Script { steps: steps + [:sleep(1h)] })
}

fn with_tool(scene: fn()) {
  sim.set_max_delay(0ms)  // These tests are about exact times.
  files = [("plan", typing.bytes), ("bad", "size 80 24\nspeed 3\n".bytes)]
  scenarios.run(main, autostart: false, files: files, () => {
    Exec.only_scripts = true
    add_build("quick", "ab", 2ms)
    add_build("slow", "ab", 60ms)
    add_build("deaf", "a", 2ms)
    scene()
  })
}

test "the builds take turns, and every key is listed" {
  with_tool(() => {
    expect run_command("plan slow deaf -n 2 --csv").stdout == """
      build,trial,key,action,due_us,typed_late_us,outcome,first_us,completed_us,bytes
      baseline,1,1,"type, quickly",100000,0,answered,60000,60000,1
      baseline,1,2,"type, quickly",150000,0,answered,70000,70000,1
      candidate,1,1,"type, quickly",100000,0,answered,2000,2000,1
      candidate,1,2,"type, quickly",150000,0,unanswered,,,0
      baseline,2,1,"type, quickly",100000,0,answered,60000,60000,1
      baseline,2,2,"type, quickly",150000,0,answered,70000,70000,1
      candidate,2,1,"type, quickly",100000,0,answered,2000,2000,1
      candidate,2,2,"type, quickly",150000,0,unanswered,,,0

      """
    expect Exec.calls == [["slow"], ["deaf"], ["slow"], ["deaf"]]
  })
}

test "a merged key is listed as merged" {
  with_tool(() => {
    Exec.register("batches", Script {
      steps: [:stdout(">"), :read_until("b"), :sleep(1ms), :stdout("ab"), :sleep(1h)],
    })

    expect run_command("plan batches quick -n 1 --csv").stdout.contains("""
      baseline,1,1,"type, quickly",100000,0,merged,51000,51000,0
      baseline,1,2,"type, quickly",150000,0,answered,1000,1000,2
      """)
  })
}

test "the report has each action's counts, percentiles and differences" {
  with_tool(() => {
    expect run_command("plan slow deaf -n 6").stdout == """
      == type, quickly ==
                 keys  answered  merged  unanswered
      baseline     12        12       0           0
      candidate    12         6       0           6

      all keys                       p50      p95      p99      max
      first response  baseline   60.00ms  70.00ms  70.00ms  70.00ms
                      candidate   2.00ms      >2s      >2s      >2s
      completed       baseline   60.00ms  70.00ms  70.00ms  70.00ms
                      candidate   2.00ms      >2s      >2s      >2s
      bytes drawn     baseline         1        1        1        1
                      candidate        0        1        1        1

      median trial        baseline  candidate    change          95% interval      p  verdict
      first response p50   60.00ms     2.00ms  -58.00ms  -58.00ms to -58.00ms  0.002  faster
      completed p50        60.00ms     2.00ms  -58.00ms  -58.00ms to -58.00ms  0.002  faster
      completed p95        70.00ms        >2s         -                     -  0.002  SLOWER
      completed max        70.00ms        >2s         -                     -  0.002  SLOWER
      unanswered keys            0          1        +1              +1 to +1  0.002  MORE
      bytes drawn                2          1        -1              -1 to -1  0.002  fewer

      The candidate left a key unanswered in 6 of 6 trials.
      The delays include the time that keys were typed late: p50 0.00ms, max 0.00ms.
      The candidate is slower.
        type, quickly: completed p95, completed max, unanswered keys

      """
  })
}

test "each action's part of the report has its own keys and rows" {
  with_tool(() => {
    write_file("plan", typing + "\naction save\npress s\ncursor after abs")
    add_build("saves", "abs", 2ms)
    report = run_command("plan saves quick -n 7").stdout
    lines = report.lines().map(line => line.words().list().join(" "))
    starts = ["==", "baseline", "candidate 14", "candidate 7", "completed max", "save:"]
    expect lines.filter(line => starts.any(start => line.starts_with(start))) == [
      "== type, quickly ==",
      "baseline 14 14 0 0",
      "candidate 14 14 0 0",
      "completed max 2.00ms 2.00ms +0.00ms +0.00ms to +0.00ms 1.000 noise",
      "== save ==",
      "baseline 7 7 0 0",
      "candidate 7 0 0 7",
      "completed max 2.00ms >2s - - <0.001 SLOWER",
      "save: first response p50, completed p50, completed p95, completed max, unanswered keys",
    ]
  })
}

test "the report says what spoiled a measurement" {
  with_tool(() => {
    Exec.register("quits", Script { code: 9, steps: [:stdout(">")] })
    Exec.register("stale", Script { steps: [:stdout(">a"), :sleep(1h)] })
    write_file("plan", "start with echo\n{typing}")
    expect run_command("plan quits stale -n 1").stdout.contains("""
      The baseline ended early in trial 1, with exit code 9.
      The candidate had the terminal's echo on, so it was switched off before typing.
      The candidate was already showing the change for 1 key of "type, quickly". Check the plan.
      """)
    expect run_command("plan quits quits -n 1").stdout.contains("No key was typed.")
  })
}

test "the exit code gives the verdict" {
  with_tool(() => {
    expect run_command("plan quick quick").exit_code == 0
    expect run_command("plan slow quick").exit_code == 0
    expect run_command("plan quick slow").exit_code == 1
    expect run_command("plan quick slow --csv").exit_code == 1
    expect run_command("plan quick slow -n 3").exit_code == 3
    expect run_command("plan deaf deaf").exit_code == 3
  })
}

const down = """
  every 50ms
  pause 50ms
  timeout 500ms
  ready
    shows "line 1"
  action down
    press j 3 times
    shows "line \{2,3..}"
  """

const up = """

  action up
    press k 2 times
    shows "up \{1,2..}"
  """

// Returns a build that takes this many milliseconds over each of the first j keys, and then over
// each of the first k keys. It draws nothing for a cost of none, or for any later key. For a j, it
// writes `first` as it begins, and pads its redraw to `bytes`.
fn editor(downs: [Int?], ups: [Int] = [], first: Str = "", bytes: Size = 0) -> Script {
  var steps: List<ScriptStep> = [:stdout("line 1")]
  for index, cost in downs {
    steps.push(:read_until("j"))
    delay = (cost else continue) * 1ms
    steps += [:stdout(first), :sleep(delay), :stdout("\rline {index + 2}".pad_end(bytes))]
  }

  for index, cost in ups {
    steps += [:read_until("k"), :sleep(cost * 1ms), :stdout("\r\nup {index + 1}")]
  }

  Script { steps: steps + [:sleep(1h)] }
}

fn add_editor(name: Str, downs: [Int?], ups: [Int] = []) { Exec.register(name, editor(downs, ups)) }

// Has a build play this script in its next `count` trials, in place of its usual one.
fn add_odd_trials(name: Str, count: Size, script: Script) {
  for _ in 0..count { Exec.register_once(name, script) }
}

const no_baseline =
  "Can't tell: the baseline answered none of an action's keys. Check the plan or raise the timeout."

test "a baseline that answers none of an action's keys leaves nothing to compare with" {
  with_tool(() => {
    write_file("plan", down)
    add_editor("ignores", [])
    add_editor("crawls", [150, 150, 150])
    result = run_command("plan ignores crawls")
    expect result.exit_code == 3
    expect result.stdout.ends_with("\n{no_baseline}\n  down\n")
    expect run_command("plan ignores crawls --csv").exit_code == 3
    expect run_command("plan crawls ignores").exit_code == 1
  })
}

test "the report names just the actions that the baseline left unanswered" {
  with_tool(() => {
    write_file("plan", down + up)
    add_editor("ignores", [])
    add_editor("only_up", [], [1, 1])
    add_editor("both", [1, 1, 1], [1, 1])
    expect run_command("plan ignores both").stdout.ends_with("\n{no_baseline}\n  down\n  up\n")
    expect run_command("plan only_up both").stdout.ends_with("\n{no_baseline}\n  down\n")
    expect run_command("plan ignores only_up").stdout.ends_with("unanswered. Check the plan.\n")
  })
}

test "a slowdown in another action is still a slowdown" {
  with_tool(() => {
    write_file("plan", down + up)
    add_editor("old", [], [1, 1])
    add_editor("new", [1, 1, 1], [30, 30])
    expect run_command("plan old new").exit_code == 1
  })
}

test "a baseline that answers some of an action's keys is compared" {
  with_tool(() => {
    write_file("plan", down)
    add_editor("old", [30, 30])
    add_editor("new", [1, 1, 1])
    expect run_command("plan old new").exit_code == 0
  })
}

// Runs the builds called old and new, with these lines among the settings of `down` and at its end.
fn run_down(settings: Str, ending: Str = "", options: Str = "") -> CommandResult {
  write_file("plan", "{settings}\nevery 100ms\n{down.trim_prefix("every 50ms\n")}\n{ending}")
  run_command("plan old new {options}")
}

// Makes old and new take this many milliseconds over each key.
fn add_editors(old_cost: Int, new_cost: Int) {
  add_editor("old", [old_cost; 3])
  add_editor("new", [new_cost; 3])
}

// Returns what follows the line about lateness.
fn ending(result: CommandResult) -> Text {
  result.stdout.cut_text("max 0.00ms.\n").1 else panic("there's no report")
}

// Returns the words of the report's line that starts this way.
fn report_line(result: CommandResult, start: Str) -> Text {
  line = result.stdout.lines().first_where(line => line.starts_with(start)) else return "no line"
  line.words().list().join(" ")
}

test "a candidate that's no slower than the baseline can still be over budget" {
  with_tool(() => {
    add_editors(40, 40)
    budget = "budget completed p95 16ms"
    result = run_down(budget)
    expect result.exit_code == 1 and run_down(budget, options: "--csv").exit_code == 1
    expect report_line(result, "budget") == "{budget} 40.00ms 10 of 10 OVER"
    expect ending(result) == "The candidate is over budget.\n  down: completed p95\n"
    expect ending(run_down("allow 100ms\n{budget}")) == ending(result)

    relaxed = run_down(budget, "budget completed p95 80ms")
    expect relaxed.exit_code == 0
    expect report_line(relaxed, "budget") == "budget completed p95 80ms 40.00ms 0 of 10 met"
    expect ending(relaxed) == "No slowdown stands out from the noise.\n"
  })
}

test "a budget goes by the median trial, and is only OVER if that can't be chance" {
  (trials, slow, exit_code, verdict) = each(
    (10, 0, 0, "met"),
    (10, 5, 0, "met"),
    (10, 6, 3, "can't tell"),
    (10, 9, 3, "can't tell"),
    (10, 10, 1, "OVER"),
    (6, 6, 3, "can't tell"),
    (7, 7, 1, "OVER"),
    (3, 0, 3, "met"),
  )
  with_tool(() => {
    add_editors(60, 0)
    add_odd_trials("new", slow, editor([40; 3]))
    result = run_down("budget completed p50 16ms", options: "-n {trials}")
    expect Int(result.exit_code) == exit_code
    expect report_line(result, "budget").ends_with(" {slow} of {trials} {verdict}")
    expect ending(result).ends_with("  down: completed p50\n") == (verdict != "met")
  })
}

test "an unanswered key is over any budget for a delay" {
  with_tool(() => {
    add_editor("old", [10, 10])
    add_editor("new", [10, 10])
    expect report_line(run_down("budget completed max 500ms"), "budget")
      == "budget completed max 500ms >500ms 10 of 10 OVER"
    expect run_down("budget unanswered keys 0").exit_code == 1
    expect run_down("budget unanswered keys 1").exit_code == 3
  })
}

test "a budget for bytes covers all the actions of its name" {
  with_tool(() => {
    for name in ["old", "new"] { Exec.register(name, editor([0; 4], bytes: 12)) }
    expect run_down("budget bytes drawn 36").exit_code == 0
    expect run_down("budget bytes drawn 35").exit_code == 1

    again = "action down\npress j\nshows 'line 5'\nbudget bytes drawn"
    expect run_down("", "{again} 48").exit_code == 0
    expect run_down("", "{again} 47").exit_code == 1
    expect run_down("", "budget bytes drawn 48\n{again} 48")
      == trouble("plan:14: there's already a budget for bytes drawn in an action of this name")
  })
}

const all_delays = "first response p50, completed p50, completed p95, completed max"

test "a slowdown beyond its allowance still fails" {
  line = each("", "allow 0ms", "allow 1ms", "allow 10%", "allow 3999us or 39%")
  with_tool(() => {
    add_editors(10, 14)
    result = run_down(line)
    expect result.exit_code == 1
    expect ending(result) == "The candidate is slower.\n  down: {all_delays}\n"
  })
}

test "a slowdown within its allowance passes, and is still reported" {
  amount = each("8ms", "80%", "1ms or 80%", "8ms or 10%", "4ms", "40%", "{Int.max_value()}%")
  with_tool(() => {
    add_editors(10, 14)
    result = run_down("allow {amount}")
    expect result.exit_code == 0 and run_down("allow {amount}", options: "--csv").exit_code == 0
    expect report_line(result, "completed p50")
      == "completed p50 10.00ms 14.00ms +4.00ms +4.00ms to +4.00ms <0.001 allowed"
    expect report_line(result, "allow completed p50") == "allow completed p50 {amount}"
    expect ending(result)
      == "The candidate has slowdowns that are allowed by the plan.\n  down: {all_delays}\n"
    expect run_down("allow {amount}", options: "-n 3").exit_code == 3
  })
}

test "a later first response can be allowed by itself" {
  with_tool(() => {
    Exec.register("old", editor([60; 3], first: "\r"))
    add_editor("new", [30; 3])
    expect run_down("").exit_code == 1
    expect run_down("allow first response p50 50ms").exit_code == 0
    expect run_down("allow 50ms\nallow first response p50 5ms").exit_code == 1
    expect run_down("allow first response p50 5ms", "allow 50ms").exit_code == 0
  })
}

test "an allowance goes by the median trial, unless the slowdown stands out beyond it" {
  (slow, exit_code, verdict) = each((5, 0, "allowed"), (6, 3, "can't tell"), (10, 1, "SLOWER"))
  with_tool(() => {
    add_editors(10, 14)
    add_odd_trials("new", slow, editor([40; 3]))
    result = run_down("allow 15ms")
    expect Int(result.exit_code) == exit_code
    expect report_line(result, "completed p50").ends_with(" {verdict}")
    expect ending(result).ends_with("  down: {all_delays}\n")
  })
}

test "no allowance excuses an unanswered key" {
  with_tool(() => {
    add_editor("old", [10, 10, 10])
    add_editor("new", [10, 10])
    result = run_down("allow 10s")
    expect result.exit_code == 1
    expect report_line(result, "completed max").ends_with(" SLOWER")
    expect report_line(result, "unanswered keys").ends_with(" MORE")
  })
}

test "a key that's dropped in only some trials can pass, and the report shows it" {
  with_tool(() => {
    add_editors(10, 10)
    add_odd_trials("new", 4, editor([10; 2]))
    result = run_down("budget unanswered keys 0")
    expect result.exit_code == 0
    expect report_line(result, "candidate") == "candidate 30 26 0 4"
    expect report_line(result, "budget") == "budget unanswered keys 0 0 4 of 10 met"
  })
}

const dropped_keys = "Can't tell: most of the candidate's trials left a key unanswered.\n"

test "a candidate that's frozen in most of its trials doesn't pass" {
  (frozen, exit_code) = each((2, 0), (5, 0), (6, 3), (10, 1))
  with_tool(() => {
    add_editor("old", [20; 3])
    add_editor("new", [])
    add_odd_trials("new", 10 - frozen, editor([5; 3]))
    result = run_down("")
    expect Int(result.exit_code) == exit_code
    expect (ending(result) == dropped_keys) == (exit_code == 3)
    expect report_line(result, "The candidate left")
      == if frozen > 5 {
        "The candidate left a key unanswered in {frozen} of 10 trials."
      } else {
        "no line"
      }
  })
}

test "a candidate that drops a key in every trial doesn't pass, though the action varies" {
  (trials, options) = each((10, ""), (10, "--csv"), (14, "--fail-fast"))
  with_tool(() => {
    add_editor("old", [20; 6])
    for _ in 0..trials / 2 {
      add_odd_trials("new", 1, editor([5, 5, none, 5, 5, 5]))
      add_odd_trials("new", 1, editor([5, 5, 5, 5, 5, none]))
    }

    more = "action more\npress j 3 times\nshows 'line \{5,6..}'"
    result = run_down("budget unanswered keys 0", more, "--trials {trials} {options}")
    expect result.exit_code == 3 and has_run_rounds(trials)
    if options != "--csv" {
      expect ending(result) == dropped_keys
      expect result.stdout.contains("left a key unanswered in {trials} of {trials} trials.\n")
    }
  })
}

test "the report gives each action's own lines, and its ending keeps the verdicts apart" {
  with_tool(() => {
    add_editor("old", [10; 3], [10; 2])
    add_editor("new", [14; 3], [14; 2])
    result = run_down(
      "allow completed max 5ms or 10%\nbudget completed p95 12ms",
      "allow completed p50 0ms\n{up}\nallow 50%\nbudget completed p95 20ms\nbudget bytes drawn 11",
    )
    expect result.stdout.contains("""
       noise

      allow completed p50  0s
      allow completed max  5ms or 10%

                            at most  candidate  trials over  verdict
      budget completed p95     12ms    14.00ms     10 of 10  OVER

      == up ==
      """)
    expect result.stdout.ends_with("""
       noise

      allow first response p50  50%
      allow completed p50       50%
      allow completed p95       50%
      allow completed max       50%

                            at most  candidate  trials over  verdict
      budget completed p95     20ms    14.00ms      0 of 10  met
      budget bytes drawn         11         12     10 of 10  OVER

      The delays include the time that keys were typed late: p50 0.00ms, max 0.00ms.
      The candidate is slower.
        down: first response p50, completed p50, completed p95
      The candidate is over budget.
        down: completed p95
        up: bytes drawn
      The candidate has slowdowns that are allowed by the plan.
        down: completed max
        up: {all_delays}

      """)
  })
}

// Makes a build take 60 ms over each key in its next two trials, and 5 ms after that.
fn add_cold_editor(name: Str) {
  add_editor(name, [5; 3])
  add_odd_trials(name, 2, editor([60; 3]))
}

test "two slow trials of the baseline don't hide a slowdown that's in every trial" {
  (cost, settings) = each((40, ""), (15, ""), (40, "allow 34ms"))
  with_tool(() => {
    add_cold_editor("old")
    add_editor("new", [cost; 3])
    result = run_down(settings)
    expect result.exit_code == 3
    expect report_line(result, "completed p50").ends_with(" can't tell")
    expect ending(result)
      == "Can't tell whether the baseline's slowest trials hide a slowdown.\n"
        + "  down: {all_delays}\n"

    add_cold_editor("old")
    expect run_down(settings, options: "--csv").exit_code == 3
  })
}

test "slow trials of the baseline don't fail a candidate that's within its allowance" {
  allowance = each("50ms", "35ms", "700%")
  with_tool(() => {
    add_cold_editor("old")
    add_editor("new", [40; 3])
    expect run_down("allow {allowance}").exit_code == 0
  })
}

test "two slow trials of the candidate aren't a slowdown" {
  with_tool(() => {
    add_editor("old", [40; 3])
    add_cold_editor("new")
    expect run_down("").exit_code == 0
  })
}

// The simulated machine numbers its processes from here.
const first_pid = 4_000_000

// Sends a signal to each of these starts of a build, counted from 1, once its keys are done.
fn with_deaths(
  deaths: [(Int, SignalKind)],
  run: fn() -> CommandResult,
  after: Duration = 280ms,
) -> CommandResult {
  (result, _) = tasks.race(run, () => {
    for (start, signal) in deaths {
      while Exec.calls.size < start and tasks.sleep(10ms) is :woke {}
      _ = tasks.sleep(after)
      with Children = FakeChildren.new() {
        newest =
          List.filled_by(100, at => first_pid + at).last_where(pid => Children.is_running(pid))
        expect newest is some(pid) and Children.deliver(pid, signal, false)
      }
    }

    _ = tasks.sleep(24h)
  })

  result
}

test "a run in which either build crashed once doesn't pass" {
  (start, build) = each((5, "baseline"), (6, "candidate"))
  (signal, name) = each((SignalKind.segv, "SIGSEGV"), (SignalKind.abrt, "SIGABRT"))
  with_tool(() => {
    add_editors(20, 5)
    result = with_deaths([(start, signal)], () => run_down(""))
    expect result.exit_code == 3
    expect report_line(result, "The {build}")
      == "The {build} crashed with {name} in 1 of 10 trials."
    expect ending(result) == "Can't tell: a build crashed.\n"
  })
}

test "a crash gives the same exit with --csv, and doesn't stop --fail-fast" {
  with_tool(() => {
    add_editors(20, 5)
    result = with_deaths([(6, :segv)], () => run_down("", options: "--csv --fail-fast -n 13"))
    expect result.exit_code == 3 and has_run_rounds(13)
    expect result.stdout.count(",answered,") == 6 * 13
  })
}

test "a slower candidate's crashes are reported too, with a line for each signal" {
  with_tool(() => {
    add_editors(5, 20)
    result = with_deaths([(2, :segv), (4, :bus), (8, :segv)], () => run_down(""))
    expect result.exit_code == 1
    expect result.stdout.contains("""
      The candidate crashed with SIGSEGV in 2 of 10 trials.
      The candidate crashed with SIGBUS in 1 of 10 trials.
      """)
  })
}

// Like a build that's dumping core, a simulated one can't be paused.
test "a build that takes long to die of its crash isn't killed first" {
  with_tool(() => {
    add_editors(20, 5)
    result = with_deaths([(2, :segv)], () => run_down("", options: "-n 1"), after: 50s)
    expect report_line(result, "The candidate")
      == "The candidate crashed with SIGSEGV in 1 of 1 trials."
  })
}

test "a plan's last key may quit the program" {
  code = each(0, 1, 139)
  with_tool(() => {
    add_editors(20, 5)
    deaths = List.filled_by(10, round => (2 * round + 2, SignalKind.int))
    interrupted = with_deaths(deaths, () => run_down(""))
    expect interrupted.exit_code == 0 and not interrupted.stdout.contains("crash")

    var quitting = Script { ..editor([5; 3]), code }
    _ = quitting.steps.pop()
    Exec.register("new", quitting)
    expect run_down("") == interrupted
  })
}

// Whether each build has been started this many times, in turn.
fn has_run_rounds(rounds: Size) -> Bool {
  Exec.calls.map(words => words.join(" "))
    == List.filled_by(2 * rounds, at => Text(["old", "new"][at % 2]))
}

test "--fail-fast stops for a slower candidate, however many trials were asked for" {
  trials = each(12, 40, 1000, Int.max_value())
  with_tool(() => {
    add_editors(10, 40)
    result = run_down("", options: "--fail-fast --trials {trials}")
    expect result.exit_code == 1 and result.stderr == "" and has_run_rounds(11)
    expect report_line(result, "baseline") == "baseline 33 33 0 0"
    expect report_line(result, "candidate") == "candidate 33 33 0 0"
    expect report_line(result, "completed p50").ends_with(" SLOWER")

    stopped = "Stopped after 11 of {trials} trials.\n"
    expect ending(result) == "{stopped}The candidate is slower.\n  down: {all_delays}\n"
    expect result.stdout.replace(stopped, "") == run_down("", options: "--trials 11").stdout
  })
}

test "a stopped run's CSV lists the trials that ran, and standard error says that it stopped" {
  with_tool(() => {
    add_editors(10, 40)
    result = run_down("", options: "--fail-fast --trials 40 --csv")
    expect result.exit_code == 1 and has_run_rounds(11)
    expect result.stderr == "Stopped after 11 of 40 trials.\n"
    expect result.stdout.lines().size == 1 + 6 * 11
    expect result.stdout == run_down("", options: "--trials 11 --csv").stdout
  })
}

// Expects that a run of old and new goes through all its trials, and that the option changes
// nothing.
fn run_in_full(settings: Str, trials: Size) -> CommandResult {
  result = run_down(settings, options: "--fail-fast --trials {trials}")
  expect has_run_rounds(trials) and not result.stdout.contains("Stopped") and result.stderr == ""
  expect result == run_down(settings, options: "--trials {trials}") and has_run_rounds(2 * trials)
  expect run_down(settings, options: "--fail-fast --trials {trials} --csv").stderr == ""
  result
}

test "a slower candidate gets all its trials without --fail-fast" {
  with_tool(() => {
    add_editors(10, 40)
    result = run_down("", options: "--trials 25")
    expect result.exit_code == 1 and has_run_rounds(25) and not result.stdout.contains("Stopped")
  })
}

test "a run isn't called stopped if it has too few trials, or is only clear at the last" {
  (trials, exit_code) = each((3, 3), (10, 1), (11, 1))
  with_tool(() => {
    add_editors(10, 40)
    expect Int(run_in_full("", trials).exit_code) == exit_code
  })
}

test "--fail-fast stops for a candidate that's over budget, though it's faster" {
  with_tool(() => {
    add_editors(60, 40)
    result = run_down("budget completed p95 16ms", options: "--fail-fast --trials 40")
    expect result.exit_code == 1 and has_run_rounds(15)
    expect report_line(result, "budget") == "budget completed p95 16ms 40.00ms 15 of 15 OVER"
    expect ending(result)
      == "Stopped after 15 of 40 trials.\nThe candidate is over budget.\n  down: completed p95\n"
  })
}

test "--fail-fast stops for a candidate that ignores a key" {
  with_tool(() => {
    add_editor("old", [10, 10, 10])
    add_editor("new", [10, 10])
    result = run_down("", options: "--fail-fast --trials 40")
    expect result.exit_code == 1 and has_run_rounds(11)
    expect report_line(result, "unanswered keys").ends_with(" MORE")
  })
}

test "--fail-fast doesn't stop for a faster candidate, or for more bytes" {
  with_tool(() => {
    add_editor("old", [40; 3])
    Exec.register("new", editor([10; 3], bytes: 14))
    result = run_in_full("", 25)
    expect result.exit_code == 0 and result.stdout.contains(" MORE\n")
  })
}

test "--fail-fast doesn't stop for a slowdown that's allowed" {
  with_tool(() => {
    add_editors(10, 20)
    result = run_in_full("allow 50ms", 25)
    expect result.exit_code == 0 and report_line(result, "completed p50").ends_with(" allowed")
  })
}

test "--fail-fast doesn't stop when it can't tell" {
  with_tool(() => {
    add_editor("old", [40, 40])
    add_editor("new", [10, 10])
    expect run_in_full("", 25).exit_code == 3
  })
}

test "--fail-fast doesn't stop for a bad start that would have failed a short run" {
  (settings, old_cost) = each(("", 10), ("budget completed p50 16ms", 60))
  with_tool(() => {
    add_editors(old_cost, 5)
    add_odd_trials("new", 9, editor([40; 3]))
    result = run_down(settings, options: "--fail-fast --trials 40")
    expect result.exit_code == 0 and has_run_rounds(40)

    add_editor("new", [40; 3])
    expect run_down(settings, options: "--trials 9").exit_code == 1
  })
}

test "--help describes --fail-fast" {
  with_tool(() => {
    expect report_line(run_command("--help"), "  --fail-fast")
      == "--fail-fast stop once it's clear that the candidate is slower or over budget"
  })
}

fn trouble(message: Str) -> CommandResult {
  CommandResult { exit_code: 2, stderr: "keylag: {message}\n" }
}

test "a bad plan or option is refused before any build runs" {
  with_tool(() => {
    expect run_command("gone quick slow") == trouble("gone: no such file or folder")
    expect run_command("bad quick slow")
      == trouble("bad:2: expected a setting, such as `size 80 24` or `every 50ms`, or `ready`")
    expect run_command("plan quick ''") == trouble("the candidate failed: its command is empty")
    expect run_command("plan quick slow -n 0").exit_code == 2
    expect Exec.calls.is_empty()
  })
}

test "a plan that's past a limit is refused before any build runs" {
  with_tool(() => {
    for (size, side) in [("1001 24", 1001), ("80 1001", 1001), ("65535 65535", 65_535)] {
      write_file("plan", "size {size}\n{down}")
      expect run_command("plan quick slow")
        == trouble("plan:1: \"{side}\" isn't a number from 1 to 1000")
    }

    expect Exec.calls.is_empty()
  })
}

test "a mistake in an allowance or a budget is refused at its line, before any build runs" {
  with_tool(() => {
    add_editors(10, 10)
    mistakes = [
      "budget 16ms",
      "budget completed p99 16ms",
      "budget completed p95 501ms",
      "budget completed p95 10%",
      "budget bytes drawn 5ms",
      "allow unanswered keys 1",
      "allow bytes drawn 10%",
      "allow -1ms",
      "allow 2.5%",
    ]
    for line in mistakes { expect is_refused_at(run_down(line), 1) }
    expect is_refused_at(run_down("allow 2ms\nallow 3ms"), 2)
    write_file("plan", down.replace("ready", "ready\nallow 2ms"))
    expect is_refused_at(run_command("plan old new"), 5)
    expect Exec.calls.is_empty()
    expect run_down("budget completed p95 500ms").exit_code == 0
  })
}

fn is_refused_at(result: CommandResult, line: Int) -> Bool {
  result.exit_code == 2 and result.stderr.starts_with("keylag: plan:{line}: ")
}

test "the largest terminal is measured" {
  with_tool(() => {
    write_file("plan", "size 1000 1000\n{down}")
    add_editor("editor", [1, 1, 1])
    expect run_command("plan editor editor -n 1 --csv").stdout.count(",answered,") == 6
  })
}

test "a run is refused if a build's output can't be told from the echo" {
  option = each("", "--csv")
  with_tool(() => {
    // The echo is on from the moment that the candidate starts, whatever the tool does.
    (result, _) = tasks.race(
      () => run_command("plan slow quick {option}"),
      () => {
        while tasks.sleep(1ms) is :woke {
          if Exec.calls.size == 2 { Exec.terminal = exec.TerminalModes {} }
        }
      },
    )

    expect result == trouble(
      "the candidate failed: its terminal may have echoed keys, since the echo came on "
        + "while they were on their way"
    )
  })
}

test "a build that can't be measured is named" {
  with_tool(() => {
    Exec.register("broken", Script { code: 1, steps: [:stdout("no config")] })
    expect run_command("plan quick broken") == trouble(
      "the candidate failed: it ended with exit code 1 before it was ready. Its screen:\nno config"
    )
    expect run_command("plan gone quick")
      == trouble("the baseline failed: it didn't start: no such file or folder")
  })
}
