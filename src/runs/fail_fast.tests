// When --fail-fast stops a run, and when it doesn't.
import server/scenarios { CommandResult }
import ../main { with_tool }
import ./helpers {
  add_editor, add_editors, add_odd_trials, all_delays, editor, ending, has_run_rounds, report_line,
  run_down,
}

with scenarios

// Expects that a run of old and new goes through all its trials, and that the option changes
// nothing.
fn run_in_full(settings: Str, trials: Size) -> CommandResult {
  result = run_down(settings, options: "--fail-fast --trials {trials}")
  expect has_run_rounds(trials) and not result.stdout.contains("Stopped") and result.stderr == ""
  expect result == run_down(settings, options: "--trials {trials}") and has_run_rounds(2 * trials)
  expect run_down(settings, options: "--fail-fast --trials {trials} --csv").stderr == ""
  result
}

test "--fail-fast stops for a slower candidate, however many trials were asked for" {
  trials = each(12, 40, 1000, Int.max_value())
  with_tool(() => {
    add_editors(10, 40)
    result = run_down("", options: "--fail-fast --trials {trials}")
    expect result.exit_code == 1 and result.stderr == "" and has_run_rounds(11)
    expect report_line(result, "baseline") == "baseline 33 33 0 0"
    expect report_line(result, "candidate") == "candidate 33 33 0 0"
    expect report_line(result, "completed p50").ends_with(" SLOWER")

    stopped = "Stopped after 11 of {trials} trials.\n"
    expect ending(result) == "{stopped}The candidate is slower.\n  down: {all_delays}\n"
    expect result.stdout.replace(stopped, "") == run_down("", options: "--trials 11").stdout
  })
}

test "a stopped run's CSV lists the trials that ran, and standard error says that it stopped" {
  with_tool(() => {
    add_editors(10, 40)
    result = run_down("", options: "--fail-fast --trials 40 --csv")
    expect result.exit_code == 1 and has_run_rounds(11)
    expect result.stderr == "Stopped after 11 of 40 trials.\n"
    expect result.stdout.lines().size == 1 + 6 * 11
    expect result.stdout == run_down("", options: "--trials 11 --csv").stdout
  })
}

test "--fail-fast stops for a candidate that's over budget, though it's faster" {
  with_tool(() => {
    add_editors(60, 40)
    result = run_down("budget completed p95 16ms", options: "--fail-fast --trials 40")
    expect result.exit_code == 1 and has_run_rounds(15)
    expect report_line(result, "budget") == "budget completed p95 16ms 40.00ms 15 of 15 OVER"
    expect ending(result)
      == "Stopped after 15 of 40 trials.\nThe candidate is over budget.\n  down: completed p95\n"
  })
}

test "--fail-fast stops for a candidate that ignores a key" {
  with_tool(() => {
    add_editor("old", [10, 10, 10])
    add_editor("new", [10, 10])
    result = run_down("", options: "--fail-fast --trials 40")
    expect result.exit_code == 1 and has_run_rounds(11)
    expect report_line(result, "unanswered keys").ends_with(" MORE")
  })
}

test "a slower candidate gets all its trials without --fail-fast" {
  with_tool(() => {
    add_editors(10, 40)
    result = run_down("", options: "--trials 25")
    expect result.exit_code == 1 and has_run_rounds(25) and not result.stdout.contains("Stopped")
  })
}

test "a run isn't called stopped if it has too few trials, or is only clear at the last" {
  (trials, exit_code) = each((3, 3), (10, 1), (11, 1))
  with_tool(() => {
    add_editors(10, 40)
    expect Int(run_in_full("", trials).exit_code) == exit_code
  })
}

test "--fail-fast doesn't stop for a faster candidate, or for more bytes" {
  with_tool(() => {
    add_editor("old", [40; 3])
    Exec.register("new", editor([10; 3], bytes: 14))
    result = run_in_full("", 25)
    expect result.exit_code == 0 and result.stdout.contains(" MORE\n")
  })
}

test "--fail-fast doesn't stop for a slowdown that's allowed" {
  with_tool(() => {
    add_editors(10, 20)
    result = run_in_full("allow 50ms", 25)
    expect result.exit_code == 0 and report_line(result, "completed p50").ends_with(" allowed")
  })
}

test "--fail-fast doesn't stop when it can't tell" {
  with_tool(() => {
    add_editor("old", [40, 40])
    add_editor("new", [10, 10])
    expect run_in_full("", 25).exit_code == 3
  })
}

test "--fail-fast doesn't stop for a bad start that would have failed a short run" {
  (settings, old_cost) = each(("", 10), ("budget completed p50 16ms", 60))
  with_tool(() => {
    add_editors(old_cost, 5)
    add_odd_trials("new", 9, editor([40; 3]))
    result = run_down(settings, options: "--fail-fast --trials 40")
    expect result.exit_code == 0 and has_run_rounds(40)

    add_editor("new", [40; 3])
    expect run_down(settings, options: "--trials 9").exit_code == 1
  })
}
