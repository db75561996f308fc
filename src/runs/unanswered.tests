// Runs in which a build leaves keys unanswered.
import server/scenarios { run_command, write_file }
import ../main { with_tool }
import ./helpers {
  add_editor, add_editors, add_odd_trials, down, editor, ending, has_run_rounds, more, report_line,
  run_down, up,
}

with scenarios

const no_baseline =
  "Can't tell: the baseline answered none of an action's keys. Check the plan or raise the timeout."

const dropped_keys = "Can't tell: most of the candidate's trials left a key unanswered.\n"

test "a baseline that answers none of an action's keys leaves nothing to compare with" {
  with_tool(() => {
    write_file("plan", down)
    add_editor("ignores", [])
    add_editor("crawls", [150, 150, 150])
    result = run_command("plan ignores crawls")
    expect result.exit_code == 3
    expect result.stdout.ends_with("\n{no_baseline}\n  down\n")
    expect run_command("plan ignores crawls --csv").exit_code == 3
    expect run_command("plan crawls ignores").exit_code == 1
  })
}

test "the report names just the actions that the baseline left unanswered" {
  with_tool(() => {
    write_file("plan", down + up)
    add_editor("ignores", [])
    add_editor("only_up", [], [1, 1])
    add_editor("both", [1, 1, 1], [1, 1])
    expect run_command("plan ignores both").stdout.ends_with("\n{no_baseline}\n  down\n  up\n")
    expect run_command("plan only_up both").stdout.ends_with("\n{no_baseline}\n  down\n")
    expect run_command("plan ignores only_up").stdout.ends_with("unanswered. Check the plan.\n")
  })
}

test "a slowdown in another action is still a slowdown" {
  with_tool(() => {
    write_file("plan", down + up)
    add_editor("old", [], [1, 1])
    add_editor("new", [1, 1, 1], [30, 30])
    expect run_command("plan old new").exit_code == 1
  })
}

test "a baseline that answers some of an action's keys is compared" {
  with_tool(() => {
    write_file("plan", down)
    add_editor("old", [30, 30])
    add_editor("new", [1, 1, 1])
    expect run_command("plan old new").exit_code == 0
  })
}

test "a key that's dropped in only some trials can pass, and the report shows it" {
  with_tool(() => {
    add_editors(10, 10)
    add_odd_trials("new", 4, editor([10; 2]))
    result = run_down("budget unanswered keys 0")
    expect result.exit_code == 0
    expect report_line(result, "candidate") == "candidate 30 26 0 4"
    expect report_line(result, "budget") == "budget unanswered keys 0 0 4 of 10 met"
  })
}

test "a candidate that's frozen in most of its trials doesn't pass" {
  (frozen, exit_code) = each((2, 0), (5, 0), (6, 3), (10, 1))
  with_tool(() => {
    add_editor("old", [20; 3])
    add_editor("new", [])
    add_odd_trials("new", 10 - frozen, editor([5; 3]))
    result = run_down("")
    expect Int(result.exit_code) == exit_code
    expect (ending(result) == dropped_keys) == (exit_code == 3)
    expect report_line(result, "The candidate left")
      == if frozen > 5 {
        "The candidate left a key unanswered in {frozen} of 10 trials."
      } else {
        "no line"
      }
  })
}

test "a candidate that drops a key in every trial doesn't pass, though the action varies" {
  (trials, options) = each((10, ""), (10, "--csv"), (14, "--fail-fast"))
  with_tool(() => {
    add_editor("old", [20; 6])
    for _ in 0..trials / 2 {
      add_odd_trials("new", 1, editor([5, 5, none, 5, 5, 5]))
      add_odd_trials("new", 1, editor([5, 5, 5, 5, 5, none]))
    }

    result = run_down("budget unanswered keys 0", more, "--trials {trials} {options}")
    expect result.exit_code == 3 and has_run_rounds(trials)
    if options != "--csv" {
      expect ending(result) == dropped_keys
      expect result.stdout.contains("left a key unanswered in {trials} of {trials} trials.\n")
    }
  })
}

test "dropped keys are counted even if too few trials is the reason that's given" {
  with_tool(() => {
    add_editors(5, 5)
    add_odd_trials("new", 2, editor([5, 5]))
    result = run_down("", options: "-n 3")
    expect result.exit_code == 3
    expect result.stdout.contains("\nThe candidate left a key unanswered in 2 of 3 trials.\n")
    expect ending(result) == "Can't tell: there were too few trials. Raise --trials.\n"
  })
}
