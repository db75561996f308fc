// Runs in which a build dies or quits.
import exec { Script }
import unix { SignalKind }
import server/scenarios
import ../main { with_tool }
import ./helpers {
  add_editors, add_odd_trials, all_delays, editor, ending, has_run_rounds, report_line, run_down,
  with_deaths,
}

with scenarios

test "a run in which either build crashed once doesn't pass" {
  (start, build) = each((5, "baseline"), (6, "candidate"))
  (signal, name) = each((SignalKind.segv, "SIGSEGV"), (SignalKind.abrt, "SIGABRT"))
  with_tool(() => {
    add_editors(20, 5)
    result = with_deaths([(start, signal)], () => run_down(""))
    expect result.exit_code == 3
    expect report_line(result, "The {build}")
      == "The {build} crashed with {name} in 1 of 10 trials."
    expect ending(result) == "Can't tell: a build crashed.\n"
  })
}

test "a crash gives the same exit with --csv, and doesn't stop --fail-fast" {
  with_tool(() => {
    add_editors(20, 5)
    result = with_deaths([(6, :segv)], () => run_down("", options: "--csv --fail-fast -n 13"))
    expect result.exit_code == 3 and has_run_rounds(13)
    expect result.stdout.count(",answered,") == 6 * 13
  })
}

test "a slower candidate's crashes are reported too, with a line for each signal" {
  with_tool(() => {
    add_editors(5, 20)
    result = with_deaths([(2, :segv), (4, :bus), (8, :segv)], () => run_down(""))
    expect result.exit_code == 1
    expect result.stdout.contains("""
      The candidate crashed with SIGSEGV in 2 of 10 trials.
      The candidate crashed with SIGBUS in 1 of 10 trials.
      """)
  })
}

test "each build's crashes and early ends are reported, in that order" {
  with_tool(() => {
    add_editors(5, 5)
    add_odd_trials("new", 1, editor([5; 3]))
    add_odd_trials("new", 1, editor([]))
    result = with_deaths([(1, :abrt)], () => {
      with_deaths([(4, :segv)], () => run_down("", options: "-n 3"), after: 50ms)
    })

    expect result.exit_code == 3
    expect result.stdout.ends_with("""

      The baseline crashed with SIGABRT in 1 of 3 trials.
      The candidate crashed with SIGSEGV in 1 of 3 trials.
      The candidate ended early in trial 2, with signal 11.
      The delays include the time that keys were typed late: p50 0.00ms, max 0.00ms.
      Can't tell: a build crashed.

      """)
  })
}

test "a crash decides the run, and the allowed slowdowns are still named" {
  with_tool(() => {
    add_editors(5, 25)
    result = with_deaths([(6, :segv)], () => run_down("allow 50ms"))
    expect result.exit_code == 3
    expect ending(result) == """
      Can't tell: a build crashed.
      The candidate has slowdowns that are allowed by the plan.
        down: {all_delays}

      """
  })
}

// Like a build that's dumping core, a simulated one can't be paused.
test "a build that takes long to die of its crash isn't killed first" {
  with_tool(() => {
    add_editors(20, 5)
    result = with_deaths([(2, :segv)], () => run_down("", options: "-n 1"), after: 50s)
    expect report_line(result, "The candidate")
      == "The candidate crashed with SIGSEGV in 1 of 1 trials."
  })
}

test "a plan's last key may quit the program" {
  code = each(0, 1, 139)
  with_tool(() => {
    add_editors(20, 5)
    deaths = List.filled_by(10, round => (2 * round + 2, SignalKind.int))
    interrupted = with_deaths(deaths, () => run_down(""))
    expect interrupted.exit_code == 0 and not interrupted.stdout.contains("crash")

    var quitting = Script { ..editor([5; 3]), code }
    _ = quitting.steps.pop()
    Exec.register("new", quitting)
    expect run_down("") == interrupted
  })
}
