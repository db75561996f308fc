// Runs of plans that have `budget` lines.
import server/scenarios
import ../main { with_tool }
import ./helpers {
  add_editor, add_editors, add_odd_trials, editor, ending, report_line, run_down, trouble,
}

with scenarios

test "a candidate that's no slower than the baseline can still be over budget" {
  with_tool(() => {
    add_editors(40, 40)
    budget = "budget completed p95 16ms"
    result = run_down(budget)
    expect result.exit_code == 1 and run_down(budget, options: "--csv").exit_code == 1
    expect report_line(result, "budget") == "{budget} 40.00ms 10 of 10 OVER"
    expect ending(result) == "The candidate is over budget.\n  down: completed p95\n"
    expect ending(run_down("allow 100ms\n{budget}")) == ending(result)

    relaxed = run_down(budget, "budget completed p95 80ms")
    expect relaxed.exit_code == 0
    expect report_line(relaxed, "budget") == "budget completed p95 80ms 40.00ms 0 of 10 met"
    expect ending(relaxed) == "No slowdown stands out from the noise.\n"
  })
}

test "a budget goes by the median trial, and is only OVER if that can't be chance" {
  (trials, slow, exit_code, verdict) = each(
    (10, 0, 0, "met"),
    (10, 5, 0, "met"),
    (10, 6, 3, "can't tell"),
    (10, 9, 3, "can't tell"),
    (10, 10, 1, "OVER"),
    (6, 6, 3, "can't tell"),
    (7, 7, 1, "OVER"),
    (3, 0, 3, "met"),
  )
  with_tool(() => {
    add_editors(60, 0)
    add_odd_trials("new", slow, editor([40; 3]))
    result = run_down("budget completed p50 16ms", options: "-n {trials}")
    expect Int(result.exit_code) == exit_code
    expect report_line(result, "budget").ends_with(" {slow} of {trials} {verdict}")
    expect ending(result).ends_with("  down: completed p50\n") == (verdict != "met")
  })
}

test "an unanswered key is over any budget for a delay" {
  with_tool(() => {
    add_editor("old", [10, 10])
    add_editor("new", [10, 10])
    expect report_line(run_down("budget completed max 500ms"), "budget")
      == "budget completed max 500ms >500ms 10 of 10 OVER"
    expect run_down("budget unanswered keys 0").exit_code == 1
    expect run_down("budget unanswered keys 1").exit_code == 3
  })
}

test "a budget for bytes covers all the actions of its name" {
  with_tool(() => {
    for name in ["old", "new"] { Exec.register(name, editor([0; 4], bytes: 12)) }
    expect run_down("budget bytes drawn 36").exit_code == 0
    expect run_down("budget bytes drawn 35").exit_code == 1

    again = "action down\npress j\nshows 'line 5'\nbudget bytes drawn"
    expect run_down("", "{again} 48").exit_code == 0
    expect run_down("", "{again} 47").exit_code == 1
    expect run_down("", "budget bytes drawn 48\n{again} 48")
      == trouble("plan:14: there's already a budget for bytes drawn in an action of this name")
  })
}
