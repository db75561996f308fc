// Runs of plans that have `allow` lines.
import server/scenarios
import ../main { with_tool }
import ./helpers {
  add_editor, add_editors, add_odd_trials, all_delays, editor, ending, report_line, run_down,
}

with scenarios

test "a slowdown beyond its allowance still fails" {
  line = each("", "allow 0ms", "allow 1ms", "allow 10%", "allow 3999us or 39%")
  with_tool(() => {
    add_editors(10, 14)
    result = run_down(line)
    expect result.exit_code == 1
    expect ending(result) == "The candidate is slower.\n  down: {all_delays}\n"
  })
}

test "a slowdown within its allowance passes, and is still reported" {
  amount = each("8ms", "80%", "1ms or 80%", "8ms or 10%", "4ms", "40%", "{Int.max_value()}%")
  with_tool(() => {
    add_editors(10, 14)
    result = run_down("allow {amount}")
    expect result.exit_code == 0 and run_down("allow {amount}", options: "--csv").exit_code == 0
    expect report_line(result, "completed p50")
      == "completed p50 10.00ms 14.00ms +4.00ms +4.00ms to +4.00ms <0.001 allowed"
    expect report_line(result, "allow completed p50") == "allow completed p50 {amount}"
    expect ending(result)
      == "The candidate has slowdowns that are allowed by the plan.\n  down: {all_delays}\n"
    expect run_down("allow {amount}", options: "-n 3").exit_code == 3
  })
}

test "a later first response can be allowed by itself" {
  with_tool(() => {
    Exec.register("old", editor([60; 3], first: "\r"))
    add_editor("new", [30; 3])
    expect run_down("").exit_code == 1
    expect run_down("allow first response p50 50ms").exit_code == 0
    expect run_down("allow 50ms\nallow first response p50 5ms").exit_code == 1
    expect run_down("allow first response p50 5ms", "allow 50ms").exit_code == 0
  })
}

test "an allowance goes by the median trial, unless the slowdown stands out beyond it" {
  (slow, exit_code, verdict) = each((5, 0, "allowed"), (6, 3, "can't tell"), (10, 1, "SLOWER"))
  with_tool(() => {
    add_editors(10, 14)
    add_odd_trials("new", slow, editor([40; 3]))
    result = run_down("allow 15ms")
    expect Int(result.exit_code) == exit_code
    expect report_line(result, "completed p50").ends_with(" {verdict}")
    expect ending(result).ends_with("  down: {all_delays}\n")
  })
}

test "no allowance excuses an unanswered key" {
  with_tool(() => {
    add_editor("old", [10, 10, 10])
    add_editor("new", [10, 10])
    result = run_down("allow 10s")
    expect result.exit_code == 1
    expect report_line(result, "completed max").ends_with(" SLOWER")
    expect report_line(result, "unanswered keys").ends_with(" MORE")
  })
}
