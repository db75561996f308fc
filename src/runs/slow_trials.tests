// Runs in which a few trials are much slower than the rest.
import server/scenarios
import ../main { with_tool }
import ./helpers {
  add_editor, add_odd_trials, all_delays, editor, ending, more, report_line, run_down,
}

with scenarios

// Makes a build take 60 ms over each key in its next two trials, and 5 ms after that.
fn add_cold_editor(name: Str) {
  add_editor(name, [5; 3])
  add_odd_trials(name, 2, editor([60; 3]))
}

test "two slow trials of the baseline don't hide a slowdown that's in every trial" {
  (cost, settings) = each((40, ""), (15, ""), (40, "allow 34ms"))
  with_tool(() => {
    add_cold_editor("old")
    add_editor("new", [cost; 3])
    result = run_down(settings)
    expect result.exit_code == 3
    expect report_line(result, "completed p50").ends_with(" can't tell")
    expect ending(result)
      == "Can't tell whether the baseline's slowest trials hide a slowdown.\n"
        + "  down: {all_delays}\n"

    add_cold_editor("old")
    expect run_down(settings, options: "--csv").exit_code == 3
  })
}

test "a slowdown in one action comes before one that slow trials may hide in another" {
  with_tool(() => {
    add_editor("old", [5; 6])
    add_odd_trials("old", 2, editor([45, 45, 45, 5, 5, 5]))
    add_editor("new", [25; 6])
    result = run_down("", more)
    expect result.exit_code == 1
    expect ending(result) == """
      The candidate is slower.
        more: {all_delays}
      Can't tell whether the baseline's slowest trials hide a slowdown.
        down: {all_delays}

      """
  })
}

test "slow trials of the baseline don't fail a candidate that's within its allowance" {
  allowance = each("50ms", "35ms", "700%")
  with_tool(() => {
    add_cold_editor("old")
    add_editor("new", [40; 3])
    expect run_down("allow {allowance}").exit_code == 0
  })
}

test "two slow trials of the candidate aren't a slowdown" {
  with_tool(() => {
    add_editor("old", [40; 3])
    add_cold_editor("new")
    expect run_down("").exit_code == 0
  })
}
