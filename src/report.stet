// Words the results for a person.
import printf
import unicode
import ./budget { BudgetVerdict }
import ./builds { Both, Build }
import ./ledger { KeyResult }
import ./plan { Plan }
import ./pty { crash_signals }
import ./resample { Estimate }
import ./rows { Row, RowVerdict }
import ./summary { Percent, Quantity, percentile, tally }
import ./tolerance { Allowance }
import ./trial { Trial }
import ./verdict { Judgment, Reason }

table Column | percent: Percent {
  p50        | 50
  p95        | 95
  p99        | 99
  max        | 100
}

// Returns the line for a run that was stopped early, or none if it wasn't.
pub fn stopped(trials_run: Size, trials_asked: Int) -> Text? {
  if trials_run < trials_asked {
    "Stopped after {trials_run} of {trials_asked} trials."
  } else {
    none
  }
}

pub fn text(plan: Plan, trials: Both<List<Trial>>, judgment: Judgment, stop_line: Text?) -> Text {
  timeout = plan.settings.timeout
  pooled = trials.map(build => pool_keys(plan, build))
  var report = ""
  for action in 0..plan.actions.size {
    keys = pooled.map(build => build[action])
    report.add("== {action_name(plan, action)} ==\n{counts(keys)}\n{percentiles(keys, timeout)}\n")
    own_rows = judgment.rows.filter(row => row.action == action)
    report.add("{differences(own_rows, timeout)}\n")
    report.add(allowances(own_rows))
    report.add(budgets(own_rows, trials.candidate.size, timeout))
  }

  for build in Build.all {
    for note in notes(plan, trials.of(build), pooled.of(build)) {
      report.add("The {build.name} {note}\n")
    }
  }

  for reason in judgment.reasons {
    if reason.note is some(line) { report.add("{line}\n") }
  }

  report.add(lateness(pooled))
  if stop_line is some(line) { report.add("{line}\n") }
  for at, reason in judgment.reasons {
    if at == 0 or not reason.rows.is_empty() { report.add(explanation(plan, reason)) }
  }

  report
}

// Returns the verdict, and a line for each action that it's about.
fn explanation(plan: Plan, reason: Reason) -> Text {
  var lines = "{reason.verdict.text}\n"
  for action in reason.actions { lines.add("  {action_name(plan, action)}\n") }
  for group in reason.rows.chunks_by(row => row.action) {
    labels = group.map(row => row.measure.label)
    lines.add("  {action_name(plan, group[0].action)}: {labels.join(", ")}\n")
  }

  lines
}

fn action_name(plan: Plan, action: Size) -> Text {
  printf.replace_control_chars(plan.actions[action])
}

// Returns each action's keys, from all of these trials.
fn pool_keys(plan: Plan, trials: [Trial]) -> List<List<KeyResult>> {
  var pooled = List.filled(plan.actions.size, List<KeyResult>())
  for trial in trials {
    for action, keys in trial.by_action(plan) { pooled[action].extend(keys) }
  }

  pooled
}

fn counts(keys: Both<List<KeyResult>>) -> Text {
  var rows: List<List<Text>> = [["", "keys", "answered", "merged", "unanswered"]]
  for build in Build.all {
    total = tally(keys.of(build))
    numbers = [keys.of(build).size, total.answered, total.merged, total.unanswered]
    rows.push([Text(build.name)] + numbers.map(number => "{number}"))
  }

  unicode.format_table(rows, [:left, :right, :right, :right, :right])
}

fn percentiles(keys: Both<List<KeyResult>>, timeout: Duration) -> Text {
  var rows: List<List<Text>> = [["all keys", ""] + Column.all.map(column => Text(column.name))]
  for quantity in Quantity.all {
    for build in Build.all {
      var row: List<Text> = [if build is :baseline { quantity.label } else { "" }, build.name]
      for column in Column.all {
        value = quantity.percentile(keys.of(build), column.percent)
        row.push(amount(value, quantity.is_time, timeout))
      }

      rows.push(row)
    }
  }

  unicode.format_table(rows, [:left, :left, :right, :right, :right, :right])
}

fn differences(rows: [Row], timeout: Duration) -> Text {
  var cells: List<List<Text>> = [
    ["median trial", "baseline", "candidate", "change", "95% interval", "p", "verdict"],
  ]
  for row in rows {
    is_time = row.measure.is_time
    cells.push([
      row.measure.label,
      amount(row.medians.baseline, is_time, timeout),
      amount(row.medians.candidate, is_time, timeout),
      row.change.map(change => signed(change.value, is_time)) else "-",
      row.change.map(change => interval(change, is_time)) else "-",
      if row.p_value < 0.001 { "<0.001" } else { row.p_value.to_fixed(3) },
      row_word(row.verdict, is_time),
    ])
  }

  unicode.format_table(cells, [:left, :right, :right, :right, :right, :right, :left])
}

table row_word(verdict: RowVerdict, is_time: Bool) -> Str {
  :slower                        | true                  => "SLOWER"
  :slower or :more_bytes         | _                     => "MORE"
  :allowed                       | _                     => "allowed"
  :lower                         | true                  => "faster"
  :lower                         | false                 => "fewer"
  :noise                         | _                     => "noise"
  :unclear_slowdown or :own_work or :hidden_slowdown | _ => "can't tell"
  :unmeasured or :too_few_trials | _                     => "can't tell"
}

fn allowances(rows: [Row]) -> Text {
  var cells = List<List<Text>>()
  for row in rows {
    allowance = row.allowance else continue
    cells.push(["allow {row.measure.label}", allowance_amount(allowance)])
  }

  if cells.is_empty() { "" } else { unicode.format_table(cells, []) + "\n" }
}

fn allowance_amount(allowance: Allowance) -> Text {
  if allowance.percent == 0 { return "{allowance.micros * 1us}" }
  if allowance.micros == 0 { return "{allowance.percent}%" }
  "{allowance.micros * 1us} or {allowance.percent}%"
}

fn budgets(rows: [Row], trial_count: Size, timeout: Duration) -> Text {
  if rows.all(row => row.budget is none) { return "" }

  var cells: List<List<Text>> = [["", "at most", "candidate", "trials over", "verdict"]]
  for row in rows {
    check = row.budget else continue
    is_time = row.measure.is_time
    cells.push([
      "budget {row.measure.label}",
      if is_time { "{check.budget * 1us}" } else { "{check.budget}" },
      amount(row.medians.candidate, is_time, timeout),
      "{check.trials_over} of {trial_count}",
      budget_word(check.verdict),
    ])
  }

  unicode.format_table(cells, [:left, :right, :right, :right, :left]) + "\n"
}

table budget_word(verdict: BudgetVerdict) -> Str {
  :met                  => "met"
  :over                 => "OVER"
  :unclear or :own_work => "can't tell"
}

fn interval(change: Estimate, is_time: Bool) -> Text {
  "{signed(change.low, is_time)} to {signed(change.high, is_time)}"
}

fn signed(number: Int, is_time: Bool) -> Text {
  size = if is_time { milliseconds(number.abs()) } else { "{number.abs()}" }
  if number < 0 { "-{size}" } else { "+{size}" }
}

// All that's known of an unanswered key's delay is that it's longer than the timeout.
fn amount(value: Int?, is_time: Bool, timeout: Duration) -> Text {
  number = value else return ">{timeout}"
  if is_time { milliseconds(number) } else { "{number}" }
}

fn milliseconds(micros: Int) -> Text { "{(F64(micros) / 1000.0).to_fixed(2)}ms" }

// A redraw usually takes the tool well under a millisecond.
const notable_spell = 10ms

// Returns what a reader should know before trusting one build's numbers.
fn notes(plan: Plan, trials: [Trial], pooled: [List<KeyResult>]) -> List<Text> {
  var found = List<Text>()
  for signal in crash_signals {
    count = trials.count(trial => trial.crash == signal)
    name = "SIG{signal.name.upper_ascii()}"
    if count > 0 {
      found.push("crashed with {name} in {count} of {trials.size} trials.")
    }
  }

  for index, trial in trials {
    if trial.early_end is some(ending) {
      found.push("ended early in trial {index + 1}, with {ending}.")
    }
  }

  if trials.any(trial => trial.had_echo_on) {
    found.push("had the terminal's echo on, so it was switched off before typing.")
  }

  spells = trials.map(trial => trial.own_work.longest_spell)
  if spells.max() is some(lag) and lag > notable_spell {
    found.push(
      "kept the tool from reading for up to {milliseconds(lag.micros())}, which adds to delays."
    )
  }

  for action, keys in pooled {
    count = keys.count(key => key.was_on_screen and key.outcome is not :answered(_))
    if count > 0 {
      found.push(
        "was already showing the change for {count.with_noun("key", "keys")} of "
          + "\"{action_name(plan, action)}\". Check the plan."
      )
    }
  }

  found
}

// The tool's own slowness is part of every delay, so say how much there was.
fn lateness(pooled: Both<List<List<KeyResult>>>) -> Text {
  var late = List<Int?>()
  for build in Build.all {
    for keys in pooled.of(build) {
      for key in keys {
        if key.lateness is some(time) { late.push(time.micros()) }
      }
    }
  }

  if late.is_empty() { return "No key was typed.\n" }
  (some(median), some(worst)) =
    (percentile(late, 50), percentile(late, 100)) else panic("every value is known")
  "The delays include the time that keys were typed late: "
    + "p50 {milliseconds(median)}, max {milliseconds(worst)}.\n"
}
