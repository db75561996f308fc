// Words the results for a person.
import printf
import unicode
import ./comparison { Both, Build }
import ./ledger { KeyResult }
import ./plan { Plan }
import ./summary { Percent, Quantity, percentile, tally }
import ./trial { Trial }

table Column | percent: Percent {
  p50        | 50
  p95        | 95
  p99        | 99
  max        | 100
}

pub fn text(plan: Plan, trials: Both<List<Trial>>) -> Text {
  var report = ""
  for action, name in plan.actions {
    keys = Both {
      baseline: summary.of_action(plan, trials.baseline, action).flat_map(keys => keys),
      candidate: summary.of_action(plan, trials.candidate, action).flat_map(keys => keys),
    }

    report.add("== {printf.replace_control_chars(name)} ==\n")
    report.add("{counts(keys)}\n{percentiles(keys, plan.settings.timeout)}\n")
  }

  for build in Build.all {
    for note in notes(plan, trials.of(build)) { report.add("The {build.name} {note}\n") }
  }

  report + lateness(trials)
}

fn counts(keys: Both<List<KeyResult>>) -> Text {
  var rows: List<List<Text>> = [["", "keys", "answered", "merged", "unanswered"]]
  for build in Build.all {
    total = tally(keys.of(build))
    numbers = [keys.of(build).size, total.answered, total.merged, total.unanswered]
    rows.push([Text(build.name)] + numbers.map(number => "{number}"))
  }

  unicode.format_table(rows, [:left, :right, :right, :right, :right])
}

fn percentiles(keys: Both<List<KeyResult>>, timeout: Duration) -> Text {
  var rows: List<List<Text>> = [["all keys", ""] + Column.all.map(column => Text(column.name))]
  for quantity in Quantity.all {
    for build in Build.all {
      var row: List<Text> = [if build is :baseline { quantity.label } else { "" }, build.name]
      for column in Column.all {
        value = quantity.percentile(keys.of(build), column.percent)
        row.push(amount(value, quantity.is_time, timeout))
      }

      rows.push(row)
    }
  }

  unicode.format_table(rows, [:left, :left, :right, :right, :right, :right])
}

// All that's known of an unanswered key's delay is that it's longer than the timeout.
fn amount(value: Int?, is_time: Bool, timeout: Duration) -> Text {
  number = value else return ">{timeout}"
  if is_time { milliseconds(number) } else { "{number}" }
}

fn milliseconds(micros: Int) -> Text { "{(F64(micros) / 1000.0).to_fixed(2)}ms" }

// Returns what a reader should know before trusting one build's numbers.
fn notes(plan: Plan, trials: [Trial]) -> List<Text> {
  var found = List<Text>()
  for index, trial in trials {
    if trial.early_end is some(ending) {
      found.push("ended early in trial {index + 1}, with {ending}.")
    }
  }

  if trials.any(trial => trial.had_echo_on) {
    found.push("had the terminal's echo on, so it was switched off before typing.")
  }

  for action, name in plan.actions {
    keys = summary.of_action(plan, trials, action).flat_map(keys => keys)
    count = keys.count(key => key.was_on_screen and key.outcome is not :answered(_))
    if count > 0 {
      found.push(
        "was already showing the change for {count.with_noun("key", "keys")} of "
          + "\"{printf.replace_control_chars(name)}\". Check the plan."
      )
    }
  }

  found
}

// The tool's own slowness is part of every delay, so say how much there was.
fn lateness(trials: Both<List<Trial>>) -> Text {
  results = (trials.baseline + trials.candidate).flat_map(trial => trial.results)
  var late = List<Int?>()
  for result in results {
    if result.lateness is some(time) { late.push(time.micros()) }
  }

  if late.is_empty() { return "No key was typed.\n" }
  (some(median), some(worst)) =
    (percentile(late, 50), percentile(late, 100)) else panic("every value is known")
  "The delays include the time that keys were typed late: "
    + "p50 {milliseconds(median)}, max {milliseconds(worst)}.\n"
}
