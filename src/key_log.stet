// Lists every key of every trial as CSV, for those who want to do their own sums.
import csv
import ./builds { Both, Build }
import ./ledger { Outcome }
import ./plan { Plan }
import ./trial { Trial }

const header = "build,trial,key,action,due_us,typed_late_us,outcome,first_us,completed_us,bytes\n"

pub fn text(plan: Plan, trials: Both<List<Trial>>) -> Text {
  var writer = csv.Writer.for_programs(',', line_ending: :lf)
  for round in 0..trials.baseline.size {
    for build in Build.all {
      for index, result in trials.of(build)[round].results {
        key = plan.keys[index]
        delays = result.outcome.delays()
        writer.write_row([
          build.name,
          "{round + 1}",
          "{index + 1}",
          plan.actions[key.action],
          micros(key.due),
          micros(result.lateness),
          word(result.outcome),
          micros(delays?.first_response),
          micros(delays?.completed),
          "{result.bytes}",
        ])
      }
    }
  }

  header + writer.take_text()
}

fn micros(time: Duration?) -> Text {
  if time is some(known) { "{known.micros()}" } else { "" }
}

table word(outcome: Outcome) -> Str {
  :answered(_) => "answered"
  :merged(_)   => "merged"
  :unanswered  => "unanswered"
}
