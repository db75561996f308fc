// Says when the rounds so far make it clear that the candidate has failed.
//
// Asking the report's question after every round would give noise many chances to pass for a
// failure. So round n needs odds of 1 in 100 n², and from the first round that's looked at, all of
// those add up to less than 1 in 1,000. It also has to cost much less than the report.
import ./builds { Both }
import ./coin
import ./lead { Standings, chance_of }
import ./measure { Measure }
import ./plan { Plan }
import ./tolerance { Allowance, Amount, is_within }
import ./trial { Trial }

const first_look = 11

pub type Watch { rows: List<WatchedRow>, rounds: Size = 0 }

// One measure of one action, as in the report.
type WatchedRow {
  action: Size,
  measure: Measure,
  allowance: Allowance,
  budget: Amount?,
  // Over the baseline's trials, with the allowance added to each.
  standings: Standings = Standings.new(),
  trials_over: Size = 0,
}

pub fn Watch.new(plan: Plan) -> Watch {
  var rows = List<WatchedRow>()
  for action in 0..plan.actions.size {
    for measure in Measure.all {
      rows.push(WatchedRow {
        action,
        measure,
        allowance: plan.tolerances.allowance(action, measure) else Allowance {},
        budget: plan.tolerances.budget(action, measure),
      })
    }
  }

  Watch { rows }
}

pub fn Watch.add(edit self, plan: Plan, round: Both<Trial>) {
  // The tool's own work can't fail a candidate, so it can't stop a run either.
  judged = Both { ..round, candidate: round.candidate.without_own_work() }
  keys = judged.map(trial => trial.by_action(plan))
  for edit row in @rows {
    row.add(keys.map(build => row.measure.of(build[row.action])))
  }

  @rounds += 1
}

fn WatchedRow.add(edit self, values: Both<Int?>) {
  if @measure.is_slowdown {
    @standings.add(Both { ..values, baseline: @allowance.added_to(values.baseline) })
  }

  if @budget is some(budget) and not is_within(values.candidate, budget) { @trials_over += 1 }
}

pub fn Watch.is_clear_failure(self) -> Bool {
  odds = 100 * @rounds * @rounds
  @rounds >= first_look and (@is_slower(odds) or @is_over_budget(odds))
}

// As in the report, the rows share one chance of being called slower by mistake.
fn Watch.is_slower(self, odds: Int) -> Bool {
  leads = @rows.filter_map(row => if row.measure.is_slowdown { row.standings.lead } else { none })
  leads.max() is some(most) and chance_of(most, @rounds) * F64(leads.size) * F64(odds) <= 1.0
}

// As in the report, each budget is judged by itself.
fn Watch.is_over_budget(self, odds: Int) -> Bool {
  @rows.map(row => row.trials_over).max() is some(most)
    and 2 * most > @rounds
    and coin.is_rare(most, @rounds, odds)
}
