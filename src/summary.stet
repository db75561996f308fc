// Sums up the keys of one action.
import ./ledger { KeyResult }
import ./plan { Plan }
import ./trial { Trial }

pub type Percent = Int where 1 <= it <= 100

// Returns the least value that at least `percent` of the values are no greater than. A value of
// none stands for an unanswered key, which ranks above every number.
pub fn percentile(values: [Int?], percent: Percent) -> Int? {
  require not values.is_empty()

  rank = (values.size * percent).ceil_div(100)
  known = values.filter_map(value => value).sorted()
  known.get(rank - 1)
}

pub data Tally { answered: Int, merged: Int, unanswered: Int }

pub fn tally(results: [KeyResult]) -> Tally {
  Tally {
    answered: results.count(result => result.outcome is :answered(_)),
    merged: results.count(result => result.outcome is :merged(_)),
    unanswered: results.count(result => result.outcome is :unanswered),
  }
}

// What's measured for each key.
pub table Quantity | label: Str       | is_time: Bool {
  first_response   | "first response" | true
  completed        | "completed"      | true
  bytes            | "bytes drawn"    | false
}

// Returns a number of microseconds or bytes, or none for the delay of an unanswered key.
pub fn Quantity.of(self, key: KeyResult) -> Int? {
  match self {
    :first_response => (try key.outcome.delays()).first_response.micros()
    :completed => (try key.outcome.delays()).completed.micros()
    :bytes => key.bytes
  }
}

pub fn Quantity.percentile(self, keys: [KeyResult], percent: Percent) -> Int? {
  percentile(keys.map(key => @of(key)), percent)
}

// Returns the results of one action's keys, in a list for each trial.
pub fn of_action(plan: Plan, trials: [Trial], action: Size) -> List<List<KeyResult>> {
  var indexes = List<Size>()
  for index, key in plan.keys {
    if key.action == action { indexes.push(index) }
  }

  trials.map(trial => indexes.map(index => trial.results[index]))
}
