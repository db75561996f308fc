// Sums up the keys of one action.
import ./ledger { KeyResult }

pub type Percent = Int where 1 <= it <= 100

// Returns the least value that at least `percent` of the values are no greater than. A value of
// none stands for an unanswered key, which ranks above every number.
pub fn percentile(values: [Int?], percent: Percent) -> Int? {
  require not values.is_empty()
  claim if result is some(found) {
    100 * values.count(value => value is some(n) and n <= found) >= percent * values.size
      and 100 * values.count(value => value is some(n) and n < found) < percent * values.size
  }

  // Unanswered keys can't be left out to make a build look faster.
  claim (result is none) == (100 * values.count(value => value is not none) < percent * values.size)

  rank = (values.size * percent).ceil_div(100)
  known = values.filter_map(value => value).sorted()
  proof known_counts(values, known.get(rank - 1) else 0)
  proof sorted_counts(known, rank - 1)
  known.get(rank - 1)
}

proof fn known_counts(values: [Int?], limit: Int) {
  claim values.filter_map(value => value).count(n => n <= limit)
    == values.count(value => value is some(n) and n <= limit)
  claim values.filter_map(value => value).count(n => n < limit)
    == values.count(value => value is some(n) and n < limit)
}

proof fn sorted_counts(known: [Int], at: Int) {
  require every i in 0..known.size {
    every j in i..known.size { known[i] <= known[j] }
  }

  claim if 0 <= at < known.size {
    known.count(n => n <= known[at]) > at and known.count(n => n < known[at]) <= at
  }
}

pub data Tally { answered: Int, merged: Int, unanswered: Int }

pub fn tally(results: [KeyResult]) -> Tally {
  claim result.answered + result.merged + result.unanswered == results.size
  claim result.merged == results.count(key => key.outcome is :merged(_))
  claim result.unanswered == results.count(key => key.outcome.delays() is none)

  Tally {
    answered: results.count(result => result.outcome is :answered(_)),
    merged: results.count(result => result.outcome is :merged(_)),
    unanswered: results.count(result => result.outcome is :unanswered),
  }
}

// What's measured for each key.
pub table Quantity | label: Str       | is_time: Bool {
  first_response   | "first response" | true
  completed        | "completed"      | true
  bytes            | "bytes drawn"    | false
}

// Returns a number of microseconds or bytes, or none for the delay of an unanswered key.
pub fn Quantity.of(self, key: KeyResult) -> Int? {
  match self {
    :first_response => (try key.outcome.delays()).first_response.micros()
    :completed => (try key.outcome.delays()).completed.micros()
    :bytes => key.bytes
  }
}

pub fn Quantity.percentile(self, keys: [KeyResult], percent: Percent) -> Int? {
  percentile(keys.map(key => @of(key)), percent)
}
