// The rows of the report's "median trial" table.
import ./ledger { KeyResult }
import ./summary { Quantity, percentile, tally }

// One number for an action in one trial. More bytes are reported, but aren't a slowdown.
pub table Measure | label: Str           | is_time: Bool | is_slowdown: Bool {
  first_p50       | "first response p50" | true          | true
  completed_p50   | "completed p50"      | true          | true
  completed_p95   | "completed p95"      | true          | true
  completed_max   | "completed max"      | true          | true
  unanswered      | "unanswered keys"    | false         | true
  bytes           | "bytes drawn"        | false         | false
}

// Returns none for a delay that falls on an unanswered key.
pub fn Measure.of(self, keys: [KeyResult]) -> Int? {
  spec firsts = keys.map(key => key.outcome.delays()?.first_response.micros())
  spec completions = keys.map(key => key.outcome.delays()?.completed.micros())
  claim if self is :first_p50 { result == percentile(firsts, 50) }
  claim if self is :completed_p50 { result == percentile(completions, 50) }
  claim if self is :completed_p95 { result == percentile(completions, 95) }
  claim if self is :completed_max { result == percentile(completions, 100) }
  claim if self is :unanswered {
    result is some(count) and count == keys.count(key => key.outcome is :unanswered)
  }

  claim if self is :bytes {
    result is some(total) and total == keys.sum(key => key.bytes)
  }

  match self {
    :first_p50 => Quantity.first_response.percentile(keys, 50)
    :completed_p50 => Quantity.completed.percentile(keys, 50)
    :completed_p95 => Quantity.completed.percentile(keys, 95)
    :completed_max => Quantity.completed.percentile(keys, 100)
    :unanswered => tally(keys).unanswered
    :bytes => keys.sum(key => key.bytes)
  }
}
