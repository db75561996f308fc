// What a plan says is too slow, and which of its lines applies to a row.
import ./measure { Measure }

// Microseconds for a delay, and otherwise a count.
pub type Amount = Int where it >= 0

// A line is among the settings, or under one of the plan's action names.
pub type Scope = settings | action(Size)

pub data Tolerances { budgets: Map<(Scope, Measure), Amount> = Map() }

// Returns the most that the candidate may take in this row.
pub fn Tolerances.budget(self, action: Size, measure: Measure) -> Amount? {
  @budgets.get((:action(action), measure)) else @budgets.get((:settings, measure))
}
