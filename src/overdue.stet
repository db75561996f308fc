// Watches for the changes of keys that have run out of time. A build can leave any number of those,
// and trying them all at each redraw would make the next keys late. So each is filed under a clue,
// and is only tried on a screen that has its clue.
//
// A change that needs no text, such as one that only hides some, has no clue. But it can only
// appear when one of its conditions has just been met, so its key is filed under each of those.
import ./change { Change, Condition }
import ./plan { Key }
import ./screen { Screen }

// Four bytes of text that have to be on a screen.
type Clue = u32

// A reason to try some keys.
type Trigger = clue(Clue) | met(Condition)

pub type Overdue {
  by_trigger: Map<Trigger, List<Size>> = Map(),
  // The triggers' conditions. Text can only go if it was there, so one that hides text is filed
  // under a clue to the screen before. The others are always tried.
  conditions: Map<Clue?, List<Condition>> = Map(),
  pub readonly passed: Size = 0,  // The keys before this one aren't watched any more.
  pub readonly end: Size = 0,     // No key from this one on has been added.
}
  claim every _, filed in @by_trigger {
    every index in filed { index < @end }
  }

pub fn Overdue.new() -> Overdue { Overdue {} }

// Keys have to be added in order.
pub fn Overdue.add(edit self, index: Size, change: Change) {
  require index >= @end
  claim @end == index + 1

  @end = index + 1
  for trigger in @choose_triggers(change) { @by_trigger.get_or_insert(trigger, []).push(index) }
}

fn Overdue.choose_triggers(edit self, change: Change) -> List<Trigger> {
  // An action's keys share most of their text, so the least used clue tells them apart best.
  clues = change.needed_texts().flat_map(text => clues_in(text))
  if clues.min_by(each => @by_trigger.get(Trigger.clue(each))?.size else 0) is some(clue) {
    return [:clue(clue)]
  }

  for condition in change.conditions {
    if @by_trigger.has(Trigger.met(condition)) { continue }

    hidden = if condition is :hides(text, _) { clues_in(text) } else { [] }
    clue = hidden.min_by(each => @conditions.get(each)?.size else 0)
    @conditions.get_or_insert(clue, []).push(condition)
  }

  change.conditions.map(condition => Trigger.met(condition))
}

// Stops watching the keys before this one.
pub fn Overdue.forget_before(edit self, index: Size) {
  @passed = index
  if @passed >= @end {
    @by_trigger.clear()
    @conditions.clear()
  }
}

// Returns the keys whose changes have just appeared, in order.
pub fn Overdue.find_appeared(edit self, keys: [Key], before: Screen, after: Screen) -> List<Size> {
  claim every index in result {
    index < keys.size and keys[index].change.has_appeared(before, after)
  }

  claim result.is_sorted() and every index in result { @passed <= index < @end }

  if @by_trigger.is_empty() { return [] }

  var candidates = List<Size>()
  for trigger in @find_triggers(before, after) {
    invariant every index in candidates { @passed <= index < @end }

    edit filed = @by_trigger.get(trigger) else panic("each trigger was made for a key")
    filed.retain(index => index >= @passed)
    candidates.extend(filed)
  }

  candidates.sort()
  candidates.dedup()
  prove candidates.is_sorted()
  prove every index in candidates { @passed <= index < @end }
  candidates.filter(index => keys[index].change.has_appeared(before, after))
}

fn Overdue.find_triggers(self, before: Screen, after: Screen) -> Set<Trigger> {
  var triggers = Set<Trigger>()
  for clue in clues_in(after.rows.join("")) {
    if @by_trigger.has(Trigger.clue(clue)) { triggers.add(:clue(clue)) }
  }

  if @conditions.is_empty() { return triggers }

  var earlier_clues = Set<Clue?>.of([none])
  for clue in clues_in(before.rows.join("")) {
    if @conditions.has(clue) { earlier_clues.add(clue) }
  }

  for clue in earlier_clues {
    for condition in @conditions.get(clue) else continue {
      if condition.holds(after) and not condition.holds(before) { triggers.add(:met(condition)) }
    }
  }

  triggers
}

fn clues_in(text: [u8]) -> List<u32> {
  var clues = List<u32>()
  for at in 0..text.size {
    // Most of a screen is blank, and once is enough for a run of the same clue.
    if text.le32(at) is some(clue) and clues.last() != clue { clues.push(clue) }
  }

  clues
}
