// Watches for the changes of keys that have run out of time. A build can leave any number of those,
// and trying them all at each redraw would make the next keys late. So each is filed under a clue,
// and is only tried on a screen that has its clue.
import ./change { Change }
import ./plan { Key }
import ./screen { Screen }

// Four bytes of text that a change needs on the screen, or none for a change that's always tried.
type Clue = u32?

pub type Overdue {
  by_clue: Map<Clue, List<Size>> = Map(),
  pub readonly passed: Size = 0,  // The keys before this one aren't watched any more.
  pub readonly end: Size = 0,     // No key from this one on has been added.
}
  claim every _, filed in @by_clue {
    every index in filed { index < @end }
  }

pub fn Overdue.new() -> Overdue { Overdue {} }

// Keys have to be added in order.
pub fn Overdue.add(edit self, index: Size, change: Change) {
  require index >= @end
  claim @end == index + 1

  // An action's keys share most of their text, so the least used clue tells them apart best.
  clues = change.needed_texts().flat_map(text => clues_in(text))
  clue = clues.min_by(each => @by_clue.get(each)?.size else 0)
  @by_clue.get_or_insert(clue, []).push(index)
  @end = index + 1
}

// Stops watching the keys before this one.
pub fn Overdue.forget_before(edit self, index: Size) {
  @passed = index
  if @passed >= @end { @by_clue.clear() }
}

// Returns the keys whose changes have just appeared, in order.
pub fn Overdue.find_appeared(edit self, keys: [Key], before: Screen, after: Screen) -> List<Size> {
  claim every index in result {
    index < keys.size and keys[index].change.has_appeared(before, after)
  }

  claim result.is_sorted() and every index in result { @passed <= index < @end }

  if @by_clue.is_empty() { return [] }

  var found = Set<Clue>.of([none])
  for clue in clues_in(after.rows.join("")) {
    if @by_clue.has(clue) { found.add(clue) }
  }

  var candidates = List<Size>()
  for clue in found {
    edit filed = @by_clue.get(clue) else continue
    filed.retain(index => index >= @passed)
    candidates.extend(filed)
  }

  candidates.sorted().filter(index => keys[index].change.has_appeared(before, after))
}

fn clues_in(text: [u8]) -> List<u32> {
  var clues = List<u32>()
  for at in 0..text.size {
    // Most of a screen is blank, and once is enough for a run of the same clue.
    if text.le32(at) is some(clue) and clues.last() != clue { clues.push(clue) }
  }

  clues
}
