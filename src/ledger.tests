import ./change { Change }
import ./plan { parse }

// A key that's due at this many milliseconds, and is proved by this text. It ends its action.
fn key(due: Int, text: Str, proves_previous: Bool = false) -> Key {
  change = Change { conditions: [:shows(text, none)] }
  Key { action: 0, strokes: [], due: due * 1ms, change, proves_previous, ends_action: true }
}

// Each happens at a number of milliseconds. A redraw takes a byte for each character on the screen.
type Event = typed(Int) | drawn(Int, Text)

fn showing(text: Str) -> Screen { Screen { rows: [text], cursor: none } }

fn play(keys: [Key], events: [Event]) -> List<KeyResult> {
  var ledger = Ledger.new(keys, 1s, showing(""))
  for event in events {
    match event {
      :typed(at) => ledger.note_typed(at * 1ms)
      :drawn(at, text) => ledger.note_output(at * 1ms, text.size, showing(text))
    }
  }

  ledger.results
}

fn outcomes(keys: [Key], events: [Event]) -> List<Outcome> {
  play(keys, events).map(result => result.outcome)
}

fn in_order(timeline: [(Int, Event)]) -> List<Event> {
  timeline.sorted_by(entry => entry.0).map(entry => entry.1)
}

fn delays(first: Int, completed: Int) -> Delays {
  Delays { first_response: first * 1ms, completed: completed * 1ms }
}

test "the first response, the completed change and the bytes are each recorded" {
  events: List<Event> = [
    :drawn(1, "hello"),
    :typed(10),
    :drawn(12, ".."),
    :drawn(17, "a"),
    :drawn(18, "a.."),
  ]
  expect play([key(10, "a")], events)
    == [KeyResult { outcome: :answered(delays(2, 7)), bytes: 6, lateness: 0s }]
}

test "a key that was typed late is timed from when it was due" {
  expect play([key(10, "a")], [:typed(400), :drawn(401, "a")])
    == [KeyResult { outcome: :answered(delays(391, 391)), bytes: 1, lateness: 390ms }]
}

test "a backlog adds up, and an earlier key's redraw isn't a later key's response" {
  expect outcomes(
    [key(0, "a"), key(10, "b")],
    [:typed(0), :typed(10), :drawn(30, "."), :drawn(40, "a"), :drawn(70, "a."), :drawn(80, "b")],
  ) == [:answered(delays(30, 40)), :answered(delays(60, 70))]
}

test "keys that one redraw finishes are merged into the last of them" {
  results = play([key(0, "a"), key(10, "b")], [:typed(0), :typed(10), :drawn(50, "ab")])
  expect results.map(result => result.outcome)
    == [:merged(delays(50, 50)), :answered(delays(40, 40))]
  expect results.map(result => result.bytes) == [0, 2]
}

test "a change that never showed is merged only if a later change proves it" {
  keys = [key(0, "a"), key(10, "1"), key(20, "2", true), key(30, "3", true)]
  expect outcomes(keys, [:typed(0), :typed(10), :typed(20), :typed(30), :drawn(50, "3")])
    == [:unanswered, :merged(delays(40, 40)), :merged(delays(30, 30)), :answered(delays(20, 20))]
}

test "a key that a later one overtook can still finish, and doesn't take the others' bytes" {
  results = play(
    [key(0, "a"), key(10, "b"), key(20, "c")],
    [:typed(0), :typed(10), :drawn(11, "b"), :typed(20), :drawn(21, ".."), :drawn(22, "c")]
      + [:drawn(90, "ca")],
  )
  expect results.map(result => result.outcome)
    == [:answered(delays(11, 90)), :answered(delays(1, 1)), :answered(delays(1, 2))]
  expect results.map(result => result.bytes) == [2, 1, 3]
}

test "text that was there already proves nothing until it has gone and come back" {
  expect play([key(10, "a")], [:drawn(0, "a"), :typed(10), :drawn(11, "a.")])
    == [KeyResult { bytes: 2, lateness: 0s, was_on_screen: true }]
  expect outcomes([key(10, "a")], [:drawn(0, "a"), :typed(10), :drawn(11, "."), :drawn(15, "a")])
    == [:answered(delays(1, 5))]
}

test "one appearance proves only the oldest key that waits for it" {
  keys = [key(0, "on"), key(10, "off"), key(20, "on")]
  typing: List<Event> = [:typed(0), :typed(10), :typed(20)]
  expect outcomes(keys, typing + [:drawn(50, "on"), :drawn(60, "off"), :drawn(70, "on")])
    == List.filled(3, Outcome.answered(delays(50, 50)))
}

test "a change counts up to the timeout, and no later" {
  expect outcomes([key(5, "a")], [:typed(9), :drawn(1005, "a")]) == [:answered(delays(1000, 1000))]
  expect outcomes([key(5, "a")], [:typed(9), :drawn(1006, "a")]) == [:unanswered]
}

test "a key that was never typed is unanswered, whatever is drawn" {
  expect play([key(0, "a"), key(10, "b")], [:typed(0), :drawn(20, "ab")])[1] == KeyResult {}
}

// The model is an editor that shows how many keys it has handled. Each key takes it some time, and
// it may skip the redraw when the next key is already there.
test "matches a model of a busy editor" (costs: List<(u8, Bool)>) {
  var timeline = List<(Int, Event)>(), expected = List<Outcome>(), free_at = 0
  for index, (cost, skips) in costs {
    timeline.push((index * 100, :typed(index * 100)))
    free_at = max(free_at, index * 100) + cost + 1
    if skips and index + 1 < costs.size and (index + 1) * 100 < free_at { continue }

    timeline.push((free_at, :drawn(free_at, "{index}")))
    for earlier in expected.size..=index {
      wait = free_at - earlier * 100
      expected.push(
        if wait > 1000 {
          :unanswered
        } else if earlier < index {
          :merged(delays(wait, wait))
        } else {
          :answered(delays(wait, wait))
        }
      )
    }
  }

  keys = List.filled_by(costs.size, index => key(index * 100, "{index}", index > 0))
  events = in_order(timeline)
  results = play(keys, events)
  expect results.map(result => result.outcome.delays()?.completed)
    == expected.map(outcome => outcome.delays()?.completed)
  expect results.map(result => result.outcome is :merged(_))
    == expected.map(outcome => outcome is :merged(_))
  expect results.sum(result => result.bytes)
    == events.sum(event => if event is :drawn(_, text) { text.size } else { 0 })
}

// An action that moves a line at a time. For each key, it has the work that the editor does. Two
// actions can describe the same screen in different words, as only one of them may name the row.
data Move { is_down: Bool, names_row: Bool, proves_previous: Bool, flickers: Bool, work: List<u8> }
  where 1 <= work.size <= 4

// Returns the keys of a plan that makes these moves from line 0, and the line after each key.
fn walk(moves: [Move]) -> (List<Key>, List<Int>) {
  var plan = "every 50ms\nready\nshows line\n", lines = List<Int>(), line = 0
  for move in moves {
    step = if move.is_down { 1 } else { -1 }
    plan.add("action move\npress x {move.work.size} times\n")
    if move.proves_previous and not lines.is_empty() { plan.add("proves previous\n") }
    if move.names_row { plan.add("row 1 ") }
    plan.add("shows 'line \{{line + step},{line + 2 * step}..}'\n")
    for _ in move.work {
      line += step
      lines.push(line)
    }
  }

  (parse(plan).keys, lines)
}

// The editor takes up to two seconds over a key, so keys run out of time. It writes something as it
// starts on each, and then shows the line that it has moved to. If it flickers, it first clears the
// screen, and draws the old line again.
test "each key gets its true delays, however the plan wanders" (first: Move, rest: List<Move>) {
  moves = [first] + rest
  (keys, lines) = walk(moves)
  var timeline: List<(Int, Event)> = [(0, :drawn(0, "line 0"))], expected = List<Outcome>()
  var free_at = 0, shown = "line 0"
  for index, (work, flickers) in moves.flat_map(
    move => move.work.map(work => (work, move.flickers))
  ) {
    due = keys[index].due.ms()
    started = max(free_at, due) + 1
    free_at = started + 1 + 8 * Int(work)
    timeline += [(due, :typed(due)), (started, :drawn(started, if flickers { "" } else { shown }))]
    if flickers { timeline.push((free_at, :drawn(free_at, shown))) }
    shown = "line {lines[index]}"
    timeline.push((free_at, :drawn(free_at, shown)))
    expected.push(
      if free_at - due > 1000 {
        :unanswered
      } else {
        :answered(delays(started - due, free_at - due))
      }
    )
  }

  expect outcomes(keys, in_order(timeline)) == expected
}

// This editor skips the redraws for the keys whose work is odd, which may leave keys unanswered.
test "no key finishes before the editor has handled it" (first: Move, rest: List<Move>) {
  moves = [first] + rest
  (keys, lines) = walk(moves)
  var timeline: List<(Int, Event)> = [(0, :drawn(0, "line 0"))], handled = List<Int>()
  for index, work in moves.flat_map(move => move.work) {
    due = keys[index].due.ms()
    at = max(handled.last() else 0, due) + 1 + 2 * Int(work)
    handled.push(at)
    timeline.push((due, :typed(due)))
    if work % 2 == 0 { timeline.push((at, :drawn(at, "line {lines[index]}"))) }
  }

  for index, outcome in outcomes(keys, in_order(timeline)) {
    if outcome.delays() is some(delays) {
      expect keys[index].due + delays.completed >= handled[index] * 1ms
    }
  }
}
