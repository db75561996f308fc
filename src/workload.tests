import ./samples { answered, plan_with }

// Returns a spell between these milliseconds, on a little output that the tool had to wait for.
fn spell(start: Int, end: Int) -> Spell {
  Spell { start: start * 1ms, end: end * 1ms, output_size: 6, was_waiting: false, had_query: false }
}

fn waiting(start: Int, end: Int) -> Spell { Spell { ..spell(start, end), was_waiting: true } }

fn workload_of(spells: [Spell]) -> Workload {
  var workload = Workload.new()
  for each in spells { workload.add(each) }
  workload
}

fn share(spells: [Spell], due: Int, read_at: Int) -> Int {
  workload_of(spells).share_of(due * 1ms, read_at * 1ms).ms()
}

test "a change that's drawn in one write has none of the tool's work in its delay" {
  expect share([], 100, 105) == 0
  expect share([spell(5, 9), spell(105, 109)], 100, 105) == 0
}

test "the work on an earlier write, or on output from before the key, is in the delay" {
  expect share([spell(101, 105), waiting(105, 109)], 100, 105) == 4
  expect share([spell(98, 102), spell(103, 107)], 100, 103) == 2
}

test "work that a build draws straight through is only in the delay at its ends" {
  steady = List.filled_by(10, at => waiting(10 * at, 10 * at + 10))
  expect share(steady, 5, 90) == 15
  expect share(steady.map(each => Spell { ..each, output_size: 4095 }), 5, 90) == 85
  expect share(steady.map(each => Spell { ..each, had_query: true }), 5, 90) == 85
  expect share(steady.map(each => Spell { ..each, was_waiting: false }), 5, 90) == 85
}

test "a read that found nothing is in no delay, but may be the longest spell" {
  spells = [spell(10, 12), Spell { ..spell(20, 50), output_size: 0 }, spell(60, 61)]
  expect share(spells, 0, 60) == 2
  expect workload_of(spells).sum_up([], []).longest_spell == 30ms
}

test "each finished key has its own share taken off each of its delays" {
  // They're due at 100, 200, 300 and 400 ms.
  keys = plan_with("pause 100ms", ["", "", "", ""]).keys
  merged = KeyResult { outcome: :merged(Delays { first_response: 9ms, completed: 9ms }) }
  results = [answered(20ms, 5ms), KeyResult {}, merged, answered(7ms)]
  spells = [spell(99, 101), spell(105, 109), spell(201, 205), spell(302, 304), spell(407, 409)]
  expect workload_of(spells).sum_up(keys, results).taken_off(results) == [
    answered(15ms, 4ms),
    KeyResult {},
    KeyResult { outcome: :merged(Delays { first_response: 7ms, completed: 7ms }) },
    answered(7ms),
  ]
}

data Step { gap: u8, length: u8, is_large: Bool, was_waiting: Bool, had_query: Bool }

test "a share agrees with a count of each millisecond" (steps: List<Step>, from: u8, delay: u8) {
  var spells = List<Spell>(), now = 0
  for step in steps {
    start = now + step.gap % 8
    now = start + 1 + step.length % 16
    spells.push(Spell {
      ..spell(start, now),
      output_size: if step.is_large { 4001 } else { 4000 },
      was_waiting: step.was_waiting,
      had_query: step.had_query,
    })
  }

  (due, read_at) = (Int(from % 64), Int(from % 64) + 1 + delay)
  var counts = List<(Size, Int)>()
  for at, each in spells {
    ticks = List.filled_by(read_at - due, tick => (due + tick) * 1ms)
    count = ticks.count(tick => each.start <= tick < each.end)
    if count > 0 { counts.push((at, count)) }
  }

  var expected = 0
  for place, (at, count) in counts {
    is_harmless = 0 < place < counts.size - 1
      and steps[at + 1].was_waiting
      and not (steps[at + 1].is_large or steps[at].had_query or steps[at + 1].had_query)
    if not is_harmless { expected += count }
  }

  expect share(spells, due, read_at) == expected
}
