import ./screen { Emulator, drawn }

const sample = """
  # Settings come first.
  size 100 30
  every 50ms
  pause 1s
  timeout 5s

  ready
    shows "notes.txt"

  action type a word
    type "a é"
    cursor after "\{typed}"

  action scroll  # by pages
    press ctrl+f 2 times
    every 10ms
    pause 100ms
    row 1 shows "line \{29,57..}"
    cursor at 1 1

  action type a word
    press g g
    proves previous
    hides x
  """

test "keys are due at fixed times, with a pause around each action" {
  plan = parse(sample)
  expect plan.keys.map(key => key.due.ms()) == [1000, 1050, 1100, 2100, 2110, 2210]
  expect plan.length == 3210ms
  expect plan.settings == Settings { columns: 100, rows: 30, every: 50ms, pause: 1s, timeout: 5s }
}

test "each key gets its own change" {
  plan = parse(sample)
  expect plan.ready.conditions == [:shows("notes.txt", none)]
  expect plan.keys[1].change.conditions == [:cursor_after("a ", false)]
  expect plan.keys[4].change.conditions
    == [:shows("line 57", 1), :cursor_at(Position { row: 1, column: 1 })]
  expect plan.keys.map(key => key.proves_previous) == [false, true, true, false, true, true]
  expect plan.keys.map(key => key.ends_action) == [false, false, true, false, true, true]
}

test "a row can hide text, and a build can be given longer to start" {
  plan = parse("startup 1m\nready\nrow 2 hides loading\naction a\npress a\nshows a")
  expect plan.ready.conditions == [:hides("loading", 2)]
  expect plan.settings == Settings { startup: 1m }
}

test "a chord is one key, and actions that share a name are one action" {
  plan = parse(sample)
  expect plan.keys.map(key => key.strokes.map(stroke => "{stroke}").join(" "))
    == ["a", "space", "é", "ctrl+f", "ctrl+f", "g g"]
  expect plan.actions == ["type a word", "scroll"]
  expect plan.keys.map(key => key.action) == [0, 0, 0, 1, 1, 0]
}

// Returns the mistake in a plan, whose lines are separated by semicolons here.
fn mistake(lines: Str) -> Text {
  _ = parse(lines.replace(";", "\n")) catch e { return "{e.line else 0}: {e.message}" }
  "none"
}

fn action_mistake(body: Str) -> Text { mistake("ready;shows x;action a;{body}") }

test "a mistake in the settings or the outline is refused" {
  expect mistake("") == "0: a plan needs `ready`, and then at least one action"
  expect mistake("action a;action b").starts_with("0: a plan needs")
  expect mistake("size 80 0") == `1: "0" isn't a number from 1 to 1000`
  expect mistake(";every 0ms").starts_with(`2: "0ms" isn't a length of time`)
  expect mistake("speed 3").starts_with("1: expected a setting")
  expect mistake("ready;shows 'x") == "2: a quote or an escape isn't finished"
  expect action_mistake("press a;shows a;ready") == "6: `ready` can only come once"
}

test "an action needs keys that a terminal can send" {
  expect action_mistake("shows a") == "3: this action has no `press` or `type`"
  expect action_mistake("press a;type b") == "5: an action has only one `press` or `type`"
  expect action_mistake("press").starts_with("4: expected `press KEY`")
  expect action_mistake("type ''").starts_with("4: expected `type")
  expect action_mistake("type 'a\tb'") == "4: use `press` for a key such as enter"
  expect action_mistake("press pgdn").starts_with(`4: "pgdn" isn't a key`)
  expect action_mistake("press cmd+s") == "4: a terminal can't send cmd+s"
  expect action_mistake("press f24") == "4: a terminal can't send f24"
  expect action_mistake("press a 0 times").starts_with(`4: "0" isn't a number`)
}

test "a terminal has at most 1,000 columns and rows" {
  (columns, rows) = (each(1, 1000, 1001, 65_535), each(1, 1000, 1001, 65_535))
  excess = [columns, rows].first_where(side => side > 1000)
  expect mistake("size {columns} {rows};ready;shows x;action a;press a;shows a")
    == if excess is some(side) { "1: \"{side}\" isn't a number from 1 to 1000" } else { "none" }
}

test "a `type` has at most 5,000 characters, however many bytes each takes" {
  character = each("a", "é")
  expect action_mistake("type {character.repeat(5000)};cursor after \{typed}") == "none"
  expect action_mistake("type {character.repeat(each(5001, 20_000))};shows \{1,2..}")
    == "4: one `type` has at most 5000 characters"
}

test "a plan has at most 100,000 keys in all, and a chord counts as one" {
  (keys, count) = each(
    ("press k 40000 times", 40_000),
    ("press g g 2 times", 2),
    ("press g g", 1),
    ("type abc", 3),
  )
  extra = each(0, 1)
  first = "press j {100_000 - count + extra} times;shows \{1,2..}"
  expect action_mistake("{first};action b;{keys};shows \{1,2..}")
    == if extra == 0 { "none" } else { "7: a plan has at most 100000 keys in all" }
}

// Returns a plan with these lines among its settings and in its actions, which are a, b and a
// again.
fn with_lines(settings: Str, first_a: Str = "", b: Str = "", second_a: Str = "") -> Text {
  keys = "press x;shows x"
  "{settings};ready;shows x;action a;{keys};{first_a};action b;{keys};{b};action a;{keys};{second_a}"
}

fn tolerances(lines: Str) -> Tolerances { parse(lines.replace(";", "\n")).tolerances }

test "a budget is for the row that it names, and may be zero" {
  (measure, number) = (each(Measure.all), each(0, 16))
  (unit, scale) = if measure.is_time { ("ms", 1000) } else { ("", 1) }
  found = tolerances(with_lines("budget {measure.label} {number}{unit}"))
  for other in Measure.all {
    expect found.budget(1, other) == if other == measure { number * scale } else { none }
  }
}

test "an action's budget beats a setting, in all the actions of that name" {
  found = tolerances(
    with_lines("budget bytes drawn 1;budget unanswered keys 2", second_a: "budget bytes drawn 3")
  )
  expect [0, 1].map(action => found.budget(action, :bytes)) == [3, 1]
  expect [0, 1].map(action => found.budget(action, :unanswered)) == [2, 2]
}

test "a budget needs a row, and an amount of that row's kind" {
  (line, message) = each(
    ("budget", "expected `budget ROW AMOUNT`"),
    ("budget 16ms", "expected `budget ROW AMOUNT`"),
    ("budget completed p99 16ms", `"completed p99" isn't one of the rows: first response p50, `),
    ("budget completed p95 10%", `"10%" isn't a length of time`),
    ("budget completed p95 16", `"16" isn't a length of time`),
    ("budget completed p95 -0.1us", `"-0.1us" isn't a length of time`),
    ("budget completed p95 1ms or 2ms", `"completed p95 1ms or" isn't one of the rows`),
    ("budget bytes drawn 5ms", `"5ms" isn't a whole number`),
    ("budget unanswered keys -1", `"-1" isn't a whole number`),
  )
  expect mistake(with_lines(line)).starts_with("1: {message}")
  expect mistake(with_lines("", b: line)).starts_with("11: {message}")
}

test "a budget can't be longer than the timeout, wherever that's set" {
  too_long = "a budget can't be longer than the timeout, which is"
  expect mistake(with_lines("budget completed max 2000001us")) == "1: {too_long} 2s"
  expect mistake(with_lines("budget completed max 501ms;timeout 500ms")) == "1: {too_long} 500ms"
  expect mistake(with_lines("timeout 1s", "budget completed max 2s")) == "7: {too_long} 1s"
  expect mistake(with_lines("budget completed max 3s;timeout 3s")) == "none"
  expect mistake(with_lines("budget bytes drawn 9999999")) == "none"
}

test "a row has one budget in the settings and one under each name, and none in `ready`" {
  line = "budget bytes drawn 5"
  repeat = "there's already a budget for bytes drawn in"
  expect mistake(with_lines(line, line, line)) == "none"
  expect mistake(with_lines("{line};{line}")) == "2: {repeat} the settings"
  expect mistake(with_lines("", line, second_a: line)) == "15: {repeat} an action of this name"
  expect mistake("ready;shows x;{line};action a;press a;shows a")
    == "3: `budget` goes among the settings or in an action, and not in `ready`"
}

test "an allowance is a time, a percentage or both, for one delay or for all four" {
  (amount, allowance) = each(
    ("2ms", Allowance { micros: 2000 }),
    ("10%", Allowance { percent: 10 }),
    ("2.5ms or 300%", Allowance { micros: 2500, percent: 300 }),
    ("10% or 2ms", Allowance { micros: 2000, percent: 10 }),
    ("3ms or 2ms", Allowance { micros: 3000 }),
    ("0ms or 0%", Allowance {}),
  )
  row = each("", "first response p50", "completed p50", "completed p95", "completed max")
  found = tolerances(with_lines("allow {row} {amount}"))
  for measure in Measure.all {
    applies = measure.label == row or (row == "" and measure is not :unanswered | :bytes)
    expect found.allowance(1, measure) == if applies { allowance } else { none }
  }
}

test "an action's allowance beats a setting, and then one that names the row wins" {
  // Each beats the ones after it, so the first that's left in applies, even though it's the least.
  lines = ["allow completed max 0%", "allow 1%", "allow completed max 2%", "allow 3%"]
  is_kept = [each(true, false), each(true, false), each(true, false), each(true, false)]
  kept = List.filled_by(4, at => if is_kept[at] { lines[at] } else { "" })
  found = tolerances(with_lines("{kept[2]};{kept[3]}", kept[1], second_a: kept[0]))
  expect found.allowance(0, :completed_max)?.percent == is_kept.find(true)
  expect found.allowance(1, :completed_max)?.percent == is_kept[2..].find(true).map(at => at + 2)
}

test "an allowance needs a time or a whole percentage, and is only for a delay" {
  (line, message) = each(
    ("allow", "expected `allow [ROW] AMOUNT`"),
    ("allow completed p99 2ms", `"completed p99" isn't one of the rows`),
    ("allow or 2ms", `"or" isn't one of the rows`),
    ("allow unanswered keys 1", "unanswered keys take no allowance"),
    ("allow bytes drawn 10%", "bytes drawn take no allowance"),
    ("allow 2", `"2" isn't a time or a whole percentage`),
    ("allow -1ms", `"-1ms" isn't a time or a whole percentage`),
    ("allow 2ms or -1%", `"-1%" isn't a time or a whole percentage`),
    ("allow 2.5% or 2ms", `"2.5%" isn't a time or a whole percentage`),
  )
  expect mistake(with_lines(line)).starts_with("1: {message}")
  expect mistake(with_lines("", b: line)).starts_with("11: {message}")
}

test "an allowance can't be given twice in the settings or under one name, or at all in `ready`" {
  line = "allow completed max 2ms"
  repeat = "there's already an allowance for"
  expect mistake(with_lines("{line};allow 2ms;budget completed max 2ms", line, line)) == "none"
  expect mistake(with_lines("allow 2ms;allow 3ms")) == "2: {repeat} all delays in the settings"
  expect mistake(with_lines("", line, second_a: line))
    == "15: {repeat} completed max in an action of this name"
  expect mistake("ready;allow 2ms;shows x;action a;press a;shows a")
    == "2: `allow` goes among the settings or in an action, and not in `ready`"
}

test "every key that a plan accepts sends something" {
  named = "enter tab backspace esc space up down left right home end pageup pagedown insert delete"
  names =
    "a A 1 + é {named}".words().map(name => Text(name)) + List.filled_by(40, number => "f{number}")
  modifier = each("", "ctrl+", "alt+", "shift+", "ctrl+alt+shift+", "cmd+")
  for name in names {
    plan = parse("ready\nshows x\naction a\npress {modifier}{name}\nshows a") catch _ {
      expect modifier == "cmd+" or name.starts_with("f")
      continue
    }

    expect not Emulator.new(80, 24).encode(plan.keys[0].strokes[0]).is_empty()
  }
}

test "a change that could prove nothing is refused" {
  expect action_mistake("press a").starts_with("3: say what the screen does")
  expect action_mistake("press a;show a").starts_with("5: expected `[row N] shows")
  expect action_mistake("press a;shows ''") == "5: empty text proves nothing"
  expect action_mistake("press a 2 times;shows a").starts_with("3: each key needs a change")
  expect action_mistake("press a;proves previous") == "5: no action comes before this"
  expect action_mistake(`press a 25 times;row {1,2..} shows a`)
    == `5: "25" isn't a number from 1 to 24`
}

test "a damaged plan is refused, or its keys are still in order" (position: u16, byte: u8) {
  var damaged = copy sample.bytes
  damaged[Int(position) % damaged.size] = byte
  plan = parse(damaged.utf8_lossy()) catch _ { return }
  expect plan.keys.map(key => key.due).is_sorted()
}

test "no condition takes one number for another" (wanted: u8, shown: u8) {
  wording = each("shows", "row 1 shows", "cursor after")
  label = each("", "n=")
  plan = parse("ready\nshows x\naction a\npress a\n{wording} {wanted}")
  for number in ["{wanted}", "{shown}", "{shown}{wanted}", "{wanted}{shown}"] {
    expect plan.keys[0].change.is_on(drawn(label + number)) == (number == "{wanted}")
  }
}

test "typed digits may follow a digit that was there" {
  plan = parse("ready\nshows x\naction a\ntype 23\ncursor after \{typed}")
  expect plan.keys[0].change.is_on(drawn("v12")) and plan.keys[1].change.is_on(drawn("v123"))
}

test "in a plain terminal, a typed key's change shows once it's drawn, and no sooner" (
  is_space: [Bool; 12],
) {
  text = is_space.map(space => if space { " " } else { "a" }).join("")
  keys = parse("ready\nshows x\naction a\ntype '{text}'\ncursor after \{typed}").keys
  start = each("", "\r\n") + ">".repeat(each(0..20))
  for count in 0..=text.size {
    screen = drawn(start + text[..count])
    is_wrapped_space = text[..count].is_blank() and start.count(">") + count > 20
    expect count == 0 or is_wrapped_space or keys[count - 1].change.is_on(screen)
    expect keys[count..].all(key => not key.change.is_on(screen))
  }
}
