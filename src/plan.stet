// Reads a plan of actions, and works out when each of its keys is due.
import shlex
import time
import extra/tui { Dimension, Keystroke }
import ./change { Change, Condition, fill_in }
import ./measure { Measure }
import ./screen { Position, can_send }
import ./tolerance { Allowance, Amount, Scope, Tolerances }

// Without these limits, one line of a plan could take all of the memory.
const max_side = 1000  // Columns, or rows.
const max_typed_characters = 5000
const max_keys = 100_000

pub data Plan {
  settings: Settings,
  ready: Change,
  actions: List<Text>,  // Their names. Actions that share a name are reported as one.
  keys: List<Key>,      // In the order that they're due.
  length: Duration,     // Up to the end of the last action's pause.
  tolerances: Tolerances = Tolerances {},
}

pub data Settings {
  columns: Dimension = 80,
  rows: Dimension = 24,
  every: Duration = 73ms,  // An odd interval keeps keys from falling in step with a frame timer.
  pause: Duration = 300ms,
  timeout: Duration = 2s,
  startup: Duration = 10s,
  starts_with_echo: Bool = false,
}

pub data Key {
  action: Size,
  strokes: List<Keystroke>,  // Several are sent in one write, and count as one key.
  due: Duration,             // Counted from when the build is ready.
  change: Change,
  proves_previous: Bool,  // Its change can only appear once the key before it has taken effect.
  ends_action: Bool,      // It's the last under its `action` line, even if the next has that name.
}

pub data PlanError { line: Int?, message: Text }

data Line { number: Int, words: List<Text> }

// A `ready` or `action` line, and the lines that follow it.
data Section { head: Line, body: List<Line> = [] }

// One key of an action, and the action's text up to that key.
data Press { strokes: List<Keystroke>, typed: Text = "" }

pub spec fn is_due_in_order(keys: [Key]) -> Bool {
  every index, key in keys {
    every earlier in 0..index { keys[earlier].due <= key.due }
  }
}

// No key is due before an earlier one, or after the plan's end.
spec fn Plan.is_in_order(self) -> Bool {
  is_due_in_order(@keys) and 0s <= @length and every key in @keys { 0s <= key.due <= @length }
}

// The report goes by action, so it would leave out a key that had none.
spec fn Plan.has_no_stray_key(self) -> Bool {
  every key in @keys { key.action < @actions.size }
}

pub fn parse(text: Str) -> Plan {
  claim if succeeds { result.is_in_order() and result.has_no_stray_key() }
  claim if succeeds {
    result.settings.columns <= 1000 and result.settings.rows <= 1000 and result.keys.size <= 100_000
  }

  var settings = Settings {}, sections = List<Section>(), tolerance_lines = List<Line>()
  for index, source in text.lines() {
    words = shlex.split(source, skip_comments: true)
      else fail PlanError { line: index + 1, message: "a quote or an escape isn't finished" }
    line = Line { number: index + 1, words }
    match line.words {
      [] => {}
      ["ready"] | ["action", _, ..] => sections.push(Section { head: line })
      // These wait for the rest of the settings, since the timeout may come after them.
      _ if sections.is_empty() and line.is_tolerance() => tolerance_lines.push(line)
      _ if sections.is_empty() => settings.set(line)
      _ => sections[sections.size - 1].body.push(line)
    }
  }

  if sections.size < 2 or sections[0].head.words != ["ready"] {
    fail PlanError { line: none, message: "a plan needs `ready`, and then at least one action" }
  }

  if sections[0].body.first_where(line => line.is_tolerance()) is some(line) {
    fail line.error("`{line.words[0]}` goes among the settings or in an action, and not in `ready`")
  }

  ready = sections[0].change(sections[0].body, settings, 0, "")
  var plan = Plan { settings, ready, actions: [], keys: [], length: settings.pause }
  for line in tolerance_lines { plan.add_tolerance(line, :settings) }
  for section in sections[1..] { plan.add_action(section) }
  plan
}

fn Settings.set(edit self, line: Line) {
  claim if old @every > 0s and old @pause > 0s { @every > 0s and @pause > 0s }
  claim @columns <= max(old @columns, max_side) and @rows <= max(old @rows, max_side)

  match line.words {
    ["size", columns, rows] => {
      @columns = line.number_up_to(columns, max_side)
      @rows = line.number_up_to(rows, max_side)
    }
    ["every", word] => @every = line.duration(word)
    ["pause", word] => @pause = line.duration(word)
    ["timeout", word] => @timeout = line.duration(word)
    ["startup", word] => @startup = line.duration(word)
    ["start", "with", "echo"] => @starts_with_echo = true
    _ => fail line.error("expected a setting, such as `size 80 24` or `every 50ms`, or `ready`")
  }
}

fn Plan.add_action(edit self, section: Section) {
  proved require @is_in_order() and @has_no_stray_key()
  proved require @settings.every > 0s and @settings.pause > 0s
  claim if succeeds { @is_in_order() and @has_no_stray_key() }
  claim if succeeds { @keys.size <= max_keys }

  if section.head.words == ["ready"] { fail section.head.error("`ready` can only come once") }

  var timing = copy @settings, continues = false
  var presses = List<Press>(), conditions = List<Line>(), tolerance_lines = List<Line>()
  for line in section.body {
    invariant timing.every > 0s and timing.pause > 0s
    invariant presses.is_empty() or @keys.size + presses.size <= max_keys

    match line.words {
      ["every" | "pause", _] => timing.set(line)
      ["proves", "previous"] if @keys.is_empty() => fail line.error("no action comes before this")
      ["proves", "previous"] => continues = true
      ["press" | "type", ..] if not presses.is_empty() =>
        fail line.error("an action has only one `press` or `type`")
      ["press" | "type", ..] => {
        presses = line.presses()
        if @keys.size + presses.size > max_keys {
          fail line.error("a plan has at most {max_keys} keys in all")
        }
      }
      _ if line.is_tolerance() => tolerance_lines.push(line)
      _ => conditions.push(line)
    }
  }

  if presses.is_empty() {
    fail section.head.error("this action has no `press` or `type`")
  }

  name = section.head.words[1..].join(" ")
  @actions.push_unique(name)
  action = @actions.find(name) else panic("the name was just added")
  for line in tolerance_lines { @add_tolerance(line, :action(action)) }
  for index, press in presses {
    change = section.change(conditions, @settings, index, press.typed)
    if index > 0 and change == @keys[@keys.size - 1].change {
      fail section.head.error(`each key needs a change of its own, so use {typed} or {1,2..}`)
    }

    ends_action = index + 1 == presses.size
    @keys.push(Key {
      action,
      strokes: press.strokes,
      due: @length,
      change,
      proves_previous: index > 0 or continues,
      ends_action,
    })

    @length += if ends_action { timing.pause } else { timing.every }
  }
}

fn Line.is_tolerance(self) -> Bool { @words is ["allow" | "budget", ..] }

fn Plan.add_tolerance(edit self, line: Line, scope: Scope) {
  place = if scope is :settings { "the settings" } else { "an action of this name" }
  if line.words is ["allow", ..] {
    (measure, allowance) = line.allowance()
    if @tolerances.allowances.has((scope, measure)) {
      fail line.error(
        "there's already an allowance for {measure?.label else "all delays"} in {place}"
      )
    }

    @tolerances.allowances[(scope, measure)] = allowance
  } else {
    (measure, amount) = line.budget(@settings.timeout)
    if @tolerances.budgets.has((scope, measure)) {
      fail line.error("there's already a budget for {measure.label} in {place}")
    }

    @tolerances.budgets[(scope, measure)] = amount
  }
}

fn Line.allowance(self) -> (Measure?, Allowance) {
  if @words.size < 2 {
    fail @error("expected `allow [ROW] AMOUNT`, as in `allow 2ms or 10%`")
  }

  has_two_amounts = @words.size >= 4 and @words[@words.size - 2] == "or"
  row_end = @words.size - if has_two_amounts { 3 } else { 1 }
  measure: Measure? = if row_end > 1 { @measure(@words[1..row_end]) } else { none }
  if measure is some(named) and not named.is_time { fail @error("{named.label} take no allowance") }

  var allowance = Allowance {}
  for at in row_end..@words.size by 2 {
    word = @words[at]
    if word.strip_suffix("%") is some(digits) and whole_number(digits) is some(percent) {
      allowance.percent = max(allowance.percent, percent)
    } else if microseconds(word) is some(micros) {
      allowance.micros = max(allowance.micros, micros)
    } else {
      fail @error("\"{word}\" isn't a time or a whole percentage from zero up, such as 2ms or 10%")
    }
  }

  (measure, allowance)
}

fn Line.budget(self, timeout: Duration) -> (Measure, Amount) {
  if @words.size < 3 {
    fail @error("expected `budget ROW AMOUNT`, as in `budget completed p95 16ms`")
  }

  measure = @measure(@words[1..@words.size - 1])
  word = @words[@words.size - 1]
  if not measure.is_time {
    return (
      measure,
      whole_number(word) else fail @error("\"{word}\" isn't a whole number from 0 up"),
    )
  }

  amount = microseconds(word)
    else fail @error("\"{word}\" isn't a length of time from zero up, such as 16ms")
  if amount > timeout.micros() {
    fail @error("a budget can't be longer than the timeout, which is {timeout}")
  }

  (measure, amount)
}

fn Line.measure(self, words: [Text]) -> Measure {
  label = words.join(" ")
  for measure in Measure.all {
    if measure.label == label { return measure }
  }

  labels = Measure.all.map(measure => measure.label)
  fail @error("\"{label}\" isn't one of the rows: {labels.join(", ")}")
}

fn whole_number(word: Str) -> Amount? { Amount.of(try word.to_int()) }

fn microseconds(word: Str) -> Amount? { Amount.of((try time.parse_duration(word)).micros()) }

fn Line.presses(self) -> List<Press> {
  claim if succeeds and @words is ["type", _] { result.size <= 5000 }

  match @words {
    ["type", text] if not text.is_empty() => {
      characters = text.char_list()
      if characters.size > max_typed_characters {
        fail @error("one `type` has at most {max_typed_characters} characters")
      }

      var presses = List<Press>(), typed = ""
      for character in characters {
        if Int(character) is 0..=31 | 127 { fail @error("use `press` for a key such as enter") }
        typed.push_char(character)
        presses.push(Press { strokes: [Keystroke { key: :char(character) }], typed })
      }

      presses
    }
    ["type", ..] => fail @error("expected `type \"TEXT\"`")
    _ if @words.size >= 4 and @words[@words.size - 1] == "times" => {
      count = @number_up_to(@words[@words.size - 2], max_keys)
      List.filled(count, @chord(@words[1..@words.size - 2]))
    }
    [_, _, ..] => [@chord(@words[1..])]
    _ => fail @error("expected `press KEY` or `press KEY 10 times`")
  }
}

fn Line.chord(self, names: [Text]) -> Press {
  var strokes = List<Keystroke>()
  for name in names {
    stroke = Keystroke.read(name)
      else fail @error("\"{name}\" isn't a key, such as x, enter, pagedown or ctrl+f")
    if not can_send(stroke) { fail @error("a terminal can't send {name}") }
    strokes.push(stroke)
  }

  Press { strokes }
}

fn Section.change(self, lines: [Line], settings: Settings, index: Size, typed: Str) -> Change {
  if lines.is_empty() {
    fail @head.error("say what the screen does, as in `shows \"TEXT\"`")
  }

  var conditions = List<Condition>()
  for line in lines {
    filled = Line { ..line, words: line.words.map(word => fill_in(word, index, typed)) }
    conditions.push(filled.condition(settings, typed))
  }

  Change { conditions }
}

fn Line.condition(self, settings: Settings, typed: Str) -> Condition {
  if @words.has("") { fail @error("empty text proves nothing") }

  match @words {
    ["shows", text] => :shows(text, none)
    ["hides", text] => :hides(text, none)
    ["row", row, "shows", text] => :shows(text, @number_up_to(row, settings.rows))
    ["row", row, "hides", text] => :hides(text, @number_up_to(row, settings.rows))
    // Digits can be typed onto the end of a number that's already there.
    ["cursor", "after", text] =>
      :cursor_after(text, typed.get(0) is some('0'..='9') and text.starts_with(typed))
    ["cursor", "at", row, column] => :cursor_at(Position {
      row: @number_up_to(row, settings.rows),
      column: @number_up_to(column, settings.columns),
    })
    _ => fail @error(
      "expected `[row N] shows TEXT`, `[row N] hides TEXT`, `cursor after TEXT` or "
        + "`cursor at ROW COLUMN`"
    )
  }
}

fn Line.number_up_to(self, word: Str, largest: Int) -> Int {
  if word.to_int() is some(number) and 1 <= number <= largest { return number }
  fail @error("\"{word}\" isn't a number from 1 to {largest}")
}

fn Line.duration(self, word: Str) -> Duration {
  if time.parse_duration(word) is some(duration) and duration > 0s { return duration }
  fail @error("\"{word}\" isn't a length of time above zero, such as 50ms or 2s")
}

fn Line.error(self, message: Str) -> PlanError { PlanError { line: @number, message } }
