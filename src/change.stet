// The screen change that proves a key finished.
import ./screen { Position, Screen }

// With no row, text may be on any of them.
pub type Condition =
  | shows(text: Text, row: Int?)
  | hides(text: Text, row: Int?)
  | cursor_after(text: Text, may_follow_digit: Bool)
  | cursor_at(Position)

// A change has appeared when its conditions all hold, and didn't all hold on the screen before.
pub data Change { conditions: List<Condition> }

pub fn Change.is_on(self, screen: Screen) -> Bool {
  claim result == every condition in @conditions { condition.holds(screen) }

  @conditions.all(condition => condition.holds(screen))
}

pub fn Change.has_appeared(self, before: Screen, after: Screen) -> Bool {
  @is_on(after) and not @is_on(before)
}

// Returns the texts that have to be somewhere on the screen, which may wrap from row to row.
pub fn Change.needed_texts(self) -> List<Text> {
  @conditions.filter_map(condition => match condition {
    :shows(text, _) | :cursor_after(text, _) => text
    :hides(_, _) | :cursor_at(_) => none
  })
}

pub fn Condition.holds(self, screen: Screen) -> Bool {
  claim if self is :shows(text, row) { result == is_on_row(screen, text, row) }
  claim if self is :hides(text, row) { result != is_on_row(screen, text, row) }

  match self {
    :shows(text, row) => is_shown(screen, text, row)
    :hides(text, row) => not is_shown(screen, text, row)
    :cursor_after(text, may_follow_digit) => is_before_cursor(screen, text, may_follow_digit)
    :cursor_at(position) => screen.cursor == position
  }
}

spec fn is_on_row(screen: Screen, text: [u8], row: Int?) -> Bool {
  any index, line in screen.rows {
    (row else (index + 1)) == index + 1 and has_whole(line, text)
  }
}

spec fn has_whole(line: [u8], text: [u8]) -> Bool {
  any at in 0..=line.size { is_whole_at(line, text, at) }
}

spec fn is_whole_at(line: [u8], text: [u8], at: Int) -> Bool {
  appears_at(line, text, at)
    and not is_in_number(line, at)
    and not is_in_number(line, at + text.size)
}

spec fn is_in_number(line: [u8], at: Int) -> Bool {
  0 < at < line.size and line[at - 1] is '0'..='9' and line[at] is '0'..='9'
}

fn is_shown(screen: Screen, text: Str, row: Int?) -> Bool {
  claim result == is_on_row(screen, text, row)

  if row is some(number) { return has_text(screen.rows[number - 1], text) }
  screen.rows.any(line => has_text(line, text))
}

// Numbers only match whole, or "line 12" would prove the key that was to show "line 1".
fn has_text(line: [u8], text: [u8]) -> Bool {
  claim result == has_whole(line, text)

  var from = 0
  while from <= line.size and line[from..].find_bytes(text) is some(offset) {
    start = from + offset
    if not splits_number(line, start) and not splits_number(line, start + text.size) { return true }
    from = start + 1
  }

  false
}

fn is_before_cursor(screen: Screen, text: Str, may_follow_digit: Bool) -> Bool {
  left = screen.left_of_cursor() else return false
  if text.size > left.size {
    // Spaces alone can't be told from the blank end of the row above.
    if text.is_blank() { return false }

    return screen.before_cursor() is some(all) and all.ends_with(text)
  }

  left.ends_with(text) and (may_follow_digit or not splits_number(left, left.size - text.size))
}

fn splits_number(line: [u8], at: Int) -> Bool {
  0 < at < line.size and line[at - 1].is_digit() and line[at].is_digit()
}

// Fills in the placeholders for an action's key, where `index` counts from 0. {typed} is the
// action's text up to that key, and {10,20..} is 10 for the first key, 20 for the second, and so
// on. Any other braces stand for themselves, since editors often show code.
pub fn fill_in(template: Str, index: Size, typed: Str) -> Text {
  var filled = "", rest = template
  while rest.cut('{') is (before, some(opened)) {
    filled.add(before)
    if opened.cut('}') is (name, some(after)) and placeholder(name, index, typed) is some(value) {
      filled.add(value)
      rest = after
    } else {
      filled.push('{')
      rest = opened
    }
  }

  filled + rest
}

fn placeholder(name: Str, index: Size, typed: Str) -> Text? {
  if name == "typed" { return typed }
  (left, right) = (try name.strip_suffix("..")).cut(',')
  first = i128(try left.to_int())
  second = i128(try (try right).to_int())
  "{first + (second - first) * index}"
}
