// Returns a screen of 20 by 3 after this output.
pub fn drawn(output: Str) -> Screen {
  var emulator = Emulator.new(20, 3)
  emulator.draw(output) else panic("the update isn't finished")
}

test "escape sequences move the cursor and leave no text" {
  screen = drawn("one\r\n\u{1b}[31mtwo\u{1b}[1;2HX")
  expect screen.text() == "oXe\ntwo"
  expect screen.cursor == Position { row: 1, column: 3 }
  expect screen.rows.map(row => row.size) == [20, 20, 20]
}

test "the text before the cursor keeps spaces, wide characters and wrapped rows" {
  expect drawn("a b ").before_cursor() == "a b "
  expect drawn("日本語\u{1b}[2D").before_cursor() == "日本"
  expect drawn("0123456789abcdefghijKL").before_cursor() == "0123456789abcdefghijKL"
  expect drawn("a\u{1b}[?25l").before_cursor() is none
}

test "the last column is before the cursor only if it has just been filled" {
  row = "0123456789abcdefghij"
  expect drawn(row + each("", "\u{1b}[3")).before_cursor() == row
  expect drawn(row).cursor == Position { row: 1, column: 20 }
  expect drawn(row + "\u{1b}[1;20H").before_cursor() == row[..19]
}

// A plan's rows are only checked against its `size`, so they have to stay on the screen.
test "a build can't resize the screen, or move the cursor off it" {
  screen = drawn("\u{1b}" + each("[8;1;5t", "[?40h\u{1b}[?3h", "[99;99Hxy", "[99A", "[?1049h", "c"))
  expect screen.rows.map(row => row.size) == [20, 20, 20]
  expect screen.cursor is some(cursor) and 1 <= cursor.row <= 3 and cursor.column >= 1
}

test "a synchronized update shows only once it ends" {
  var emulator = Emulator.new(20, 3)
  pieces = redraws("\u{1b}[?2026hone\u{1b}[?2026l\u{1b}[?2026h two")
  expect pieces.map(piece => emulator.draw(piece)?.text()) == ["one", none]
  expect emulator.draw("\u{1b}[?2026l")?.text() == "one two"
}

table Output | text: Str {
  letter     | "a"
  begins     | "\u{1b}[?2026h"
  ends       | "\u{1b}[?2026l"
}

test "the last screen is the one that a terminal shows, wherever a read ends" (
  outputs: [Output; 6],
) {
  var all = "", written = "", shown = "", is_updating = false
  for output in outputs {
    all.add(output.text)
    if output is :letter { written.add("a") } else { is_updating = output is :begins }
    if not is_updating { shown = written }
  }

  for cut in 0..=all.size {
    var emulator = Emulator.new(20, 3), last = ""
    for piece in redraws(all[..cut]) + redraws(all[cut..]) {
      last = emulator.draw(piece)?.text() else continue
    }

    expect last == shown
  }
}

test "a query is answered once" {
  var emulator = Emulator.new(20, 3)
  _ = emulator.draw("ab\u{1b}[6n")
  expect emulator.take_replies() == "\u{1b}[1;3R".bytes
  expect emulator.take_replies().is_empty()
}

test "arrow keys follow the mode that the program set" {
  var emulator = Emulator.new(20, 3)
  expect emulator.encode(tui.Keystroke { key: :down }) == "\u{1b}[B".bytes
  _ = emulator.draw("\u{1b}[?1h")
  expect emulator.encode(tui.Keystroke { key: :down }) == "\u{1b}OB".bytes
}

test "any output can be split and drawn" (output: List<u8>) {
  var emulator = Emulator.new(5, 2)
  expect redraws(output).sum(piece => piece.size) == output.size
  for piece in redraws(output) { _ = emulator.draw(piece)?.before_cursor() }
}

// Each of these leaves something half done, or finishes it.
const fragments: [[u8]] = [
  "abcde",
  "\r\n",
  "\u{1b}",
  "[",
  "[?25h",
  "[3",
  "]0;title",
  "Pq",
  "_x",
  "^",
  "X",
  "(",
  "\\",
  "\u{7}",
  "\u{301}",
  "\u{200d}",
  [0xe6],
  [0x97],
  [0xa5],
  start_of_update,
  end_of_update,
]

test "hiding the cursor gives the screen that going over every cell would, whatever came before" {
  var emulator = Emulator.new(5, 2)
  for fragment in [each(fragments), each(fragments), each(fragments)] {
    _ = emulator.draw(fragment)
  }

  for _ in 0..2 {
    screen = emulator.draw(hide_cursor)
    expect screen == if emulator.pane.is_updating() { none } else { emulator.screen() }
  }
}
