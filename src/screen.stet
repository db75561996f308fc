// The screen that a person would see, rebuilt from a program's output.
import unicode
import extra/tui

// A row or a column, counted from 1 as editors do.
pub data Position { row: Int, column: Int }

// Each row is padded with spaces to the full width. The cursor is none while it's hidden.
pub data Screen {
  rows: List<Text>,
  cursor: Position?,
  is_about_to_wrap: Bool = false,  // The cursor is on the last column, which it has just filled.
}

pub fn Screen.text(self) -> Text { @rows.map(row => row.trim_end()).join("\n").trim_end() }

pub fn Screen.left_of_cursor(self) -> Text? {
  cursor = try @cursor
  row = @rows[cursor.row - 1]
  if @is_about_to_wrap { row } else { unicode.truncate(row, cursor.column - 1, ellipsis: "") }
}

// Returns all that's above the cursor or to its left, as one line, so that text may wrap.
pub fn Screen.before_cursor(self) -> Text? {
  cursor = try @cursor
  left = try @left_of_cursor()
  @rows[..cursor.row - 1].join("") + left
}

pub type Emulator {
  pane: tui.Pane,
  replies: List<u8> = [],
  last_rows: List<Text>? = none,  // What the last output left showing, if it ended in ASCII.
}

pub fn Emulator.new(columns: tui.Dimension, rows: tui.Dimension) -> Emulator {
  var pane = tui.Pane.new(columns, rows, 0)

  // Editors ask for the colors as they start, and some wait for the answer.
  pane.set_colors(foreground: (229, 229, 229), background: (0, 0, 0))
  Emulator { pane }
}

const hide_cursor = "\u{1b}[?25l"
const start_of_update = "\u{1b}[?2026h"
const end_of_update = "\u{1b}[?2026l"

// Splits output after each synchronized update, and before one that isn't finished. Otherwise
// what's on show would stay hidden whenever the start of an update was read along with it.
pub fn redraws(output: [u8]) -> List<[u8]> {
  claim result.flat_map(piece => piece) == output

  var pieces = List<[u8]>(), start = 0
  while start < output.size {
    end = start + first_redraw_size(output[start..])
    pieces.push(output[start..end])
    start = end
  }

  pieces
}

fn first_redraw_size(output: [u8]) -> Size {
  if output.find_bytes(end_of_update) is some(at) { return at + end_of_update.size }
  if output.find_bytes(start_of_update) is some(at) and at > 0 { at } else { output.size }
}

// Returns the screen after this output, or none in the middle of a synchronized update, which a
// terminal doesn't show.
pub fn Emulator.draw(edit self, output: [u8]) -> Screen? {
  @replies.extend(@pane.push(output))
  last_rows = @last_rows.take()
  if @pane.is_updating() { return none }

  // Editors often hide the cursor just before they draw. Going over every cell for that would leave
  // the redraw itself unread.
  screen = if output == hide_cursor.bytes and take last_rows is some(rows) {
    Screen { rows, cursor: none }
  } else {
    @screen()
  }

  // Any output can turn half of a character into a mark on the screen.
  if output.last() is some(0..=127) { @last_rows = screen.rows }
  screen
}

pub fn Emulator.screen(self) -> Screen {
  frame = @pane.frame(0)
  lines = frame.text().lines()
  Screen {
    rows: List.filled_by(frame.rows, row => unicode.pad_end(lines.get(row) else "", frame.columns)),
    cursor: frame.cursor.map(((column, row)) => Position { row: row + 1, column: column + 1 }),
    is_about_to_wrap: frame.cursor?.0 == frame.columns - 1 and would_wrap(copy @pane),
  }
}

// A pane doesn't say whether it has filled the last column. So this cancels any half-read sequence
// on a copy, writes a character there, and asks where the cursor went.
fn would_wrap(take pane: tui.Pane) -> Bool {
  not pane.push("\u{18}x\u{1b}[6n").ends_with(";{pane.columns}R")
}

// Returns the answers to the queries that the program has made since the last call.
pub fn Emulator.take_replies(edit self) -> List<u8> { replace(edit @replies, []) }

// Returns what the terminal sends for a keystroke, which depends on the modes that the program set.
pub fn Emulator.encode(self, stroke: tui.Keystroke) -> List<u8> {
  @pane.encode_event(:key(stroke.key, stroke.mods), 0, 0)
}

pub fn can_send(stroke: tui.Keystroke) -> Bool { not Emulator.new(1, 1).encode(stroke).is_empty() }
