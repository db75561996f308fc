fn sample() -> Screen {
  Screen {
    rows: ["line 12   ", "a b       ", "11 1      "],
    cursor: Position { row: 2, column: 5 },
  }
}

fn holds(condition: Condition) -> Bool { condition.holds(sample()) }

test "text is looked for on one row or on all" {
  expect holds(:shows("a b", none)) and holds(:shows("a b", 2)) and not holds(:shows("a b", 1))
  expect holds(:hides("c", none)) and holds(:hides("a b", 1)) and not holds(:hides("a b", none))
}

test "a number only matches whole" {
  expect holds(:shows("line 12", 1)) and holds(:shows("1", 3))
  expect not holds(:shows("line 1", none)) and not holds(:shows("2", none))
}

test "the cursor proves a space, which changes no cell" {
  expect holds(:cursor_after("a b ", false)) and not holds(:cursor_after("a b", false))
  expect holds(:cursor_at(Position { row: 2, column: 5 }))
  expect not holds(:cursor_at(Position { row: 5, column: 2 }))
}

test "a change needs all of its conditions" {
  expect Change { conditions: [:shows("a", none), :hides("z", none)] }.is_on(sample())
  expect not Change { conditions: [:shows("a", none), :shows("z", none)] }.is_on(sample())
}

test "placeholders follow the key" {
  expect fill_in(`> {typed} {1,2..}`, 2, "abc") == "> abc 3"
  expect fill_in(`{40,18..}`, 3, "") == "-26"
}

test "other braces, and braces that were typed, stand for themselves" {
  expect fill_in(`fn() { {typed} } {1,2} {`, 0, `{1,2..}`) == `fn() { {1,2..} } {1,2} {`
}

test "text with no placeholder is kept" (text: Text, index: u8) {
  if not text.contains("typed}") and not text.contains("..}") {
    expect fill_in(text, index, "x") == text
  }
}
