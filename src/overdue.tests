import ./change { Condition }
import ./screen { Position }

// These overlap, and some are too short to have a clue.
table Word | text: Str {
  short    | "ab"
  four     | "abab"
  long     | "ab abé"
  blank    | "    "
}

type Need = shows(Word) | hides(Word) | top_hides(Word) | cursor_after(Word) | cursor_on_top
type Step = add(Need, Need?) | pass_one | draw(top: List<Word>, bottom: Word, is_on_top: Bool)

fn Need.condition(self) -> Condition {
  match self {
    :shows(word) => :shows(word.text, none)
    :hides(word) => :hides(word.text, none)
    :top_hides(word) => :hides(word.text, 1)
    :cursor_after(word) => :cursor_after(word.text, false)
    :cursor_on_top => :cursor_at(Position { row: 1, column: 1 })
  }
}

test "finds the same keys as trying every one" (steps: List<Step>) { compare_with_model(steps) }

test "finds each change of one or two conditions, however the screen changes" {
  var needs: List<Need> = [:cursor_on_top], steps = List<Step>()
  for word in Word.all {
    needs += [:shows(word), :hides(word), :top_hides(word), :cursor_after(word)]
  }

  for need in needs {
    for other in needs { steps.push(:add(need, other)) }
  }

  var draws = List<Step>()
  for top in Word.all {
    for bottom in Word.all {
      draws += [:draw([top], bottom, true), :draw([top], bottom, false)]
    }
  }

  for before in draws {
    for after in draws { steps += [before, after] }
  }

  compare_with_model(steps)
}

fn compare_with_model(steps: [Step]) {
  var overdue = Overdue {}, keys = List<Key>(), passed = 0
  var screen = Screen { rows: ["", ""], cursor: none }
  for step in steps {
    match step {
      :add(need, other) => {
        change = Change { conditions: [need, other else need].map(each => each.condition()) }
        overdue.add(keys.size, change)
        keys.push(Key {
          action: 0,
          strokes: [],
          due: 0s,
          change,
          proves_previous: false,
          ends_action: true,
        })
      }
      :pass_one => {
        passed = min(passed + 1, keys.size)
        overdue.forget_before(passed)
      }
      :draw(top, bottom, is_on_top) => {
        // On the bottom row, the text before the cursor wraps.
        cursor = if is_on_top {
          Position { row: 1, column: 1 }
        } else {
          Position { row: 2, column: 3 }
        }

        next = Screen { rows: [top.map(word => word.text).join(""), bottom.text], cursor }
        var expected = List<Size>()
        for index in passed..keys.size {
          change = keys[index].change
          if change.is_on(next) and not change.is_on(screen) { expected.push(index) }
        }

        expect overdue.find_appeared(keys, screen, next) == expected
        screen = next
      }
    }
  }
}
