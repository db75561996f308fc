fn at(ms: Int) -> MonotonicTime { Clock.monotonic() + ms * 1ms }

// Reads this output so many milliseconds into the test, and says whether it's suspect.
fn EchoDetector.reads(
  edit self,
  ms: Int,
  output: Str,
  is_echo_on: Bool,
  is_all: Bool = true,
) -> Bool {
  @suspects_echo(Reading { output, is_all, is_echo_on, at: at(ms) })
}

fn sending(input: Str, was_switched_off: Bool = false) -> EchoDetector {
  var detector = EchoDetector.new()
  detector.note_sent(input, was_switched_off, at(0))
  detector
}

test "a key that comes straight back with the echo on is suspect" {
  (input, output) = each(("a", "a"), ("é", "é"), ("\r", "^M"), ("\u{1b}[B", "^[[B"))
  (ms, is_echo_on) = (each(0, 9, 10), each(true, false))
  var detector = sending(input)
  expect not detector.reads(0, "", is_echo_on)
  expect detector.reads(ms, output, is_echo_on) == (is_echo_on and ms < 10)
}

test "a build may switch the echo on in answer to a key" {
  // These are what bash and Vim draw.
  (input, output) = each(("\r", "\r\n"), ("\r", "\r"), ("\u{3}", "^C"), ("K", "\u{1b}[K"))
  var detector = sending(input)
  expect not detector.reads(0, output, is_echo_on: true)
  expect not detector.reads(1, input, is_echo_on: true)
}

test "once the echo has been switched off for a key, any output that may have its echo counts" {
  (input, output) = each(("a", "..a.."), ("\r", "\r\n"), ("\u{3}", "^C"), ("\u{7f}", "\u{8} \u{8}"))
  is_echo_first = each(true, false)
  var detector = sending(input, was_switched_off: true)
  expect not detector.reads(1, if is_echo_first { "" } else { output }, is_echo_first)
  expect detector.reads(2, if is_echo_first { output } else { "" }, not is_echo_first)
}

test "a shell may put the echo back on after a key that wasn't echoed" {
  var detector = sending(each("\u{3}", "y"), was_switched_off: true)
  expect not detector.reads(1, "\r\nP> ", is_echo_on: true)
}

test "the risk lasts until all the output of its 10 ms has been read" {
  is_all = each(true, false)
  var detector = sending("a", was_switched_off: true)
  expect not detector.reads(50, "", is_echo_on: true)
  expect not detector.reads(51, ".", is_echo_on: true, is_all: is_all)
  expect detector.reads(52, "a", is_echo_on: false) == not is_all
}

test "a key behind 4 KB is at risk until the build is seen to catch up" {
  (ahead, handled) = (each(3999, 4000), each(0, 3999))
  var detector = sending("x".repeat(ahead))
  detector.note_sent("a", false, at(0))
  detector.note_handled(handled)
  for ms in [1000, 2000] { expect not detector.reads(ms, "", is_echo_on: false) }
  expect detector.reads(3000, "xxa", is_echo_on: true) == (ahead == 4000 and handled == 0)
}
