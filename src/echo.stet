// Notices when a build's output may be the terminal's echo.
//
// The echo is off whenever a key is sent. But the kernel echoes a key as it takes it in, which is
// later, and the build may switch the echo on in between. A build may also switch it on in answer
// to a key, as a shell does for enter, so the echo's being on proves nothing by itself.

// The kernel usually takes input in within 0.1 ms, if it has room.
const intake_time = 10ms

// The kernel has room for just under 4 KB that the build hasn't read.
const max_unread_input = 4000

const ctrl_c: u8 = 3

pub type EchoDetector {
  pub readonly sent_count: Size = 0,
  handled_count: Size = 0,  // The build has been seen to handle this many of those bytes.
  latest: Input? = none,    // The last input, until some output follows it.
  risk: Risk? = none,
}

data Input { bytes: List<u8>, sent_at: MonotonicTime }

// Input that's likelier than most to be echoed, because the echo had only just been switched off or
// the kernel may have had no room, and what has been seen since it was sent.
data Risk {
  until: MonotonicTime,
  input: Set<u8> = Set(),
  was_echo_on: Bool = false,
  has_lookalike: Bool = false,  // Some output could have been the input's echo.
  has_run_out: Bool = false,    // The last read ended after `until`.
}

pub fn EchoDetector.new() -> EchoDetector { EchoDetector {} }

pub fn EchoDetector.has_risk(self) -> Bool { @risk is not none }

// `was_switched_off` says that the echo was on until just before this input was sent.
pub fn EchoDetector.note_sent(edit self, input: [u8], was_switched_off: Bool, now: MonotonicTime) {
  @sent_count += input.size
  @latest = Input { bytes: input, sent_at: now }
  if was_switched_off or @is_backed_up() { @prolong_risk(now) }
  if edit @risk is some(risk) { risk.input.extend(input) }
}

pub fn EchoDetector.note_handled(edit self, count: Size) { @handled_count = count }

pub fn EchoDetector.note_echo_on(edit self) {
  if edit @risk is some(risk) { risk.was_echo_on = true }
}

// What one read found, and how the terminal was just after it.
pub data Reading {
  output: [u8],
  is_all: Bool,  // It left no output behind.
  is_echo_on: Bool,
  at: MonotonicTime,
}

// Returns whether the echo may be in this output, or in some before it.
pub fn EchoDetector.suspects_echo(edit self, reading: Reading) -> Bool {
  if not reading.output.is_empty() and @latest.take() is some(input) {
    is_prompt = reading.at - input.sent_at < intake_time
    if reading.is_echo_on and is_prompt and is_just_echo(reading.output, input.bytes) {
      return true
    }
  }

  if @is_backed_up() { @prolong_risk(reading.at) }
  edit risk = @risk else return false
  risk.was_echo_on = risk.was_echo_on or reading.is_echo_on
  risk.has_lookalike =
    risk.has_lookalike or risk.input.any(byte => may_have_echo(reading.output, byte))
  if risk.was_echo_on and risk.has_lookalike { return true }

  // Only a read that began after the time ran out is sure to have found any echo.
  is_over = risk.has_run_out and reading.is_all
  risk.has_run_out = reading.at >= risk.until
  if is_over { @risk = none }
  false
}

fn EchoDetector.is_backed_up(self) -> Bool { @sent_count - @handled_count > max_unread_input }

fn EchoDetector.prolong_risk(edit self, now: MonotonicTime) {
  until = now + intake_time
  @risk = Risk { ..(@risk.take() else Risk { until }), until, has_run_out: false }
}

// Whether the output is the input and nothing more, with control bytes written as in ^A.
fn is_just_echo(output: [u8], input: [u8]) -> Bool {
  // Readline draws ^C itself, and then has the echo on for a moment.
  if input.has(ctrl_c) { return false }

  var echo = List<u8>()
  for byte in input {
    if byte is 0..=31 | 127 { echo.extend(['^', byte ^ 0x40]) } else { echo.push(byte) }
  }

  output == echo
}

fn may_have_echo(output: [u8], byte: u8) -> Bool {
  match byte {
    // Backspace, tab, enter, ctrl+u and ctrl+w are echoed in many ways, depending on the modes.
    8 | 127 | '\t' | '\n' | '\r' | 21 | 23 => not output.is_empty()
    0..=31 => output.has(byte) or output.has('^')
    else => output.has(byte)
  }
}
