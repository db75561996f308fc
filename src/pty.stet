// A build that's running on a pseudo-terminal of its own.
import error
import exec
import net
import tasks
import unix { SignalKind }
import ./echo { EchoDetector, Reading }
import ./plan { Settings }

// Reading no more than this at a time keeps a flood of output from holding up the next key.
const max_read_bytes = 65_536

// A read can't wait for room to write as well, so input that didn't fit is tried again this often.
// The echo is looked at as often while there's a risk of it.
const retry_interval = 1ms

const last_wait = 1ms

const echo_flags: [exec.TerminalFlag] = [:echo, :echonl]

pub type Pty {
  child: exec.Child,
  master: net.ConnId,
  unsent: List<u8> = [],
  echo: EchoDetector = EchoDetector.new(),
  pub readonly had_echo_on: Bool = false,
}

// `words` is the program and its arguments.
pub fn Pty.start(words: [Text], settings: Settings) -> Pty {
  var modes = exec.TerminalModes {}
  modes.set([:echo], settings.starts_with_echo)
  options = exec.Start {
    input: :terminal,
    output: :terminal,
    error: :terminal,
    columns: settings.columns,
    rows: settings.rows,
    terminal_modes: modes,
    group: :tree(0s),  // Nothing that one trial starts may live on to slow down the next.
    settings: [
      exec.EnvVar { name: "TERM", value: "xterm-256color" },
      exec.unset("COLUMNS"),
      exec.unset("LINES"),
    ],
  }

  child = match exec.start(exec.any_program(words[0], words[1..]), options) {
    :started(started) => started
    :not_runnable => fail error.other("it isn't a binary or a script with a #! line")
    :failed(cause) => fail error.other("it didn't start: {cause}")
  }

  master = Exec.stream(child, :input) else panic("the input is a terminal")
  Pty { child, master }
}

// Never waits, so a build that has stopped reading can't hold up the schedule.
pub fn Pty.send(edit self, bytes: [u8]) {
  claim never uses tasks
  claim never uses Timer
  claim never uses Net except [Net.write_some]
  claim never uses Exec except [Exec.modes, Exec.set_modes]

  claim before Net.write_some(terminal, _) {
    last Exec.modes(terminal) returned :ok(modes)
      and not modes.has(:echo)
      and not modes.has(:echonl)
  }

  @unsent.extend(bytes)
  if @unsent.is_empty() { return }

  // An echo would come back among the build's output, where nothing could tell the two apart.
  was_echoing = is_echoing(@master)
  if was_echoing {
    @had_echo_on = true
    @echo.note_echo_on()
    switch_echo_off(@master)
    if is_echoing(@master) { return }
  }

  match Net.write_some(@master, @unsent) {
    :sent(count) => {
      @echo.note_sent(@unsent[..count], was_echoing, Clock.monotonic())
      @unsent.remove_range(0, count)
    }
    :closed => @unsent.clear()  // The next read reports it.
    :secured => panic("a terminal has no TLS")
  }
}

// Returns how many bytes `send` has been given.
pub fn Pty.input_size(self) -> Size { @echo.sent_count + @unsent.size }

// Fails if the output that has just been received can't be told from the echo. The build is known
// to have read the first `handled` bytes of its input.
pub fn Pty.rule_out_echo(edit self, output: [u8], handled: Size) {
  @echo.note_handled(handled)
  reading = Reading {
    output,
    is_all: output.size < max_read_bytes,
    is_echo_on: is_echoing(@master),
    at: Clock.monotonic(),
  }

  if @echo.suspects_echo(reading) {
    fail error.other(
      "its terminal may have echoed keys, since the echo came on while they were on their way"
    )
  }
}

fn is_echoing(master: net.ConnId) -> Bool {
  modes = read_modes(master)
  modes.has(:echo) or modes.has(:echonl)
}

fn switch_echo_off(master: net.ConnId) {
  var modes = read_modes(master)
  modes.set(echo_flags, false)
  if Exec.set_modes(master, modes) is :failed(cause) {
    fail error.other("its terminal's echo can't be switched off: {cause}")
  }
}

fn read_modes(master: net.ConnId) -> exec.TerminalModes {
  match Exec.modes(master) {
    :ok(modes) => modes
    :failed(cause) => fail error.other("its terminal's modes can't be read: {cause}")
  }
}

// A long wait ends late, so it stops short of the limit, and leaves the rest to a brief one. Every
// key then follows the same kind of wait, however long the pause, and whatever the build drew.
fn next_wait(limit: Duration) -> Duration {
  if limit <= last_wait { limit } else { limit - max(limit / 100, last_wait) }
}

// `was_waiting` says that some of the output was there before it was asked for.
pub data Received { output: List<u8>, was_waiting: Bool }

// Waits up to `limit` for output, and returns what there is. That may be nothing, even before the
// time is up. Returns none once the build has closed its terminal.
pub fn Pty.receive(self, limit: Duration) -> Received? {
  claim before Timer.sleep(time) { time <= limit }

  // Linux may add a two-hundredth to a wait, and even that mustn't go noticeably past the limit.
  claim before Timer.sleep(time) { time / 200 <= (limit - time) + 10us }

  var output = List<u8>()
  _ = Net.read_some(@master, edit output, max_read_bytes)
  was_waiting = not output.is_empty()
  if not was_waiting {
    is_idle = @unsent.is_empty() and not @echo.has_risk()
    wait = if is_idle { next_wait(limit) } else { min(limit, retry_interval) }

    // Unlike a task's sleep, a Timer's isn't rounded up to a millisecond.
    (read, _) =
      tasks.race(() => Net.read(@master, edit output, max_read_bytes), () => Timer.sleep(wait))
    if read is :closed { return none }
    if read is :malformed { fail error.other("its terminal can't be read") }
  }

  // The kernel hands over 4 KB at a time, and a larger redraw should be judged as one.
  while output.size < max_read_bytes {
    got = Net.read_some(@master, edit output, max_read_bytes - output.size)
    if got is :ok(0) | :closed | :broken { break }
  }

  Received { output, was_waiting }
}

pub const crash_signals: [SignalKind] = [:segv, :bus, :ill, :fpe, :abrt]

// A large core dump can take this long, and killing the build meanwhile would hide its signal.
const max_dying_time = 60s

// `crash` is the signal that the build died of, if it crashed before it was hung up on.
pub data Ending { text: Text, crash: SignalKind? = none }

// Hangs up, as closing a terminal's window does, and says how the build ended.
pub fn Pty.stop(take self) -> Ending {
  // A build that has crashed can take a while to end, as when it dumps core, and a sound one may
  // die of the hang-up in the same way. Only the sound one can be paused first.
  can_pause = Exec.signal(@child, :stop, false) is :done
  state = tasks.limit_waits(if can_pause { max_dying_time } else { 1s }, () => Exec.wait(@child))
  status: exec.StopResult = match state {
    :exited(code) => :exited(code)
    :killed(signal) => :killed(signal)
    else => exec.stop(@child, :hup, 1s)
  }

  match status {
    :exited(code) => Ending { text: "exit code {code}" }
    :killed(signal) => {
      crash = crash_signals.first_where(kind => kind.number == signal)
      Ending { text: "signal {signal}", crash: if state is :stopped(_) { none } else { crash } }
    }
    :gone => panic("nothing else waits for the build")
    :timed_out => fail error.other("it can't be stopped")
  }
}
