// Runs a build once, and types a plan's keys at it.
import ./ledger { KeyResult, Ledger }
import ./plan { Key, Plan }
import ./pty { Pty }
import ./screen { Emulator, Screen, redraws }

pub data Trial {
  results: List<KeyResult>,  // One for each of the plan's keys.
  had_echo_on: Bool = false,
  early_end: Text? = none,  // How the build ended, if that left keys unanswered.
}

pub data NotReady { why: Text, screen: Text }

// `screen` is only kept until the build is ready, when the ledger takes it over.
type Session { pty: Pty, emulator: Emulator, screen: Screen }

pub fn run(command: [Text], plan: Plan) -> Trial {
  claim if succeeds { result.results.size == plan.keys.size }

  emulator = Emulator.new(plan.settings.columns, plan.settings.rows)
  var session = Session {
    pty: Pty.start(command, plan.settings),
    screen: emulator.screen(),
    emulator,
  }

  match session.wait_until_ready(plan) {
    :done => {}
    :timed_out => fail NotReady {
      why: "it wasn't ready after {plan.settings.startup}",
      screen: session.screen.text(),
    }
    :closed => fail NotReady {
      screen: session.screen.text(),
      why: "it ended with {(take session.pty).stop()} before it was ready",
    }
  }

  var ledger = Ledger.new(plan.keys, plan.settings.timeout, session.screen)
  is_complete = session.type_keys(edit ledger, plan.length)
  had_echo_on = session.pty.had_echo_on
  ending = (take session.pty).stop()
  Trial { results: ledger.results, had_echo_on, early_end: if is_complete { none } else { ending } }
}

type Startup = done | timed_out | closed

fn Session.wait_until_ready(edit self, plan: Plan) -> Startup {
  deadline = Clock.monotonic() + plan.settings.startup
  loop {
    left = deadline - Clock.monotonic()
    if left <= 0s { return :timed_out }

    output = @pty.receive(left) else return :closed
    for piece in redraws(output) { @screen = @emulator.draw(piece) else continue }
    @pty.send(@emulator.take_replies())
    if not output.is_empty() and plan.ready.is_on(@screen) { return :done }
  }
}

// Types each key when it's due, whatever has become of the keys before it. Returns false if the
// build went away while keys were still waiting or still to come.
fn Session.type_keys(edit self, edit ledger: Ledger, length: Duration) -> Bool {
  start = Clock.monotonic()
  loop {
    while ledger.next_key() is some(key) and start + key.due <= Clock.monotonic() {
      // The clock is read first, since the write may give this core to the build.
      typed_at = Clock.monotonic() - start
      @pty.send(key.strokes.flat_map(stroke => @emulator.encode(stroke)))
      ledger.note_typed(typed_at)
    }

    wake = ledger.next_key()?.due else max(length, ledger.deadline() else 0s)
    left = start + wake - Clock.monotonic()
    if left <= 0s and ledger.next_key() is none { return true }

    output = @pty.receive(max(left, 0s))
      else return ledger.next_key() is none and ledger.deadline() is none
    now = Clock.monotonic() - start
    for piece in redraws(output) { ledger.note_output(now, piece.size, @emulator.draw(piece)) }
    @pty.send(@emulator.take_replies())
  }
}
