// Runs a build once, and types a plan's keys at it.
import unix { SignalKind }
import ./ledger { KeyResult, Ledger }
import ./plan { Key, Plan }
import ./pty { Pty, Received }
import ./screen { Emulator, Screen, redraws }
import ./workload { OwnWork, Spell, Workload }

pub data Trial {
  results: List<KeyResult>,  // One for each of the plan's keys.
  had_echo_on: Bool = false,
  own_work: OwnWork = OwnWork {},
  early_end: Text? = none,    // How the build ended, if that left keys unanswered.
  crash: SignalKind? = none,  // What it died of, if it crashed before the tool hung up.
}

pub fn Trial.without_own_work(self) -> Trial {
  Trial { ..self, results: @own_work.taken_off(@results), own_work: OwnWork {} }
}

pub spec fn Trial.keys_of(self, plan: Plan, action: Int) -> [KeyResult] {
  if @results.size != plan.keys.size { return [] }

  range_list(0, plan.keys.size)
    .filter(index => plan.keys[index].action == action)
    .map(index => @results[index])
}

// Returns the results of each action's keys, in one pass however many actions there are.
pub fn Trial.by_action(self, plan: Plan) -> List<List<KeyResult>> {
  require @results.size == plan.keys.size
  claim result.size == plan.actions.size
  claim every action, keys in result { keys == @keys_of(plan, action) }

  var actions = List.filled(plan.actions.size, List<KeyResult>())
  for index, key in plan.keys { actions[key.action].push(@results[index]) }
  actions
}

pub data NotReady { why: Text, screen: Text }

// `screen` is only kept until the build is ready, when the ledger takes it over.
type Session {
  pty: Pty,
  emulator: Emulator,
  screen: Screen,
  workload: Workload = Workload.new(),
  // How much input there was with no key typed, with one, and so on.
  input_sizes: List<Size> = [0],
}

pub fn run(command: [Text], plan: Plan) -> Trial {
  claim if succeeds { result.results.size == plan.keys.size }
  claim if succeeds {
    last Pty.stop returned ending and result.crash == ending.crash
  }

  emulator = Emulator.new(plan.settings.columns, plan.settings.rows)
  var session = Session {
    pty: Pty.start(command, plan.settings),
    screen: emulator.screen(),
    emulator,
  }

  match session.wait_until_ready(plan) {
    :done => {}
    :timed_out => fail NotReady {
      why: "it wasn't ready after {plan.settings.startup}",
      screen: session.screen.text(),
    }
    :closed => fail NotReady {
      screen: session.screen.text(),
      why: "it ended with {(take session.pty).stop().text} before it was ready",
    }
  }

  var ledger = Ledger.new(plan.keys, plan.settings.timeout, session.screen)
  is_complete = session.type_keys(edit ledger, plan)
  had_echo_on = session.pty.had_echo_on
  ending = (take session.pty).stop()
  Trial {
    own_work: session.workload.sum_up(plan.keys, ledger.results),
    results: ledger.results,
    had_echo_on,
    early_end: if is_complete { none } else { ending.text },
    crash: ending.crash,
  }
}

type Startup = done | timed_out | closed

fn Session.wait_until_ready(edit self, plan: Plan) -> Startup {
  deadline = Clock.monotonic() + plan.settings.startup
  loop {
    left = deadline - Clock.monotonic()
    if left <= 0s { return :timed_out }

    output = @pty.receive(left)?.output else return :closed
    for piece in redraws(output) { @screen = @emulator.draw(piece) else continue }
    _ = @answer_queries()
    if not output.is_empty() and plan.ready.is_on(@screen) { return :done }
  }
}

// Types each key when it's due, whatever has become of the keys before it. Returns false if the
// build went away while keys were still waiting or still to come.
fn Session.type_keys(edit self, edit ledger: Ledger, plan: Plan) -> Bool {
  proved require ledger.typed_count == 0

  // The plan's keys are typed in order, once each, and none before it's due.
  claim before Session.press(_, key) {
    plan.keys.get(Session.press.calls.size) == key
      and last time_since returned now
      and key.due <= now
  }

  // No wait for output is allowed to run past the time when the next key is due.
  claim before Pty.receive(_, limit) {
    if plan.keys.get(Session.press.calls.size) is some(next) {
      last time_since returned now and limit <= max(next.due - now, 0s)
    }
  }

  claim never uses tasks except [Pty.receive]
  claim never uses Timer except [Pty.receive]
  claim never uses Net except [Pty.send, Pty.receive]

  // A key that's due waits for one redraw to be judged at most, however many were read at once.
  claim before Emulator.draw(_, _) {
    after Emulator.draw(_, _) returned _ { Session.type_due_keys called }
  }

  // A key is judged by all the output that's read after it's typed, and by none from before.
  claim before Pty.receive(_, _) { Ledger.note_typed.calls.size == Session.press.calls.size }
  claim before Ledger.note_output(_, _, _, _) {
    after Ledger.note_typed(_, _) returned _ { Pty.receive called }
  }

  // No output is judged until it has been checked for the echo.
  claim before Ledger.note_output(_, _, _, _) {
    after Pty.receive(_, _) returned some(got) { Pty.rule_out_echo(_, got.output, _) returned _ }
  }

  claim if succeeds and result { Session.press.calls.size == plan.keys.size }

  // The trial isn't called complete while a key still has time to finish.
  claim if succeeds and result and ledger.deadline() is some(end) {
    last time_since returned now and end <= now
  }

  claim if succeeds and result { ledger.typed_count == plan.keys.size }

  // Only the build's going away can cut it short, and only while a key is to come or has time left.
  claim if succeeds and not result { last Pty.receive returned none }
  claim if succeeds and not result and Session.press.calls.size == plan.keys.size {
    ledger.deadline() is some(end) and last time_since returned now and now < end
  }

  start = Clock.monotonic()
  var typed_at = List<Duration>()
  loop {
    invariant typed_at.size == Session.press.calls.size and typed_at.size <= plan.keys.size
    invariant ledger.typed_count == Ledger.note_typed.calls.size

    @type_due_keys(plan.keys, start, edit typed_at)
    for time in typed_at[ledger.typed_count..] { ledger.note_typed(time) }

    next = plan.keys.get(typed_at.size)
    wake = next?.due else max(plan.length, ledger.deadline() else 0s)
    left = wake - time_since(start)
    if left <= 0s and next is none { return true }

    received = @pty.receive(max(left, 0s))
    now = time_since(start)
    Received { output, was_waiting } =
      received else return next is none and (ledger.deadline() else now) <= now
    @pty.rule_out_echo(output, @input_sizes[ledger.progress])
    for index, piece in redraws(output) {
      invariant typed_at.size == Session.press.calls.size and typed_at.size <= plan.keys.size

      // The ledger hears of these keys afterward, since this output was read before them.
      if index > 0 { @type_due_keys(plan.keys, start, edit typed_at) }
      ledger.note_output(now, piece.size, @emulator.draw(piece))
    }

    had_query = @answer_queries()
    end = time_since(start)
    @workload.add(Spell { start: now, end, output_size: output.size, was_waiting, had_query })
  }
}

// Returns whether the build had asked its terminal anything.
fn Session.answer_queries(edit self) -> Bool {
  replies = @emulator.take_replies()
  @pty.send(replies)
  not replies.is_empty()
}

// Types the keys that have come due. `typed_at` has the time of each key that has been typed.
fn Session.type_due_keys(
  edit self,
  keys: [Key],
  start: MonotonicTime,
  edit typed_at: List<Duration>,
) {
  claim if succeeds and keys.get(typed_at.size) is some(next) {
    last time_since returned now and now < next.due
  }

  while keys.get(typed_at.size) is some(key) {
    // The clock is read first, since the write may give this core to the build.
    now = time_since(start)
    if now < key.due { return }

    @press(key)
    typed_at.push(now)
  }
}

fn Session.press(edit self, key: Key) {
  @pty.send(key.strokes.flat_map(stroke => @emulator.encode(stroke)))
  @input_sizes.push(@pty.input_size())
}

fn time_since(start: MonotonicTime) -> Duration { Clock.monotonic() - start }
