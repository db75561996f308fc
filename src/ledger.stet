// Decides what became of each key. Times are counted from when the build was ready.
import ./change { Change }
import ./overdue { Overdue }
import ./plan { Key, is_due_in_order }
import ./screen { Screen }

// Both are counted from when the key was due, and not from when it was typed or read.
pub data Delays { first_response: Duration, completed: Duration }

// A merged key was finished by a redraw that also finished a later key.
pub type Outcome = answered(Delays) | merged(Delays) | unanswered

pub fn Outcome.delays(self) -> Delays? {
  match self {
    :answered(delays) | :merged(delays) => delays
    :unanswered => none
  }
}

pub data KeyResult {
  outcome: Outcome = :unanswered,
  bytes: Int = 0,
  lateness: Duration? = none,   // How long after it was due it was typed, if it ever was.
  was_on_screen: Bool = false,  // Whether its change was on the screen before it was typed.
}

// A key that has been typed, and may still finish in time.
data Waiting { index: Size, is_on_screen: Bool, first_output: Duration? = none }

pub type Ledger {
  keys: [Key],
  timeout: Duration,
  screen: Screen,      // What the last redraw left showing.
  now: Duration = 0s,  // When the last key or output was recorded.
  pub readonly results: List<KeyResult>,
  pub readonly typed_count: Size = 0,
  waiting: List<Waiting> = [],
  overdue: Overdue = Overdue.new(),  // A redraw can still count for these, but can't finish them.
  pub readonly progress: Size = 0,  // The build has passed the keys before this, finished or not.
  settled: Screen,  // What was showing when it was last seen to reach a key, or had none to do.
}
  claim @results.size == @keys.size and @overdue.end <= @typed_count <= @keys.size
  claim every key in @waiting {
    @overdue.end <= key.index < @typed_count and @results[key.index].outcome is :unanswered
  }
  claim every key in @waiting { key.is_on_screen == @keys[key.index].change.is_on(@screen) }
  claim every key in @waiting {
    0s <= @keys[key.index].due <= (key.first_output else @now) <= @now
  }
  claim every index in @typed_count..@results.size { @results[index].outcome is :unanswered }
  claim is_in_order(@waiting)
  // No key is forgotten while it can still finish.
  claim every index in 0..@typed_count {
    if @results[index].outcome is :unanswered and @now - @keys[index].due <= @timeout {
      is_waiting(@waiting, index)
    }
  }

spec fn is_in_order(waiting: [Waiting]) -> Bool {
  every later in 0..waiting.size {
    every earlier in 0..later { waiting[earlier].index < waiting[later].index }
  }
}

spec fn is_waiting(waiting: [Waiting], index: Int) -> Bool {
  any key in waiting { key.index == index }
}

pub fn Ledger.new(keys: [Key], timeout: Duration, take screen: Screen) -> Ledger {
  claim result.keys == keys and result.timeout == timeout and result.screen == screen
  claim result.typed_count == 0 and result.progress == 0 and result.settled == screen
  claim every key in result.results { key.bytes == 0 }

  Ledger { keys, timeout, screen, settled: screen, results: List.filled(keys.size, KeyResult {}) }
}

// Returns when the last key that's still waiting runs out of time.
pub fn Ledger.deadline(self) -> Duration? {
  claim every index in 0..@typed_count {
    if is_due_in_order(@keys) and @is_open(index, @now) {
      result is some(end) and @keys[index].due + @timeout <= end
    }
  }

  newest = try @waiting.last()
  @keys[newest.index].due + @timeout
}

// Records that the next key has been typed.
pub fn Ledger.note_typed(edit self, now: Duration) {
  require @typed_count < @keys.size
  require now >= @now and now >= @keys[@typed_count].due >= 0s
  claim every index, result_now in @results { result_now.outcome == (old @results)[index].outcome }
  claim every index, result_now in @results { result_now.bytes == (old @results)[index].bytes }
  claim @typed_count == old @typed_count + 1
  claim @progress == old @progress and @screen == old @screen and @settled == old @settled

  @now = now
  index = @typed_count
  is_on_screen = @keys[index].change.is_on(@screen)
  @results[index].lateness = now - @keys[index].due
  @results[index].was_on_screen = is_on_screen
  @waiting.push(Waiting { index, is_on_screen })
  @typed_count += 1
}

spec fn is_changed(before: [KeyResult], after: [KeyResult], index: Int) -> Bool {
  0 <= index < min(before.size, after.size) and before[index].outcome != after[index].outcome
}

spec fn is_new(key: Key, before: Screen, after: Screen) -> Bool {
  key.change.is_on(after) and not key.change.is_on(before)
}

spec fn is_implied(before: [KeyResult], after: [KeyResult], keys: [Key], index: Int) -> Bool {
  is_changed(before, after, index + 1) and index + 1 < keys.size and keys[index + 1].proves_previous
}

spec fn is_charged(before: [KeyResult], after: [KeyResult], charged: Int, size: Int) -> Bool {
  after.size == before.size and every index in 0..after.size {
    after[index].bytes == before[index].bytes + if index == charged { size } else { 0 }
  }
}

spec fn shows_ends(keys: [Key], from: Int, to: Int, screen: Screen) -> Bool {
  every index, key in keys {
    if from <= index < to and key.ends_action { key.change.is_on(screen) }
  }
}

// Whether the key has been typed, hasn't finished, and still has time.
spec fn Ledger.is_open(self, index: Int, now: Duration) -> Bool {
  0 <= index < @typed_count
    and @results[index].outcome is :unanswered
    and now - @keys[index].due <= @timeout
}

// Whether a redraw can't count for any earlier key that expects the same change.
spec fn Ledger.is_first_in_line(self, index: Int, now: Duration) -> Bool {
  index < @keys.size and every earlier in 0..index {
    if earlier >= @progress or @is_open(earlier, now) {
      @keys[earlier].change != @keys[index].change
    }
  }
}

// Whether the screen shows the end of each action that's on the way to this key, from each key that
// it shows the change of, starting with `next`.
spec fn is_in_reach(keys: [Key], next: Int, index: Int, screen: Screen) -> Bool {
  every earlier, key in keys {
    if next <= earlier < index and key.change.is_on(screen) {
      shows_ends(keys, earlier, index, screen)
    }
  }
}

// Whether the screen may only be the settled one again, since that had this key's change too, and
// this one doesn't show the end of each action that's on the way to the key.
spec fn Ledger.is_repeat(self, index: Int, screen: Screen) -> Bool {
  0 <= index < @keys.size
    and @keys[index].change.is_on(@settled)
    and not shows_ends(@keys, @progress, index, screen)
}

spec fn is_first_shown(keys: [Key], next: Int, index: Int, screen: Screen) -> Bool {
  every earlier, key in keys {
    if next <= earlier <= index { key.change.is_on(screen) == (earlier == index) }
  }
}

// Records that the build wrote `size` bytes. `screen` is what they left showing, or none if they
// were only part of a synchronized update.
pub fn Ledger.note_output(edit self, now: Duration, size: Size, screen: Screen?) {
  require now >= @now
  claim every index in 0..@results.size {
    if is_changed(old @results, @results, index) {
      // A key's outcome is decided once, after it's typed, and timed from when it was due.
      (old @results)[index].outcome is :unanswered
        and index < @typed_count
        and @results[index].outcome is :answered(delays) | :merged(delays)
        and delays.completed == now - @keys[index].due
        and 0s <= delays.first_response <= delays.completed <= @timeout
    }
  }

  // No key finishes without proof: its own change is new, or that of a key that finishes with it.
  claim every index in 0..@results.size {
    if is_changed(old @results, @results, index) {
      screen is some(shown)
        and (is_new(@keys[index], old @screen, shown)
          or is_implied(old @results, @results, @keys, index))
    }
  }

  // A build that draws its old screen again hasn't got to the later keys that come back to it.
  claim every index in 0..@results.size {
    if is_changed(old @results, @results, index) and screen is some(shown) {
      not (old self).is_repeat(index, shown) or is_implied(old @results, @results, @keys, index)
    }
  }

  claim @settled
    == if @progress != old @progress or @progress == @typed_count { @screen } else { old @settled }

  // The last key that a redraw finishes is answered, and the others are merged.
  claim every index in 0..@results.size {
    if is_changed(old @results, @results, index) {
      (@results[index].outcome is :merged(_))
        == any later in index + 1..@results.size { is_changed(old @results, @results, later) }
    }
  }

  // Progress never goes back, and passes every key that finishes.
  claim old @progress <= @progress
    and every index in @progress..@results.size { not is_changed(old @results, @results, index) }

  // It never runs ahead: it only moves to just past a typed key that the redraw shows, and can
  // count for. That key's change is new, or else it's the first that's shown and a later one's is
  // new.
  claim if @progress != old @progress {
    reached = @progress - 1
    screen is some(shown)
      and 0 <= reached < @typed_count
      and is_in_reach(@keys, old @progress, reached, shown)
      and (is_new(@keys[reached], old @screen, shown)
        or (is_first_shown(@keys, old @progress, reached, shown)
          and any later in reached..@typed_count { is_new(@keys[later], old @screen, shown) }))
  }

  claim @screen == (screen else old @screen)

  // Once a key has been typed, all of the bytes go to one typed key, and none to any other.
  claim if @typed_count == 0 {
    @results == old @results
  } else {
    any index in 0..@typed_count { is_charged(old @results, @results, index, size) }
  }

  // A redraw that may be for a key which the build hadn't been seen to reach finishes no key of a
  // later action, unless it also shows the end of each action on the way.
  claim every index in 0..@results.size {
    if is_changed(old @results, @results, index) and screen is some(shown) {
      is_in_reach(@keys, old @progress, index, shown)
    }
  }

  // Otherwise a key finishes whenever its change appears in time, unless an earlier key gets it.
  claim every index in 0..@typed_count {
    if screen is some(shown)
        and (old self).is_open(index, now)
        and is_new(@keys[index], old @screen, shown)
        and (old self).is_first_in_line(index, now)
        and is_in_reach(@keys, old @progress, index, shown)
        and not (old self).is_repeat(index, shown) {
      is_changed(old @results, @results, index)
    }
  }

  // So does each key that a finished one proves.
  claim every index in 0..@typed_count {
    if (old self).is_open(index, now) and is_implied(old @results, @results, @keys, index) {
      is_changed(old @results, @results, index)
    }
  }

  @advance(now)
  progress_before = @progress
  var fresh = if screen is some(shown) { @find_appeared(shown) } else { [] }
  fresh = @without_repeats(fresh)
  prove every index in 0..@typed_count {
    if screen is some(shown)
        and (old self).is_open(index, now)
        and is_new(@keys[index], old @screen, shown)
        and not (old self).is_repeat(index, shown) {
      fresh.has(index)
    }
  }

  prove every index in fresh {
    if (old self).is_first_in_line(index, now) { is_oldest(@keys, fresh, index) }
  }

  appeared = oldest_for_each_change(@keys, fresh)
  if screen is some(shown) and appeared.last() is some(newest) {
    (oldest, furthest) = keys_in_reach(@keys, @progress, newest, shown)
    proved = appeared.filter(index => index <= furthest)

    // If none is left, the oldest key's change was on the screen already, so it can't finish yet.
    counted = proved.last() else oldest
    prove every index in proved { is_new(@keys[index], old @screen, shown) }
    prove every index in proved { not (old self).is_repeat(index, shown) }
    prove every index in 0..@typed_count {
      if (old self).is_open(index, now)
          and is_new(@keys[index], old @screen, shown)
          and not (old self).is_repeat(index, shown)
          and (old self).is_first_in_line(index, now) {
        appeared.has(index) and index <= newest
      }
    }

    prove every index in appeared {
      is_in_reach(@keys, old @progress, index, shown) == proved.has(index)
    }

    @finish(proved, counted, size)
  } else if @typed_count > 0 {
    charged = @key_being_drawn()
    @results[charged].bytes += size
    prove is_charged(old @results, @results, charged, size)
  }

  if @progress != progress_before or @progress == @typed_count { @settled = @screen }
}

// Moves on to the time of some output. The keys that have run out of time stop waiting, and the
// others have now seen output.
fn Ledger.advance(edit self, now: Duration) {
  require now >= @now
  claim @now == now and @overdue.passed == @progress
  claim every key in @waiting { now - @keys[key.index].due <= @timeout }

  for at, key in @waiting {
    invariant every later in at..@waiting.size { @overdue.end <= @waiting[later].index }
    invariant every earlier in 0..at { now - @keys[@waiting[earlier].index].due > @timeout }

    if now - @keys[key.index].due <= @timeout { break }
    @overdue.add(key.index, @keys[key.index].change)
  }

  @overdue.forget_before(@progress)
  @waiting.retain(key => now - @keys[key.index].due <= @timeout)
  for edit key in @waiting { key.first_output = key.first_output else now }
  @now = now
}

// Returns the first and last keys that a redraw can count for, among those from `next` to `newest`.
// A plan may come back to a screen, so the first is the oldest whose change it shows. From there it
// only reaches into the next action if it also shows how the one before ends.
fn keys_in_reach(keys: [Key], next: Size, newest: Size, screen: Screen) -> (Size, Size) {
  require newest < keys.size
  proved require keys[newest].change.is_on(screen)
  claim result.0 <= result.1 <= newest
  claim is_first_shown(keys, next, result.0, screen)
  claim every index in 0..=newest {
    (index <= result.1) == is_in_reach(keys, next, index, screen)
  }

  oldest = find_key(keys, next, newest, key => key.change.is_on(screen))
  (oldest, find_unshown_end(keys, oldest, newest, screen))
}

// Returns the first key in from..to that ends an action and isn't shown, or else `to`.
fn find_unshown_end(keys: [Key], from: Size, to: Size, screen: Screen) -> Size {
  claim every index in 0..=to { (index <= result) == shows_ends(keys, from, index, screen) }

  find_key(keys, from, to, key => key.ends_action and not key.change.is_on(screen))
}

// Returns the first key in from..to that passes the test, or else `to`.
fn find_key(keys: [Key], from: Size, to: Size, is_wanted: fn(Key) -> Bool) -> Size {
  for index in from..to {
    if is_wanted(keys[index]) { return index }
  }

  to
}

// Moves on to this screen. Returns the overdue and waiting keys whose changes are new, in order.
fn Ledger.find_appeared(edit self, screen: Screen) -> List<Size> {
  proved require every key in @waiting { @now - @keys[key.index].due <= @timeout }
  claim every index in result {
    index < @keys.size and is_new(@keys[index], old @screen, screen)
  }

  claim @screen == screen and result.is_sorted()
  claim every key in @waiting { @now - @keys[key.index].due <= @timeout }
  claim every index in result {
    (old @overdue).passed <= index < @overdue.end or is_waiting(@waiting, index)
  }

  claim every key in @waiting {
    if is_new(@keys[key.index], old @screen, screen) { result.has(key.index) }
  }

  var appeared = @overdue.find_appeared(@keys, @screen, screen)
  for at, edit key in @waiting {
    invariant every index in appeared { at == @waiting.size or index < @waiting[at].index }

    is_on_screen = @keys[key.index].change.is_on(screen)
    if is_on_screen and not key.is_on_screen { appeared.push(key.index) }
    key.is_on_screen = is_on_screen
  }

  @screen = screen
  appeared
}

// A busy build may hide its cursor or clear its screen, and then put back what was there. So a
// change that was on the settled screen only counts if the actions before it are seen to have
// ended.
fn Ledger.without_repeats(self, appeared: [Size]) -> List<Size> {
  proved require appeared.is_sorted() and every index in appeared { index < @keys.size }
  claim result.is_sorted()
  claim every index in result { appeared.has(index) and not @is_repeat(index, @screen) }
  claim every index in appeared { result.has(index) or @is_repeat(index, @screen) }

  newest = appeared.last() else return []
  furthest = find_unshown_end(@keys, @progress, newest, @screen)
  appeared.filter(index => index <= furthest or not @keys[index].change.is_on(@settled))
}

spec fn is_oldest(keys: [Key], among: [Size], index: Int) -> Bool {
  every other in among {
    if other < index < keys.size { keys[other].change != keys[index].change }
  }
}

// A menu that opens once proves only the oldest of the keys that were to open it.
fn oldest_for_each_change(keys: [Key], appeared: [Size]) -> List<Size> {
  proved require appeared.is_sorted() and every index in appeared { index < keys.size }
  claim result.is_sorted() and every index in result { appeared.has(index) }
  claim every index in appeared {
    if is_oldest(keys, appeared, index) { result.has(index) }
  }

  var oldest = List<Size>(), taken = Set<Change>()
  for at, index in appeared {
    invariant oldest.is_sorted() and every kept in oldest { appeared[..at].has(kept) }
    invariant every change: Change {
      if taken.has(change) {
        any kept in oldest { keys[kept].change == change }
      }
    }

    invariant every done in appeared[..at] {
      any kept in oldest { kept <= done and keys[kept].change == keys[done].change }
    }

    if taken.add(keys[index].change) { oldest.push(index) }
  }

  oldest
}

// Finishes the keys whose changes appeared, and the earlier keys that those prove too. The
// redraw and its `size` bytes count for the key `counted`.
fn Ledger.finish(edit self, proved: [Size], counted: Size, size: Size) {
  require proved.all(index => index <= counted)
  proved require counted < @typed_count
  proved require proved.is_empty()
    or (proved.has(counted) and (counted < @overdue.end or is_waiting(@waiting, counted)))
  proved require every key in @waiting { @now - @keys[key.index].due <= @timeout }
  claim is_charged(old @results, @results, counted, size)
  claim every index in 0..@results.size {
    if is_changed(old @results, @results, index) {
      (old @results)[index].outcome is :unanswered
        and index < @typed_count
        and @results[index].outcome is :answered(delays) | :merged(delays)
        and delays.completed == @now - @keys[index].due
        and 0s <= delays.first_response <= delays.completed <= @timeout
    }
  }

  claim every index in 0..@results.size {
    if is_changed(old @results, @results, index) {
      index <= counted and (proved.has(index) or is_implied(old @results, @results, @keys, index))
    }
  }

  claim every key in old @waiting {
    if proved.has(key.index) or is_implied(old @results, @results, @keys, key.index) {
      is_changed(old @results, @results, key.index)
    }
  }

  claim every index in 0..@results.size {
    if is_changed(old @results, @results, index) {
      (@results[index].outcome is :merged(_)) == (index != counted)
        and is_changed(old @results, @results, counted)
    }
  }

  claim @progress == max(old @progress, counted + 1)

  var implied: Size? = none
  for at, key in reverse @waiting {
    invariant every index in 0..@results.size {
      if is_changed(old @results, @results, index) {
        at < @waiting.size and index >= @waiting[at].index
      }
    }

    invariant if at < @waiting.size
        and @waiting[at].index > 0
        and is_implied(old @results, @results, @keys, @waiting[at].index - 1) {
      implied is some(index) and index + 1 == @waiting[at].index
    }

    // The loop runs backward, so `counted` is the first to finish, and the others merge into it.
    invariant every index in 0..@results.size {
      if is_changed(old @results, @results, index) { is_changed(old @results, @results, counted) }
    }

    invariant if implied is some(index) { is_implied(old @results, @results, @keys, index) }

    if not proved.has(key.index) and implied != key.index { continue }

    due = @keys[key.index].due
    first_output = key.first_output else panic("every waiting key has seen this output")
    delays = Delays { first_response: first_output - due, completed: @now - due }
    @results[key.index].outcome = if key.index == counted {
      :answered(delays)
    } else {
      :merged(delays)
    }

    implied = if @keys[key.index].proves_previous { Size.of(key.index - 1) } else { none }
  }

  @waiting.retain(key => @results[key.index].outcome is :unanswered)
  for edit key in @waiting {
    // The output so far was for an earlier key, so this one hasn't had a response yet.
    if key.index > counted { key.first_output = none }
  }

  @progress = max(@progress, counted + 1)
  @results[counted].bytes += size
}

// Output that counts for no key is for the oldest waiting key that the build hasn't reached the end
// of. If there's none, it's the tail of the last key's redraw.
fn Ledger.key_being_drawn(self) -> Int {
  @waiting.first_where(key => key.index >= @progress)?.index else (@typed_count - 1)
}
