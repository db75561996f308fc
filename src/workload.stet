// Says how much of a delay may be the tool's own work. While it judges some output, it can't read
// more, answer a query or type the next key.
import ./ledger { Delays, KeyResult }
import ./plan { Key }

// The kernel hands over 4 KB at a time, and soon makes a build wait if nobody takes it.
const max_unread_output = 4000

// The work that follows one read. Times are counted from when the build was ready.
pub data Spell {
  start: Duration,
  end: Duration,
  output_size: Size,
  was_waiting: Bool,  // The output was there before the tool came to read it.
  had_query: Bool,
}

// A build that went on drawing through a spell, and had room to, wasn't held up by it. Any other
// may have been, if only because the tool had its core.
fn Spell.may_hold_up_build(self, next: Spell) -> Bool {
  not next.was_waiting or next.output_size > max_unread_output or @had_query or next.had_query
}

// `held_before` is the length of the earlier spells that may have held up the build.
data Entry { spell: Spell, held_before: Duration }

pub type Workload { entries: List<Entry> = [], longest_spell: Duration = 0s }

pub fn Workload.new() -> Workload { Workload {} }

// Spells have to be added in order.
pub fn Workload.add(edit self, spell: Spell) {
  @longest_spell = max(@longest_spell, spell.end - spell.start)
  if spell.output_size == 0 { return }  // There was nothing to judge.

  var held_before = 0s
  if @entries.last() is some(last) {
    held_before = last.held_before
    if last.spell.may_hold_up_build(spell) { held_before += last.spell.end - last.spell.start }
  }

  @entries.push(Entry { spell, held_before })
}

// Returns the most that the work can have added to a delay that runs between these times.
fn Workload.share_of(self, due: Duration, read_at: Duration) -> Duration {
  from = @entries.partition_point(entry => entry.spell.end <= due)
  to = @entries.partition_point(entry => entry.spell.start < read_at)
  if from >= to { return 0s }

  // The first spell may have made the key late, and the last may have left its output unread.
  (first, last) = (@entries[from], @entries[to - 1])
  ends = first.spell.time_within(due, read_at)
  if from == to - 1 { return ends }

  between = last.held_before - @entries[from + 1].held_before
  ends + between + last.spell.time_within(due, read_at)
}

fn Spell.time_within(self, from: Duration, to: Duration) -> Duration {
  min(@end, to) - max(@start, from)
}

// What's kept of the work once a trial is over.
pub data OwnWork {
  longest_spell: Duration = 0s,
  shares: List<Delays> = [],  // The most that it can have added to each key's delays.
}

pub const no_share = Delays { first_response: 0s, completed: 0s }

pub fn Workload.sum_up(self, keys: [Key], results: [KeyResult]) -> OwnWork {
  shares = List.filled_by(keys.size, index => {
    due = keys[index].due
    delays = results[index].outcome.delays() else return no_share
    Delays {
      first_response: @share_of(due, due + delays.first_response),
      completed: @share_of(due, due + delays.completed),
    }
  })

  OwnWork { longest_spell: @longest_spell, shares }
}

// Returns the results with each delay as short as it may really have been.
pub fn OwnWork.taken_off(self, take results: List<KeyResult>) -> List<KeyResult> {
  for index, share in @shares {
    if edit results[index].outcome is :answered(delays) | :merged(delays) {
      delays.first_response -= share.first_response
      delays.completed -= share.completed
    }
  }

  results
}
