// What the server remembers across connections and restarts.
import bitset { BitSet }
import server/rules
import server/saved_state
import server/store
import ./habits { Habits, Position, Step }
import ./image { Edition }
import ./protocol { Name, Refusal }
import ./score { Tally }

const max_machines = 10_000
const max_removals_per_change = 10_000

// A machine's latest start, which lasts from one wipe to the next.
pub data Start {
  id: Name,
  edition: Edition,
  began: Moment,
  progress: Progress,
  completed: Moment? = none,
}

// `missing` counts the blocks that the machine isn't known to have.
pub data Progress { missing: Size, position: Position = habits.beginning, tally: Tally = Tally {} }

// Which of a run of blocks a machine has written, with a bit for each.
data WrittenPage { words: List<u64> }

const words_per_page = 64
const blocks_per_page = 64 * words_per_page

// What a connection has to save.
pub data Update { written: BitSet = BitSet(), progress: Progress? = none, steps: List<Step> = [] }

pub type State {
  pub readonly starts: store.Table<Name, Start> = store.Table(max_rows: max_machines),
  written: store.Table<(Name, Size), WrittenPage> = store.Table(),
  pub readonly habits: Habits = Habits(),
  learned_from: Edition? = none,
  pub readonly wiped_tally: Tally = Tally {},  // The sum over the starts that a wipe has ended.
}

pub State is store.Tables

pub State is saved_state.Stored {
  fn rules(before: State, after: State, edit tx: saved_state.Tx) {
    keeps_writes = after.written.all_changes(before.written, (key, was, now) => {
      is_wiped = before.starts.get(key.0)?.id != after.starts.get(key.0)?.id
      is_wiped or bits_of(now).has_all(bits_of(was))
    })

    tx.guard_rule("a written block is only forgotten when its machine is wiped", keeps_writes)
  }
}

fn bits_of(page: WrittenPage?) -> BitSet {
  if page is some(found) { BitSet.of_words(found.words) } else { BitSet() }
}

pub fn State.new() -> State { State {} }

pub const database = saved_state.Database<State>.new()

// Forgets the habits if they were learned from another image, where the same numbers meant other
// blocks. This has to finish before any machine connects.
pub fn adopt_edition(edition: Edition) {
  while database.state().learned_from != edition {
    database.change(rules.no_caller(), (state, _) => {
      if state.habits.forget(max_removals_per_change) { state.learned_from = edition }
    })
  }
}

// Resumes the machine's start if it has this id. Any other id means that the machine was wiped.
pub fn State.connect(edit self, machine: Name, id: Name, edition: Edition, now: Moment) -> Start {
  match @starts.get(machine) {
    some(start) if start.id == id => {
      // The blocks of two images would make a disk that is neither of them.
      if start.edition != edition { fail Refusal.other_image }
      return start
    }
    some(wiped) => {
      @wiped_tally = @wiped_tally.plus(wiped.progress.tally)
      _ = @written.remove_range(:under(machine))
    }
    none => if @starts.size() >= max_machines { fail Refusal.full }
  }

  start = Start { id, edition, began: now, progress: Progress { missing: edition.block_count } }
  @starts.put(machine, start)
  start
}

// A save whose outcome is unknown can be repeated. That only gives its steps some extra weight.
pub fn State.record(edit self, machine: Name, update: Update, now: Moment) {
  @add_writes(machine, update.written)
  for step in update.steps { @habits.learn(step) }
  if update.progress is some(progress) {
    edit start = @starts.get_to_edit(machine) else panic("a machine connects before it reports")
    start.progress = progress
    start.completed = if progress.missing == 0 { start.completed else now } else { none }
  }
}

fn State.add_writes(edit self, machine: Name, blocks: BitSet) {
  var number = 0
  for words in blocks.key().chunks(words_per_page) {
    if words.any(word => word != 0) {
      var bits = bits_of(@written.get((machine, number)))
      bits.add_all(BitSet.of_words(copy words))
      @written.put((machine, number), WrittenPage { words: copy bits.key() })
    }

    number += 1
  }
}

// The blocks that the machine has written since it was last wiped.
pub fn State.written_by(self, machine: Name) -> BitSet {
  var blocks = BitSet()
  for row in @written.all().under(machine) {
    first = row.key().1 * blocks_per_page
    for offset in bits_of(row.value()).list() { blocks.add(first + offset) }
  }

  blocks
}
