// What the server remembers across connections and restarts.
import bitset { BitSet }
import server/rules
import server/saved_state
import server/store
import ./blocks { Block }
import ./habits { Habits, Position, Step }
import ./image { Edition }
import ./pages { Pages, or_blank }
import ./protocol { Name, Refusal }
import ./score { Counted, Event, Tally }

const max_machines = 10_000
const max_ended_ids = 3  // No HELLO is held up on the network for more wipes than this.
const max_removals_per_change = 10_000

// A machine's latest start, which lasts from one wipe to the next.
pub data Start {
  id: Name,
  edition: Edition,
  began: Moment,
  progress: Progress,
  completed: Moment? = none,
  ended_ids: List<Name> = [],  // Those of the starts just before this one, the latest first.
}

// `missing` counts the blocks that the machine isn't known to have.
pub data Progress { missing: Size, position: Position = habits.beginning, tally: Tally = Tally {} }

// What a connection has to save. `events` are those that the progress's tally has taken in since
// the last update.
pub data Update {
  written: BitSet = BitSet(),
  progress: Progress? = none,
  events: Counted = Counted {},
  steps: List<Step> = [],
}

pub type State {
  pub readonly starts: store.Table<Name, Start> = store.Table(max_rows: max_machines),
  written: Pages = store.Table(),
  reads: Pages = store.Table(),  // With `predictions`, what each start's tally has taken in.
  predictions: Pages = store.Table(),
  taught: Pages = store.Table(),  // The reads of each start that have been learned from.
  pub readonly habits: Habits = Habits(),
  pub readonly learned_from: Edition? = none,
  pub readonly wiped_tally: Tally = Tally {},  // The sum over the starts that a wipe has ended.
}

pub State is store.Tables

pub State is saved_state.Stored {
  fn rules(before: State, after: State, edit tx: saved_state.Tx) {
    keeps_writes = after.written.all_changes(before.written, (key, was, now) => {
      is_wiped = before.starts.get(key.0)?.id != after.starts.get(key.0)?.id
      is_wiped or or_blank(now).has_all(or_blank(was))
    })

    kept_writes =
      tx.keeps_rule("a written block is only forgotten when its machine is wiped", keeps_writes)
    proved require kept_writes

    is_honest = after.starts.all_changes(before.starts, (_, _, now) => {
      now?.completed is none or now?.progress.missing == 0
    })

    kept_honest = tx.keeps_rule("a copy is only complete when no block is missing", is_honest)
    proved require kept_honest
  }
}

// Whether it's saved that the machine has written this block.
pub spec fn State.has_written(self, machine: Name, block: Block) -> Bool {
  pages.has(@written, machine, block)
}

// Whether the saved tally of the machine's start has taken in this event.
pub spec fn State.has_counted(self, machine: Name, event: Event) -> Bool {
  match event {
    :read(block) => pages.has(@reads, machine, block)
    :prediction(block) => pages.has(@predictions, machine, block)
  }
}

pub fn State.new() -> State { State {} }

pub const database = saved_state.Database<State>.new()

// Forgets the habits if they were learned from another image, where the same numbers meant other
// blocks. This has to finish before any machine is served.
pub fn adopt_edition(edition: Edition) {
  while database.state().learned_from != edition {
    database.change(rules.no_caller(), (state, _) => {
      if state.habits.forget(max_removals_per_change) { state.learned_from = edition }
    })
  }
}

// Data from before reads were saved only has each start's last one, which a machine repeats if its
// connection broke while it waited. This has to finish before any machine connects.
pub fn adopt_last_reads() {
  database.change(rules.no_caller(), (state, tx) => {
    tx.allow_when_full()
    for (machine, start) in state.starts.all().to_list() {
      block = Block.of(start.progress.position) else continue
      if not pages.contains(state.reads, machine, block) {
        pages.add(edit state.reads, machine, BitSet.of([block]))
      }
    }
  })
}

// Whether a recent wipe ended the machine's start with this id.
pub fn State.has_ended(self, machine: Name, id: Name) -> Bool {
  @starts.get(machine) is some(start) and start.ended_ids.has(id)
}

// Resumes the machine's start if it has this id. A new id means that the machine was wiped.
pub fn State.connect(edit self, machine: Name, id: Name, edition: Edition, now: Moment) -> Start {
  spec is_resumed = (old @starts).row(machine)?.id == id

  // A wipe forgets all of the machine's writes, and nothing else is forgotten.
  claim every name: Name {
    every block: Block {
      @has_written(name, block)
        == ((old self).has_written(name, block) and (name != machine or is_resumed or fails))
    }
  }

  // The same goes for what has been counted.
  claim every name: Name {
    every event: Event {
      @has_counted(name, event)
        == ((old self).has_counted(name, event) and (name != machine or is_resumed or fails))
    }
  }

  // A resumed start is as it was, and a new one lacks every block.
  claim @starts.differs_only_at(old @starts, machine)
  claim if succeeds {
    @starts.row(machine) == result and result.id == id and result.edition == edition
  }

  claim if fails or is_resumed {
    identical(self, old self)
  } else {
    result.progress == Progress { missing: edition.block_count } and result.completed is none
  }

  // A wiped start's counts stay in the totals.
  claim if succeeds and not is_resumed {
    @wiped_tally
      == (old @wiped_tally).plus((old @starts).row(machine)?.progress.tally else Tally {})
  }

  claim fails == match (old @starts).row(machine) {
    some(start) => start.ended_ids.has(id) or (is_resumed and start.edition != edition)
    none => (old @starts).size() >= max_machines
  }

  if @has_ended(machine, id) { fail Refusal.old_start }

  var ended_ids = List<Name>()
  match @starts.get(machine) {
    some(start) if start.id == id => {
      // The blocks of two images would make a disk that is neither of them.
      if start.edition != edition { fail Refusal.other_image }
      return start
    }
    some(wiped) => {
      @wiped_tally = @wiped_tally.plus(wiped.progress.tally)
      ended_ids.push(wiped.id)
      ended_ids.extend(wiped.ended_ids.first_items(max_ended_ids - 1))
    }
    none => if @starts.size() >= max_machines { fail Refusal.full }
  }

  _ = @written.remove_range(:under(machine))
  _ = @reads.remove_range(:under(machine))
  _ = @predictions.remove_range(:under(machine))
  _ = @taught.remove_range(:under(machine))
  progress = Progress { missing: edition.block_count }
  start = Start { id, edition, began: now, progress, ended_ids }
  @starts.put(machine, start)
  start
}

// A save whose outcome is unknown can be repeated, and changes nothing the second time.
pub fn State.record(edit self, machine: Name, update: Update, now: Moment) {
  claim every name: Name {
    every block: Block {
      @has_written(name, block)
        == ((old self).has_written(name, block) or (name == machine and update.written.has(block)))
    }
  }

  claim pages.keeps_all(old @written, @written)
  claim every name: Name {
    every event: Event {
      @has_counted(name, event)
        == ((old self).has_counted(name, event) or (name == machine and update.events.has(event)))
    }
  }

  // The start takes the update's progress, and is complete from when it first had nothing missing.
  claim @starts.differs_only_at(old @starts, machine) and @wiped_tally == old @wiped_tally
  claim match update.progress {
    some(progress) => (old @starts).row(machine) is some(was)
      and @starts.row(machine) == Start {
        ..was,
        progress,
        completed: if progress.missing > 0 { none } else { was.completed else now },
      }
    none => @starts.row(machine) == (old @starts).row(machine)
  }

  pages.add(edit @written, machine, update.written)
  pages.add(edit @reads, machine, update.events.reads)
  pages.add(edit @predictions, machine, update.events.predictions)
  @learn(machine, update.steps)
  if update.progress is some(progress) {
    var start = @starts.get(machine) else panic("a machine connects before it reports")
    start.progress = progress
    start.completed = if progress.missing == 0 { start.completed else now } else { none }
    @starts.put(machine, start)
  }
}

// A start only teaches one step to each block. That can't go by `reads`, since steps are saved
// before START, and may be saved long after their reads.
fn State.learn(edit self, machine: Name, steps: [Step]) {
  claim identical(self, State { ..old self, habits: @habits, taught: @taught })

  var taught = BitSet()
  for step in steps {
    if not pages.contains(@taught, machine, step.to) and taught.add(step.to) { @habits.learn(step) }
  }

  pages.add(edit @taught, machine, taught)
}

// The blocks that the machine has written since it was last wiped.
pub fn State.written_by(self, machine: Name) -> BitSet {
  claim every block: Block { result.has(block) == @has_written(machine, block) }

  pages.load(@written, machine)
}

pub fn State.counted_for(self, machine: Name) -> Counted {
  claim every event: Event { result.has(event) == @has_counted(machine, event) }

  Counted { reads: pages.load(@reads, machine), predictions: pages.load(@predictions, machine) }
}
