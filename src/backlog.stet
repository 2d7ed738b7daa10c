// What one connection has been told and hasn't saved yet. A second task saves it, a batch at a
// time, so that no block ever waits for the disk. A batch takes:
// - all of the writes, and the latest progress.
// - the reads and predictions that this progress counts. There's no progress before START, so a
//   connection that ends sooner leaves its reads to count on a later one.
// - the oldest steps to learn from, even before START. Learning is slow, so the rest wait.
import bitset { BitSet }
import tasks
import server/rules
import server/saved_state
import ./blocks { Block, Span }
import ./habits { Step }
import ./protocol { Name }
import ./score { Counted, Event }
import ./state { Progress, State, Update, database }
import ./trail { Trail }

const pause_between_saves = 250ms
const save_timeout = 10s

pub shared port Backlog = Unsaved {
  add_write,
  add_entry,
  saved,
  changed,
  is_empty,
  next_batch,
  mark_saved,
}

// A point in what the connection has reported.
pub data Mark { writes: Size = 0, is_complete: Bool = false }

// The start's progress after one line or block, and the first read or the prediction that it has
// just taken in. They come together, so that no batch can have a count without its cause.
pub data Entry { progress: Progress?, first_read: Step? = none, prediction: Block? = none }

pub spec fn Entry.has(self, event: Event) -> Bool {
  match event {
    :read(block) => @first_read?.to == block
    :prediction(block) => @prediction == block
  }
}

data Batch { update: Update, mark: Mark }

pub type Unsaved {
  written: BitSet = BitSet(),
  progress: Progress? = none,
  events: Counted = Counted {},
  steps: Trail = Trail(),  // A connection has at most one for each block.
  has_news: Bool = false,
  batch: Batch? = none,  // What is being saved. It stays here until a save succeeds.
  reported: Mark = Mark {},
  on_disk: Mark = Mark {},
  notify: tasks.Notify,
  spans: ProofOnly<List<Span>> = proof_only([]),    // Every WROTE of the connection, in order.
  latest: ProofOnly<Progress?> = proof_only(none),  // The last progress in an entry.
  stored: ProofOnly<Progress?> = proof_only(none),  // The last that was in a saved batch.
}
  // Each WROTE is on disk, in the batch or in `written`, and those two have no other blocks.
  claim @on_disk.writes <= taken(@batch, @on_disk).writes <= @reported.writes
    and @reported.writes == @spans.size
  claim if @batch is some(batch) { has_just(batch.update.written, @spans, @on_disk, batch.mark) }
  claim has_just(@written, @spans, taken(@batch, @on_disk), @reported)

  // The latest progress is on disk or on its way there, and each mark says what its progress does.
  claim @latest == (@progress else progress_after(@batch, @stored))
  claim @reported.is_complete == is_complete(@latest)
  claim taken(@batch, @on_disk).is_complete == is_complete(progress_after(@batch, @stored))
  claim @on_disk.is_complete == is_complete(@stored)

  // Only a save moves the mark that's announced, and only the connection adds to what's reported.
  claim every method except [mark_saved] { @on_disk == old @on_disk and @stored == old @stored }
  claim every method except [add_write] { @spans == old @spans }
  claim every method except [add_entry] { @latest == old @latest }

  // No event is dropped on the way to a batch.
  claim every method except [add_entry, next_batch] { identical(@events, old @events) }

  // Nothing is left behind when the saving stops.
  claim @has_news
    or (taken(@batch, @on_disk) == @reported and @progress is none and @steps.is_empty())

// How far the batches reach, counting the one that's being saved.
spec fn taken(batch: Batch?, on_disk: Mark) -> Mark { batch?.mark else on_disk }

spec fn progress_after(batch: Batch?, stored: Progress?) -> Progress? {
  if batch is some(saving) and saving.update.progress is some(progress) { progress } else { stored }
}

spec fn is_complete(progress: Progress?) -> Bool { progress?.missing == 0 }

// The set has the blocks of the WROTE lines between these two marks, and no others.
spec fn has_just(written: BitSet, spans: [Span], from: Mark, to: Mark) -> Bool {
  every block: Block {
    written.has(block)
      == any at in from.writes..to.writes { spans.get(at) is some(span) and span.has(block) }
  }
}

pub fn new() -> Unsaved {
  claim result.spans.size == 0 and result.on_disk == Mark {} and result.latest is none
  claim every event: Event { not result.events.has(event) }

  Unsaved { notify: tasks.Notify.new() }
}

// ## For the connection

pub fn Unsaved.add_write(edit self, span: Span) {
  claim @spans == old @spans + [span]

  @note_news()
  @spans = proof_only(@spans + [span])
  _ = @written.add_range(span.first, span.end)
  @reported.writes += 1
}

pub fn Unsaved.add_entry(edit self, entry: Entry) {
  claim @latest == (entry.progress else old @latest)
  claim @progress == (entry.progress else old @progress)
  claim every event: Event {
    @events.has(event) == ((old @events).has(event) or entry.has(event))
  }

  if entry.first_read is some(step) {
    @note_news()
    @events.add(:read(step.to))
    @steps.add(step)
  }

  if entry.prediction is some(block) { @events.add(:prediction(block)) }
  if entry.progress is some(progress) {
    @note_news()
    @latest = proof_only(some(progress))
    @progress = progress
    @reported.is_complete = progress.missing == 0
  }
}

fn Unsaved.note_news(edit self) {
  if not @has_news { @notify.wake_all() }
  @has_news = true
}

pub fn Unsaved.saved(self) -> Mark {
  claim result == @on_disk

  @on_disk
}

pub fn Unsaved.changed(self) -> tasks.Notify { @notify }

// Runs `work`, and saves what it adds to the backlog. When `work` fails, as it does at the end of
// every connection, the rest is saved at once, so that the machine's next connection finds it.
pub fn save_during<E>(machine: Name, work: fn() fails E) fails E {
  claim before save_batch(name) { name == machine } except [work]
  claim if fails { save_rest called }

  tasks.cancel_when(work, () => keep_saving(machine)) catch ending {
    // A canceled task is stopped after 1,000 saves, unless they're all inside one such call.
    tasks.uncanceled(forever, () => save_rest(machine))
    fail ending
  }
}

// ## Saving

fn Unsaved.is_empty(self) -> Bool {
  claim if result { @on_disk == @reported and @stored == @latest }

  not @has_news and @batch is none
}

fn Unsaved.next_batch(edit self) -> Batch {
  claim @batch is some(batch) and identical(batch, result)
  claim if old @batch is some(unsaved) {
    identical(result, unsaved)
  } else {
    result.mark == @reported and result.update.progress == old @progress
  }

  // The events all go with a new batch's progress, and otherwise they all stay.
  claim if old @batch is none and result.update.progress is not none {
    identical(result.update.events, old @events)
  } else {
    identical(@events, old @events)
  }

  claim if old @batch is none and result.update.progress is none {
    every event: Event { not result.update.events.has(event) }
  }

  if @batch is some(unsaved) { return unsaved }
  progress = @progress.take()
  update = Update {
    written: replace(edit @written, BitSet()),
    progress,
    events: if progress is none { Counted {} } else { replace(edit @events, Counted {}) },
    steps: @steps.take_oldest(),
  }

  batch = Batch { update, mark: @reported }
  @has_news = not @steps.is_empty()
  @batch = batch
  batch
}

fn Unsaved.mark_saved(edit self) {
  claim @on_disk == taken(old @batch, old @on_disk) and @batch is none
  claim @stored == progress_after(old @batch, old @stored)

  @stored = proof_only(progress_after(@batch, @stored))
  @on_disk = @batch?.mark else panic("only a batch is saved")
  @batch = none
  @notify.wake_all()
}

// Runs until it's canceled. A save that fails is tried again.
fn keep_saving(machine: Name) {
  var is_failing = false
  while Backlog.changed().wait_until(forever, () => not Backlog.is_empty()) {
    {
      save_batch(machine)
      is_failing = false
    } catch failure {
      if not is_failing {
        Log.line("can't save the reports of {machine} yet: {failure}")
      }

      is_failing = true
    }

    if tasks.sleep(pause_between_saves) is not :woke { return }
  }
}

fn save_rest(machine: Name) {
  claim last Backlog.is_empty returned true or save_batch failed _

  while not Backlog.is_empty() {
    save_batch(machine) catch failure {
      return Log.line("the last reports of {machine} are lost: {failure}")
    }
  }
}

// A shutdown cancels every connection, which mustn't stop its saves.
fn save_batch(machine: Name) {
  // A batch only counts as saved once the store has synced a change that recorded it.
  claim Backlog.next_batch.calls.size <= 1
  claim before State.record(_, name, update, _) {
    name == machine and any Backlog.next_batch returned batch { identical(batch.update, update) }
  }

  claim before Backlog.mark_saved {
    State.record returned _ and saved_state.Database.change returned _
  }

  claim if succeeds { Backlog.mark_saved called }

  batch = Backlog.next_batch()
  tasks.uncanceled(save_timeout, () => {
    database.change(rules.no_caller(), (state, tx) => state.record(machine, batch.update, tx.now))
  })

  Backlog.mark_saved()
}
