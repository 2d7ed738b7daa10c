// What one connection has been told and hasn't saved yet. A second task saves it, so that no block
// ever waits for the disk.
import tasks
import server/rules
import ./blocks { Span }
import ./habits { Step }
import ./protocol { Name }
import ./state { Progress, Update, database }

const pause_between_saves = 250ms
const save_timeout = 10s
const max_steps_per_save = 4_096

pub shared port Backlog = Unsaved {
  add_write,
  add_step,
  set_progress,
  saved,
  changed,
  is_empty,
  next_batch,
  mark_saved,
}

// A point in what the connection has reported.
pub data Mark { writes: Size = 0, is_complete: Bool = false }

data Batch { update: Update, mark: Mark }

pub type Unsaved {
  update: Update = Update {},
  steps: Deque<Step> = Deque(),  // A connection has at most one for each block.
  has_news: Bool = false,
  batch: Batch? = none,  // What is being saved. It stays here until a save succeeds.
  reported: Mark = Mark {},
  on_disk: Mark = Mark {},
  notify: tasks.Notify,
}

pub fn new() -> Unsaved { Unsaved { notify: tasks.Notify.new() } }

// ## For the connection

pub fn Unsaved.add_write(edit self, span: Span) {
  _ = @update.written.add_range(span.first, span.end)
  @reported.writes += 1
  @note_news()
}

pub fn Unsaved.add_step(edit self, step: Step) {
  @steps.push_back(step)
  @note_news()
}

pub fn Unsaved.set_progress(edit self, progress: Progress) {
  @update.progress = progress
  @reported.is_complete = progress.missing == 0
  @note_news()
}

fn Unsaved.note_news(edit self) {
  if not @has_news { @notify.wake_all() }
  @has_news = true
}

pub fn Unsaved.saved(self) -> Mark { @on_disk }

pub fn Unsaved.changed(self) -> tasks.Notify { @notify }

// Runs `work`, and saves what it adds to the backlog. When `work` fails, as it does at the end of
// every connection, the rest is saved at once, so that the machine's next connection finds it.
pub fn save_during<E>(machine: Name, work: fn() fails E) fails E {
  tasks.cancel_when(work, () => keep_saving(machine)) catch ending {
    save_rest(machine)
    fail ending
  }
}

// ## Saving

fn Unsaved.is_empty(self) -> Bool { not @has_news and @batch is none }

fn Unsaved.next_batch(edit self) -> Batch {
  if @batch is some(unsaved) { return unsaved }
  while @update.steps.size < max_steps_per_save and @steps.pop_front() is some(step) {
    @update.steps.push(step)
  }

  batch = Batch { update: replace(edit @update, Update {}), mark: @reported }
  @has_news = not @steps.is_empty()
  @batch = batch
  batch
}

fn Unsaved.mark_saved(edit self, mark: Mark) {
  @on_disk = mark
  @batch = none
  @notify.wake_all()
}

// Runs until it's canceled. A save that fails is tried again.
fn keep_saving(machine: Name) {
  var is_failing = false
  while Backlog.changed().wait_until(forever, () => not Backlog.is_empty()) {
    {
      save_batch(machine)
      is_failing = false
    } catch failure {
      if not is_failing {
        Log.line("can't save the reports of {machine} yet: {failure}")
      }

      is_failing = true
    }

    if tasks.sleep(pause_between_saves) is not :woke { return }
  }
}

fn save_rest(machine: Name) {
  while not Backlog.is_empty() {
    save_batch(machine) catch failure {
      return Log.line("the last reports of {machine} are lost: {failure}")
    }
  }
}

// A shutdown cancels every connection, which mustn't stop its saves.
fn save_batch(machine: Name) {
  batch = Backlog.next_batch()
  tasks.uncanceled(save_timeout, () => {
    database.change(rules.no_caller(), (state, tx) => state.record(machine, batch.update, tx.now))
  })

  Backlog.mark_saved(batch.mark)
}
