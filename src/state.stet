// What the server remembers across connections and restarts.
import server/saved_state
import server/store
import ./image { Edition }
import ./protocol { Name, Refusal }

const max_machines = 10_000

// A machine's latest start, which lasts from one wipe to the next.
pub data Start { id: Name, edition: Edition, began: Moment }

pub type State {
  pub readonly starts: store.Table<Name, Start> = store.Table(max_rows: max_machines),
}

pub State is store.Tables

pub State is saved_state.Stored {
  fn rules(_before: State, _after: State, edit _tx: saved_state.Tx) {}
}

pub const database = saved_state.Database<State>.new()

// Resumes the machine's start if it has this id. Any other id means that the machine was wiped.
pub fn State.connect(edit self, machine: Name, id: Name, edition: Edition, now: Moment) -> Start {
  match @starts.get(machine) {
    some(start) if start.id == id => {
      // The blocks of two images would make a disk that is neither of them.
      if start.edition != edition { fail Refusal.other_image }
      return start
    }
    some(_) => {}
    none => if @starts.size() >= max_machines { fail Refusal.full }
  }

  start = Start { id, edition, began: now }
  @starts.put(machine, start)
  start
}
