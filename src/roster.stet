// Gives each machine one connection at a time, and takes its HELLOs in the order that they were
// read. A machine that has lost its connection often knows before the server does, so a new
// connection ends the old one and doesn't get turned away.
import tasks
import ./protocol { Name, Refusal }

const changed = tasks.Notify.new()

pub shared port Roster = Lines { join, advance, leave, ahead_of, is_replaced }

// Each machine's connections, oldest first.
pub type Lines { places: Map<Text, List<Place>> = Map(), last_ticket: Int = 0 }

data Place { ticket: Int, stage: Stage }

pub type Stage =
  | waiting      // Its HELLO may yet be refused as an old start, so it affects nobody ahead of it.
  | taking_over  // The connection ahead of it has to end.
  | welcomed     // Its start is saved, so the next HELLO can be judged.

pub fn new() -> Lines { Lines {} }

fn Lines.join(edit self, machine: Str) -> Int {
  @last_ticket += 1
  @places.get_or_insert(machine, []).push(Place { ticket: @last_ticket, stage: :waiting })
  @last_ticket
}

fn Lines.advance(edit self, machine: Str, ticket: Int, stage: Stage) {
  edit line = @places.get(machine) else panic("a turn keeps its place")
  for edit place in line {
    if place.ticket == ticket { place.stage = stage }
  }

  changed.derive_from_text(machine).wake_all()
}

fn Lines.leave(edit self, machine: Str, ticket: Int) {
  edit line = @places.get(machine) else return
  line.retain(place => place.ticket != ticket)
  if line.is_empty() { @places.swap_remove(machine) }
  changed.derive_from_text(machine).wake_all()
}

// The stage of the connection that's just ahead, if there is one.
fn Lines.ahead_of(self, machine: Str, ticket: Int) -> Stage? {
  @places.get(machine)?.last_where(place => place.ticket < ticket)?.stage
}

fn Lines.is_replaced(self, machine: Str, ticket: Int) -> Bool {
  @places.get(machine)?.first_where(place => place.ticket > ticket)?.stage == :taking_over
}

// A connection's place in its machine's line, which it leaves however it ends.
pub unique type Turn { machine: Text, ticket: Int } cleanup Roster.leave(machine, ticket)

// Returns once each of the machine's earlier HELLOs has been welcomed or refused.
pub fn wait_for_turn(machine: Name) -> Turn {
  turn = Turn { machine, ticket: Roster.join(machine) }
  turn.wait_until(() => Roster.ahead_of(machine, turn.ticket) is none | some(:welcomed))
  turn
}

// Tells the machine's earlier connection to end, and returns once it has.
pub fn Turn.take_over(self) {
  Roster.advance(@machine, @ticket, :taking_over)
  @wait_until(() => Roster.ahead_of(@machine, @ticket) is none)
}

fn Turn.wait_until(self, test: nonblocking fn() -> Bool) {
  if not changed.derive_from_text(@machine).wait_until(forever, test) { fail Refusal.down }
}

fn Turn.is_replaced(self) -> Bool { Roster.is_replaced(@machine, @ticket) }

// Runs `work` for a HELLO that has been welcomed, and cancels it as soon as a later one takes over.
pub fn Turn.run_until_replaced<E>(self, work: fn() fails E | Refusal) fails E | Refusal {
  Roster.advance(@machine, @ticket, :welcomed)
  tasks.cancel_when(work, () => {
    _ = changed.derive_from_text(@machine).wait_until(forever, () => @is_replaced())
  }) catch failure {
    if @is_replaced() { fail Refusal.replaced }
    fail failure
  }
}
