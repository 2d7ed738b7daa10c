// Gives each machine one connection at a time. A machine that has lost its connection often knows
// before the server does, so a new connection ends the old one and doesn't get turned away.
import tasks
import ./protocol { Name, Refusal }

const changed = tasks.Notify.new()

pub shared port Roster = Lines { join, leave, is_first, is_last }

// Each machine's connections, oldest first. Only the first is served.
pub type Lines { tickets: Map<Text, List<Int>> = Map(), last_ticket: Int = 0 }

pub fn new() -> Lines { Lines {} }

fn Lines.join(edit self, machine: Str) -> Int {
  @last_ticket += 1
  @tickets.get_or_insert(machine, []).push(@last_ticket)
  changed.derive_from_text(machine).wake_all()
  @last_ticket
}

fn Lines.leave(edit self, machine: Str, ticket: Int) {
  edit line = @tickets.get(machine) else return
  line.retain(other => other != ticket)
  if line.is_empty() { @tickets.swap_remove(machine) }
  changed.derive_from_text(machine).wake_all()
}

fn Lines.is_first(self, machine: Str, ticket: Int) -> Bool {
  @tickets.get(machine) is some(line) and line.first() == ticket
}

fn Lines.is_last(self, machine: Str, ticket: Int) -> Bool {
  @tickets.get(machine) is some(line) and line.last() == ticket
}

// A connection's place in its machine's line, which it leaves however it ends.
pub unique type Turn { machine: Text, ticket: Int } cleanup Roster.leave(machine, ticket)

// Tells the machine's earlier connections to end, and returns once they have.
pub fn take_turn(machine: Name) -> Turn {
  turn = Turn { machine, ticket: Roster.join(machine) }
  is_first = changed.derive_from_text(machine)
    .wait_until(forever, () => Roster.is_first(machine, turn.ticket))
  if not is_first { fail Refusal.down }
  if turn.is_replaced() { fail Refusal.replaced }
  turn
}

fn Turn.is_replaced(self) -> Bool { not Roster.is_last(@machine, @ticket) }

// Runs `work`, and cancels it as soon as the machine connects again.
pub fn Turn.run_until_replaced<E>(self, work: fn() fails E | Refusal) fails E | Refusal {
  tasks.cancel_when(work, () => {
    _ = changed.derive_from_text(@machine).wait_until(forever, () => @is_replaced())
  }) catch failure {
    if @is_replaced() { fail Refusal.replaced }
    fail failure
  }
}
