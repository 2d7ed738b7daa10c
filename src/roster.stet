// Gives each machine one connection at a time, and takes its HELLOs in the order that they were
// read. A machine that has lost its connection often knows before the server does, so a new
// connection ends the old one and doesn't get turned away.
import tasks
import ./protocol { Name, Refusal }

const changed = tasks.Notify.new()

pub shared port Roster = Hellos { join, advance, leave, ahead_of, is_replaced }

// The HELLOs of each machine's connections, oldest first.
pub type Hellos { by_machine: Map<Text, List<Hello>> = Map(), last_number: Int = 0 }

data Hello { number: Int, stage: Stage }

pub type Stage =
  | waiting      // Its HELLO may yet be refused as an old start, so it affects nobody ahead of it.
  | taking_over  // The connection ahead of it has to end.
  | welcomed     // Its start is saved, so the next HELLO can be judged.

pub fn new() -> Hellos { Hellos {} }

fn Hellos.join(edit self, machine: Str) -> Int {
  @last_number += 1
  @by_machine.get_or_insert(machine, []).push(Hello { number: @last_number, stage: :waiting })
  @last_number
}

fn Hellos.advance(edit self, machine: Str, number: Int, stage: Stage) {
  edit hellos = @by_machine.get(machine) else panic("a ticket's HELLO stays listed")
  for edit hello in hellos {
    if hello.number == number { hello.stage = stage }
  }

  changed.derive_from_text(machine).wake_all()
}

fn Hellos.leave(edit self, machine: Str, number: Int) {
  edit hellos = @by_machine.get(machine) else return
  hellos.retain(hello => hello.number != number)
  if hellos.is_empty() { @by_machine.swap_remove(machine) }
  changed.derive_from_text(machine).wake_all()
}

// The stage of the connection that's just ahead, if there is one.
fn Hellos.ahead_of(self, machine: Str, number: Int) -> Stage? {
  @by_machine.get(machine)?.last_where(hello => hello.number < number)?.stage
}

fn Hellos.is_replaced(self, machine: Str, number: Int) -> Bool {
  @by_machine.get(machine)?.first_where(hello => hello.number > number)?.stage == :taking_over
}

// Keeps a connection's HELLO on the roster, until that connection ends in any way.
pub unique type Ticket { machine: Text, number: Int } cleanup Roster.leave(machine, number)

// Returns once each of the machine's earlier HELLOs has been welcomed or refused.
pub fn wait_for_earlier(machine: Name) -> Ticket {
  ticket = Ticket { machine, number: Roster.join(machine) }
  ticket.wait_until(() => Roster.ahead_of(machine, ticket.number) is none | some(:welcomed))
  ticket
}

// Tells the machine's earlier connection to end, and returns once it has.
pub fn Ticket.take_over(self) {
  Roster.advance(@machine, @number, :taking_over)
  @wait_until(() => Roster.ahead_of(@machine, @number) is none)
}

fn Ticket.wait_until(self, test: nonblocking fn() -> Bool) {
  if not changed.derive_from_text(@machine).wait_until(forever, test) { fail Refusal.down }
}

fn Ticket.is_replaced(self) -> Bool { Roster.is_replaced(@machine, @number) }

// Runs `work` for a HELLO that has been welcomed, and cancels it as soon as a later one takes over.
pub fn Ticket.run_until_replaced<E>(self, work: fn() fails E | Refusal) fails E | Refusal {
  Roster.advance(@machine, @number, :welcomed)
  tasks.cancel_when(work, () => {
    _ = changed.derive_from_text(@machine).wait_until(forever, () => @is_replaced())
  }) catch failure {
    if @is_replaced() { fail Refusal.replaced }
    fail failure
  }
}
