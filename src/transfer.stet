// Sends the image to one machine, while it listens to what the machine needs.
import bitset { BitSet }
import tasks
import server/listener { Connection }
import ./backlog { Backlog, Entry, Mark }
import ./blocks { Block }
import ./image { Image }
import ./protocol { Name, Refusal, max_line_size }
import ./schedule { Pick, Window }
import ./seat { Seat, sit_down }
import ./session { Earlier, Session, status_after }
import ./state { database }

// Runs until the connection ends. Every line that has arrived is applied before the next block is
// chosen, since any of them may be a NEED or a WROTE.
pub fn run(
  edit connection: Connection,
  image: Image,
  earlier: Earlier,
  window: Window,
  machine: Name,
) {
  // Only the session's latest choice is sent.
  claim before send_block(_, _, _, sent) {
    last Session.next_block returned some(chosen) and chosen == sent
  }

  // No choice is left out, and there's no other way to send a block.
  claim before Session.next_block { has_sent_every_choice() }
  claim before obey { has_sent_every_choice() }
  claim never uses Image.read_block except [send_block]
  claim never uses Seat.send except [send_block, announce_saves, obey]
  claim never uses Connection.send except [Seat.send]

  // A block is only chosen when no line is waiting, and every line that was read has been obeyed.
  claim before Session.next_block { last arrived_line returned none and has_obeyed_every_line() }
  claim never uses Connection.read_line except [arrived_line, wait_for_line]
  claim never uses Connection.read_line_or except [wait_for_line]

  // Those claims name the ways to send and to take input, so there mustn't be any others.
  claim never uses network except [
    Seat.send,
    Connection.flush,
    Connection.read_line,
    Connection.read_line_or,
    Connection.wait_for_more_input_or,
  ]

  claim never uses Connection.skip except [Connection.read_line, Connection.read_line_or]

  // It only waits for the machine when there's nothing to send, or it isn't that block's turn.
  claim before wait_for_line {
    (last has_turn returned false and after obey returned _ { has_turn called })
      or (last Session.next_block returned none
        and after obey returned _ { Session.next_block called })
  }

  // The counts go on from the earlier ones, change only by lines and choices, and reach the
  // backlog.
  claim Session.new.calls.size <= 1
  claim before Session.new(_, given, size) { identical(given, earlier) and size == window }

  claim never uses Session.apply except [obey]
  claim before note_pick(_, noted) { last Session.next_block returned some(noted) }
  claim before send_block {
    after Session.next_block returned some(_) { note_pick called }
  }

  // No block is sent twice, or after a WROTE or a HAVE for it, or if it was written earlier.
  claim before send_block(_, _, _, pick) { is_lacking(earlier.written, pick.block) }

  // While the machine lacks a block that it has asked for, only such a block is sent.
  claim before send_block(_, _, _, pick) {
    is_needed(pick.block) or every block in 0..image.edition.block_count {
      not (is_needed(block) and is_lacking(earlier.written, block))
    }
  }

  // A copy is only reported complete when the machine lacks no block, and has confirmed all that
  // were sent.
  claim before Backlog.add_entry(entry) {
    if entry.progress?.missing == 0 {
      is_confirmed(send_block.calls.size)
        and every block in 0..image.edition.block_count { not is_lacking(earlier.written, block) }
    }
  }

  var session = Session(image.edition.block_count, earlier, window)
  var announced = Mark {}
  var seat = sit_down(edit connection, machine, Backlog.changed())
  loop {
    invariant every block, status in session.schedule.statuses {
      (status is :missing | :awaited) == is_lacking(earlier.written, block)
    }

    invariant every block, status in session.schedule.statuses {
      if status is :missing | :awaited { (status is :awaited) == is_needed(block) }
    }

    invariant session.schedule.picked.size == send_block.calls.size
    invariant is_confirmed(session.schedule.confirmed_count)
    invariant has_sent_every_choice() and has_obeyed_every_line()

    announce_saves(edit connection, seat, edit announced)
    connection.mark_idle()
    if arrived_line(edit connection) is some(line) {
      obey(edit connection, edit seat, edit session, image, line)
    } else if has_turn(edit session, edit seat)
        and session.next_block(database.state().habits) is some(pick) {
      note_pick(session, pick)
      send_block(edit connection, seat, image, pick)
    } else if wait_for_line(edit connection, seat, announced) is some(line) {
      obey(edit connection, edit seat, edit session, image, line)
    }
  }
}

spec fn has_sent_every_choice() -> Bool {
  every Session.next_block returned choice {
    if choice is some(pick) { send_block(pick: pick) returned _ }
  }
}

spec fn has_obeyed_every_line() -> Bool {
  (after arrived_line returned some(line) { obey(line: line) returned _ })
    and (after wait_for_line returned some(line) { obey(line: line) returned _ })
}

// Going by what has crossed the connection, and not by what the session remembers.
spec fn is_lacking(written: BitSet, block: Int) -> Bool {
  not written.has(block)
    and (every send_block(_, _, _, pick) returned _ { pick.block != block })
    and (every protocol.parse_command returned command {
      not (command is :have(span) | :wrote(span) and span.has(block))
    })
}

spec fn is_needed(block: Int) -> Bool {
  any protocol.parse_command returned :need(needed) { needed == block }
}

spec fn is_confirmed(count: Int) -> Bool {
  count == 0 or any protocol.parse_command returned :got(got) { got == count }
}

// With a limit, a block stays unsent until its turn, so a line can still change what goes next.
fn has_turn(edit session: Session, edit seat: Seat) -> Bool {
  spec was = (old session).schedule

  // The connection joins the queue for the kind of its next block. With no limit, it never waits.
  claim before Seat.ask(_, next) { last Session.next_reason returned next }
  claim result == (not old seat.is_limited or last Seat.ask returned true)
  claim seat.is_limited == old seat.is_limited

  claim session.schedule.statuses == was.statuses and session.schedule.picked == was.picked
  claim session.schedule.confirmed_count == was.confirmed_count

  not seat.is_limited or seat.ask(session.next_reason(database.state().habits))
}

fn announce_saves(edit connection: Connection, seat: Seat, edit announced: Mark) {
  // The machine is only told what the backlog has saved.
  claim before Seat.send(_, _, line) {
    last Backlog.saved returned mark
      and (line == "SAVED {mark.writes}\n" or (line == "COMPLETE\n" and mark.is_complete))
  }

  // Nor is it left untold.
  claim if succeeds {
    last Backlog.saved returned mark
      and announced == mark
      and (mark.writes <= old announced.writes
        or any Seat.send(_, _, line) returned _ { line == "SAVED {mark.writes}\n" })
      and (not mark.is_complete
        or old announced.is_complete
        or any Seat.send(_, _, line) returned _ { line == "COMPLETE\n" })
  }

  saved = Backlog.saved()
  if saved.writes > announced.writes { seat.send(edit connection, "SAVED {saved.writes}\n") }
  if saved.is_complete and not announced.is_complete { seat.send(edit connection, "COMPLETE\n") }
  announced = saved
}

// Returns none if there's a save to announce first, or the connection's turn has come.
fn wait_for_line(edit connection: Connection, seat: Seat, announced: Mark) -> List<u8>? {
  claim Connection.read_line_or.calls.size <= 1
  claim if succeeds { Connection.read_line_or returned result }

  connection.read_line_or(
    max_line_size,
    Backlog.changed(),
    () => Backlog.saved() != announced or seat.is_called(),
  )
}

// Returns the next line if all of it has reached this computer. It doesn't wait for the machine.
fn arrived_line(edit connection: Connection) -> List<u8>? {
  claim Connection.read_line.calls.size <= 1
  claim if succeeds {
    match result {
      some(line) => Connection.read_line returned line
      none => Connection.read_line never called
        and last Connection.wait_for_more_input_or returned event
        and event is not :input
    }
  }

  while not connection.buffered().has('\n') and connection.buffered_size() <= max_line_size + 1 {
    if connection.wait_for_more_input_or(Backlog.changed(), 0s, () => false) is not :input {
      return none
    }
  }

  connection.read_line(max_line_size)
}

fn obey(
  edit connection: Connection,
  edit seat: Seat,
  edit session: Session,
  image: Image,
  line: [u8],
) {
  spec was = (old session).schedule

  // The line is applied once, as it was parsed.
  claim protocol.parse_command.calls.size <= 1 and Session.apply.calls.size <= 1
  claim before Session.apply(_, applied) { protocol.parse_command returned applied }
  claim before protocol.parse_command(parsed, block_count) {
    parsed == line and block_count == image.edition.block_count
  }

  claim session.schedule.statuses.size == was.statuses.size
  claim if succeeds {
    protocol.parse_command returned _ and every protocol.parse_command returned command {
      every block, status in was.statuses {
        session.schedule.statuses[block] == status_after(command, block, status)
      }
    }
  }

  claim session.schedule.picked == was.picked
  claim session.schedule.confirmed_count == was.confirmed_count
    or is_confirmed(session.schedule.confirmed_count)

  // The backlog gets the session's progress as the line left it.
  claim if succeeds {
    last Backlog.add_entry(entry) returned _ and entry.progress == session.progress()
  }

  // The machine gets the session's reply, and nothing else.
  claim before Seat.send(_, _, text) {
    last Session.apply returned outcome and outcome.reply is some(reply) and text == "{reply}\n"
  }

  claim if succeeds {
    last Session.apply returned outcome and (outcome.reply is none or Seat.send returned _)
  }

  // Each WROTE goes to the backlog once, so that SAVED can count them, and nothing else does.
  claim Backlog.add_write.calls.size <= 1
  claim before Backlog.add_write(span) { protocol.parse_command returned :wrote(span) }
  claim after protocol.parse_command returned :wrote(span) { Backlog.add_write(span) called }

  // So does each first read, with the progress that counts it.
  claim Backlog.add_entry.calls.size <= 1
  claim before Backlog.add_entry(entry) {
    last Session.apply returned outcome
      and entry.first_read == outcome.step
      and entry.prediction is none
  }

  command = protocol.parse_command(line, image.edition.block_count)
  seat.note_command(command)
  if command is :wrote(span) { Backlog.add_write(span) }
  outcome = session.apply(command)
  Backlog.add_entry(Entry { progress: session.progress(), first_read: outcome.step })
  if outcome.reply is some(reply) { seat.send(edit connection, "{reply}\n") }
}

fn note_pick(session: Session, pick: Pick) {
  // A prediction goes to the backlog with the progress that counts it, and no other pick does.
  claim before Backlog.add_entry(entry) {
    session.progress() == entry.progress
      and entry.first_read is none
      and if pick.reason is :prediction {
        entry.prediction == pick.block
      } else {
        entry.prediction is none
      }
  }

  claim Backlog.add_entry called

  prediction: Block? = if pick.reason is :prediction { pick.block } else { none }
  Backlog.add_entry(Entry { progress: session.progress(), prediction })
}

fn send_block(edit connection: Connection, seat: Seat, image: Image, pick: Pick) {
  // One frame goes out, and it has the number, the reason and the bytes of the block that was
  // picked.
  claim Seat.send.calls.size <= 1
  claim if succeeds { Seat.send returned _ and Connection.flush returned _ }
  claim before Seat.send(_, _, frame) {
    any Image.read_block(_, block) returned contents {
      block == pick.block
        and frame == "BLOCK {block} {pick.reason.name} {contents.size}\n".bytes + contents + ['\n']
    }
  }

  // First it's counted, by its own kind and size, and only once.
  claim Seat.begin.calls.size <= 1
  claim before Seat.send {
    any Image.read_block returned contents {
      any Seat.begin(_, reason, size) returned _ { reason == pick.reason and size == contents.size }
    }
  }

  bytes = image.read_block(pick.block) catch failure {
    Log.line("can't read block {pick.block} of the image: {failure}")
    fail Refusal.down
  }

  frame = concat(["BLOCK {pick.block} {pick.reason.name} {bytes.size}\n", bytes, "\n"])
  seat.begin(pick.reason, bytes.size)
  seat.send(edit connection, frame)
  connection.flush()
  _ = tasks.yield_now()  // A fast machine mustn't keep the others from their turns.
}
