// Sends the image to one machine, while it listens to what the machine needs.
import tasks
import server/listener { Connection }
import ./backlog { Backlog, Mark }
import ./image { Image }
import ./protocol { Refusal, max_line_size }
import ./schedule { Pick }
import ./session { Session }
import ./state { database }

// Runs until the connection ends. Every line that has arrived is applied before the next block is
// chosen, since any of them may be a NEED or a WROTE.
pub fn run(edit connection: Connection, image: Image, take session: Session) {
  // Only the session's latest choice is sent.
  claim before send_block(_, _, sent) {
    last Session.next_block returned some(chosen) and chosen == sent
  }

  var announced = Mark {}
  loop {
    announce_saves(edit connection, edit announced)
    connection.mark_idle()
    if arrived_line(edit connection) is some(line) {
      obey(edit connection, edit session, image, line)
    } else if session.next_block(database.state().habits) is some(pick) {
      note_progress(session)
      send_block(edit connection, image, pick)
    } else if wait_for_line(edit connection, announced) is some(line) {
      obey(edit connection, edit session, image, line)
    }
  }
}

fn announce_saves(edit connection: Connection, edit announced: Mark) {
  saved = Backlog.saved()
  if saved.writes > announced.writes { connection.send("SAVED {saved.writes}\n") }
  if saved.is_complete and not announced.is_complete { connection.send("COMPLETE\n") }
  announced = saved
}

// Returns none if there's a save to announce first.
fn wait_for_line(edit connection: Connection, announced: Mark) -> List<u8>? {
  connection.read_line_or(max_line_size, Backlog.changed(), () => Backlog.saved() != announced)
}

// Returns the next line if all of it has reached this computer. It doesn't wait for the machine.
fn arrived_line(edit connection: Connection) -> List<u8>? {
  while not connection.buffered().has('\n') and connection.buffered_size() <= max_line_size + 1 {
    if connection.wait_for_more_input_or(Backlog.changed(), 0s, () => false) is not :input {
      return none
    }
  }

  connection.read_line(max_line_size)
}

fn obey(edit connection: Connection, edit session: Session, image: Image, line: [u8]) {
  command = protocol.parse_command(line, image.edition.block_count)
  if command is :wrote(span) { Backlog.add_write(span) }
  outcome = session.apply(command)
  if outcome.step is some(step) { Backlog.add_step(step) }
  note_progress(session)
  if outcome.reply is some(reply) { connection.send("{reply}\n") }
}

fn note_progress(session: Session) {
  if session.progress() is some(progress) { Backlog.set_progress(progress) }
}

fn send_block(edit connection: Connection, image: Image, pick: Pick) {
  bytes = image.read_block(pick.block) catch failure {
    Log.line("can't read block {pick.block} of the image: {failure}")
    fail Refusal.down
  }

  connection.send(concat(["BLOCK {pick.block} {pick.reason.name} {bytes.size}\n", bytes, "\n"]))
  connection.flush()
  _ = tasks.yield_now()  // A fast machine mustn't keep the others from their turns.
}
