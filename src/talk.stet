// Handles one connection, from its first line to its last.
import error
import net
import server/listener
import server/rules
import server/saved_state
import ./backlog { Backlog }
import ./blocks { Block }
import ./image { Image }
import ./link { Link }
import ./protocol { Name, Refusal }
import ./report
import ./roster
import ./schedule { Window }
import ./score { Event }
import ./session { Earlier }
import ./state { Start, State, database }
import ./transfer

pub fn options(image: Image) -> listener.Options {
  listener.Options {
    files_per_connection: 0,
    memory_per_connection: (128 << 10)
      + 2 * image.edition.block_size
      + 2 * image.edition.block_count,
    request_read_timeout: 30s,
    shutdown_timeout: 4s,
  }
}

pub fn handle_connection(edit connection: listener.Connection, image: Image, window: Window) {
  serve(edit connection, image, window) catch Refusal(reason) {
    connection.send("ERR {reason.name}\n")
  }
}

fn serve(edit connection: listener.Connection, image: Image, window: Window) {
  // A machine is only served once its earlier connections have ended.
  claim before serve_machine(_, _, _, machine, start_id, _) {
    protocol.parse_opening returned :hello(machine, start_id)
      and admit(machine, start_id) returned _
  }

  claim before report.text(shown, served, usage) {
    served == image.edition
      and Link.usage returned usage
      and any saved_state.Database<State>.state returned saved { identical(shown, saved.value) }
  }

  connection.mark_idle()
  match protocol.parse_opening(connection.read_line(protocol.max_line_size)) {
    :report => connection.send(report.text(database.state(), image.edition, Link.usage()))
    :hello(machine, start_id) => {
      ticket = admit(machine, start_id)
      serve_machine(edit connection, image, window, machine, start_id, ticket)
    }
  }
}

// Ends the machine's earlier connection, unless this HELLO is a late one.
fn admit(machine: Name, start_id: Name) -> roster.Ticket {
  claim before roster.Ticket.take_over {
    roster.wait_for_earlier(machine) returned _
      and after roster.wait_for_earlier returned _ { refuse_if_ended(machine, start_id) returned _ }
  }

  claim if succeeds { roster.Ticket.take_over returned _ }

  // A start that's known to have ended needn't wait, but a HELLO that's ahead may end this one.
  refuse_if_ended(machine, start_id)
  ticket = roster.wait_for_earlier(machine)
  refuse_if_ended(machine, start_id)
  ticket.take_over()
  ticket
}

fn refuse_if_ended(machine: Name, start_id: Name) {
  if database.state().has_ended(machine, start_id) { fail Refusal.old_start }
}

fn serve_machine(
  edit connection: listener.Connection,
  image: Image,
  window: Window,
  machine: Name,
  start_id: Name,
  ticket: roster.Ticket,
) {
  // The machine's writes are read after any wipe.
  claim before State.connect(_, name, id, edition, _) {
    name == machine and id == start_id and edition == image.edition
  }

  claim before saved_state.Database.state { welcome returned _ } except [transfer.run]

  // The transfer begins with just those writes and that start's counts, and saves under that name.
  claim before transfer.run(_, _, earlier, _, name) {
    name == machine
      and (any welcome returned start { earlier.progress == start.progress })
      and any saved_state.Database<State>.state returned saved {
        (every block: Block {
          earlier.written.has(block) == saved.has_written(machine, block)
        })
          and every event: Event {
            earlier.counted.has(event) == saved.has_counted(machine, event)
          }
      }
  }

  claim before backlog.save_during(name, _) { name == machine }

  start = welcome(edit connection, image, machine, start_id)
  earlier = {
    saved = database.state()
    Earlier {
      progress: start.progress,
      counted: saved.counted_for(machine),
      written: saved.written_by(machine),
    }
  }

  with Backlog = backlog.new() {
    backlog.save_during(machine, () => {
      ticket.run_until_replaced(
        () => transfer.run(edit connection, image, earlier, window, machine)
      )
    })
  }
}

fn welcome(
  edit connection: listener.Connection,
  image: Image,
  machine: Name,
  start_id: Name,
) -> Start {
  claim if succeeds { State.connect returned result }

  edition = image.edition
  start = database.change(rules.no_caller(), (state, tx) => {
    tx.allow_when_full()
    state.connect(machine, start_id, edition, tx.now)
  }) catch error.Error(failure) {
    Log.line("can't save the start of {machine}: {failure}")
    fail Refusal.down
  }

  connection.send(
    "IMAGE {edition.digest} {edition.size} {edition.block_size} {edition.block_count}\n"
  )
  start
}

// The other reasons may come partway through a block, where a line would be taken for its bytes.
pub fn send_goodbye(socket: net.Conn, reason: listener.EndReason) {
  match reason {
    :full => _ = Net.write(socket, "ERR full\n")
    :too_long => _ = Net.write(socket, "ERR bad_line\n")
    :draining | :idle | :stopped(_) | :closed | :aborted => {}
  }
}
