// Serves a system image to lab computers while they start. README.md describes the protocol.
import cli
import net
import system
import tasks
import server/listener
import server/saved_state
import ./backlog { Backlog }
import ./blocks { BlockSize }
import ./habits { Habits }
import ./image { Edition, Image }
import ./link
import ./meter { Rate }
import ./protocol { Name }
import ./roster { Roster }
import ./schedule { Window }
import ./state { State, database }
import ./talk
import ./transfer

// The claims on these functions are only worth having while there's no way around them.
claim never uses Backlog.add_write except [transfer.obey]
claim never uses Backlog.add_entry except [transfer.obey, transfer.note_pick]
claim never uses Backlog.next_batch except [backlog.save_batch]
claim never uses Backlog.mark_saved except [backlog.save_batch]
claim never uses State.record except [backlog.save_batch]
claim never uses State.connect except [talk.serve_machine]
claim never uses saved_state.Tx.skip_proof
claim never uses link.Link.begin except [transfer.send_block]

// A server that hasn't said that it's listening has forgotten nothing.
claim before Habits.forget { say_listening returned _ }

data Options is cli.Cli {
  listen: net.Address,             // where machines connect
  image: cli.File,                 // the system image
  data: cli.File?,                 // the folder for what the server remembers (data by default)
  block_size: BlockSize = 65_536,  // the bytes in a block
  window: Window = 4,              // how many background blocks may be on their way to a machine
  rate: Rate?,                     // the most bytes a second, for all blocks together
  fill_rate: Rate?,                // the most bytes a second, for all fill together
  first: cli.AnyText?,             // the machine that's served first under those limits
}

// The option is AnyText, since a name may begin with a dash.
fn first_machine(option: cli.AnyText?, limits: link.Limits) -> Name? {
  given = try option
  if not limits.has_any() {
    fail cli.invalid("lab-image", "--first needs --rate or --fill-rate")
  }

  Name.of(given.text())
    else fail cli.invalid("lab-image", "--first needs 1 to 64 letters, digits, -, _, . or :")
}

fn say_listening(address: net.Address, port: Int) {
  Console.line("listening on {address.line_with_port(port)}")
}

// Runs once the port is open, and before the first connection is accepted. The warning comes
// first, so that whoever sees the server listening can already find it in the log.
fn get_ready(address: net.Address, port: Int, edition: Edition) {
  if database.state().learned_from is some(earlier) and earlier != edition {
    Log.line("forgetting what was learned, since the image's contents or --block-size have changed")
  }

  say_listening(address, port)
  state.adopt_edition(edition) catch failure {
    Log.line("can't save which image is served: {failure}")
    tasks.quit(1)
  }
}

fn run_listener(address: net.Address, served: Image, window: Window) {
  has_listened = listener.serve(
    address.host,
    address.port,
    talk.options(served),
    port => get_ready(address, port, served.edition),
    connection => talk.handle_connection(edit connection, served, window),
    talk.send_goodbye,
    background: link.keep_calling,
  )
  if not has_listened { tasks.quit(1) }
}

// README.md lists the exit codes.
fn main() {
  system.private_file_modes()
  options = cli.read<Options>("lab-image")
  limits = link.Limits { rate: options.rate, fill_rate: options.fill_rate }
  first = first_machine(options.first, limits)
  served = image.open(options.image.path(), options.block_size)
  data: Path = options.data?.path() else "data"
  with saved_state.Store = database.open_in(data, saved_state.Options {}), Roster = roster.new() {
    state.adopt_last_reads()
    with link.Link = link.new(limits, first) {
      database.upkeep().run(() => run_listener(options.listen, served, options.window))
    }
  }
}
