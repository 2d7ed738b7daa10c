// Starts the built server and talks to it, for the scripts here and in slow/.
import exec
import io
import net
import settings
import server/listener { Connection }

pub const class_size = 30

// The blocks of the largest image that README.md allows.
pub const most_blocks = 1 << 22

const data_folder = "lab-data"

pub fn verify(is_true: Bool, what: Str) {
  if not is_true { panic("expected that {what}") }
}

fn server_port() -> net.Port { settings.port("PORT") else panic("PORT isn't set") }

// Each check begins with this, so that none depends on what another has left.
pub fn set_up(image: [u8]) {
  io.remove_tree(data_folder, durable: false)
  io.save("lab.img", image, durable: false)
}

// Returns once the server listens. `megabytes` is its limit on memory.
pub fn start_server(flags: Str, megabytes: Int? = none) -> exec.Child {
  program = Env.get("PROGRAM") else panic("PROGRAM isn't set")
  arguments = "--listen 127.0.0.1:{server_port()} --image lab.img --data {data_folder} {flags}"
  command = exec.any_program(program, arguments.words().map(word => Text(word)))
  var env = List<exec.Variable>()
  if megabytes is some(limit) {
    env.push(exec.Variable { name: "STET_MEMORY", value: "{limit}M" })
  }

  :started(server) = exec.start(command, exec.Start { output: :pipe, error: :inherit, env })
    else panic("the server didn't start")
  verify(Exec.stream(server, :output)?.next() is not none, "the server listens")
  server
}

pub fn with_server<E>(flags: Str, work: fn() fails E) {
  server = start_server(flags)
  work()
  verify(exec.stop(server, :term, 10s) is :exited(0), "the server stops cleanly")
}

pub fn talk<T: Owned, E>(work: fn(edit Connection) -> T fails E) -> T {
  socket = net.connect("127.0.0.1", server_port())
  var connection = listener.wrap_outgoing(socket.id(), 60s)
  work(edit connection)
}

pub fn next_line(edit connection: Connection) -> Text { connection.read_line(1_000).utf8_lossy() }

pub fn hello(edit connection: Connection, name: Str, start_id: Str) {
  connection.send("HELLO {name} {start_id}\n")
  verify(next_line(edit connection).starts_with("IMAGE "), "HELLO is answered")
}
