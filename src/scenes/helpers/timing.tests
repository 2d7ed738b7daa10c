// Plays machines on sockets of their own, for scenes that check when each message arrives.
import net
import tasks
import server/listener
import server/scenarios

// A line from the server, or a block as "5 demand", and when it arrived.
pub data Heard { at: MonotonicTime, message: Text }

// Each message with its time, to the tenth of a second that it's at most a hundredth early for.
pub fn timed(heard: [Heard], began: MonotonicTime) -> List<Text> {
  heard.map(one => "{one.message} at {(one.at - began + 10ms).round_down(100ms).float_seconds()}")
}

// ## One machine

pub unique type Pc { pub socket: net.Conn, connection: listener.Connection }

// Connects and says these lines, without waiting for a reply.
pub fn dial(lines: Str) -> Pc {
  socket = net.connect("127.0.0.1", scenarios.port)
  connection = listener.wrap_outgoing(socket.id(), 30s)
  var pc = Pc { socket, connection }
  pc.say(lines)
  pc
}

// Says HELLO and then these lines, and waits for the IMAGE line.
pub fn join(machine: Str, start_id: Str, lines: Str) -> Pc {
  var pc = dial("HELLO {machine} {start_id}\n{lines}")
  expect pc.hear().message.starts_with("IMAGE ")
  pc
}

pub fn Pc.say(edit self, lines: Str) {
  @connection.send(lines)
  @connection.flush()
}

// It checks a block's bytes, so the image has to be the usual one or a lettered one.
pub fn Pc.hear(edit self) -> Heard {
  line = @connection.read_line(300).utf8_lossy()
  at = Clock.monotonic()
  ["BLOCK", number, reason, size] = line.words().list() else return Heard { at, message: line }
  letter = u8('a') + u8((number.to_int() else panic("a block has a number")) % 26)
  expect @connection.read_line(1 << 20)
    == List.filled(size.to_int() else panic("a block has a size"), letter)
  Heard { at, message: "{number} {reason}" }
}

pub fn Pc.hear_many(edit self, count: Size) -> List<Heard> { List.filled_by(count, _ => @hear()) }

// Returns when the scene's first block arrived, which is at once.
pub fn Pc.hear_first(edit self, message: Str) -> MonotonicTime {
  asked = Clock.monotonic()
  heard = @hear()
  expect heard.message == message and heard.at - asked <= 100ms
  heard.at
}

pub fn Pc.has_message_by(edit self, deadline: MonotonicTime) -> Bool {
  left = max(deadline - Clock.monotonic(), 0s)
  @connection.buffered_size() > 0
    or @connection.wait_for_more_input_or(tasks.Notify.new(), left, () => false) is :input
}

// ## Several machines

// Connections that are all listened to at once. Times are from the first block.
pub unique type Lab { pub began: MonotonicTime, pub members: List<Member> }

pub unique type Member { pub label: Text, pub pc: Pc, pub heard: List<Heard> = [] }

// The machine says these lines, and gets `first_block` at once.
pub fn open_lab(machine: Str, lines: Str, first_block: Str) -> Lab {
  var pc = join(machine, "a", lines)
  began = pc.hear_first(first_block)
  Lab { began, members: [Member { label: machine, pc }] }
}

pub fn Lab.add(edit self, machine: Str, lines: Str) {
  @members.push(Member { label: machine, pc: join(machine, "a", lines) })
}

// All that anyone gets from now until that time, in order, as "pc1 0 fill at 0.5".
pub fn Lab.hear_until(edit self, end: Duration) -> List<Text> {
  deadline = @began + end
  tasks.each(edit @members, (_, member) => {
    member.heard.clear()
    while member.pc.has_message_by(deadline) {
      heard = member.pc.hear()
      member.heard.push(Heard { ..heard, message: "{member.label} {heard.message}" })
    }
  })

  timed(@members.flat_map(member => member.heard).sorted_by(heard => heard.at), @began)
}
