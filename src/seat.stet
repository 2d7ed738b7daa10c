// One connection's use of the link. Everyone behind it in the queue waits for it, so it leaves the
// queue before it waits for its machine to read.
import tasks
import server/listener { Connection, EndReason }
import ./blocks { BlockSize }
import ./link { Link, Waiter }
import ./protocol { Command, Name }
import ./schedule { Reason }

// About a millisecond's work. A wide line counts as several, since its work grows with its width.
const max_lines_in_place = 1_024
const blocks_per_extra_line = 1_024

pub unique type Seat {
  id: Int,
  // With no limit, no block is held back, so nobody joins the queue.
  pub readonly is_limited: Bool,
  is_first: Bool,  // Its machine is the one that's served first.
  notify: tasks.Notify,
  lines_since_asking: Size = 0,
} cleanup Link.leave(id)

// `notify` is woken when the connection's turn comes.
pub fn sit_down(edit connection: Connection, machine: Name, notify: tasks.Notify) -> Seat {
  claim if succeeds {
    last Link.usage returned usage and result.is_limited == (usage.limits != link.Limits {})
  }

  claim if succeeds {
    last Link.usage returned usage and result.is_first == (usage.first == machine)
  }

  usage = Link.usage()
  is_limited = usage.limits.has_any()
  if is_limited { connection.flush() }  // `send` mustn't overtake what the connection holds back.
  Seat { id: Link.new_seat(), is_limited, is_first: usage.first == machine, notify }
}

// Joins the queue for a block of this kind, or leaves it if there's none. Returns true if the
// block may begin, which holds until this task next waits.
pub fn Seat.ask(edit self, next: Reason?) -> Bool {
  claim before Link.join(waiter) {
    waiter.seat == old @id and waiter.reason == next and waiter.is_first == old @is_first
  }

  claim if next is none { Link.leave(@id) called } else { Link.join called }
  claim if @is_limited { last Link.is_turn(@id) returned result }

  @lines_since_asking = 0
  if next is some(reason) {
    Link.join(Waiter { seat: @id, reason, notify: @notify, is_first: @is_first })
  } else {
    Link.leave(@id)
  }

  @is_called()
}

// A connection keeps its place while it applies its machine's lines, or each GOT would let fill
// pass a demand. But it sends no block until they end, so a flood of them costs it that place.
pub fn Seat.note_command(edit self, command: Command) {
  if @lines_since_asking >= max_lines_in_place { return }
  @lines_since_asking += 1
  if command is :have(span) | :wrote(span) {
    @lines_since_asking += (span.end - span.first) / blocks_per_extra_line
  }

  if @lines_since_asking >= max_lines_in_place { Link.leave(@id) }
}

pub fn Seat.is_called(self) -> Bool { @is_limited and Link.is_turn(@id, Clock.monotonic()) }

// Counts a block whose sending begins now.
pub fn Seat.begin(self, reason: Reason, size: BlockSize) {
  claim Link.begin.calls.size <= 1
  claim if @is_limited {
    last Clock.monotonic returned now and Link.begin(@id, reason, size, now) returned true
  }

  if @is_limited and not Link.begin(@id, reason, size, Clock.monotonic()) {
    panic("nothing waits between a turn and its block")
  }
}

// The connection keeps its place if it can take all of the bytes at once. `Connection.send` doesn't
// say whether it will wait, and leaving the queue for every send would let fill pass a demand.
pub fn Seat.send(self, edit connection: Connection, bytes: [u8]) {
  claim never uses network except [Net.write_some, Connection.send, Connection.flush]

  // The bytes go once each, and in order.
  claim Net.write_some.calls.size <= 1 and Connection.send.calls.size <= 1 except [Connection.send]
  claim before Net.write_some(_, first) { first == bytes and Connection.send never called } except [
    Connection.send,
    Connection.flush,
  ]
  claim before Connection.send(_, rest) {
    if @is_limited {
      last Net.write_some returned :sent(taken) and rest == bytes[taken..]
    } else {
      rest == bytes
    }
  }

  claim if succeeds {
    Connection.send returned _ or Net.write_some returned :sent(bytes.size)
  }

  // It never waits for its machine while it's in the queue.
  claim before Connection.send { not @is_limited or Link.leave(@id) called }

  if not @is_limited { return connection.send(bytes) }

  :sent(taken) = Net.write_some(connection.socket, bytes) else fail EndReason.aborted
  if taken == bytes.size { return }

  Link.leave(@id)
  connection.send(bytes[taken..])
  connection.flush()
}
