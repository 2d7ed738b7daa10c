// Machines that report a read of every block of the largest image, far faster than it's saved.
import tasks
import ./harness { class_size, hello, most_blocks, next_line, talk, verify }

// What README.md asks for, in megabytes.
pub const for_learning = 512
pub const for_each_machine = 80

// Each machine reads the shared blocks, and then two that are its own. Reads are learned in order,
// so if the second of those is predicted from the first, none of that machine's was dropped.
const shared_count = most_blocks - 2 * class_size

const lines_per_send = 5_000

// Each leaves the server more to remember than the one before it.
pub type Style =
  | after_start
  | before_start  // No read can be counted until START.
  | waiting       // Each read is a NEED too, and its block can't be sent until START.

// Scattered machines each read in another order, which leaves the most to learn. The pause comes
// after each 5,000 lines.
pub data Scan { style: Style, is_scattered: Bool = false, pause: Duration = 0s }

// A step that visits every shared block before it comes round again.
fn wide_stride(number: Int) -> Int {
  var stride = 100_003 * (number + 1)
  while stride.gcd(shared_count) != 1 { stride += 1 }
  stride
}

// Returns once the server has applied all of the machine's lines.
pub fn Scan.run(self, number: Int) {
  have_all = "HAVE 0 {most_blocks}\n"
  (opening, verb, closing) = match @style {
    :after_start => ("{have_all}START\n", "USED", "")
    :before_start => (have_all, "USED", "START\n")
    :waiting => ("", "NEED", "{have_all}START\n")
  }

  stride = if @is_scattered { wide_stride(number) } else { 1 }
  own = shared_count + 2 * number
  talk(connection => {
    hello(edit connection, "pc{number}", "a")
    connection.send(opening)
    for first in 0..shared_count by lines_per_send {
      var lines = ""
      for i in first..min(first + lines_per_send, shared_count) {
        lines.add("{verb} {i * stride % shared_count}\n")
      }

      connection.send(lines)
      _ = tasks.sleep(@pause)
    }

    connection.send("{verb} {own}\n{verb} {own + 1}\n{closing}WROTE 0 1\n")
    var reply = next_line(edit connection)
    if reply == "COMPLETE" { reply = next_line(edit connection) }
    verify(reply == "SAVED 1", "machine {number} stays connected")
  })
}

pub fn verify_learned(number: Int) {
  own = shared_count + 2 * number
  talk(connection => {
    hello(edit connection, "probe{number}", "a")
    connection.send("HAVE {own} 1\nUSED {own}\nSTART\n")
    is_learned = next_line(edit connection).starts_with("BLOCK {own + 1} prediction ")
    verify(is_learned, "machine {number}'s last read is learned from")
  })
}
