// Machines that report a read of every block of the largest image, far faster than it's saved.
import tasks
import ./harness { hello, next_line, talk, verify }

// What README.md asks for, in megabytes.
pub const for_learning = 512
pub const for_each_machine = 20

pub const class_size = 30
pub const block_count = 1 << 22

// Each machine reads the shared blocks, and then two that are its own. Reads are learned in order,
// so if the second of those is predicted from the first, none of that machine's was dropped.
const shared_count = block_count - 2 * class_size

const lines_per_send = 5_000

// Returns once the server has applied all of the machine's lines.
pub fn scan(number: Int) {
  own = shared_count + 2 * number
  talk(link => {
    hello(edit link, "pc{number}", "a")
    link.send("HAVE 0 {block_count}\nSTART\n")
    for first in 0..shared_count by lines_per_send {
      count = min(lines_per_send, shared_count - first)
      link.send(List.filled_by(count, i => "USED {first + i}\n").join(""))
      _ = tasks.sleep(100ms)
    }

    link.send("USED {own}\nUSED {own + 1}\nWROTE 0 1\n")
    var reply = next_line(edit link)
    if reply == "COMPLETE" { reply = next_line(edit link) }
    verify(reply == "SAVED 1", "machine {number} stays connected")
  })
}

pub fn verify_learned(number: Int) {
  own = shared_count + 2 * number
  talk(link => {
    hello(edit link, "probe{number}", "a")
    link.send("HAVE {own} 1\nUSED {own}\nSTART\n")
    is_learned = next_line(edit link).starts_with("BLOCK {own + 1} prediction ")
    verify(is_learned, "machine {number}'s last read is learned from")
  })
}
