// Plays a machine on a named connection, for scenes that check what's sent and not when.
import server/scenarios { close, wait, write_bytes }
import ./server { usual_image }

// Generated scenes have two machines, pc0 and pc1.
pub type PcNumber = Int where 0 <= it < 2

// Sends text on the named connection, which stays open, and returns what arrives within a second.
pub fn send(connection: Str, text: Str) -> Text {
  write_bytes(connection, text, 1s).bytes().utf8_lossy()
}

// Connects as the named machine, on a connection of the same name.
pub fn hello(machine: Str, start_id: Str) {
  expect send(machine, "HELLO {machine} {start_id}\n").starts_with("IMAGE ")
}

// One whole connection, which waits for its save. Returns what was sent after the IMAGE line.
pub fn visit(machine: Str, start_id: Str, lines: Str) -> Text {
  (opening, rest) = send(machine, "HELLO {machine} {start_id}\n{lines}").cut('\n')
  expect opening.starts_with("IMAGE ")
  wait(1s)
  after_save = send(machine, "")
  close(machine)
  (rest else "") + after_save
}

// A new start of pc9 has the whole image, reads these blocks in order, and leaves once that's
// saved.
pub fn teach(reads: [Int]) {
  ["IMAGE", _, _, _, block_count] =
    send("pc9", "HELLO pc9 {Clock.now().ms()}\n").words().list() else panic("pc9 isn't welcomed")
  lines = reads.map(block => "USED {block}\n").join("")
  expect send("pc9", "HAVE 0 {block_count}\n{lines}START\n") == "COMPLETE\n"
  close("pc9")
}

// ## Text that crosses a connection

pub fn needs(count: Size) -> Text { List.filled_by(count, block => "NEED {block}\n").join("") }

pub fn uses(first: Int, end: Int) -> Text {
  List.filled_by(end - first, i => "USED {first + i}\n").join("")
}

// The frames for these blocks of an image whose blocks have three bytes.
pub fn frames(reason: Str, numbers: [Int], image: Str = usual_image) -> Text {
  numbers
    .map(n => {
      contents = image[3 * n..].first_bytes(3)
      "BLOCK {n} {reason} {contents.size}\n{contents}\n"
    })
    .join("")
}
