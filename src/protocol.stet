// The lines that a client sends, and the reasons for ending its connection. README.md describes the
// protocol.

pub const max_line_size = 256

// A machine's name, or the id that it chose for one start.
pub type Name = Text where 1 <= it.size <= 64 and it.bytes.all(is_name_byte)

fn is_name_byte(byte: u8) -> Bool {
  byte is 'a'..='z' | 'A'..='Z' | '0'..='9' | '-' | '_' | '.' | ':'
}

// The client gets "ERR" and the case's name, and then the connection is closed.
pub type Refusal =
  | bad_line     // The line isn't a command, or not one that's allowed at this point.
  | other_image  // The start began with another image, so the machine has to be wiped.
  | full         // There's no room for another machine or connection.
  | down         // The server can't save, so try again later.

// The first line of a connection.
pub type Opening = hello(machine: Name, start_id: Name)

pub fn parse_opening(line: [u8]) -> Opening {
  match words_of(line) {
    ["HELLO", machine, start_id] => :hello(parse_name(machine), parse_name(start_id))
    else => fail Refusal.bad_line
  }
}

fn words_of(line: [u8]) -> List<Str> { (line.utf8() else fail Refusal.bad_line).words().list() }

fn parse_name(word: Str) -> Name { Name.of(word) else fail Refusal.bad_line }

expect parse_opening("HELLO lab-1 9:00") == :hello("lab-1", "9:00")
expect parse_opening("HELLO lab-1") fails :bad_line
expect parse_opening("HELLO lab=1 a") fails :bad_line
expect parse_opening("HELLO {"a".repeat(65)} a") fails :bad_line
