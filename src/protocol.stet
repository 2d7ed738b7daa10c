// The lines that a client sends, and the reasons for ending its connection. README.md describes the
// protocol.
import ./blocks { Block, BlockCount, Span }

pub const max_line_size = 256

// A machine's name, or the id that it chose for one start.
pub type Name = Text where 1 <= it.size <= 64 and it.bytes.all(is_name_byte)

fn is_name_byte(byte: u8) -> Bool {
  byte is 'a'..='z' | 'A'..='Z' | '0'..='9' | '-' | '_' | '.' | ':'
}

// The client gets "ERR" and the case's name, and then the connection is closed.
pub type Refusal =
  | bad_line     // The line isn't a command, or not one that's allowed at this point.
  | bad_block    // The image has no such block.
  | not_sent     // The machine says that it has a block that it can't have.
  | other_image  // The start began with another image, so the machine has to be wiped.
  | old_start    // The machine has been wiped since the start with this id.
  | replaced     // The same machine has connected again.
  | full         // There's no room for another machine or connection.
  | down         // The server can't save, or can't read the image. Try again later.

// The first line of a connection.
pub type Opening = hello(machine: Name, start_id: Name) | report

pub fn parse_opening(line: [u8]) -> Opening {
  match words_of(line) {
    ["HELLO", machine, start_id] => :hello(parse_name(machine), parse_name(start_id))
    ["REPORT"] => :report
    else => fail Refusal.bad_line
  }
}

// The lines that follow HELLO.
pub type Command = start | need(Block) | used(Block) | got(count: Int) | have(Span) | wrote(Span)

pub fn parse_command(line: [u8], block_count: BlockCount) -> Command {
  // A command means what its words say, and only names blocks that the image has.
  claim if succeeds {
    words_of returned _ and every words_of returned words { spells(words, result, block_count) }
  }

  match words_of(line) {
    ["START"] => :start
    ["NEED", block] => :need(parse_block(block, block_count))
    ["USED", block] => :used(parse_block(block, block_count))
    ["GOT", count] => :got(parse_number(count))
    ["HAVE", first, count] => :have(parse_span(first, count, block_count))
    ["WROTE", first, count] => :wrote(parse_span(first, count, block_count))
    else => fail Refusal.bad_line
  }
}

spec fn spells(words: [Str], command: Command, block_count: BlockCount) -> Bool {
  spec verb = words.get(0)
  spec first = words.get(1)?.parse_digits(10)
  spec second = words.get(2)?.parse_digits(10)

  match command {
    :start => verb == "START"
    :need(block) => verb == "NEED" and first == block and block < block_count
    :used(block) => verb == "USED" and first == block and block < block_count
    :got(count) => verb == "GOT" and first == count
    :have(span) => verb == "HAVE"
      and first == span.first
      and second == span.end - span.first
      and span.end <= block_count
    :wrote(span) => verb == "WROTE"
      and first == span.first
      and second == span.end - span.first
      and span.end <= block_count
  }
}

fn parse_number(word: Str) -> Size {
  Size.of(word.parse_digits(10) else fail Refusal.bad_line) else fail Refusal.bad_line
}

fn parse_block(word: Str, block_count: BlockCount) -> Block {
  number = parse_number(word)
  if number >= block_count { fail Refusal.bad_block }
  number
}

fn parse_span(first_word: Str, count_word: Str, block_count: BlockCount) -> Span {
  first = parse_block(first_word, block_count)
  count = parse_number(count_word)
  if count == 0 { fail Refusal.bad_line }
  if count > block_count - first { fail Refusal.bad_block }
  Span { first, end: first + count }
}

fn words_of(line: [u8]) -> List<Str> { (line.utf8() else fail Refusal.bad_line).words().list() }

fn parse_name(word: Str) -> Name { Name.of(word) else fail Refusal.bad_line }

expect parse_opening("HELLO lab-1 9:00") == :hello("lab-1", "9:00")
expect parse_opening("HELLO lab-1") fails :bad_line
expect parse_opening("HELLO lab=1 a") fails :bad_line
expect parse_opening("HELLO {"a".repeat(65)} a") fails :bad_line
expect parse_command("WROTE 5 3", 8) == :wrote(Span { first: 5, end: 8 })
expect parse_command("WROTE 5 4", 8) fails :bad_block
expect parse_command("HAVE 5 0", 8) fails :bad_line
expect parse_command("NEED 8", 8) fails :bad_block
expect parse_command("NEED -1", 8) fails :bad_line
expect parse_command("GOT 99999999999999999999", 8) fails :bad_line
expect parse_command("GOT {1 << 60}", 8) fails :bad_line
expect parse_command([0xff], 8) fails :bad_line

test "every command that fits the image is accepted" (first: Block, last: Block, count: Size) {
  block_count = max(first, last) + 1
  span = Span { first, end: block_count }
  expect parse_command("NEED {last}", block_count) == :need(last)
  expect parse_command("USED {last}", block_count) == :used(last)
  expect parse_command("GOT {count}", block_count) == :got(count)
  expect parse_command("HAVE {first} {block_count - first}", block_count) == :have(span)
  expect parse_command("WROTE {first} {block_count - first}", block_count) == :wrote(span)
}
