// Runs the built server on real sockets: a class of thirty machines, an image that is overwritten
// or replaced while it is served, late HELLOs, a link with a limit and a machine that's first on
// it, floods of lines, and the most blocks and machines that are allowed. The checks can run in any
// order.
import codec
import io
import random
import sha256
import tasks
import server/listener { Connection }
import ./harness { class_size, hello, most_blocks, next_line, set_up, talk, verify, with_server }

const block_size = 65_536
const most_machines = 10_000
const small_image = "aaabbbcccdddeeefffggghhh"

fn set_up_random_image(size: Size) -> List<u8> {
  var rng = random.new(1)
  image = List.filled_by(size, _ => u8(rng.below(256)))
  set_up(image)
  image
}

// ## A class of machines

const blocks_for_class = 1_024
const reads_per_start = 150

type Machine { present: Set<Int> = Set(), received: Int = 0, is_complete: Bool = false }

// Reads one message, and checks a block against the image.
fn Machine.receive(edit self, edit connection: Connection, image: [u8]) {
  line = next_line(edit connection)
  match line.words().list() {
    ["BLOCK", number, _, size] => {
      block = number.to_int() else panic("bad block number")
      bytes = connection.read_exact(size.to_int() else panic("bad size"))
      verify(next_line(edit connection) == "", "a block ends with a newline")
      verify(bytes == image[block * block_size..].first_items(block_size), "the bytes are right")
      verify(@present.add(block), "block {block} wasn't already sent or written")
      @received += 1
      connection.send("GOT {@received}\n")
    }
    ["COMPLETE"] => @is_complete = true
    ["SAVED", _] | ["SKIP", _, "sent"] => {}
    else => panic("unexpected line: {line}")
  }
}

// Every machine reads the same scattered blocks, with a few strays of its own. Returns its waits.
fn start_machine(number: Int, start_id: Str, image: [u8], seed: u64) -> Int {
  talk(connection => {
    var machine = Machine {}, rng = random.new(seed), waits = 0
    hello(edit connection, "pc{number}", start_id)
    connection.send("WROTE {number} 1\nSTART\n")
    machine.present.add(number)
    for i in 0..reads_per_start {
      usual = (i * 389 + 7) % blocks_for_class
      block = if rng.below(20) == 0 { rng.below(blocks_for_class) } else { usual }

      // Two messages arrive in the time between reads.
      for _ in 0..2 {
        if not machine.is_complete { machine.receive(edit connection, image) }
      }

      if machine.present.has(block) {
        connection.send("USED {block}\n")
      } else {
        waits += 1
        connection.send("NEED {block}\n")
        while not machine.present.has(block) { machine.receive(edit connection, image) }
      }
    }

    while not machine.is_complete { machine.receive(edit connection, image) }
    verify(machine.present.size == blocks_for_class, "a complete copy has every block")
    waits
  })
}

fn start_class(start_id: Str, size: Int, image: [u8]) -> Int {
  seed = Int(start_id[0]) * class_size
  tasks.map_index(size, i => start_machine(i, start_id, image, u64(seed + i))).sum()
}

fn report_line(subject: Str) -> Text {
  talk(connection => {
    connection.send("REPORT\n")
    loop {
      line = next_line(edit connection)
      if line.starts_with("{subject} ") { return line }
    }
  })
}

fn try_classes() {
  image = set_up_random_image(blocks_for_class * block_size - 100)
  with_server("", () => {
    first = start_class("first", 1, image)
    class = start_class("class", class_size, image)
    totals = report_line("TOTAL")
    Console.print(
      "the first machine waited {first} times, and then {class_size} waited {class} times\n{totals}"
    )
    verify(class < class_size * first / 5, "learning saves four waits in five")
    verify(totals.contains("complete={class_size} waits={first + class} "), "the report agrees")

    talk(connection => {
      hello(edit connection, "late", "late")
      io.open_to_write("lab.img").write_at(0, "another image")
      connection.send("NEED 1\nNEED 0\nSTART\n")
      var machine = Machine {}
      machine.receive(edit connection, image)
      verify(machine.present.has(1), "a block that hasn't changed is still served")
      verify(next_line(edit connection) == "ERR down", "a changed block isn't served")
    })
  })
}

// ## A new image

// Starts pc1, and checks that its IMAGE line and its block 3 are those of this image.
fn verify_served(start_id: Str, image: Str) {
  talk(connection => {
    connection.send("HELLO pc1 {start_id}\nNEED 3\nSTART\n")
    digest = codec.hex(sha256.sha256(image))
    for line in ["IMAGE {digest} 24 3 8", "BLOCK 3 demand 3", image[9..12]] {
      verify(next_line(edit connection) == line, "pc1 gets {line}")
    }
  })
}

fn try_renamed_image() {
  flags = "--block-size 3 --window 8"
  new_image = small_image.upper_ascii()
  set_up(small_image)
  with_server(flags, () => {
    io.save("new.img", new_image, durable: false)
    io.rename("new.img", "lab.img", durable: false)
    verify_served("a", small_image)
  })

  with_server(flags, () => {
    talk(connection => {
      connection.send("HELLO pc1 a\n")
      verify(next_line(edit connection) == "ERR other_image", "the earlier start can't go on")
    })

    verify_served("b", new_image)
  })
}

// ## Late HELLOs

// Reads the next block, of an image that has no newline, and returns its number and reason.
fn next_block(edit connection: Connection) -> Text {
  line = next_line(edit connection)
  ["BLOCK", number, reason, _] = line.words().list() else panic("unexpected line: {line}")
  _ = next_line(edit connection)
  "{number} {reason}"
}

// Wipes the machine, and sends its old HELLO after the gap. Returns the replies to that one, once
// the new start has had a window of blocks and shown that it's still connected.
fn wipe_then_echo(name: Str, gap: Duration, window: Int) -> Text {
  talk(wiped => talk(late => {
    wiped.send("HELLO {name} b\nSTART\n")
    if gap > 0s { _ = tasks.sleep(gap) }
    late.send("HELLO {name} a\n")
    var replies = next_line(edit late)
    if replies.starts_with("IMAGE ") { replies = "IMAGE, {next_line(edit late)}" }

    verify(next_line(edit wiped).starts_with("IMAGE "), "the wipe is answered")
    for _ in 0..window { _ = next_block(edit wiped) }
    wiped.send("NEED 0\n")
    verify(next_line(edit wiped) == "SKIP 0 sent", "the new start stays connected")

    line = report_line("MACHINE {name}")
    verify(line.contains(" start=b ") and line.contains(" complete=no "), "the report has the wipe")
    replies
  }))
}

fn try_late_hellos() {
  set_up(small_image)
  with_server("--block-size 3 --window 8", () => {
    for i in 0..20 {
      talk(connection => {
        hello(edit connection, "pc{i}", "a")
        connection.send("START\n")
        _ = next_block(edit connection)
      })

      // It's only welcomed if it was read first.
      replies = wipe_then_echo("pc{i}", 0s, 8)
      verify(replies == "ERR old_start" or replies == "IMAGE, ERR replaced", "the old start ends")
    }
  })
}

fn try_late_hello_behind_reads() {
  count = 1 << 20
  set_up("x".repeat(count))
  with_server("--block-size 1", () => talk(connection => {
    hello(edit connection, "pc1", "a")
    connection.send("HAVE 0 {count}\nSTART\n" + List.filled_by(count, n => "USED {n}\n").join(""))
    verify(wipe_then_echo("pc1", 500ms, 4) == "ERR old_start", "the late HELLO is refused")
  }))
}

// ## A link with a limit

fn needs(count: Size) -> Text { List.filled_by(count, block => "NEED {block}\n").join("") }

// Returns how long a machine that keeps up takes from its START to its last block.
fn time_whole_copy(name: Str, image: [u8]) -> Duration {
  talk(connection => {
    var machine = Machine {}
    hello(edit connection, name, "a")
    began = Clock.monotonic()
    connection.send("START\n")
    while machine.present.size < image.size / block_size { machine.receive(edit connection, image) }
    Clock.monotonic() - began
  })
}

fn try_class_at_rate() {
  rate = 125_000_000
  image = set_up_random_image(256 * block_size)
  with_server("--rate {rate}", () => {
    began = Clock.monotonic()
    _ = tasks.map_index(class_size, i => time_whole_copy("pc{i}", image))
    taken = Clock.monotonic() - began
    bytes = class_size * image.size
    Console.print("{class_size} machines got {bytes} bytes in {taken}")
    verify(bytes <= rate * (taken + 10ms).micros() / 1_000_000 + block_size, "the limit is kept")
    verify(bytes >= rate * taken.ms() / 1_000 * 9 / 10, "the class gets 90% of the limit")
  })
}

// Taking turns, the lecturer's copy would take as long as the class's.
fn try_first_in_class() {
  image = set_up_random_image(256 * block_size)
  with_server("--rate 125000000 --window 64 --first pc29", () => {
    times = tasks.map_index(class_size, i => time_whole_copy("pc{i}", image))
    others = times[..29].min() else panic("the class has other machines")
    Console.print("the first machine's copy took {times[29]}, and the next one {others}")
    verify(times[29] < others / 5, "the first machine takes no turns")
  })
}

fn try_stalled_machine() {
  image = set_up_random_image(2_048 * block_size)
  with_server("--rate 50000000", () => talk(connection => {
    connection.send("HELLO pc1 a\n{needs(2_048)}START\n")
    connection.flush()
    taken = time_whole_copy("pc2", image)
    Console.print("beside a machine that never reads, a copy took {taken}")
    verify(2.6s <= taken <= 4s, "a machine that never reads holds nobody up")
  }))
}

// ## Floods of lines

// Runs `work` beside a machine that has asked for `demands` blocks, and repeats the line as fast as
// it can until `work` ends, or for 20 s.
fn beside_flood<T: Owned, E>(name: Str, demands: Size, line: Str, work: fn() -> T fails E) -> T {
  talk(connection => {
    hello(edit connection, name, "a")
    connection.send("{needs(demands)}START\n")
    verify(next_line(edit connection).starts_with("BLOCK 0 demand "), "the flooder is served")

    lines = line.repeat(100_000)
    socket = connection.socket
    outcome = tasks.cancel_when(work, () => {
      _ = tasks.within(20s, () => {
        while Net.write(socket, lines) is :sent {}
      })
    })

    // This ends the connection, and so drops the lines that are still on their way.
    talk(again => hello(edit again, name, "a"))
    outcome
  })
}

// `try_every_flood` times a machine that was already getting demands. This one connects during the
// flood, and has only fill, which would wait out all 20 s if the flooder's demands kept their
// place.
fn try_fill_beside_flood() {
  image = set_up_random_image(128 * block_size)
  with_server("--rate 10000000", () => {
    taken = beside_flood("flooder", 128, "GOT 0\n", () => time_whole_copy("pc1", image))
    verify(taken < 10s, "a machine that floods the server with lines holds nobody up")
  })
}

// Runs `work` beside a machine that always has demands waiting, and returns the longest that this
// machine went without a block.
fn longest_pause<E>(name: Str, work: fn() fails E) -> Duration {
  talk(connection => {
    hello(edit connection, name, "a")
    connection.send("{needs(20_000)}START\n")
    _ = next_block(edit connection)

    tasks.cancel_when(
      () => time_blocks_until_canceled(edit connection),
      () => work() catch _ { panic("the other machine was cut off") },
    )
  })
}

fn time_blocks_until_canceled(edit connection: Connection) -> Duration {
  var longest = 0s, received = 0
  while not tasks.is_canceled() {
    began = Clock.monotonic()
    received += 1
    {
      connection.send("GOT {received}\n")
      _ = next_block(edit connection)
    } catch _ {
      verify(tasks.is_canceled(), "the waiting machine stays connected")
    }

    longest = max(longest, Clock.monotonic() - began)
  }

  longest
}

fn try_wide_writes() {
  set_up("x".repeat(most_blocks))
  with_server("--block-size 1 --rate 1000", () => {
    pause = longest_pause("pc1", () => talk(connection => {
      hello(edit connection, "pc2", "a")
      connection.send("{needs(1_000)}START\n")
      verify(next_block(edit connection) == "0 demand", "the sender is served")
      connection.send("WROTE 1000 {most_blocks - 1_000}\n".repeat(1_000))

      var next = 1, saved = ""
      while next < 1_000 or saved != "SAVED 1000" {
        line = next_line(edit connection)
        if line.starts_with("SAVED ") {
          saved = line
        } else {
          verify(line == "BLOCK {next} demand 1", "the sender gets its blocks in order")
          _ = next_line(edit connection)
          next += 1
        }
      }
    }))

    Console.print("beside a thousand wide writes, a machine's longest pause was {pause}")
    verify(pause <= 500ms, "wide writes hold nobody up")
  })
}

// Each flood is of one kind of line, and lasts for longer than anyone may be held up.
fn try_every_flood() {
  var floods: List<Text> = ["NEED 0\n", "USED 0\n", "GOT 0\n"]
  for verb in ["HAVE", "WROTE"] {
    for width in [1, 1_000, 100_000, most_blocks - 1_000] { floods.push("{verb} 1000 {width}\n") }
  }

  for limit in ["--rate 1000", ""] {
    set_up("x".repeat(most_blocks))
    with_server("--block-size 1 {limit}", () => {
      for number, line in floods {
        pause = longest_pause("pc{number}", () => {
          _ = beside_flood("flooder{number}", 1_000, line, () => tasks.sleep(600ms))
        })

        verify(pause <= 500ms, "a flood of {line.trim()} holds nobody up, but it did for {pause}")
      }
    })
  }
}

// ## The most blocks

fn try_most_blocks() {
  set_up("x".repeat(most_blocks))
  last = most_blocks - 1
  with_server("--block-size 1", () => talk(connection => {
    hello(edit connection, "writer", "one")
    connection.send("WROTE 0 {last}\n")
    verify(next_line(edit connection) == "SAVED 1", "the writes are saved")
  }))

  with_server("--block-size 1", () => talk(connection => {
    hello(edit connection, "writer", "one")
    connection.send("START\n")
    verify(next_line(edit connection) == "BLOCK {last} fill 1", "only the last block is sent")
    verify(next_line(edit connection) == "x", "the byte is right")

    connection.send("GOT 1\n")
    verify(next_line(edit connection) == "COMPLETE", "the copy is complete")
  }))
}

// One block in every 61 is read, over the whole image, and then again after a restart.
fn try_most_reads() {
  set_up("x".repeat(most_blocks))
  lines = List.filled_by(most_blocks / 61, i => "NEED {most_blocks - 1 - 61 * i}\n")
  for _ in 0..2 {
    with_server("--block-size 1", () => {
      talk(connection => {
        hello(edit connection, "reader", "one")
        connection.send(lines.join("") + "HAVE 0 {most_blocks}\nSTART\n")
        verify(next_line(edit connection) == "COMPLETE", "the copy is complete")
      })
    })
  }

  with_server("--block-size 1", () => {
    verify(report_line("TOTAL").contains(" waits={lines.size} "), "each wait counts once")
  })
}

// ## The most machines

// With the longest names, this is the largest report.
fn try_most_machines() {
  set_up("x")
  with_server("", () => {
    _ = tasks.map_index(most_machines, max_tasks: 50, i => {
      talk(connection => hello(edit connection, i.zero_pad(64), "s".repeat(64)))
    })

    talk(connection => {
      connection.send("HELLO extra one\n")
      verify(next_line(edit connection) == "ERR full", "one more machine is refused")
    })

    talk(connection => {
      connection.send("REPORT\n")
      for i in 0..most_machines {
        verify(
          next_line(edit connection).starts_with("MACHINE {i.zero_pad(64)} "),
          "machine {i} is listed",
        )
      }

      verify(
        next_line(edit connection).starts_with("TOTAL machines={most_machines} "),
        "all are counted",
      )
    })
  })

  io.save("lab.img", "y", durable: false)
  with_server("", () => talk(connection => {
    connection.send("REPORT\n")
    for i in 0..most_machines {
      verify(next_line(edit connection).ends_with(" image=old"), "machine {i} has the old image")
    }
  }))
}

fn main() {
  try_classes()
  try_renamed_image()
  try_late_hellos()
  try_late_hello_behind_reads()
  try_class_at_rate()
  try_first_in_class()
  try_stalled_machine()
  try_fill_beside_flood()
  try_wide_writes()
  try_every_flood()
  try_most_blocks()
  try_most_reads()
  try_most_machines()
}
