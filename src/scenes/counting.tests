// The report's counts of waits and predictions.
import tasks
import server/scenarios {
  close, power_loss, send_sigterm, set_disk_fault, start, wait, write_bytes, write_file,
}
import ./helpers/machine { frames, hello, send, teach, uses, visit }
import ./helpers/reporter { reported, tally_of }
import ./helpers/server { before_server, image_line, restart, with_server }

with scenarios

test "each prediction is reported once, as a wait avoided, as late or as wrong" {
  with_server("--window 2", () => {
    // An earlier start waits for five blocks, which TOTAL counts too.
    _ = visit("pc9", "a", "START\nNEED 6\nNEED 2\nNEED 7\nNEED 4\nNEED 5\n")
    hello("pc1", "monday")
    expect send("pc1", "START\n") == frames("prediction", [6, 2])
    expect send("pc1", "GOT 2\nUSED 6\nUSED 2\nUSED 6\n") == frames("prediction", [7, 4])
    expect send("pc1", "NEED 7\nNEED 7\n") == "SKIP 7 sent\nSKIP 7 sent\n"
    expect send("pc1", "GOT 4\n") == frames("prediction", [5]) + frames("fill", [0])

    // Block 4 is overwritten before it's read, 5 is never read, and 0 wasn't predicted.
    _ = send("pc1", "WROTE 4 1\nUSED 4\nUSED 0\nNEED 3\n")
    wait(1s)
    expect tally_of("MACHINE pc1") == ["2", "2", "1", "2"]
    expect tally_of("TOTAL") == ["7", "2", "1", "2"]
  })
}

test "the counts go on across a broken connection, and a repeated need is one wait" {
  with_server("--window 2", () => {
    hello("pc1", "monday")
    _ = send("pc1", "START\nNEED 5\n")
    close("pc1")
    hello("pc1", "monday")
    _ = send("pc1", "START\nNEED 5\nNEED 3\n")
    wait(1s)
    expect reported("MACHINE pc1", "waits") == "2"
  })
}

test "machines that start together each get their own blocks and their own counts" {
  with_server("--window 2", () => {
    simulate(only: [], () => {
      _ = tasks.map_index(3, i => {
        machine = "pc{i}"
        hello(machine, "monday")
        expect send(machine, "WROTE {i} 1\n") == "SAVED 1\n"

        rest = List.filled_by(8, block => block).filter(block => block != i and block != i + 3)
        lines = rest.map(block => "HAVE {block} 1\n").join("") + "START\nNEED {i + 3}\n"
        expect send(machine, lines) == frames("demand", [i + 3])
        expect send(machine, "GOT 1\n") == "COMPLETE\n"
      })
    })

    expect reported("TOTAL", "complete") == "3"
    expect tally_of("TOTAL") == ["3", "0", "0", "0"]
  })
}

// ## Through reconnections

// Three machines reconnect, and leave their starts unfinished.
pub fn count_through_reconnections() {
  for _ in 0..3 {
    expect visit("pc1", "a", "NEED 5\nNEED 6\nSTART\n") == frames("demand", [5, 6])
  }

  expect tally_of("MACHINE pc1") == ["2", "0", "0", "0"]

  for _ in 0..3 {
    expect visit("pc2", "a", "START\n") == frames("prediction", [5, 6])
  }

  expect tally_of("MACHINE pc2") == ["0", "0", "0", "2"]

  send_sigterm()
  start([])
  expect visit("pc2", "a", "HAVE 5 1\nUSED 5\nNEED 6\nSTART\n")
    == frames("demand", [6]) + frames("fill", [0])
  expect tally_of("MACHINE pc2") == ["1", "1", "1", "0"]

  expect visit("pc2", "b", "NEED 5\nSTART\n") == frames("demand", [5]) + frames("prediction", [6])
  expect visit("pc2", "b", "WROTE 6 1\nUSED 6\nSTART\n") == frames("fill", [0, 1]) + "SAVED 1\n"
  expect tally_of("MACHINE pc2") == ["1", "0", "0", "1"]
  expect tally_of("TOTAL") == ["4", "1", "1", "1"]

  expect visit("pc3", "a", "NEED 6\nNEED 5\nSTART\n") == frames("demand", [6, 5])
  expect visit("pc3", "a", "START\n") == frames("prediction", [6]) + frames("fill", [0])
  expect tally_of("MACHINE pc3") == ["2", "0", "0", "0"]
}

test "a block counts once in a start, however often it's asked for or predicted" {
  with_server("--window 2", count_through_reconnections)
}

test "a long start that reads every prediction has none wrong, with or without a reconnection" {
  reconnects = each(false, true)
  with_server("--window 100", "x".repeat(800), block_size: 1, () => {
    teach(List.filled_by(800, block => block))
    hello("pc1", "a")
    _ = send("pc1", "START\n")

    var received = 0
    for first in 0..800 by 100 {
      received += 100
      if reconnects and first == 400 {
        close("pc1")
        hello("pc1", "a")
        _ = send("pc1", "HAVE 0 500\n{uses(400, 500)}START\n")
        received = 0
      } else {
        _ = send("pc1", "{uses(first, first + 100)}GOT {received}\n")
      }
    }

    expect tally_of("MACHINE pc1") == ["0", "800", "0", "0"]
  })
}

test "a read that's repeated on new connections is only learned from once" {
  ending = each("START\n", "")
  with_server("--window 2", () => {
    for _ in 0..3 { _ = visit("pc1", "a", "NEED 5\nNEED 3\n{ending}") }
    for machine in ["pc2", "pc3"] { _ = visit(machine, "a", "NEED 5\nNEED 6\nSTART\n") }

    // Two starts read 6 after 5, and one read 3.
    expect visit("pc4", "a", "HAVE 5 1\nUSED 5\nSTART\n") == frames("prediction", [6, 3])
  })
}

// Whether or not the first attempt was saved, or was saved twice, the second makes up the rest.
test "whatever fails, a machine that repeats itself is counted once" {
  lines = "HAVE 5 1\nUSED 5\nNEED 6\nSTART\n"
  with_server("--window 2", () => {
    teach([5, 6, 7])
    expect visit("pc1", "a", "START\n") == frames("prediction", [5, 6])
    hello("pc1", "a")
    _ = simulate(() => send("pc1", lines))
    close("pc1")
    power_loss()
    start([])

    _ = visit("pc1", "a", lines)
    expect tally_of("MACHINE pc1") == ["1", "1", "1", "1"]
  })
}

test "a save that's late or lost as its connection ends doesn't count anything twice" {
  lines = "HAVE 5 1\nUSED 5\nNEED 6\nSTART\n"
  with_server("--window 2", () => {
    teach([5, 6, 7])
    expect visit("pc1", "a", "START\n") == frames("prediction", [5, 6])
    hello("pc1", "a")

    // The longer delays are over the time limit of a save.
    set_disk_fault(each(:full, :slow(2s), :slow(12s), :slow(25s)))
    _ = send("pc1", lines)
    close("pc1")
    expect write_bytes("again", "HELLO pc1 a\n", 5m).bytes() == image_line
    _ = send("again", lines)

    set_disk_fault(:ok)
    wait(40s)
    expect tally_of("MACHINE pc1") == ["1", "1", "1", "1"]
  })
}

test "a connection that ends before START counts nothing, and its reads count on a later one" {
  with_server("--window 2", () => {
    teach([5, 6])
    expect visit("pc1", "a", "START\n") == frames("prediction", [5, 6])
    expect visit("pc1", "a", "HAVE 5 1\nUSED 5\nNEED 6\nWROTE 0 1\n") == "SAVED 1\n"
    expect tally_of("MACHINE pc1") == ["0", "0", "0", "2"]

    _ = visit("pc1", "a", "HAVE 5 2\nNEED 5\nUSED 6\nSTART\n")
    expect tally_of("MACHINE pc1") == ["0", "2", "0", "0"]
  })
}

// The program wrote this before it saved reads and predictions. pc1 had waited for 5 and then 6,
// and written 7. Two connections of pc2 had each been sent 5 and 6 as predictions.
const old_log_head: [u8] = embed "../../test/old-data/state.0"
const old_log: [u8] = embed "../../test/old-data/state.1"

test "older data keeps its counts, and each block counts once from then on" {
  before_server(() => {
    write_file("data/state.0", old_log_head)
    write_file("data/state.1", old_log)
    restart("--window 2")
    expect tally_of("MACHINE pc1") == ["2", "0", "0", "0"]
    expect tally_of("MACHINE pc2") == ["0", "0", "0", "4"]
    expect reported("MACHINE pc3", "complete") == "2027-01-07T05:08:21.491Z"

    for _ in 0..2 {
      expect visit("pc2", "a", "START\n") == frames("prediction", [5, 6])
    }

    _ = visit("pc2", "a", "HAVE 5 1\nUSED 5\nSTART\n")
    expect tally_of("MACHINE pc2") == ["0", "1", "0", "5"]

    // Block 6 is known to have been read, since it was the last.
    for lines in ["NEED 3\n", "NEED 6\nNEED 3\nNEED 7\n"] {
      _ = visit("pc1", "a", "{lines}START\n")
      expect reported("MACHINE pc1", "waits") == "3"
      send_sigterm()
      start([])
    }
  })
}
