// Opening, replacing and ending a connection.
import tasks
import server/scenarios { send_sigterm, set_disk_fault, start, wait, write_bytes }
import ./helpers/machine { frames, hello, send }
import ./helpers/server { image_line, short_image, with_server }

with scenarios

test "a machine is told which image it will get" {
  digest = "8291f04a0be189efe7b1586d1d73e315bfe6764f38f5fd7a5ffbc9ea38096e76"
  with_server(image: short_image, () => {
    expect send("a", "HELLO pc1 monday\n") == "IMAGE {digest} 23 3 8\n"
  })
}

test "a first line that isn't a command closes the connection" {
  with_server("--window 2", () => {
    reply = write_bytes("a", each("NEED 0\nHELLO pc1 monday\n", "\n", "x".repeat(300)), 1s)
    expect reply.bytes() == "ERR bad_line\n"
    expect reply.is_closed()
  })
}

test "a machine's new connection ends its old one" {
  with_server("--window 2", () => {
    expect send("old", "HELLO pc1 monday\n") == image_line
    expect send("new", "HELLO pc1 monday\nSTART\n") == image_line + frames("fill", [0, 1])

    reply = write_bytes("old", "", 1s)
    expect reply.bytes() == "ERR replaced\n"
    expect reply.is_closed()
  })
}

test "an old connection that has stopped reading doesn't hold up the new one" {
  with_server("--window 1024", "x".repeat(1 << 20), block_size: 32_768, () => {
    hello("pc1", "monday")
    _ = write_bytes("pc1", "START\n", 0s)
    expect send("new", "HELLO pc1 monday\n").starts_with("IMAGE ")
  })
}

test "when a machine connects three times at once, just one connection is left" {
  with_server("--window 2", () => {
    _ = simulate(only: [], () => tasks.map_index(3, i => send("try-{i}", "HELLO pc1 monday\n")))
    served = List.filled_by(3, i => send("try-{i}", "START\n").contains(frames("fill", [0, 1])))
    expect served.count(is_served => is_served) == 1
  })
}

test "a silent machine is disconnected, and a repeated GOT keeps it connected" {
  with_server("--window 2", () => {
    hello("pc1", "monday")
    for _ in 0..3 {
      wait(50s)
      expect not write_bytes("pc1", "GOT 0\n", 1s).is_closed()
    }

    wait(61s)
    expect write_bytes("pc1", "", 1s).is_closed()
  })
}

test "while nothing can be saved, a new start is refused and an earlier one can be resumed" {
  with_server("--window 2", () => {
    hello("pc1", "monday")
    set_disk_fault(:full)
    expect send("pc2", "HELLO pc2 monday\n") == "ERR down\n"
    expect send("again", "HELLO pc1 monday\nSTART\n") == image_line + frames("fill", [0, 1])
  })
}

test "a server that restarts on a full disk still resumes a start" {
  with_server("--window 2", () => {
    hello("pc1", "monday")
    expect send("pc1", "NEED 5\nSTART\n") == frames("demand", [5]) + frames("fill", [0])
    send_sigterm()
    set_disk_fault(:full)
    start([])
    expect send("again", "HELLO pc1 monday\nSTART\n") == image_line + frames("fill", [0, 1])
  })
}

test "a machine that breaks the protocol is told why" {
  (lines, reason) = each(
    ("NEED 8\n", "bad_block"),
    ("WROTE 7 2\n", "bad_block"),
    ("GOT 1\n", "not_sent"),
    ("USED 1\n", "not_sent"),
    ("START\nSTART\n", "bad_line"),
    ("HELLO pc2 monday\n", "bad_line"),
    ("NEED {"0".repeat(300)}", "bad_line"),
  )
  with_server("--window 2", () => {
    hello("pc1", "monday")
    reply = write_bytes("pc1", lines, 1s)
    expect reply.bytes() == "ERR {reason}\n"
    expect reply.is_closed()
  })
}

test "a line may have CR LF, extra spaces and leading zeros, but no command in lower case" {
  with_server("--window 8", () => {
    expect send("pc1", "HELLO  pc1 a\r\n HAVE 0 7 \r\nNEED 007\r\nSTART\r\n")
      == image_line + frames("demand", [7])
    expect send("pc2", "HELLO pc2 a\nstart\n") == image_line + "ERR bad_line\n"
  })
}
