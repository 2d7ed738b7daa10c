// Which blocks one machine gets, and in what order.
import net
import server/listener
import server/scenarios { wait }
import ./helpers/machine { frames, hello, send }
import ./helpers/server { short_image, with_server }

with scenarios

test "the whole image arrives in the background, a window at a time" {
  with_server("--window 2", short_image, () => {
    hello("pc1", "monday")
    expect send("pc1", "START\n") == frames("fill", [0, 1])
    expect send("pc1", "GOT 1\n") == frames("fill", [2])
    expect send("pc1", "GOT 3\n") == frames("fill", [3, 4])
    expect send("pc1", "GOT 5\n") == frames("fill", [5, 6])
    expect send("pc1", "GOT 7\n") == "BLOCK 7 fill 2\nhh\n"
  })
}

test "a needed block goes before the background, and isn't sent again" {
  with_server("--window 2", () => {
    hello("pc1", "monday")
    expect send("pc1", "START\nNEED 5\n") == frames("demand", [5]) + frames("fill", [0])
    expect send("pc1", "NEED 7\nNEED 1\nNEED 7\n") == frames("demand", [7, 1])
    expect send("pc1", "NEED 0\n") == "SKIP 0 sent\n"
    expect send("pc1", "GOT 4\nNEED 4\n") == frames("demand", [4]) + frames("fill", [2])
    expect send("pc1", "GOT 6\n") == frames("fill", [3, 6])
  })
}

// This needs a socket of its own, since `send` reads while it writes, and so makes room on the
// link.
test "a need overtakes the background even when the window is wide and the link is full" {
  block_size = 32 << 10  // Two of these fill the simulated link.
  with_server("--window 1024", "x".repeat(40 * block_size), block_size, () => {
    socket = net.connect("127.0.0.1", scenarios.port)
    var machine = listener.wrap_outgoing(socket.id(), 5s)
    for lines in ["HELLO pc1 monday\nSTART\n", "NEED 39\n"] {
      machine.send(lines)
      wait(1s)
    }

    lines = List.filled_by(9, _ => machine.read_line(block_size).utf8_lossy())
    headers = lines.filter(line => line.starts_with("BLOCK"))
    expect headers
      == ["0 fill", "1 fill", "39 demand", "2 fill"].map(block => "BLOCK {block} {block_size}")
  })
}

test "half a line doesn't hold up the blocks" {
  with_server("--window 2", () => {
    hello("pc1", "monday")
    expect send("pc1", "START\nNEED 6\nNE") == frames("demand", [6]) + frames("fill", [0])
    expect send("pc1", "ED 3\n") == frames("demand", [3])
  })
}

test "blocks that the machine has, or has written, aren't sent" {
  with_server("--window 2", () => {
    hello("pc1", "monday")
    expect send("pc1", "NEED 4\nHAVE 0 2\nWROTE 3 4\n") == "SAVED 1\n"
    expect send("pc1", "START\n") == frames("fill", [2, 7])
    expect send("pc1", "NEED 1\nNEED 3\n") == "SKIP 1 held\nSKIP 3 written\n"
  })
}
