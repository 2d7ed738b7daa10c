// When a copy is called complete.
import time
import server/scenarios { close, power_loss, start, wait }
import ./helpers/machine { frames, hello, send }
import ./helpers/reporter { reported }
import ./helpers/server { with_server }

with scenarios

test "a copy is complete once the machine has confirmed the last block, and not before" {
  with_server("--window 2", () => {
    hello("pc1", "monday")
    hello("pc2", "monday")
    expect send("pc1", "WROTE 0 1\n") == "SAVED 1\n"
    expect send("pc1", "HAVE 1 5\nSTART\n") == frames("fill", [6, 7])
    expect send("pc1", "GOT 1\n") == ""
    expect reported("MACHINE pc1", "missing") == "1"
    expect reported("MACHINE pc1", "complete") == "no"

    wait(30s)
    before = Clock.now()
    expect send("pc1", "GOT 2\n") == "COMPLETE\n"
    after = Clock.now()
    expect send("pc1", "GOT 2\n") == ""

    power_loss()
    start([])
    expect time.parse(reported("MACHINE pc1", "complete")) is some(at) and before <= at <= after
    expect reported("MACHINE pc2", "missing") == "8"
    expect reported("TOTAL", "machines") == "2"
    expect reported("TOTAL", "complete") == "1"
  })
}

test "whatever fails, a copy that was called complete is reported so" {
  with_server("--window 2", () => {
    hello("pc1", "monday")
    expect send("pc1", "HAVE 0 7\nSTART\n") == frames("fill", [7])
    reply = simulate(() => send("pc1", "GOT 1\n"))
    close("pc1")
    power_loss()
    start([])
    expect reply != "COMPLETE\n" or reported("TOTAL", "complete") == "1"
  })
}

test "blocks that were lost with a connection are sent on the next one" {
  with_server("--window 2", () => {
    hello("pc1", "monday")
    expect send("pc1", "HAVE 0 6\nSTART\n") == frames("fill", [6, 7])
    close("pc1")
    expect reported("MACHINE pc1", "complete") == "no"

    hello("pc1", "monday")
    expect send("pc1", "HAVE 0 7\nSTART\n") == frames("fill", [7])
    expect send("pc1", "GOT 1\n") == "COMPLETE\n"

    close("pc1")
    hello("pc1", "tuesday")
    expect reported("MACHINE pc1", "complete") == "no"
  })
}
