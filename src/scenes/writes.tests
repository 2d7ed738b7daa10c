// Remembering the blocks that a machine has written, whatever happens to the server's disk.
import server/scenarios {
  close, power_loss, send_sigterm, set_disk_fault, start, wait, write_bytes,
}
import ./helpers/machine { frames, hello, send }
import ./helpers/server { image_line, with_server }

with scenarios

test "a written block isn't sent on a later connection, until the machine is wiped" {
  with_server("--window 2", () => {
    hello("pc1", "monday")
    expect send("pc1", "START\n") == frames("fill", [0, 1])
    expect send("pc1", "WROTE 2 1\n") == "SAVED 1\n"

    // This one falls in the pause between two saves, and the connection is replaced at once.
    _ = write_bytes("pc1", "WROTE 3 1\n", 0s)
    expect send("again", "HELLO pc1 monday\nHAVE 0 1\nSTART\n")
      == image_line + frames("fill", [1, 4])
    expect send("wiped", "HELLO pc1 tuesday\nHAVE 0 2\nSTART\n")
      == image_line + frames("fill", [2, 3])
  })
}

test "a write that's reported just before a shutdown is remembered" {
  with_server("--window 2", () => {
    hello("pc1", "monday")
    expect send("pc1", "WROTE 7 1\n") == "SAVED 1\n"
    _ = write_bytes("pc1", "WROTE 0 1\n", 0s)
    send_sigterm()
    start([])
    expect send("again", "HELLO pc1 monday\nNEED 0\n") == image_line + "SKIP 0 written\n"
  })
}

test "whatever fails, a write that was confirmed is remembered" {
  with_server("--window 2", () => {
    hello("pc1", "monday")
    reply = simulate(() => send("pc1", "WROTE 0 1\n"))
    close("pc1")
    power_loss()
    start([])

    sent = send("again", "HELLO pc1 monday\nHAVE 1 7\nSTART\nNEED 0\n")
    is_remembered = sent == image_line + "SKIP 0 written\nCOMPLETE\n"
    is_forgotten = sent == image_line + frames("demand", [0])
    expect is_remembered or (is_forgotten and reply != "SAVED 1\n")
  })
}

test "blocks don't wait for a disk that is slow or full, and the write is saved later" {
  with_server("--window 2", () => {
    hello("pc1", "monday")
    set_disk_fault(each(:slow(5s), :full))
    expect send("pc1", "WROTE 0 1\nSTART\n") == frames("fill", [1, 2])
    expect send("pc1", "NEED 6\n") == frames("demand", [6])

    set_disk_fault(:ok)
    wait(15s)
    expect send("pc1", "") == "SAVED 1\n"
  })
}

test "a write that couldn't be saved isn't confirmed, and can be repeated on a new connection" {
  with_server("--window 2", () => {
    hello("pc1", "monday")
    set_disk_fault(:full)
    expect send("pc1", "WROTE 0 1\n") == ""
    close("pc1")
    expect send("again", "HELLO pc1 monday\nWROTE 0 1\nSTART\n")
      == image_line + frames("fill", [1, 2])

    set_disk_fault(:ok)
    wait(15s)
    expect send("again", "") == "SAVED 1\n"
  })
}

test "a write that's still being saved reaches the next connection, but doesn't outlast a wipe" {
  (start_id, first_blocks) = each(("monday", [2, 3]), ("tuesday", [0, 1]))
  with_server("--window 2", () => {
    hello("pc1", "monday")
    expect send("pc1", "WROTE 0 1\n") == "SAVED 1\n"

    // The longer delays are over the time limit of a save.
    set_disk_fault(:slow(each(2s, 12s, 25s)))
    expect send("pc1", "WROTE 1 1\n") == ""
    close("pc1")

    // The reply waits for several of the slow syncs.
    expect write_bytes("again", "HELLO pc1 {start_id}\n", 5m).bytes() == image_line
    expect send("again", "START\n") == frames("fill", first_blocks)
  })
}
