// Machines that aren't ready for a block, while the link has a limit.
import server/scenarios { wait }
import ./helpers/machine { needs }
import ./helpers/server { lettered, with_timed_server }
import ./helpers/timing { join, open_lab, timed }

with scenarios

type Stall = before_start | full_window | gone | unread_blocks | unread_replies

test "a machine that isn't ready holds nobody up" {
  stall = each(Stall.all)
  first = each("", "--first stalled", "--first pc1")
  flags = "--window 4 --rate 100000 {first}"
  with_timed_server(flags, lettered(40, 10_000), block_size: 10_000, () => {
    var stalled = join("stalled", "a", "")
    match stall {
      :before_start => stalled.say(needs(40))
      :full_window => stalled.say("START\n")
      :gone => {
        stalled.say("{needs(40)}START\n")
        _ = stalled.hear()
        Net.shutdown(stalled.socket)
      }
      :unread_blocks => stalled.say("{needs(40)}START\n")
      :unread_replies => {
        stalled.say("{needs(40)}START\n")
        wait(550ms)  // Six blocks leave room on the link for only some of these replies.
        stalled.say("NEED 0\n".repeat(1_000))
      }
    }

    wait(if stall is :unread_replies | :gone { 100ms } else { 1s })
    var pc1 = join("pc1", "a", "HAVE 39 1\nUSED 39\nSTART\n")
    began = pc1.hear_first("0 fill")
    expect timed(pc1.hear_many(3), began) == ["1 fill at 0.1", "2 fill at 0.2", "3 fill at 0.3"]
  })
}

test "a machine that reads again gets the rest of its blocks" {
  with_timed_server("--rate 100000", lettered(40, 10_000), block_size: 10_000, () => {
    var pc1 = join("pc1", "a", "{needs(40)}START\n")
    wait(5s)
    expect pc1.hear_many(40).map(heard => heard.message)
      == List.filled_by(40, block => "{block} demand")
  })
}

// The link has room for 65,536 bytes, so it fills up a few bytes before the first block's end.
test "a connection that's replaced partway through a block gets no line in place of its bytes" {
  with_timed_server(each("", "--rate 100000"), lettered(40, 65_520), block_size: 65_520, () => {
    var pc1 = join("pc1", "a", "")
    pc1.say("START\n")
    wait(1s)
    began = Clock.monotonic()
    _ = join("pc1", "a", "")
    expect Clock.monotonic() - began <= 100ms

    var received = List<u8>()
    while Net.read(pc1.socket, edit received, 1 << 20) is :ok(_) {}
    expect received.size == 65_536
    expect "BLOCK 0 fill 65520\n{"a".repeat(65_520)}\n".bytes.starts_with(received)
  })
}

test "a machine keeps its place for an ordinary line, and loses it for a very wide one" {
  wide = 1 << 20
  verb = each("HAVE", "WROTE")
  (width, order) = each((1_000, ["pc1", "pc2"]), (wide, ["pc2", "pc1"]))
  with_timed_server("--rate 1", lettered(26, 1) + List.filled(wide, u8(0)), block_size: 1, () => {
    var lab = open_lab("pc1", "NEED 0\nNEED 1\nSTART\n", "0 demand")
    lab.add("pc2", "NEED 1\nSTART\n")
    wait(100ms)
    lab.members[0].pc.say("{verb} 26 {width}\n")
    expect lab.hear_until(2.5s).filter(heard => not heard.contains("SAVED"))
      == ["{order[0]} 1 demand at 1", "{order[1]} 1 demand at 2"]
  })
}
