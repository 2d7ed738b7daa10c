// HELLOs that overlap, or that arrive after their machine has been wiped.
import server/scenarios { set_disk_fault, wait }
import ./helpers/machine { PcNumber, frames, hello, send, uses, visit }
import ./helpers/reporter { reported }
import ./helpers/server { image_line, lettered, with_server, with_timed_server }
import ./helpers/timing { Pc, dial, join }

with scenarios

test "a HELLO that arrives after its machine was wiped doesn't cost the new start its writes" {
  with_server("--window 2", () => {
    hello("pc1", "monday")
    expect send("wiped", "HELLO pc1 tuesday\nWROTE 0 1\n") == image_line + "SAVED 1\n"
    expect send("late", "HELLO pc1 monday\n") == "ERR old_start\n"
    expect send("again", "HELLO pc1 tuesday\nSTART\n") == image_line + frames("fill", [1, 2])
  })
}

test "a late HELLO that's read just behind a wipe's leaves the new start connected" {
  with_timed_server("--window 8", () => {
    _ = visit("pc1", "a", "START\n")
    set_disk_fault(:slow(10ms))

    var wiped = dial("HELLO pc1 b\nSTART\n")
    wait(2ms)
    var late = dial("HELLO pc1 a\n")
    expect late.hear().message == "ERR old_start"
    expect wiped.hear().message.starts_with("IMAGE ")
    expect wiped.hear_many(8).map(heard => heard.message) == List.filled_by(8, n => "{n} fill")

    wiped.say("GOT 8\n")
    expect wiped.hear().message == "COMPLETE"
  })
}

test "a late HELLO is refused while the wipe before it waits for the old start's reads" {
  block_count = 20_000
  with_server(image: lettered(block_count, 1), block_size: 1, () => {
    set_disk_fault(:slow(300ms))
    var before = join("pc1", "a", "HAVE 0 {block_count}\nSTART\n{uses(0, block_count)}")
    expect before.hear().message == "COMPLETE"

    var wiped = dial("HELLO pc1 b\nSTART\n")
    wait(500ms)
    var late = dial("HELLO pc1 a\n")
    expect late.hear().message == "ERR old_start"
    expect wiped.hear().message.starts_with("IMAGE ")
    expect wiped.hear_many(4).map(heard => heard.message)
      == List.filled_by(4, n => "{n} prediction")

    wiped.say("GOT 1\n")
    expect wiped.hear().message == "4 prediction"
    expect reported("MACHINE pc1", "start") == "b"
    expect reported("MACHINE pc1", "complete") == "no"
  })
}

// With four ids, every start that has ended is recent enough to be refused.
type StartId = Int where 0 <= it < 4

table Lag | time: Duration {
  short   | 5ms
  medium  | 200ms
  long    | 3s
}

// A connection that begins a while after the one before it. Its WROTE is something to save.
data Greeting { gap: Lag, number: PcNumber, start_id: StartId, writes: Bool }
type Greetings = List<Greeting> where it.size <= 8

// All that the server has said, besides SAVED, with just the first word of an IMAGE line.
fn Pc.replies(edit self) -> List<Text> {
  var replies = List<Text>()
  while @has_message_by(Clock.monotonic() + 10ms) {
    message = @hear().message
    if not message.starts_with("SAVED ") {
      replies.push(message.trim_suffix(image_line[5..].trim_end()))
    }

    if message.starts_with("ERR ") { break }
  }

  replies
}

test "however HELLOs overlap, they end as if each had waited for the one before" (
  greetings: Greetings,
  disk_lag: Lag,
) {
  set_time_limit(120s)
  with_timed_server("--window 2", () => {
    set_disk_fault(:slow(min(disk_lag.time, 500ms)), optional: true)
    var connections = List<Pc>(), expected = List<List<Text>>()
    var ended = Set<(PcNumber, StartId)>(), served = Map<PcNumber, Int>()
    for at, greeting in greetings {
      Greeting { gap, number, start_id, writes } = greeting
      wait(gap.time)
      connections.push(
        dial("HELLO pc{number} {start_id}\n{if writes { "WROTE 0 1\n" } else { "" }}")
      )
      if ended.has((number, start_id)) {
        expected.push(["ERR old_start"])
        continue
      }

      if served.get(number) is some(earlier) {
        expected[earlier].push("ERR replaced")
        if greetings[earlier].start_id != start_id {
          ended.add((number, greetings[earlier].start_id))
        }
      }

      expected.push(["IMAGE"])
      served[number] = at
    }

    wait(20s)
    for at in 0..connections.size { expect connections[at].replies() == expected[at] }
    for number, at in served {
      expect reported("MACHINE pc{number}", "start") == "{greetings[at].start_id}"
    }
  })
}
