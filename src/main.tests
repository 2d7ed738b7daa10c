// These tests run the real main on a simulated network, disk and clock.
import net
import tasks
import server/scenarios {
  checkpoint, remove_file, run_command, send_sigterm, set_disk_fault, wait, write_bytes, write_file,
}
import ./scenes/helpers/machine { hello, needs, send, teach, visit }
import ./scenes/helpers/reporter { link_line, reported, whole_report }
import ./scenes/helpers/server {
  before_server, command_line, lettered, restart, usual_image, with_server, with_timed_server,
}
import ./scenes/helpers/timing { Member, join, open_lab, timed }

with scenarios

// ## Options

test "the server doesn't start with an image that it can't serve" {
  before_server(() => {
    for image in [Text(""), "x".repeat((1 << 22) + 1)] {
      write_file("lab.img", image)
      expect run_command(command_line(block_size: 1)).exit_code == 2
    }

    remove_file("lab.img")
    expect run_command(command_line()).exit_code == 1
  })
}

test "a limit that isn't from 1 to 100,000,000,000 is a bad option" {
  option = each("--rate", "--fill-rate")
  before_server(() => {
    for limit in ["0", "100000000001", "fast", "-1", "1.5", "1M"] {
      expect run_command(command_line("{option} {limit}")).exit_code == 2
    }
  })
}

test "--first needs a limit, and a name that HELLO would accept" {
  before_server(() => {
    expect run_command(command_line("--first teach")).exit_code == 2
    for name in ["a/b", "''", "'a b'", "", "--window 2", "é", "a".repeat(65)] {
      expect run_command(command_line("--rate 6 --first {name}")).exit_code == 2
    }
  })
}

// ## Forgetting

// Starts the server, and returns how many of its lines say that it's forgetting.
fn forgetting_at_start(block_size: Size = 3) -> Int {
  since = checkpoint()
  restart("--window 8", block_size: block_size)
  wait(1s)
  since.log_lines().count(line => line.contains("forgetting what was learned"))
}

// Leaves the data of a server that has learned that blocks 4 to 7 are read first.
fn teach_and_stop() {
  expect forgetting_at_start() == 0
  teach([4, 5, 6, 7])
  send_sigterm()
}

fn first_blocks(machine: Str, count: Size) -> List<Text> {
  visit(machine, "a", "START\n")
    .lines()
    .filter_map(line => line.strip_prefix("BLOCK ").map(rest => Text(rest.cut_last(' ').0)))
    .first_items(count)
}

test "a server that finds its port in use forgets nothing" {
  (image, block_size) = each((Text(usual_image), 4), (usual_image.upper_ascii(), 3))
  before_server(() => {
    teach_and_stop()
    _squatter = net.listen("127.0.0.1", 9100)
    write_file("lab.img", image)
    failed = run_command(command_line("", block_size, port: 9100))
    expect failed.exit_code == 1 and not failed.stderr.contains("forgetting")

    expect forgetting_at_start() == 0
    expect first_blocks("pc1", 4) == List.filled_by(4, i => "{4 + i} prediction")
  })
}

test "a server that listens with another block size says once that it's forgetting" {
  before_server(() => {
    teach_and_stop()
    expect forgetting_at_start() == 0
    expect forgetting_at_start(block_size: 4) == 1
    expect first_blocks("pc1", 8) == List.filled_by(6, block => "{block} fill")
    expect forgetting_at_start(block_size: 4) == 0
  })
}

test "a server that can't save its forgetting serves nobody" {
  before_server(() => {
    teach_and_stop()
    write_file("lab.img", usual_image.upper_ascii())
    set_disk_fault(:full)
    expect run_command(command_line()).exit_code == 1
  })
}

// ## Sharing the link

test "with no limit, or with the highest, all of the blocks come at once" {
  flags = each("", "--rate 100000000000 --fill-rate 100000000000")
  with_timed_server("--window 8 {flags}", () => {
    var pc1 = join("pc1", "a", "START\n")
    began = Clock.monotonic()
    expect timed(pc1.hear_many(8), began) == List.filled_by(8, block => "{block} fill at 0")
    expect whole_report().contains("LINK") == (flags != "")
  })
}

test "blocks come at the rate, and idle time earns no more" {
  with_timed_server("--window 8 --rate 6", () => {
    wait(2s)
    var pc1 = join("pc1", "a", "START\n")
    began = pc1.hear_first("0 fill")
    expect timed(pc1.hear_many(7), began)
      == List.filled_by(7, i => "{i + 1} fill at {F64(i + 1) / 2.0}")
    pc1.say("GOT 8\n")
    expect pc1.hear().message == "COMPLETE"
    expect link_line() == "LINK rate=6 fill-rate=none demand=0 prediction=0 fill=24"
  })
}

fn demand_beside_fill() {
  var pc1 = join("pc1", "a", "START\n")
  began = pc1.hear_first("0 fill")
  (first, second) = tasks.all(
    () => pc1.hear_many(1),
    () => {
      var pc2 = join("pc2", "a", "NEED 5\nNEED 6\nSTART\n")
      pc2.hear_many(3)
    },
  )

  expect timed(first, began) == ["1 fill at 1.5"]
  expect timed(second, began) == ["5 demand at 0.5", "6 demand at 1", "0 fill at 2"]
}

test "one machine's demands go before another's fill, and then they take turns" {
  with_timed_server("--window 8 --rate 6", () => demand_beside_fill())
}

test "a restart may change the limits, and a prediction that's never sent counts nothing" {
  with_timed_server("--window 8 --rate 6", () => {
    demand_beside_fill()
    restart("--window 8 --rate 3")
    expect link_line() == "LINK rate=3 fill-rate=none demand=0 prediction=0 fill=0"

    var pc1 = join("pc1", "b", "HAVE 5 2\nSTART\n")
    began = pc1.hear_first("0 fill")
    (first, third) = tasks.all(
      () => pc1.hear_many(1),
      () => {
        var pc3 = join("pc3", "a", "START\n")
        pc3.hear_many(1)
      },
    )

    expect timed(third, began) == ["5 prediction at 1"]
    expect timed(first, began) == ["1 fill at 2"]
    expect link_line() == "LINK rate=3 fill-rate=none demand=0 prediction=3 fill=6"
    expect reported("MACHINE pc3", "wrong") == "1"
    hello("pc2", "a")
  })
}

test "a line that arrives while a block waits takes effect first, and its reply doesn't wait" {
  with_timed_server("--window 8 --rate 3", () => {
    var pc1 = join("pc1", "a", "START\n")
    began = pc1.hear_first("0 fill")
    wait(200ms)
    pc1.say("WROTE 1 1\nHAVE 2 1\nNEED 0\nNEED 7\n")
    expect timed(pc1.hear_many(4), began)
      == ["SKIP 0 sent at 0.2", "SAVED 1 at 0.2", "7 demand at 1", "3 fill at 2"]
  })
}

test "a machine that asks for everything doesn't shut out another's demand" {
  with_timed_server("--window 8 --rate 6", () => {
    var pc1 = join("pc1", "a", "{needs(6)}START\n")
    began = pc1.hear_first("0 demand")
    (first, second) = tasks.all(
      () => pc1.hear_many(5),
      () => {
        var pc2 = join("pc2", "a", "NEED 7\nSTART\n")
        pc2.hear_many(2)
      },
    )

    expect timed(first, began)
      == ["1 demand at 0.5", "2 demand at 1.5", "3 demand at 2", "4 demand at 2.5", "5 demand at 3"]
    expect timed(second, began) == ["7 demand at 1", "0 fill at 3.5"]
  })
}

test "fill that's held back doesn't delay a demand" {
  (flag, rate, first, second) = each(("--rate 30", "30", "0.1", "0.2"), ("", "none", "0", "0"))
  with_timed_server("--window 8 {flag} --fill-rate 3", () => {
    var pc1 = join("pc1", "a", "START\n")
    began = pc1.hear_first("0 fill")
    pc1.say("NEED 5\nNEED 6\n")
    expect timed(pc1.hear_many(4), began)
      == ["5 demand at {first}", "6 demand at {second}", "1 fill at 1", "2 fill at 2"]

    wait(500ms)
    expect link_line() == "LINK rate={rate} fill-rate=3 demand=6 prediction=0 fill=9"
  })
}

test "in whatever order tasks run, machines that start together all finish, within the limits" {
  first = each("", "--first pc1")
  with_server("--window 2 --rate 60 --fill-rate 30 {first}", () => {
    began = Clock.monotonic()
    copies = simulate(only: [], () => tasks.map_index(3, i => {
      var pc = join("pc{i}", "a", "NEED {i}\nNEED 7\nSTART\n")
      List.filled_by(8, count => {
        heard = pc.hear()
        pc.say("GOT {count + 1}\n")
        heard
      })
    }))

    for blocks in copies {
      expect blocks.map(heard => Text(heard.message.cut(' ').0)).sorted().join("") == "01234567"
    }

    // Each arrival is at least as late as the blocks before it take.
    blocks = copies.flat_map(heard => heard).sorted_by(heard => heard.at)
    for count, heard in blocks { expect heard.at - began >= count * 50ms - 10ms }
    for count, heard in blocks.filter(heard => heard.message.ends_with("fill")) {
      expect heard.at - began >= count * 100ms - 10ms
    }
  })
}

// ## Stalled machines, with a limit

type Stall = before_start | full_window | gone | unread_blocks | unread_replies

test "a machine that isn't ready holds nobody up" {
  stall = each(Stall.all)
  first = each("", "--first stalled", "--first pc1")
  flags = "--window 4 --rate 100000 {first}"
  with_timed_server(flags, lettered(40, 10_000), block_size: 10_000, () => {
    var stalled = join("stalled", "a", "")
    match stall {
      :before_start => stalled.say(needs(40))
      :full_window => stalled.say("START\n")
      :gone => {
        stalled.say("{needs(40)}START\n")
        _ = stalled.hear()
        Net.shutdown(stalled.socket)
      }
      :unread_blocks => stalled.say("{needs(40)}START\n")
      :unread_replies => {
        stalled.say("{needs(40)}START\n")
        wait(550ms)  // Six blocks leave room on the link for only some of these replies.
        stalled.say("NEED 0\n".repeat(1_000))
      }
    }

    wait(if stall is :unread_replies | :gone { 100ms } else { 1s })
    var pc1 = join("pc1", "a", "HAVE 39 1\nUSED 39\nSTART\n")
    began = pc1.hear_first("0 fill")
    expect timed(pc1.hear_many(3), began) == ["1 fill at 0.1", "2 fill at 0.2", "3 fill at 0.3"]
  })
}

test "a machine that reads again gets the rest of its blocks" {
  with_timed_server("--rate 100000", lettered(40, 10_000), block_size: 10_000, () => {
    var pc1 = join("pc1", "a", "{needs(40)}START\n")
    wait(5s)
    expect pc1.hear_many(40).map(heard => heard.message)
      == List.filled_by(40, block => "{block} demand")
  })
}

// The link has room for 65,536 bytes, so it fills up a few bytes before the first block's end.
test "a connection that's replaced partway through a block gets no line in place of its bytes" {
  with_timed_server(each("", "--rate 100000"), lettered(40, 65_520), block_size: 65_520, () => {
    var pc1 = join("pc1", "a", "")
    pc1.say("START\n")
    wait(1s)
    began = Clock.monotonic()
    _ = join("pc1", "a", "")
    expect Clock.monotonic() - began <= 100ms

    var received = List<u8>()
    while Net.read(pc1.socket, edit received, 1 << 20) is :ok(_) {}
    expect received.size == 65_536
    expect "BLOCK 0 fill 65520\n{"a".repeat(65_520)}\n".bytes.starts_with(received)
  })
}

// The simulated clock wakes a task once a millisecond, which is the time for ten of these blocks.
test "no fill passes a machine's demands, even when the limit lets several blocks go at once" {
  with_timed_server("--window 400 --rate 10000", lettered(400, 1), block_size: 1, () => {
    var filling = join("filling", "a", "START\n")
    (fills, demands) = tasks.all(
      () => filling.hear_many(400),
      () => {
        var urgent = join("urgent", "a", "{needs(200)}START\n")
        urgent.hear_many(200)
      },
    )

    expect fills[0].at <= demands[0].at and demands[199].at <= fills[399].at
    expect demands[199].message == "199 demand"
    expect not fills.any(fill => demands[0].at < fill.at < demands[199].at)
  })
}

test "a machine keeps its place for an ordinary line, and loses it for a very wide one" {
  wide = 1 << 20
  verb = each("HAVE", "WROTE")
  (width, order) = each((1_000, ["pc1", "pc2"]), (wide, ["pc2", "pc1"]))
  with_timed_server("--rate 1", lettered(26, 1) + List.filled(wide, u8(0)), block_size: 1, () => {
    var lab = open_lab("pc1", "NEED 0\nNEED 1\nSTART\n", "0 demand")
    lab.admit("pc2", "NEED 1\nSTART\n")
    wait(100ms)
    lab.members[0].pc.say("{verb} 26 {width}\n")
    expect lab.hear_until(2.5s).filter(heard => not heard.contains("SAVED"))
      == ["{order[0]} 1 demand at 1", "{order[1]} 1 demand at 2"]
  })
}

test "reconnections and wipes earn no extra blocks, and no extra turns" {
  is_wiped = each(false, true)
  with_timed_server("--window 8 --rate 6", () => {
    var pc1 = join("pc1", "a", "START\n")
    began = pc1.hear_first("0 fill")
    (first, second) = tasks.all(
      () => pc1.hear_many(3),
      () => {
        List.filled_by(3, i => {
          var pc2 = join("pc2", if is_wiped { "wipe-{i}" } else { "a" }, "START\n")
          pc2.hear()
        })
      },
    )

    expect timed(first, began) == ["1 fill at 0.5", "2 fill at 1.5", "3 fill at 2.5"]
    expect timed(second, began) == ["0 fill at 1", "0 fill at 2", "0 fill at 3"]
  })
}

test "a new connection and a shutdown don't wait for a block's turn" {
  with_timed_server("--window 8 --rate 1", () => {
    var pc1 = join("pc1", "a", "START\n")
    began = pc1.hear_first("0 fill")
    var again = join("pc1", "a", "WROTE 0 1\nSTART\n")
    expect timed(pc1.hear_many(1), began) == ["ERR replaced at 0"]
    expect timed(again.hear_many(1), began) == ["SAVED 1 at 0"]
    send_sigterm()
    expect Clock.monotonic() - began < 1s
  })
}

test "a minute of silence ends a connection that's waiting for its turn" {
  with_timed_server("--rate 1", lettered(40, 100), block_size: 100, () => {
    hello("pc1", "a")
    expect send("pc1", "START\n").starts_with("BLOCK 0 fill ")
    wait(55s)
    expect not write_bytes("pc1", "", 1s).is_closed()
    wait(5s)
    expect write_bytes("pc1", "", 1s).is_closed()
  })
}

// ## Serving one machine first

const first_teach = "--window 8 --rate 6 --first teach"

test "the first machine's demands go before the others' demands" {
  with_timed_server(first_teach, () => {
    var lab = open_lab("pc1", "{needs(4)}START\n", "0 demand")
    lab.admit("teach", "HAVE 0 5\nNEED 5\nNEED 6\nNEED 7\nSTART\n")
    expect lab.hear_until(3.25s) == [
      "teach 5 demand at 0.5",
      "teach 6 demand at 1",
      "teach 7 demand at 1.5",
      "pc1 1 demand at 2",
      "pc1 2 demand at 2.5",
      "pc1 3 demand at 3",
    ]
  })
}

test "the first machine's predictions go before the others' predictions" {
  with_timed_server("--window 8", () => {
    teach([5, 6, 7])
    restart(first_teach)
    var lab = open_lab("pc1", "START\n", "5 prediction")
    lab.admit("teach", "HAVE 0 5\nSTART\n")
    expect lab.hear_until(2.25s) == [
      "teach 5 prediction at 0.5",
      "teach 6 prediction at 1",
      "teach 7 prediction at 1.5",
      "pc1 6 prediction at 2",
    ]
  })
}

test "the others keep their places while the first machine's fill goes" {
  with_timed_server(first_teach, () => {
    var lab = open_lab("pc1", "START\n", "0 fill")
    expect lab.hear_until(100ms) == []
    lab.admit("pc2", "START\n")
    expect lab.hear_until(200ms) == []
    lab.admit("teach", "HAVE 0 5\nSTART\n")
    expect lab.hear_until(3.25s) == [
      "teach 5 fill at 0.5",
      "teach 6 fill at 1",
      "teach 7 fill at 1.5",
      "pc1 1 fill at 2",
      "pc2 0 fill at 2.5",
      "pc1 2 fill at 3",
    ]
  })
}

test "the first machine holds nobody up while its window is full" {
  with_timed_server("--window 2 --rate 6 --first teach", () => {
    var lab = open_lab("teach", "START\n", "0 fill")
    lab.admit("pc1", "START\n")
    expect lab.hear_until(1.2s) == ["teach 1 fill at 0.5", "pc1 0 fill at 1"]
    lab.members[0].pc.say("GOT 2\n")
    expect lab.hear_until(2.75s)
      == ["teach 2 fill at 1.5", "teach 3 fill at 2", "pc1 1 fill at 2.5"]
  })
}

test "another machine's demands go before the first machine's predictions and fill" {
  with_timed_server("--window 8", () => {
    teach([5, 6, 7])
    restart(first_teach)
    var lab = open_lab("teach", "HAVE 0 4\nHAVE 7 1\nSTART\n", "5 prediction")
    lab.admit("pc1", "NEED 0\nSTART\n")
    expect lab.hear_until(1.25s) == ["pc1 0 demand at 0.5", "teach 6 prediction at 1"]
    lab.members[1].pc.say("NEED 1\nNEED 2\n")
    expect lab.hear_until(2.75s)
      == ["pc1 1 demand at 1.5", "pc1 2 demand at 2", "teach 4 fill at 2.5"]
  })
}

test "the first machine's fill goes before the others' predictions" {
  with_timed_server("--window 8", () => {
    teach([5, 6, 7])
    restart(first_teach)
    var lab = open_lab("pc1", "START\n", "5 prediction")
    lab.admit("teach", "HAVE 2 6\nSTART\n")
    expect lab.hear_until(1.75s)
      == ["teach 0 fill at 0.5", "teach 1 fill at 1", "pc1 6 prediction at 1.5"]
  })
}

test "the first machine's fill delays no prediction while --fill-rate holds it back" {
  (flag, first, second) = each(("--rate 12", "0.2", "0.5"), ("", "0", "0"))
  with_timed_server("--window 8", () => {
    teach([5, 6, 7])
    restart("--window 8 {flag} --fill-rate 3 --first teach")
    var lab = open_lab("teach", "HAVE 3 5\nSTART\n", "0 fill")
    lab.admit("pc1", "HAVE 7 1\nSTART\n")
    expect lab.hear_until(3.25s) == [
      "pc1 5 prediction at {first}",
      "pc1 6 prediction at {second}",
      "teach 1 fill at 1",
      "teach 2 fill at 2",
      "pc1 0 fill at 3",
    ]
  })
}

test "the first machine gets its whole copy before another gets more, and the report names it" {
  with_timed_server(first_teach, () => {
    var lab = open_lab("pc1", "START\n", "0 fill")
    lab.admit("teach", "START\n")
    copy_of_teach = List.filled_by(8, block => "teach {block} fill at {F64(block + 1) / 2.0}")
    expect lab.hear_until(4.75s) == copy_of_teach + ["pc1 1 fill at 4.5"]
    expect link_line() == "LINK rate=6 fill-rate=none demand=0 prediction=0 fill=30 first=teach"
  })
}

test "the first machine stays first through a reconnection or a wipe, with just --fill-rate" {
  start_id = each("a", "b")
  with_timed_server("--window 8 --fill-rate 6 --first teach", () => {
    var lab = open_lab("pc1", "START\n", "0 fill")
    lab.admit("teach", "START\n")
    expect lab.hear_until(700ms) == ["teach 0 fill at 0.5"]

    var old_one = lab.members.remove(1)
    lab.members.push(Member { label: "teach", pc: join("teach", start_id, "START\n") })
    expect old_one.pc.hear().message == "ERR replaced"
    expect lab.hear_until(1.75s) == ["teach 0 fill at 1", "teach 1 fill at 1.5"]
    expect link_line() == "LINK rate=none fill-rate=6 demand=0 prediction=0 fill=12 first=teach"
  })
}

test "only the exact name is first, and it's neither saved nor listed as a machine" {
  name = each("teacher", "teac", "Teach")
  with_timed_server(first_teach, () => {
    var lab = open_lab("pc1", "START\n", "0 fill")
    expect lab.hear_until(100ms) == []
    lab.admit(name, "START\n")
    expect lab.hear_until(2.25s)
      == ["pc1 1 fill at 0.5", "{name} 0 fill at 1", "pc1 2 fill at 1.5", "{name} 1 fill at 2"]

    report = whole_report()
    machines = report.lines().filter_map(line => line.strip_prefix("MACHINE "))
    expect machines.map(line => Text(line.cut(' ').0)) == [Text("pc1"), Text(name)].sorted()

    restart("--window 8 --rate 6")
    expect link_line() == "LINK rate=6 fill-rate=none demand=0 prediction=0 fill=0"
  })
}

test "a restart may name another machine, by any name that HELLO would accept" {
  name = each("7", "-a_B.9:", "a".repeat(64))
  with_timed_server(first_teach, () => {
    hello("teach", "a")
    restart("--window 8 --rate 6 --first {name}")
    var lab = open_lab("teach", "START\n", "0 fill")
    lab.admit(name, "START\n")
    expect lab.hear_until(1.25s) == ["{name} 0 fill at 0.5", "{name} 1 fill at 1"]
    expect link_line().ends_with(" fill=9 first={name}")
  })
}

// Three machines have blocks of every kind. Returns when each of them came after the first.
fn arrival_times(flags: Str) -> Map<Text, Duration> {
  var times = Map<Text, Duration>()
  with_timed_server("--window 8", () => {
    teach([5, 6, 7])
    restart("--window 8 {flags}")
    var lab = open_lab("pc1", "START\n", "5 prediction")
    lab.admit("pc2", "NEED 6\nNEED 1\nSTART\n")
    lab.admit("pc3", "NEED 3\nNEED 5\nSTART\n")
    expect lab.hear_until(20s).size == 23
    for member in lab.members {
      for heard in member.heard { times[heard.message] = heard.at - lab.began }
    }
  })

  times
}

// Even with the same options, the simulated clock's times differ by up to 2 ms from run to run.
test "naming a machine that's absent changes nobody's blocks, nor when they come" {
  limits = each("--rate 6", "--fill-rate 6", "--rate 15 --fill-rate 6")
  named = arrival_times("{limits} --first teach")
  for block, time in arrival_times(limits) {
    expect named.get(block) is some(other) and -2ms <= other - time <= 2ms
  }
}
