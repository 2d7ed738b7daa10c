// Sharing the link under --rate and --fill-rate.
import tasks
import server/scenarios { send_sigterm, wait, write_bytes }
import ./helpers/machine { hello, needs, send }
import ./helpers/reporter { link_line, reported, whole_report }
import ./helpers/server { lettered, restart, with_server, with_timed_server }
import ./helpers/timing { join, timed }

with scenarios

test "with no limit, or with the highest, all of the blocks come at once" {
  flags = each("", "--rate 100000000000 --fill-rate 100000000000")
  with_timed_server("--window 8 {flags}", () => {
    var pc1 = join("pc1", "a", "START\n")
    began = Clock.monotonic()
    expect timed(pc1.hear_many(8), began) == List.filled_by(8, block => "{block} fill at 0")
    expect whole_report().contains("LINK") == (flags != "")
  })
}

test "blocks come at the rate, and idle time earns no more" {
  with_timed_server("--window 8 --rate 6", () => {
    wait(2s)
    var pc1 = join("pc1", "a", "START\n")
    began = pc1.hear_first("0 fill")
    expect timed(pc1.hear_many(7), began)
      == List.filled_by(7, i => "{i + 1} fill at {F64(i + 1) / 2.0}")
    pc1.say("GOT 8\n")
    expect pc1.hear().message == "COMPLETE"
    expect link_line() == "LINK rate=6 fill-rate=none demand=0 prediction=0 fill=24"
  })
}

fn demand_beside_fill() {
  var pc1 = join("pc1", "a", "START\n")
  began = pc1.hear_first("0 fill")
  (first, second) = tasks.all(
    () => pc1.hear_many(1),
    () => {
      var pc2 = join("pc2", "a", "NEED 5\nNEED 6\nSTART\n")
      pc2.hear_many(3)
    },
  )

  expect timed(first, began) == ["1 fill at 1.5"]
  expect timed(second, began) == ["5 demand at 0.5", "6 demand at 1", "0 fill at 2"]
}

test "one machine's demands go before another's fill, and then they take turns" {
  with_timed_server("--window 8 --rate 6", () => demand_beside_fill())
}

test "a restart may change the limits, and a prediction that never has its turn counts nothing" {
  with_timed_server("--window 8 --rate 6", () => {
    demand_beside_fill()
    restart("--window 8 --rate 3")
    expect link_line() == "LINK rate=3 fill-rate=none demand=0 prediction=0 fill=0"

    var pc1 = join("pc1", "b", "HAVE 5 2\nSTART\n")
    began = pc1.hear_first("0 fill")
    (first, third) = tasks.all(
      () => pc1.hear_many(1),
      () => {
        var pc3 = join("pc3", "a", "START\n")
        pc3.hear_many(1)
      },
    )

    expect timed(third, began) == ["5 prediction at 1"]
    expect timed(first, began) == ["1 fill at 2"]
    expect link_line() == "LINK rate=3 fill-rate=none demand=0 prediction=3 fill=6"
    expect reported("MACHINE pc3", "wrong") == "1"
    hello("pc2", "a")
  })
}

test "a line that arrives while a block waits takes effect first, and its reply doesn't wait" {
  with_timed_server("--window 8 --rate 3", () => {
    var pc1 = join("pc1", "a", "START\n")
    began = pc1.hear_first("0 fill")
    wait(200ms)
    pc1.say("WROTE 1 1\nHAVE 2 1\nNEED 0\nNEED 7\n")
    expect timed(pc1.hear_many(4), began)
      == ["SKIP 0 sent at 0.2", "SAVED 1 at 0.2", "7 demand at 1", "3 fill at 2"]
  })
}

test "a machine that asks for everything doesn't shut out another's demand" {
  with_timed_server("--window 8 --rate 6", () => {
    var pc1 = join("pc1", "a", "{needs(6)}START\n")
    began = pc1.hear_first("0 demand")
    (first, second) = tasks.all(
      () => pc1.hear_many(5),
      () => {
        var pc2 = join("pc2", "a", "NEED 7\nSTART\n")
        pc2.hear_many(2)
      },
    )

    expect timed(first, began)
      == ["1 demand at 0.5", "2 demand at 1.5", "3 demand at 2", "4 demand at 2.5", "5 demand at 3"]
    expect timed(second, began) == ["7 demand at 1", "0 fill at 3.5"]
  })
}

test "fill that's held back doesn't delay a demand" {
  (flag, rate, first, second) = each(("--rate 30", "30", "0.1", "0.2"), ("", "none", "0", "0"))
  with_timed_server("--window 8 {flag} --fill-rate 3", () => {
    var pc1 = join("pc1", "a", "START\n")
    began = pc1.hear_first("0 fill")
    pc1.say("NEED 5\nNEED 6\n")
    expect timed(pc1.hear_many(4), began)
      == ["5 demand at {first}", "6 demand at {second}", "1 fill at 1", "2 fill at 2"]

    wait(500ms)
    expect link_line() == "LINK rate={rate} fill-rate=3 demand=6 prediction=0 fill=9"
  })
}

test "in whatever order tasks run, machines that start together all finish, within the limits" {
  first = each("", "--first pc1")
  with_server("--window 2 --rate 60 --fill-rate 30 {first}", () => {
    began = Clock.monotonic()
    copies = simulate(only: [], () => tasks.map_index(3, i => {
      var pc = join("pc{i}", "a", "NEED {i}\nNEED 7\nSTART\n")
      List.filled_by(8, count => {
        heard = pc.hear()
        pc.say("GOT {count + 1}\n")
        heard
      })
    }))

    for blocks in copies {
      expect blocks.map(heard => Text(heard.message.cut(' ').0)).sorted().join("") == "01234567"
    }

    // Each arrival is at least as late as the blocks before it take.
    blocks = copies.flat_map(heard => heard).sorted_by(heard => heard.at)
    for count, heard in blocks { expect heard.at - began >= count * 50ms - 10ms }
    for count, heard in blocks.filter(heard => heard.message.ends_with("fill")) {
      expect heard.at - began >= count * 100ms - 10ms
    }
  })
}

// The simulated clock wakes a task once a millisecond, which is the time for ten of these blocks.
test "no fill passes a machine's demands, even when the limit lets several blocks go at once" {
  with_timed_server("--window 400 --rate 10000", lettered(400, 1), block_size: 1, () => {
    var filling = join("filling", "a", "START\n")
    (fills, demands) = tasks.all(
      () => filling.hear_many(400),
      () => {
        var urgent = join("urgent", "a", "{needs(200)}START\n")
        urgent.hear_many(200)
      },
    )

    expect fills[0].at <= demands[0].at and demands[199].at <= fills[399].at
    expect demands[199].message == "199 demand"
    expect not fills.any(fill => demands[0].at < fill.at < demands[199].at)
  })
}

test "reconnections and wipes earn no extra blocks, and no extra turns" {
  is_wiped = each(false, true)
  with_timed_server("--window 8 --rate 6", () => {
    var pc1 = join("pc1", "a", "START\n")
    began = pc1.hear_first("0 fill")
    (first, second) = tasks.all(
      () => pc1.hear_many(3),
      () => {
        List.filled_by(3, i => {
          var pc2 = join("pc2", if is_wiped { "wipe-{i}" } else { "a" }, "START\n")
          pc2.hear()
        })
      },
    )

    expect timed(first, began) == ["1 fill at 0.5", "2 fill at 1.5", "3 fill at 2.5"]
    expect timed(second, began) == ["0 fill at 1", "0 fill at 2", "0 fill at 3"]
  })
}

test "a new connection and a shutdown don't wait for a block's turn" {
  with_timed_server("--window 8 --rate 1", () => {
    var pc1 = join("pc1", "a", "START\n")
    began = pc1.hear_first("0 fill")
    var again = join("pc1", "a", "WROTE 0 1\nSTART\n")
    expect timed(pc1.hear_many(1), began) == ["ERR replaced at 0"]
    expect timed(again.hear_many(1), began) == ["SAVED 1 at 0"]
    send_sigterm()
    expect Clock.monotonic() - began < 1s
  })
}

test "a minute of silence ends a connection that's waiting for its turn" {
  with_timed_server("--rate 1", lettered(40, 100), block_size: 100, () => {
    hello("pc1", "a")
    expect send("pc1", "START\n").starts_with("BLOCK 0 fill ")
    wait(55s)
    expect not write_bytes("pc1", "", 1s).is_closed()
    wait(5s)
    expect write_bytes("pc1", "", 1s).is_closed()
  })
}

test "a machine that closes its sending side gets no more blocks, and its waits still count" {
  with_timed_server("--window 8 --rate 3", () => {
    var pc1 = join("pc1", "a", "NEED 5\nNEED 6\nSTART\n")
    _ = pc1.hear_first("5 demand")
    Net.shutdown(pc1.socket)
    expect pc1.hear() fails :closed
    expect reported("MACHINE pc1", "waits") == "2"
  })
}
