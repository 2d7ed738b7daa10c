// Serving one machine first, with --first.
import server/scenarios
import ./helpers/machine { hello, needs, teach }
import ./helpers/reporter { link_line, whole_report }
import ./helpers/server { restart, with_timed_server }
import ./helpers/timing { Member, join, open_lab }

with scenarios

const first_teach = "--window 8 --rate 6 --first teach"

test "the first machine's demands go before the others' demands" {
  with_timed_server(first_teach, () => {
    var lab = open_lab("pc1", "{needs(4)}START\n", "0 demand")
    lab.add("teach", "HAVE 0 5\nNEED 5\nNEED 6\nNEED 7\nSTART\n")
    expect lab.hear_until(3.25s) == [
      "teach 5 demand at 0.5",
      "teach 6 demand at 1",
      "teach 7 demand at 1.5",
      "pc1 1 demand at 2",
      "pc1 2 demand at 2.5",
      "pc1 3 demand at 3",
    ]
  })
}

test "the first machine's predictions go before the others' predictions" {
  with_timed_server("--window 8", () => {
    teach([5, 6, 7])
    restart(first_teach)
    var lab = open_lab("pc1", "START\n", "5 prediction")
    lab.add("teach", "HAVE 0 5\nSTART\n")
    expect lab.hear_until(2.25s) == [
      "teach 5 prediction at 0.5",
      "teach 6 prediction at 1",
      "teach 7 prediction at 1.5",
      "pc1 6 prediction at 2",
    ]
  })
}

test "the others keep their places while the first machine's fill goes" {
  with_timed_server(first_teach, () => {
    var lab = open_lab("pc1", "START\n", "0 fill")
    expect lab.hear_until(100ms) == []
    lab.add("pc2", "START\n")
    expect lab.hear_until(200ms) == []
    lab.add("teach", "HAVE 0 5\nSTART\n")
    expect lab.hear_until(3.25s) == [
      "teach 5 fill at 0.5",
      "teach 6 fill at 1",
      "teach 7 fill at 1.5",
      "pc1 1 fill at 2",
      "pc2 0 fill at 2.5",
      "pc1 2 fill at 3",
    ]
  })
}

test "the first machine holds nobody up while its window is full" {
  with_timed_server("--window 2 --rate 6 --first teach", () => {
    var lab = open_lab("teach", "START\n", "0 fill")
    lab.add("pc1", "START\n")
    expect lab.hear_until(1.2s) == ["teach 1 fill at 0.5", "pc1 0 fill at 1"]
    lab.members[0].pc.say("GOT 2\n")
    expect lab.hear_until(2.75s)
      == ["teach 2 fill at 1.5", "teach 3 fill at 2", "pc1 1 fill at 2.5"]
  })
}

test "another machine's demands go before the first machine's predictions and fill" {
  with_timed_server("--window 8", () => {
    teach([5, 6, 7])
    restart(first_teach)
    var lab = open_lab("teach", "HAVE 0 4\nHAVE 7 1\nSTART\n", "5 prediction")
    lab.add("pc1", "NEED 0\nSTART\n")
    expect lab.hear_until(1.25s) == ["pc1 0 demand at 0.5", "teach 6 prediction at 1"]
    lab.members[1].pc.say("NEED 1\nNEED 2\n")
    expect lab.hear_until(2.75s)
      == ["pc1 1 demand at 1.5", "pc1 2 demand at 2", "teach 4 fill at 2.5"]
  })
}

test "the first machine's fill goes before the others' predictions" {
  with_timed_server("--window 8", () => {
    teach([5, 6, 7])
    restart(first_teach)
    var lab = open_lab("pc1", "START\n", "5 prediction")
    lab.add("teach", "HAVE 2 6\nSTART\n")
    expect lab.hear_until(1.75s)
      == ["teach 0 fill at 0.5", "teach 1 fill at 1", "pc1 6 prediction at 1.5"]
  })
}

test "the first machine's fill delays no prediction while --fill-rate holds it back" {
  (flag, first, second) = each(("--rate 12", "0.2", "0.5"), ("", "0", "0"))
  with_timed_server("--window 8", () => {
    teach([5, 6, 7])
    restart("--window 8 {flag} --fill-rate 3 --first teach")
    var lab = open_lab("teach", "HAVE 3 5\nSTART\n", "0 fill")
    lab.add("pc1", "HAVE 7 1\nSTART\n")
    expect lab.hear_until(3.25s) == [
      "pc1 5 prediction at {first}",
      "pc1 6 prediction at {second}",
      "teach 1 fill at 1",
      "teach 2 fill at 2",
      "pc1 0 fill at 3",
    ]
  })
}

test "the first machine gets its whole copy before another gets more, and the report names it" {
  with_timed_server(first_teach, () => {
    var lab = open_lab("pc1", "START\n", "0 fill")
    lab.add("teach", "START\n")
    copy_of_teach = List.filled_by(8, block => "teach {block} fill at {F64(block + 1) / 2.0}")
    expect lab.hear_until(4.75s) == copy_of_teach + ["pc1 1 fill at 4.5"]
    expect link_line() == "LINK rate=6 fill-rate=none demand=0 prediction=0 fill=30 first=teach"
  })
}

test "the first machine stays first through a reconnection or a wipe, with just --fill-rate" {
  start_id = each("a", "b")
  with_timed_server("--window 8 --fill-rate 6 --first teach", () => {
    var lab = open_lab("pc1", "START\n", "0 fill")
    lab.add("teach", "START\n")
    expect lab.hear_until(700ms) == ["teach 0 fill at 0.5"]

    var old_one = lab.members.remove(1)
    lab.members.push(Member { label: "teach", pc: join("teach", start_id, "START\n") })
    expect old_one.pc.hear().message == "ERR replaced"
    expect lab.hear_until(1.75s) == ["teach 0 fill at 1", "teach 1 fill at 1.5"]
    expect link_line() == "LINK rate=none fill-rate=6 demand=0 prediction=0 fill=12 first=teach"
  })
}

test "only the exact name is first, and it's neither saved nor listed as a machine" {
  name = each("teacher", "teac", "Teach")
  with_timed_server(first_teach, () => {
    var lab = open_lab("pc1", "START\n", "0 fill")
    expect lab.hear_until(100ms) == []
    lab.add(name, "START\n")
    expect lab.hear_until(2.25s)
      == ["pc1 1 fill at 0.5", "{name} 0 fill at 1", "pc1 2 fill at 1.5", "{name} 1 fill at 2"]

    report = whole_report()
    machines = report.lines().filter_map(line => line.strip_prefix("MACHINE "))
    expect machines.map(line => Text(line.cut(' ').0)) == [Text("pc1"), Text(name)].sorted()

    restart("--window 8 --rate 6")
    expect link_line() == "LINK rate=6 fill-rate=none demand=0 prediction=0 fill=0"
  })
}

test "a restart may name another machine, by any name that HELLO would accept" {
  name = each("7", "-a_B.9:", "a".repeat(64))
  with_timed_server(first_teach, () => {
    hello("teach", "a")
    restart("--window 8 --rate 6 --first {name}")
    var lab = open_lab("teach", "START\n", "0 fill")
    lab.add(name, "START\n")
    expect lab.hear_until(1.25s) == ["{name} 0 fill at 0.5", "{name} 1 fill at 1"]
    expect link_line().ends_with(" fill=9 first={name}")
  })
}

// Three machines have blocks of every kind. Returns when each of them came after the first.
fn arrival_times(flags: Str) -> Map<Text, Duration> {
  var times = Map<Text, Duration>()
  with_timed_server("--window 8", () => {
    teach([5, 6, 7])
    restart("--window 8 {flags}")
    var lab = open_lab("pc1", "START\n", "5 prediction")
    lab.add("pc2", "NEED 6\nNEED 1\nSTART\n")
    lab.add("pc3", "NEED 3\nNEED 5\nSTART\n")
    expect lab.hear_until(20s).size == 23
    for member in lab.members {
      for heard in member.heard { times[heard.message] = heard.at - lab.began }
    }
  })

  times
}

// Even with the same options, the simulated clock's times differ by up to 2 ms from run to run.
test "naming a machine that's absent changes nobody's blocks, nor when they come" {
  limits = each("--rate 6", "--fill-rate 6", "--rate 15 --fill-rate 6")
  named = arrival_times("{limits} --first teach")
  for block, time in arrival_times(limits) {
    expect named.get(block) is some(other) and -2ms <= other - time <= 2ms
  }
}
