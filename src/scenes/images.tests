// Serving another image, or one whose file has changed.
import time
import server/scenarios { wait, write_file }
import ./counting { count_through_reconnections }
import ./helpers/machine { PcNumber, frames, hello, send, teach, visit }
import ./helpers/reporter { reported, whole_report }
import ./helpers/server {
  image_line, restart, short_image, usual_image, with_server, with_timed_server,
}
import ./helpers/timing { join }

with scenarios

// ## While the server runs

test "an image that is changed in place isn't served" {
  with_server("--window 2", () => {
    hello("pc1", "monday")
    expect send("pc1", "START\n") == frames("fill", [0, 1])
    write_file("lab.img", each(usual_image.upper_ascii(), "aaabbb"))
    expect send("pc1", "GOT 2\n") == "ERR down\n"
  })
}

// Writing the same bytes again only changes the file's date.
test "an image whose date has changed is still served" {
  with_timed_server("--window 8", () => {
    wait(1s)
    write_file("lab.img", usual_image)
    var pc1 = join("pc1", "a", "NEED 3\nSTART\n")
    expect pc1.hear_many(8).map(heard => heard.message)
      == ["3 demand", "0 fill", "1 fill", "2 fill", "4 fill", "5 fill", "6 fill", "7 fill"]
  })
}

test "only a block that has changed is refused, unless the image has another size" {
  with_timed_server("--window 8", () => {
    wait(1s)
    write_file("lab.img", usual_image.replace("eee", "EEE"))
    expect visit("pc1", "a", "NEED 3\nNEED 4\nSTART\n") == frames("demand", [3]) + "ERR down\n"

    write_file("lab.img", "{usual_image}i")
    expect visit("pc2", "a", "NEED 3\nSTART\n") == "ERR down\n"
  })
}

test "a prediction whose block has changed counts as wrong, and only once" {
  with_server("--window 8", () => {
    teach([4, 5, 6, 7])
    write_file("lab.img", usual_image.replace("eee", "EEE"))
    expect visit("pc1", "a", "START\n") == "ERR down\n"
    expect reported("MACHINE pc1", "wrong") == "1"

    write_file("lab.img", usual_image)
    expect visit("pc1", "a", "START\n")
      == frames("prediction", [4, 5, 6, 7]) + frames("fill", [0, 1, 2, 3])
    expect reported("MACHINE pc1", "wrong") == "4"
  })
}

// ## After a restart

test "a start can't go on with another image, even one of the same size" {
  with_server("--window 2", () => {
    expect send("a", "HELLO pc1 monday\n") == image_line
    restart("--window 2", usual_image.upper_ascii())
    expect send("b", "HELLO pc1 monday\n") == "ERR other_image\n"
    expect send("c", "HELLO pc1 tuesday\n").starts_with("IMAGE ")
  })
}

// The report's lines, each from its `missing` on, and then the totals.
fn report_endings() -> List<Text> {
  whole_report().lines().map(line => line[line.find_bytes("missing=") else 0..])
}

test "a copy of an earlier image isn't complete, until that image is served again" {
  with_server("--window 2", () => {
    count_through_reconnections()
    expect visit("pc4", "a", "HAVE 0 8\nSTART\n") == "COMPLETE\n"
    first_report = whole_report()
    expect time.parse(reported("MACHINE pc4", "complete")) is not none
    expect reported("TOTAL", "complete") == "1"

    old_starts: List<Text> = [
      "missing=9 complete=no waits=2 avoided=0 late=0 wrong=0 image=old",
      "missing=9 complete=no waits=1 avoided=0 late=0 wrong=1 image=old",
      "missing=9 complete=no waits=2 avoided=0 late=0 wrong=0 image=old",
      "missing=9 complete=no waits=0 avoided=0 late=0 wrong=0 image=old",
    ]
    restart("--window 2", "{usual_image}iii")
    expect report_endings()
      == old_starts + ["TOTAL machines=4 complete=0 waits=6 avoided=1 late=1 wrong=1"]
    expect send("refused", "HELLO pc4 a\n") == "ERR other_image\n"

    for block_size in [3, 4] {
      restart("--window 2", usual_image, block_size)
      expect whole_report() == first_report
    }

    restart("--window 2", "{usual_image}iii")
    expect visit("pc1", "b", "HAVE 0 9\nSTART\n") == "COMPLETE\n"
    completed = time.parse(reported("MACHINE pc1", "complete")) else panic("pc1 isn't complete")
    endings = report_endings()
    expect endings[0] == "missing=0 complete={completed} waits=0 avoided=0 late=0 wrong=0"
    expect endings[1..4] == old_starts[1..]
    expect endings[4..] == ["TOTAL machines=4 complete=1 waits=6 avoided=1 late=1 wrong=1"]
  })
}

test "another block size only suspends a start, which is incomplete again if it lacks a block" {
  with_server("--window 8", () => {
    expect visit("pc1", "a", "HAVE 0 8\nSTART\n") == "COMPLETE\n"
    completed = reported("MACHINE pc1", "complete")
    expect time.parse(completed) is not none

    restart("--window 8", block_size: 4)
    expect send("refused", "HELLO pc1 a\n") == "ERR other_image\n"
    expect reported("MACHINE pc1", "missing") == "0"
    expect reported("MACHINE pc1", "complete") == completed

    restart("--window 8")
    expect send("pc1", "HELLO pc1 a\nHAVE 0 7\nSTART\n") == image_line + frames("fill", [7])
    expect whole_report().contains(" missing=1 complete=no ")
    expect send("pc1", "GOT 1\n") == "COMPLETE\n"
    expect reported("MACHINE pc1", "missing") == "0"
  })
}

table Build | contents: Str {
  usual     | usual_image
  patched   | "{short_image}X"
  longer    | "{usual_image}iii"
}

type SmallBlockSize = Int where 3 <= it <= 4

// In a new start, a machine says that it has the whole image, or all but the first block.
type Change = serve(Build, SmallBlockSize) | new_start(PcNumber, is_whole: Bool)
type Changes = List<Change> where it.size <= 8

data MachineDisk { build: Build, is_whole: Bool }

test "whichever images are served, only a whole copy of the current one is complete" (
  changes: Changes,
) {
  set_time_limit(120s)
  with_server("--window 2", () => {
    var served = Build.usual, block_count = 8, disks = Map<Text, MachineDisk>()
    for at, change in changes {
      match change {
        :serve(build, block_size) => {
          restart("--window 2", build.contents, block_size)
          served = build
          block_count = build.contents.size.ceil_div(block_size)
        }
        :new_start(number, is_whole) => {
          first = if is_whole { 0 } else { 1 }
          _ = visit("pc{number}", "start-{at}", "HAVE {first} {block_count - first}\nSTART\n")
          disks["pc{number}"] = MachineDisk { build: served, is_whole }
        }
      }

      report = whole_report()
      for machine, held in disks {
        line = report.lines().first_where(line => line.starts_with("MACHINE {machine} ")) else ""
        missing = if held.build != served { block_count } else if held.is_whole { 0 } else { 1 }
        expect line.contains(" missing={missing} ")
        expect line.contains(" complete=no ") == (missing > 0)
        expect line.ends_with(if held.build == served { " wrong=0" } else { " wrong=0 image=old" })
      }

      ready = disks.count((_, held) => held.build == served and held.is_whole)
      expect report.contains("TOTAL machines={disks.size} complete={ready} ")
    }
  })
}
