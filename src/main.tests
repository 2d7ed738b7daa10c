// Starting the server. The other tests of the whole server are in scenes/, by subject.
import net
import server/scenarios {
  checkpoint, remove_file, run_command, send_sigterm, set_disk_fault, wait, write_file,
}
import ./scenes/helpers/machine { frames, teach, visit }
import ./scenes/helpers/reporter { whole_report }
import ./scenes/helpers/server { before_server, command_line, restart, usual_image, with_server }

with scenarios

// ## Options

test "the server doesn't start with an image that it can't serve" {
  before_server(() => {
    for image in [Text(""), "x".repeat((1 << 22) + 1)] {
      write_file("lab.img", image)
      expect run_command(command_line(block_size: 1)).exit_code == 2
    }

    remove_file("lab.img")
    expect run_command(command_line()).exit_code == 1
  })
}

test "a limit that isn't from 1 to 100,000,000,000 is a bad option" {
  option = each("--rate", "--fill-rate")
  before_server(() => {
    for limit in ["0", "100000000001", "fast", "-1", "1.5", "1M"] {
      expect run_command(command_line("{option} {limit}")).exit_code == 2
    }
  })
}

test "--first needs a limit, and a name that HELLO would accept" {
  before_server(() => {
    expect run_command(command_line("--first teach")).exit_code == 2
    for name in ["a/b", "''", "'a b'", "", "--window 2", "é", "a".repeat(65)] {
      expect run_command(command_line("--rate 6 --first {name}")).exit_code == 2
    }
  })
}

// ## The data folder

test "a second server on the same data never listens, and the first carries on" {
  with_server("--window 8", () => {
    expect whole_report() == "TOTAL machines=0 complete=0 waits=0 avoided=0 late=0 wrong=0\n"

    second = run_command(command_line("--window 8", port: 9100))
    expect second.exit_code == 3 and not "{second.stdout}{second.stderr}".contains("listening")
    expect visit("pc1", "a", "START\n") == frames("fill", [0, 1, 2, 3, 4, 5, 6, 7])
  })
}

// ## Forgetting

// Starts the server, and returns how many of its lines say that it's forgetting.
fn forgetting_at_start(block_size: Size = 3) -> Int {
  since = checkpoint()
  restart("--window 8", block_size: block_size)
  wait(1s)
  since.log_lines().count(line => line.contains("forgetting what was learned"))
}

// Leaves the data of a server that has learned that blocks 4 to 7 are read first.
fn teach_and_stop() {
  expect forgetting_at_start() == 0
  teach([4, 5, 6, 7])
  send_sigterm()
}

fn first_blocks(machine: Str, count: Size) -> List<Text> {
  visit(machine, "a", "START\n")
    .lines()
    .filter_map(line => line.strip_prefix("BLOCK ").map(rest => Text(rest.cut_last(' ').0)))
    .first_items(count)
}

test "a server that finds its port in use forgets nothing" {
  (image, block_size) = each((Text(usual_image), 4), (usual_image.upper_ascii(), 3))
  before_server(() => {
    teach_and_stop()
    _squatter = net.listen("127.0.0.1", 9100)
    write_file("lab.img", image)
    failed = run_command(command_line("", block_size, port: 9100))
    expect failed.exit_code == 1 and not failed.stderr.contains("forgetting")

    expect forgetting_at_start() == 0
    expect first_blocks("pc1", 4) == List.filled_by(4, i => "{4 + i} prediction")
  })
}

test "a server that listens with another block size says once that it's forgetting" {
  before_server(() => {
    teach_and_stop()
    expect forgetting_at_start() == 0
    expect forgetting_at_start(block_size: 4) == 1
    expect first_blocks("pc1", 8) == List.filled_by(6, block => "{block} fill")
    expect forgetting_at_start(block_size: 4) == 0
  })
}

test "a server that can't save its forgetting serves nobody" {
  before_server(() => {
    teach_and_stop()
    write_file("lab.img", usual_image.upper_ascii())
    set_disk_fault(:full)
    expect run_command(command_line()).exit_code == 1
  })
}
