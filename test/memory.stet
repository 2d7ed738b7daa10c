// Holds the built server to README.md's memory for each machine, however that reports its reads.
import exec
import tasks
import ./harness { most_blocks, set_up, start_server, verify }
import ./scanning { Scan, Style }

const machines = 2

// The server is killed before it has learned much, so this stands in for the figure for learning.
const megabytes_for_image = 64

fn main() {
  for style in Style.all {
    set_up("x".repeat(most_blocks))
    megabytes = megabytes_for_image + machines * scanning.for_each_machine
    server = start_server("--block-size 1", megabytes)
    _ = tasks.map_index(machines, number => Scan { style }.run(number))
    verify(exec.stop(server, :kill, 10s) is :killed(_), "the server is still running")
  }
}
