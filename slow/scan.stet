// Thirty machines scan the largest image, with the memory that README.md asks for. It takes
// about 45 minutes, so the gate doesn't run it. After `stet build`, run it in an empty folder:
//
//     PROGRAM=PROJECT/tmp/main PORT=9400 stet run PROJECT/slow/scan.stet
import exec
import io
import tasks
import ../test/harness { class_size, most_blocks, set_up, start_server, verify, with_server }
import ../test/scanning { Scan }

const block_size = 4_096
const flags = "--block-size {block_size}"

// The image is sparse, so its 16 GiB take no room.
fn set_up_largest_image() {
  set_up("")
  io.open_to_write("lab.img").resize(block_size * most_blocks)
}

fn try_class(label: Str, scan: Scan) {
  set_up_largest_image()
  megabytes = scanning.for_learning + class_size * scanning.for_each_machine
  server = start_server(flags, megabytes)
  _ = tasks.map_index(class_size, number => scan.run(number))
  verify(exec.stop(server, :term, 1h) is :exited(0), "the server stops cleanly")

  restarted = start_server(flags, megabytes)
  for number in 0..class_size { scanning.verify_learned(number) }
  verify(exec.stop(restarted, :term, 1m) is :exited(0), "the server stops cleanly")
  Console.print("{label}: nobody was cut off, and no learning was lost")
}

// The server is paused, as by a slow disk, so that its time for shutting down is long over while
// nearly all of the reads are still unsaved.
fn try_slow_shutdown() {
  set_up_largest_image()
  server = start_server(flags)
  Scan { style: :after_start }.run(0)
  _ = Exec.signal(server, :term, false)
  for pause in [4s, 6s] {
    _ = tasks.sleep(20ms)
    _ = Exec.signal(server, :stop, false)
    _ = tasks.sleep(pause)
    _ = Exec.signal(server, :cont, false)
  }

  verify(exec.wait_for_end(server) is :exited(0), "the server stops cleanly")
  with_server(flags, () => scanning.verify_learned(0))
}

fn main() {
  try_slow_shutdown()
  try_class("in-order", Scan { style: :after_start, pause: 100ms })
  try_class("worst", Scan { style: :waiting, is_scattered: true })
}
