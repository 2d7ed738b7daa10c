// Thirty machines scan the largest image, with the memory that README.md asks for. It takes
// about 45 minutes, so the gate doesn't run it. After `stet build`, run it in an empty folder:
//
//     PROGRAM=PROJECT/tmp/main PORT=9400 stet run PROJECT/slow/scan.stet
import exec
import io
import tasks
import ../test/harness { start_server, verify, with_server }
import ../test/scanning { Scan, block_count, class_size }

fn try_class(data: Str, scan: Scan) {
  flags = "--block-size 4096 --data {data}"
  megabytes = scanning.for_learning + class_size * scanning.for_each_machine
  server = start_server(flags, megabytes)
  _ = tasks.map_index(class_size, number => scan.run(number))
  verify(exec.stop(server, :term, 1h) is :exited(0), "the server stops cleanly")

  restarted = start_server(flags, megabytes)
  for number in 0..class_size { scanning.verify_learned(number) }
  verify(exec.stop(restarted, :term, 1m) is :exited(0), "the server stops cleanly")
  Console.print("{data}: nobody was cut off, and no learning was lost")
}

// The server is paused, as by a slow disk, so that its time for shutting down is long over while
// nearly all of the reads are still unsaved.
fn try_slow_shutdown() {
  flags = "--block-size 4096 --data paused"
  server = start_server(flags)
  Scan { style: :after_start }.run(0)
  _ = Exec.signal(server, :term, false)
  for pause in [4s, 6s] {
    _ = tasks.sleep(20ms)
    _ = Exec.signal(server, :stop, false)
    _ = tasks.sleep(pause)
    _ = Exec.signal(server, :cont, false)
  }

  verify(exec.wait_for_end(server) is :exited(0), "the server stops cleanly")
  with_server(flags, () => scanning.verify_learned(0))
}

fn main() {
  io.save("lab.img", "", durable: false)
  io.open_to_write("lab.img").resize(4_096 * block_count)
  try_slow_shutdown()
  try_class("in-order", Scan { style: :after_start, pause: 100ms })
  try_class("worst", Scan { style: :waiting, is_scattered: true })
}
