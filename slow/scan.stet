// Thirty machines scan the largest image, with the memory that README.md asks for. It takes
// minutes, so the gate doesn't run it. After `stet build`, run it in an empty folder:
//
//     PROGRAM=PROJECT/tmp/main PORT=9400 stet run PROJECT/slow/scan.stet
import exec
import io
import tasks
import ../test/harness { start_server, verify }
import ../test/scanning { Scan, block_count, class_size }

const flags = "--block-size 4096"

fn main() {
  io.save("lab.img", "", durable: false)
  io.open_to_write("lab.img").resize(4_096 * block_count)

  megabytes = scanning.for_learning + class_size * scanning.for_each_machine
  server = start_server(flags, megabytes)
  _ = tasks.map_index(class_size, number => Scan { style: :after_start, pause: 100ms }.run(number))
  verify(exec.stop(server, :term, 1h) is :exited(0), "the server stops cleanly")

  restarted = start_server(flags, megabytes)
  for number in 0..class_size { scanning.verify_learned(number) }
  verify(exec.stop(restarted, :term, 1m) is :exited(0), "the server stops cleanly")
}
