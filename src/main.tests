// These tests run the real main on a simulated network, disk and clock.
import server/scenarios { run_command, send_sigterm, start, write_bytes, write_file }

with scenarios

// Eight blocks of three bytes, of which the last is short.
const disk = "aaabbbcccdddeeefffggghh"
const disk_digest = "8291f04a0be189efe7b1586d1d73e315bfe6764f38f5fd7a5ffbc9ea38096e76"
const image_line = "IMAGE {disk_digest} 23 3 8\n"

fn with_server(scenario: fn()) {
  scenarios.run(
    main,
    settings: ["--listen", "127.0.0.1:8090", "--image", "lab.img", "--block-size", "3"],
    files: [("lab.img", disk)],
    scenario,
  )
}

// Sends text on the named connection, which stays open, and returns what arrives within a second.
fn send(connection: Str, text: Str) -> Text {
  write_bytes(connection, text, 1s).bytes().utf8_lossy()
}

test "a machine is told which image it will get" {
  with_server(() => { expect send("a", "HELLO pc1 monday\n") == image_line })
}

test "a first line that isn't a command closes the connection" {
  with_server(() => {
    reply = write_bytes("a", each("NEED 0\nHELLO pc1 monday\n", "\n", "x".repeat(300)), 1s)
    expect reply.bytes() == "ERR bad_line\n"
    expect reply.is_closed()
  })
}

test "a start can't go on with another image, even one of the same size" {
  with_server(() => {
    expect send("a", "HELLO pc1 monday\n") == image_line
    send_sigterm()
    write_file("lab.img", disk.upper_ascii())
    start([])
    expect send("b", "HELLO pc1 monday\n") == "ERR other_image\n"
    expect send("c", "HELLO pc1 tuesday\n").starts_with("IMAGE ")
  })
}

test "the server doesn't start with an image that it can't serve" {
  files: List<(Str, [u8])> = [("empty.img", ""), ("large.img", "x".repeat((1 << 22) + 1))]
  scenarios.run(main, autostart: false, files: files, () => {
    command = "--listen 127.0.0.1:8090 --block-size 1 --image"
    expect run_command("{command} empty.img").exit_code == 2
    expect run_command("{command} large.img").exit_code == 2
    expect run_command("{command} missing.img").exit_code == 1
  })
}
