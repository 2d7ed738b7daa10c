// Runs the real main on a simulated network, disk and clock.
import net
import sim
import server/scenarios { program_is_running, send_sigterm, start, write_file }
import /src/main

// Eight blocks of three bytes.
pub const usual_image = "aaabbbcccdddeeefffggghhh"

// The usual image without its last byte, so that its last block is short.
pub const short_image = usual_image[..23]

const usual_digest = "86712cd3b5a14635b8b2e2deabe0d10236adfaf87431d82ab8b4048b929cf726"

// The reply to HELLO, for the usual image.
pub const image_line = "IMAGE {usual_digest} 24 3 8\n"

// An image in which each block's bytes are all its own letter, as in the usual one.
pub fn lettered(block_count: Size, block_size: Size) -> List<u8> {
  List.filled_by(block_count, block => List.filled(block_size, u8('a') + u8(block % 26))).join([])
}

pub fn command_line(
  flags: Str = "",
  block_size: Size = 3,
  port: net.Port = scenarios.port,
) -> Text {
  "--listen 127.0.0.1:{port} --image lab.img --block-size {block_size} {flags}"
}

// Runs the scene against a server that listens, and began with no data.
pub fn with_server(flags: Str = "", image: [u8] = usual_image, block_size: Size = 3, scene: fn()) {
  command = command_line(flags, block_size)
  scenarios.run(main.main, settings: command.words().list(), files: [("lab.img", image)], scene)
}

// For a scene that checks when things happen. The simulator adds no delays of its own.
pub fn with_timed_server(
  flags: Str = "",
  image: [u8] = usual_image,
  block_size: Size = 3,
  scene: fn(),
) {
  sim.set_max_delay(0ms)
  with_server(flags, image, block_size, scene)
}

// For a scene that starts the server itself. The disk has just the usual image.
pub fn before_server(scene: fn()) {
  scenarios.run(main.main, autostart: false, files: [("lab.img", usual_image)], scene)
}

// Stops any server that's running, and starts one on the same data. No earlier option is kept, so
// to repeat them all, call `start([])`.
pub fn restart(flags: Str = "", image: [u8] = usual_image, block_size: Size = 3) {
  if program_is_running() { send_sigterm() }
  write_file("lab.img", image)
  start(command_line(flags, block_size).words().map(word => Text(word)))
}
