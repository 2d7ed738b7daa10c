// The system image, which stays on disk and is read a block at a time.
import codec
import io
import sha256
import server/config
import ./blocks { BlockCount, BlockSize }

// A block's number only means the same bytes for as long as the edition is the same.
pub data Edition { digest: Text, block_size: BlockSize }

pub type Image {
  pub readonly edition: Edition,
  pub readonly size: Size,
  pub readonly block_count: BlockCount,
}

// Reads the whole file once, for its digest. A size and a date wouldn't do in its place, since two
// builds of an image can share both.
pub fn open(path: Path, block_size: BlockSize) -> Image {
  file = io.open(path)
  size = file.size()
  if size == 0 { fail config.exit_error(2, "the image is empty") }
  block_count = BlockCount.of(size.ceil_div(block_size)) else fail config.exit_error(
    2,
    "the image has over {blocks.max_blocks} blocks: raise --block-size",
  )

  var hash = sha256.Sha256.new()
  file.fail_if_changed(() => file.read_with(chunk => hash.add(chunk)))
  Image { edition: Edition { digest: codec.hex(hash.digest()), block_size }, size, block_count }
}
