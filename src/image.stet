// The system image, which stays on disk and is read a block at a time.
import codec
import io
import sha256
import xxh
import server/config
import ./blocks { Block, BlockCount, BlockSize }

// A block's number only means the same bytes for as long as the edition is the same.
pub data Edition { digest: Text, size: Size, block_size: BlockSize, block_count: BlockCount }

pub type Image {
  pub readonly edition: Edition,
  file: io.File,
  checksums: List<u64>,  // Of each block, as it went into the edition's digest.
}
  // The blocks cover the whole image, and none is empty.
  claim (@edition.block_count - 1) * @edition.block_size < @edition.size
    and @edition.size <= @edition.block_count * @edition.block_size

// The file was changed in place, so its blocks no longer belong to the edition.
pub data Changed {}

Changed is Shown {
  fn text(self) -> LogLine { "the image's bytes or size have changed since it was opened" }
}

// Reads the whole file once, for its digest and its blocks' checksums. A size and a date wouldn't
// do in their place, since two builds of an image can share both.
pub fn open(path: Path, block_size: BlockSize) -> Image {
  claim if succeeds {
    result.edition.block_size == block_size and io.File.size returned result.edition.size
  }

  file = io.open(path)
  opened_as = file.stat()
  size = file.size()
  if size == 0 { fail config.exit_error(2, "the image is empty") }
  block_count = BlockCount.of(size.ceil_div(block_size)) else fail config.exit_error(
    2,
    "the image has over {blocks.max_blocks} blocks: raise --block-size",
  )

  var hash = sha256.Sha256.new(), checksums = List<u64>()
  read_size = blocks.max_block_size / block_size * block_size  // A whole number of blocks.
  for at in 0..size by read_size {
    bytes = file.read_exact(at, min(read_size, size - at)) else fail Changed {}
    hash.add(bytes)
    for block in bytes.chunks(block_size) { checksums.push(xxh.xxh64(block)) }
  }

  // If the file was written to meanwhile, the digest may be of a mix of two images. But it may only
  // have been touched, so a second reading decides.
  is_in_doubt = file.stat() != opened_as
  edition = Edition { digest: codec.hex(hash.digest()), size, block_size, block_count }
  image = Image { edition, file, checksums }
  if is_in_doubt {
    for block in 0..block_count { _ = image.read_block(block) }
  }

  image
}

// The last block is shorter than the others, unless the image ends exactly with it.
pub fn Image.read_block(self, block: Block) -> List<u8> {
  require block < @edition.block_count
  claim never uses files except [files.read]
  claim every contents: List<u8> {
    if succeeds and io.holds(@file.name, contents) and contents.size == @edition.size {
      result == contents[block * @edition.block_size..].first_items(@edition.block_size)
    }
  }

  at = block * @edition.block_size
  bytes = @file.read_exact(at, min(@edition.block_size, @edition.size - at)) else fail Changed {}
  if @file.size() != @edition.size or xxh.xxh64(bytes) != @checksums[block] { fail Changed {} }
  bytes
}
