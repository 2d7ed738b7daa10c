import system { FakeDisk }

// This disk keeps a file's date when its bytes are replaced, as `cp -p` can.
with Fs, Disk, FileInfo, FileControl = FakeDisk.new()

test "another image of the same size and date isn't served as the first" {
  Fs.files["lab.img"] = copy "aaabbb".bytes
  image = open("lab.img", 3)
  Fs.files["lab.img"] = copy "AAABBB".bytes
  expect image.read_block(1) fails Changed {}
}

test "an image that takes several reads at startup is served whole" {
  contents = List.filled_by((2 << 20) + 5, at => u8.wrap(at % 251))
  Fs.files["lab.img"] = contents
  image = open("lab.img", each(100_003, 1 << 20))
  served = List.filled_by(image.edition.block_count, block => image.read_block(block))
  expect served.flat_map(bytes => bytes) == contents
  expect image.edition.digest == codec.hex(sha256.sha256(contents))
}

type SmallBlockSize = Int where 1 <= it <= 5

test "whichever bytes change, a block is served exactly if it's as it was at startup" (
  bytes: List<u8>,
  block_size: SmallBlockSize,
  changes: List<(Size, u8)>,
) {
  original: List<u8> = bytes + [0]  // An image can't be empty.
  Fs.files["lab.img"] = original
  image = open("lab.img", block_size)

  var changed = copy original
  for (at, byte) in changes { changed[at % original.size] = byte }
  Fs.files["lab.img"] = changed

  for block in 0..image.edition.block_count {
    was = original[block * block_size..].first_items(block_size)
    if changed[block * block_size..].starts_with(was) {
      expect image.read_block(block) == was
    } else {
      expect image.read_block(block) fails Changed {}
    }
  }
}
