import file_details
import system { FakeDisk }

// This disk keeps a file's date when its bytes are replaced, as `cp -p` can.
with Fs, Disk, FileInfo, FileControl = FakeDisk.new()

test "another image of the same size and date isn't served as the first" {
  Fs.files["lab.img"] = copy "aaabbb".bytes
  image = open("lab.img", 3)
  Fs.files["lab.img"] = copy "AAABBB".bytes
  expect image.read_block(1) fails Changed {}
}

test "an image that takes several reads at startup is served whole" {
  contents = List.filled_by((2 << 20) + 5, at => u8.wrap(at % 251))
  Fs.files["lab.img"] = contents
  image = open("lab.img", each(100_003, 1 << 20))
  served = List.filled_by(image.edition.block_count, block => image.read_block(block))
  expect served.flat_map(bytes => bytes) == contents
  expect image.edition.digest == codec.hex(sha256.sha256(contents))
}

type SmallBlockSize = Int where 1 <= it <= 5

type Edit = overwrite(at: Size, byte: u8) | append(u8) | shorten | restore | set_date(u32)

test "whatever is done to the file, a block is served exactly if it and the size are as they were" (
  bytes: List<u8>,
  block_size: SmallBlockSize,
  edits: List<Edit>,
) {
  original: List<u8> = bytes + [0]  // An image can't be empty.
  Fs.files["lab.img"] = original
  image = open("lab.img", block_size)

  var changed = copy original
  for change in edits + [:restore] {
    match change {
      :overwrite(at, byte) => changed[at % changed.size] = byte
      :append(byte) => changed.push(byte)
      :shorten => changed.truncate(max(changed.size - 1, 1))
      :restore => changed = original
      :set_date(seconds) => {
        date = system.FileTime.from_seconds(seconds)
        file_details.set_times("lab.img", date, date)
      }
    }

    Fs.files["lab.img"] = changed
    for block in 0..image.edition.block_count {
      was = original[block * block_size..].first_items(block_size)
      if changed.size == original.size and changed[block * block_size..].starts_with(was) {
        expect image.read_block(block) == was
      } else {
        expect image.read_block(block) fails Changed {}
      }
    }
  }
}

// Each of the next looks at the file finds another date.
fn keep_touching() {
  stat = io.open("lab.img").stat()
  for i in 0..2 {
    Disk.stat_file.answer_next(:ok(io.Stat { ..stat, modified: system.FileTime.from_seconds(i) }))
  }
}

test "an image that's touched while it's read at startup is served" {
  Fs.files["lab.img"] = copy "aaabbb".bytes
  keep_touching()
  expect open("lab.img", 3).read_block(1) == "bbb"
}

test "an image that's overwritten while it's read at startup is refused" {
  Fs.files["lab.img"] = copy "aaabbb".bytes
  keep_touching()
  Disk.read_at.answer_next(:ok(6))  // The first reading finds zeros.
  expect open("lab.img", 3) fails _
}
