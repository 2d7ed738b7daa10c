import system { FakeDisk }

// This disk keeps a file's date when its bytes are replaced, as `cp -p` can.
with Fs, Disk, FileInfo, FileControl = FakeDisk.new()

test "another image of the same size and date isn't served as the first" {
  Fs.files["lab.img"] = copy "aaabbb".bytes
  image = open("lab.img", 3)
  Fs.files["lab.img"] = copy "AAABBB".bytes
  expect image.read_block(1) fails Changed {}
}
