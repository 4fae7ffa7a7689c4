import system { FakeDisk }

with Fs, Disk, FileInfo, FileControl = FakeDisk.new()

test "pieces of any size are saved in order" {
  sizes = [each(0, 1, write_size - 1, write_size), each(0, 1, 2 * write_size + 5), 7]
  pieces = sizes.map(size => List.filled_by(size, at => u8((at + size) % 251)))
  save("chart", add => for piece in pieces { add(piece) })
  expect io.read("chart") == pieces.flatten()
}
