// Saves a file that arrives in pieces.
import file_changes
import io

// A file system takes least time over writes that are large, and start at a multiple of their size.
const write_size = 1 << 17

// Replaces the file as a whole, with the bytes that `fill` passes to the function that it's given.
// It only waits for the disk if `durable` is set, since charts can be painted again.
pub fn save(path: Path, durable: Bool = false, fill: fn(fn([u8]) fails io.Error) fails io.Error) {
  // It touches no file but the one that it's given, which is the one that was checked.
  claim before file_changes.save_by_writer(saved, _, _) { saved == path }
  claim never uses files except [
    file_changes.save_by_writer,
    file_changes.Writer.add,
    file_changes.Writer.flush,
  ]

  file_changes.save_by_writer(path, durable, (edit file) => fill(bytes => {
    var rest = bytes
    while not rest.is_empty() {
      piece = rest.first_items(write_size - file.position() % write_size)
      file.add(piece)
      if file.position() % write_size == 0 { file.flush() }
      rest = rest[piece.size..]
    }
  }))
}
