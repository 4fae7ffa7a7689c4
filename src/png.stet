// Writes PNG files, a row at a time. It's made for flat colors: it compresses a run of one color,
// and a row that repeats, and looks for nothing else.
import crc
import ./color { Color }
import ./deflate { Stream }

// A width or a height. The limit is the format's.
pub type Side = Int where 1 <= it < 1 << 31

pub type Encoder { above: List<Color>, height: Int = 0, stream: Stream }

const no_change = Color { red: 0, green: 0, blue: 0 }

pub fn Encoder.new(width: Side) -> Encoder {
  var stream = Stream()
  stream.start()
  Encoder { above: List.filled(width, no_change), stream }
}

// This starts a row that holds its differences from the row above.
const up_filter: u8 = 2

// Returns what a row holds for a pixel of one color that's under a pixel of another.
pub inline fn change(above: Color, below: Color) -> Color {
  Color {
    red: below.red -% above.red,
    green: below.green -% above.green,
    blue: below.blue -% above.blue,
  }
}

// Adds `count` rows that all have these pixels.
pub fn Encoder.add_rows(edit self, row: [Color], count: Side) {
  require row.size == @above.size

  @stream.add_byte(up_filter)
  var start = 0
  while start < row.size {
    var end = start + 1
    while end < row.size and row[end] == row[start] and @above[end] == @above[start] { end += 1 }
    @stream.add_run(change(@above[start], row[start]), end - start)
    start = end
  }

  for _ in 1..count {
    @stream.add_byte(up_filter)
    @stream.add_run(no_change, row.size)
  }

  @above.copy_from(row)
  @height += count
}

const data_chunk_size = 1 << 16

pub fn Encoder.finish(take self) -> List<u8> {
  var header = List<u8>()
  header.put_be32(u32(@above.size))
  header.put_be32(u32(Side(@height)))
  header.extend([8, 2, 0, 0, 0])  // Eight bits each of red, green and blue, and no interlacing.

  var file: List<u8> = [0x89, 'P', 'N', 'G', '\r', '\n', 0x1a, '\n']
  add_chunk(edit file, "IHDR", header)
  add_chunk(edit file, "sRGB", [1])  // Asks a viewer to keep the colors as they are.
  for piece in @stream.finish().chunks(data_chunk_size) { add_chunk(edit file, "IDAT", piece) }
  add_chunk(edit file, "IEND", [])
  file
}

fn add_chunk(edit file: List<u8>, kind: Str, contents: [u8]) {
  file.put_be32(u32(contents.size))
  file.extend(kind)
  file.extend(contents)
  file.put_be32(crc.crc32(crc.crc32(0, kind), contents))
}
