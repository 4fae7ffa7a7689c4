// Writes PNG files, a row at a time. Each row is given as its changes from the row above, so a flat
// shape costs nothing but its top and bottom edges, and a picture is never in memory as pixels.
import crc
import ./color { Block, Color, block_size }
import ./deflate { Mark, Piece, Stream, block_run, mark_size }

// A width or a height.
pub type Side = deflate.Length

pub const no_change = Color { red: 0, green: 0, blue: 0 }

// Returns what a row holds for a pixel of one color that's under a pixel of another.
pub inline fn change(above: Color, below: Color) -> Color {
  Color {
    red: below.red -% above.red,
    green: below.green -% above.green,
    blue: below.blue -% above.blue,
  }
}

// Rows of a picture, which are written from left to right. `x` and `y` are the next pixel.
pub type Rows {
  width: Side,
  height: Int = 0,
  x: Int = 0,
  pub readonly y: Int = 0,
  stream: Stream = Stream(),
}

// Returns rows that belong to no file, for cutting into strips.
pub fn Rows.new(width: Side) -> Rows { Rows { width } }

// Each row starts with one of these. With the second, it holds its changes from the row above.
const no_filter: u8 = 0
const up_filter: u8 = 2

pub inline fn Rows.start_row(edit self) { @stream.add_byte(up_filter) }

// Leaves the pixels up to `x` as they are in the row above.
pub inline fn Rows.skip_to(edit self, x: Int) {
  require x >= @x

  if x > @x { @add_run(no_change, x - @x) }
}

pub inline fn Rows.add_run(edit self, difference: Color, length: Side) {
  @stream.add_run(difference, length)
  @x += length
}

// Adds a run for each of the first `count` pixels of `below`, which are under those of `above`.
pub inline fn Rows.add_runs(edit self, above: Block, below: Block, count: Int, is_reversed: Bool) {
  var changes = below
  for channel in 0..3 {
    for lane in 0..block_size { changes[channel][lane] -%= above[channel][lane] }
  }

  // Each direction gets a loop of its own.
  if is_reversed {
    @stream.add_runs(changes, count, true)
  } else {
    @stream.add_runs(changes, count, false)
  }

  @x += count * block_run
}

// Adds the marks, which are in order, and leaves the pixels between them as they are.
pub fn Rows.add_marks(edit self, marks: [Mark]) {
  last = marks.last() else return
  @stream.add_marks(@x, marks)
  @x = last.left + mark_size
}

pub inline fn Rows.add_piece(edit self, source: Stream, piece: Piece, length: Int) {
  @stream.add_piece(source, piece)
  @x += length
}

// Adds a piece that this row already has, `distance` pixels back.
pub inline fn Rows.add_piece_again(
  edit self,
  source: Stream,
  piece: Piece,
  length: Int,
  distance: Int,
) {
  @stream.add_piece_again(source, piece, length, distance)
  @x += length
}

pub inline fn Rows.end_row(edit self) {
  @skip_to(@width)
  (@x, @y) = (0, @y + 1)
}

// Adds a row of one color, whatever is above it.
pub fn Rows.add_flat_row(edit self, color: Color) {
  @stream.add_byte(no_filter)
  @add_run(color, @width)
  @end_row()
}

// Repeats the last row until `y` is reached.
pub fn Rows.repeat_to(edit self, y: Int) {
  require y >= @y

  while @y < y {
    @start_row()
    @end_row()
  }
}

// Whole rows that are compressed once, for any picture of the same width.
pub type Strip { piece: Piece, height: Int }

// Returns the rows since the last cut, and starts again from the top.
pub fn Rows.cut(edit self) -> Strip { Strip { piece: @stream.cut(), height: replace(edit @y, 0) } }

pub fn Rows.add_strip(edit self, source: Rows, strip: Strip) {
  require source.width == @width

  @stream.add_piece(source.stream, strip.piece)
  @y += strip.height
}

// Starts a file, whose bytes go to `add`. Its rows should be flushed as they're added.
pub fn start<E>(width: Side, height: Side, add: fn([u8]) fails E) -> Rows {
  var header = List<u8>()
  header.put_be32(u32(width))
  header.put_be32(u32(height))
  header.extend([8, 2, 0, 0, 0])  // Eight bits each of red, green and blue, and no interlacing.

  add([0x89, 'P', 'N', 'G', '\r', '\n', 0x1a, '\n'])
  add_chunk("IHDR", header, add)
  add_chunk("sRGB", [1], add)  // Asks a viewer to keep the colors as they are.

  Rows { width, height, stream: Stream.with_header(room: 3 * data_chunk_size / 2) }
}

// Repeats the last row down to the bottom of the picture, and ends its file.
pub fn Rows.finish<E>(take self, add: fn([u8]) fails E) {
  @repeat_to(@height)
  @stream.finish()
  @stream.drain(bytes => add_data(bytes, add))
  add_chunk("IEND", [], add)
}

const data_chunk_size = 1 << 15

// Passes `add` the rows so far, if there are enough of them to be worth it.
pub inline fn Rows.flush<E>(edit self, add: fn([u8]) fails E) {
  if @stream.size() >= data_chunk_size { @stream.drain(bytes => add_data(bytes, add)) }
}

fn add_data<E>(bytes: [u8], add: fn([u8]) fails E) {
  for part in bytes.chunks(1 << 30) { add_chunk("IDAT", part, add) }
}

fn add_chunk<E>(kind: Str, contents: [u8], add: fn([u8]) fails E) {
  add(u32(contents.size).be_bytes())
  add(kind)
  add(contents)
  add(crc.crc32(crc.crc32(0, kind), contents).be_bytes())
}
