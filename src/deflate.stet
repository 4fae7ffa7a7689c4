// Compresses pixels into a zlib stream (RFC 1950 and 1951). It never looks for matches, and is told
// of them instead, so its work grows with the number of runs and not with the number of pixels.
import ./color { Block, Color, block_size }
import ./huffman {
  BitCount, Bits, Code, MatchCode, byte_codes, distance_code, farthest_match, length_codes,
  longest_match, near_codes, repeat_codes,
}

// These count pixels along a row. Their limit is PNG's.
pub type Length = Int where 1 <= it < 1 << 31
pub type Position = Int where 0 <= it < 1 << 31

const adler_modulus = 65_521

// What Adler-32 needs to know about some bytes: how many there are, their sum, and the sum of each
// times its position. A run of zeros only changes the first.
type Tally { count: Int = 0, sum: Int = 0, moment: Int = 0 }

inline fn Tally.add(edit self, next: Tally) {
  @moment += next.moment + @count * next.sum
  @sum += next.sum
  @count += next.count
}

inline fn Tally.reduced(self) -> Tally {
  Tally {
    count: @count % adler_modulus,
    sum: @sum % adler_modulus,
    moment: @moment % adler_modulus,
  }
}

// Returns the tally of `count` pixels, which are zeros apart from some runs of the same length.
// Over one pixel of each run, `total` adds up the bytes, `lean` each byte times its place in the
// pixel, and `places` each byte times the number of pixels before the run.
inline fn Tally.of_runs(count: Int, length: Length, total: Int, lean: Int, places: Int) -> Tally {
  Tally {
    count: 3 * count,
    sum: total * length,
    moment: (lean + 3 * places) * length + 3 * total * ((length * (length - 1)) >> 1),
  }
}

inline fn Tally.of_run(color: Color, length: Length) -> Tally {
  total = Int(color.red) + Int(color.green) + Int(color.blue)
  Tally.of_runs(length, length, total, Int(color.green) + 2 * Int(color.blue), 0)
}

fn Tally.adler32(self) -> u32 {
  sum_of_sums = (@count * (1 + @sum) - @moment).floor_mod(adler_modulus)
  u32(sum_of_sums * 65_536 + (1 + @sum) % adler_modulus)
}

// Where the next bits go. `size` whole bytes are written, and `pending` has the few bits after
// them.
type Cursor { size: Size = 0, pending: u64 = 0, pending_size: SpareBits = 0 }
type SpareBits = Int where 0 <= it < 8

// It always stores eight bytes, so there has to be room for those.
inline fn Cursor.put(edit self, edit bytes: [u8], bits: Bits, size: BitCount) {
  word = @pending | u64(bits << @pending_size)
  bytes.store_le64(@size, word)
  total = @pending_size + size
  @size += total >> 3
  @pending = word >> (total & 56)
  @pending_size = total & 7
}

// `uncut` is where the next piece will start.
pub type Stream {
  bytes: List<u8> = [],
  cursor: Cursor = Cursor {},
  tally: Tally = Tally {},
  uncut: Size = 0,
}

pub fn Stream.new() -> Stream { Stream {} }

pub fn Stream.size(self) -> Size { @cursor.size }

// A piece is copied in whole vectors, so there are always two of 64 bytes to spare. That also holds
// any one code with the eight bytes that store it, and whatever the estimates below lose by
// rounding down.
const spare_room = 128

// Makes room for this many more bytes, and `spare_room` after them.
inline fn Stream.make_room(edit self, size: Int) {
  needed = @cursor.size + size + spare_room
  if needed > @bytes.size { @grow(needed) }
}

fn Stream.grow(edit self, needed: Int) {
  @bytes.grow_to(max(needed, max(2 * @bytes.size, 1024)), 0)
}

inline fn Stream.put(edit self, code: Code) { @cursor.put(edit @bytes, code.bits, code.size) }

// Starts a stream that's to be finished and read, unlike one that's only cut into pieces.
pub fn Stream.with_header(room: Size) -> Stream {
  var stream = Stream()
  stream.make_room(max(room, 2 * huffman.block_header.size))
  stream.put(Code { bits: 0x0178, size: 16 })  // This is zlib's header, for a window of 32 KB.
  for code in huffman.block_header { stream.put(code) }
  stream
}

// Adds the byte that starts a row. The tally is kept small here, since no row can make it overflow.
pub inline fn Stream.add_byte(edit self, byte: u8) {
  @make_room(0)
  @put(byte_codes[byte].wide())
  @tally.add(Tally { count: 1, sum: byte })
  if (@tally.count | @tally.sum) >= 1 << 24 { @tally = @tally.reduced() }
}

const longest_repeat = longest_match / 3
const farthest_pixel = farthest_match / 3

// Writes one pixel, and then a match that repeats it.
inline fn Cursor.put_pixel(edit self, edit bytes: [u8], color: Color, repeat: MatchCode) {
  (red, green, blue) = (byte_codes[color.red], byte_codes[color.green], byte_codes[color.blue])
  from_blue = (Int(repeat.bits) << Int(blue.size)) | blue.bits
  from_green = (from_blue << Int(green.size)) | green.bits
  size = Int(red.size) + green.size + blue.size + repeat.size
  @put(edit bytes, (from_green << Int(red.size)) | red.bits, size)
}

inline fn Cursor.put_run(edit self, edit bytes: [u8], color: Color, length: Length) {
  if length <= longest_repeat {
    return @put_pixel(edit bytes, color, repeat_codes[length - 1])
  }

  @put_pixel(edit bytes, color, repeat_codes[(length - 1) % longest_repeat])

  // The longest repeat is written as two zero bits.
  var zeros = 2 * ((length - 1) / longest_repeat)
  while zeros > 0 {
    @put(edit bytes, 0, min(zeros, 56))
    zeros -= 56
  }
}

// Returns the bytes that the longest repeats take in a run of this many pixels. Each is two bits,
// so a byte holds four, and a shift divides by a little less than the pixels in those.
inline fn room_for_repeats(length: Position) -> Int { length >> 8 }

expect 4 * longest_repeat >= 1 << 8

// Item n is a run of n pixels that are all zeros.
data ZeroCode { bits: u32, size: u8 } where size <= 32

const zero_codes: List<ZeroCode> = List.filled_by(longest_repeat + 1, length => {
  if length == 0 { return ZeroCode { bits: 0, size: 0 } }
  zero = byte_codes[0].wide()
  code = zero.then(zero).then(zero).then(repeat_codes[length - 1].wide())
  ZeroCode { bits: u32(code.bits), size: u8(code.size) }
})

inline fn Cursor.put_zeros(edit self, edit bytes: [u8], length: Position) {
  if length > longest_repeat {
    return @put_run(edit bytes, Color { red: 0, green: 0, blue: 0 }, length)
  }

  @put(edit bytes, zero_codes[length].bits, zero_codes[length].size)
}

pub inline fn Stream.add_run(edit self, color: Color, length: Length) {
  @make_room(room_for_repeats(length))
  var cursor = @cursor
  cursor.put_run(edit @bytes, color, length)
  @cursor = cursor
  @tally.add(Tally.of_run(color, length))
}

// A short run that starts `left` pixels from the start of its row.
pub data Mark { left: Position, color: Color }

pub const mark_size = 3

// The most bytes that a mark or a stroke takes, with the zeros before it but not their longest
// repeats. The zeros are a `ZeroCode`, of up to 32 bits. A stroke that's copied is three
// `MatchCode`s, of up to 20 bits each, and a pixel with its repeat is shorter than that.
const short_run_room = (32 + 3 * 20).ceil_div(8)

// Adds zeros from pixel `start` on, with the marks among them, as far as the end of the last mark.
pub fn Stream.add_marks(edit self, start: Size, marks: [Mark]) {
  last = marks.last() else return
  @make_room(short_run_room * marks.size + room_for_repeats(last.left))
  var cursor = @cursor, x = start, total = 0, lean = 0, places = 0
  edit bytes = @bytes[..]
  for mark in marks {
    cursor.put_zeros(edit bytes, mark.left - x)
    cursor.put_pixel(edit bytes, mark.color, repeat_codes[mark_size - 1])
    pixel = Tally.of_run(mark.color, 1)
    (x, total, lean, places) = (
      mark.left + mark_size,
      total + pixel.sum,
      lean + pixel.moment,
      places + pixel.sum * mark.left,
    )
  }

  @cursor = cursor
  @tally.add(Tally.of_runs(x - start, mark_size, total, lean, places - total * start))
}

// A short run of one of two colors.
pub data Stroke { left: Position, length: StrokeLength, color: ColorIndex }
pub type ColorIndex = Int where 0 <= it <= 1
pub type StrokeLength = Int where 1 <= it <= longest_repeat

// Adds the pixels from the start of the first stroke to the end of the last, with zeros between
// them. A stroke copies the last one of its color if that's near, which takes half as many bits.
pub fn Stream.add_strokes(edit self, strokes: [Stroke], colors: [Color; 2]) {
  (first, last) = (strokes.first() else return, strokes.last() else return)
  @make_room(short_run_room * strokes.size + room_for_repeats(last.left))
  var cursor = @cursor, x: Int = first.left, lengths = [0; 2], places = [0; 2]
  var earlier: [Stroke?; 2] = [none; 2]
  edit bytes = @bytes[..]
  for stroke in strokes {
    cursor.put_zeros(edit bytes, stroke.left - x)
    if earlier[stroke.color] is some(source) and stroke.left - source.left <= near_codes.size {
      copied = min(stroke.length, source.length)
      (start, back) = (length_codes[copied], near_codes[stroke.left - source.left - 1])
      cursor.put(
        edit bytes,
        Int(start.bits) | (Int(back.bits) << Int(start.size)),
        start.size + back.size,
      )
      rest = repeat_codes[stroke.length - copied]
      cursor.put(edit bytes, rest.bits, rest.size)
    } else {
      cursor.put_pixel(edit bytes, colors[stroke.color], repeat_codes[stroke.length - 1])
    }

    earlier[stroke.color] = stroke
    lengths[stroke.color] += stroke.length
    places[stroke.color] += stroke.length * (2 * (stroke.left - first.left) + stroke.length - 1) / 2
    x = stroke.left + stroke.length
  }

  // For the checksum, each pixel is taken as a run of its own.
  @cursor = cursor
  (a, b) = (Tally.of_run(colors[0], 1), Tally.of_run(colors[1], 1))
  @tally.add(
    Tally.of_runs(
      x - first.left,
      1,
      a.sum * lengths[0] + b.sum * lengths[1],
      a.moment * lengths[0] + b.moment * lengths[1],
      a.sum * places[0] + b.sum * places[1],
    )
  )
}

// The length of each run in a block. It's fixed, so that all of their codes end alike.
pub const block_run = 26
const block_repeat: Code = repeat_codes[block_run - 1].wide()

// The last seven bits of every run's code, which cover any byte that it leaves partly written.
const ending = u64(block_repeat.bits >> (block_repeat.size - 7))

expect 7 <= block_repeat.size <= 13

// Three sums in one number, so that one addition does them all: the bits written, the bytes, and
// each byte times its place in its pixel. A block's sums of these sums fit their fields too.
type Sums = Int where 0 <= it < 1 << 48
const bytes_field = 17
const lean_field = 38

// A run is three `ByteCode`s, of up to 12 bits each, and their repeat. Up to seven bits may be
// pending before the first.
const most_block_bits = 7 + block_size * (3 * 12 + block_repeat.size)

// This takes the bits written out of the sums. It's narrower than their field, so that the compiler
// can tell that each word of eight bytes is stored within `block_room`.
const bit_count_mask = 4095
const block_room = (bit_count_mask + 1) / 8 + 8

expect most_block_bits <= bit_count_mask and bit_count_mask < 1 << bytes_field

// What each byte of a run's pixel adds, by channel. Red's codes start with `ending`, and blue's go
// on to repeat the pixel.
data RunCodes { bits: [[ShortBits; 256]; 3], sizes: [[ShortSize; 256]; 2], sums: [[Sums; 256]; 3] }
type ShortBits = u32 where it < 1 << 25
type ShortSize = u8 where it <= 19

const run_codes: RunCodes = make_run_codes()

fn make_run_codes() -> RunCodes {
  var made = RunCodes { bits: [[0; 256]; 3], sizes: [[0; 256]; 2], sums: [[0; 256]; 3] }
  for byte, narrow in byte_codes {
    code = narrow.wide()
    codes = [Code { bits: Int(ending), size: 7 }.then(code), code, code.then(block_repeat)]
    for channel in 0..3 {
      made.bits[channel][byte] = u32(codes[channel].bits)
      if channel < 2 { made.sizes[channel][byte] = u8(codes[channel].size) }
      size = if channel == 0 { code.size } else { codes[channel].size }
      made.sums[channel][byte] = size + (byte << bytes_field) + ((channel * byte) << lean_field)
    }
  }

  made
}

// Returns a run's code, after the seven bits that end the run before it, and what it adds to the
// sums.
inline fn run_code(block: Block, index: Int) -> (u64, Int) {
  (red, green, blue) = (block[0][index], block[1][index], block[2][index])
  rest =
    u64(run_codes.bits[1][green]) | (u64(run_codes.bits[2][blue]) << Int(run_codes.sizes[1][green]))
  (
    u64(run_codes.bits[0][red]) | (rest << Int(run_codes.sizes[0][red])),
    run_codes.sums[0][red] + run_codes.sums[1][green] + run_codes.sums[2][blue],
  )
}

// Adds a run for each of a block's first `count` pixels, from first to last or from last to first.
pub inline fn Stream.add_runs(edit self, block: Block, count: Int, is_reversed: Bool) {
  require 1 <= count <= block_size

  @make_room(block_room)
  edit out = @bytes[@cursor.size..][..block_room]
  (first_word, first_sums) = run_code(block, if is_reversed { count - 1 } else { 0 })
  out.store_le64(0, @cursor.pending | ((first_word >> 7) << @cursor.pending_size))

  // Each later word has the bits that share its first byte, so it doesn't wait for the last one.
  var sums = @cursor.pending_size + first_sums
  var sum_of_sums = sums
  for step in 1..count {
    invariant 0 <= sums <= step * (1 << 50) and 0 <= sum_of_sums <= step * (1 << 56)

    (word, more) = run_code(block, if is_reversed { count - 1 - step } else { step })
    out.store_le64((sums & bit_count_mask) >> 3, word >> (~sums & 7))
    sums += more
    sum_of_sums += sums
  }

  @cursor = Cursor {
    size: @cursor.size + ((sums & bit_count_mask) >> 3),
    pending: ending >> (~sums & 7),
    pending_size: sums & 7,
  }

  total = bytes_in(sums)
  places = block_run * (count * total - bytes_in(sum_of_sums))
  @tally.add(Tally.of_runs(block_run * count, block_run, total, sums >> lean_field, places))
}

inline fn bytes_in(sums: Int) -> Int { (sums & ((1 << lean_field) - 1)) >> bytes_field }

// Part of a stream that's compressed once, to be added to others any number of times.
pub type Piece { start: Size, bit_count: Size, tally: Tally }

// Returns all that was added since the last cut. The stream is then only good for its pieces.
pub inline fn Stream.cut(edit self) -> Piece {
  @make_room(0)  // A piece is read in whole vectors.
  piece = Piece {
    start: @uncut,
    bit_count: 8 * (@cursor.size - @uncut) + @cursor.pending_size,
    tally: @tally.reduced(),
  }

  @uncut = @cursor.size + Int(@cursor.pending_size > 0)
  (@cursor, @tally) = (Cursor { size: @uncut }, Tally {})
  piece
}

pub simd fn Stream.add_piece(edit self, source: Stream, piece: Piece) {
  @make_room(piece.bit_count / 8)
  (shift, end) = (@cursor.pending_size, @cursor.pending_size + piece.bit_count)
  edit out = @bytes[@cursor.size..]
  input = source.bytes[piece.start..]

  // The bits move up by less than a byte, so a word gets its lowest from the byte before it.
  out.store_le64(0, @cursor.pending | (input.load_le64(0) <<% shift))
  for at in 8..end / 8 + 1 by 64 {
    window = input[at - 1..][..65]
    var words = [u64(0); 8]
    for lane in 0..8 {
      words[lane] =
        (window.load_le64(8 * lane + 1) <<% shift) | (window.load_le64(8 * lane) >> (8 - shift))
    }

    edit part = out[at..][..64]
    for lane in 0..8 { part.store_le64(8 * lane, words[lane]) }
  }

  @cursor = Cursor {
    size: @cursor.size + end / 8,
    pending: u64(out[end / 8]) & ((1 << (end % 8)) - 1),
    pending_size: end % 8,
  }

  @tally.add(piece.tally)
}

// Adds a piece of `length` pixels that was already added, `distance` pixels back.
pub fn Stream.add_piece_again(edit self, source: Stream, piece: Piece, length: Int, distance: Int) {
  if distance > farthest_pixel { return @add_piece(source, piece) }

  // The longest match takes under half a bit for each pixel, as the `expect` below checks.
  @make_room(length / 16)
  code = distance_code(3 * distance)
  for done in 0..length by longest_repeat {
    @put(length_codes[min(length - done, longest_repeat)].wide().then(code))
  }

  @tally.add(piece.tally)
}

// The format's longest code for a distance is 28 bits.
expect length_codes[longest_repeat].size + 28 <= longest_repeat / 2

pub fn Stream.finish(edit self) {
  @make_room(0)
  @put(huffman.end_of_block)
  @cursor.put(edit @bytes, 0, -@cursor.pending_size & 7)
  @cursor.put(edit @bytes, @tally.reduced().adler32().swap_bytes(), 32)
}

// Passes on the whole bytes that have been written, and forgets them.
pub fn Stream.drain<E>(edit self, add: fn([u8]) fails E) {
  add(@bytes[..@cursor.size])
  @cursor.size = 0
}
