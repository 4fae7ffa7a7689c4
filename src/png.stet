// Writes PNG files, a row at a time. It's made for flat colors: it compresses a run of one color,
// and a row that repeats, and looks for nothing else.
import crc
import cursor/low_bits
import ./color { Color }

// A width or a height. The limit is the format's.
pub type Side = Int where 1 <= it < 1 << 31

pub type Encoder { width: Side, height: Int = 0, stream: Zlib }

pub fn Encoder.new(width: Side) -> Encoder { Encoder { width, stream: Zlib.new() } }

// Each row starts with one of these. With the second, it holds its differences from the row above.
const no_filter: u8 = 0
const up_filter: u8 = 2

// Adds `count` rows that all have these pixels.
pub fn Encoder.add_rows(edit self, row: [Color], count: Side) {
  require row.size == @width

  @stream.add_byte(no_filter)
  var start = 0
  while start < row.size {
    color = row[start]
    length = row[start..].find_where(pixel => pixel != color) else row.size - start
    @stream.add_run(color, length)
    start += length
  }

  for _ in 1..count {
    @stream.add_byte(up_filter)
    @stream.add_run(Color { red: 0, green: 0, blue: 0 }, @width)
  }

  @height += count
}

const data_chunk_size = 1 << 16

pub fn Encoder.finish(take self) -> List<u8> {
  var header = List<u8>()
  header.put_be32(u32(@width))
  header.put_be32(u32(Side(@height)))
  header.extend([8, 2, 0, 0, 0])  // Eight bits each of red, green and blue, and no interlacing.

  var file: List<u8> = [0x89, 'P', 'N', 'G', '\r', '\n', 0x1a, '\n']
  add_chunk(edit file, "IHDR", header)
  add_chunk(edit file, "sRGB", [1])  // Asks a viewer to keep the colors as they are.
  for piece in @stream.finish().chunks(data_chunk_size) { add_chunk(edit file, "IDAT", piece) }
  add_chunk(edit file, "IEND", [])
  file
}

fn add_chunk(edit file: List<u8>, kind: Str, contents: [u8]) {
  file.put_be32(u32(contents.size))
  file.extend(kind)
  file.extend(contents)
  file.put_be32(crc.crc32(crc.crc32(0, kind), contents))
}

// A zlib stream (RFC 1950) of one DEFLATE block with the fixed codes (RFC 1951). `sum` and
// `sum_of_sums` are the halves of its Adler-32 checksum.
type Zlib { bits: low_bits.Writer, sum: Int = 1, sum_of_sums: Int = 0 }

const adler_modulus = 65_521
const end_of_block = 256
const longest_match = 258

fn Zlib.new() -> Zlib {
  var bits = low_bits.Writer.append_to([0x78, 0x01])
  bits.put(0b011, 3)  // This is the last block, and it has the fixed codes.
  Zlib { bits }
}

fn Zlib.put(edit self, code: Code) { @bits.put(code.bits, code.size) }

fn Zlib.add_byte(edit self, byte: u8) {
  @put(symbol_codes[byte])
  @sum = (@sum + byte) % adler_modulus
  @sum_of_sums = (@sum_of_sums + @sum) % adler_modulus
}

// Adds one pixel, and then matches that repeat it.
fn Zlib.add_run(edit self, color: Color, length: Int) {
  require length >= 1

  for byte in [color.red, color.green, color.blue] { @add_byte(byte) }

  (red, green, blue) = (Int(color.red), Int(color.green), Int(color.blue))
  var left = length - 1
  while left > 0 {
    n = min(left, longest_match / 3)
    @put(repeat_codes[n - 1])
    left -= n

    // This is what adding the 3n bytes to the checksum one at a time would come to.
    total = red + green + blue
    gained = 3 * n * @sum + n * (3 * red + 2 * green + blue) + 3 * total * (n * (n - 1) / 2)
    @sum_of_sums = (@sum_of_sums + gained) % adler_modulus
    @sum = (@sum + n * total) % adler_modulus
  }
}

fn Zlib.finish(take self) -> List<u8> {
  @put(symbol_codes[end_of_block])
  var bytes = @bits.finish()
  bytes.put_be16(u16(@sum_of_sums))
  bytes.put_be16(u16(@sum))
  bytes
}

// Some bits, in the order that they're written: lowest first.
data Code { bits: Int, size: Int }

fn Code.then(self, next: Code) -> Code {
  Code { bits: @bits | (next.bits << @size), size: @size + next.size }
}

// A Huffman code is written from its highest bit.
fn huffman(number: Int, size: Int) -> Code {
  var bits = 0
  for place in 0..size { bits = (bits << 1) | ((number >> place) & 1) }
  Code { bits, size }
}

fn symbol_code(symbol: Int) -> Code {
  match symbol {
    0..=143 => huffman(0b0011_0000 + symbol, 8)
    144..=255 => huffman(0b1_1001_0000 + symbol - 144, 9)
    256..=279 => huffman(symbol - 256, 7)
    else => huffman(0b1100_0000 + symbol - 280, 8)
  }
}

fn length_code(length: Int) -> Code {
  require 3 <= length <= longest_match

  if length == longest_match { return symbol_code(285) }
  excess = length - 3
  extra_size = max(u8(excess).bit_width() - 3, 0)
  extra = Code { bits: excess % (1 << extra_size), size: extra_size }
  symbol_code(257 + 4 * extra_size + (excess >> extra_size)).then(extra)
}

const symbol_codes: List<Code> = List.filled_by(end_of_block + 1, symbol_code)

// Item n - 1 repeats the last pixel n times, as a match of 3n bytes at a distance of 3.
const repeat_codes: List<Code> =
  List.filled_by(longest_match / 3, index => length_code(3 * (index + 1)).then(huffman(2, 5)))
