// Reads the program's PNG files back, following the RFCs. It panics at anything that's wrong.
import crc
import cursor/low_bits
import ./color { Color }

pub type Pixels = List<List<Color>>

pub fn view(file: [u8]) -> Pixels {
  expect file[..8] == [0x89, 'P', 'N', 'G', '\r', '\n', 0x1a, '\n']
  expect file[12..16] == "IHDR".bytes and file[24..29] == [8, 2, 0, 0, 0]
  expect file[file.size - 8..file.size - 4] == "IEND".bytes
  (width, height) = (Int(file.load_be32(16)), Int(file.load_be32(20)))

  var compressed = List<u8>(), at = 8
  while at < file.size {
    end = at + 8 + Int(file.load_be32(at))
    expect crc.crc32(0, file[at + 4..end]) == file.load_be32(end)
    if file[at + 4..at + 8] == "IDAT".bytes { compressed.extend(file[at + 8..end]) }
    at = end + 4
  }

  var bytes = inflate(compressed) catch _ { panic("the stream is cut short") }
  stride = 1 + 3 * width
  expect bytes.size == height * stride
  for start in 0..bytes.size by stride {
    if bytes[start] == 0 { continue }
    expect bytes[start] == 2
    if start == 0 { continue }
    for i in start + 1..start + stride { bytes[i] = bytes[i] +% bytes[i - stride] }
  }

  List.filled_by(height, y => List.filled_by(width, x => {
    i = y * stride + 1 + 3 * x
    Color { red: bytes[i], green: bytes[i + 1], blue: bytes[i + 2] }
  }))
}

const first_lengths = [
  3, 4, 5, 6, 7, 8, 9, 10, 11, 13, 15, 17, 19, 23, 27, 31, 35, 43, 51, 59, 67, 83, 99, 115, 131,
  163, 195, 227, 258,
]

const extra_bits = [
  0, 0, 0, 0, 0, 0, 0, 0, 1, 1, 1, 1, 2, 2, 2, 2, 3, 3, 3, 3, 4, 4, 4, 4, 5, 5, 5, 5, 0,
]

const first_distances = [
  1, 2, 3, 4, 5, 7, 9, 13, 17, 25, 33, 49, 65, 97, 129, 193, 257, 385, 513, 769, 1025, 1537, 2049,
  3073, 4097, 6145, 8193, 12289, 16385, 24577,
]

fn inflate(stream: [u8]) -> List<u8> {
  expect stream[0] == 0x78 and Int(stream.load_be16(0)) % 31 == 0
  var bits = low_bits.reader(stream[2..stream.size - 4]), bytes = List<u8>()
  expect bits.unsigned(1) == 1 and bits.unsigned(2) == 2
  (symbols, distances) = read_codes(edit bits)
  loop {
    symbol = symbols.read(edit bits)
    if symbol == 256 { break }
    if symbol < 256 {
      bytes.push(u8(symbol))
      continue
    }

    length = first_lengths[symbol - 257] + bits.unsigned(extra_bits[symbol - 257])
    range = distances.read(edit bits)
    distance = first_distances[range] + bits.unsigned(max(range / 2 - 1, 0))
    for _ in 0..length { bytes.push(bytes[bytes.size - distance]) }
  }

  var low = 1, high = 0
  for byte in bytes {
    low = (low + byte) % 65_521
    high = (high + low) % 65_521
  }

  expect bits.remaining() < 8 and stream.load_be32(stream.size - 4) == high * 65_536 + low
  bytes
}

// Item n has the symbols whose codes take n bits.
type Decoder { by_size: List<List<Int>> }

fn Decoder.new(sizes: [Int]) -> Decoder {
  expect sizes.sum(size => if size == 0 { 0 } else { 1 << (15 - size) }) == 1 << 15
  var by_size = List.filled(16, List<Int>())
  for symbol, size in sizes { by_size[size].push(symbol) }
  Decoder { by_size }
}

fn Decoder.read(self, edit bits: low_bits.Reader) -> Int {
  var index = 0
  for symbols in @by_size[1..] {
    index = 2 * index + bits.unsigned(1)
    if index < symbols.size { return symbols[index] }
    index -= symbols.size
  }

  panic("the code is complete")
}

const order_of_sizes = [16, 17, 18, 0, 8, 7, 9, 6, 10, 5, 11, 4, 12, 3, 13, 2, 14, 1, 15]

fn read_codes(edit bits: low_bits.Reader) -> (Decoder, Decoder) {
  symbol_count = bits.unsigned(5) + 257
  distance_count = bits.unsigned(5) + 1
  var sizes_of_sizes = List.filled(19, 0)
  for symbol in order_of_sizes[..bits.unsigned(4) + 4] { sizes_of_sizes[symbol] = bits.unsigned(3) }

  decoder = Decoder(sizes_of_sizes)
  sizes = List.filled_by(symbol_count + distance_count, _ => decoder.read(edit bits))
  expect sizes.all(size => size <= 15)  // The others stand for runs.
  (Decoder(sizes[..symbol_count]), Decoder(sizes[symbol_count..]))
}
