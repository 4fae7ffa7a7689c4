// The Huffman codes that every chart is compressed with (RFC 1951). They're worked out when the
// program is built, from how often each symbol comes up in typical charts.

// A stream writes this many bits at once.
pub type Bits = Int where 0 <= it < 1 << 56
pub type BitCount = Int where 0 <= it <= 56

// Some bits, in the order that they're written: lowest first.
pub data Code { bits: Bits, size: BitCount }

pub inline fn Code.then(self, next: Code) -> Code {
  Code { bits: @bits | (next.bits << @size), size: @size + next.size }
}

pub const longest_match = 258
pub const farthest_match = 32_768

const end_symbol = 256
const symbol_count = 286
const distance_symbol_count = 30

// A byte is nearly always a difference from the pixel above, and a wash gets a little lighter from
// one row of swatches to the next. No weight is so small that its byte takes over 12 bits.
table symbol_weight(symbol: Int) -> Int {
  0                => 500
  1..=4            => 75
  5..=7            => 50
  8..=11           => 30
  12..=17          => 11
  18..=26          => 5
  27..=256         => 1
  257              => 110  // This repeats one pixel,
  260              => 110  // and this two.
  277              => 290  // This is the rest of a swatch on a mixing chart.
  263 or 265..=284 => 17
  258..=264        => 1
  else             => 2400  // The longest match outweighs all of the others together.
}

table distance_weight(symbol: Int) -> Int {
  2            => 1000  // This is the pixel to the left.
  6 or 8 or 10 => 80    // These are within a label,
  4..=13       => 20
  20..=23      => 60  // and these from one panel to the next.
  else         => 2
}

const symbol_codes: List<Code> = codes_for(List.filled_by(symbol_count, symbol_weight))

const distance_symbol_codes: List<Code> =
  codes_for(List.filled_by(distance_symbol_count, distance_weight))

// Huffman's method: merge the two lightest groups, which adds a bit to each symbol in them.
fn code_sizes(weights: [Int]) -> List<Int> {
  var sizes = List.filled(weights.size, 0), groups = List<(Int, List<Int>)>()
  for symbol, weight in weights { groups.push((weight, [symbol])) }
  while groups.size > 1 {
    groups.sort_by(group => -group.0)
    (first, second) = (groups.remove(groups.size - 1), groups.remove(groups.size - 1))
    symbols = first.1 + second.1
    for symbol in symbols { sizes[symbol] += 1 }
    groups.push((first.0 + second.0, symbols))
  }

  sizes
}

// The format numbers the codes from the shortest to the longest, so that their sizes are all that a
// reader needs.
fn codes_for(weights: [Int]) -> List<Code> {
  sizes = code_sizes(weights)
  var codes = List.filled(sizes.size, plain(0, 0)), next = 0
  for size in 1..=15 {
    for symbol in 0..sizes.size {
      if sizes[symbol] != size { continue }
      codes[symbol] = highest_first(next, size)
      next += 1
    }

    next *= 2
  }

  codes
}

inline fn plain(number: Int, size: Int) -> Code { Code { bits: number, size } }

fn highest_first(number: Int, size: Int) -> Code {
  var bits = 0
  for place in 0..size { bits = (bits << 1) | ((number >> place) & 1) }
  plain(bits, size)
}

// The tables have narrower types than `Code`, so that joining their codes needs no checks.
pub data ByteCode { bits: u16, size: u8 } where bits < 1 << 12 and size <= 12
pub data MatchCode { bits: u32, size: u8 } where bits < 1 << 20 and size <= 20

fn Code.for_match(self) -> MatchCode { MatchCode { bits: u32(@bits), size: u8(@size) } }

pub inline fn ByteCode.wide(self) -> Code { Code { bits: @bits, size: @size } }
pub inline fn MatchCode.wide(self) -> Code { Code { bits: @bits, size: @size } }

pub const byte_codes: List<ByteCode> =
  symbol_codes[..256].map(code => ByteCode { bits: u16(code.bits), size: u8(code.size) })

pub const end_of_block: Code = symbol_codes[end_symbol]

// Item n is for a match of n pixels. With no pixels, nothing is written.
pub const length_codes: List<MatchCode> = List.filled_by(
  longest_match / 3 + 1,
  n => (if n == 0 { plain(0, 0) } else { length_code(3 * n) }).for_match(),
)

fn length_code(length: Int) -> Code {
  require 3 <= length <= longest_match

  if length == longest_match { return symbol_codes[285] }
  excess = length - 3
  extra_size = max(u8(excess).bit_width() - 3, 0)
  symbol_codes[257 + 4 * extra_size + (excess >> extra_size)].then(
    plain(excess % (1 << extra_size), extra_size)
  )
}

pub fn distance_code(distance: Int) -> Code {
  require 1 <= distance <= farthest_match

  excess = distance - 1
  extra_size = max(u16(excess).bit_width() - 2, 0)
  distance_symbol_codes[2 * extra_size + (excess >> extra_size)].then(
    plain(excess & ((1 << extra_size) - 1), extra_size)
  )
}

// Item n - 1 is for a distance of n pixels.
pub const near_codes: List<MatchCode> =
  List.filled_by(128, index => distance_code(3 * (index + 1)).for_match())

// Item n repeats the last pixel n times.
pub const repeat_codes: List<MatchCode> = length_codes.map(length => if length.size == 0 {
  length
} else {
  length.wide().then(distance_code(3)).for_match()
})

// Starts a stream's only block, and tells the reader the size of each code.
pub const block_header: List<Code> = make_block_header()

fn make_block_header() -> List<Code> {
  var header: List<Code> = [
    plain(0b101, 3),  // This is the last block, and it has codes of its own.
    plain(symbol_count - 257, 5),
    plain(distance_symbol_count - 1, 5),
    plain(19 - 4, 4),
  ]

  // The sizes have a code too. Its three symbols for runs aren't used, and the rest take four bits.
  for symbol in 0..19 {
    header.push(plain(if symbol < 3 { 0 } else { 4 }, 3))
  }

  for code in symbol_codes + distance_symbol_codes { header.push(highest_first(code.size, 4)) }
  header
}

test "each code is complete, as readers insist" {
  codes = if each(true, false) { symbol_codes } else { distance_symbol_codes }
  expect codes.all(code => 1 <= code.size <= 15)
  expect codes.sum(code => 1 << (15 - code.size)) == 1 << 15
}

// A stream counts on this, to write a long run as plain zeros.
expect repeat_codes.last() == MatchCode { bits: 0, size: 2 }
