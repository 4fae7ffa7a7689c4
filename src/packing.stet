// Keeps a panel in about 60% of its size, without changing any color.
//
// Colors change smoothly down a panel, so each level is nearly in line with the two above it. A
// stretch of a row is kept as how far it's out, in half a byte for each level, if they all fit.
import ./color { Swatches, block_size }

pub type Packed { count: Size, row_size: Size, pub readonly bytes: List<u8> }

// Each stretch starts with one of these.
const as_levels: u8 = 0
const as_halves: u8 = 1

type Levels = [u8; block_size]

// Returns the least that each level in a row can be, to fit in half a byte.
inline fn floor_for(higher: Levels, above: Levels) -> Levels {
  var floor = [u8(0); block_size]
  for lane in 0..block_size {
    floor[lane] = above[lane] +% above[lane] -% higher[lane] -% 8
  }

  floor
}

// A panel is taken in columns of stretches, from right to left. `unpack` writes whole blocks, and
// in that order whatever it writes past the end of a stretch is replaced later.
pub simd fn pack(swatches: Swatches, row_size: Size) -> Packed {
  require row_size >= 1, swatches.count % row_size == 0

  column_count = row_size.ceil_div(block_size)
  room = 3 * (swatches.count + swatches.count / row_size * column_count) + block_size
  var bytes = List.filled(room, u8(0)), size: Size = 0
  for channel in 0..3 {
    levels = swatches.levels[channel * swatches.channel_size..]
    for column in reverse 0..column_count {
      stretch = min(row_size - column * block_size, block_size)
      var higher = [u8(0); block_size], above = higher, here = higher
      for at in column * block_size..swatches.count by row_size {
        here.copy_from(levels[at..][..block_size])
        edit out = bytes[size..][..1 + block_size]
        if halves_of(here, floor_for(higher, above), stretch) is some(halves) {
          out[0] = as_halves
          out[1..1 + block_size / 2].copy_from(halves)
          size += 1 + stretch.ceil_div(2)
        } else {
          out[0] = as_levels
          out[1..].copy_from(here)
          size += 1 + stretch
        }

        (higher, above) = (above, here)
      }
    }
  }

  // The flags come last, since a stretch is read as a whole block.
  var kept = List<u8>()
  kept.reserve_exact(size + max(swatches.beyond.size, block_size))
  kept.extend(bytes[..size])
  kept.grow_by(max(block_size - swatches.beyond.size, 0), 0)
  kept.extend(swatches.beyond)
  Packed { count: swatches.count, row_size, bytes: kept }
}

inline fn halves_of(here: Levels, floor: Levels, stretch: Int) -> [u8; block_size / 2]? {
  var excess = [u8(0); block_size], misfits: u64 = 0, halves = [u8(0); block_size / 2]
  for lane in 0..block_size { excess[lane] = here[lane] -% floor[lane] }
  for lane in 0..block_size {
    misfits |= if excess[lane] > 15 { u64(1) << lane } else { 0 }
  }

  if misfits.trailing_zeros() < stretch { return none }
  for lane in 0..block_size / 2 {
    halves[lane] = (excess[2 * lane] & 15) | ((excess[2 * lane + 1] & 15) << 4)
  }

  halves
}

pub simd fn Packed.unpack(self) -> Swatches {
  for at in 0..@bytes.size by 64 { @bytes.prefetch(at) }
  var swatches = Swatches.black(@count), done: Size = 0
  for channel in 0..3 {
    edit levels = swatches.levels[channel * swatches.channel_size..]
    for column in reverse 0..@row_size.ceil_div(block_size) {
      stretch = min(@row_size - column * block_size, block_size)
      var higher = [u8(0); block_size], above = higher, here = higher
      for at in column * block_size..@count by @row_size {
        input = @bytes[done + 1..][..block_size]
        if @bytes[done] == as_halves {
          here = floor_for(higher, above)
          for lane in 0..block_size {
            here[lane] +%= if lane % 2 == 0 { input[lane / 2] & 15 } else { input[lane / 2] >> 4 }
          }

          done += 1 + stretch.ceil_div(2)
        } else {
          here.copy_from(input)
          done += 1 + stretch
        }

        levels[at..][..block_size].copy_from(here)
        (higher, above) = (above, here)
      }
    }
  }

  swatches.beyond.copy_from(@bytes.last_items(swatches.beyond.size))
  swatches
}
