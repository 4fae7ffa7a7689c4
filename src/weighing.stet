// Turns two reflectances at once into their lights.
part proofs/weighing

import ./color { Light, color_of, light_of }
import ./paint { Reflectance }
import ./pairs { Pair, Reflectances, Row, pair, row_count }
import ./spectrum { Spectrum }

fn twice(bands: Spectrum) -> Pair { pair(bands, bands) }

const weights: [Pair; 3] = [
  twice(color.weights[0]),
  twice(color.weights[1]),
  twice(color.weights[2]),
]

// Returns eight partial sums for each wash, in each channel.
pub inline fn weigh(reflectances: Reflectances) -> [Row; 3] {
  claim every channel in 0..3 {
    every lane in 0..16 {
      identical(result[channel][lane], lane_sum(reflectances.rows, channel, lane))
    }
  }

  bands = reflectances.rows
  var sums = [[F32(0); 16]; 3]
  for channel in 0..3 {
    for lane in 0..16 {
      sums[channel][lane] = bands[0][lane] * weights[channel][0][lane]
    }

    for row in 1..row_count {
      for lane in 0..16 {
        sums[channel][lane] =
          bands[row][lane].mul_add(weights[channel][row][lane], sums[channel][lane])
      }
    }
  }

  sums
}

// Finishes the sums, which gives each wash's light.
pub inline fn add_up(sums: [Row; 3]) -> [Light; 2] {
  claim every side in 0..2 {
    every channel in 0..3 {
      identical(result[side][channel], color.total(one_side(sums[channel], side)))
    }
  }

  // This leaves four numbers for each channel: two for the first wash, and two for the second.
  parts = add_neighbors(add_neighbors(sums[0], sums[1]), add_neighbors(sums[2], sums[2]))
  var both = [F32(0); 8]
  for lane in 0..8 {
    at = 4 * (lane % 4) + 2 * (lane / 4)
    both[lane] = parts[at] + parts[at + 1]
  }

  var lights = [[F32(0); 4]; 2]
  for lane in 0..8 { lights[lane / 4][lane % 4] = both[lane] }
  lights
}

// Returns the sum of each two lanes of `a`, and then those of `b`.
inline fn add_neighbors(a: Row, b: Row) -> Row {
  claim every lane in 0..8 { identical(result[lane], a[2 * lane] + a[2 * lane + 1]) }
  claim every lane in 0..8 { identical(result[8 + lane], b[2 * lane] + b[2 * lane + 1]) }

  var sums = [F32(0); 16]
  for lane in 0..16 {
    even = if lane < 8 { a[2 * lane] } else { b[2 * lane - 16] }
    odd = if lane < 8 { a[2 * lane + 1] } else { b[2 * lane - 15] }
    sums[lane] = even + odd
  }

  sums
}

// The light has the very color that the bare ground has on a screen.
pub spec fn looks_bare(light: Light, ground: Reflectance) -> Bool {
  opaque

  color_of(light) == color_of(light_of(ground))
}
