// Paints washes at a series of strengths, which is nearly all of a palette's arithmetic.
//
// Every swatch gets its own reflectance in every band. A vector holds eight bands of each of two
// washes, and what doesn't depend on the strength is worked out once for the whole series.
import arrays
import ./color { Light, Swatches, room_for }
import ./paint { Dilution, Reflectance, Wash, depth_squared, layer_over, thin_layer_over }
import ./spectrum { Spectrum, band_count, greater }

// Dilutions from the strongest to the weakest.
pub type Series = List<Dilution> where every i in 1..it.size { it[i].share <= it[i - 1].share }

pub fn series(shares: [F64]) -> Series { shares.map(share => Dilution.of(F32(share))) }

// A spectrum for each of two washes.
type Pair = [Row; row_count]
type Row = [F32; 16]
const row_count = band_count / 8

inline fn pair(first: Spectrum, second: Spectrum) -> Pair {
  var rows = [[F32(0); 16]; row_count]
  for row in 0..row_count {
    for lane in 0..16 {
      rows[row][lane] = if lane < 8 { first[8 * row + lane] } else { second[8 * row + lane - 8] }
    }
  }

  rows
}

fn twice(bands: Spectrum) -> Pair { pair(bands, bands) }

const weights: [Pair; 3] = arrays.map(color.weights, twice)

// Returns a row of swatches for each dilution, with one in it for each wash.
pub simd fn paint(washes: [Wash], dilutions: Series, ground: Reflectance) -> Swatches {
  var lights = room_for(washes.size * dilutions.size + 1)
  grounds = pair(ground.bands, ground.bands)

  // An odd wash is paired with itself. Its copy lands at the start of the next row, and is then
  // painted over, since the pairs are taken from right to left.
  for number in reverse 0..washes.size.ceil_div(2) {
    (first, second) = (washes[2 * number], washes[min(2 * number + 1, washes.size - 1)])
    (k, s) = (pair(first.absorption, second.absorption), pair(first.scattering, second.scattering))
    deepest = deepest_squared(k, s)

    var step = 0
    while step < dilutions.size and not dilutions[step].leaves_thin(deepest) {
      share = dilutions[step].share
      var bands = [[F32(0); 16]; row_count]
      for row in 0..row_count {
        for lane in 0..16 {
          bands[row][lane] =
            layer_over(k[row][lane] * share, s[row][lane] * share, grounds[row][lane])
        }
      }

      store_lights(bands, edit lights[step * washes.size + 2 * number..][..2])
      step += 1
    }

    for thin_step in step..dilutions.size {
      dilution = dilutions[thin_step]
      var bands = [[F32(0); 16]; row_count]
      for row in 0..row_count {
        for lane in 0..16 {
          bands[row][lane] =
            thin_layer_over(k[row][lane], s[row][lane], dilution, grounds[row][lane])
        }
      }

      store_lights(bands, edit lights[thin_step * washes.size + 2 * number..][..2])
    }
  }

  Swatches.of(lights, washes.size * dilutions.size)
}

inline fn deepest_squared(k: Pair, s: Pair) -> F32 {
  var deepest = [F32(0); 16]
  for row in 0..row_count {
    for lane in 0..16 {
      deepest[lane] = greater(deepest[lane], depth_squared(k[row][lane], s[row][lane]))
    }
  }

  for distance in [8, 4, 2, 1] {
    before = deepest
    for lane in 0..16 {
      deepest[lane] = greater(before[lane], before[lane ^ distance])
    }
  }

  deepest[0]
}

inline fn store_lights(bands: Pair, edit lights: [Light]) {
  require lights.size == 2

  var sums = [[F32(0); 16]; 3]
  for channel in 0..3 {
    for lane in 0..16 {
      sums[channel][lane] = bands[0][lane] * weights[channel][0][lane]
    }

    for row in 1..row_count {
      for lane in 0..16 {
        sums[channel][lane] =
          bands[row][lane].mul_add(weights[channel][row][lane], sums[channel][lane])
      }
    }
  }

  // This leaves four numbers for each channel: two for the first wash, and two for the second.
  parts = add_neighbors(add_neighbors(sums[0], sums[1]), add_neighbors(sums[2], sums[2]))
  var both = [F32(0); 8]
  for lane in 0..8 {
    at = 4 * (lane % 4) + 2 * (lane / 4)
    both[lane] = parts[at] + parts[at + 1]
  }

  for lane in 0..8 { lights[lane / 4][lane % 4] = both[lane] }
}

// Returns the sum of each two lanes of `a`, and then those of `b`.
inline fn add_neighbors(a: Row, b: Row) -> Row {
  var sums = [F32(0); 16]
  for lane in 0..16 {
    even = if lane < 8 { a[2 * lane] } else { b[2 * lane - 16] }
    odd = if lane < 8 { a[2 * lane + 1] } else { b[2 * lane - 15] }
    sums[lane] = even + odd
  }

  sums
}
