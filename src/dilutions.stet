// Paints washes at a series of strengths, which is nearly all of a palette's arithmetic.
//
// Every swatch gets its own reflectance in every band. A vector holds eight bands of each of two
// washes, and what doesn't depend on the strength is worked out once for the whole series.
import ./color { Light, Swatches, room_for }
import ./paint { Reflectance, Wash, depth_squared }
import ./spectrum { Spectrum, band_count, greater }
import ./thin { Dilution }

// Dilutions from the strongest to the weakest.
pub type Series = List<Dilution> where every i in 1..it.size { it[i].share <= it[i - 1].share }

pub fn series(shares: [F64]) -> Series { shares.map(share => Dilution.of(F32(share))) }

// A spectrum for each of two washes.
type Pair = [Row; row_count]
type Row = [F32; 16]
const row_count = band_count / 8

inline fn pair(first: Spectrum, second: Spectrum) -> Pair {
  var rows = [[F32(0); 16]; row_count]
  for row in 0..row_count {
    for lane in 0..16 {
      rows[row][lane] = if lane < 8 { first[8 * row + lane] } else { second[8 * row + lane - 8] }
    }
  }

  rows
}

fn twice(bands: Spectrum) -> Pair { pair(bands, bands) }

const weights: [Pair; 3] = [
  twice(color.weights[0]),
  twice(color.weights[1]),
  twice(color.weights[2]),
]

// Returns a row of swatches for each dilution, with one in it for each wash.
pub fn paint(washes: [Wash], dilutions: Series, ground: Reflectance) -> Swatches {
  Swatches.of(lights_of(washes, dilutions, ground), washes.size * dilutions.size)
}

// Returns the same, before it's fitted to a screen.
pub fn lights_of(washes: [Wash], dilutions: Series, ground: Reflectance) -> List<Light> {
  var lights = room_for(washes.size * dilutions.size + 1)
  fill(edit lights, washes.size, washes.size, dilutions, ground, index => washes[index])
  lights
}

// Sets the first `count` lights in a row for each dilution. If `count` is odd, the light after the
// last wash's may be spoiled, unless it's also one of those.
pub simd fn fill(
  edit lights: [Light],
  row_size: Size,
  count: Size,
  dilutions: Series,
  ground: Reflectance,
  wash_at: fn(Int) -> Wash,
) {
  grounds = pair(ground.bands, ground.bands)

  // An odd wash is paired with itself. Going from right to left paints over the copy.
  for number in reverse 0..count.ceil_div(2) {
    (first, second) = (wash_at(2 * number), wash_at(min(2 * number + 1, count - 1)))
    (k, s) = (pair(first.absorption, second.absorption), pair(first.scattering, second.scattering))
    deepest = deepest_squared(k, s)
    var thin_from = 0
    while thin_from < dilutions.size and not dilutions[thin_from].leaves_thin(deepest) {
      thin_from += 1
    }

    var faint_from = thin_from
    while faint_from < dilutions.size and not dilutions[faint_from].leaves_faint(deepest) {
      faint_from += 1
    }

    edit column = lights[2 * number..]
    fill_rows(edit column, row_size, 0, thin_from, step => {
      share = dilutions[step].share
      pair(first.thinned(share).over(ground).bands, second.thinned(share).over(ground).bands)
    })

    fill_rows(edit column, row_size, thin_from, faint_from, step => pair_of((row, lane) => {
      dilutions[step].thin_layer_over(k[row][lane], s[row][lane], grounds[row][lane])
    }))

    fill_rows(edit column, row_size, faint_from, dilutions.size, step => pair_of((row, lane) => {
      dilutions[step].faint_layer_over(k[row][lane], s[row][lane], grounds[row][lane])
    }))
  }
}

// Sets a pair's lights for some steps of the series. Each step's sums are finished during the next
// one's divisions, which the processor would otherwise wait for.
inline fn fill_rows(
  edit lights: [Light],
  row_size: Size,
  start: Size,
  end: Size,
  bands_at: fn(Int) -> Pair,
) {
  if start >= end { return }
  var sums = weigh(bands_at(start))
  for step in start + 1..end {
    bands = bands_at(step)
    store(sums, edit lights[(step - 1) * row_size..][..2])
    sums = weigh(bands)
  }

  store(sums, edit lights[(end - 1) * row_size..][..2])
}

inline fn pair_of(band_at: fn(Int, Int) -> F32) -> Pair {
  var bands = [[F32(0); 16]; row_count]
  for row in 0..row_count {
    for lane in 0..16 { bands[row][lane] = band_at(row, lane) }
  }

  bands
}

inline fn deepest_squared(k: Pair, s: Pair) -> F32 {
  var deepest = [F32(0); 16]
  for row in 0..row_count {
    for lane in 0..16 {
      deepest[lane] = greater(deepest[lane], depth_squared(k[row][lane], s[row][lane]))
    }
  }

  for distance in [8, 4, 2, 1] {
    before = deepest
    for lane in 0..16 {
      deepest[lane] = greater(before[lane], before[lane ^ distance])
    }
  }

  deepest[0]
}

// Returns eight partial sums for each wash, in each channel.
inline fn weigh(bands: Pair) -> [Row; 3] {
  var sums = [[F32(0); 16]; 3]
  for channel in 0..3 {
    for lane in 0..16 {
      sums[channel][lane] = bands[0][lane] * weights[channel][0][lane]
    }

    for row in 1..row_count {
      for lane in 0..16 {
        sums[channel][lane] =
          bands[row][lane].mul_add(weights[channel][row][lane], sums[channel][lane])
      }
    }
  }

  sums
}

inline fn store(sums: [Row; 3], edit lights: [Light]) {
  require lights.size == 2

  // This leaves four numbers for each channel: two for the first wash, and two for the second.
  parts = add_neighbors(add_neighbors(sums[0], sums[1]), add_neighbors(sums[2], sums[2]))
  var both = [F32(0); 8]
  for lane in 0..8 {
    at = 4 * (lane % 4) + 2 * (lane / 4)
    both[lane] = parts[at] + parts[at + 1]
  }

  for lane in 0..8 { lights[lane / 4][lane % 4] = both[lane] }
}

// Returns the sum of each two lanes of `a`, and then those of `b`.
inline fn add_neighbors(a: Row, b: Row) -> Row {
  var sums = [F32(0); 16]
  for lane in 0..16 {
    even = if lane < 8 { a[2 * lane] } else { b[2 * lane - 16] }
    odd = if lane < 8 { a[2 * lane + 1] } else { b[2 * lane - 15] }
    sums[lane] = even + odd
  }

  sums
}
