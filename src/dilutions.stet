// Paints washes at a series of strengths, which is nearly all of a palette's arithmetic.
//
// Every swatch gets its own reflectance in every band. A vector holds eight bands of each of two
// washes, and what doesn't depend on the strength is worked out once for the whole series.
import ./color { Light, Swatches, room_for }
import ./paint { Reflectance, Wash, depth_squared, max_depth }
import ./spectrum { Spectrum, band_count, greater }
import ./thin { Dilution }

// Dilutions from the strongest to the weakest.
pub type Series = List<Dilution> where every i in 1..it.size { it[i].share <= it[i - 1].share }

pub fn series(shares: [F64]) -> Series { shares.map(share => Dilution.of(F32(share))) }

// A spectrum for each of two washes.
type Pair = [Row; row_count]
type Row = [F32; 16]
const row_count = band_count / 8

spec fn is_pair_of(rows: Pair, first: Spectrum, second: Spectrum) -> Bool {
  every row in 0..row_count {
    every lane in 0..16 {
      identical(
        rows[row][lane],
        if lane < 8 { first[8 * row + lane] } else { second[8 * row + lane - 8] },
      )
    }
  }
}

inline fn pair(first: Spectrum, second: Spectrum) -> Pair {
  claim is_pair_of(result, first, second)

  var rows = [[F32(0); 16]; row_count]
  for row in 0..row_count {
    for lane in 0..16 {
      rows[row][lane] = if lane < 8 { first[8 * row + lane] } else { second[8 * row + lane - 8] }
    }
  }

  rows
}

fn twice(bands: Spectrum) -> Pair { pair(bands, bands) }

const weights: [Pair; 3] = [
  twice(color.weights[0]),
  twice(color.weights[1]),
  twice(color.weights[2]),
]

// Two reflectances. Only these are weighed, so every swatch's color comes from one.
type Reflectances { rows: Pair }
  // They're always between none of the light and all of it.
  claim every row in 0..row_count {
    every lane in 0..16 { 0.0 <= @rows[row][lane] <= 1.0 }
  }

inline fn Reflectances.of(first: Reflectance, second: Reflectance) -> Reflectances {
  Reflectances { rows: pair(first.bands, second.bands) }
}

// Two washes on one ground. `deepest` is the largest q² in any band of either.
type Job {
  first: read Wash,
  second: read Wash,
  ground: read Reflectance,
  k: Pair,
  s: Pair,
  grounds: Pair,
  deepest: F32,
}
  claim is_pair_of(@k, @first.absorption, @second.absorption)
  claim is_pair_of(@s, @first.scattering, @second.scattering)
  claim is_pair_of(@grounds, @ground.bands, @ground.bands)
  claim is_no_deeper(@k, @s, @deepest)

spec fn is_no_deeper(k: Pair, s: Pair, deepest: F32) -> Bool {
  every row in 0..row_count {
    every lane in 0..16 { depth_squared(k[row][lane], s[row][lane]) <= deepest }
  }
}

// A thick wash takes paint.stet's formula, which suits any wash. The other two are in thin.stet.
type Formula = thick | thin | faint

inline fn Formula.suits(self, dilution: Dilution, q_squared: F32) -> Bool {
  match self {
    :thick => true
    :thin => dilution.leaves_thin(q_squared)
    :faint => dilution.leaves_faint(q_squared)
  }
}

inline fn Job.dried(self, dilution: Dilution, formula: Formula) -> Reflectances {
  proved require formula.suits(dilution, @deepest)

  if formula is :thick {
    share = dilution.share
    return Reflectances.of(
      @first.thinned(share).over(@ground),
      @second.thinned(share).over(@ground),
    )
  }

  var rows = [[F32(0); 16]; row_count]
  for row in 0..row_count {
    for lane in 0..16 {
      (k, s, ground) = (@k[row][lane], @s[row][lane], @grounds[row][lane])
      prove 0.0 <= k <= max_depth and 0.0 <= s <= max_depth and 0.0 <= ground <= 1.0
      prove 0.0 <= depth_squared(k, s) <= @deepest
      prove formula.suits(dilution, depth_squared(k, s))
      rows[row][lane] = if formula is :thin {
        dilution.thin_layer_over(k, s, ground)
      } else {
        dilution.faint_layer_over(k, s, ground)
      }
    }
  }

  Reflectances { rows }
}

// Returns a row of swatches for each dilution, with one in it for each wash.
pub fn paint(washes: [Wash], dilutions: Series, ground: Reflectance) -> Swatches {
  Swatches.of(lights_of(washes, dilutions, ground), washes.size * dilutions.size)
}

// Returns the same, before it's fitted to a screen.
pub fn lights_of(washes: [Wash], dilutions: Series, ground: Reflectance) -> List<Light> {
  var lights = room_for(washes.size * dilutions.size + 1)
  fill(edit lights, washes.size, washes.size, dilutions, ground, index => washes[index])
  lights
}

// Sets the first `count` lights in a row for each dilution. If `count` is odd, the light after the
// last wash's may be spoiled, unless it's also one of those.
pub simd fn fill(
  edit lights: [Light],
  row_size: Size,
  count: Size,
  dilutions: Series,
  ground: Reflectance,
  wash_at: fn(Int) -> Wash,
) {
  grounds = pair(ground.bands, ground.bands)

  // An odd wash is paired with itself. Going from right to left paints over the copy.
  for number in reverse 0..count.ceil_div(2) {
    (first, second) = (wash_at(2 * number), wash_at(min(2 * number + 1, count - 1)))
    (k, s) = (pair(first.absorption, second.absorption), pair(first.scattering, second.scattering))
    job = Job { first, second, ground, k, s, grounds, deepest: deepest_squared(k, s) }
    fill_column(edit lights[2 * number..], row_size, job, dilutions)
  }
}

// Sets the first two lights of each row, each by the shortest formula that suits both washes.
inline fn fill_column(edit lights: [Light], row_size: Size, job: Job, dilutions: Series) {
  thin_from = first_suited(dilutions, 0, :thin, job.deepest)
  faint_from = first_suited(dilutions, thin_from, :faint, job.deepest)
  fill_rows(edit lights, row_size, job, dilutions, 0, thin_from, :thick)
  fill_rows(edit lights, row_size, job, dilutions, thin_from, faint_from, :thin)
  fill_rows(edit lights, row_size, job, dilutions, faint_from, dilutions.size, :faint)
}

inline fn first_suited(dilutions: Series, start: Size, formula: Formula, q_squared: F32) -> Size {
  proved require start <= dilutions.size and q_squared >= 0.0
  claim start <= result <= dilutions.size
  claim every step in result..dilutions.size { formula.suits(dilutions[step], q_squared) }

  var step = start
  while step < dilutions.size and not formula.suits(dilutions[step], q_squared) { step += 1 }
  step
}

// Sets a pair's lights for some steps of the series. Each step's sums are finished during the next
// one's divisions, which the processor would otherwise wait for.
inline fn fill_rows(
  edit lights: [Light],
  row_size: Size,
  job: Job,
  dilutions: Series,
  start: Size,
  end: Size,
  formula: Formula,
) {
  proved require end <= dilutions.size
  proved require every step in start..end { formula.suits(dilutions[step], job.deepest) }

  if start >= end { return }
  var sums = weigh(job.dried(dilutions[start], formula))
  for step in start + 1..end {
    dried = job.dried(dilutions[step], formula)
    store(sums, edit lights[(step - 1) * row_size..][..2])
    sums = weigh(dried)
  }

  store(sums, edit lights[(end - 1) * row_size..][..2])
}

inline fn deepest_squared(k: Pair, s: Pair) -> F32 {
  proved require every row in 0..row_count {
    every lane in 0..16 {
      0.0 <= k[row][lane] <= max_depth and 0.0 <= s[row][lane] <= max_depth
    }
  }

  claim is_no_deeper(k, s, result)

  var deepest = [F32(0); 16]
  for row in 0..row_count {
    invariant every lane in 0..16 { deepest[lane] >= 0.0 }
    invariant every done in 0..row {
      every lane in 0..16 { depth_squared(k[done][lane], s[done][lane]) <= deepest[lane] }
    }

    deepest = deeper(deepest, k[row], s[row])
  }

  greatest(deepest)
}

inline fn deeper(so_far: Row, k: Row, s: Row) -> Row {
  proved require every lane in 0..16 {
    so_far[lane] >= 0.0 and 0.0 <= k[lane] <= max_depth and 0.0 <= s[lane] <= max_depth
  }

  claim every lane in 0..16 {
    result[lane] >= so_far[lane] and result[lane] >= depth_squared(k[lane], s[lane])
  }

  var deepest = so_far
  for lane in 0..16 {
    deepest[lane] = greater(so_far[lane], depth_squared(k[lane], s[lane]))
  }

  deepest
}

inline fn greatest(row: Row) -> F32 {
  proved require every lane in 0..16 { row[lane] >= 0.0 }
  claim every lane in 0..16 { row[lane] <= result }

  greater_of_two(greater_of_two(greater_of_two(greater_of_two(row, 8), 4), 2), 1)[0]
}

inline fn greater_of_two(row: Row, distance: Int) -> Row {
  proved require 0 <= distance < 16 and every lane in 0..16 { row[lane] >= 0.0 }
  claim every lane in 0..16 {
    result[lane] >= row[lane] and result[lane] >= row[lane ^ distance]
  }

  var both = row
  for lane in 0..16 { both[lane] = greater(row[lane], row[lane ^ distance]) }
  both
}

// Returns eight partial sums for each wash, in each channel.
inline fn weigh(reflectances: Reflectances) -> [Row; 3] {
  bands = reflectances.rows
  var sums = [[F32(0); 16]; 3]
  for channel in 0..3 {
    for lane in 0..16 {
      sums[channel][lane] = bands[0][lane] * weights[channel][0][lane]
    }

    for row in 1..row_count {
      for lane in 0..16 {
        sums[channel][lane] =
          bands[row][lane].mul_add(weights[channel][row][lane], sums[channel][lane])
      }
    }
  }

  sums
}

inline fn store(sums: [Row; 3], edit lights: [Light]) {
  require lights.size == 2

  // This leaves four numbers for each channel: two for the first wash, and two for the second.
  parts = add_neighbors(add_neighbors(sums[0], sums[1]), add_neighbors(sums[2], sums[2]))
  var both = [F32(0); 8]
  for lane in 0..8 {
    at = 4 * (lane % 4) + 2 * (lane / 4)
    both[lane] = parts[at] + parts[at + 1]
  }

  for lane in 0..8 { lights[lane / 4][lane % 4] = both[lane] }
}

// Returns the sum of each two lanes of `a`, and then those of `b`.
inline fn add_neighbors(a: Row, b: Row) -> Row {
  var sums = [F32(0); 16]
  for lane in 0..16 {
    even = if lane < 8 { a[2 * lane] } else { b[2 * lane - 16] }
    odd = if lane < 8 { a[2 * lane + 1] } else { b[2 * lane - 15] }
    sums[lane] = even + odd
  }

  sums
}
