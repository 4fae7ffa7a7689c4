// Paints washes at a series of strengths, which is nearly all of a palette's arithmetic.
//
// Every swatch gets its own reflectance in every band. A vector holds eight bands of each of two
// washes, and what doesn't depend on the strength is worked out once for the whole series.
part proofs/dilutions

import ./color { Light, Swatches, color_of, light_of, room_for }
import ./paint { Reflectance, Wash, depth_squared, max_depth }
import ./spectrum { Spectrum, band_count, greater }
import ./thin { Dilution }

// Dilutions from the strongest to the weakest.
pub type Series = List<Dilution> where every i in 1..it.size { it[i].share <= it[i - 1].share }

pub fn series(shares: [F64]) -> Series { shares.map(share => Dilution.of(F32(share))) }

// A spectrum for each of two washes.
type Pair = [Row; row_count]
type Row = [F32; 16]
const row_count = band_count / 8

spec fn is_pair_of(rows: Pair, first: Spectrum, second: Spectrum) -> Bool {
  every row in 0..row_count {
    every lane in 0..16 {
      identical(
        rows[row][lane],
        if lane < 8 { first[8 * row + lane] } else { second[8 * row + lane - 8] },
      )
    }
  }
}

inline fn pair(first: Spectrum, second: Spectrum) -> Pair {
  claim is_pair_of(result, first, second)

  var rows = [[F32(0); 16]; row_count]
  for row in 0..row_count {
    for lane in 0..16 {
      rows[row][lane] = if lane < 8 { first[8 * row + lane] } else { second[8 * row + lane - 8] }
    }
  }

  rows
}

fn twice(bands: Spectrum) -> Pair { pair(bands, bands) }

const weights: [Pair; 3] = [
  twice(color.weights[0]),
  twice(color.weights[1]),
  twice(color.weights[2]),
]

// Two reflectances. Only these are weighed, so every swatch's color comes from one.
type Reflectances { rows: Pair }
  // They're always between none of the light and all of it.
  claim every row in 0..row_count {
    every lane in 0..16 { 0.0 <= @rows[row][lane] <= 1.0 }
  }

inline fn Reflectances.of(first: Reflectance, second: Reflectance) -> Reflectances {
  Reflectances { rows: pair(first.bands, second.bands) }
}

// Two washes on one ground. `deepest` is the largest q² in any band of either.
type Job {
  first: read Wash,
  second: read Wash,
  ground: read Reflectance,
  k: Pair,
  s: Pair,
  grounds: Pair,
  deepest: F32,
}
  claim is_pair_of(@k, @first.absorption, @second.absorption)
  claim is_pair_of(@s, @first.scattering, @second.scattering)
  claim is_pair_of(@grounds, @ground.bands, @ground.bands)
  claim is_no_deeper(@k, @s, @deepest)

spec fn is_no_deeper(k: Pair, s: Pair, deepest: F32) -> Bool {
  every row in 0..row_count {
    every lane in 0..16 { depth_squared(k[row][lane], s[row][lane]) <= deepest }
  }
}

// A thick wash takes paint.stet's formula, which suits any wash. The other two are in thin.stet.
type Formula = thick | thin | faint

inline fn Formula.suits(self, dilution: Dilution, q_squared: F32) -> Bool {
  match self {
    :thick => true
    :thin => dilution.leaves_thin(q_squared)
    :faint => dilution.leaves_faint(q_squared)
  }
}

// Side 0 is the first wash, and side 1 the second.
spec fn Job.is_clear(self, side: Int) -> Bool {
  if side == 0 { @first.is_clear() } else { @second.is_clear() }
}

spec fn Reflectances.has(self, side: Int, ground: Reflectance) -> Bool {
  require 0 <= side < 2

  every row in 0..row_count {
    every lane in 0..8 { @rows[row][8 * side + lane] == ground.bands[8 * row + lane] }
  }
}

spec fn Job.keeps(self, band: F32, row: Int, lane: Int) -> Bool {
  require 0 <= row < row_count, 0 <= lane < 16

  0.0 <= band <= 1.0
    and (@k[row][lane] != 0.0 or @s[row][lane] != 0.0 or band == @grounds[row][lane])
}

inline fn Job.dried(self, dilution: Dilution, formula: Formula) -> Reflectances {
  proved require formula.suits(dilution, @deepest)
  claim every side in 0..2 {
    if @is_clear(side) { result.has(side, @ground) }
  }

  if formula is :thick {
    share = dilution.share
    return Reflectances.of(
      @first.thinned(share).over(@ground),
      @second.thinned(share).over(@ground),
    )
  }

  var rows = [[F32(0); 16]; row_count]
  for row in 0..row_count {
    invariant every done in 0..row {
      every lane in 0..16 { @keeps(rows[done][lane], done, lane) }
    }

    for lane in 0..16 {
      invariant every done in 0..row {
        every other in 0..16 { @keeps(rows[done][other], done, other) }
      }

      invariant every done in 0..lane { @keeps(rows[row][done], row, done) }

      (k, s, ground) = (@k[row][lane], @s[row][lane], @grounds[row][lane])
      prove 0.0 <= k <= max_depth and 0.0 <= s <= max_depth and 0.0 <= ground <= 1.0
      prove 0.0 <= depth_squared(k, s) <= @deepest
      prove formula.suits(dilution, depth_squared(k, s))
      rows[row][lane] = if formula is :thin {
        dilution.thin_layer_over(k, s, ground)
      } else {
        dilution.faint_layer_over(k, s, ground)
      }
    }
  }

  Reflectances { rows }
}

// Returns a row of swatches for each dilution, with one in it for each wash.
pub fn paint(washes: [Wash], dilutions: Series, ground: Reflectance) -> Swatches {
  // A wash with no pigment has exactly the color of the ground, at every strength.
  claim every step in 0..dilutions.size {
    every index in 0..washes.size {
      if washes[index].is_clear() {
        result.shows(step * washes.size + index, color_of(light_of(ground)))
      }
    }
  }

  Swatches.of(lights_of(washes, dilutions, ground), washes.size * dilutions.size)
}

// Returns the same, before it's fitted to a screen.
pub fn lights_of(washes: [Wash], dilutions: Series, ground: Reflectance) -> List<Light> {
  claim every step in 0..dilutions.size {
    every index in 0..washes.size {
      if washes[index].is_clear() { is_bare(result, step * washes.size + index, ground) }
    }
  }

  var lights = room_for(washes.size * dilutions.size + 1)
  fill(edit lights, washes.size, washes.size, dilutions, ground, index => washes[index])
  lights
}

// Sets the first `count` lights in a row for each dilution. If `count` is odd, the light after the
// last wash's may be spoiled, unless it's also one of those.
pub simd fn fill(
  edit lights: [Light],
  row_size: Size,
  count: Size,
  dilutions: Series,
  ground: Reflectance,
  wash_at: fn(Int) -> Wash,
) {
  proved require count <= row_size
  claim every step in 0..dilutions.size {
    every index in 0..count {
      if wash_at(index) returns wash and wash.is_clear() {
        is_bare(lights, step * row_size + index, ground)
      }
    }
  }

  grounds = pair(ground.bands, ground.bands)

  // An odd wash is paired with itself. Going from right to left paints over the copy.
  for number in reverse 0..count.ceil_div(2) {
    invariant every step in 0..dilutions.size {
      every index in 2 * number..count {
        if wash_at(index) returns wash and wash.is_clear() {
          is_bare(lights, step * row_size + index, ground)
        }
      }
    }

    (first, second) = (wash_at(2 * number), wash_at(min(2 * number + 1, count - 1)))
    (k, s) = (pair(first.absorption, second.absorption), pair(first.scattering, second.scattering))
    job = Job { first, second, ground, k, s, grounds, deepest: deepest_squared(k, s) }
    fill_column(edit lights, Column { left: 2 * number, row_size }, job, dilutions)
  }
}

// The two lights from `left` on, in each row.
data Column { left: Size, row_size: Size }

spec fn Column.is_done(self, lights: [Light], job: Job, rows: Int) -> Bool {
  every step in 0..rows {
    every side in 0..2 {
      if @left + side < @row_size and job.is_clear(side) {
        is_bare(lights, step * @row_size + (@left + side), job.ground)
      }
    }
  }
}

// Nothing to the right of the column has changed.
spec fn Column.spares(self, before: [Light], after: [Light], rows: Int) -> Bool {
  before.size == after.size and every step in 0..rows {
    every index in @left + 2..@row_size {
      if step * @row_size + index < before.size {
        identical(after[step * @row_size + index], before[step * @row_size + index])
      }
    }
  }
}

// Sets the column's lights, each by the shortest formula that suits both washes.
inline fn fill_column(edit lights: [Light], column: Column, job: Job, dilutions: Series) {
  claim column.is_done(lights, job, dilutions.size)
  claim column.spares(old lights, lights, dilutions.size)

  thin_from = first_suited(dilutions, 0, :thin, job.deepest)
  faint_from = first_suited(dilutions, thin_from, :faint, job.deepest)
  fill_rows(edit lights, column, job, dilutions, 0, thin_from, :thick)
  fill_rows(edit lights, column, job, dilutions, thin_from, faint_from, :thin)
  fill_rows(edit lights, column, job, dilutions, faint_from, dilutions.size, :faint)
}

inline fn first_suited(dilutions: Series, start: Size, formula: Formula, q_squared: F32) -> Size {
  proved require start <= dilutions.size and q_squared >= 0.0
  claim start <= result <= dilutions.size
  claim every step in result..dilutions.size { formula.suits(dilutions[step], q_squared) }

  var step = start
  while step < dilutions.size and not formula.suits(dilutions[step], q_squared) { step += 1 }
  step
}

// Sets a pair's lights for some steps of the series. Each step's sums are finished during the next
// one's divisions, which the processor would otherwise wait for.
inline fn fill_rows(
  edit lights: [Light],
  column: Column,
  job: Job,
  dilutions: Series,
  start: Size,
  end: Size,
  formula: Formula,
) {
  proved require start <= end <= dilutions.size and column.is_done(lights, job, start)
  proved require every step in start..end { formula.suits(dilutions[step], job.deepest) }
  claim column.is_done(lights, job, end)
  claim column.spares(old lights, lights, dilutions.size)

  if start >= end { return }
  var sums = job.sums(job.dried(dilutions[start], formula))
  for step in start + 1..end {
    invariant column.is_done(lights, job, step - 1) and job.keeps_clear(sums)
    invariant column.spares(old lights, lights, dilutions.size)

    dried = job.dried(dilutions[step], formula)
    store(edit lights, column, step - 1, sums)
    sums = job.sums(dried)
  }

  store(edit lights, column, end - 1, sums)
}

spec fn Job.keeps_clear(self, sums: [Row; 3]) -> Bool {
  every side in 0..2 {
    if @is_clear(side) { looks_bare(add_up(sums)[side], @ground) }
  }
}

inline fn Job.sums(self, dried: Reflectances) -> [Row; 3] {
  proved require every side in 0..2 {
    if @is_clear(side) { dried.has(side, @ground) }
  }

  claim @keeps_clear(result)

  prove every side in 0..2 {
    if @is_clear(side) { looks_bare(add_up(weigh(dried))[side], @ground) }
  } by {
    stays_bare(dried, side, @ground)
  }

  weigh(dried)
}

inline fn store(edit lights: [Light], column: Column, step: Size, sums: [Row; 3]) {
  lights[step * column.row_size + column.left..][..2].copy_from(add_up(sums))
}

inline fn deepest_squared(k: Pair, s: Pair) -> F32 {
  proved require every row in 0..row_count {
    every lane in 0..16 {
      0.0 <= k[row][lane] <= max_depth and 0.0 <= s[row][lane] <= max_depth
    }
  }

  claim is_no_deeper(k, s, result)

  var deepest = [F32(0); 16]
  for row in 0..row_count {
    invariant every lane in 0..16 { deepest[lane] >= 0.0 }
    invariant every done in 0..row {
      every lane in 0..16 { depth_squared(k[done][lane], s[done][lane]) <= deepest[lane] }
    }

    deepest = deeper(deepest, k[row], s[row])
  }

  greatest(deepest)
}

inline fn deeper(so_far: Row, k: Row, s: Row) -> Row {
  proved require every lane in 0..16 {
    so_far[lane] >= 0.0 and 0.0 <= k[lane] <= max_depth and 0.0 <= s[lane] <= max_depth
  }

  claim every lane in 0..16 {
    result[lane] >= so_far[lane] and result[lane] >= depth_squared(k[lane], s[lane])
  }

  var deepest = so_far
  for lane in 0..16 {
    deepest[lane] = greater(so_far[lane], depth_squared(k[lane], s[lane]))
  }

  deepest
}

inline fn greatest(row: Row) -> F32 {
  proved require every lane in 0..16 { row[lane] >= 0.0 }
  claim every lane in 0..16 { row[lane] <= result }

  greater_of_two(greater_of_two(greater_of_two(greater_of_two(row, 8), 4), 2), 1)[0]
}

inline fn greater_of_two(row: Row, distance: Int) -> Row {
  proved require 0 <= distance < 16 and every lane in 0..16 { row[lane] >= 0.0 }
  claim every lane in 0..16 {
    result[lane] >= row[lane] and result[lane] >= row[lane ^ distance]
  }

  var both = row
  for lane in 0..16 { both[lane] = greater(row[lane], row[lane ^ distance]) }
  both
}

// Returns eight partial sums for each wash, in each channel.
inline fn weigh(reflectances: Reflectances) -> [Row; 3] {
  claim every channel in 0..3 {
    every lane in 0..16 {
      identical(result[channel][lane], lane_sum(reflectances.rows, channel, lane))
    }
  }

  bands = reflectances.rows
  var sums = [[F32(0); 16]; 3]
  for channel in 0..3 {
    for lane in 0..16 {
      sums[channel][lane] = bands[0][lane] * weights[channel][0][lane]
    }

    for row in 1..row_count {
      for lane in 0..16 {
        sums[channel][lane] =
          bands[row][lane].mul_add(weights[channel][row][lane], sums[channel][lane])
      }
    }
  }

  sums
}

inline fn add_up(sums: [Row; 3]) -> [Light; 2] {
  claim every side in 0..2 {
    every channel in 0..3 {
      identical(result[side][channel], color.total(one_side(sums[channel], side)))
    }
  }

  // This leaves four numbers for each channel: two for the first wash, and two for the second.
  parts = add_neighbors(add_neighbors(sums[0], sums[1]), add_neighbors(sums[2], sums[2]))
  var both = [F32(0); 8]
  for lane in 0..8 {
    at = 4 * (lane % 4) + 2 * (lane / 4)
    both[lane] = parts[at] + parts[at + 1]
  }

  var lights = [[F32(0); 4]; 2]
  for lane in 0..8 { lights[lane / 4][lane % 4] = both[lane] }
  lights
}

// Returns the sum of each two lanes of `a`, and then those of `b`.
inline fn add_neighbors(a: Row, b: Row) -> Row {
  claim every lane in 0..8 { identical(result[lane], a[2 * lane] + a[2 * lane + 1]) }
  claim every lane in 0..8 { identical(result[8 + lane], b[2 * lane] + b[2 * lane + 1]) }

  var sums = [F32(0); 16]
  for lane in 0..16 {
    even = if lane < 8 { a[2 * lane] } else { b[2 * lane - 16] }
    odd = if lane < 8 { a[2 * lane + 1] } else { b[2 * lane - 15] }
    sums[lane] = even + odd
  }

  sums
}

// The light has the very color that the bare ground has on a screen.
pub spec fn looks_bare(light: Light, ground: Reflectance) -> Bool {
  opaque

  color_of(light) == color_of(light_of(ground))
}

pub spec fn is_bare(lights: [Light], at: Int, ground: Reflectance) -> Bool {
  0 <= at < lights.size and looks_bare(lights[at], ground)
}
