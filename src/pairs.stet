// Dries two washes at once. A vector holds eight bands of each, and what doesn't depend on the
// strength is worked out once for the whole series.
import ./paint { Reflectance, Wash, depth_squared, max_depth }
import ./spectrum { Spectrum, band_count, greater }
import ./thin { Dilution }

// A spectrum for each of two washes.
pub type Pair = [Row; row_count]
pub type Row = [F32; 16]
pub const row_count = band_count / 8

spec fn is_pair_of(rows: Pair, first: Spectrum, second: Spectrum) -> Bool {
  every row in 0..row_count {
    every lane in 0..16 {
      identical(
        rows[row][lane],
        if lane < 8 { first[8 * row + lane] } else { second[8 * row + lane - 8] },
      )
    }
  }
}

pub inline fn pair(first: Spectrum, second: Spectrum) -> Pair {
  claim is_pair_of(result, first, second)

  var rows = [[F32(0); 16]; row_count]
  for row in 0..row_count {
    for lane in 0..16 {
      rows[row][lane] = if lane < 8 { first[8 * row + lane] } else { second[8 * row + lane - 8] }
    }
  }

  rows
}

// Two reflectances. Only these are weighed, so every swatch's color comes from one.
pub type Reflectances { pub readonly rows: Pair }
  // They're always between none of the light and all of it.
  claim every row in 0..row_count {
    every lane in 0..16 { 0.0 <= @rows[row][lane] <= 1.0 }
  }

inline fn Reflectances.of(first: Reflectance, second: Reflectance) -> Reflectances {
  Reflectances { rows: pair(first.bands, second.bands) }
}

// Two washes on one ground. `deepest` is the largest q² in any band of either.
pub type Job {
  first: read Wash,
  second: read Wash,
  pub readonly ground: read Reflectance,
  k: Pair,
  s: Pair,
  grounds: Pair,
  pub readonly deepest: F32,
}
  claim is_pair_of(@k, @first.absorption, @second.absorption)
  claim is_pair_of(@s, @first.scattering, @second.scattering)
  claim is_pair_of(@grounds, @ground.bands, @ground.bands)
  claim is_no_deeper(@k, @s, @deepest)

pub inline fn Job.new(first: Wash, second: Wash, ground: Reflectance) -> Job {
  (k, s) = (pair(first.absorption, second.absorption), pair(first.scattering, second.scattering))
  grounds = pair(ground.bands, ground.bands)
  Job { first, second, ground, k, s, grounds, deepest: deepest_squared(k, s) }
}

spec fn is_no_deeper(k: Pair, s: Pair, deepest: F32) -> Bool {
  every row in 0..row_count {
    every lane in 0..16 { depth_squared(k[row][lane], s[row][lane]) <= deepest }
  }
}

// A thick wash takes paint.stet's formula, which suits any wash. The other two are in thin.stet.
pub type Formula = thick | thin | faint

pub inline fn Formula.suits(self, dilution: Dilution, q_squared: F32) -> Bool {
  match self {
    :thick => true
    :thin => dilution.leaves_thin(q_squared)
    :faint => dilution.leaves_faint(q_squared)
  }
}

// Side 0 is the first wash, and side 1 the second.
pub spec fn Job.is_clear(self, side: Int) -> Bool {
  if side == 0 { @first.is_clear() } else { @second.is_clear() }
}

pub spec fn Reflectances.has(self, side: Int, ground: Reflectance) -> Bool {
  require 0 <= side < 2

  every row in 0..row_count {
    every lane in 0..8 { @rows[row][8 * side + lane] == ground.bands[8 * row + lane] }
  }
}

// The band is in range, and is the ground's if the wash has nothing in that band.
spec fn Job.keeps(self, band: F32, row: Int, lane: Int) -> Bool {
  require 0 <= row < row_count, 0 <= lane < 16

  0.0 <= band <= 1.0
    and (@k[row][lane] != 0.0 or @s[row][lane] != 0.0 or band == @grounds[row][lane])
}

pub inline fn Job.dried(self, dilution: Dilution, formula: Formula) -> Reflectances {
  proved require formula.suits(dilution, @deepest)
  claim every side in 0..2 {
    if @is_clear(side) { result.has(side, @ground) }
  }

  if formula is :thick {
    share = dilution.share
    return Reflectances.of(
      @first.thinned(share).over(@ground),
      @second.thinned(share).over(@ground),
    )
  }

  var rows = [[F32(0); 16]; row_count]
  for row in 0..row_count {
    invariant every done in 0..row {
      every lane in 0..16 { @keeps(rows[done][lane], done, lane) }
    }

    for lane in 0..16 {
      invariant every done in 0..row {
        every other in 0..16 { @keeps(rows[done][other], done, other) }
      }

      invariant every done in 0..lane { @keeps(rows[row][done], row, done) }

      (k, s, ground) = (@k[row][lane], @s[row][lane], @grounds[row][lane])
      prove 0.0 <= k <= max_depth and 0.0 <= s <= max_depth and 0.0 <= ground <= 1.0
      prove 0.0 <= depth_squared(k, s) <= @deepest
      prove formula.suits(dilution, depth_squared(k, s))
      rows[row][lane] = if formula is :thin {
        dilution.thin_layer_over(k, s, ground)
      } else {
        dilution.faint_layer_over(k, s, ground)
      }
    }
  }

  Reflectances { rows }
}

inline fn deepest_squared(k: Pair, s: Pair) -> F32 {
  proved require every row in 0..row_count {
    every lane in 0..16 {
      0.0 <= k[row][lane] <= max_depth and 0.0 <= s[row][lane] <= max_depth
    }
  }

  claim is_no_deeper(k, s, result)

  var deepest = [F32(0); 16]
  for row in 0..row_count {
    invariant every done in 0..row {
      every lane in 0..16 { depth_squared(k[done][lane], s[done][lane]) <= deepest[lane] }
    }

    deepest = deeper(deepest, k[row], s[row])
  }

  greatest(deepest)
}

inline fn deeper(so_far: Row, k: Row, s: Row) -> Row {
  proved require every lane in 0..16 {
    so_far[lane] >= 0.0 and 0.0 <= k[lane] <= max_depth and 0.0 <= s[lane] <= max_depth
  }

  claim every lane in 0..16 {
    result[lane] >= so_far[lane] and result[lane] >= depth_squared(k[lane], s[lane])
  }

  var deepest = so_far
  for lane in 0..16 {
    deepest[lane] = greater(so_far[lane], depth_squared(k[lane], s[lane]))
  }

  deepest
}

inline fn greatest(row: Row) -> F32 {
  proved require every lane in 0..16 { row[lane] >= 0.0 }
  claim every lane in 0..16 { row[lane] <= result }

  greater_of_two(greater_of_two(greater_of_two(greater_of_two(row, 8), 4), 2), 1)[0]
}

inline fn greater_of_two(row: Row, distance: Int) -> Row {
  proved require 0 <= distance < 16 and every lane in 0..16 { row[lane] >= 0.0 }
  claim every lane in 0..16 {
    result[lane] >= row[lane] and result[lane] >= row[lane ^ distance]
  }

  var both = row
  for lane in 0..16 { both[lane] = greater(row[lane], row[lane ^ distance]) }
  both
}
