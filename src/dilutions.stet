// Paints washes at a series of strengths, which is nearly all of a palette's arithmetic. Every
// swatch gets its own reflectance in every band.
//
// A vector has room for two washes, and there are two ways to use it:
// - Apart, each wash has the vector to itself, so no other can change its color.
// - In pairs is twice as fast. But two neighbors share a formula that suits both, so each can
//   change the other's rounding. That's only for mixtures of the same pigments.
import ./color { Light, Swatches, color_of, light_of, room_for }
import ./paint { Reflectance, Wash }
import ./pairs { Formula, Job, Reflectances, Row }
import ./thin { Dilution }
import ./weighing { add_up, looks_bare, weigh }

// Dilutions from the strongest to the weakest.
pub type Series = List<Dilution> where every i in 1..it.size { it[i].share <= it[i - 1].share }

pub fn series(shares: [F64]) -> Series { shares.map(share => Dilution.of(F32(share))) }

pub spec fn is_bare(lights: [Light], at: Int, ground: Reflectance) -> Bool {
  0 <= at < lights.size and looks_bare(lights[at], ground)
}

// Returns a row of swatches for each dilution, with one in it for each wash.
pub fn paint_apart(washes: [Wash], dilutions: Series, ground: Reflectance) -> Swatches {
  // A wash with no pigment has exactly the color of the ground, at every strength.
  claim every step in 0..dilutions.size {
    every index in 0..washes.size {
      if washes[index].is_clear() {
        result.shows(step * washes.size + index, color_of(light_of(ground)))
      }
    }
  }

  Swatches.of(lights_apart(washes, dilutions, ground), washes.size * dilutions.size)
}

// Returns the same, before it's fitted to a screen.
pub fn lights_apart(washes: [Wash], dilutions: Series, ground: Reflectance) -> List<Light> {
  // Each wash has exactly the lights that it would have with no others.
  claim every step in 0..dilutions.size {
    every index in 0..washes.size {
      identical(
        result[step * washes.size + index],
        lights_alone(washes[index], dilutions, ground)[step],
      )
    }
  }

  claim every step in 0..dilutions.size {
    every index in 0..washes.size {
      if washes[index].is_clear() { is_bare(result, step * washes.size + index, ground) }
    }
  }

  var lights = room_for(washes.size * dilutions.size)
  for index, wash in washes {
    alone = lights_alone(wash, dilutions, ground)
    for step in 0..dilutions.size { lights[step * washes.size + index] = alone[step] }
  }

  lights
}

// Returns a light for each dilution.
simd fn lights_alone(wash: Wash, dilutions: Series, ground: Reflectance) -> List<Light> {
  claim every step in 0..dilutions.size {
    if wash.is_clear() { is_bare(result, step, ground) }
  }

  var lights = room_for(dilutions.size)
  fill_column(
    edit lights,
    Column { left: 0, width: 1, row_size: 1 },
    Job(wash, wash, ground),
    dilutions,
  )
  lights
}

// Sets the first `count` lights in a row for each dilution. A wash's neighbor can change its
// rounding.
pub simd fn fill_in_pairs(
  edit lights: [Light],
  row_size: Size,
  count: Size,
  dilutions: Series,
  ground: Reflectance,
  wash_at: fn(Int) -> Wash,
) {
  proved require count <= row_size
  claim every step in 0..dilutions.size {
    every index in 0..count {
      if wash_at(index) returns wash and wash.is_clear() {
        is_bare(lights, step * row_size + index, ground)
      }
    }
  }

  // It leaves the rest of each row as it was.
  claim are_kept(old lights, lights, count, row_size, dilutions.size)

  // Any order would paint the same. In this one, `Column.spares` covers all that's done so far.
  for number in reverse 0..count.ceil_div(2) {
    invariant every step in 0..dilutions.size {
      every index in 2 * number..count {
        if wash_at(index) returns wash and wash.is_clear() {
          is_bare(lights, step * row_size + index, ground)
        }
      }
    }

    // An odd wash is paired with itself.
    column = Column { left: 2 * number, width: min(count - 2 * number, 2), row_size }
    (first, second) = (wash_at(column.left), wash_at(column.left + column.width - 1))
    fill_column(edit lights, column, Job(first, second, ground), dilutions)
  }
}

// The lights of a job in each row, from `left` on. A wash that's paired with itself has just one.
data Column { left: Size, width: ColumnWidth, row_size: Size } where left + width <= row_size
type ColumnWidth = Int where 1 <= it <= 2

// In the first `rows` rows, each of the job's washes that's clear looks like the bare ground.
spec fn Column.is_done(self, lights: [Light], job: Job, rows: Int) -> Bool {
  every step in 0..rows {
    every side in 0..@width {
      if job.is_clear(side) {
        is_bare(lights, step * @row_size + (@left + side), job.ground)
      }
    }
  }
}

// Nothing to the right of the column has changed.
spec fn Column.spares(self, before: [Light], after: [Light], rows: Int) -> Bool {
  are_kept(before, after, @left + @width, @row_size, rows)
}

// Each row has the lights that it had, from `start` to its end.
spec fn are_kept(before: [Light], after: [Light], start: Int, row_size: Int, rows: Int) -> Bool {
  before.size == after.size and every step in 0..rows {
    every index in start..row_size {
      if step * row_size + index < before.size {
        identical(after[step * row_size + index], before[step * row_size + index])
      }
    }
  }
}

// Sets the column's lights, each by the shortest formula that suits both washes.
inline fn fill_column(edit lights: [Light], column: Column, job: Job, dilutions: Series) {
  claim column.is_done(lights, job, dilutions.size)
  claim column.spares(old lights, lights, dilutions.size)

  thin_from = first_suited(dilutions, 0, :thin, job.deepest)
  faint_from = first_suited(dilutions, thin_from, :faint, job.deepest)
  fill_rows(edit lights, column, job, dilutions, 0, thin_from, :thick)
  fill_rows(edit lights, column, job, dilutions, thin_from, faint_from, :thin)
  fill_rows(edit lights, column, job, dilutions, faint_from, dilutions.size, :faint)
}

// Returns the first step from `start` on that the formula suits. It suits the weaker ones too.
inline fn first_suited(dilutions: Series, start: Size, formula: Formula, q_squared: F32) -> Size {
  proved require start <= dilutions.size and q_squared >= 0.0
  claim start <= result <= dilutions.size
  claim every step in result..dilutions.size { formula.suits(dilutions[step], q_squared) }

  var step = start
  while step < dilutions.size and not formula.suits(dilutions[step], q_squared) { step += 1 }
  step
}

// Sets a pair's lights for some steps of the series. Each step's sums are finished during the next
// one's divisions, which the processor would otherwise wait for.
inline fn fill_rows(
  edit lights: [Light],
  column: Column,
  job: Job,
  dilutions: Series,
  start: Size,
  end: Size,
  formula: Formula,
) {
  proved require start <= end <= dilutions.size and column.is_done(lights, job, start)
  proved require every step in start..end { formula.suits(dilutions[step], job.deepest) }
  claim column.is_done(lights, job, end)
  claim column.spares(old lights, lights, dilutions.size)

  if start >= end { return }
  strongest = job.dried(dilutions[start], formula)
  proof clear_washes_stay_bare(job, strongest)
  var sums = weigh(strongest)
  for step in start + 1..end {
    invariant column.is_done(lights, job, step - 1) and keeps_clear(job, sums)
    invariant column.spares(old lights, lights, dilutions.size)

    dried = job.dried(dilutions[step], formula)
    store(edit lights, column, step - 1, sums)

    // The sums that are carried to the next step keep a clear wash bare, as the first ones did.
    proof clear_washes_stay_bare(job, dried)
    sums = weigh(dried)
  }

  store(edit lights, column, end - 1, sums)
}

// If the column is one light wide, the first wash's replaces the second's.
inline fn store(edit lights: [Light], column: Column, step: Size, sums: [Row; 3]) {
  (both, at) = (add_up(sums), step * column.row_size + column.left)
  lights[at + column.width - 1] = both[1]
  lights[at] = both[0]
}

// Each of the job's washes that's clear will look like the bare ground, once these are added up.
spec fn keeps_clear(job: Job, sums: [Row; 3]) -> Bool {
  every side in 0..2 {
    if job.is_clear(side) { looks_bare(add_up(sums)[side], job.ground) }
  }
}

proof fn clear_washes_stay_bare(job: Job, dried: Reflectances) {
  require every side in 0..2 {
    if job.is_clear(side) { dried.has(side, job.ground) }
  }

  claim keeps_clear(job, weigh(dried))

  prove every side in 0..2 {
    if job.is_clear(side) { looks_bare(add_up(weigh(dried))[side], job.ground) }
  } by {
    weighing.stays_bare(dried, side, job.ground)
  }
}
