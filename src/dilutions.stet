// Paints washes at a series of strengths, which is nearly all of a palette's arithmetic. Every
// swatch gets its own reflectance in every band.
//
// Washes can be taken two at a time, by a formula that suits both. But then each one's rounding
// depends on the other, so that's only for mixtures of the same pigments.
import ./color { Light, Swatches, color_of, light_of, room_for }
import ./paint { Reflectance, Wash }
import ./pairs { Formula, Job, Reflectances, Row }
import ./thin { Dilution }
import ./weighing { add_up, looks_bare, weigh }

// Dilutions from the strongest to the weakest.
pub type Series = List<Dilution> where every i in 1..it.size { it[i].share <= it[i - 1].share }

pub fn series(shares: [F64]) -> Series { shares.map(share => Dilution.of(F32(share))) }

pub spec fn is_bare(lights: [Light], at: Int, ground: Reflectance) -> Bool {
  0 <= at < lights.size and looks_bare(lights[at], ground)
}

// Returns a row of swatches for each dilution, with one in it for each wash.
pub fn paint(washes: [Wash], dilutions: Series, ground: Reflectance) -> Swatches {
  // A wash with no pigment has exactly the color of the ground, at every strength.
  claim every step in 0..dilutions.size {
    every index in 0..washes.size {
      if washes[index].is_clear() {
        result.shows(step * washes.size + index, color_of(light_of(ground)))
      }
    }
  }

  Swatches.of(lights_of(washes, dilutions, ground), washes.size * dilutions.size)
}

// Returns the same, before it's fitted to a screen.
pub fn lights_of(washes: [Wash], dilutions: Series, ground: Reflectance) -> List<Light> {
  // Each wash has exactly the lights that it would have with no others.
  claim every step in 0..dilutions.size {
    every index in 0..washes.size {
      identical(
        result[step * washes.size + index],
        lights_in_pairs([washes[index]], dilutions, ground)[step],
      )
    }
  }

  claim every step in 0..dilutions.size {
    every index in 0..washes.size {
      if washes[index].is_clear() { is_bare(result, step * washes.size + index, ground) }
    }
  }

  var lights = room_for(washes.size * dilutions.size)
  for index, wash in washes {
    alone = lights_in_pairs([wash], dilutions, ground)
    for step in 0..dilutions.size { lights[step * washes.size + index] = alone[step] }
  }

  lights
}

// Like `lights_of`, but twice as fast, for mixtures of the same pigments.
pub fn lights_in_pairs(washes: [Wash], dilutions: Series, ground: Reflectance) -> List<Light> {
  claim every step in 0..dilutions.size {
    every index in 0..washes.size {
      if washes[index].is_clear() { is_bare(result, step * washes.size + index, ground) }
    }
  }

  var lights = room_for(washes.size * dilutions.size + 1)
  fill(edit lights, washes.size, washes.size, dilutions, ground, index => washes[index])
  lights
}

// Sets the first `count` lights in a row for each dilution. If `count` is odd, the light after the
// last wash's may be spoiled, unless it's also one of those.
pub simd fn fill(
  edit lights: [Light],
  row_size: Size,
  count: Size,
  dilutions: Series,
  ground: Reflectance,
  wash_at: fn(Int) -> Wash,
) {
  proved require count <= row_size
  claim every step in 0..dilutions.size {
    every index in 0..count {
      if wash_at(index) returns wash and wash.is_clear() {
        is_bare(lights, step * row_size + index, ground)
      }
    }
  }

  // An odd wash is paired with itself. Going from right to left paints over the copy.
  for number in reverse 0..count.ceil_div(2) {
    invariant every step in 0..dilutions.size {
      every index in 2 * number..count {
        if wash_at(index) returns wash and wash.is_clear() {
          is_bare(lights, step * row_size + index, ground)
        }
      }
    }

    (first, second) = (wash_at(2 * number), wash_at(min(2 * number + 1, count - 1)))
    job = Job(first, second, ground)
    fill_column(edit lights, Column { left: 2 * number, row_size }, job, dilutions)
  }
}

// The two lights from `left` on, in each row.
data Column { left: Size, row_size: Size }

// In the first `rows` rows, each of the job's washes that's clear looks like the bare ground.
spec fn Column.is_done(self, lights: [Light], job: Job, rows: Int) -> Bool {
  every step in 0..rows {
    every side in 0..2 {
      if @left + side < @row_size and job.is_clear(side) {
        is_bare(lights, step * @row_size + (@left + side), job.ground)
      }
    }
  }
}

// Nothing to the right of the column has changed.
spec fn Column.spares(self, before: [Light], after: [Light], rows: Int) -> Bool {
  before.size == after.size and every step in 0..rows {
    every index in @left + 2..@row_size {
      if step * @row_size + index < before.size {
        identical(after[step * @row_size + index], before[step * @row_size + index])
      }
    }
  }
}

// Sets the column's lights, each by the shortest formula that suits both washes.
inline fn fill_column(edit lights: [Light], column: Column, job: Job, dilutions: Series) {
  claim column.is_done(lights, job, dilutions.size)
  claim column.spares(old lights, lights, dilutions.size)

  thin_from = first_suited(dilutions, 0, :thin, job.deepest)
  faint_from = first_suited(dilutions, thin_from, :faint, job.deepest)
  fill_rows(edit lights, column, job, dilutions, 0, thin_from, :thick)
  fill_rows(edit lights, column, job, dilutions, thin_from, faint_from, :thin)
  fill_rows(edit lights, column, job, dilutions, faint_from, dilutions.size, :faint)
}

// Returns the first step from `start` on that the formula suits. It suits the weaker ones too.
inline fn first_suited(dilutions: Series, start: Size, formula: Formula, q_squared: F32) -> Size {
  proved require start <= dilutions.size and q_squared >= 0.0
  claim start <= result <= dilutions.size
  claim every step in result..dilutions.size { formula.suits(dilutions[step], q_squared) }

  var step = start
  while step < dilutions.size and not formula.suits(dilutions[step], q_squared) { step += 1 }
  step
}

// Sets a pair's lights for some steps of the series. Each step's sums are finished during the next
// one's divisions, which the processor would otherwise wait for.
inline fn fill_rows(
  edit lights: [Light],
  column: Column,
  job: Job,
  dilutions: Series,
  start: Size,
  end: Size,
  formula: Formula,
) {
  proved require start <= end <= dilutions.size and column.is_done(lights, job, start)
  proved require every step in start..end { formula.suits(dilutions[step], job.deepest) }
  claim column.is_done(lights, job, end)
  claim column.spares(old lights, lights, dilutions.size)

  if start >= end { return }
  strongest = job.dried(dilutions[start], formula)
  proof clear_washes_stay_bare(job, strongest)
  var sums = weigh(strongest)
  for step in start + 1..end {
    invariant column.is_done(lights, job, step - 1) and keeps_clear(job, sums)
    invariant column.spares(old lights, lights, dilutions.size)

    dried = job.dried(dilutions[step], formula)
    store(edit lights, column, step - 1, sums)

    // The sums that are carried to the next step keep a clear wash bare, as the first ones did.
    proof clear_washes_stay_bare(job, dried)
    sums = weigh(dried)
  }

  store(edit lights, column, end - 1, sums)
}

inline fn store(edit lights: [Light], column: Column, step: Size, sums: [Row; 3]) {
  lights[step * column.row_size + column.left..][..2].copy_from(add_up(sums))
}

// Each of the job's washes that's clear will look like the bare ground, once these are added up.
spec fn keeps_clear(job: Job, sums: [Row; 3]) -> Bool {
  every side in 0..2 {
    if job.is_clear(side) { looks_bare(add_up(sums)[side], job.ground) }
  }
}

proof fn clear_washes_stay_bare(job: Job, dried: Reflectances) {
  require every side in 0..2 {
    if job.is_clear(side) { dried.has(side, job.ground) }
  }

  claim keeps_clear(job, weigh(dried))

  prove every side in 0..2 {
    if job.is_clear(side) { looks_bare(add_up(weigh(dried))[side], job.ground) }
  } by {
    weighing.stays_bare(dried, side, job.ground)
  }
}
