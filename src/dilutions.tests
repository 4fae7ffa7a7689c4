import random
import ./paint { Pigment }
import ./plain
import ./spectrum { band_count }
import ./materials {
  any_ground, any_pigment, any_size, flat_ground, flat_pigment, grounds_at_a_tie,
}

type Count = Int where 1 <= it <= 7

// Returns a pigment like a real one, whose strongest washes are thick and whose weakest are thin.
fn ordinary_pigment(edit rng: random.Rng) -> Pigment {
  var absorption = [F32(0); band_count], scattering = [F32(0); band_count]
  for band in 0..band_count {
    absorption[band] = F32(12.0 * rng.float().powi(6))
    scattering[band] = F32(12.0 * rng.float().powi(6))
  }

  Pigment.of(absorption, scattering) else panic("it's in range")
}

// Paints the washes each by itself, or two at a time.
fn paint_either_way(washes: [Wash], dilutions: Series, ground: Reflectance) -> Swatches {
  if each(false, true) { return paint_apart(washes, dilutions, ground) }
  var lights = room_for(washes.size * dilutions.size)
  fill_in_pairs(edit lights, washes.size, washes.size, dilutions, ground, index => washes[index])
  Swatches.of(lights, washes.size * dilutions.size)
}

test "any number of washes match the plain version at each strength" (
  seed: u32,
  count: Count,
  steps: Count,
) {
  var rng = random.new(seed)
  recipes = List.filled_by(count, _ => {
    if rng.below(4) == 0 {
      (any_pigment(edit rng), any_size(edit rng))
    } else {
      (ordinary_pigment(edit rng), F32(2.0 * rng.float()))
    }
  })

  (shares, ground) = (List.filled_by(steps, step => 0.63.powi(step)), any_ground(edit rng))
  washes = recipes.map(((pigment, amount)) => Wash.of(pigment, amount))
  swatches = paint_either_way(washes, series(shares), ground)
  expect swatches.count == count * steps
  for index, shown in swatches.list() {
    (pigment, amount) = recipes[index % count]
    expected = plain.painted(ground.bands, [[(pigment, F64(amount) * shares[index / count])]])
    expect plain.is_swatch_of(shown, expected)
  }
}

test "painting in pairs leaves the rest of each row as it was" (count: Count, steps: Count) {
  (mark, row_size): (Light, Int) = ([-1.0; 4], count + 1)
  (wash, shares) = (Wash.of(flat_pigment(0.1, 0.1), 1.0), List.filled(steps, 1.0))
  var lights = List.filled(steps * row_size, mark)
  fill_in_pairs(edit lights, row_size, count, series(shares), flat_ground(0.9), _ => wash)
  for index, light in lights { expect (light == mark) == (index % row_size == count) }
}

test "one dark band is enough to make a wash thick, wherever it is" {
  var absorption = [F32(0); band_count]
  absorption[each(0..band_count)] = 1000.0
  dark = Pigment.of(absorption, [0.0; band_count]) else panic("it's in range")
  var pigments = List.filled(2, flat_pigment(0.1, 0.1))
  pigments[each(0, 1)] = dark

  paper = flat_ground(0.9)
  swatches = paint_either_way(pigments.map(pigment => Wash.of(pigment, 1.0)), series([1.0]), paper)
  for index, pigment in pigments {
    expect plain.is_swatch_of(swatches.at(index), plain.painted(paper.bands, [[(pigment, 1.0)]]))
  }
}

test "water alone is the color of the ground" (seed: u32) {
  var rng = random.new(seed)
  ground = any_ground(edit rng)
  swatches = paint_apart([Wash.of(any_pigment(edit rng), 0.0)], series([1.0, 0.3, 0.0625]), ground)
  expect swatches.list() == List.filled(3, color.on_screen(ground))
}

test "it's that color even at a tie, and by whichever formula the wash beside it needs" (
  seed: u32,
  count: Count,
) {
  var rng = random.new(seed)
  var washes =
    List.filled_by(count, _ => Wash.of(ordinary_pigment(edit rng), F32(2.0 * rng.float())))
  clear = rng.below(count)
  washes[clear] = Wash.of(any_pigment(edit rng), 0.0)
  for ground in grounds_at_a_tie(edit rng) {
    swatches = paint_either_way(washes, series([1.0, 0.3, 0.0625]), ground)
    for step in 0..3 {
      expect swatches.at(step * count + clear) == color.on_screen(ground)
    }
  }
}
