import random
import ./plain
import ./materials { any_ground, any_pigment, any_size, flat_ground, flat_pigment }

fn expect_near(actual: Reflectance, expected: [F64]) {
  for band in 0..band_count {
    expect (F64(actual.bands[band]) - expected[band]).abs() <= 1e-6
  }
}

fn gray_over(k: F32, s: F32, ground: F32) -> F32 {
  Wash.of(flat_pigment(k, s), 1.0).over(flat_ground(ground)).bands[0]
}

test "the textbook's special cases" {
  // A stain filters the light on its way down and again on its way up.
  expect gray_over(0.5, 0.0, 0.8).is_near(0.8 * 0.36787944, 1e-6)

  // A white that absorbs nothing reflects s / (1 + s) over black.
  expect gray_over(0.0, 3.0, 0.0).is_near(0.75, 1e-6)

  // A thick coat hides any ground, and reflects 1 + k/s - sqrt((k/s)² + 2k/s).
  expect gray_over(100.0, 400.0, each(0.0, 1.0)).is_near(0.5, 1e-6)
}

test "a mixture glazed over a wash matches the plain version" (seed: u32) {
  var rng = random.new(seed)
  (under, first, second) = (any_pigment(edit rng), any_pigment(edit rng), any_pigment(edit rng))
  (a, b, c) = (any_size(edit rng), any_size(edit rng), any_size(edit rng))
  paper = any_ground(edit rng)

  glazed = Wash.mixed(first, b, second, c).over(Wash.of(under, a).over(paper))
  washes: List<plain.Ingredients> = [[(under, F64(a))], [(first, F64(b)), (second, F64(c))]]
  expect_near(glazed, plain.painted(paper.bands, washes))
}

test "one band matches the plain version on both sides of q = 8, where the formula changes" {
  for step in 0..=1200 {
    k = F32(step) / 100.0
    for s in [F32(0.0), 0.001, 1.0, 30.0] {
      for ground in [F32(0.0), 0.5, 1.0] {
        expected = plain.layer_over(F64(k), F64(s), F64(ground))
        expect (F64(layer_over(k, s, c_minus_k(k, s), ground)) - expected).abs() <= 1e-6
      }
    }
  }
}

test "two coats look like one of twice the strength" (seed: u32) {
  var rng = random.new(seed)
  (pigment, paper) = (any_pigment(edit rng), any_ground(edit rng))
  coat = Wash.of(pigment, 0.7)
  double = Wash.of(pigment, 1.4).over(paper)
  expect_near(coat.over(coat.over(paper)), double.bands.map(band => F64(band)))
}

test "water alone changes nothing" (seed: u32) {
  var rng = random.new(seed)
  ground = any_ground(edit rng)
  expect Wash.of(any_pigment(edit rng), 0.0).over(ground) == ground
  expect Wash.of(flat_pigment(0.0, 0.0), any_size(edit rng)).over(ground) == ground
}

test "curves that are out of range are refused" {
  var curve = [F32(0.5); band_count]
  curve[each(0, band_count - 1)] = each(-0.001, 1.1e6, F32.nan(), F32.infinity())
  expect Pigment.of(curve, [0.0; band_count]) is none
  expect Pigment.of([0.0; band_count], curve) is none
  expect Reflectance.of(curve) is none
}
