import random
import ./plain
import ./materials { any_ground, any_size }

fn expect_thin_layer(k: F32, s: F32, dilution: Dilution, ground: F32) {
  var results = List<F32>()
  if dilution.leaves_thin(depth_squared(k, s)) {
    results.push(dilution.thin_layer_over(k, s, ground))
  }

  if dilution.leaves_faint(depth_squared(k, s)) {
    results.push(dilution.faint_layer_over(k, s, ground))
  }

  share = F64(dilution.share)
  expected = plain.layer_over(F64(k) * share, F64(s) * share, F64(ground))

  // Comparing the bits also rules out -0, which a negative top would give.
  expect results.all(
    actual => actual.bits() <= F32(1.0).bits() and (F64(actual) - expected).abs() <= 1e-6
  )
}

test "a thin layer matches the plain version, right up to q = 6" {
  dilution = Dilution.of(each(1.0, 0.3, 0.0625))
  for step in 0..=1200 {
    for s in [F32(0.0), 0.001, 1.0, 30.0, 1000.0] {
      for ground in [F32(0.0), 1e-45, 1e-43, 1e-30, 0.5, 1.0] {
        expect_thin_layer(F32(step) / 200.0 / dilution.share, s, dilution, ground)
      }
    }
  }
}

test "any thin layer matches the plain version" (seed: u32) {
  var rng = random.new(seed)
  dilution = Dilution.of(F32((-4.0 * rng.float()).exp2()))
  for ground in any_ground(edit rng).bands {
    (k, s) = (any_size(edit rng) * any_size(edit rng), any_size(edit rng) * any_size(edit rng))
    expect_thin_layer(k, s, dilution, ground)
  }
}
