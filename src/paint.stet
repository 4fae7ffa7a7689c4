// The Kubelka-Munk model: how pigments mix, and how a thin layer of them looks over a ground.
// Each loop over the bands runs as vector instructions.
import ./spectrum { Spectrum, band_count }

// These two limits keep the square of a layer's absorption far inside an F32's range.
pub const max_coefficient: F32 = 1e6
pub const max_amount: F32 = 1e6
pub const max_depth: F32 = 3e12

// How much of a pigment is laid on an area, where 1 is the wash that its curves describe.
pub type Amount = F32 where 0.0 <= it <= max_amount

// The share of its strength that a wash is thinned to.
pub type Share = F32 where 0.0625 <= it <= 1.0

pub fn is_within(bands: Spectrum, high: F32) -> Bool {
  every band in 0..band_count { 0.0 <= bands[band] <= high }
}

// The absorption (K) and scattering (S) of one unit of a pigment.
pub type Pigment { pub readonly absorption: Spectrum, pub readonly scattering: Spectrum }
  claim is_within(@absorption, max_coefficient) and is_within(@scattering, max_coefficient)

pub fn Pigment.of(absorption: Spectrum, scattering: Spectrum) -> Pigment? {
  if not is_within(absorption, max_coefficient) { return none }
  if not is_within(scattering, max_coefficient) { return none }
  Pigment { absorption, scattering }
}

// There's no pigment if there's none of it, or if it neither absorbs nor scatters.
pub spec fn Pigment.is_absent(self, amount: F32) -> Bool {
  amount == 0.0
    or every band in 0..band_count { @absorption[band] == 0.0 and @scattering[band] == 0.0 }
}

// The share of the light that a surface sends back.
pub type Reflectance { pub readonly bands: Spectrum }
  // It's always between none of the light and all of it.
  claim is_within(@bands, 1.0)

pub fn Reflectance.of(bands: Spectrum) -> Reflectance? {
  if is_within(bands, 1.0) { Reflectance { bands } } else { none }
}

// One layer of paint. Its curves are those of its pigments, each multiplied by its amount.
pub type Wash { pub readonly absorption: Spectrum, pub readonly scattering: Spectrum }
  claim is_within(@absorption, max_depth) and is_within(@scattering, max_depth)

pub spec fn Wash.is_clear(self) -> Bool {
  every band in 0..band_count { @absorption[band] == 0.0 and @scattering[band] == 0.0 }
}

pub fn Wash.of(pigment: Pigment, amount: Amount) -> Wash {
  claim if pigment.is_absent(amount) { result.is_clear() }

  Wash.mixed(pigment, amount, pigment, 0.0)
}

pub simd fn Wash.mixed(
  first: Pigment,
  first_amount: Amount,
  second: Pigment,
  second_amount: Amount,
) -> Wash {
  claim if first.is_absent(first_amount) and second.is_absent(second_amount) { result.is_clear() }

  var absorption = [F32(0); band_count], scattering = [F32(0); band_count]
  for band in 0..band_count {
    absorption[band] =
      first.absorption[band] * first_amount + second.absorption[band] * second_amount
    scattering[band] =
      first.scattering[band] * first_amount + second.scattering[band] * second_amount
  }

  Wash { absorption, scattering }
}

pub simd fn Wash.of_three(
  first: Pigment,
  first_amount: Amount,
  second: Pigment,
  second_amount: Amount,
  third: Pigment,
  third_amount: Amount,
) -> Wash {
  var absorption = [F32(0); band_count], scattering = [F32(0); band_count]
  for band in 0..band_count {
    absorption[band] = first.absorption[band] * first_amount
      + second.absorption[band] * second_amount
      + third.absorption[band] * third_amount
    scattering[band] = first.scattering[band] * first_amount
      + second.scattering[band] * second_amount
      + third.scattering[band] * third_amount
  }

  Wash { absorption, scattering }
}

// Returns the same paint with more water.
pub simd fn Wash.thinned(self, share: Share) -> Wash {
  claim if @is_clear() { result.is_clear() }

  var absorption = [F32(0); band_count], scattering = [F32(0); band_count]
  for band in 0..band_count {
    (absorption[band], scattering[band]) = (@absorption[band] * share, @scattering[band] * share)
  }

  Wash { absorption, scattering }
}

// A wash with the part of its formula that doesn't depend on the ground worked out, for laying over
// many grounds. `gaps` has `c_minus_k` for each band.
pub type Glaze { absorption: Spectrum, scattering: Spectrum, gaps: Spectrum }
  claim every band in 0..band_count { is_layer(@absorption[band], @scattering[band], @gaps[band]) }

spec fn is_layer(k: F32, s: F32, gap: F32) -> Bool {
  0.0 <= k <= max_depth
    and 0.0 <= s <= max_depth
    and 0.0 <= gap <= 1e28
    and (k >= 0.1 or gap >= 1e-15)
}

pub spec fn Glaze.is_clear(self) -> Bool {
  every band in 0..band_count {
    @absorption[band] == 0.0 and @scattering[band] == 0.0 and @gaps[band] == 1.0
  }
}

pub simd fn Glaze.of(wash: Wash) -> Glaze {
  claim if wash.is_clear() { result.is_clear() }

  var gaps = [F32(0); band_count]
  for band in 0..band_count {
    gaps[band] = c_minus_k(wash.absorption[band], wash.scattering[band])
  }

  Glaze { absorption: wash.absorption, scattering: wash.scattering, gaps }
}

// Returns how the ground looks once this glaze has dried on it.
pub simd fn Glaze.over(self, ground: Reflectance) -> Reflectance {
  claim if @is_clear() {
    every band in 0..band_count { result.bands[band] == ground.bands[band] }
  }

  var bands = [F32(0); band_count]
  for band in 0..band_count {
    bands[band] = layer_over(@absorption[band], @scattering[band], @gaps[band], ground.bands[band])
  }

  Reflectance { bands }
}

// Returns how the ground looks once this wash has dried on it.
pub simd fn Wash.over(self, ground: Reflectance) -> Reflectance {
  claim if @is_clear() {
    every band in 0..band_count { result.bands[band] == ground.bands[band] }
  }

  Glaze.of(self).over(ground)
}

pub proof fn a_glaze_with_no_pigment_changes_nothing(
  pigment: Pigment,
  amount: Amount,
  ground: Reflectance,
) {
  require pigment.is_absent(amount)
  claim every band in 0..band_count {
    Wash.of(pigment, amount).over(ground).bands[band] == ground.bands[band]
  }
}

// Kubelka's formula for a layer that absorbs k and scatters s, on a ground of reflectance g, is
//
//   R = (1 - g (a - b coth bs)) / (a - g + b coth bs),  where a = 1 + k/s and b = sqrt(a² - 1).
//
// That divides by zero for a clear layer. Multiplying above and below by s gives a form with no
// special cases. With q = bs = sqrt(k (k + 2s)) and c = q coth q,
//
//   R = (s (1 - g) + g (c - k)) / (s (1 - g) + (c - k) + 2k).
//
// No term is negative, and the top is never more than the bottom, so R needs no clamping.
// `gap` is c - k.
inline fn layer_over(k: F32, s: F32, gap: F32, ground: F32) -> F32 {
  proved require is_layer(k, s, gap) and 0.0 <= ground <= 1.0
  claim 0.0 <= result <= 1.0
  claim if k == 0.0 and s == 0.0 and gap == 1.0 { result == ground }

  veil = s * (1.0 - ground)
  prove if k == 0.0 and s == 0.0 and gap == 1.0 {
    veil == 0.0 and ground * gap == ground and gap + 2.0 * k == 1.0
  }

  prove if k == 0.0 and s == 0.0 and gap == 1.0 {
    veil + ground * gap == ground and veil + (gap + 2.0 * k) == 1.0
  }

  prove veil >= 0.0
  prove 0.0 <= ground * gap <= gap
  prove ground * gap <= gap + 2.0 * k
  prove veil + ground * gap <= veil + (gap + 2.0 * k)
  (veil + ground * gap) / (veil + (gap + 2.0 * k))
}

// Returns q², as in `layer_over`.
pub inline fn depth_squared(k: F32, s: F32) -> F32 { k * (k + 2.0 * s) }

// In a dark wash c and k are nearly equal, and subtracting them would leave only rounding error.
// So this divides c² - k², which is c² - q² + 2ks, by c + k.
inline fn c_minus_k(k: F32, s: F32) -> F32 {
  proved require 0.0 <= k <= max_depth and 0.0 <= s <= max_depth
  claim 0.0 <= result <= 1e28
  claim k >= 0.1 or result >= 1e-15
  claim if k == 0.0 and s == 0.0 { result == 1.0 }

  q_squared = depth_squared(k, s)
  q = q_squared.sqrt()
  c = q_coth_q(q, q_squared)
  ((c - q) * (c + q) + 2.0 * k * s) / (c + k)
}

// Returns q coth q. It needs no exponential, which has no vector instruction.
//
// Up to q = 8 this is Lambert's continued fraction, 1 + q²/(3 + q²/(5 + … + q²/23)), multiplied
// out. From there on, coth q is within 3e-7 of 1, so the answer is q.
inline fn q_coth_q(q: F32, q_squared: F32) -> F32 {
  proved require 0.0 <= q <= 1e13 and q_squared >= 0.0
  claim 1.0 <= result <= 1e13 and result >= q
  claim if q == 0.0 and q_squared == 0.0 { result == 1.0 }

  z = if q_squared < 64.0 { q_squared } else { 64.0 }
  above =
    ((((z + 2925.0) * z + 1276275.0) * z + 174594420.0) * z + 8249586345.0) * z + 105411381075.0
  below = ((((78.0 * z + 75075.0) * z + 18378360.0) * z + 1571349780.0) * z + 45831035250.0) * z
    + 316234143225.0
  thin = 1.0 + z * above / below
  if thin > q { thin } else { q }
}
