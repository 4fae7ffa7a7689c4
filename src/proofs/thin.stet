// Why the shorter formula's top is never negative. That takes kT < 1. Since k is at most q, it's
// enough that qT < 1, which is a fact about one variable. The rest is an allowance for rounding.
part of thin

// A fraction for this q², as it's rounded, keeps qT a little under 1.
spec fn fits(z: F32, top: F32, bottom: F32) -> Bool {
  0.0 <= top <= 1e3 and 1.0 <= bottom <= 1e3 and F64(z).sqrt() * F64(top) <= 0.999995 * F64(bottom)
}

proof fn absorbs_less_than_all(k: F32, s: F32, top: F32, bottom: F32) {
  require 0.0 <= k <= max_depth, 0.0 <= s <= max_depth, fits(depth_squared(k, s), top, bottom)
  claim F64(k) * F64(top) <= 0.999999 * F64(bottom)

  // k is at most q, apart from rounding and from a square that's too small for an F32.
  prove F64(k) <= 1.000001 * F64(depth_squared(k, s)).sqrt() + 1e-15
}

proof fn faint_fraction_fits(share: Share, z: F32) {
  require z >= 0.0, z * (share * share) <= 5.76

  (top, bottom) = (Faint.of(share).at(z).0, Faint.of(share).at(z).1)
  claim fits(z, top, bottom)
  claim if z == 0.0 { bottom == 1.0 }

  prove z <= 1500.0
  q = F64(z).sqrt() * F64(share)
  w = q * q
  exact_top = faint_top[0] + w * (faint_top[1] + w * faint_top[2])
  exact_bottom = 1.0 + w * (faint_bottom[0] + w * faint_bottom[1])
  prove 0.0 <= q <= 2.401
  prove q * exact_top <= 0.99999 * exact_bottom
  prove F64(top) <= 1.000001 * F64(share) * exact_top
  prove F64(bottom) >= 0.999999 * exact_bottom
}

proof fn thin_fraction_fits(share: Share, z: F32) {
  require z >= 0.0, z * (share * share) <= 36.0

  (top, bottom) = (Thin.of(share).at(z).0, Thin.of(share).at(z).1)
  claim fits(z, top, bottom)
  claim if z == 0.0 { bottom == 1.0 }

  prove z <= 9300.0
  q = F64(z).sqrt() * F64(share)
  w = q * q
  exact_top = thin_top[0] + w * (thin_top[1] + w * (thin_top[2] + w * thin_top[3]))
  exact_bottom = 1.0 + w * (thin_bottom[0] + w * (thin_bottom[1] + w * thin_bottom[2]))
  prove 0.0 <= q <= 6.001
  prove q * exact_top <= 0.99999 * exact_bottom
  prove F64(top) <= 1.000001 * F64(share) * exact_top
  prove F64(bottom) >= 0.999999 * exact_bottom
}
