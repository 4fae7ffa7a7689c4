// A shorter form of the Kubelka-Munk formula in paint.stet, for the thin layers that nearly all
// washes are. It has one division in place of three and a square root.
//
// Dividing that formula by c, above and below, gives
//
//   R = (g + (s (1 - g) - g k) T) / (1 + (s (1 - g) + k) T),  where T = tanh(q) / q.
//
// T is the closest fraction of two polynomials in q², which is within 3.4e-7 of it. They're
// quadratics for a faint layer, with q up to 2.4, and cubics for a thin one, with q up to 6. Even
// there kT is 1.2e-5 short of 1, so rounding can't make the top negative.
import ./paint { Share, depth_squared, max_depth }

// The fractions' coefficients, with the powers of a share multiplied in. Each bottom starts with 1.
pub type Dilution {
  pub readonly share: Share,
  faint_top: [F32; 3],
  faint_bottom: [F32; 2],
  thin_top: [F32; 4],
  thin_bottom: [F32; 3],
}
  claim are_small(@faint_top)
    and are_small(@faint_bottom)
    and are_small(@thin_top)
    and are_small(@thin_bottom)

spec fn are_small(coefficients: [F32]) -> Bool {
  every i in 0..coefficients.size { 0.0 <= coefficients[i] <= 1.0 }
}

pub fn Dilution.of(share: Share) -> Dilution {
  t = F64(share)
  t2 = t * t
  (t3, t4) = (t2 * t, t2 * t2)
  (t5, t6, t7) = (t4 * t, t4 * t2, t4 * t3)
  Dilution {
    share,
    faint_top: [
      F32(0.9999996649472569 * t),
      F32(0.10892247844751855 * t3),
      F32(0.0009295241245157715 * t5),
    ],
    faint_bottom: [F32(0.44225128997437396 * t2), F32(0.015023317798908717 * t4)],
    thin_top: [
      F32(0.9999996964177866 * t),
      F32(0.12441207246976356 * t3),
      F32(0.0024041906047499294 * t5),
      F32(4.568861991968635e-6 * t7),
    ],
    thin_bottom: [
      F32(0.45774285247647717 * t2),
      F32(0.02165541936178391 * t4),
      F32(0.00015653823966071183 * t6),
    ],
  }
}

// These two take the layer's q² before it's diluted.
pub inline fn Dilution.leaves_faint(self, q_squared: F32) -> Bool {
  q_squared * (@share * @share) <= 5.76
}

pub inline fn Dilution.leaves_thin(self, q_squared: F32) -> Bool {
  q_squared * (@share * @share) <= 36.0
}

// Returns the reflectance of a layer of k and s over the ground, if this dilution leaves it faint.
pub inline fn Dilution.faint_layer_over(self, k: F32, s: F32, ground: F32) -> F32 {
  claim if is_in_range(k, s, ground) and @leaves_faint(depth_squared(k, s)) { result <= 1.0 }
  tested claim if is_in_range(k, s, ground)
      and @is_fitted()
      and @leaves_faint(depth_squared(k, s)) {
    result >= 0.0
  }

  claim if is_in_range(k, s, ground) and k == 0.0 and s == 0.0 { result == ground }

  (z, a, b) = (depth_squared(k, s), @faint_top, @faint_bottom)
  top = a[2].mul_add(z, a[1]).mul_add(z, a[0])
  reflect(k, s, ground, top, b[1].mul_add(z, b[0]).mul_add(z, 1.0))
}

// Returns the reflectance of a layer of k and s over the ground, if this dilution leaves it thin.
pub inline fn Dilution.thin_layer_over(self, k: F32, s: F32, ground: F32) -> F32 {
  claim if is_in_range(k, s, ground) and @leaves_thin(depth_squared(k, s)) { result <= 1.0 }
  tested claim if is_in_range(k, s, ground) and @is_fitted() and @leaves_thin(depth_squared(k, s)) {
    result >= 0.0
  }

  claim if is_in_range(k, s, ground) and k == 0.0 and s == 0.0 { result == ground }

  (z, a, b) = (depth_squared(k, s), @thin_top, @thin_bottom)
  top = a[3].mul_add(z, a[2]).mul_add(z, a[1]).mul_add(z, a[0])
  reflect(k, s, ground, top, b[2].mul_add(z, b[1]).mul_add(z, b[0]).mul_add(z, 1.0))
}

// `top / bottom` is T times the share.
inline fn reflect(k: F32, s: F32, ground: F32, top: F32, bottom: F32) -> F32 {
  claim if is_in_range(k, s, ground) and 0.0 <= top <= 1e13 and 1.0 <= bottom <= 1e13 {
    result <= 1.0
  }

  claim if is_in_range(k, s, ground)
      and k == 0.0
      and s == 0.0
      and 0.0 <= top <= 1e13
      and bottom == 1.0 {
    result == ground
  }

  veil = s * (1.0 - ground)

  // Near the smallest F32s a product is rounded so coarsely that it could outweigh the ground's own
  // light. So it's left out there, which changes the answer by less than 1e-30.
  absorbed = if ground < 1e-30 { 0.0 } else { ground * k }
  above = (veil - absorbed).mul_add(top, ground * bottom)
  below = (veil + k).mul_add(top, bottom)
  prove if is_in_range(k, s, ground) and k == 0.0 and s == 0.0 {
    veil - absorbed == 0.0 and veil + k == 0.0
  }

  prove if is_in_range(k, s, ground)
      and k == 0.0
      and s == 0.0
      and 0.0 <= top <= 1e13
      and bottom == 1.0 {
    above == ground and below == 1.0
  }

  above / below
}

spec fn is_in_range(k: F32, s: F32, ground: F32) -> Bool {
  0.0 <= k <= max_depth and 0.0 <= s <= max_depth and 0.0 <= ground <= 1.0
}

spec fn Dilution.is_fitted(self) -> Bool { self == Dilution.of(@share) }
