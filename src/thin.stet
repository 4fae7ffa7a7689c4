// A shorter form of the Kubelka-Munk formula in paint.stet, for the thin layers that nearly all
// washes are. It has one division in place of three and a square root.
//
// Dividing that formula by c, above and below, gives
//
//   R = (g + (s (1 - g) - g k) T) / (1 + (s (1 - g) + k) T),  where T = tanh(q) / q.
//
// T is taken as the closest fraction of two polynomials in q², which is within 3.4e-7 of it.
// They're quadratics for a faint layer, where q is at most 2.4, and cubics for a thin one, where
// it's at most
// 6. Even there kT is 1.2e-5 short of 1, so rounding can't make the top negative.
import ./paint { Share, depth_squared, max_depth }

// The fractions' coefficients, with the powers of a share multiplied in. Each bottom starts with 1.
pub type Dilution {
  pub readonly share: Share,
  faint_top: [F32; 3],
  faint_bottom: [F32; 2],
  thin_top: [F32; 4],
  thin_bottom: [F32; 3],
}

pub fn Dilution.of(share: Share) -> Dilution {
  t = F64(share)
  Dilution {
    share,
    faint_top: [
      F32(0.9999996649472569 * t),
      F32(0.10892247844751855 * t.powi(3)),
      F32(0.0009295241245157715 * t.powi(5)),
    ],
    faint_bottom: [F32(0.44225128997437396 * t.powi(2)), F32(0.015023317798908717 * t.powi(4))],
    thin_top: [
      F32(0.9999996964177866 * t),
      F32(0.12441207246976356 * t.powi(3)),
      F32(0.0024041906047499294 * t.powi(5)),
      F32(4.568861991968635e-6 * t.powi(7)),
    ],
    thin_bottom: [
      F32(0.45774285247647717 * t.powi(2)),
      F32(0.02165541936178391 * t.powi(4)),
      F32(0.00015653823966071183 * t.powi(6)),
    ],
  }
}

// These two take the layer's q² before it's diluted.
pub inline fn Dilution.leaves_faint(self, q_squared: F32) -> Bool {
  q_squared * (@share * @share) <= 5.76
}

pub inline fn Dilution.leaves_thin(self, q_squared: F32) -> Bool {
  q_squared * (@share * @share) <= 36.0
}

// Returns the reflectance of a layer of k and s over the ground, if this dilution leaves it faint.
pub inline fn Dilution.faint_layer_over(self, k: F32, s: F32, ground: F32) -> F32 {
  tested claim if @is_for(k, s, ground) and @leaves_faint(depth_squared(k, s)) {
    0.0 <= result <= 1.0
  }

  tested claim if @is_for(k, s, ground) and k == 0.0 and s == 0.0 { result == ground }

  (z, a, b) = (depth_squared(k, s), @faint_top, @faint_bottom)
  reflect(
    k,
    s,
    ground,
    a[2].mul_add(z, a[1]).mul_add(z, a[0]),
    b[1].mul_add(z, b[0]).mul_add(z, 1.0),
  )
}

// Returns the reflectance of a layer of k and s over the ground, if this dilution leaves it thin.
pub inline fn Dilution.thin_layer_over(self, k: F32, s: F32, ground: F32) -> F32 {
  tested claim if @is_for(k, s, ground) and @leaves_thin(depth_squared(k, s)) {
    0.0 <= result <= 1.0
  }

  tested claim if @is_for(k, s, ground) and k == 0.0 and s == 0.0 { result == ground }

  (z, a, b) = (depth_squared(k, s), @thin_top, @thin_bottom)
  top = a[3].mul_add(z, a[2]).mul_add(z, a[1]).mul_add(z, a[0])
  reflect(k, s, ground, top, b[2].mul_add(z, b[1]).mul_add(z, b[0]).mul_add(z, 1.0))
}

// `top / bottom` is T times the share.
inline fn reflect(k: F32, s: F32, ground: F32, top: F32, bottom: F32) -> F32 {
  veil = s * (1.0 - ground)

  // Near the smallest F32s a product is rounded so coarsely that it could outweigh the ground's own
  // light. So it's left out there, which changes the answer by less than 1e-30.
  absorbed = if ground < 1e-30 { 0.0 } else { ground * k }
  (veil - absorbed).mul_add(top, ground * bottom) / (veil + k).mul_add(top, bottom)
}

spec fn Dilution.is_for(self, k: F32, s: F32, ground: F32) -> Bool {
  0.0 <= k <= max_depth
    and 0.0 <= s <= max_depth
    and 0.0 <= ground <= 1.0
    and self == Dilution.of(@share)
}
