// A shorter form of the Kubelka-Munk formula in paint.stet, for the thin layers that nearly all
// washes are. It has one division in place of three and a square root.
//
// Dividing that formula by c, above and below, gives
//
//   R = (g + (s (1 - g) - g k) T) / (1 + (s (1 - g) + k) T),  where T = tanh(q) / q.
//
// T is the closest fraction of two polynomials in q², which is within 3.4e-7 of it. They're
// quadratics for a faint layer, with q up to 2.4, and cubics for a thin one, with q up to 6. Even
// there kT is 1.2e-5 short of 1, so rounding can't make the top negative. proofs/thin.stet shows
// that.
part proofs/thin

import ./paint { Share, depth_squared, max_depth }

// The polynomials' coefficients, from the lowest power up. Each bottom has a 1 before these.
const faint_top = [0.9999996649472569, 0.10892247844751855, 0.0009295241245157715]
const faint_bottom = [0.44225128997437396, 0.015023317798908717]

const thin_top = [
  0.9999996964177866, 0.12441207246976356, 0.0024041906047499294, 4.568861991968635e-6,
]

const thin_bottom = [0.45774285247647717, 0.02165541936178391, 0.00015653823966071183]

// The same, with the powers of a share multiplied in.
type Faint { top: [F32; 3], bottom: [F32; 2] }
type Thin { top: [F32; 4], bottom: [F32; 3] }

fn Faint.of(share: Share) -> Faint {
  t = F64(share)
  t2 = t * t
  (t3, t4) = (t2 * t, t2 * t2)
  Faint {
    top: [F32(faint_top[0] * t), F32(faint_top[1] * t3), F32(faint_top[2] * (t4 * t))],
    bottom: [F32(faint_bottom[0] * t2), F32(faint_bottom[1] * t4)],
  }
}

fn Thin.of(share: Share) -> Thin {
  t = F64(share)
  t2 = t * t
  (t3, t4) = (t2 * t, t2 * t2)
  (t5, t6, t7) = (t4 * t, t4 * t2, t4 * t3)
  Thin {
    top: [
      F32(thin_top[0] * t),
      F32(thin_top[1] * t3),
      F32(thin_top[2] * t5),
      F32(thin_top[3] * t7),
    ],
    bottom: [F32(thin_bottom[0] * t2), F32(thin_bottom[1] * t4), F32(thin_bottom[2] * t6)],
  }
}

// These return the top and the bottom of the fraction, which is T times the share.
inline fn Faint.at(self, z: F32) -> (F32, F32) {
  (a, b) = (@top, @bottom)
  (a[2].mul_add(z, a[1]).mul_add(z, a[0]), b[1].mul_add(z, b[0]).mul_add(z, 1.0))
}

inline fn Thin.at(self, z: F32) -> (F32, F32) {
  (a, b) = (@top, @bottom)
  top = a[3].mul_add(z, a[2]).mul_add(z, a[1]).mul_add(z, a[0])
  (top, b[2].mul_add(z, b[1]).mul_add(z, b[0]).mul_add(z, 1.0))
}

pub type Dilution { pub readonly share: Share, faint: Faint, thin: Thin }
  claim identical(@faint, Faint.of(@share)) and identical(@thin, Thin.of(@share))

pub fn Dilution.of(share: Share) -> Dilution {
  Dilution { share, faint: Faint.of(share), thin: Thin.of(share) }
}

// These two take the layer's q² before it's diluted.
pub inline fn Dilution.leaves_faint(self, q_squared: F32) -> Bool {
  q_squared * (@share * @share) <= 5.76
}

pub inline fn Dilution.leaves_thin(self, q_squared: F32) -> Bool {
  q_squared * (@share * @share) <= 36.0
}

// Returns the reflectance of a layer of k and s over the ground, once it's diluted.
pub inline fn Dilution.faint_layer_over(self, k: F32, s: F32, ground: F32) -> F32 {
  proved require is_in_range(k, s, ground) and @leaves_faint(depth_squared(k, s))
  claim 0.0 <= result <= 1.0
  claim if k == 0.0 and s == 0.0 { result == ground }

  z = depth_squared(k, s)
  (top, bottom) = @faint.at(z)
  proof faint_fraction_fits(@share, z)
  proof absorbs_less_than_all(k, s, top, bottom)
  reflect(k, s, ground, top, bottom)
}

pub inline fn Dilution.thin_layer_over(self, k: F32, s: F32, ground: F32) -> F32 {
  proved require is_in_range(k, s, ground) and @leaves_thin(depth_squared(k, s))
  claim 0.0 <= result <= 1.0
  claim if k == 0.0 and s == 0.0 { result == ground }

  z = depth_squared(k, s)
  (top, bottom) = @thin.at(z)
  proof thin_fraction_fits(@share, z)
  proof absorbs_less_than_all(k, s, top, bottom)
  reflect(k, s, ground, top, bottom)
}

// `top / bottom` is T times the share.
inline fn reflect(k: F32, s: F32, ground: F32, top: F32, bottom: F32) -> F32 {
  proved require is_in_range(k, s, ground) and 0.0 <= top <= 1e3 and 1.0 <= bottom <= 1e3
  proved require F64(k) * F64(top) <= 0.999999 * F64(bottom)
  claim 0.0 <= result <= 1.0
  claim if k == 0.0 and s == 0.0 and bottom == 1.0 { result == ground }

  veil = s * (1.0 - ground)

  // Near the smallest F32s a product is rounded so coarsely that it could outweigh the ground's own
  // light. So it's left out there, which changes the answer by less than 1e-30.
  absorbed = if ground < 1e-30 { 0.0 } else { ground * k }
  above = (veil - absorbed).mul_add(top, ground * bottom)
  below = (veil + k).mul_add(top, bottom)
  prove 0.0 <= veil <= max_depth
  prove above >= 0.0
  prove above <= below
  prove if k == 0.0 and s == 0.0 { veil - absorbed == 0.0 and veil + k == 0.0 }
  prove if k == 0.0 and s == 0.0 and bottom == 1.0 { above == ground and below == 1.0 }
  above / below
}

spec fn is_in_range(k: F32, s: F32, ground: F32) -> Bool {
  0.0 <= k <= max_depth and 0.0 <= s <= max_depth and 0.0 <= ground <= 1.0
}
