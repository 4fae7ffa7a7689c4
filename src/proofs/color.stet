// The order in which a reflectance's bands are added up, and why equal bands give the same color.
// The last takes some steps, since 0 and -0 are equal without being the same number.
part of color

// What one lane of a vector adds up: every eighth band, each times its weight.
pub spec fn dot(bands: [F32; 5], shares: [F32; 5]) -> F32 {
  two = bands[1].mul_add(shares[1], bands[0] * shares[0])
  bands[4].mul_add(shares[4], bands[3].mul_add(shares[3], bands[2].mul_add(shares[2], two)))
}

pub spec fn in_lane(bands: Spectrum, lane: Int) -> [F32; 5] {
  require 0 <= lane < 8

  [bands[lane], bands[8 + lane], bands[16 + lane], bands[24 + lane], bands[32 + lane]]
}

pub spec fn lane_sum(surface: Reflectance, channel: Int, lane: Int) -> F32 {
  require 0 <= channel < 3, 0 <= lane < 8

  dot(in_lane(surface.bands, lane), in_lane(weights[channel], lane))
}

pub spec fn lane_sums(surface: Reflectance, channel: Int) -> [F32; 8] {
  require 0 <= channel < 3

  [
    lane_sum(surface, channel, 0),
    lane_sum(surface, channel, 1),
    lane_sum(surface, channel, 2),
    lane_sum(surface, channel, 3),
    lane_sum(surface, channel, 4),
    lane_sum(surface, channel, 5),
    lane_sum(surface, channel, 6),
    lane_sum(surface, channel, 7),
  ]
}

// The two are equal, and far from overflowing.
pub spec fn are_alike(a: F32, b: F32, limit: F32) -> Bool { a == b and -limit <= a <= limit }

pub proof fn equal_dots(a: [F32; 5], a_shares: [F32; 5], b: [F32; 5], b_shares: [F32; 5]) {
  require every i in 0..5 {
    are_alike(a[i], b[i], 1.0) and are_alike(a_shares[i], b_shares[i], 1.0)
  }

  claim are_alike(dot(a, a_shares), dot(b, b_shares), 6.0)

  (a1, b1) = (a[0] * a_shares[0], b[0] * b_shares[0])
  prove are_alike(a1, b1, 1.1)
  (a2, b2) = (a[1].mul_add(a_shares[1], a1), b[1].mul_add(b_shares[1], b1))
  prove are_alike(a2, b2, 2.2)
  (a3, b3) = (a[2].mul_add(a_shares[2], a2), b[2].mul_add(b_shares[2], b2))
  prove are_alike(a3, b3, 3.3)
  (a4, b4) = (a[3].mul_add(a_shares[3], a3), b[3].mul_add(b_shares[3], b3))
  prove are_alike(a4, b4, 4.4)
}

pub proof fn equal_totals(a: [F32; 8], b: [F32; 8]) {
  require every i in 0..8 { are_alike(a[i], b[i], 6.0) }
  claim total(a) == total(b)

  prove are_alike(a[0] + a[1], b[0] + b[1], 12.0)
  prove are_alike(a[2] + a[3], b[2] + b[3], 12.0)
  prove are_alike(a[4] + a[5], b[4] + b[5], 12.0)
  prove are_alike(a[6] + a[7], b[6] + b[7], 12.0)
  prove are_alike((a[0] + a[1]) + (a[2] + a[3]), (b[0] + b[1]) + (b[2] + b[3]), 24.0)
  prove are_alike((a[4] + a[5]) + (a[6] + a[7]), (b[4] + b[5]) + (b[6] + b[7]), 24.0)
}

pub proof fn equal_lights_look_alike(a: Light, b: Light) {
  require a[0] == b[0], a[1] == b[1], a[2] == b[2]
  claim color_of(a) == color_of(b)

  prove identical(a[0] + 0.0, b[0] + 0.0)
  prove identical(a[1] + 0.0, b[1] + 0.0)
  prove identical(a[2] + 0.0, b[2] + 0.0)
}

pub proof fn equal_surfaces_look_alike(a: Reflectance, b: Reflectance) {
  require every band in 0..band_count { a.bands[band] == b.bands[band] }
  claim color_of(light_of(a)) == color_of(light_of(b))

  prove every channel in 0..3 {
    every lane in 0..8 {
      are_alike(lane_sum(a, channel, lane), lane_sum(b, channel, lane), 6.0)
    }
  } by {
    equal_dots(
      in_lane(a.bands, lane),
      in_lane(weights[channel], lane),
      in_lane(b.bands, lane),
      in_lane(weights[channel], lane),
    )
  }

  equal_totals(lane_sums(a, 0), lane_sums(b, 0))
  equal_totals(lane_sums(a, 1), lane_sums(b, 1))
  equal_totals(lane_sums(a, 2), lane_sums(b, 2))
  equal_lights_look_alike(light_of(a), light_of(b))
}
