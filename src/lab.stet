// How far apart two colors look, in CIELAB.
import colors { srgb_to_linear }
import ./color { Color }

pub type Lab { lightness: F64, a: F64, b: F64 }

const linear_levels: List<F64> = List.filled_by(256, level => srgb_to_linear(F64(level) / 255.0))

// The rows of sRGB's matrix to XYZ. Each is divided by its sum, so the screen's white is the white.
const to_x = relative_to_white([0.4124, 0.3576, 0.1805])
const to_y = relative_to_white([0.2126, 0.7152, 0.0722])
const to_z = relative_to_white([0.0193, 0.1192, 0.9505])

fn relative_to_white(row: [F64; 3]) -> [F64; 3] {
  white = row[0] + row[1] + row[2]
  [row[0] / white, row[1] / white, row[2] / white]
}

pub fn Lab.of(color: Color) -> Lab { Lab.of_linear(linear(color)) }

pub inline fn linear(color: Color) -> [F64; 3] {
  [linear_levels[color.red], linear_levels[color.green], linear_levels[color.blue]]
}

// The red, green and blue may be outside 0 to 1.
pub inline fn Lab.of_linear(rgb: [F64; 3]) -> Lab {
  (x, y, z) = (response(to_x, rgb), response(to_y, rgb), response(to_z, rgb))
  Lab { lightness: 116.0 * y - 16.0, a: 500.0 * (x - y), b: 200.0 * (y - z) }
}

// CIELAB's curve is a cube root, with a straight part near black.
fn response(row: [F64; 3], rgb: [F64; 3]) -> F64 {
  share = row[0] * rgb[0] + row[1] * rgb[1] + row[2] * rgb[2]
  if share > 216.0 / 24389.0 { share.cbrt() } else { share * (841.0 / 108.0) + 4.0 / 29.0 }
}

// The square of ΔE 1976, which puts colors in the same order without a square root.
pub type DistanceSquared = F64 where it >= 0.0

pub fn Lab.distance_squared(self, other: Lab) -> DistanceSquared {
  (lightness, a, b) = (@lightness - other.lightness, @a - other.a, @b - other.b)
  lightness * lightness + a * a + b * b
}

// Rounds the distance itself to one decimal.
pub fn rounded(distance_squared: DistanceSquared) -> DistanceSquared {
  distance = (10.0 * distance_squared.sqrt()).round() / 10.0
  distance * distance
}
