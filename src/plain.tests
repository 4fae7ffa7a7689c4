// The plain version, which the tests compare the program with. It follows the textbook, one
// wavelength at a time and in F64, and shares no arithmetic with the program.
import ./cie
import ./color { Color, ScreenColor }
import ./paint { Pigment }
import ./spectrum { band_count }

// The pigments in one wash, each with its amount.
pub type Ingredients = List<(Pigment, F64)>

// Returns the reflectance and the transmittance of a layer with nothing beneath it.
fn layer_alone(k: F64, s: F64) -> (F64, F64) {
  if s == 0.0 { return (0.0, (-k).exp()) }
  if k == 0.0 { return (s / (1.0 + s), 1.0 / (1.0 + s)) }

  a = 1.0 + k / s
  b = (k / s * (k / s + 2.0)).sqrt()
  (1.0 / (a + b / (b * s).tanh()), b / (a * (b * s).sinh() + b * (b * s).cosh()))
}

// Adds the light that bounces between the layer and the ground any number of times.
pub fn layer_over(k: F64, s: F64, ground: F64) -> F64 {
  (reflected, transmitted) = layer_alone(k, s)
  reflected + transmitted * transmitted * ground / (1.0 - reflected * ground)
}

// Returns the reflectance in each band once the washes are laid on the ground, first to last.
pub fn painted(ground: [F32], washes: [Ingredients]) -> List<F64> {
  List.filled_by(band_count, band => {
    var reflectance = F64(ground[band])
    for wash in washes {
      var k = 0.0, s = 0.0
      for (pigment, amount) in wash {
        k += F64(pigment.absorption[band]) * amount
        s += F64(pigment.scattering[band]) * amount
      }

      reflectance = layer_over(k, s, reflectance)
    }

    reflectance
  })
}

// Returns the linear red, green and blue, which may be outside 0 to 1.
pub fn linear_rgb(reflectance: [F64]) -> List<F64> {
  white = unbalanced_rgb(List.filled(band_count, 1.0))
  rgb = unbalanced_rgb(reflectance)
  List.filled_by(3, channel => rgb[channel] / white[channel])
}

fn unbalanced_rgb(reflectance: [F64]) -> [F64; 3] {
  var x = 0.0, y = 0.0, z = 0.0
  for index, band in cie.bands {
    light = reflectance[index] * band.daylight
    (x, y, z) = (x + light * band.x, y + light * band.y, z + light * band.z)
  }

  [
    3.2406 * x - 1.5372 * y - 0.4986 * z,
    -0.9689 * x + 1.8758 * y + 0.0415 * z,
    0.0557 * x - 0.2040 * y + 1.0570 * z,
  ]
}

// Returns a linear value on sRGB's scale of 0 to 255, before rounding.
pub fn level(linear: F64) -> F64 {
  255.0 * if linear <= 0.0031308 { 12.92 * linear } else { 1.055 * linear.pow(1.0 / 2.4) - 0.055 }
}

// Returns the three levels on a screen. It adds gray of the same luminance until no channel is
// negative, finding how much by halving, and then dims the color until none is above 1.
pub fn levels(reflectance: [F64]) -> List<F64> {
  var rgb = linear_rgb(reflectance)
  if rgb.any(value => value < 0.0) {
    gray = 0.2126 * rgb[0] + 0.7152 * rgb[1] + 0.0722 * rgb[2]
    var kept = 0.0, stride = 0.5
    for _ in 0..30 {
      if rgb.all(value => gray + (kept + stride) * (value - gray) >= 0.0) { kept += stride }
      stride /= 2.0
    }

    rgb = rgb.map(value => gray + kept * (value - gray))
  }

  brightest = max(rgb[0], max(rgb[1], rgb[2]))
  rgb.map(value => level(if brightest > 1.0 { value / brightest } else { value }))
}

// Each channel has to be the nearest level, unless it's almost exactly between two.
pub fn is_color_of(shown: Color, reflectance: [F64]) -> Bool {
  exact = levels(reflectance)
  channels = [shown.red, shown.green, shown.blue]
  every channel in 0..3 { (F64(channels[channel]) - exact[channel]).abs() <= 0.51 }
}

// A swatch also needs its dot if a screen lacks its color, unless that's too close to call.
pub fn is_swatch_of(shown: ScreenColor, reflectance: [F64]) -> Bool {
  excess = linear_rgb(reflectance).map(value => max(-value, value - 1.0)).max() else 0.0
  is_color_of(shown.color, reflectance)
    and (shown.is_beyond_screen == (excess > 0.002) or excess.is_near(0.002, 2e-6))
}

fn linear_of(color: Color) -> List<F64> {
  [color.red, color.green, color.blue].map(whole => {
    value = F64(whole) / 255.0
    if value <= 0.04045 { value / 12.92 } else { ((value + 0.055) / 1.055).pow(2.4) }
  })
}

// Returns L*, a* and b*, by the sRGB standard and the CIE's formulas.
fn cielab(rgb: [F64]) -> List<F64> {
  f = [
    (0.4124 * rgb[0] + 0.3576 * rgb[1] + 0.1805 * rgb[2]) / 0.9505,
    0.2126 * rgb[0] + 0.7152 * rgb[1] + 0.0722 * rgb[2],
    (0.0193 * rgb[0] + 0.1192 * rgb[1] + 0.9505 * rgb[2]) / 1.089,
  ].map(t => {
    delta = 6.0 / 29.0
    if t > delta.powi(3) { t.pow(1.0 / 3.0) } else { t / (3.0 * delta * delta) + 4.0 / 29.0 }
  })

  [116.0 * f[1] - 16.0, 500.0 * (f[0] - f[1]), 200.0 * (f[1] - f[2])]
}

// Returns ΔE 1976.
pub fn distance(first: Color, second: Color) -> F64 { distance_from(linear_of(first), second) }

// The same, from a linear red, green and blue that a screen may not have.
pub fn distance_from(rgb: [F64], color: Color) -> F64 {
  (a, b) = (cielab(rgb), cielab(linear_of(color)))
  List.filled_by(3, axis => (a[axis] - b[axis]).powi(2)).sum().sqrt()
}
