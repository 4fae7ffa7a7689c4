// Turns a reflectance into the sRGB color that it has in daylight.
import ./cie
import ./paint { Reflectance }
import ./spectrum { Spectrum, band_count }

pub data Color { red: u8, green: u8, blue: u8 }

// `is_beyond_screen` says that the real color is more vivid than `color`, which stands in for it.
pub data ScreenColor { color: Color, is_beyond_screen: Bool }

// A color that a screen misses by less than this much of white isn't reported as beyond it.
const gamut_tolerance: F32 = 0.002

// Returns the nearest thing that a screen can show. Cutting off one channel would shift the hue.
// So a color that's too pure is moved toward the gray of the same luminance, and one that's too
// bright is dimmed, each just until it fits.
pub fn on_screen(reflectance: Reflectance) -> ScreenColor {
  (red, green, blue) = linear_rgb(reflectance)
  (low, high) = (min(red, min(green, blue)), max(red, max(green, blue)))
  if low >= 0.0 and high <= 1.0 {
    return ScreenColor { color: encode(red, green, blue), is_beyond_screen: false }
  }

  // Each channel c becomes c * gain + lift.
  gray = 0.2126 * red + 0.7152 * green + 0.0722 * blue
  kept = if low < 0.0 { gray / (gray - low) } else { 1.0 }
  dimming = max(1.0, gray + kept * (high - gray))
  (gain, lift) = (kept / dimming, (1.0 - kept) * gray / dimming)
  ScreenColor {
    color: encode(red * gain + lift, green * gain + lift, blue * gain + lift),
    is_beyond_screen: low < -gamut_tolerance or high > 1.0 + gamut_tolerance,
  }
}

// Returns what each band adds to one channel, given that channel's row of the matrix from XYZ to
// sRGB. The weights add up to 1, so that a flat spectrum is a neutral gray.
fn channel_weights(x: F64, y: F64, z: F64) -> Spectrum {
  responses = cie.bands.map(band => (x * band.x + y * band.y + z * band.z) * band.daylight)
  total = responses.sum()
  var weights = [F32(0); band_count]
  for band, response in responses { weights[band] = F32(response / total) }
  weights
}

const red_weights = channel_weights(3.2406, -1.5372, -0.4986)
const green_weights = channel_weights(-0.9689, 1.8758, 0.0415)
const blue_weights = channel_weights(0.0557, -0.2040, 1.0570)

simd fn linear_rgb(reflectance: Reflectance) -> (F32, F32, F32) {
  (
    weighted_sum(reflectance.bands, red_weights),
    weighted_sum(reflectance.bands, green_weights),
    weighted_sum(reflectance.bands, blue_weights),
  )
}

// Keeps eight running sums, one in each lane of a vector.
inline fn weighted_sum(bands: Spectrum, weights: Spectrum) -> F32 {
  var sums = [F32(0); 8]
  for group in 0..band_count / 8 {
    for lane in 0..8 {
      sums[lane] += bands[8 * group + lane] * weights[8 * group + lane]
    }
  }

  ((sums[0] + sums[4]) + (sums[2] + sums[6])) + ((sums[1] + sums[5]) + (sums[3] + sums[7]))
}

fn encode(red: F32, green: F32, blue: F32) -> Color {
  Color { red: nearest_level(red), green: nearest_level(green), blue: nearest_level(blue) }
}

// sRGB's curve is looked up, since a `pow` for each channel would cost more than the whole swatch.
// The range from 0 to 1 is cut into steps so fine that the level changes at most once in each.
const step_count = 4096

data Step { level: u8, next_level_from: F32 }

const steps: List<Step> = make_steps()

fn make_steps() -> List<Step> {
  var made = List<Step>(), level: u8 = 0
  for step in 0..=step_count {
    if end_of_level(level) <= F64(step) / F64(step_count) { level += 1 }
    made.push(Step { level, next_level_from: F32(end_of_level(level)) })
  }

  made
}

// Returns the linear value that's halfway from this level to the next, on sRGB's curve.
fn end_of_level(level: u8) -> F64 {
  encoded = (F64(level) + 0.5) / 255.0
  if encoded <= 0.04045 { encoded / 12.92 } else { ((encoded + 0.055) / 1.055).pow(2.4) }
}

fn nearest_level(linear: F32) -> u8 {
  step = steps[(linear * F32(step_count)).to_int_clamped(0, step_count)]
  step.level + u8(Int(linear >= step.next_level_from))
}
