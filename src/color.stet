// Turns a reflectance into the sRGB color that it has in daylight.
part proofs/color

import ./cie
import ./paint { Reflectance }
import ./spectrum { Spectrum, band_count, greater, lesser }

pub data Color { red: u8, green: u8, blue: u8 }

// Reads six hex digits, in either case, with or without a # before them.
pub fn Color.from_hex(text: Str) -> Color? {
  digits = text.trim_prefix("#")
  if digits.size != 6 { return none }
  number = try digits.parse_digits(16)
  Color { red: u8(number / 65_536), green: u8(number / 256 % 256), blue: u8(number % 256) }
}

pub fn Color.hex(self) -> Text { "#{@red.hex(2)}{@green.hex(2)}{@blue.hex(2)}" }

// `is_beyond_screen` says that the real color is more vivid than `color`, which stands in for it.
// That's a fact about the paint. Whether a chart marks it with a dot is up to the chart's `Cell`.
pub data ScreenColor { color: Color, is_beyond_screen: Bool }

// Linear red, green and blue, which may be outside 0 to 1. The fourth number is only padding.
pub type Light = [F32; 4]

// Colors are worked out this many at a time, one in each lane of a vector.
pub const batch_size = 16

// Many colors, kept compactly. `levels` has all of the reds, then the greens and then the blues,
// each padded to a whole batch, and a block to spare. `beyond` has a bit for each color that's
// beyond the screen.
pub data Swatches { count: Size, channel_size: Size, levels: List<u8>, beyond: List<u8> }

pub inline fn Swatches.black(count: Size) -> Swatches {
  channel_size = count.round_up(batch_size)
  levels = List.filled(3 * channel_size + block_size, u8(0))
  Swatches { count, channel_size, levels, beyond: List.filled(channel_size / 8 + 8, 0) }
}

pub inline fn Swatches.at(self, index: Int) -> ScreenColor {
  require 0 <= index < @count

  size = @channel_size
  ScreenColor {
    color: Color {
      red: @levels[index],
      green: @levels[size + index],
      blue: @levels[2 * size + index],
    },
    is_beyond_screen: @beyond_from(index, 1) == 1,
  }
}

// The reds, greens and blues of a vector's worth of colors.
pub const block_size = 64
pub type Block = [[u8; block_size]; 3]

pub inline fn Color.block(self) -> Block {
  [[@red; block_size], [@green; block_size], [@blue; block_size]]
}

// Returns the colors from this index on. Any lanes after the last color mean nothing.
pub inline fn Swatches.block_at(self, index: Size) -> Block {
  var block = [[u8(0); block_size]; 3]
  for channel in 0..3 {
    block[channel].copy_from(@levels[channel * @channel_size + index..][..block_size])
  }

  block
}

// Returns a bit for each of `count` colors from this index on, which is set if it's beyond the
// screen.
pub inline fn Swatches.beyond_from(self, index: Size, count: Int) -> u64 {
  require 0 <= count <= flags_at_once

  (@beyond.load_le64(index >> 3) >> (index & 7)) & ((u64(1) << count) - 1)
}

pub const flags_at_once = 56

pub fn Swatches.list(self) -> List<ScreenColor> { List.filled_by(@count, index => @at(index)) }

// Returns black for each of this many colors, and for the rest of their last batch.
pub fn room_for(count: Size) -> List<Light> { List.filled(count.round_up(batch_size), [0.0; 4]) }

pub fn on_screen(reflectance: Reflectance) -> ScreenColor {
  claim result.color == color_of(light_of(reflectance))

  all_on_screen(1, _ => reflectance).at(0)
}

pub fn all_on_screen(count: Size, reflectance_at: fn(Int) -> Reflectance) -> Swatches {
  claim result.count == count
  claim every index in 0..count {
    if reflectance_at(index) returns surface { result.shows(index, color_of(light_of(surface))) }
  }

  Swatches.of(all_lights(count, reflectance_at), count)
}

// Returns the same, before it's fitted to a screen.
pub simd fn all_lights(count: Size, reflectance_at: fn(Int) -> Reflectance) -> List<Light> {
  claim result.size >= count
  claim every index in 0..count {
    if reflectance_at(index) returns surface { identical(result[index], light_of(surface)) }
  }

  var lights = room_for(count)
  for index in 0..count { lights[index] = light_of(reflectance_at(index)) }
  lights
}

// A color that a screen misses by less than this much of white isn't reported as beyond it.
const gamut_tolerance: F32 = 0.002

inline fn is_beyond_screen(red: F32, green: F32, blue: F32) -> Bool {
  (low, high) = (lesser(red, lesser(green, blue)), greater(red, greater(green, blue)))
  (low < -gamut_tolerance) | (high > 1.0 + gamut_tolerance)
}

// Returns the nearest thing that a screen can show. Cutting off one channel would shift the hue.
// So a color that's too pure is moved toward the gray of the same luminance, and one that's too
// bright is dimmed, each just until it fits.
inline fn fitted(red: F32, green: F32, blue: F32) -> [F32; 3] {
  (low, high) = (lesser(red, lesser(green, blue)), greater(red, greater(green, blue)))

  // Adding white brings the lowest channel up to 0, and the gain takes that luminance out again.
  gray = red.mul_add(0.2126, green.mul_add(0.7152, blue * 0.0722))
  white = greater(-low, 0.0)
  kept = gray / (gray + white)
  gain = lesser(if low < 0.0 { kept } else { 1.0 }, 1.0 / (high + white))
  [(red + white) * gain, (green + white) * gain, (blue + white) * gain]
}

spec fn level_of(light: Light, channel: Int) -> u8 {
  opaque

  require 0 <= channel < 3

  nearest_level(fitted(light[0] + 0.0, light[1] + 0.0, light[2] + 0.0)[channel])
}

// A swatch's color depends on its own light alone.
pub spec fn color_of(light: Light) -> Color {
  Color { red: level_of(light, 0), green: level_of(light, 1), blue: level_of(light, 2) }
}

pub spec fn Swatches.shows(self, index: Int, color: Color) -> Bool {
  0 <= index < @count
    and 2 * @channel_size + index < @levels.size
    and @levels[index] == color.red
    and @levels[@channel_size + index] == color.green
    and @levels[2 * @channel_size + index] == color.blue
}

pub simd fn Swatches.of(lights: [Light], count: Size) -> Swatches {
  require lights.size >= count.round_up(batch_size)
  claim result.count == count
  claim every index in 0..count { result.shows(index, color_of(lights[index])) }

  batch_count = count.ceil_div(batch_size)
  var swatches = Swatches.black(count)
  for number in 0..batch_count {
    (levels, flags) = batch_on_screen(lights.chunk(number, batch_size))
    for channel in 0..3 {
      swatches.levels.chunk(channel * batch_count + number, batch_size).copy_from(levels[channel])
    }

    swatches.beyond.store_le16(2 * number, flags)
  }

  swatches
}

// Returns each channel's levels, and a bit for each color that's beyond the screen.
inline fn batch_on_screen(batch: [Light]) -> ([[u8; batch_size]; 3], u16) {
  require batch.size == batch_size
  claim every channel in 0..3 {
    every lane in 0..batch_size { result.0[channel][lane] == level_of(batch[lane], channel) }
  }

  var linear = [[F32(0); batch_size]; 3], levels = [[u8(0); batch_size]; 3], flags: u16 = 0

  // Adding 0 turns -0 into 0, so that lights that are equal have the same bits.
  for channel in 0..3 {
    for lane in 0..batch_size { linear[channel][lane] = batch[lane][channel] + 0.0 }
  }

  var shown = [[F32(0); batch_size]; 3]
  for lane in 0..batch_size {
    (red, green, blue) = (linear[0][lane], linear[1][lane], linear[2][lane])
    flags |= if is_beyond_screen(red, green, blue) { u16(1) << lane } else { 0 }
    fit = fitted(red, green, blue)
    for channel in 0..3 { shown[channel][lane] = fit[channel] }
  }

  for channel in 0..3 {
    for lane in 0..batch_size { levels[channel][lane] = nearest_level(shown[channel][lane]) }
  }

  (levels, flags)
}

// Returns what each band adds to one channel, given that channel's row of the matrix from XYZ to
// sRGB. The weights add up to 1, so that a flat spectrum is a neutral gray.
fn channel_weights(x: F64, y: F64, z: F64) -> Spectrum {
  responses = cie.bands.map(band => (x * band.x + y * band.y + z * band.z) * band.daylight)
  total = responses.sum()
  var shares = [F32(0); band_count]
  for band, response in responses { shares[band] = F32(response / total) }
  shares
}

pub const weights: [Spectrum; 3] = [
  channel_weights(3.2406, -1.5372, -0.4986),
  channel_weights(-0.9689, 1.8758, 0.0415),
  channel_weights(0.0557, -0.2040, 1.0570),
]

pub inline fn light_of(reflectance: Reflectance) -> Light {
  [weighted_sum(reflectance, 0), weighted_sum(reflectance, 1), weighted_sum(reflectance, 2), 0.0]
}

// Keeps eight running sums, one in each lane of a vector. weighing.stet adds in the same order, so
// that a wash with no pigment rounds to the same color as the bare paper.
inline fn weighted_sum(reflectance: Reflectance, channel: Int) -> F32 {
  require 0 <= channel < 3
  claim identical(result, total(lane_sums(reflectance, channel)))

  (bands, shares) = (reflectance.bands, weights[channel])
  var sums = [F32(0); 8]
  for lane in 0..8 { sums[lane] = bands[lane] * shares[lane] }
  for group in 1..band_count / 8 {
    for lane in 0..8 {
      sums[lane] = bands[8 * group + lane].mul_add(shares[8 * group + lane], sums[lane])
    }
  }

  total(sums)
}

pub inline fn total(sums: [F32; 8]) -> F32 {
  ((sums[0] + sums[1]) + (sums[2] + sums[3])) + ((sums[4] + sums[5]) + (sums[6] + sums[7]))
}

// Item n is sRGB's factor for numbers whose exponent, as an F32 stores it, ends in those four bits.
// That covers 2^-15 to 2.
const octave_factors: [F32; 16] = make_octave_factors()

fn make_octave_factors() -> [F32; 16] {
  var factors = [F32(0); 16]
  for exponent in -15..=0 {
    factors[(exponent + 127) % 16] = F32(255.0 * 1.055 * (F64(exponent) / 2.4).exp2())
  }

  factors
}

// sRGB's curve has a power, which has no vector instruction. So the number is split into a power of
// two, which is looked up, and 1 + x. The polynomial is the closest of its degree to
// (1 + x)^(1/2.4), and is within 3e-8 of it.
inline fn nearest_level(linear: F32) -> u8 {
  bits = linear.bits()
  x = F32.from_bits((bits & 0x7f_ffff) | 0x3f80_0000) - 1.0
  power = x
    .mul_add(0.0015648877, -0.008220622)
    .mul_add(x, 0.02099892)
    .mul_add(x, -0.038142276)
    .mul_add(x, 0.063424675)
    .mul_add(x, -0.12144905)
    .mul_add(x, 0.41666333)
    .mul_add(x, 1.0)

  // Each has half a level added, so that dropping its fraction rounds it.
  curved = power.mul_add(octave_factors[Int((bits >> 23) & 15)], 0.5 - 255.0 * 0.055)
  straight = linear.mul_add(255.0 * 12.92, 0.5)
  u8((if linear > 0.0031308 { curved } else { straight }).to_int_clamped(0, 255))
}
