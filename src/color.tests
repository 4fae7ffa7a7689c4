import random
import ./paint { Wash }
import ./plain
import ./materials { any_ground, any_pigment, any_size, flat_ground }
import ./spectrum { wavelength }

// Reflects all of the light from one wavelength to another, and none of the rest.
fn window(from: F64, to: F64) -> Reflectance {
  var bands = [F32(0); band_count]
  for band in 0..band_count {
    bands[band] = if from <= wavelength(band) <= to { 1.0 } else { 0.0 }
  }

  Reflectance.of(bands) else panic("it's in range")
}

fn gray(level: u8) -> ScreenColor {
  ScreenColor { color: Color { red: level, green: level, blue: level }, is_beyond_screen: false }
}

test "a flat spectrum is a neutral gray" {
  expect on_screen(flat_ground(0.0)) == gray(0)
  expect on_screen(flat_ground(0.18)) == gray(118)
  expect on_screen(flat_ground(1.0)) == gray(255)
}

test "long waves look red, middle ones green and short ones blue" {
  (red, green, blue) = (window(600.0, 770.0), window(500.0, 560.0), window(380.0, 480.0))
  expect on_screen(red).color is Color { red: 200..=255, green: 0..=60, blue: 0..=60 }
  expect on_screen(green).color is Color { red: 0..=60, green: 200..=255, blue: 0..=130 }

  // This blue has half the luminance of a screen's, and keeps it.
  expect on_screen(blue).color is Color { red: 0..=100, green: 0..=60, blue: 170..=190 }
}

test "an orange that's too bright for a screen stays orange, and doesn't turn peach" {
  orange = on_screen(window(560.0, 770.0))
  expect orange.is_beyond_screen and orange.color is Color { red: 255, green: 120..=160, blue: 0 }
}

test "a surface that's all but black is black" {
  var bands = [F32(0); band_count]
  bands[each(0..band_count)] = each(1e-45, 1e-43, 1e-40, 1e-30)
  expect on_screen(Reflectance.of(bands) else panic("it's in range")) == gray(0)
}

test "the lookup gives the nearest level" {
  for step in 0..=50_000 {
    linear = F32(step) / 50_000.0
    expect (F64(nearest_level(linear)) - plain.level(F64(linear))).abs() <= 0.5001
  }
}

test "the most vivid surfaces match the plain version, and are flagged if a screen lacks them" {
  for first in 0..band_count {
    for last in first..band_count {
      surface = window(wavelength(first), wavelength(last))
      exact = surface.bands.map(band => F64(band))
      shown = on_screen(surface)
      expect plain.is_color_of(shown.color, exact)
      expect shown.is_beyond_screen == plain.linear_rgb(exact).any(v => v < -0.002 or v > 1.002)
    }
  }
}

test "any wash's color matches the plain version" (seed: u32) {
  var rng = random.new(seed)
  (pigment, amount, paper) = (any_pigment(edit rng), any_size(edit rng), any_ground(edit rng))
  shown = on_screen(Wash.of(pigment, amount).over(paper))
  expect plain.is_color_of(shown.color, plain.painted(paper.bands, [[(pigment, F64(amount))]]))
}

test "many colors at once are what each is alone" (seed: u32, count: u8, start: u8, end: u8) {
  var rng = random.new(seed)
  surfaces = List.filled_by(count, _ => {
    from = 380.0 + 300.0 * rng.float()
    if rng.below(8) == 0 { window(from, from + 80.0) } else { any_ground(edit rng) }
  })

  swatches = all_on_screen(count, index => surfaces[index])
  alone = surfaces.map(on_screen)
  expect swatches.list() == alone

  first = min(start, count)
  size = min(min(Int(end), count - first), flags_at_once)
  expect swatches.beyond_from(first, size)
    == List.filled_by(size, n => u64(Int(alone[first + n].is_beyond_screen)) << n).sum()
}

test "a color is six hex digits, in either case, with or without a #" {
  expect Color.from_hex(each("0b49Fa", "#0B49fA")) == Color { red: 11, green: 73, blue: 250 }
  expect Color { red: 11, green: 73, blue: 250 }.hex() == "#0b49fa"
  for wrong in [
    "", "#", "#c96", "c2968", "c296820", "#c29682ff", "##c29682", "##c2968", "c29682#", "c2968g",
    "+c2968", "-c2968", "0xc296", "c2_968", " c29682", "c2968 ", "c296é", "orange",
  ] {
    expect Color.from_hex(wrong) is none
  }
}

test "a printed color reads back" (shown: Color) { expect Color.from_hex(shown.hex()) == shown }
