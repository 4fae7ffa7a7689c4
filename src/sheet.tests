import ./dilutions
import ./materials { flat_ground, flat_pigment }
import ./spectrum { band_count }
import ./viewer { view }

test "strengths fall from 100% to a 16th" {
  expect Scale { strongest: 1.0, strength_count: 1, ratio_count: 2 }.strengths().map(percent)
    == ["100%"]
  expect Scale { strongest: 1.0, strength_count: 3, ratio_count: 2 }.strengths().map(percent)
    == ["100%", "25%", "6.3%"]
}

// The plain layouts share these with the program, so they're checked here at every count.
fn expect_label(share: F64) {
  said = percent(share).trim_suffix("%").to_float() else panic("it's a number")
  expect (said - 100.0 * share).abs() <= if share < 0.0995 { 0.050001 } else { 0.500001 }
}

test "any number of strengths are even steps, are a series, and have true labels" {
  for count in 2..=256 {
    strengths = Scale { strongest: 1.0, strength_count: count, ratio_count: 2 }.strengths()
    expect dilutions.series(strengths).size == count
    expect strengths[0] == 1.0 and strengths[count - 1] == 0.0625
    for step in 1..count {
      expect (strengths[step - 1] / strengths[step]).powi(count - 1).is_near(16.0, 1e-9)
      expect_label(strengths[step])
    }
  }
}

test "any number of ratios are even steps, keep the total amount, and have true labels" {
  for count in 2..=256 {
    scale = Scale { strongest: 3.0, strength_count: 1, ratio_count: count }
    expect scale.ratios().size == count
    for step, ratio in scale.ratios() {
      (first, second) = scale.amounts(ratio)
      expect (F64(second) * F64(count - 1)).is_near(3.0 * F64(step), 1e-4)
      expect (first + second).is_near(3.0, 1e-6)
      expect_label(ratio)
    }
  }
}

test "a long name is cut" {
  tube = Tube { number: 7, name: "é".repeat(33), pigment: flat_pigment(0.0, 0.0) }
  expect caption(tube) == "7 {"é".repeat(29)}..."
}

test "swatches reach the picture, with a dot on one that's beyond the screen" {
  var bands = [F32(0); band_count]
  bands[14] = 1.0
  pure_green = Reflectance.of(bands) else panic("it's in range")

  sheet = Sheet.blank(on_screen(flat_ground(1.0)).color)
  var file = List<u8>()
  grid = Grid { left: 0, top: 1, widths: [8, 8], heights: [8] }
  sheet.write(
    grid,
    bytes => file.extend(bytes),
    _ => [flat_ground(0.18), pure_green].map(ground => Cell.of(on_screen(ground))),
  )
  pixels = view(file)[1..]

  (gray, green) = (Color { red: 118, green: 118, blue: 118 }, on_screen(pure_green).color)
  expect pixels.sum(row => row.count(pixel => pixel == gray)) == 64
  expect pixels.sum(row => row.count(pixel => pixel == green)) == 64 - 9
  expect pixels[0][7] == gray and pixels[0][8] == green and pixels[8][0] == sheet.paper
}
