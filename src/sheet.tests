import ./samples { flat_ground, flat_pigment }
import ./spectrum { band_count }
import ./viewer { view }

test "strengths fall from 100% to a 16th" {
  expect Scale { strongest: 1.0, strength_count: 1, ratio_count: 2 }.strengths().map(percent)
    == ["100%"]
  expect Scale { strongest: 1.0, strength_count: 3, ratio_count: 2 }.strengths().map(percent)
    == ["100%", "25%", "6.3%"]
}

test "a long name is cut" {
  tube = Tube { number: 7, name: "é".repeat(33), pigment: flat_pigment(0.0, 0.0) }
  expect caption(tube) == "7 {"é".repeat(29)}..."
}

test "swatches reach the picture, with a dot on one that's beyond the screen" {
  var bands = [F32(0); band_count]
  bands[14] = 1.0
  pure_green = Reflectance.of(bands) else panic("it's in range")

  sheet = Sheet.blank(on_screen(flat_ground(1.0)).color)
  var file = List<u8>()
  grid = Grid { left: 0, top: 1, widths: [8, 8], heights: [8] }
  sheet.write(
    grid,
    bytes => file.extend(bytes),
    _ => [on_screen(flat_ground(0.18)), on_screen(pure_green)],
  )
  pixels = view(file)[1..]

  (gray, green) = (Color { red: 118, green: 118, blue: 118 }, on_screen(pure_green).color)
  expect pixels.sum(row => row.count(pixel => pixel == gray)) == 64
  expect pixels.sum(row => row.count(pixel => pixel == green)) == 64 - 9
  expect pixels[0][7] == gray and pixels[0][8] == green and pixels[8][0] == sheet.paper
}
