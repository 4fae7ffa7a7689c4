import ./plain

fn is_at(hex: Str, lightness: F64, a: F64, b: F64) -> Bool {
  lab = Lab.of(Color.from_hex(hex) else panic("it's a color"))
  lab.distance_squared(Lab { lightness, a, b }).sqrt() < 0.03
}

test "the screen's corners and its middle gray have their published places" {
  expect is_at("000000", 0.0, 0.0, 0.0) and is_at("ffffff", 100.0, 0.0, 0.0)
  expect is_at("808080", 53.59, 0.0, 0.0)
  expect is_at("ff0000", 53.24, 80.09, 67.20)
  expect is_at("00ff00", 87.73, -86.18, 83.18)
  expect is_at("0000ff", 32.30, 79.19, -107.86)
}

test "distances match the plain version, among darks too" (first: Color, second: Color) {
  dark = Color { red: second.red / 8, green: second.green / 8, blue: second.blue / 8 }
  for other in [second, dark] {
    distance = Lab.of(first).distance_squared(Lab.of(other)).sqrt()
    expect distance.is_near(plain.distance(first, other), 1e-9)
  }
}
