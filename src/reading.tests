// Reads a sheet as a person would, by finding the labels that line up with a swatch. The chart
// tests work out what each swatch should look like from those labels alone.
import ./canvas { Sheet, Swatch }
import ./color { ScreenColor }
import ./layouts { Area, Label, Layout, body_top, margin }
import ./lettering { Style }
import ./paint { Pigment }
import ./palette { Palette }
import ./plain
import ./viewer { view }

pub const forty: [u8] = embed "../palettes/forty.csv"

// Returns a few unlike pigments from the forty.
pub fn small_palette() -> Palette {
  var few = palette.parse(forty) catch e { panic("{e.problem}") }
  few.tubes.retain(tube => tube.number is 3 | 15 | 23 | 34 | 40)
  few
}

// Returns the bytes that a chart writes.
pub fn bytes_written(write: fn(fn([u8])) -> Int) -> List<u8> {
  var file = List<u8>()
  _ = write(bytes => file.extend(bytes))
  file
}

// Takes each swatch's color from the picture, and checks that every other pixel is where the plain
// version would put it.
pub fn read_back(file: [u8], layout: Layout, palette: Palette) -> Sheet {
  pixels = view(file)
  swatches = layout.areas.map(area => {
    color = pixels[area.top][area.left]
    is_beyond_screen = pixels[area.top + 3][area.left + 3] != color
    Swatch { area, shown: ScreenColor { color, is_beyond_screen } }
  })

  sheet = Sheet { paper: pixels[0][0], labels: layout.labels, swatches }
  expect plain.is_color_of(sheet.paper, plain.painted(palette.paper.bands, []))
  expected = sheet.pixels(margin)
  expect pixels.size == expected.size
  expect pixels.common_prefix(expected).size == pixels.size
  sheet
}

fn area_of(label: Label) -> Area {
  (length, thickness) = (label.style.width(label.text), label.style.height())
  (width, height) = if label.direction is :upward {
    (thickness, length)
  } else {
    (length, thickness)
  }

  Area { left: label.left, top: label.top, width, height }
}

// Returns the label on the swatch's left that's most nearly level with it.
pub fn row_label(sheet: Sheet, swatch: Area, style: Style) -> Text {
  found = sheet.labels
    .filter(label => label.style == style and label.top >= body_top and label.left < swatch.left)
    .min_by(label => {
      area = area_of(label)
      ((2 * area.top + area.height - 2 * swatch.top - swatch.height).abs(), -area.left)
    })

  found?.text else panic("the row has no label")
}

// Returns the label above the swatch that's most nearly in line with it.
pub fn column_label(sheet: Sheet, swatch: Area, style: Style) -> Text {
  found = sheet.labels
    .filter(label => label.style == style and body_top <= label.top < swatch.top)
    .min_by(label => {
      area = area_of(label)
      ((2 * area.left + area.width - 2 * swatch.left - swatch.width).abs(), -area.top)
    })

  found?.text else panic("the column has no label")
}

pub fn pigment_labeled(palette: Palette, label: Str) -> Pigment {
  found = palette.tubes.first_where(tube => label == "{tube.number} {tube.name}")
  found?.pigment else panic("no pigment is labeled {label}")
}

// Labels are rounded, so the tests keep to exact ones and this one.
pub fn share_labeled(label: Str) -> F64 {
  if label == "6.3%" { return 1.0 / 16.0 }
  (label.trim_suffix("%").to_float() else panic("{label} isn't a percentage")) / 100.0
}

fn overlap(a: Area, b: Area) -> Bool {
  a.left < b.left + b.width
    and b.left < a.left + a.width
    and a.top < b.top + b.height
    and b.top < a.top + a.height
}

// No label covers a swatch or another label.
pub fn is_legible(sheet: Sheet) -> Bool {
  areas = sheet.labels.map(area_of)
  areas.all(
    area => areas.count(other => overlap(area, other)) == 1
      and not sheet.swatches.any(swatch => overlap(area, swatch.area))
  )
}
