// Dilution ramps: each pigment alone, from its strongest wash to its palest.
import ./dilutions
import ./paint { Reflectance, Wash }
import ./palette { Palette }
import ./sheet { Cell, Grid, Scale, Sheet, body_top, caption, margin, percent, widest_caption }
import ./spectrum { band_count }

const swatch_width = 96
const height_on_paper = 40
const height_on_ink = 12
const gap = 12
const row_height = height_on_paper + height_on_ink + gap

// Passes `add` the bytes of the file, and returns the number of swatches.
pub fn write<E>(palette: Palette, scale: Scale, add: fn([u8]) fails E) -> Int {
  explanation = "Each pigment thinned with water. The strip under it is on black ink, to show how much it covers."
  var sheet = Sheet(palette.paper, scale, "Dilution ramps", explanation)
  ink = Reflectance.of([0.02; band_count]) else panic("it's in range")
  (left, top) = (margin + widest_caption(palette.tubes) + 12, body_top + 26)

  strengths = scale.strengths()
  for column, strength in strengths {
    sheet.label_column(
      left + column * swatch_width,
      swatch_width,
      body_top,
      percent(strength),
      :normal,
    )
  }

  for row, tube in palette.tubes {
    sheet.label_row(margin, top + row * row_height, height_on_paper, caption(tube), :normal)
  }

  var heights = [height_on_paper, height_on_ink, gap].repeat(palette.tubes.size)
  heights.pop()
  grid = Grid { left, top, widths: List.filled(strengths.size, swatch_width), heights }
  series = dilutions.series(strengths)
  sheet.write(grid, add, row => {
    if row % 3 == 2 { return List.filled(strengths.size, sheet.bare()) }
    ground = if row % 3 == 0 { palette.paper } else { ink }
    dilutions.paint_apart(
      [Wash.of(palette.tubes[row / 3].pigment, scale.strongest)],
      series,
      ground,
    )
      .list()
      .map(Cell.of)
  })

  2 * palette.tubes.size * strengths.size
}
