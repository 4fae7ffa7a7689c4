// Dilution ramps: each pigment alone, from its strongest wash to its palest.
import ./dilutions
import ./paint { Reflectance, Wash }
import ./palette { Palette }
import ./sheet { Cell, Grid, Scale, Sheet, body_top, caption, margin, percent, widest_caption }
import ./spectrum { band_count }

const swatch_width = 96
const height_on_paper = 40
const height_on_ink = 12
const gap = 12
const ramp_height = height_on_paper + height_on_ink + gap

// The percentages above the ramps take this much room.
const heading_height = 26

// A row of the grid. A painted one has the index of its pigment.
type Row = on_paper(Int) | on_ink(Int) | gap

table row_height(row: Row) -> Int {
  :on_paper(_) => height_on_paper
  :on_ink(_)   => height_on_ink
  :gap         => gap
}

// Passes `add` the bytes of the file, and returns the number of swatches.
pub fn write<E>(palette: Palette, scale: Scale, add: fn([u8]) fails E) -> Int {
  explanation = "Each pigment thinned with water. The strip under it is on black ink, to show how much it covers."
  var sheet = Sheet(palette.paper, scale, "Dilution ramps", explanation)
  ink = Reflectance.of([0.02; band_count]) else panic("it's in range")
  (left, top) = (margin + widest_caption(palette.tubes) + gap, body_top + heading_height)

  strengths = scale.strengths()
  for column, strength in strengths {
    sheet.label_column(
      left + column * swatch_width,
      swatch_width,
      body_top,
      percent(strength),
      :normal,
    )
  }

  var rows = List<Row>()
  for index, tube in palette.tubes {
    sheet.label_row(margin, top + index * ramp_height, height_on_paper, caption(tube), :normal)
    if index > 0 { rows.push(:gap) }
    rows.extend([Row.on_paper(index), :on_ink(index)])
  }

  widths = List.filled(strengths.size, swatch_width)
  series = dilutions.series(strengths)
  sheet.write(Grid { left, top, widths, heights: rows.map(row_height) }, add, row => {
    (index, ground) = match rows[row] {
      :on_paper(pigment) => (pigment, palette.paper)
      :on_ink(pigment) => (pigment, ink)
      :gap => return List.filled(widths.size, sheet.bare())
    }

    wash = Wash.of(palette.tubes[index].pigment, scale.strongest)
    dilutions.paint_apart([wash], series, ground).list().map(Cell.of)
  })

  2 * palette.tubes.size * strengths.size
}
