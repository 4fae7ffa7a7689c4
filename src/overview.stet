// The classic mixing chart, with every pair of pigments on one sheet. Each square leans toward its
// row's pigment, so the two sides of the diagonal differ.
import ./dilutions
import ./lettering { Style }
import ./paint { Wash }
import ./palette { Palette }
import ./sheet { Cell, Grid, Scale, Sheet, body_top, caption, margin, percent, widest_caption }

const column_share = 1.0 / 3.0

// Each square has a band for each of these strengths.
const strengths: List<F64> = [1.0, 0.3]
const band_height = 24
const square_size = strengths.size * band_height
const gap = 6
const pitch = square_size + gap

// Passes `add` the bytes of the file, and returns the number of swatches.
pub fn write<E>(palette: Palette, scale: Scale, add: fn([u8]) fails E) -> Int {
  explanation = "Two parts of the row's pigment, mixed with one part of the column's."
  var sheet = Sheet(palette.paper, scale, "Mixing chart", explanation)
  names_size = widest_caption(palette.tubes) + 8
  (left, top) = (margin + names_size + Style.small.width("100%") + 4, body_top + names_size)

  var grid = Grid { left, top, widths: [], heights: [] }
  for row, tube in palette.tubes {
    sheet.label_row(margin, top + row * pitch, square_size, caption(tube), :normal)
    sheet.label_narrow_column(left + row * pitch, square_size, top - 8, caption(tube), :normal)
    if row > 0 {
      grid.widths.push(gap)
      grid.heights.push(gap)
    }

    grid.widths.push(square_size)
    for band, strength in strengths {
      y = top + row * pitch + band * band_height
      sheet.label_row(margin + names_size, y, band_height, percent(strength), :small)
      grid.heights.push(band_height)
    }
  }

  (row_amount, column_amount) = scale.amounts(column_share)
  sheet.write(grid, add, row => {
    var cells = List.filled(grid.widths.size, sheet.bare())
    strength = strengths.get(row % (strengths.size + 1)) else return cells
    first = palette.tubes[row / (strengths.size + 1)]
    washes = palette.tubes.map(
      second => Wash.mixed(first.pigment, row_amount, second.pigment, column_amount)
    )
    mixtures = dilutions.paint_apart(washes, dilutions.series([strength]), palette.paper)
    for column in 0..mixtures.count { cells[2 * column] = Cell.of(mixtures.at(column)) }
    cells
  })

  palette.tubes.size * palette.tubes.size * strengths.size
}
