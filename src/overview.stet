// The classic mixing chart, with every pair of pigments on one sheet. Each square leans toward its
// row's pigment, so the two sides of the diagonal differ.
import ./dilutions
import ./paint { Wash }
import ./palette { Palette }
import ./sheet {
  Cell, Grid, Scale, Sheet, body_top, caption, caption_gap, margin, percent, percent_room,
  widest_caption,
}

const column_share = 1.0 / 3.0

// Each square has a band for each of these strengths.
const strengths: List<F64> = [1.0, 0.3]
const band_height = 24
const square_size = strengths.size * band_height
const gap = 6
const pitch = square_size + gap

// The grid's rows and columns. Those that are painted have the index of their pigment.
type Row = band(pigment: Int, strength: F64) | gap
type Column = square(pigment: Int) | gap

table row_height(row: Row) -> Int {
  :band(_, _) => band_height
  :gap        => gap
}

table column_width(column: Column) -> Int {
  :square(_) => square_size
  :gap       => gap
}

// Passes `add` the bytes of the file, and returns the number of swatches.
pub fn write<E>(palette: Palette, scale: Scale, add: fn([u8]) fails E) -> Int {
  explanation = "Two parts of the row's pigment, mixed with one part of the column's."
  var sheet = Sheet(palette.paper, scale, "Mixing chart", explanation)
  names_size = widest_caption(palette.tubes) + caption_gap
  (left, top) = (margin + names_size + percent_room, body_top + names_size)

  var rows = List<Row>(), columns = List<Column>()
  for index, tube in palette.tubes {
    start = index * pitch
    sheet.label_row(margin, top + start, square_size, caption(tube), :normal)
    sheet.label_narrow_column(left + start, square_size, top - caption_gap, caption(tube), :normal)
    if index > 0 {
      rows.push(:gap)
      columns.push(:gap)
    }

    columns.push(:square(index))
    for band, strength in strengths {
      y = top + start + band * band_height
      sheet.label_row(margin + names_size, y, band_height, percent(strength), :small)
      rows.push(:band(index, strength))
    }
  }

  grid = Grid { left, top, widths: columns.map(column_width), heights: rows.map(row_height) }
  (row_amount, column_amount) = scale.amounts(column_share)
  sheet.write(grid, add, row => {
    :band(index, strength) = rows[row] else return List.filled(columns.size, sheet.bare())
    first = palette.tubes[index]
    washes = palette.tubes.map(
      second => Wash.mixed(first.pigment, row_amount, second.pigment, column_amount)
    )
    mixtures = dilutions.paint_apart(washes, dilutions.series([strength]), palette.paper)
    columns.map(column => match column {
      :square(pigment) => Cell.of(mixtures.at(pigment))
      :gap => sheet.bare()
    })
  })

  palette.tubes.size * palette.tubes.size * strengths.size
}
