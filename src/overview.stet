// The classic mixing chart, with every pair of pigments on one sheet. Each square leans toward its
// row's pigment, so the two sides of the diagonal differ.
import ./drawing { Area }
import ./lettering { Style }
import ./palette { Palette }
import ./sheet { Scale, Sheet, body_top, caption, margin, percent, widest_caption }

const column_share = 1.0 / 3.0

// Each square has a band for each of these strengths.
const strengths: List<F64> = [1.0, 0.3]
const band_height = 24
const square_size = strengths.size * band_height
const pitch = square_size + 6

pub fn chart(palette: Palette, scale: Scale) -> Sheet {
  explanation = "Two parts of the row's pigment, mixed with one part of the column's."
  var sheet = Sheet(palette.paper, scale, "Mixing chart", explanation)
  names_size = widest_caption(palette.tubes) + 8
  (left, top) = (margin + names_size + Style.small.width("100%") + 4, body_top + names_size)

  for row, first in palette.tubes {
    sheet.label_row(margin, top + row * pitch, square_size, caption(first), :normal)
    sheet.label_narrow_column(left + row * pitch, square_size, top - 8, caption(first), :normal)
    for band, strength in strengths {
      y = top + row * pitch + band * band_height
      sheet.label_row(margin + names_size, y, band_height, percent(strength), :small)
      for column, second in palette.tubes {
        area = Area { left: left + column * pitch, top: y, width: square_size, height: band_height }
        sheet.paint(area, scale.mixture(first, second, column_share, strength).over(palette.paper))
      }
    }
  }

  sheet
}
