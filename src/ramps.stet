// Dilution ramps: each pigment alone, from its strongest wash to its palest.
import ./drawing { Area }
import ./paint { Reflectance, Wash }
import ./palette { Palette }
import ./sheet { Scale, Sheet, body_top, caption, margin, percent, widest_caption }
import ./spectrum { band_count }

const swatch_width = 96
const height_on_paper = 40
const height_on_ink = 12
const row_height = 64

pub fn chart(palette: Palette, scale: Scale) -> Sheet {
  explanation = "Each pigment thinned with water. The strip under it is on black ink, to show how much it covers."
  var sheet = Sheet(palette.paper, scale, "Dilution ramps", explanation)
  ink = Reflectance.of([0.02; band_count]) else panic("it's in range")
  (first_left, first_top) = (margin + widest_caption(palette.tubes) + 12, body_top + 26)

  strengths = scale.strengths()
  for column, strength in strengths {
    left = first_left + column * swatch_width
    sheet.label_column(left, swatch_width, body_top, percent(strength), :normal)
  }

  for row, tube in palette.tubes {
    top = first_top + row * row_height
    sheet.label_row(margin, top, height_on_paper, caption(tube), :normal)
    for column, strength in strengths {
      wash = Wash.of(tube.pigment, scale.amount(strength))
      area = Area {
        left: first_left + column * swatch_width,
        top,
        width: swatch_width,
        height: height_on_paper,
      }

      sheet.paint(area, wash.over(palette.paper))
      sheet.paint(
        Area { ..area, top: top + height_on_paper, height: height_on_ink },
        wash.over(ink),
      )
    }
  }

  sheet
}
