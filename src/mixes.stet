// One pigment's mixing chart. It has a panel for each other pigment, with the ratio of the two
// running across and the strength of the wash running down.
import ./drawing { Area }
import ./lettering { Style }
import ./paint { Reflectance, Wash }
import ./palette { Palette, Tube }
import ./sheet { Label, Scale, Sheet, body_top, caption, margin, percent, widest_caption }

const swatch_size = 26

// Room in a panel for its labels: beside the swatches, and above them.
const indent = 28
const heading_height = 36

const panel_gap = 24

pub fn chart(palette: Palette, base: Tube, scale: Scale) -> Sheet {
  explanation =
    "Across each panel, the share of the other pigment grows. Down it, the wash is thinned."
  var sheet = Sheet(palette.paper, scale, "{caption(base)} mixed with...", explanation)
  others = palette.tubes.filter(tube => tube.number != base.number)
  width = indent + max(scale.ratio_count * swatch_size, widest_caption(others)) + panel_gap
  height = heading_height + scale.strength_count * swatch_size + panel_gap

  // This makes the sheet roughly square.
  columns = (others.size * height / width).isqrt() + 1
  for index, other in others {
    (left, top) = (margin + index % columns * width, body_top + index / columns * height)
    sheet.add_label(Label { left: left + indent, top, text: caption(other), style: :normal })
    paint_panel(edit sheet, left + indent, top + heading_height, base, other, palette.paper, scale)
  }

  sheet
}

// `left` and `top` are the corner of the first swatch.
fn paint_panel(
  edit sheet: Sheet,
  left: Int,
  top: Int,
  base: Tube,
  other: Tube,
  paper: Reflectance,
  scale: Scale,
) {
  ratios = scale.ratios()
  for column, ratio in ratios {
    sheet.label_column(left + column * swatch_size, swatch_size, top - 11, percent(ratio), :small)
  }

  for row, strength in scale.strengths() {
    y = top + row * swatch_size
    sheet.label_row(left - indent, y, swatch_size, percent(strength), :small)
    for column, ratio in ratios {
      area = Area {
        left: left + column * swatch_size,
        top: y,
        width: swatch_size,
        height: swatch_size,
      }

      sheet.paint(area, scale.mixture(base, other, ratio, strength).over(paper))
    }
  }
}
