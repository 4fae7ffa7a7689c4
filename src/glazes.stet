// The glazing grid, laid out as it would be by hand. A stripe of each pigment is painted across the
// paper and left to dry, and then a stripe of each is painted down over them.
import ./drawing { Area }
import ./lettering { Style }
import ./paint { Wash }
import ./palette { Palette }
import ./sheet { Label, Scale, Sheet, body_top, caption, margin, percent, widest_caption }

// Each stripe has a lane for each of these strengths.
const strengths: List<F64> = [1.0, 0.3, 0.1]
const lane_width = 16
const stripe_width = strengths.size * lane_width
const gap = 12

// `offset` is its distance from the grid's top or left edge.
type Lane { offset: Int, strength: F64, wash: Wash }

pub fn chart(palette: Palette, scale: Scale) -> Sheet {
  explanation =
    "The stripes across are painted first, and left to dry. The stripes down are glazed over them."
  var sheet = Sheet(palette.paper, scale, "Glazing grid", explanation)
  indent = widest_caption(palette.tubes) + 8 + Style.small.width("100%") + 4
  (left, top) = (margin + indent, body_top + indent)
  length = gap + palette.tubes.size * (stripe_width + gap)

  var lanes = List<Lane>()
  for index, tube in palette.tubes {
    start = gap + index * (stripe_width + gap)
    sheet.label_row(margin, top + start, stripe_width, caption(tube), :normal)
    sheet.label_narrow_column(left + start, stripe_width, top - 36, caption(tube), :normal)
    for step, strength in strengths {
      wash = Wash.of(tube.pigment, scale.amount(strength))
      lanes.push(Lane { offset: start + step * lane_width, strength, wash })
    }
  }

  for lane in lanes {
    sheet.label_row(left - 28, top + lane.offset, lane_width, percent(lane.strength), :small)
    sheet.label_narrow_column(
      left + lane.offset,
      lane_width,
      top - 4,
      percent(lane.strength),
      :small,
    )
    on_paper = lane.wash.over(palette.paper)
    sheet.paint(Area { left, top: top + lane.offset, width: length, height: lane_width }, on_paper)
    sheet.paint(Area { left: left + lane.offset, top, width: lane_width, height: length }, on_paper)
  }

  for under in lanes {
    dried = under.wash.over(palette.paper)
    for glaze in lanes {
      crossing = Area {
        left: left + glaze.offset,
        top: top + under.offset,
        width: lane_width,
        height: lane_width,
      }

      sheet.paint(crossing, glaze.wash.over(dried))
    }
  }

  sheet
}
