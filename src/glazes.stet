// The glazing grid, laid out as it would be by hand. A stripe of each pigment is painted across the
// paper and left to dry, and then a stripe of each is painted down over them.
import ./color { ScreenColor, Swatches, all_on_screen, color_of, light_of, on_screen }
import ./paint { Amount, Glaze, Pigment, Reflectance, Wash }
import ./palette { Palette }
import ./sheet {
  Cell, Grid, Scale, Sheet, body_top, caption, caption_gap, margin, percent, percent_gap,
  percent_room, widest_caption,
}

// Each stripe has a lane for each of these strengths.
const strengths: List<F64> = [1.0, 0.3, 0.1]
const lane_width = 16
const stripe_width = strengths.size * lane_width
const gap = 12

// `cell` is its row in the grid, and its column.
type Lane { cell: Int, glaze: Glaze, dried: Reflectance, on_paper: ScreenColor }
  claim @on_paper.color == color_of(light_of(@dried))

fn Lane.new(cell: Int, pigment: Pigment, amount: Amount, paper: Reflectance) -> Lane {
  // A lane with no pigment has exactly the color of the paper.
  claim if pigment.is_absent(amount) {
    result.glaze.is_clear() and result.on_paper.color == color_of(light_of(paper))
  }

  glaze = Glaze.of(Wash.of(pigment, amount))
  dried = glaze.over(paper)
  prove if glaze.is_clear() { color_of(light_of(dried)) == color_of(light_of(paper)) } by {
    color.equal_surfaces_look_alike(dried, paper)
  }

  Lane { cell, glaze, dried, on_paper: on_screen(dried) }
}

// Returns the color of each of the lanes where it's glazed over this one.
fn Lane.crossed_by(self, lanes: [Lane]) -> Swatches {
  // A glaze with no pigment leaves this lane exactly the color that it was.
  claim every index in 0..lanes.size {
    if lanes[index].glaze.is_clear() { result.shows(index, @on_paper.color) }
  }

  prove every index in 0..lanes.size {
    if lanes[index].glaze.is_clear() {
      color_of(light_of(lanes[index].glaze.over(@dried))) == @on_paper.color
    }
  } by {
    color.equal_surfaces_look_alike(lanes[index].glaze.over(@dried), @dried)
  }

  all_on_screen(lanes.size, index => lanes[index].glaze.over(@dried))
}

// Passes `add` the bytes of the file, and returns the number of swatches.
pub fn write<E>(palette: Palette, scale: Scale, add: fn([u8]) fails E) -> Int {
  explanation =
    "The stripes across are painted first, and left to dry. The stripes down are glazed over them."
  var sheet = Sheet(palette.paper, scale, "Glazing grid", explanation)
  indent = widest_caption(palette.tubes) + caption_gap + percent_room
  (left, top) = (margin + indent, body_top + indent)

  // Captions are outermost, and the percentages are between them and the grid.
  captions_bottom = top - percent_room - caption_gap
  var lanes = List<Lane>(), sizes: List<Int> = [gap]
  percents = strengths.map(percent)
  for index, tube in palette.tubes {
    start = gap + index * (stripe_width + gap)
    sheet.label_row(margin, top + start, stripe_width, caption(tube), :normal)
    sheet.label_narrow_column(left + start, stripe_width, captions_bottom, caption(tube), :normal)
    for step, strength in strengths {
      offset = start + step * lane_width
      sheet.label_row(left - percent_room, top + offset, lane_width, percents[step], :small)
      sheet.label_narrow_column(
        left + offset,
        lane_width,
        top - percent_gap,
        percents[step],
        :small,
      )
      lanes.push(Lane(sizes.size, tube.pigment, scale.amount(strength), palette.paper))
      sizes.push(lane_width)
    }

    sizes.push(gap)
  }

  // A lane shows on bare paper in each gap, and has its dot only in the first.
  sheet.write(Grid { left, top, widths: sizes, heights: sizes }, add, row => {
    if lanes.first_where(lane => lane.cell == row) is some(under) {
      var cells = List.filled(sizes.size, Cell { color: under.on_paper.color })
      cells[0] = Cell.of(under.on_paper)
      crossings = under.crossed_by(lanes)
      for index, lane in lanes { cells[lane.cell] = Cell.of(crossings.at(index)) }
      return cells
    }

    var cells = List.filled(sizes.size, sheet.bare())
    for lane in lanes {
      cells[lane.cell] = if row == 0 {
        Cell.of(lane.on_paper)
      } else {
        Cell { color: lane.on_paper.color }
      }
    }

    cells
  })

  lanes.size * (lanes.size + 2)
}
