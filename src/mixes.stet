// One pigment's mixing chart. It has a panel for each other pigment, with the ratio of the two
// running across and the strength of the wash running down.
//
// These charts are nearly all of a palette's work, and differ in little but their colors. So their
// labels are compressed once, in a template, and so are the rows of pixels that have only labels.
import ./color { Light, Swatches, block_size, color_of, flags_at_once, light_of, room_for }
import ./deflate { Mark }
import ./dilutions { Series, is_bare }
import ./mix_labels { Labels, Layout, Strips, panel_gap, swatch_size }
import ./packing { pack }
import ./paint { Amount, Pigment, Reflectance, Wash }
import ./palette { Palette }
import ./png { Rows }
import ./sheet {
  Scale, Sheet, body_top, caption, close_dots, dot_offset, dot_on, dot_size, key_top, margin,
}
import ./shelf { Shelf }

// What all of a palette's mixing charts have in common. `unmixed` has each pigment alone, for the
// ends of the panels. A chart uses the `usual` strips unless a long name changes its layout.
pub type Template {
  scale: Scale,
  paper: Reflectance,
  pigments: List<Pigment>,
  amounts: List<(Amount, Amount)>,
  series: Series,
  unmixed: List<Light>,
  labels: Labels,
  usual: Strips,
}
  claim @series.size == @scale.strength_count and @amounts.size == @scale.ratio_count
  claim if @scale.strongest == 0.0 {
    every amount in @amounts { amount.0 == 0.0 and amount.1 == 0.0 }
  }
  claim every row in 0..@series.size {
    every index in 0..@pigments.size {
      if @pigments[index].is_absent(@scale.strongest) {
        is_bare(@unmixed, row * @pigments.size + index, @paper)
      }
    }
  }

pub fn Template.new(palette: Palette, scale: Scale) -> Template {
  require palette.tubes.size >= 2

  labels = Labels(palette, scale)

  // Any row of panels that's before or after a chart's own pigment is on one of these two charts.
  usual = labels.strips(labels.layout(labels.others(0), 0), [0, palette.tubes.size - 1])

  amounts = scale.ratios().map(ratio => scale.amounts(ratio))
  series = dilutions.series(scale.strengths())
  pigments = palette.tubes.map(tube => tube.pigment)
  washes = pigments.map(pigment => Wash.of(pigment, scale.strongest))
  unmixed = dilutions.lights_apart(washes, series, palette.paper)
  Template { scale, paper: palette.paper, pigments, amounts, series, unmixed, labels, usual }
}

// Passes `add` the bytes of the file for the pigment at this index, and returns the number of
// swatches.
pub fn Template.write<E>(self, palette: Palette, base: Int, add: fn([u8]) fails E) -> Int {
  var title = Sheet.blank(@labels.sheet.paper)
  title.add_title("{caption(palette.tubes[base])} mixed with...")
  layout = @labels.layout(@labels.others(base), title.right())
  if layout == @usual.layout {
    @write_with(@usual, title, base, add)
  } else {
    @write_with(@labels.strips(layout, []), title, base, add)
  }

  layout.panel_count * @scale.ratio_count * @scale.strength_count
}

fn Template.write_with<E>(self, strips: Strips, title: Sheet, base: Int, add: fn([u8]) fails E) {
  (layout, panel_height) = (strips.layout, @labels.panel_height())
  height =
    body_top + layout.panel_count.ceil_div(layout.columns) * panel_height - panel_gap + margin
  var rows = png.start(layout.width, height, add), dots = List<Mark>()
  rows.add_flat_row(title.paper)
  title.add_label_rows(edit rows, key_top)
  rows.add_strip(strips.source, strips.key)

  for group in @labels.others(base).chunks(layout.columns) {
    bottom = rows.y + panel_height
    if strips.names.get(group) is some(names) {
      rows.add_strip(strips.source, names)
    } else {
      @labels.add_names(edit rows, layout, group)
    }

    beside = if group.size == layout.columns { strips.full_row } else { strips.last_row }
    rows.add_strip(strips.source, beside.ratios)
    panels = group.map(other => @panel(base, other))
    for row in 0..@scale.strength_count {
      @add_top_edges(edit rows, layout, panels, row)
      @find_dots(edit dots, layout, panels, row)
      add_dot_rows(edit rows, edit dots, strips)
      rows.add_strip(strips.source, beside.strengths[row])
      rows.flush(add)
    }

    rows.add_flat_row(title.paper)
    rows.repeat_to(bottom)
    for column, panel in panels {
      if panel.is_mirrored { continue }
      Shelf.leave(base, group[column], pack(panel.swatches, @scale.ratio_count))
    }
  }

  rows.finish(add)
}

// A pair's swatches always run from the earlier pigment to the later one, so the later one's chart
// shows them mirrored.
type Panel { swatches: Swatches, is_mirrored: Bool }

fn Template.panel(self, base: Int, other: Int) -> Panel {
  (first, second) = (min(base, other), max(base, other))
  shelved = if base == second { Shelf.collect(first, second) } else { none }
  Panel {
    swatches: shelved?.unpack() else @paint_panel(first, second),
    is_mirrored: base == second,
  }
}

// Returns the swatches of the pigments at these two indexes, row by row.
fn Template.paint_panel(self, first: Int, second: Int) -> Swatches {
  require 0 <= first < @pigments.size, 0 <= second < @pigments.size

  // With no pigment, the whole panel has exactly the color of the paper.
  claim if @pigments[first].is_absent(@scale.strongest)
      and @pigments[second].is_absent(@scale.strongest) {
    every row in 0..@scale.strength_count {
      every column in 0..@scale.ratio_count {
        result.shows(row * @scale.ratio_count + column, color_of(light_of(@paper)))
      }
    }
  }

  (row_size, count) = (@scale.ratio_count, @scale.ratio_count * @scale.strength_count)
  (from, to) = (@pigments[first], @pigments[second])

  // The two ends of each row are a pigment alone, and the mixtures go between them.
  var lights = room_for(count)
  dilutions.fill_in_pairs(edit lights[1..], row_size, row_size - 2, @series, @paper, index => {
    Wash.mixed(from, @amounts[index + 1].0, to, @amounts[index + 1].1)
  })

  spec is_clear = from.is_absent(@scale.strongest) and to.is_absent(@scale.strongest)
  for row in 0..@scale.strength_count {
    invariant every step in 0..@scale.strength_count {
      every column in 0..row_size {
        if is_clear and (step < row or 0 < column < row_size - 1) {
          is_bare(lights, step * row_size + column, @paper)
        }
      }
    }

    lights[row * row_size] = @unmixed[row * @pigments.size + first]
    lights[(row + 1) * row_size - 1] = @unmixed[row * @pigments.size + second]
  }

  Swatches.of(lights, count)
}

// Adds the rows of pixels from below the swatches' top edges to below their dots.
fn add_dot_rows(edit rows: Rows, edit dots: [Mark], strips: Strips) {
  if dots.is_empty() { return rows.add_strip(strips.source, strips.no_dots) }
  top = rows.y - 1
  for y in [dot_offset, dot_offset + dot_size] {
    rows.repeat_to(top + y)
    rows.start_row()
    rows.add_marks(dots)
    rows.end_row()
    close_dots(edit dots)
  }
}

simd fn Template.add_top_edges(self, edit rows: Rows, layout: Layout, panels: [Panel], row: Int) {
  count = @scale.ratio_count
  rows.start_row()
  for column, panel in panels {
    rows.skip_to(layout.left(column))
    for done in 0..count by block_size {
      size = min(count - done, block_size)
      start = row * count + if panel.is_mirrored { count - done - size } else { done }
      above = if row == 0 {
        @labels.sheet.paper.block()
      } else {
        panel.swatches.block_at(start - count)
      }

      rows.add_runs(above, panel.swatches.block_at(start), size, panel.is_mirrored)
    }
  }

  rows.end_row()
}

// Finds the dots in one row of swatches, from left to right.
fn Template.find_dots(self, edit dots: List<Mark>, layout: Layout, panels: [Panel], row: Int) {
  count = @scale.ratio_count
  dots.clear()
  for column, panel in panels {
    earlier = dots.size
    for done in 0..count by flags_at_once {
      var flags = panel.swatches.beyond_from(row * count + done, min(count - done, flags_at_once))
      while flags != 0 {
        index = done + flags.trailing_zeros()
        place = if panel.is_mirrored { count - 1 - index } else { index }
        shown = panel.swatches.at(row * count + index)
        dots.push(dot_on(layout.left(column) + place * swatch_size, shown.color))
        flags &= flags - 1
      }
    }

    if panel.is_mirrored { dots[earlier..].reverse() }
  }
}
