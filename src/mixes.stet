// One pigment's mixing chart. It has a panel for each other pigment, with the ratio of the two
// running across and the strength of the wash running down.
//
// These charts are nearly all of a palette's work, and differ in little but their colors. So their
// labels are compressed once, in a template, and so are the rows of pixels that have only labels.
import ./color { Swatches, block_size, flags_at_once, on_screen }
import ./deflate { Mark }
import ./dilutions { Series }
import ./lettering { Label, Stamp, Style, Sweep }
import ./paint { Reflectance }
import ./palette { Palette, Tube }
import ./png { Rows, Strip }
import ./shelf { Shelf }
import ./sheet {
  Scale, Sheet, body_top, caption, close_dots, dot_on, dot_offset, dot_size, key_top, margin,
  percent,
}

const swatch_size = deflate.block_run

// Room in a panel for its labels: beside the swatches, and above them.
const indent = 28
const heading_height = 36
const name_height = 20

const panel_gap = 24

// A row of swatches has nothing but its label from here down.
const below_dot = dot_offset + dot_size + 1

// A pigment's caption, and the width of the space that it takes.
type Name { stamp: Stamp, width: Int }

// What all of a palette's mixing charts have in common. `sheet` has the key and the stamps.
pub type Template {
  scale: Scale,
  ratios: List<F64>,
  series: Series,
  sheet: Sheet,
  names: List<Name>,
  ratio_labels: Stamp,
  strength_labels: List<Stamp>,
}

pub fn Template.new(palette: Palette, scale: Scale) -> Template {
  explanation =
    "Across each panel, the share of the other pigment grows. Down it, the wash is thinned."
  var sheet = Sheet.blank(on_screen(palette.paper).color)
  sheet.add_key(scale, explanation)
  names = palette.tubes.map(tube => {
    text = caption(tube)
    Name { stamp: sheet.stamps.add(text, :normal), width: Style.normal.width(text) }
  })

  var words = List<(Int, Str)>()
  percents = scale.ratios().map(percent)
  for column, text in percents {
    words.push((column * swatch_size + (swatch_size - Style.small.width(text)) / 2, text))
  }

  ratio_labels = sheet.stamps.add_words(words, :small)
  strength_labels = scale.strengths().map(strength => sheet.stamps.add(percent(strength), :small))
  series = dilutions.series(scale.strengths())
  Template { scale, ratios: scale.ratios(), series, sheet, names, ratio_labels, strength_labels }
}

// How one chart's panels are arranged. `pitch` is the distance across from one to the next.
data Layout { width: Int, pitch: Int, columns: Int, panel_count: Int }

// Returns where the swatches start in this column of panels.
fn Layout.left(self, column: Int) -> Int { margin + column * @pitch + indent }

fn Template.panel_height(self) -> Int {
  heading_height + @scale.strength_count * swatch_size + panel_gap
}

fn Template.layout(self, others: [Int], title: Sheet) -> Layout {
  swatches_width = @scale.ratio_count * swatch_size
  widest_name = others.map(other => @names[other].width).max() else 0
  pitch = indent + max(swatches_width, widest_name) + panel_gap

  // This makes the sheet roughly square.
  columns = min((others.size * @panel_height() / pitch).isqrt() + 1, others.size)
  var layout = Layout { width: 0, pitch, columns, panel_count: others.size }
  var right = max(title.right(), @sheet.right())
  for index, other in others {
    name = Label { left: layout.left(index % columns), top: 0, stamp: @names[other].stamp }
    right = max(right, max(name.right(), name.left + swatches_width))
  }

  layout.width = right + margin
  layout
}

// The rows of pixels that are the same in each row of panels, compressed. They're in `source`.
type Strips { source: Rows, ratios: Strip, no_dots: Strip, strengths: List<Strip> }

fn Template.strips(self, layout: Layout, copies: Int) -> Strips {
  var source = Rows(layout.width)
  (pitch, stamps) = (layout.pitch, @sheet.stamps)
  ratio_top = heading_height - name_height - 11
  var sweep =
    Sweep([Label { left: layout.left(0), top: ratio_top, stamp: @ratio_labels, copies, pitch }])
  sweep.add_rows_to(heading_height - name_height, stamps, edit source)
  ratios = source.cut()

  source.repeat_to(below_dot - 1)
  no_dots = source.cut()

  strengths = @strength_labels.map(stamp => {
    top = (swatch_size - Style.small.height()) / 2 - below_dot
    sweep = Sweep([Label { left: margin, top, stamp, copies, pitch }])
    sweep.add_rows_to(swatch_size - below_dot, stamps, edit source)
    source.cut()
  })

  Strips { source, ratios, no_dots, strengths }
}

// Passes `add` the bytes of the file for the pigment at this index, and returns the number of
// swatches.
pub fn Template.write<E>(self, palette: Palette, base: Int, add: fn([u8]) fails E) -> Int {
  var title = Sheet.blank(@sheet.paper)
  title.add_title("{caption(palette.tubes[base])} mixed with...")
  others = List.filled_by(palette.tubes.size - 1, index => index + Int(index >= base))
  layout = @layout(others, title)
  height = body_top + others.size.ceil_div(layout.columns) * @panel_height() - panel_gap + margin

  var rows = png.start(layout.width, height, add)
  rows.add_flat_row(@sheet.paper)
  title.add_label_rows(edit rows, key_top)
  @sheet.add_label_rows(edit rows, body_top)

  var strips = @strips(layout, layout.columns), dots = List<Mark>()
  for group in others.chunks(layout.columns) {
    if group.size < layout.columns { strips = @strips(layout, group.size) }
    bottom = rows.y + @panel_height()
    @add_names(edit rows, layout, group)
    rows.add_strip(strips.source, strips.ratios)
    panels = group.map(other => @panel(palette, base, other))
    for row in 0..@scale.strength_count {
      @add_top_edges(edit rows, layout, panels, row)
      @find_dots(edit dots, layout, panels, row)
      add_dot_rows(edit rows, edit dots, strips)
      rows.add_strip(strips.source, strips.strengths[row])
      rows.flush(add)
    }

    rows.add_flat_row(@sheet.paper)
    rows.repeat_to(bottom)
    for column, panel in take panels {
      if not panel.is_mirrored { Shelf.leave(base, group[column], take panel.swatches) }
    }
  }

  rows.finish(add)
  others.size * @scale.ratio_count * @scale.strength_count
}

fn Template.add_names(self, edit rows: Rows, layout: Layout, group: [Int]) {
  var sweep = Sweep(List.filled_by(group.size, column => {
    Label { left: layout.left(column), top: rows.y, stamp: @names[group[column]].stamp }
  }))

  sweep.add_rows_to(rows.y + name_height, @sheet.stamps, edit rows)
}

// A pair's swatches always run from the earlier pigment to the later one, so the later one's chart
// shows them mirrored.
type Panel { swatches: Swatches, is_mirrored: Bool }

fn Template.panel(self, palette: Palette, base: Int, other: Int) -> Panel {
  (first, second) = (min(base, other), max(base, other))
  shelved = if base == second { Shelf.collect(first, second) } else { none }
  Panel {
    swatches: shelved else @paint_panel(palette.tubes[first], palette.tubes[second], palette.paper),
    is_mirrored: base == second,
  }
}

// Returns the swatches, row by row.
simd fn Template.paint_panel(self, base: Tube, other: Tube, paper: Reflectance) -> Swatches {
  dilutions.paint(@ratios.map(ratio => @scale.mixture(base, other, ratio)), @series, paper)
}

// Adds the rows of pixels from below the swatches' top edges to below their dots.
fn add_dot_rows(edit rows: Rows, edit dots: [Mark], strips: Strips) {
  if dots.is_empty() { return rows.add_strip(strips.source, strips.no_dots) }
  top = rows.y - 1
  for y in [dot_offset, dot_offset + dot_size] {
    rows.repeat_to(top + y)
    rows.start_row()
    rows.add_marks(dots)
    rows.end_row()
    close_dots(edit dots)
  }
}

simd fn Template.add_top_edges(self, edit rows: Rows, layout: Layout, panels: [Panel], row: Int) {
  count = @scale.ratio_count
  rows.start_row()
  for column, panel in panels {
    rows.skip_to(layout.left(column))
    for done in 0..count by block_size {
      size = min(count - done, block_size)
      start = row * count + if panel.is_mirrored { count - done - size } else { done }
      above = if row == 0 { @sheet.paper.block() } else { panel.swatches.block_at(start - count) }
      panel.swatches.prefetch(start + 2 * count + block_size)
      rows.add_runs(above, panel.swatches.block_at(start), size, panel.is_mirrored)
    }
  }

  rows.end_row()
}

// Finds the dots in one row of swatches, from left to right.
fn Template.find_dots(self, edit dots: List<Mark>, layout: Layout, panels: [Panel], row: Int) {
  count = @scale.ratio_count
  dots.clear()
  for column, panel in panels {
    earlier = dots.size
    for done in 0..count by flags_at_once {
      var flags = panel.swatches.beyond_from(row * count + done, min(count - done, flags_at_once))
      while flags != 0 {
        index = done + flags.trailing_zeros()
        place = if panel.is_mirrored { count - 1 - index } else { index }
        dots.push(
          dot_on(
            layout.left(column) + place * swatch_size,
            panel.swatches.at(row * count + index).color,
          )
        )
        flags &= flags - 1
      }
    }

    if panel.is_mirrored { dots[earlier..].reverse() }
  }
}
