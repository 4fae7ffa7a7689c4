// Where a mixing chart's panels go, and the labels around them.
import ./color { on_screen }
import ./deflate
import ./lettering { Label, Stamp, Style, Sweep }
import ./palette { Palette }
import ./png { Rows, Strip }
import ./sheet { Scale, Sheet, body_top, caption, dot_offset, dot_size, key_top, margin, percent }

pub const swatch_size = deflate.block_run

// Room in a panel for its labels: beside the swatches, and above them.
const indent = 28
const heading_height = 36
const name_height = 20

pub const panel_gap = 24

// A row of swatches has nothing but its label from here down.
const below_dot = dot_offset + dot_size + 1

// A pigment's caption, and the width of the space that it takes.
type Name { stamp: Stamp, width: Int }

// The labels that all of a palette's mixing charts share. `sheet` has the key and the stamps.
pub type Labels {
  scale: Scale,
  pub readonly sheet: Sheet,
  names: List<Name>,
  ratios: Stamp,
  strengths: List<Stamp>,
}

pub fn Labels.new(palette: Palette, scale: Scale) -> Labels {
  explanation =
    "Across each panel, the share of the other pigment grows. Down it, the wash is thinned."
  var sheet = Sheet.blank(on_screen(palette.paper).color)
  sheet.add_key(scale, explanation)
  names = palette.tubes.map(tube => {
    text = caption(tube)
    Name { stamp: sheet.stamps.add(text, :normal), width: Style.normal.width(text) }
  })

  var words = List<(Int, Str)>()
  percents = scale.ratios().map(percent)
  for column, text in percents {
    words.push((column * swatch_size + (swatch_size - Style.small.width(text)) / 2, text))
  }

  ratios = sheet.stamps.add_words(words, :small)
  strengths = scale.strengths().map(strength => sheet.stamps.add(percent(strength), :small))
  Labels { scale, sheet, names, ratios, strengths }
}

// How one chart's panels are arranged. `pitch` is the distance across from one to the next.
pub data Layout { width: Int, pitch: Int, columns: Int, panel_count: Int }

// Returns where the swatches start in this column of panels.
pub fn Layout.left(self, column: Int) -> Int { margin + column * @pitch + indent }

pub fn Labels.panel_height(self) -> Int {
  heading_height + @scale.strength_count * swatch_size + panel_gap
}

pub fn Labels.layout(self, others: [Int], title_right: Int) -> Layout {
  swatches_width = @scale.ratio_count * swatch_size
  widest_name = others.map(other => @names[other].width).max() else 0
  pitch = indent + max(swatches_width, widest_name) + panel_gap

  // This makes the sheet roughly square.
  columns = min((others.size * @panel_height() / pitch).isqrt() + 1, others.size)
  var layout = Layout { width: 0, pitch, columns, panel_count: others.size }
  var right = max(title_right, @sheet.right())
  for index, other in others {
    name = Label { left: layout.left(index % columns), top: 0, stamp: @names[other].stamp }
    right = max(right, max(name.right(), name.left + swatches_width))
  }

  layout.width = right + margin
  layout
}

// Returns the indexes of the pigments that this one is mixed with.
pub fn Labels.others(self, base: Int) -> List<Int> {
  List.filled_by(@names.size - 1, index => index + Int(index >= base))
}

// The rows of pixels that have no colors of their own, for charts of one layout. They're compressed
// in `source`. `names` has those above each row of panels, by the indexes of its pigments.
pub data Strips {
  layout: Layout,
  source: Rows,
  key: Strip,
  no_dots: Strip,
  names: Map<List<Int>, Strip>,
  full_row: PanelStrips,
  last_row: PanelStrips,
}

// The labels above a row of panels, and those beside each row of its swatches.
pub data PanelStrips { ratios: Strip, strengths: List<Strip> }

// Returns the strips for a layout, with the names on those of these pigments' charts that have it.
pub fn Labels.strips(self, layout: Layout, bases: [Int]) -> Strips {
  var source = Rows(layout.width), names = Map<List<Int>, Strip>()
  key = @strip(
    edit source,
    @sheet.labels.map(label => Label { ..label, top: label.top - key_top }),
    body_top - key_top,
  )
  no_dots = @strip(edit source, [], below_dot - 1)
  for others in bases.map(base => @others(base)) {
    if @layout(others, 0) != layout { continue }
    for group in others.chunks(layout.columns) {
      if names.has(group) { continue }
      @add_names(edit source, layout, group)
      names[group.list()] = source.cut()
    }
  }

  full_row = @panel_strips(edit source, layout, layout.columns)
  last_row = @panel_strips(edit source, layout, (layout.panel_count - 1) % layout.columns + 1)
  Strips { layout, source, key, no_dots, names, full_row, last_row }
}

fn Labels.panel_strips(self, edit source: Rows, layout: Layout, copies: Int) -> PanelStrips {
  (pitch, ratios_height) = (layout.pitch, heading_height - name_height)
  ratios = Label { left: layout.left(0), top: ratios_height - 11, stamp: @ratios, copies, pitch }
  top = (swatch_size - Style.small.height()) / 2 - below_dot
  PanelStrips {
    ratios: @strip(edit source, [ratios], ratios_height),
    strengths: @strengths.map(stamp => {
      @strip(
        edit source,
        [Label { left: margin, top, stamp, copies, pitch }],
        swatch_size - below_dot,
      )
    }),
  }
}

fn Labels.strip(self, edit source: Rows, take labels: List<Label>, height: Int) -> Strip {
  var sweep = Sweep(labels)
  sweep.add_rows_to(height, @sheet.stamps, edit source)
  source.cut()
}

pub fn Labels.add_names(self, edit rows: Rows, layout: Layout, group: [Int]) {
  var sweep = Sweep(List.filled_by(group.size, column => {
    Label { left: layout.left(column), top: rows.y, stamp: @names[group[column]].stamp }
  }))

  sweep.add_rows_to(rows.y + name_height, @sheet.stamps, edit rows)
}
