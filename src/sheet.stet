// What the kinds of chart share, and a sheet of paper with labels and one grid of swatches.
import ./color { Color, ScreenColor, on_screen }
import ./deflate { Mark }
import ./lettering { Direction, Label, Stamp, Stamps, Style, Sweep, ink_for }
import ./paint { Amount, Reflectance }
import ./palette { Tube }
import ./png { Rows, change, no_change }

// A screen has 256 levels in each channel, so a row of more swatches would show little more.
pub type StrengthCount = Int where 1 <= it <= 256
pub type RatioCount = Int where 2 <= it <= 256

// `strongest` is the amount of pigment in a wash that's labeled 100%.
pub data Scale { strongest: Amount, strength_count: StrengthCount, ratio_count: RatioCount }

// Returns strengths from 1 down to 1/16. Each is the same fraction of the one before, since that
// looks more even than equal steps do.
pub fn Scale.strengths(self) -> List<F64> {
  claim result.size == @strength_count

  if @strength_count == 1 { return [1.0] }
  List.filled_by(@strength_count, step => (-4.0 * F64(step) / F64(@strength_count - 1)).exp2())
}

// Returns the second pigment's share of each mixture, in equal steps from 0 to 1.
pub fn Scale.ratios(self) -> List<F64> {
  List.filled_by(@ratio_count, step => F64(step) / F64(@ratio_count - 1))
}

// Returns the number of parts in a whole mixture, where one part is a step from ratio to ratio.
pub fn Scale.whole(self) -> Int { @ratio_count - 1 }

pub fn Scale.amount(self, share: F64) -> Amount {
  require 0.0 <= share <= 1.0
  claim if @strongest == 0.0 { result == 0.0 }

  F32(F64(@strongest) * share)
}

// Returns the amounts of two pigments in a mixture at full strength. `ratio` is the second's share.
pub fn Scale.amounts(self, ratio: F64) -> (Amount, Amount) {
  (@amount(1.0 - ratio), @amount(ratio))
}

pub fn percent(share: F64) -> Text {
  digits = (100.0 * share).to_fixed(if share < 0.0995 { 1 } else { 0 })
  "{digits.trim_suffix(".0")}%"
}

const longest_name = 32

// The number tells pigments apart even if their names are cut, or the font lacks their letters.
pub fn caption(tube: Tube) -> Text {
  chars = tube.name.char_list()
  if chars.size <= longest_name { return "{tube.number} {tube.name}" }
  var cut = "{tube.number} "
  for char in chars[..longest_name - 3] { cut.push_char(char) }
  cut + "..."
}

pub fn widest_caption(tubes: [Tube]) -> Int {
  tubes.map(tube => Style.normal.width(caption(tube))).max() else 0
}

pub const margin = 32

// Where a chart can start, below the sheet's heading.
pub const body_top = 156

// The space between a pigment's caption and what it labels, and the same for a percentage.
pub const caption_gap = 8
pub const percent_gap = 4

// The room that any percentage takes beside a swatch, with its gap.
pub const percent_room = Style.small.width("100%") + percent_gap

// `made` has the stamps so far, since many labels say the same.
pub type Sheet {
  pub readonly paper: Color,
  pub stamps: Stamps,
  pub labels: List<Label> = [],
  made: Map<(Text, Style, Direction), Stamp> = Map(),
}

pub fn Sheet.blank(paper: Color) -> Sheet { Sheet { paper, stamps: Stamps(paper) } }

pub fn Sheet.new(paper: Reflectance, scale: Scale, title: Str, explanation: Str) -> Sheet {
  var sheet = Sheet.blank(on_screen(paper).color)
  sheet.add_title(title)
  sheet.add_key(scale, explanation)
  sheet
}

pub fn Sheet.add_title(edit self, title: Str) { @add_label(margin, margin, title, :title) }

pub const key_top = 80

pub fn Sheet.add_key(edit self, scale: Scale, explanation: Str) {
  key = "100% is a strength of {scale.strongest}. A dot marks a color that's more vivid than a screen can show."
  @add_label(margin, key_top, explanation, :normal)
  @add_label(margin, key_top + 24, key, :normal)
}

fn Sheet.add_label(
  edit self,
  left: Int,
  top: Int,
  text: Str,
  style: Style,
  direction: Direction = :rightward,
) {
  stamp =
    @made.get_or_insert_by((text, style, direction), () => @stamps.add(text, style, direction))
  @labels.push(Label { left, top, stamp })
}

// Labels the row that has this top and height.
pub fn Sheet.label_row(edit self, left: Int, top: Int, height: Int, text: Str, style: Style) {
  @add_label(left, top + (height - style.height()) / 2, text, style)
}

// Labels the column that has this left edge and width.
pub fn Sheet.label_column(edit self, left: Int, width: Int, top: Int, text: Str, style: Style) {
  @add_label(left + (width - style.width(text)) / 2, top, text, style)
}

// Labels a column with text that runs upward from `bottom`.
pub fn Sheet.label_narrow_column(
  edit self,
  left: Int,
  width: Int,
  bottom: Int,
  text: Str,
  style: Style,
) {
  @add_label(left + (width - style.height()) / 2, bottom - style.width(text), text, style, :upward)
}

// Returns how far to the right the labels reach.
pub fn Sheet.right(self) -> Int { @labels.map(Label.right).max() else 0 }

// Adds rows that have nothing but labels, until `y` is reached. All of the labels are in them.
pub fn Sheet.add_label_rows(self, edit rows: Rows, y: Int) {
  var sweep = Sweep(@labels)
  sweep.add_rows_to(y, @stamps, edit rows)
}

// What's drawn in one cell of a grid.
pub data Cell { color: Color, has_dot: Bool = false }

// A swatch has a dot if a screen can't show its real color.
pub fn Cell.of(swatch: ScreenColor) -> Cell {
  Cell { color: swatch.color, has_dot: swatch.is_beyond_screen }
}

// Returns a cell that isn't painted. Bare paper never has a dot.
pub fn Sheet.bare(self) -> Cell { Cell { color: @paper } }

// A dot is this far from its swatch's corner, both across and down.
pub const dot_offset = 2
pub const dot_size = deflate.mark_size

// Returns the top edge of the dot on a swatch that starts at `left`.
pub inline fn dot_on(left: Int, color: Color) -> Mark {
  Mark { left: left + dot_offset, color: change(color, ink_for(color)) }
}

// Turns the dots' top edges into their bottom ones.
pub fn close_dots(edit dots: [Mark]) {
  for edit dot in dots { dot.color = change(dot.color, no_change) }
}

// Columns and rows of cells that touch. Every label has to be above it, to its left, or inside a
// bare row and clear of that row's edges.
pub data Grid { left: Int, top: Int, widths: List<Int>, heights: List<Int> }

// Passes `add` the bytes of a PNG file. `paint_row` returns the cells in one row of the grid.
pub fn Sheet.write<E>(self, grid: Grid, add: fn([u8]) fails E, paint_row: fn(Int) -> List<Cell>) {
  width = max(@right(), grid.left + grid.widths.sum()) + margin
  height = grid.top + grid.heights.sum() + margin
  var rows = png.start(width, height, add)
  var sweep = Sweep(@labels), above = List.filled(grid.widths.size, @bare())
  rows.add_flat_row(@paper)
  sweep.add_rows_to(grid.top, @stamps, edit rows)
  for index, row_height in grid.heights {
    cells = paint_row(index)
    var dots = grid.dots(cells)
    for y in 0..row_height {
      rows.start_row()
      sweep.add_to_row(@stamps, edit rows)
      if y == 0 {
        grid.add_top_edges(edit rows, above, cells)
      } else if y == dot_offset or y == dot_offset + dot_size {
        rows.add_marks(dots)
        close_dots(edit dots)
      }

      rows.end_row()
    }

    above = cells
    rows.flush(add)
  }

  rows.add_flat_row(@paper)
  rows.finish(add)
}

fn Grid.add_top_edges(self, edit rows: Rows, above: [Cell], cells: [Cell]) {
  require above.size == @widths.size, cells.size == @widths.size

  rows.skip_to(@left)
  for column, width in @widths {
    rows.add_run(change(above[column].color, cells[column].color), width)
  }
}

fn Grid.dots(self, cells: [Cell]) -> List<Mark> {
  var dots = List<Mark>(), left = @left
  for column, cell in cells {
    if cell.has_dot { dots.push(dot_on(left, cell.color)) }
    left += @widths[column]
  }

  dots
}
