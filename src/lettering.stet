// Writes labels in a small built-in font. Each text is compressed once, as a stamp, and can then be
// put anywhere on a picture's bare paper.
import unicode
import ./color { Color }
import ./deflate { Piece, Stream }
import ./png { Rows, change, no_change }

// The ASCII characters from the space on, 16 to a strip, with a # for each dot. The last is a box.
const font: [u8] = embed "font.txt"
const glyph_width = 5
const glyph_height = 9
const glyphs_per_strip = 16
const box_glyph = 95

// A blank column follows each glyph.
const advance = glyph_width + 1

// Each row and column has a bit for each of its dots, and ends with a blank one.
data Glyph { rows: [u16; glyph_height + 1], columns: [u16; advance] }

const font_glyphs: List<Glyph> = List.filled_by(box_glyph + 1, read_glyph)

fn read_glyph(number: Int) -> Glyph {
  line_size = glyphs_per_strip * advance
  strip_size = glyph_height * line_size + 1  // A blank line follows each strip.
  start = number / glyphs_per_strip * strip_size + number % glyphs_per_strip * advance
  var glyph = Glyph { rows: [0; glyph_height + 1], columns: [0; advance] }
  for row in 0..glyph_height {
    for column in 0..glyph_width {
      if font[start + row * line_size + column] != '#' { continue }
      glyph.rows[row] |= u16(1 << column)
      glyph.columns[column] |= u16(1 << row)
    }
  }

  glyph
}

// Accents are left off, and any other character that the font lacks becomes a box.
fn glyphs(text: Str) -> List<Int> {
  var found = List<Int>()
  for char in unicode.nfkd(text).chars {
    match Int(char) {
      0x20..=0x7e => found.push(Int(char) - 0x20)
      0x300..=0x36f => {}
      else => found.push(box_glyph)
    }
  }

  found
}

// Each dot of the font is a square of `scale` pixels.
pub table Style | scale: Int {
  small         | 1
  normal        | 2
  title         | 4
}

pub fn Style.height(self) -> Int { glyph_height * @scale }

pub fn Style.width(self, text: Str) -> Int { glyphs(text).size * advance * @scale }

pub type Direction = rightward | upward

// Returns a color that can be read against the background.
pub inline fn ink_for(background: Color) -> Color {
  brightness = 3 * Int(background.red) + 6 * Int(background.green) + Int(background.blue)
  level: u8 = if brightness > 1200 { 40 } else { 235 }
  Color { red: level, green: level, blue: level }
}

// A row of pixels in which ink starts or stops. `left` and `top` are from the stamp's corner.
type Edge { left: Int, top: Int, length: Int, piece: Piece }

// `first` and `end` are its edges in the `Stamps` that made it. The ink reaches as far as `right`.
pub type Stamp { first: Int, end: Int, right: Int = 0 }

// The stamps for one color of paper.
pub type Stamps { changes: [Color; 3], stream: Stream = Stream(), edges: List<Edge> = [] }

// These are the kinds of run in an edge, and index `changes`.
const gap = 0
const inking = 1
const erasing = 2

pub fn Stamps.new(paper: Color) -> Stamps {
  Stamps { changes: [no_change, change(paper, ink_for(paper)), change(ink_for(paper), paper)] }
}

// An edge as it's written. It remembers the latest run of each kind, for the next to copy.
type Pen { left: Int? = none, x: Int = 0, starts: [Int; 3] = [0; 3], lengths: [Int; 3] = [0; 3] }

inline fn Stamps.add_run(edit self, edit pen: Pen, kind: Int, length: Int) {
  if pen.lengths[kind] == 0 {
    @stream.add_run(@changes[kind], length)
  } else {
    @stream.add_run_again(@changes[kind], length, pen.x - pen.starts[kind], pen.lengths[kind])
  }

  (pen.starts[kind], pen.lengths[kind]) = (pen.x, length)
  pen.x += length
}

// Adds the changes from one line of dots to the line below it. Their lowest bits are at `left`.
fn Stamps.add_dots(edit self, edit pen: Pen, left: Int, above: u16, below: u16, scale: Int) {
  var changed = above ^ below
  while changed != 0 {
    first = changed.trailing_zeros()
    is_inked = (below >> first) & 1 == 1
    count = (~((changed & if is_inked { below } else { above }) >> first)).trailing_zeros()
    start = left + first * scale
    if pen.left is none { (pen.left, pen.x) = (start, start) }
    if start > pen.x { @add_run(edit pen, gap, start - pen.x) }
    @add_run(edit pen, if is_inked { inking } else { erasing }, count * scale)
    changed &= ~u16((1 << (first + count)) - 1)
  }
}

fn Stamps.end_edge(edit self, edit stamp: Stamp, pen: Pen, top: Int) {
  left = pen.left else return
  @edges.push(Edge { left, top, length: pen.x - left, piece: @stream.cut() })
  (stamp.end, stamp.right) = (@edges.size, max(stamp.right, pen.x))
}

// The stamp's corner is that of the space that the text takes, whichever way it runs.
pub fn Stamps.add(edit self, text: Str, style: Style, direction: Direction = :rightward) -> Stamp {
  match direction {
    :rightward => @add_words([(0, text)], style)
    :upward => @add_upward(text, style.scale)
  }
}

// Makes one stamp of several texts in a line. Each comes with its distance from the left.
pub fn Stamps.add_words(edit self, words: [(Int, Str)], style: Style) -> Stamp {
  var letters = List<(Int, Int)>(), stamp = Stamp { first: @edges.size, end: @edges.size }
  for (left, text) in words {
    for position, glyph in glyphs(text) {
      letters.push((left + position * advance * style.scale, glyph))
    }
  }

  for row in 0..=glyph_height {
    var pen = Pen {}
    for (left, glyph) in letters {
      above = if row == 0 { 0 } else { font_glyphs[glyph].rows[row - 1] }
      @add_dots(edit pen, left, above, font_glyphs[glyph].rows[row], style.scale)
    }

    @end_edge(edit stamp, pen, row * style.scale)
  }

  stamp
}

fn Stamps.add_upward(edit self, text: Str, scale: Int) -> Stamp {
  var stamp = Stamp { first: @edges.size, end: @edges.size }, lines = List<u16>(), above: u16 = 0
  for glyph in glyphs(text) { lines.extend(font_glyphs[glyph].columns) }
  lines.reverse()
  lines.push(0)
  for row, below in lines {
    var pen = Pen {}
    @add_dots(edit pen, 0, above, below, scale)
    @end_edge(edit stamp, pen, row * scale)
    above = below
  }

  stamp
}

// A stamp in its place on a picture. Any further copies follow it to the right, `pitch` apart.
pub data Label { left: Int, top: Int, stamp: Stamp, copies: Int = 1, pitch: Int = 0 }

pub fn Label.right(self) -> Int { @left + (@copies - 1) * @pitch + @stamp.right }

// Writes labels that don't overlap, as a picture's rows go by. `waiting` has those that are further
// down, with the next one last. `showing` has what's left of the others, from left to right.
pub type Sweep { waiting: List<Label>, showing: List<Label> = [] }

pub fn Sweep.new(take labels: List<Label>) -> Sweep {
  labels.retain(label => label.stamp.first < label.stamp.end)
  labels.sort_by(label => (-label.top, -label.left))
  Sweep { waiting: labels }
}

// Adds the labels' part of a row that has been started.
pub fn Sweep.add_to_row(edit self, stamps: Stamps, edit rows: Rows) {
  while @waiting.last() is some(label) and label.top == rows.y {
    @showing.insert(@showing.partition_point(other => other.left < label.left), label)
    _ = @waiting.pop()
  }

  var has_ended = false
  for edit label in @showing {
    edge = stamps.edges[label.stamp.first]
    if label.top + edge.top != rows.y { continue }
    rows.skip_to(label.left + edge.left)
    rows.add_piece(stamps.stream, edge.piece, edge.length)
    for number in 1..label.copies {
      rows.skip_to(label.left + number * label.pitch + edge.left)
      rows.add_piece_again(stamps.stream, edge.piece, edge.length, label.pitch)
    }

    label.stamp.first += 1
    has_ended |= label.stamp.first == label.stamp.end
  }

  if has_ended {
    @showing.retain(label => label.stamp.first < label.stamp.end)
  }
}

// Adds rows that have nothing but labels, until `y` is reached.
pub fn Sweep.add_rows_to(edit self, y: Int, stamps: Stamps, edit rows: Rows) {
  while rows.y < y {
    rows.start_row()
    @add_to_row(stamps, edit rows)
    rows.end_row()
  }
}
