// Writes labels in a small built-in font. Each text is compressed once, as a stamp, and can then be
// put anywhere on a picture's bare paper.
import unicode
import ./color { Color }
import ./deflate { Piece, Stream, Stroke }
import ./png { Rows, change }

// The ASCII characters from the space on, 16 to a strip, with a # for each dot. The last is a box.
const font: [u8] = embed "font.txt"
const glyph_width = 5
const glyph_height = 9
const glyphs_per_strip = 16
const box_glyph = 95

// A blank column follows each glyph.
const advance = glyph_width + 1

// Each row and column has a bit for each of its dots.
data Glyph { rows: [u16; glyph_height], columns: [u16; advance] }

const font_glyphs: List<Glyph> = List.filled_by(box_glyph + 1, read_glyph)

fn read_glyph(number: Int) -> Glyph {
  line_size = glyphs_per_strip * advance
  strip_size = glyph_height * line_size + 1  // A blank line follows each strip.
  start = number / glyphs_per_strip * strip_size + number % glyphs_per_strip * advance
  var glyph = Glyph { rows: [0; glyph_height], columns: [0; advance] }
  for row in 0..glyph_height {
    for column in 0..glyph_width {
      if font[start + row * line_size + column] != '#' { continue }
      glyph.rows[row] |= u16(1 << column)
      glyph.columns[column] |= u16(1 << row)
    }
  }

  glyph
}

// Accents are left off, and any other character that the font lacks becomes a box.
fn glyphs(text: Str) -> List<Int> {
  var found = List<Int>()
  for char in unicode.nfkd(text).chars {
    match Int(char) {
      0x20..=0x7e => found.push(Int(char) - 0x20)
      0x300..=0x36f => {}
      else => found.push(box_glyph)
    }
  }

  found
}

// Each dot of the font is a square of `scale` pixels.
pub table Style | scale: Int {
  small         | 1
  normal        | 2
  title         | 4
}

pub fn Style.height(self) -> Int { glyph_height * @scale }

pub fn Style.width(self, text: Str) -> Int { glyphs(text).size * advance * @scale }

pub type Direction = rightward | upward

// Returns a color that can be read against the background.
pub inline fn ink_for(background: Color) -> Color {
  brightness = 3 * Int(background.red) + 6 * Int(background.green) + Int(background.blue)
  level: u8 = if brightness > 1200 { 40 } else { 235 }
  Color { red: level, green: level, blue: level }
}

// A row of pixels in which ink starts or stops. `left` and `top` are from the stamp's corner.
type Edge { left: u32, top: u32, length: u32, piece: Piece }

// `first` and `end` are its edges in the `Stamps` that made it. The ink reaches as far as `right`.
pub type Stamp { first: Int, end: Int, right: Int = 0 }

// The stamps for one color of paper. `changes` are for where the ink stops, and where it starts.
// `strokes` is only kept for its room.
pub type Stamps {
  changes: [Color; 2],
  stream: Stream = Stream(),
  edges: List<Edge> = [],
  strokes: List<Stroke> = [],
}

pub fn Stamps.new(paper: Color) -> Stamps {
  Stamps { changes: [change(ink_for(paper), paper), change(paper, ink_for(paper))] }
}

// A line of dots is kept in words of this many, with the leftmost in the lowest bit.
const word_size = 48

// Adds the changes from one line of dots to the line below it.
fn Stamps.add_edge(edit self, edit stamp: Stamp, above: [u64], below: [u64], row: Int, scale: Int) {
  require above.size == below.size

  @strokes.clear()
  for word in 0..below.size {
    var changed = above[word] ^ below[word]
    while changed != 0 {
      first = changed.trailing_zeros()
      is_inked = (below[word] >> first) & 1 == 1
      alike = changed & if is_inked { below[word] } else { above[word] }
      count = (~(alike >> first)).trailing_zeros()
      @strokes.push(Stroke {
        left: (word * word_size + first) * scale,
        length: count * scale,
        color: Int(is_inked),
      })

      changed &= ~((u64(1) << (first + count)) - 1)
    }
  }

  (first, last) = (@strokes.first() else return, @strokes.last() else return)
  right = last.left + last.length
  @stream.add_strokes(@strokes, @changes)
  @edges.push(Edge {
    left: u32(first.left),
    top: u32(row * scale),
    length: u32(right - first.left),
    piece: @stream.cut(),
  })

  (stamp.end, stamp.right) = (@edges.size, max(stamp.right, right))
}

// The stamp's corner is that of the space that the text takes, whichever way it runs.
pub fn Stamps.add(edit self, text: Str, style: Style, direction: Direction = :rightward) -> Stamp {
  match direction {
    :rightward => @add_words([(0, text)], style)
    :upward => @add_upward(text, style.scale)
  }
}

// Makes one stamp of several texts in a line. Each comes with its distance from the left, in dots.
pub fn Stamps.add_words(edit self, words: [(Int, Str)], style: Style) -> Stamp {
  var letters = List<(Int, Int)>()
  for (left, text) in words {
    for position, glyph in glyphs(text) { letters.push((left + position * advance, glyph)) }
  }

  // There's a blank line above the letters, and one below.
  size = (letters.last()?.0 else 0) / word_size + 2
  var lines = List.filled((glyph_height + 2) * size, u64(0))
  for (left, glyph) in letters {
    for row, dots in font_glyphs[glyph].rows {
      (at, shifted) = ((row + 1) * size + left / word_size, u64(dots) << (left % word_size))
      lines[at] |= shifted & ((1 << word_size) - 1)
      lines[at + 1] |= shifted >> word_size
    }
  }

  var stamp = Stamp { first: @edges.size, end: @edges.size }
  for row in 0..=glyph_height {
    @add_edge(edit stamp, lines.chunk(row, size), lines.chunk(row + 1, size), row, style.scale)
  }

  stamp
}

fn Stamps.add_upward(edit self, text: Str, scale: Int) -> Stamp {
  var lines: List<u64> = [0]
  for glyph in glyphs(text) {
    for dots in font_glyphs[glyph].columns { lines.push(dots) }
  }

  var stamp = Stamp { first: @edges.size, end: @edges.size }
  lines.reverse()
  for row in 1..lines.size {
    @add_edge(edit stamp, lines[row - 1..row], lines[row..=row], row, scale)
  }

  stamp
}

// A stamp in its place on a picture. Any further copies follow it to the right, `pitch` apart.
pub data Label { left: Int, top: Int, stamp: Stamp, copies: Int = 1, pitch: Int = 0 }

pub fn Label.right(self) -> Int { @left + (@copies - 1) * @pitch + @stamp.right }

// Writes labels that don't overlap, as a picture's rows go by. `waiting` has those that are further
// down, with the next one last. `showing` has what's left of the others, from left to right.
pub type Sweep { waiting: List<Label>, showing: List<Label> = [] }

pub fn Sweep.new(take labels: List<Label>) -> Sweep {
  labels.retain(label => label.stamp.first < label.stamp.end)
  labels.sort_by(label => (-label.top, -label.left))
  Sweep { waiting: labels }
}

// Adds the labels' part of a row that has been started.
pub fn Sweep.add_to_row(edit self, stamps: Stamps, edit rows: Rows) {
  while @waiting.last() is some(label) and label.top == rows.y {
    @showing.insert(@showing.partition_point(other => other.left < label.left), label)
    _ = @waiting.pop()
  }

  var has_ended = false
  for edit label in @showing {
    edge = stamps.edges[label.stamp.first]
    if label.top + edge.top != rows.y { continue }
    rows.skip_to(label.left + edge.left)
    rows.add_piece(stamps.stream, edge.piece, edge.length)
    for number in 1..label.copies {
      rows.skip_to(label.left + number * label.pitch + edge.left)
      rows.add_piece_again(stamps.stream, edge.piece, edge.length, label.pitch)
    }

    label.stamp.first += 1
    has_ended |= label.stamp.first == label.stamp.end
  }

  if has_ended {
    @showing.retain(label => label.stamp.first < label.stamp.end)
  }
}

// Adds rows that have nothing but labels, until `y` is reached.
pub fn Sweep.add_rows_to(edit self, y: Int, stamps: Stamps, edit rows: Rows) {
  while rows.y < y {
    rows.start_row()
    @add_to_row(stamps, edit rows)
    rows.end_row()
  }
}
