// The chart of matches. Each wanted color has a row, where it frames the swatch of each recipe.
import ./lettering { Style }
import ./matching { Answer, Match }
import ./palette { Palette }
import ./sheet { Cell, Grid, Scale, Sheet, body_top, caption, margin }

const swatch_width = 112
const swatch_height = 56
const frame = 24
const framed_width = swatch_width + 2 * frame
const framed_height = swatch_height + 2 * frame
const line_height = 22
const column_gap = 36
const row_gap = 28

// The space between a wanted color's label and its first frame.
const label_gap = 12

// The first headings start with a gap of their own, so the grid can start above `body_top`.
const grid_top = body_top - 24

// The grid's rows and columns. `answer` is an index among the answers, and `place` is one among an
// answer's matches.
type Row = headings(height: Int) | frame(answer: Int) | swatches(answer: Int)
type Column = frame(place: Int) | swatch(place: Int) | gap(width: Int)

fn Row.height(self) -> Int {
  match self {
    :headings(height) => height
    :frame(_) => frame
    :swatches(_) => swatch_height
  }
}

fn Column.width(self) -> Int {
  match self {
    :frame(_) => frame
    :swatch(_) => swatch_width
    :gap(width) => width
  }
}

// Passes `add` the bytes of the file, and returns the number of swatches.
pub fn write<E>(answers: [Answer], palette: Palette, scale: Scale, add: fn([u8]) fails E) -> Int {
  explanation = "Each recipe's swatch is framed by the wanted color. The simplest is on the left."
  var sheet = Sheet(palette.paper, scale, "Matches", explanation)
  (captions, strengths) = (palette.tubes.map(caption), scale.strengths())
  headings = answers.map(answer => answer.matches.map(shown => heading(shown, captions, strengths)))
  widths = column_widths(headings)

  var columns = List<Column>()
  for place, width in widths {
    columns.extend([Column.frame(place), :swatch(place), :frame(place)])
    if place < widths.size - 1 { columns.push(:gap(width - framed_width + column_gap)) }
  }

  left = margin + Style.normal.width("#000000") + label_gap
  var rows = List<Row>(), top = grid_top
  for index, answer in answers {
    heading_height = row_gap + line_height * (headings[index].map(lines => lines.size).max() else 0)
    rows.extend([Row.headings(heading_height), :frame(index), :swatches(index), :frame(index)])
    top += heading_height
    sheet.label_row(margin, top, framed_height, answer.wanted.hex(), :normal)
    for place, lines in headings[index] {
      add_heading(edit sheet, left + widths[..place].sum() + place * column_gap, top, lines)
    }

    top += framed_height
  }

  grid = Grid {
    left,
    top: grid_top,
    widths: columns.map(Column.width),
    heights: rows.map(Row.height),
  }

  sheet.write(grid, add, row => {
    columns.map(column => painted_cell(rows[row], column, answers) else sheet.bare())
  })

  answers.sum(answer => answer.matches.size)
}

// Returns none between the frames, and after an answer's last match.
fn painted_cell(row: Row, column: Column, answers: [Answer]) -> Cell? {
  :frame(index) | :swatches(index) = row else return none
  :frame(place) | :swatch(place) = column else return none
  shown = try answers[index].matches.get(place)
  if row is :frame(_) or column is :frame(_) { return Cell { color: answers[index].wanted } }
  Cell { color: shown.sample.swatch.color, has_dot: shown.has_dot() }
}

// Returns the lines that go above a swatch.
fn heading(shown: Match, captions: [Text], strengths: [F64]) -> List<Text> {
  shown.recipe.phrases(captions, strengths)
    + ["{shown.sample.swatch.color.hex()}, off by {shown.distance_text()}"]
}

// Each column is wide enough for a frame, and for every heading in it.
fn column_widths(headings: [List<List<Text>>]) -> List<Int> {
  var widths = List<Int>()
  for row in headings {
    widths.grow_to(row.size, framed_width)
    for column, lines in row {
      for line in lines {
        widths[column] = max(widths[column], Style.normal.width(line))
      }
    }
  }

  widths
}

fn add_heading(edit sheet: Sheet, left: Int, bottom: Int, lines: [Text]) {
  for index, line in lines {
    top = bottom - (lines.size - index) * line_height
    sheet.label_row(left, top, Style.normal.height(), line, :normal)
  }
}
