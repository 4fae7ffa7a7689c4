// The chart of matches. Each wanted color has a row, where it frames the swatch of each recipe.
import ./lettering { Style }
import ./matching { Answer, Match }
import ./palette { Palette }
import ./sheet { Cell, Grid, Scale, Sheet, body_top, caption, margin }

const swatch_width = 112
const swatch_height = 56
const frame = 24
const framed_width = swatch_width + 2 * frame
const framed_height = swatch_height + 2 * frame
const line_height = 22
const column_gap = 36
const row_gap = 28

// Passes `add` the bytes of the file, and returns the number of swatches.
pub fn write<E>(answers: [Answer], palette: Palette, scale: Scale, add: fn([u8]) fails E) -> Int {
  explanation = "Each recipe's swatch is framed by the wanted color. The simplest is on the left."
  var sheet = Sheet(palette.paper, scale, "Matches", explanation)
  (captions, strengths) = (palette.tubes.map(caption), scale.strengths())
  headings = answers.map(answer => answer.matches.map(shown => heading(shown, captions, strengths)))
  widths = column_widths(headings)

  left = margin + Style.normal.width("#000000") + 12
  var grid = Grid { left, top: body_top - 24, widths: [], heights: [] }
  for width in widths {
    grid.widths.extend([frame, swatch_width, frame, width - framed_width + column_gap])
  }

  grid.widths.pop()
  var top = grid.top
  for row, answer in answers {
    heading_height = row_gap + line_height * (headings[row].map(lines => lines.size).max() else 0)
    grid.heights.extend([heading_height, frame, swatch_height, frame])
    top += heading_height
    sheet.label_row(margin, top, framed_height, answer.wanted.hex(), :normal)
    for column, lines in headings[row] {
      add_heading(edit sheet, left + widths[..column].sum() + column * column_gap, top, lines)
    }

    top += framed_height
  }

  sheet.write(grid, add, row => {
    var cells = List.filled(grid.widths.size, sheet.bare())
    if row % 4 == 0 { return cells }
    answer = answers[row / 4]
    for column, shown in answer.matches {
      cells[4 * column..][..3].fill(Cell { color: answer.wanted })
      if row % 4 == 2 {
        cells[4 * column + 1] = Cell { color: shown.sample.swatch.color, has_dot: shown.has_dot() }
      }
    }

    cells
  })

  answers.sum(answer => answer.matches.size)
}

// Returns the lines that go above a swatch.
fn heading(shown: Match, captions: [Text], strengths: [F64]) -> List<Text> {
  shown.recipe.phrases(captions, strengths)
    + ["{shown.sample.swatch.color.hex()}, off by {shown.distance_text()}"]
}

// Each column is wide enough for a frame, and for every heading in it.
fn column_widths(headings: [List<List<Text>>]) -> List<Int> {
  var widths = List<Int>()
  for row in headings {
    widths.grow_to(row.size, framed_width)
    for column, lines in row {
      for line in lines {
        widths[column] = max(widths[column], Style.normal.width(line))
      }
    }
  }

  widths
}

fn add_heading(edit sheet: Sheet, left: Int, bottom: Int, lines: [Text]) {
  for index, line in lines {
    top = bottom - (lines.size - index) * line_height
    sheet.label_row(left, top, Style.normal.height(), line, :normal)
  }
}
