// The plain version of where everything goes on each chart, one label and one swatch at a time.
// It leaves out the colors, which the chart tests work out from the labels.
import ./lettering { Direction, Style }
import ./palette { Palette, Tube }
import ./sheet { Scale, caption, percent }

pub data Area { left: Int, top: Int, width: Int, height: Int }

pub data Label { left: Int, top: Int, text: Text, style: Style, direction: Direction = :rightward }

// A swatch covers any that came before it.
pub data Layout { labels: List<Label>, areas: List<Area> = [] }

pub const margin = 32
pub const body_top = 156

fn Layout.new(scale: Scale, title: Str, explanation: Str) -> Layout {
  key = "100% is a strength of {scale.strongest}. A dot marks a color that's more vivid than a screen can show."
  Layout {
    labels: [
      Label { left: margin, top: margin, text: title, style: :title },
      Label { left: margin, top: 80, text: explanation, style: :normal },
      Label { left: margin, top: 104, text: key, style: :normal },
    ],
  }
}

fn Layout.paint(edit self, left: Int, top: Int, width: Int, height: Int) {
  @areas.push(Area { left, top, width, height })
}

fn Layout.label_row(edit self, left: Int, top: Int, height: Int, text: Str, style: Style) {
  @labels.push(Label { left, top: top + (height - style.height()) / 2, text, style })
}

fn Layout.label_column(edit self, left: Int, width: Int, top: Int, text: Str, style: Style) {
  @labels.push(Label { left: left + (width - style.width(text)) / 2, top, text, style })
}

fn Layout.label_upward(edit self, left: Int, width: Int, bottom: Int, text: Str, style: Style) {
  (label_left, top) = (left + (width - style.height()) / 2, bottom - style.width(text))
  @labels.push(Label { left: label_left, top, text, style, direction: :upward })
}

fn widest_caption(tubes: [Tube]) -> Int {
  tubes.map(tube => Style.normal.width(caption(tube))).max() else 0
}

pub fn of_ramps(palette: Palette, scale: Scale) -> Layout {
  explanation = "Each pigment thinned with water. The strip under it is on black ink, to show how much it covers."
  var layout = Layout(scale, "Dilution ramps", explanation)
  left = margin + widest_caption(palette.tubes) + 12
  for column, strength in scale.strengths() {
    layout.label_column(left + column * 96, 96, body_top, percent(strength), :normal)
  }

  for row, tube in palette.tubes {
    top = body_top + 26 + row * 64
    layout.label_row(margin, top, 40, caption(tube), :normal)
    for column in 0..scale.strength_count {
      layout.paint(left + column * 96, top, 96, 40)
      layout.paint(left + column * 96, top + 40, 96, 12)
    }
  }

  layout
}

pub fn of_glazes(palette: Palette, scale: Scale) -> Layout {
  explanation =
    "The stripes across are painted first, and left to dry. The stripes down are glazed over them."
  var layout = Layout(scale, "Glazing grid", explanation), lanes = List<Int>()
  indent = widest_caption(palette.tubes) + 36
  (left, top, length) = (margin + indent, body_top + indent, 12 + palette.tubes.size * 60)
  for index, tube in palette.tubes {
    start = 12 + index * 60
    layout.label_row(margin, top + start, 48, caption(tube), :normal)
    layout.label_upward(left + start, 48, top - 36, caption(tube), :normal)
    for step, text in ["100%", "30%", "10%"] {
      lane = start + step * 16
      layout.label_row(left - 28, top + lane, 16, text, :small)
      layout.label_upward(left + lane, 16, top - 4, text, :small)
      layout.paint(left, top + lane, length, 16)
      layout.paint(left + lane, top, 16, length)
      lanes.push(lane)
    }
  }

  for under in lanes {
    for glaze in lanes { layout.paint(left + glaze, top + under, 16, 16) }
  }

  layout
}

pub fn of_overview(palette: Palette, scale: Scale) -> Layout {
  explanation = "Two parts of the row's pigment, mixed with one part of the column's."
  var layout = Layout(scale, "Mixing chart", explanation)
  names_size = widest_caption(palette.tubes) + 8
  (left, top) = (margin + names_size + 28, body_top + names_size)
  for row, tube in palette.tubes {
    layout.label_row(margin, top + row * 54, 48, caption(tube), :normal)
    layout.label_upward(left + row * 54, 48, top - 8, caption(tube), :normal)
    for band, text in ["100%", "30%"] {
      y = top + row * 54 + band * 24
      layout.label_row(margin + names_size, y, 24, text, :small)
      for column in 0..palette.tubes.size { layout.paint(left + column * 54, y, 48, 24) }
    }
  }

  layout
}

pub fn of_mixes(palette: Palette, base: Tube, scale: Scale) -> Layout {
  explanation =
    "Across each panel, the share of the other pigment grows. Down it, the wash is thinned."
  var layout = Layout(scale, "{caption(base)} mixed with...", explanation)
  others = palette.tubes.filter(tube => tube.number != base.number)
  width = 28 + max(scale.ratio_count * 26, widest_caption(others)) + 24
  height = 36 + scale.strength_count * 26 + 24
  columns = (others.size * height / width).isqrt() + 1
  for index, other in others {
    (left, top) = (margin + index % columns * width + 28, body_top + index / columns * height)
    layout.labels.push(Label { left, top, text: caption(other), style: :normal })
    for column, ratio in scale.ratios() {
      layout.label_column(left + column * 26, 26, top + 25, percent(ratio), :small)
    }

    for row, strength in scale.strengths() {
      y = top + 36 + row * 26
      layout.label_row(left - 28, y, 26, percent(strength), :small)
      for column in 0..scale.ratio_count { layout.paint(left + column * 26, y, 26, 26) }
    }
  }

  layout
}

// `rows` has each color's label, and the lines above each of its swatches. A frame comes just
// before its swatch.
pub fn of_matches(rows: [(Text, List<List<Text>>)], scale: Scale) -> Layout {
  explanation = "Each recipe's swatch is framed by the wanted color. The simplest is on the left."
  var layout = Layout(scale, "Matches", explanation), top = body_top - 24
  for (wanted, recipes) in rows {
    top += 28 + 22 * (recipes.map(lines => lines.size).max() else 0)
    layout.label_row(margin, top, 104, wanted, :normal)
    var left = margin + 96
    for column, lines in recipes {
      for index, text in lines {
        layout.labels.push(Label {
          left,
          top: top - 22 * (lines.size - index),
          text,
          style: :normal,
        })
      }

      layout.paint(left, top, 160, 104)
      layout.paint(left + 24, top + 24, 112, 56)
      in_column =
        rows.filter_map(row => row.1.get(column).map(found => copy found)).flat_map(found => found)
      left += max(160, in_column.map(text => Style.normal.width(text)).max() else 0) + 36
    }

    top += 104
  }

  layout
}
