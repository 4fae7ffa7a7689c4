import cores
import ./canvas
import ./layouts
import ./palette { parse }
import ./plain
import ./shelf { Panels }
import ./reading {
  column_label, bytes_written, forty, is_legible, pigment_labeled, read_back, row_label,
  share_labeled, small_palette,
}

// Returns the nearest heading that starts above the swatch and not to its right.
fn heading(sheet: canvas.Sheet, swatch: layouts.Area) -> Text {
  found = sheet.labels
    .filter(
      label => label.style is :normal and label.top < swatch.top and label.left <= swatch.left
    )
    .max_by(label => (label.top, label.left))
  found?.text else panic("the panel has no heading")
}

with Shelf = Panels()

fn chart_file(palette: Palette, template: Template, base: Int) -> List<u8> {
  bytes_written(add => template.write(palette, base, add))
}

fn read_chart(palette: Palette, base: Int, scale: Scale) -> canvas.Sheet {
  file = chart_file(palette, Template(palette, scale), base)
  read_back(file, layouts.of_mixes(palette, palette.tubes[base], scale), palette)
}

test "each swatch is what its labels say" {
  palette = small_palette()
  scale = Scale { strongest: 1.5, strength_count: 3, ratio_count: each(2, 5) }
  sheet = read_chart(palette, each(0, 2, 4), scale)
  expect sheet.swatches.size == 4 * 3 * scale.ratio_count and is_legible(sheet)

  base = pigment_labeled(palette, sheet.labels[0].text.trim_suffix(" mixed with..."))
  var seen = Set<(Text, Text, Text)>()
  for swatch in sheet.swatches {
    name = heading(sheet, swatch.area)
    (row, column) =
      (row_label(sheet, swatch.area, :small), column_label(sheet, swatch.area, :small))
    seen.add((name, row, column))

    (other, amount, ratio) =
      (pigment_labeled(palette, name), 1.5 * share_labeled(row), share_labeled(column))
    expected = plain.painted(palette.paper.bands, [
      [(base, amount * (1.0 - ratio)), (other, amount * ratio)],
    ])
    expect other != base and plain.is_swatch_of(swatch.shown, expected)
  }

  expect seen.size == sheet.swatches.size
}

test "blue and yellow make green" {
  palette = small_palette()
  scale = Scale { strongest: 1.0, strength_count: 1, ratio_count: 3 }
  middle = read_chart(palette, 0, scale).swatches[4].shown.color  // Cadmium and phthalo.
  expect middle.green > middle.red + 40 and middle.green > middle.blue + 40
}

test "every pair of the forty pigments matches the plain version" {
  set_time_limit(120s)
  palette = parse(forty)
  scale = Scale { strongest: 2.0, strength_count: 5, ratio_count: 11 }
  template = Template(palette, scale)
  for base in palette.tubes {
    for other in palette.tubes.filter(tube => tube != base) {
      panel = template.paint_panel(base.number - 1, other.number - 1)
      var next = 0
      for amount in [2.0, 1.0, 0.5, 0.25, 0.125] {
        for tenths in 0..=10 {
          added = amount * F64(tenths) / 10.0
          expected = plain.painted(palette.paper.bands, [
            [(base.pigment, amount - added), (other.pigment, added)],
          ])
          expect plain.is_swatch_of(panel.at(next), expected)
          next += 1
        }
      }

      expect next == panel.count
    }
  }
}

test "a chart is the same whether it finds its panels on the shelf or paints them" {
  palette = small_palette()
  template = Template(palette, Scale { strongest: 1.5, strength_count: 3, ratio_count: 5 })
  alone =
    List.filled_by(5, base => with Shelf = Panels(room: 0) { chart_file(palette, template, base) })

  // The smaller shelf fills up. In reverse, every panel is left too late to be found.
  order = each([0, 1, 2, 3, 4], [4, 3, 2, 1, 0], [2, 0, 4, 1, 3])
  with Shelf = Panels(room: each(300, 1_000_000)) {
    for base in order { expect chart_file(palette, template, base) == alone[base] }
  }
}

test "charts that are painted at the same time share the shelf" {
  palette = small_palette()
  template = Template(palette, Scale { strongest: 1.5, strength_count: 2, ratio_count: 3 })
  alone =
    List.filled_by(5, base => with Shelf = Panels(room: 0) { chart_file(palette, template, base) })
  simulate(only: [], () => with Shelf = Panels() {
    expect cores.map([0, 1, 2, 3, 4], base => chart_file(palette, template, base)) == alone
  })
}

test "a long name can change the layout of its own chart, or of the others" {
  var palette = small_palette()
  palette.tubes.truncate(each(2, 4))
  palette.tubes[each(0, 1)].name = each("Permanent Alizarin Crimson, Deep Hue", "㎯".repeat(20))
  scale = Scale { strongest: 1.0, strength_count: 2, ratio_count: 3 }
  for base in 0..2 { expect is_legible(read_chart(palette, base, scale)) }
}

test "a row of more swatches than a block matches the plain version, on both of its charts" {
  set_time_limit(120s)
  var palette = small_palette()
  palette.tubes.truncate(3)
  scale = Scale { strongest: 2.0, strength_count: 2, ratio_count: each(64, 130) }
  sheet = read_chart(palette, 1, scale)
  for index, swatch in sheet.swatches {
    (row, column) = (index / scale.ratio_count, index % scale.ratio_count)
    (other, amount) = (palette.tubes[row / 2 * 2], [2.0, 0.125][row % 2])
    added = amount * F64(column) / F64(scale.ratio_count - 1)
    expected = plain.painted(palette.paper.bands, [
      [(palette.tubes[1].pigment, amount - added), (other.pigment, added)],
    ])
    expect plain.is_swatch_of(swatch.shown, expected)
  }

  expect sheet.swatches.count(swatch => swatch.shown.is_beyond_screen) > 10
}
