import ./layouts
import ./plain
import ./reading {
  column_label, file_of, is_legible, pigment_labeled, read_back, row_label, share_labeled,
  small_palette,
}

test "each swatch is two parts of its row's pigment and one of its column's" {
  colors = small_palette()
  scale = Scale { strongest: 1.5, strength_count: 3, ratio_count: 2 }
  sheet =
    read_back(file_of(add => write(colors, scale, add)), layouts.of_overview(colors, scale), colors)
  expect sheet.swatches.size == 5 * 5 * 2 and is_legible(sheet)

  for swatch in sheet.swatches {
    row = pigment_labeled(colors, row_label(sheet, swatch.area, :normal))
    column = pigment_labeled(colors, column_label(sheet, swatch.area, :normal))
    part = 0.5 * share_labeled(row_label(sheet, swatch.area, :small))
    expected = plain.painted(colors.paper.bands, [[(row, 2.0 * part), (column, part)]])
    expect plain.is_swatch_of(swatch.shown, expected)
  }
}
