import ./layouts
import ./plain
import ./reading {
  column_label, bytes_written, is_legible, pigment_labeled, read_back, row_label, share_labeled,
  small_palette,
}

test "each swatch is two parts of its row's pigment and one of its column's" {
  palette = small_palette()
  scale = Scale { strongest: 1.5, strength_count: 3, ratio_count: 2 }
  sheet = read_back(
    bytes_written(add => write(palette, scale, add)),
    layouts.of_overview(palette, scale),
    palette,
  )
  expect sheet.swatches.size == 5 * 5 * 2 and is_legible(sheet)

  for swatch in sheet.swatches {
    row = pigment_labeled(palette, row_label(sheet, swatch.area, :normal))
    column = pigment_labeled(palette, column_label(sheet, swatch.area, :normal))
    part = 0.5 * share_labeled(row_label(sheet, swatch.area, :small))
    expected = plain.painted(palette.paper.bands, [[(row, 2.0 * part), (column, part)]])
    expect plain.is_swatch_of(swatch.shown, expected)
  }
}
