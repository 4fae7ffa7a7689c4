import ./layouts
import ./plain
import ./reading {
  column_label, bytes_written, is_legible, pigment_labeled, read_back, row_label, share_labeled,
  small_palette,
}

test "each swatch is what its labels say, with the column's pigment on top" {
  palette = small_palette()
  scale = Scale { strongest: 1.5, strength_count: 3, ratio_count: 2 }
  sheet = read_back(
    bytes_written(add => write(palette, scale, add)),
    layouts.of_glazes(palette, scale),
    palette,
  )
  expect sheet.swatches.size == 2 * 15 + 15 * 15 and is_legible(sheet)

  for swatch in sheet.swatches {
    area = swatch.area
    var washes = List<plain.Ingredients>()
    if area.height == lane_width {
      pigment = pigment_labeled(palette, row_label(sheet, area, :normal))
      washes.push([(pigment, 1.5 * share_labeled(row_label(sheet, area, :small)))])
    }

    if area.width == lane_width {
      pigment = pigment_labeled(palette, column_label(sheet, area, :normal))
      washes.push([(pigment, 1.5 * share_labeled(column_label(sheet, area, :small)))])
    }

    expect plain.is_swatch_of(swatch.shown, plain.painted(palette.paper.bands, washes))
  }
}
