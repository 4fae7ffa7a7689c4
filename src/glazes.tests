import ./layouts
import ./plain
import ./reading {
  column_label, file_of, is_legible, pigment_labeled, read_back, row_label, share_labeled,
  small_palette,
}

test "each swatch is what its labels say, with the column's pigment on top" {
  colors = small_palette()
  scale = Scale { strongest: 1.5, strength_count: 3, ratio_count: 2 }
  sheet =
    read_back(file_of(add => write(colors, scale, add)), layouts.of_glazes(colors, scale), colors)
  expect sheet.swatches.size == 2 * 15 + 15 * 15 and is_legible(sheet)

  for swatch in sheet.swatches {
    area = swatch.area
    var washes = List<plain.Recipe>()
    if area.height == lane_width {
      pigment = pigment_labeled(colors, row_label(sheet, area, :normal))
      washes.push([(pigment, 1.5 * share_labeled(row_label(sheet, area, :small)))])
    }

    if area.width == lane_width {
      pigment = pigment_labeled(colors, column_label(sheet, area, :normal))
      washes.push([(pigment, 1.5 * share_labeled(column_label(sheet, area, :small)))])
    }

    expect plain.is_swatch_of(swatch.shown, plain.painted(colors.paper.bands, washes))
  }
}
