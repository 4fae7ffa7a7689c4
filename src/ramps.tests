import ./layouts
import ./plain
import ./reading {
  column_label, bytes_written, is_legible, pigment_labeled, read_back, row_label, share_labeled,
  small_palette,
}

test "each swatch is what its labels say" {
  palette = small_palette()
  scale = Scale { strongest: 1.5, strength_count: 3, ratio_count: 2 }
  sheet = read_back(
    bytes_written(add => write(palette, scale, add)),
    layouts.of_ramps(palette, scale),
    palette,
  )
  expect sheet.swatches.size == 5 * 3 * 2 and is_legible(sheet)

  for swatch in sheet.swatches {
    pigment = pigment_labeled(palette, row_label(sheet, swatch.area, :normal))
    amount = 1.5 * share_labeled(column_label(sheet, swatch.area, :normal))
    is_strip = swatch.area.height == height_on_ink
    ground = if is_strip { [F32(0.02); band_count] } else { palette.paper.bands }
    expect plain.is_swatch_of(swatch.shown, plain.painted(ground, [[(pigment, amount)]]))
  }
}
