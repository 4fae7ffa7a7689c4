import ./plain
import ./reading {
  column_label, is_legible, pigment_labeled, row_label, share_labeled, small_palette,
}

test "each swatch is what its labels say" {
  colors = small_palette()
  sheet = chart(colors, Scale { strongest: 1.5, strength_count: 3, ratio_count: 2 })
  expect sheet.swatches.size == 5 * 3 * 2 and is_legible(sheet)

  for swatch in sheet.swatches {
    pigment = pigment_labeled(colors, row_label(sheet, swatch.area, :normal))
    amount = 1.5 * share_labeled(column_label(sheet, swatch.area, :normal))
    is_strip = swatch.area.height == height_on_ink
    ground = if is_strip { [F32(0.02); band_count] } else { colors.paper.bands }
    expect plain.is_color_of(swatch.shown.color, plain.painted(ground, [[(pigment, amount)]]))
  }
}
