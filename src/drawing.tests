import ./viewer { view }

type Small = Int where 0 <= it < 8

test "matches painting each rectangle pixel by pixel" (
  background: Color,
  rectangles: List<(Small, Small, Small, Small, Color)>,
) {
  var drawing = Drawing(background), canvas = List.filled(20, List.filled(20, background))
  var right = 0, bottom = 0
  for (left, top, across, down, color) in rectangles {
    drawing.fill(Area { left, top, width: across + 1, height: down + 1 }, color)
    for y in top..=top + down {
      for x in left..=left + across { canvas[y][x] = color }
    }

    (right, bottom) = (max(right, left + across + 1), max(bottom, top + down + 1))
  }

  expect view(drawing.to_png(2)) == canvas[..bottom + 2].map(row => copy row[..right + 2])
}
