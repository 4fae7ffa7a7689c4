import ./viewer { view }

const white = Color { red: 255, green: 255, blue: 255 }

fn written(text: Str, direction: Direction = :rightward) -> List<Text> {
  var drawing = Drawing(white)
  write(edit drawing, 0, 0, text, :small, direction)
  view(drawing.to_png(1))
    .map(row => row.map(pixel => if pixel == white { "." } else { "#" }).join(""))
}

test "a label runs to the right" {
  expect written("Ly4") == [
    "#..............#..",
    "#.............##..",
    "#.....#...#..#.#..",
    "#.....#...#.#..#..",
    "#.....#...#.#####.",
    "#.....#...#....#..",
    "#####..####....#..",
    "..........#.......",
    ".......###........",
    "..................",
  ]
}

test "a label runs upward" {
  expect written("L", :upward)
    == ["........", "......#.", "......#.", "......#.", "......#.", "#######.", "........"]
}

test "accents are left off, and other scripts become boxes" {
  expect written("Brûlée") == written("Brulee")
  expect written("藍")[..2] == ["#####.", "#...#."]
}

test "any label stays inside the space that it's said to take" (text: Text) {
  picture = written(text)
  expect picture.size <= Style.small.height() + 1 and picture[0].size <= Style.small.width(text) + 1
}

test "ink is dark on light paper, and light on dark paper" {
  expect ink_for(white).green < 64
  expect ink_for(Color { red: 30, green: 30, blue: 60 }).green > 192
}
