import ./canvas
import ./layouts
import ./viewer { Pixels, view }

const white = Color { red: 255, green: 255, blue: 255 }

// Returns the label as it's drawn, cut off just beyond its ink.
fn written(text: Str, direction: Direction = :rightward) -> List<Text> {
  var stamps = Stamps(white)
  label = Label { left: 0, top: 1, stamp: stamps.add(text, :small, direction) }
  height = if direction is :upward { Style.small.width(text) } else { Style.small.height() }
  lines = picture_of(stamps, [label], label.right() + 1, height + 4)[1..]
    .map(row => row.map(pixel => if pixel == white { "." } else { "#" }).join(""))
  copy lines[..(lines.find_last_where(line => line.has('#')) else -1) + 2]
}

fn picture_of(stamps: Stamps, labels: List<Label>, width: Int, height: Int) -> Pixels {
  var file = List<u8>(), sweep = Sweep(labels)
  var rows = png.start(width, height, bytes => file.extend(bytes))
  rows.add_flat_row(white)
  sweep.add_rows_to(height, stamps, edit rows)
  rows.finish(bytes => file.extend(bytes))
  view(file)
}

test "a label runs to the right" {
  expect written("Ly4") == [
    "#..............#..",
    "#.............##..",
    "#.....#...#..#.#..",
    "#.....#...#.#..#..",
    "#.....#...#.#####.",
    "#.....#...#....#..",
    "#####..####....#..",
    "..........#.......",
    ".......###........",
    "..................",
  ]
}

test "a label runs upward" {
  expect written("L", :upward)
    == ["........", "......#.", "......#.", "......#.", "......#.", "#######.", "........"]
}

test "accents are left off, and other scripts become boxes" {
  expect written("Brûlée") == written("Brulee")
  expect written("藍")[..2] == ["#####.", "#...#."]
}

test "any label stays inside the space that it's said to take" (text: Text) {
  picture = written(text)
  expect picture.size <= Style.small.height() + 1 and picture[0].size <= Style.small.width(text) + 1
}

test "ink is dark on light paper, and light on dark paper" {
  expect ink_for(white).green < 64
  expect ink_for(Color { red: 30, green: 30, blue: 60 }).green > 192
}

// Checks stamped copies of a label against the plain version, which draws each of them dot by dot.
fn expect_plain(text: Str, style: Style, direction: Direction, copies: Int, pitch: Int) {
  labels =
    List.filled_by(copies, n => layouts.Label { left: n * pitch, top: 1, text, style, direction })
  expected = canvas.Sheet { paper: white, labels, swatches: [] }.pixels(1)
  var stamps = Stamps(white)
  label = Label { left: 0, top: 1, stamp: stamps.add(text, style, direction), copies, pitch }
  expect picture_of(stamps, [label], label.right() + 1, expected.size) == expected
}

test "every glyph matches the plain version" {
  var text = "藍"
  for code in 0x20..=0x7e { text.push_char(Char(u8(code))) }
  expect_plain(text, each(Style.all), each(Direction.all), 1, 0)
}

test "any label matches the plain version" (text: Text, style: Style, direction: Direction) {
  expect_plain("#{text.first_bytes(12)}", style, direction, 1, 0)
}

test "copies of a label are alike, whether or not a match can reach from one to the next" {
  expect_plain(
    "A gap                is wider than a match",
    :small,
    :rightward,
    3,
    each(252, 10_922, 10_923),
  )
}
