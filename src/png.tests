import random
import ./viewer { Pixels, view }

type Repeats = Int where 1 <= it <= 3

// Returns a file of these pixels. It adds each run of a row, and repeats a row that's unchanged.
fn png_of(pixels: Pixels) -> List<u8> {
  var file = List<u8>(), above = List.filled(pixels[0].size, no_change)
  var rows = start(above.size, pixels.size, bytes => file.extend(bytes))
  for row in pixels {
    if row == above {
      rows.repeat_to(rows.y + 1)
      continue
    }

    rows.start_row()
    for run in List.filled_by(row.size, x => change(above[x], row[x])).chunks_by(pixel => pixel) {
      rows.add_run(run[0], run.size)
    }

    rows.end_row()
    rows.flush(bytes => file.extend(bytes))
    above = row
  }

  rows.finish(bytes => file.extend(bytes))
  file
}

test "runs of color and repeated rows read back" (
  first: Color,
  runs: List<(Color, u8)>,
  repeats: Repeats,
) {
  var row: List<Color> = [first]
  for (color, length) in runs.first_items(20) { row.grow_by(length, color) }

  pixels = List.filled(repeats, row) + [row.reversed()]
  expect view(png_of(pixels)) == pixels
}

test "a run of every length reads back" {
  for width in 1..=180 {
    pixels = List.filled(2, List.filled(width, Color { red: 255, green: 143, blue: 144 }))
    expect view(png_of(pixels)) == pixels
  }
}

test "noise that fills several chunks reads back" {
  var rng = random.new(1), rows = Pixels()
  for _ in 0..120 {
    var row = List<Color>()
    for _ in 0..200 {
      row.push(Color {
        red: u8(rng.below(256)),
        green: u8(rng.below(256)),
        blue: u8(rng.below(256)),
      })
    }

    rows.push(row)
  }

  file = png_of(rows)
  expect file.size > data_chunk_size
  expect view(file) == rows
}

test "strips of any size read back, in any order" (colors: List<(Color, u8)>, order: List<u8>) {
  var source = Rows(90), strips = List<(Strip, Pixels)>()
  for (color, height) in [(no_change, u8(0))].list() + colors.first_items(5).list() {
    source.add_flat_row(color)
    source.repeat_to(1 + height % 40)
    strips.push((source.cut(), List.filled(1 + height % 40, List.filled(90, color))))
  }

  chosen = ([u8(0)].list() + order.first_items(8).list()).map(n => strips[n % strips.size])
  pixels = chosen.flat_map(strip => strip.1)
  var file = List<u8>()
  var rows = start(90, pixels.size, bytes => file.extend(bytes))
  for (strip, _) in chosen { rows.add_strip(source, strip) }
  rows.finish(bytes => file.extend(bytes))
  expect view(file) == pixels
}

test "a block of runs reads back in either direction, after any number of bits" (
  first: Color,
  others: List<Color>,
  skipped: u8,
  is_reversed: Bool,
) {
  expect_block([first].list() + others.first_items(block_size - 1).list(), skipped, is_reversed)
}

test "a full block reads back, with the longest codes or the largest checksum" {
  level = each(u8(0), 128, 255)
  color = Color { red: level, green: level, blue: level }
  expect_block(List.filled(block_size, color), each(0..8), each(false, true))
}

fn expect_block(colors: [Color], skipped: Int, is_reversed: Bool) {
  var block = no_change.block(), file = List<u8>()
  for lane, color in colors {
    (block[0][lane], block[1][lane], block[2][lane]) = (color.red, color.green, color.blue)
  }

  in_order = if is_reversed { colors.reversed() } else { colors.list() }
  row = List.filled(skipped, no_change)
    + in_order.flat_map(color => List.filled(block_run, color))
    + [no_change]
  var rows = start(row.size, 1, bytes => file.extend(bytes))
  rows.start_row()
  rows.skip_to(skipped)
  rows.add_runs(no_change.block(), block, colors.size, is_reversed)
  rows.end_row()
  rows.finish(bytes => file.extend(bytes))
  expect view(file) == [row]
}

test "marks read back, however far apart they are" (start_at: u8, spaced: List<(u16, Color)>) {
  var row = List.filled(start_at, no_change), marks = List<Mark>(), file = List<u8>()
  for (gap, color) in spaced.first_items(20) {
    row.grow_by(1 + gap % 3000, no_change)
    marks.push(Mark { left: row.size, color })
    row.grow_by(mark_size, color)
  }

  row.push(no_change)
  var rows = start(row.size, 1, bytes => file.extend(bytes))
  rows.start_row()
  rows.skip_to(start_at)
  rows.add_marks(marks)
  rows.end_row()
  rows.finish(bytes => file.extend(bytes))
  expect view(file) == [row]
}
