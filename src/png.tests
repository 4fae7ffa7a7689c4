import random
import ./viewer { Pixels, view }

type Repeats = Int where 1 <= it <= 3

test "runs of color and repeated rows read back" (
  first: Color,
  runs: List<(Color, u8)>,
  repeats: Repeats,
) {
  var row: List<Color> = [first]
  for (color, length) in runs.first_items(20) { row.grow_by(length, color) }

  var encoder = Encoder(row.size)
  encoder.add_rows(row, repeats)
  encoder.add_rows(row.reversed(), 1)
  expect view(encoder.finish()) == List.filled(repeats, row) + [row.reversed()]
}

test "a run of every length reads back" {
  for width in 1..=180 {
    row = List.filled(width, Color { red: 255, green: 143, blue: 144 })
    var encoder = Encoder(width)
    encoder.add_rows(row, 2)
    expect view(encoder.finish()) == List.filled(2, row)
  }
}

test "noise that fills several chunks reads back" {
  var rng = random.new(1), encoder = Encoder(200), rows = Pixels()
  for _ in 0..120 {
    var row = List<Color>()
    for _ in 0..200 {
      row.push(Color {
        red: u8(rng.below(256)),
        green: u8(rng.below(256)),
        blue: u8(rng.below(256)),
      })
    }

    encoder.add_rows(row, 1)
    rows.push(row)
  }

  file = encoder.finish()
  expect file.size > data_chunk_size
  expect view(file) == rows
}
