import random

type RowSize = Int where 1 <= it <= 140
type RowCount = Int where 1 <= it <= 12

// Returns colors that get steadily lighter down each column, apart from some noise.
fn any_panel(edit rng: random.Rng, row_size: Int, row_count: Int, noise: Int) -> Swatches {
  var panel = Swatches.black(row_size * row_count)
  for channel in 0..3 {
    for column in 0..row_size {
      (start, slope) = (rng.below(256), rng.below(30))
      for row in 0..row_count {
        at = channel * panel.channel_size + row * row_size + column
        panel.levels[at] = u8.wrap(start + row * slope + rng.below(noise + 1))
      }
    }
  }

  for edit flags in panel.beyond { flags = u8(rng.below(256)) }
  panel
}

test "any panel comes back as it was" (seed: u32, row_size: RowSize, row_count: RowCount) {
  var rng = random.new(seed)
  panel = any_panel(edit rng, row_size, row_count, [0, 3, 4, 5, 255][rng.below(5)])
  expect pack(panel, row_size).unpack().list() == panel.list()
}

test "a smooth panel takes little more than half the room" {
  var rng = random.new(1)
  panel = any_panel(edit rng, 41, 20, 3)
  expect pack(panel, 41).bytes.size < 3 * panel.count * 65 / 100
}
