// A picture that's made of flat rectangles. It's turned into pixels one row at a time, so a large
// chart never has to be in memory as pixels.
import ./color { Color }
import ./png

pub data Area { left: Int, top: Int, width: Int, height: Int }
  where left >= 0 and top >= 0 and width >= 1 and height >= 1

// These are u32s because a chart can have millions of patches.
type Patch { left: u32, top: u32, right: u32, bottom: u32, color: Color }

pub type Drawing { pub readonly background: Color, patches: List<Patch> = [] }

pub fn Drawing.new(background: Color) -> Drawing { Drawing { background } }

// Covers whatever was in the area before.
pub fn Drawing.fill(edit self, area: Area, color: Color) {
  (right, bottom) = (u32(area.left + area.width), u32(area.top + area.height))
  @patches.push(Patch { left: u32(area.left), top: u32(area.top), right, bottom, color })
}

// Returns a PNG file that holds all that was drawn, with a margin to the right and below.
pub fn Drawing.to_png(self, margin: png.Side) -> List<u8> {
  var width: Int = margin, height: Int = margin
  for patch in @patches {
    width = max(width, margin + patch.right)
    height = max(height, margin + patch.bottom)
  }

  // These two hold indexes of patches. `waiting` has those below the row, with the next one last.
  var waiting = List.filled_by(@patches.size, index => index), showing = List<Int>()
  waiting.sort_by_int(index => Int(@patches[index].top))
  waiting.reverse()

  var encoder = png.Encoder(width), row = List.filled(width, @background), y = 0
  while y < height {
    showing.retain(index => @patches[index].bottom > y)
    while waiting.last() is some(index) and @patches[index].top == y {
      showing.push(index)
      _ = waiting.pop()
    }

    showing.sort()

    // The row stays the same until a patch starts or ends.
    var next_change = if waiting.last() is some(index) { Int(@patches[index].top) } else { height }
    row.fill(@background)
    for index in showing {
      patch = @patches[index]
      row[patch.left..patch.right].fill(patch.color)
      next_change = min(next_change, patch.bottom)
    }

    encoder.add_rows(row, next_change - y)
    y = next_change
  }

  encoder.finish()
}
