// Two pigments' panel is on both of their charts, once as a mirror image. The first chart leaves it
// on a shelf for the second, which halves the painting. A chart paints any panel that it doesn't
// find there, so the pictures are the same whichever core gets there first.
import ./packing { Packed }

// Forty pigments need 0.2 MB, and 120 at 41 ratios and 20 strengths need 6 MB.
const default_room = 64 << 20

// `panels` has them by the indexes of their pigments. `room` is how many more bytes it may hold.
pub type Panels { panels: Map<(Int, Int), Packed> = Map(), room: Size }

pub fn Panels.new(room: Size = default_room) -> Panels { Panels { room } }

pub fn Panels.leave(edit self, first: Int, second: Int, take panel: Packed) {
  if panel.bytes.size > @room { return }
  @room -= panel.bytes.size
  @panels[(first, second)] = panel
}

pub fn Panels.collect(edit self, first: Int, second: Int) -> Packed? {
  panel = try @panels.swap_remove((first, second))
  @room += panel.bytes.size
  panel
}

pub locked port Shelf = Panels { leave, collect }
