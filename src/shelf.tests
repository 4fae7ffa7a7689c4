import ./color { all_on_screen }
import ./packing { pack }
import ./materials { flat_ground }

test "a panel is collected once, and one that doesn't fit is dropped" {
  (dark, light) = (
    pack(all_on_screen(9, _ => flat_ground(0.1)), 3),
    pack(all_on_screen(9, _ => flat_ground(0.9)), 3),
  )
  var panels = Panels(room: 2 * dark.bytes.size - 1)
  panels.leave(0, 1, dark)
  panels.leave(0, 2, light)
  expect panels.collect(0, 2) is none and panels.collect(1, 0) is none
  expect panels.collect(0, 1)?.bytes == dark.bytes and panels.collect(0, 1) is none

  panels.leave(0, 2, light)
  expect panels.collect(0, 2)?.bytes == light.bytes
}
