// The plain version of drawing a chart, which sets its pixels one at a time.
import unicode
import ./color { Color, ScreenColor }
import ./layouts { Area, Label }
import ./lettering { ink_for }
import ./viewer { Pixels }

pub data Swatch { area: Area, shown: ScreenColor }

pub data Sheet { paper: Color, labels: List<Label>, swatches: List<Swatch> }

const font_file: [u8] = embed "font.txt"

// Returns a square for each dot of the label's letters.
fn dots_of(label: Label) -> List<Area> {
  (font, scale) = (font_file.lines(), label.style.scale)
  codes = unicode.nfkd(label.text).chars.map(char => Int(char)).filter(n => n is not 0x300..=0x36f)
  var dots = List<Area>()
  for position, code in codes {
    glyph = if code is 0x20..=0x7e { code - 0x20 } else { 95 }
    for row in 0..9 {
      for column in 0..5 {
        if font[glyph / 16 * 10 + row][glyph % 16 * 6 + column] != '#' { continue }
        along = position * 6 + column
        (x, y) = if label.direction is :upward {
          (row, codes.size * 6 - 1 - along)
        } else {
          (along, row)
        }

        (left, top) = (label.left + x * scale, label.top + y * scale)
        dots.push(Area { left, top, width: scale, height: scale })
      }
    }
  }

  dots
}

// The picture ends this far to the right of the last thing that's drawn, and this far below.
pub fn Sheet.pixels(self, margin: Int) -> Pixels {
  var patches = List<(Area, Color)>()
  for swatch in @swatches {
    patches.push((swatch.area, swatch.shown.color))
    if swatch.shown.is_beyond_screen {
      dot = Area { left: swatch.area.left + 2, top: swatch.area.top + 2, width: 3, height: 3 }
      patches.push((dot, ink_for(swatch.shown.color)))
    }
  }

  for label in @labels {
    for dot in dots_of(label) { patches.push((dot, ink_for(@paper))) }
  }

  right = patches.map(((area, _)) => area.left + area.width).max() else 0
  bottom = patches.map(((area, _)) => area.top + area.height).max() else 0
  var pixels = List.filled(bottom + margin, List.filled(right + margin, @paper))
  for (area, color) in patches {
    for y in area.top..area.top + area.height {
      for x in area.left..area.left + area.width { pixels[y][x] = color }
    }
  }

  pixels
}
