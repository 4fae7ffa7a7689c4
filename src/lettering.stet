// Writes labels on a drawing, in a small built-in font.
import unicode
import ./color { Color }
import ./drawing { Area, Drawing }

// The ASCII characters from the space on, 16 to a strip, with a # for each dot. The last is a box.
const font: [u8] = embed "font.txt"
const glyph_width = 5
const glyph_height = 9
const glyphs_per_strip = 16
const box_glyph = 95

// Each dot of the font is a square of `scale` pixels.
pub table Style | scale: Int {
  small         | 1
  normal        | 2
  title         | 4
}

pub fn Style.height(self) -> Int { glyph_height * @scale }

pub fn Style.width(self, text: Str) -> Int { glyphs(text).size * (glyph_width + 1) * @scale }

pub type Direction = rightward | upward

// `left` and `top` are the corner of the space that the label takes, whichever way it runs.
pub fn write(
  edit drawing: Drawing,
  left: Int,
  top: Int,
  text: Str,
  style: Style,
  direction: Direction = :rightward,
) {
  (ink, scale, length) = (ink_for(drawing.background), style.scale, style.width(text))
  for position, glyph in glyphs(text) {
    for row in 0..glyph_height {
      var along = position * (glyph_width + 1) * scale
      for stroke in dots(glyph, row).split('.') {
        size = stroke.size * scale
        if size > 0 {
          area = match direction {
            :rightward => Area {
              left: left + along,
              top: top + row * scale,
              width: size,
              height: scale,
            }
            :upward => Area {
              left: left + row * scale,
              top: top + length - along - size,
              width: scale,
              height: size,
            }
          }

          drawing.fill(area, ink)
        }

        along += size + scale
      }
    }
  }
}

// Returns a color that can be read against the background.
pub fn ink_for(background: Color) -> Color {
  brightness = 3 * Int(background.red) + 6 * Int(background.green) + Int(background.blue)
  level: u8 = if brightness > 1200 { 40 } else { 235 }
  Color { red: level, green: level, blue: level }
}

// Accents are left off, and any other character that the font lacks becomes a box.
fn glyphs(text: Str) -> List<Int> {
  var found = List<Int>()
  for char in unicode.nfkd(text).chars {
    match Int(char) {
      0x20..=0x7e => found.push(Int(char) - 0x20)
      0x300..=0x36f => {}
      else => found.push(box_glyph)
    }
  }

  found
}

fn dots(glyph: Int, row: Int) -> [u8] {
  line_size = glyphs_per_strip * (glyph_width + 1)
  strip_size = glyph_height * line_size + 1  // A blank line follows each strip.
  strip_start = glyph / glyphs_per_strip * strip_size
  start = strip_start + row * line_size + glyph % glyphs_per_strip * (glyph_width + 1)
  font[start..start + glyph_width]
}
