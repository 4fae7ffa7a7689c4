// One chart, as swatches and labels on a sheet of paper, and what the kinds of chart share.
import ./color { Color, ScreenColor, on_screen }
import ./drawing { Area, Drawing }
import ./lettering { Direction, Style }
import ./paint { Amount, Reflectance, Wash }
import ./palette { Tube }

// A screen has 256 levels in each channel, so a row of more swatches would show little more.
pub type StrengthCount = Int where 1 <= it <= 256
pub type RatioCount = Int where 2 <= it <= 256

// `strongest` is the amount of pigment in a wash that's labeled 100%.
pub data Scale { strongest: Amount, strength_count: StrengthCount, ratio_count: RatioCount }

// Returns strengths from 1 down to 1/16. Each is the same fraction of the one before, since that
// looks more even than equal steps do.
pub fn Scale.strengths(self) -> List<F64> {
  if @strength_count == 1 { return [1.0] }
  List.filled_by(@strength_count, step => (-4.0 * F64(step) / F64(@strength_count - 1)).exp2())
}

// Returns the second pigment's share of each mixture, in equal steps from 0 to 1.
pub fn Scale.ratios(self) -> List<F64> {
  List.filled_by(@ratio_count, step => F64(step) / F64(@ratio_count - 1))
}

pub fn Scale.amount(self, share: F64) -> Amount {
  require 0.0 <= share <= 1.0

  F32(F64(@strongest) * share)
}

// `ratio` is the second pigment's share.
pub fn Scale.mixture(self, first: Tube, second: Tube, ratio: F64, strength: F64) -> Wash {
  Wash.mixed(
    first.pigment,
    @amount(strength * (1.0 - ratio)),
    second.pigment,
    @amount(strength * ratio),
  )
}

pub fn percent(share: F64) -> Text {
  digits = (100.0 * share).to_fixed(if share < 0.0995 { 1 } else { 0 })
  "{digits.trim_suffix(".0")}%"
}

const longest_name = 32

// The number tells pigments apart even if their names are cut, or the font lacks their letters.
pub fn caption(tube: Tube) -> Text {
  chars = tube.name.char_list()
  if chars.size <= longest_name { return "{tube.number} {tube.name}" }
  var cut = "{tube.number} "
  for char in chars[..longest_name - 3] { cut.push_char(char) }
  cut + "..."
}

pub fn widest_caption(tubes: [Tube]) -> Int {
  tubes.map(tube => Style.normal.width(caption(tube))).max() else 0
}

pub data Swatch { area: Area, shown: ScreenColor }

pub data Label { left: Int, top: Int, text: Text, style: Style, direction: Direction = :rightward }

pub type Sheet {
  paper: Color,
  pub readonly swatches: List<Swatch> = [],
  pub readonly labels: List<Label> = [],
}

pub const margin = 32

// Where a chart can start, below the sheet's heading.
pub const body_top = 156

pub fn Sheet.new(paper: Reflectance, scale: Scale, title: Str, explanation: Str) -> Sheet {
  key = "100% is a strength of {scale.strongest}. A dot marks a color that's more vivid than a screen can show."
  Sheet {
    paper: on_screen(paper).color,
    labels: [
      Label { left: margin, top: margin, text: title, style: :title },
      Label { left: margin, top: 80, text: explanation, style: :normal },
      Label { left: margin, top: 104, text: key, style: :normal },
    ],
  }
}

pub fn Sheet.paint(edit self, area: Area, reflectance: Reflectance) {
  @swatches.push(Swatch { area, shown: on_screen(reflectance) })
}

pub fn Sheet.add_label(edit self, take label: Label) { @labels.push(label) }

// Labels the row that has this top and height.
pub fn Sheet.label_row(edit self, left: Int, top: Int, height: Int, text: Str, style: Style) {
  @labels.push(Label { left, top: top + (height - style.height()) / 2, text, style })
}

// Labels the column that has this left edge and width.
pub fn Sheet.label_column(edit self, left: Int, width: Int, top: Int, text: Str, style: Style) {
  @labels.push(Label { left: left + (width - style.width(text)) / 2, top, text, style })
}

// Labels a column with text that runs upward from `bottom`.
pub fn Sheet.label_narrow_column(
  edit self,
  left: Int,
  width: Int,
  bottom: Int,
  text: Str,
  style: Style,
) {
  (label_left, top) = (left + (width - style.height()) / 2, bottom - style.width(text))
  @labels.push(Label { left: label_left, top, text, style, direction: :upward })
}

pub fn Sheet.to_png(self) -> List<u8> {
  var drawing = Drawing(@paper)
  for swatch in @swatches {
    drawing.fill(swatch.area, swatch.shown.color)
    if swatch.shown.is_beyond_screen {
      dot = Area { left: swatch.area.left + 2, top: swatch.area.top + 2, width: 3, height: 3 }
      drawing.fill(dot, lettering.ink_for(swatch.shown.color))
    }
  }

  for label in @labels {
    lettering.write(edit drawing, label.left, label.top, label.text, label.style, label.direction)
  }

  drawing.to_png(margin)
}
