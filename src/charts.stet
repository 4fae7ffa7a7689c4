// Which files a palette's charts go in.
import ./glazes
import ./palette { Palette }
import ./ramps
import ./sheet { Scale, Sheet }

pub type Kind = ramps | glazes

// What one file shows.
pub type Chart = ramps | glazes

pub fn of_kind(kind: Kind) -> List<Chart> {
  match kind {
    :ramps => [:ramps]
    :glazes => [:glazes]
  }
}

pub fn Chart.file_name(self) -> Text {
  match self {
    :ramps => "ramps.png"
    :glazes => "glazes.png"
  }
}

pub fn Chart.paint(self, palette: Palette, scale: Scale) -> Sheet {
  match self {
    :ramps => ramps.chart(palette, scale)
    :glazes => glazes.chart(palette, scale)
  }
}
