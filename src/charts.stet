// Which files a palette's charts go in.
import unicode
import ./glazes
import ./mixes
import ./overview
import ./palette { Palette, Tube }
import ./ramps
import ./sheet { Scale, Sheet }

pub type Kind = ramps | glazes | mixes

// What one file shows.
pub type Chart = ramps | glazes | overview | mixes(Tube)

pub fn of_kind(kind: Kind, palette: Palette) -> List<Chart> {
  match kind {
    :ramps => [:ramps]
    :glazes => [:glazes]
    :mixes if palette.tubes.size == 1 => [:overview]
    :mixes => [Chart.overview] + palette.tubes.map(tube => Chart.mixes(tube))
  }
}

pub fn Chart.file_name(self) -> Text {
  match self {
    :ramps => "ramps.png"
    :glazes => "glazes.png"
    :overview => "mixes.png"
    :mixes(tube) => "mixes-{tube.number.zero_pad(2)}{name_for_file(tube.name)}.png"
  }
}

// Turns "Payne's Gray" into "-paynes-gray". It keeps only what's safe in any file system.
fn name_for_file(name: Str) -> Text {
  var safe = ""
  for word in unicode.nfkd(name).lower_ascii().bytes.words() {
    letters = word.filter(byte => byte.is_letter() or byte.is_digit())
    if not letters.is_empty() { safe.add("-{letters.utf8_lossy()}") }
  }

  safe.first_bytes(40)
}

expect name_for_file("Payne's  Gray") == "-paynes-gray"
expect name_for_file("../Terre Brûlée / 2") == "-terre-brulee-2"
expect name_for_file("藍") == "" and name_for_file("a".repeat(300)).size == 40

pub fn Chart.paint(self, palette: Palette, scale: Scale) -> Sheet {
  match self {
    :ramps => ramps.chart(palette, scale)
    :glazes => glazes.chart(palette, scale)
    :overview => overview.chart(palette, scale)
    :mixes(tube) => mixes.chart(palette, tube, scale)
  }
}
