// Which files a palette's charts go in.
import unicode
import ./glazes
import ./match_chart
import ./matching { Answer }
import ./mixes { Template }
import ./overview
import ./palette { Palette }
import ./ramps
import ./sheet { Scale }

pub type ChartKind = ramps | glazes | mixes

// What one file shows. A mixing chart has the index of its pigment.
pub type Chart = ramps | glazes | overview | mixes(Int) | matches(List<Answer>)

pub fn of_kind(kind: ChartKind, palette: Palette) -> List<Chart> {
  match kind {
    :ramps => [:ramps]
    :glazes => [:glazes]
    :mixes if palette.tubes.size == 1 => [:overview]
    :mixes => [Chart.overview] + List.filled_by(palette.tubes.size, base => Chart.mixes(base))
  }
}

pub fn Chart.file_name(self, palette: Palette) -> Text {
  match self {
    :ramps => "ramps.png"
    :glazes => "glazes.png"
    :overview => "mixes.png"
    :mixes(base) => {
      tube = palette.tubes[base]
      "mixes-{tube.number.zero_pad(2)}{name_for_file(tube.name)}.png"
    }
    :matches(_) => "matches.png"
  }
}

// Turns "Payne's Gray" into "-paynes-gray". It keeps only what's safe in any file system.
fn name_for_file(name: Str) -> Text {
  var safe = ""
  for word in unicode.nfkd(name).lower_ascii().bytes.words() {
    letters = word.filter(byte => byte.is_letter() or byte.is_digit())
    if not letters.is_empty() { safe.add("-{letters.utf8_lossy()}") }
  }

  safe.first_bytes(40)
}

expect name_for_file("Payne's  Gray") == "-paynes-gray"
expect name_for_file("../Terre Brûlée / 2") == "-terre-brulee-2"
expect name_for_file("藍") == "" and name_for_file("a".repeat(300)).size == 40

// Returns what the pigments' own charts share, if there are any among these.
pub fn template_for(charts: [Chart], palette: Palette, scale: Scale) -> Template? {
  if charts.any(chart => chart is :mixes(_)) { Template(palette, scale) } else { none }
}

// Passes `add` the bytes of the file, and returns the number of swatches.
pub fn Chart.write<E>(
  self,
  palette: Palette,
  scale: Scale,
  template: Template?,
  add: fn([u8]) fails E,
) -> Int {
  match self {
    :ramps => ramps.write(palette, scale, add)
    :glazes => glazes.write(palette, scale, add)
    :overview => overview.write(palette, scale, add)
    :mixes(base) => (template else panic("`template_for` made one")).write(palette, base, add)
    :matches(answers) => match_chart.write(answers, palette, scale, add)
  }
}
