// The command line. The comments on `Options` are what --help prints.
import cli
import ./charts { ChartKind }
import ./paint { Amount }
import ./sheet { RatioCount, Scale, StrengthCount }

// Paints charts of how a palette's watercolors will look, as PNG files in a folder.
pub data Options {
  palette: cli.File,              // a CSV file of each pigment's absorption and scattering
  folder: cli.File,               // where to write the charts
  charts: List<ChartKind>,        // paint only this kind of chart
  pigments: List<Text>,           // use only the pigment with this name or number
  matches: List<cli.AnyText>,     // say how to mix this color, given as six hex digits
  save: cli.AnyText?,             // also save the pigments as a palette of this name in the folder
  strength: Amount = 1.0,         // how much pigment is in the strongest wash
  strengths: StrengthCount = 10,  // how many dilutions to paint
  ratios: RatioCount = 21,        // how many ratios to mix each pair at
}

pub Options is cli.Cli {
  palette as "PALETTE",
  folder as "FOLDER",
  charts as "-c --chart",
  pigments as "-p --pigment NAME",
  matches as "-m --match COLOR",
  save as "--save NAME"
}

pub fn Options.scale(self) -> Scale {
  Scale { strongest: @strength, strength_count: @strengths, ratio_count: @ratios }
}

pub fn Options.path_to(self, name: Str) -> Path { "{@folder.path()}/{name}" }
