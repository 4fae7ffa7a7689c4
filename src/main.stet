// swatches PALETTE FOLDER [OPTIONS]
import cli
import cores
import io
import system
import ./charts { Chart, ChartKind }
import ./color { Color }
import ./failure { Failure }
import ./matching { Answer }
import ./paint { Amount }
import ./paintbox { Paintbox }
import ./palette { Palette }
import ./shelf { Panels, Shelf }
import ./recipes
import ./saving
import ./sheet { RatioCount, Scale, StrengthCount }

// Paints charts of how a palette's watercolors will look, as PNG files in a folder.
data Options {
  palette: cli.File,              // a CSV file of each pigment's absorption and scattering
  folder: cli.File,               // where to write the charts
  charts: List<ChartKind>,        // paint only this kind of chart
  pigments: List<Text>,           // use only the pigment with this name or number
  matches: List<cli.AnyText>,     // say how to mix this color, given as six hex digits
  save: cli.AnyText?,             // also save the pigments as a palette of this name in the folder
  strength: Amount = 1.0,         // how much pigment is in the strongest wash
  strengths: StrengthCount = 10,  // how many dilutions to paint
  ratios: RatioCount = 21,        // how many ratios to mix each pair at
}

Options is cli.Cli {
  palette as "PALETTE",
  folder as "FOLDER",
  charts as "-c --chart",
  pigments as "-p --pigment NAME",
  matches as "-m --match COLOR",
  save as "--save NAME"
}

fn Options.scale(self) -> Scale {
  Scale { strongest: @strength, strength_count: @strengths, ratio_count: @ratios }
}

fn Options.path_to(self, name: Str) -> Path { "{@folder.path()}/{name}" }

// Nothing is painted, and no folder is made, unless the whole palette was read without a mistake.
claim before saving.save(_, _, _) { palette.parse returned _ }
claim before io.save_new(_, _, _) { palette.parse returned _ }
claim before io.make_folders(_, _) { palette.parse returned _ }
claim never uses files except [files.read, io.make_folders, io.save_new, saving.save]

// Only `save_files` writes, so nothing gets around its check for the palette.
claim never uses files except [files.read, save_files]

// std/cli could check these too, but its message wouldn't quote the one that's wrong.
fn read_wanted_colors(options: Options) -> List<Color> {
  options.matches.map(
    word => Color.from_hex(word.text()) else fail Failure(
      :wrong_request,
      "--match takes six hex digits, such as 3b4939, but found \"{word.text()}\"",
    )
  )
}

fn read_save_name(options: Options) -> Text? {
  name = (try options.save).text()
  if name.is_empty() or name.starts_with(".") or name.has('/') or name.has_controls() {
    fail Failure(
      :wrong_request,
      "--save takes a file name with no slash, control character or leading dot, but found \"{name}\"",
    )
  }

  name
}

// The palette file that --save asks for.
data SavedPalette { name: Text, text: Text }

fn read_palette(options: Options, save_name: Text?) -> (Palette, SavedPalette?) {
  file = io.read(options.palette.path()) catch e { fail Failure(:wrong_request, "{e}") }
  var chosen = palette.parse(file) catch e {
    fail Failure(:palette_mistake, "{options.palette.text()}:{e.line}: {e.problem}")
  }

  if not options.pigments.is_empty() {
    chosen.keep_only(options.pigments) catch e {
      fail Failure(:wrong_request, "the palette has no pigment called \"{e.name}\"")
    }
  }

  saved = save_name.map(name => SavedPalette { name, text: palette.saved_text(file, chosen) })
  (chosen, saved)
}

const max_recipes = 1_000_000_000

fn find_answers(wanted: [Color], palette: Palette, scale: Scale) -> List<Answer> {
  if recipes.count(palette.tubes.size, scale) > max_recipes {
    fail Failure(
      :wrong_request,
      "there are too many recipes to try (over {max_recipes.with_commas()}): choose fewer pigments with --pigment, or lower --ratios or --strengths",
    )
  }

  matching.answers(wanted, Paintbox(palette, scale))
}

fn check_spares_palette(name: Str, path: Path, options: Options) {
  if io.is_same_file(path, options.palette.path()) {
    fail Failure(:wrong_request, "{name} would overwrite the palette")
  }
}

// Returns the number of swatches on each chart.
fn save_files(
  chart_list: [Chart],
  palette: Palette,
  saved: SavedPalette?,
  options: Options,
) -> List<Int> {
  // A file is only replaced under a name that was found not to lead to the palette.
  claim before saving.save(path, _, _) {
    any io.is_same_file(checked, other) returned same {
      checked == path and other == options.palette.path() and not same
    }
  }

  // Nobody can tell where piped text came from. So unless the palette is an ordinary file, only a
  // chart may replace anything.
  claim before saving.save(path, _, _) {
    chart_list.any(chart => path == options.path_to(chart.file_name(palette)))
      or any io.stat(source) returned some(found) {
        source == options.palette.path() and found.kind is :file
      }
  }

  // It doesn't succeed until a palette that was asked for is on the disk.
  claim if succeeds and saved is not none {
    saving.save(durable: true) returned _ or io.save_new returned _
  }

  scale = options.scale()
  files: List<(Chart, Path)> =
    chart_list.map(chart => (chart, options.path_to(chart.file_name(palette))))
  for (chart, path) in files {
    check_spares_palette(chart.file_name(palette), path, options)
  }

  is_ordinary = io.stat(options.palette.path())?.kind == :file
  if saved is some(SavedPalette { name, .. }) {
    if not is_ordinary and io.exists(options.path_to(name)) {
      fail Failure(
        :wrong_request,
        "\"{name}\" is already in the folder, and --save replaces nothing unless the palette is an ordinary file",
      )
    }

    check_spares_palette(name, options.path_to(name), options)
    if chart_list.any(chart => chart.file_name(palette) == name) {
      fail Failure(:wrong_request, "--save \"{name}\" would overwrite a chart")
    }
  }

  io.make_folders(options.folder.path(), durable: saved is not none)
  template = charts.template_for(chart_list, palette, scale)
  counts = with Shelf = Panels() {
    cores.map(files, ((chart, path)) => {
      var count = 0
      saving.save(path, add => { count = chart.write(palette, scale, template, add) })

      count
    })
  }

  if saved is some(SavedPalette { name, text }) {
    // On a disk that ignores case, another name can lead to a chart. That only shows once it's
    // there.
    if files.any(((_, path)) => io.is_same_file(options.path_to(name), path)) {
      fail Failure(:not_written, "--save \"{name}\" would overwrite a chart")
    }

    if is_ordinary {
      saving.save(options.path_to(name), durable: true, add => add(text))
    } else {
      // The name may have been taken since it was checked.
      io.save_new(options.path_to(name), text)
    }
  }

  counts
}

fn run(options: Options) {
  // Nothing is printed until the charts, and any palette, have been saved.
  claim before Console.print(_) { save_files returned _ }

  (wanted, scale) = (read_wanted_colors(options), options.scale())
  (palette, saved) = read_palette(options, read_save_name(options))
  paints_all = options.charts.is_empty() and wanted.is_empty()
  kinds = ChartKind.all.filter(kind => paints_all or options.charts.has(kind))
  var chart_list = kinds.flat_map(kind => charts.of_kind(kind, palette)), answers = List<Answer>()
  if not wanted.is_empty() {
    answers = find_answers(wanted, palette, scale)
    chart_list.push(:matches(answers))
  }

  counts = save_files(chart_list, palette, saved, options) catch io.Error(e) {
    fail Failure(:not_written, "{e}")
  }

  for answer in answers {
    for line in answer.lines(palette, scale) { Console.print(line) }
  }

  for chart in chart_list { Console.print(chart.file_name(palette)) }
  if saved is some(SavedPalette { name, .. }) { Console.print(name) }
  Console.print(
    "{counts.sum().with_noun("swatch", "swatches")} on {chart_list.size.with_noun("chart", "charts")}"
  )
}

fn main() -> u8 {
  options = cli.read<Options>("swatches") catch e { return cli.report(e) }
  run(options) catch e {
    return io.report(e.exit_code.number, "swatches: {system.unquoted_line(e.message)}")
  }

  0
}
