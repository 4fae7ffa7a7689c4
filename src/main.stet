// swatches PALETTE FOLDER [OPTIONS]
import cli
import cores
import io
import system
import ./charts { Chart, ChartKind }
import ./color { Color }
import ./destination { Destination }
import ./failure { Failure }
import ./matching { Answer }
import ./options { Options }
import ./paintbox { Paintbox }
import ./palette { Palette }
import ./recipes
import ./save_option { SavedPalette }
import ./saving
import ./sheet { Scale }
import ./shelf { Panels, Shelf }

// Nothing is painted, and no folder is made, unless the whole palette was read without a mistake.
claim before saving.save(_, _, _) { palette.parse returned _ }
claim before io.save_new(_, _, _) { palette.parse returned _ }
claim before io.make_folders(_, _) { palette.parse returned _ }
claim never uses files except [files.read, io.make_folders, io.save_new, saving.save]

// Only `save_files` writes, so nothing gets around its check for the palette.
claim never uses files except [files.read, save_files]

// std/cli could check these too, but its message wouldn't quote the one that's wrong.
fn read_wanted_colors(options: Options) -> List<Color> {
  options.matches.map(
    word => Color.from_hex(word.text()) else fail Failure(
      :wrong_request,
      "--match takes six hex digits, such as 3b4939, but found \"{word.text()}\"",
    )
  )
}

fn read_palette(options: Options, save_name: Text?) -> (Palette, SavedPalette?) {
  file = io.read(options.palette.path()) catch e { fail Failure(:wrong_request, "{e}") }
  var chosen = palette.parse(file) catch e {
    fail Failure(:palette_mistake, "{options.palette.text()}:{e.line}: {e.problem}")
  }

  if not options.pigments.is_empty() {
    chosen.keep_only(options.pigments) catch e {
      fail Failure(:wrong_request, "the palette has no pigment called \"{e.name}\"")
    }
  }

  saved = save_name.map(name => SavedPalette { name, text: palette.saved_text(file, chosen) })
  (chosen, saved)
}

const max_recipes = 1_000_000_000

fn find_answers(wanted: [Color], palette: Palette, scale: Scale) -> List<Answer> {
  if recipes.count(palette.tubes.size, scale) > max_recipes {
    fail Failure(
      :wrong_request,
      "there are too many recipes to try (over {max_recipes.with_commas()}): choose fewer pigments with --pigment, or lower --ratios or --strengths",
    )
  }

  matching.answers(wanted, Paintbox(palette, scale))
}

// What was painted.
data Summary { file_names: List<Text>, swatch_count: Int }

// Checks every name before it writes anything.
fn save_files(
  chart_list: [Chart],
  palette: Palette,
  saved: SavedPalette?,
  options: Options,
) -> Summary {
  // A file is only replaced under a name that was found not to lead to the palette.
  claim before saving.save(path, _, _) {
    any io.is_same_file(checked, other) returned same {
      checked == path and other == options.palette.path() and not same
    }
  }

  // Nobody can tell where piped text came from. So unless the palette is an ordinary file, only a
  // chart may replace anything.
  claim before saving.save(path, _, _) {
    chart_list.any(chart => path == options.path_to(chart.file_name(palette)))
      or any io.stat(source) returned some(found) {
        source == options.palette.path() and found.kind is :file
      }
  }

  // It doesn't succeed until a palette that was asked for is on the disk.
  claim if succeeds and saved is not none {
    saving.save(durable: true) returned _ or io.save_new returned _
  }

  chart_files = chart_list.map(chart => Destination(chart.file_name(palette), options))
  for index, file in chart_files {
    // Each name so far was found not to lead to the palette. Saying so keeps the proof quick.
    invariant every done in 0..index {
      any io.is_same_file(checked, other) returned same {
        checked == chart_files[done].path and other == options.palette.path() and not same
      }
    }

    file.check_spares_palette(options)
  }

  plan = if saved is some(asked) { asked.plan(chart_files, options) } else { none }

  io.make_folders(options.folder.path(), durable: plan is not none)
  swatch_count = paint_charts(chart_list, chart_files, palette, options.scale())
  if plan is some(checked) { checked.carry_out(chart_files) }

  Summary { file_names: chart_files.map(file => file.name), swatch_count }
}

// Saves each chart in its file, and returns the number of swatches on them all.
fn paint_charts(chart_list: [Chart], files: [Destination], palette: Palette, scale: Scale) -> Int {
  require files.size == chart_list.size

  template = charts.template_for(chart_list, palette, scale)
  jobs: List<(Chart, Path)> =
    List.filled_by(files.size, index => (chart_list[index], files[index].path))
  counts = with Shelf = Panels() {
    cores.map(jobs, ((chart, path)) => {
      var count = 0
      saving.save(path, add => { count = chart.write(palette, scale, template, add) })

      count
    })
  }

  counts.sum()
}

fn run(options: Options) {
  // Nothing is printed until the charts, and any palette, have been saved.
  claim before Console.print(_) { save_files returned _ }

  (wanted, scale) = (read_wanted_colors(options), options.scale())
  (palette, saved) = read_palette(options, save_option.read_name(options))
  paints_all = options.charts.is_empty() and wanted.is_empty()
  kinds = ChartKind.all.filter(kind => paints_all or options.charts.has(kind))
  var chart_list = kinds.flat_map(kind => charts.of_kind(kind, palette)), answers = List<Answer>()
  if not wanted.is_empty() {
    answers = find_answers(wanted, palette, scale)
    chart_list.push(:matches(answers))
  }

  painted = save_files(chart_list, palette, saved, options) catch io.Error(e) {
    fail Failure(:not_written, "{e}")
  }

  for answer in answers {
    for line in answer.lines(palette, scale) { Console.print(line) }
  }

  for name in painted.file_names { Console.print(name) }
  if saved is some(SavedPalette { name, .. }) { Console.print(name) }
  swatch_total = painted.swatch_count.with_noun("swatch", "swatches")
  Console.print("{swatch_total} on {chart_list.size.with_noun("chart", "charts")}")
}

fn main() -> u8 {
  options = cli.read<Options>("swatches") catch e { return cli.report(e) }
  run(options) catch e {
    return io.report(e.exit_code.number, "swatches: {system.unquoted_line(e.message)}")
  }

  0
}
