// The rules for --save, in the order that a run applies them.
import io
import ./destination { Destination }
import ./failure { ExitCode, Failure }
import ./options { Options }
import ./saving

// This comes before the palette is read. Returns none if there's no --save.
pub fn read_name(options: Options) -> Text? {
  name = (try options.save).text()
  if name.is_empty() or name.starts_with(".") or name.has('/') or name.has_controls() {
    fail Failure(
      :wrong_request,
      "--save takes a file name with no slash, control character or leading dot, but found \"{name}\"",
    )
  }

  name
}

// The palette file that --save asks for.
pub data SavedPalette { name: Text, text: Text }

// A palette whose name has been checked, and that's ready to be saved.
pub type Plan { file: Destination, text: Str, may_replace: Bool }

// This comes before anything is written.
pub fn SavedPalette.plan(self, chart_files: [Destination], options: Options) -> Plan {
  file = Destination(@name, options)

  // Piped text may have come from any file, so then none is replaced.
  may_replace = io.stat(options.palette.path())?.kind == :file
  if not may_replace and io.exists(file.path) {
    fail Failure(
      :wrong_request,
      "\"{@name}\" is already in the folder, and --save replaces nothing unless the palette is an ordinary file",
    )
  }

  file.check_spares_palette(options)
  if chart_files.any(chart => chart.name == @name) { fail overwrites_chart(:wrong_request, @name) }
  Plan { file, text: @text, may_replace }
}

// This comes after the charts are saved.
pub fn Plan.carry_out(self, chart_files: [Destination]) {
  // On a disk that ignores case, another name can lead to a chart. That only shows once it's there.
  if chart_files.any(chart => io.is_same_file(@file.path, chart.path)) {
    fail overwrites_chart(:not_written, @file.name)
  }

  if @may_replace {
    saving.save(@file.path, durable: true, add => add(@text))
  } else {
    // The name may have been taken since it was checked.
    io.save_new(@file.path, @text)
  }
}

fn overwrites_chart(exit_code: ExitCode, name: Str) -> Failure {
  Failure(exit_code, "--save \"{name}\" would overwrite a chart")
}
