// swatches PALETTE FOLDER [OPTIONS]
//
// Exits with 1 for a mistake in the palette, 2 for a wrong option or a palette that can't be read,
// and 3 if a chart can't be written.
import cli
import io
import system
import ./paint { Amount }
import ./palette
import ./ramps
import ./sheet { Scale, StrengthCount }

// Paints charts of how a palette's watercolors will look, as PNG files in a folder.
data Options {
  palette: cli.File,              // a CSV file of each pigment's absorption and scattering
  folder: cli.File,               // where to write the charts
  strength: Amount = 1.0,         // how much pigment is in the strongest wash
  strengths: StrengthCount = 10,  // how many dilutions to paint
}

Options is cli.Cli { palette as "PALETTE", folder as "FOLDER" }

type Failure { exit_code: u8, message: Text }

fn run(options: Options) {
  file = io.read(options.palette.path()) catch e { fail Failure { exit_code: 2, message: "{e}" } }
  colors = palette.parse(file) catch e {
    fail Failure { exit_code: 1, message: "{options.palette.text()}:{e.line}: {e.problem}" }
  }

  sheet =
    ramps.chart(colors, Scale { strongest: options.strength, strength_count: options.strengths })
  folder = options.folder.path()
  {
    io.make_folders(folder, durable: false)
    io.save("{folder}/ramps.png", sheet.to_png(), durable: false)
  } catch e {
    fail Failure { exit_code: 3, message: "{e}" }
  }

  Console.print("ramps.png: {sheet.swatches.size} swatches")
}

fn main() -> u8 {
  options = cli.read<Options>("swatches") catch e { return cli.report(e) }
  run(options) catch e {
    return io.report(e.exit_code, "swatches: {system.unquoted_line(e.message)}")
  }

  0
}
