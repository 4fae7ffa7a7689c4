// A file that a run is going to write in the output folder.
import io
import ./failure { Failure }
import ./options { Options }

pub data Destination { name: Text, path: Path }

pub fn Destination.new(name: Str, options: Options) -> Destination {
  Destination { name, path: options.path_to(name) }
}

pub fn Destination.check_spares_palette(self, options: Options) {
  if io.is_same_file(@path, options.palette.path()) {
    fail Failure(:wrong_request, "{@name} would overwrite the palette")
  }
}
