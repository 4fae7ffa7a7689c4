// Helpers for the tests of the whole command, which run the real main on a simulated machine. Those
// are in main.tests, match_option.tests and save_option.tests.
import server/scenarios { CommandResult, read_file_bytes, run_command }
import ./main

pub const two_colors = """
  name,curve,450,600
  Yellow,absorption,2,0
  Yellow,scattering,0.5,0.5
  Blue,absorption,0.1,2
  Blue,scattering,0,0
  """

pub const yellow = """
  Yellow,absorption,3,2.9,0.7,0.02,0.01,0.01
  Yellow,scattering,0.2,0.2,0.2,0.15,0.15,0.1
  """

pub const rose = """
  Rose,absorption,0.5,0.7,1.9,2.6,0.3,0.02
  Rose,scattering,0.04,0.04,0.04,0.04,0.04,0.04
  """

pub const teal = """
  Teal,absorption,0.6,0.15,0.1,0.9,3.5,3.5
  Teal,scattering,0.01,0.01,0.01,0.01,0.01,0.01
  """

pub fn blue(name: Str = "Blue") -> Text {
  "{name},absorption,0.3,0.2,0.6,1.7,2.1,0.9\n{name},scattering,0.05,0.05,0.05,0.05,0.05,0.05"
}

pub fn on_default_paper(rows: [Text]) -> Text {
  "name,curve,400,450,500,550,600,700\n{rows.join("\n")}\n"
}

pub fn on_cream(pigments: [Text]) -> Text {
  on_default_paper(pigments) + "Cream paper,reflectance,0.7,0.785,0.85,0.88,0.895,0.895\n"
}

// The machine starts with `two_colors` in two.csv.
pub fn with_tool(scene: fn()) {
  scenarios.run(main.main, autostart: false, files: [("two.csv", two_colors)], scene)
}

pub fn success(printed: Str) -> CommandResult { CommandResult { stdout: "{printed}\n" } }

pub fn refusal(exit_code: u8, message: Str) -> CommandResult {
  CommandResult { exit_code, stderr: "swatches: {message}\n" }
}

// The folder called "out" wasn't made, so nothing was written there either.
pub fn expect_no_folder() {
  expect run_command("out elsewhere") == refusal(2, `"out": no such file or folder`)
}

pub fn is_png(path: Str) -> Bool {
  read_file_bytes(path) is some(file) and file.starts_with([0x89, 'P', 'N', 'G'])
}
