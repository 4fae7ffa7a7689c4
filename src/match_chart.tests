import ./color { Color, ScreenColor }
import ./layouts
import ./paintbox { Sample }
import ./reading { bytes_written, is_legible, read_back, small_palette }
import ./recipes { Recipe }

fn color_of(hex: Str) -> Color { Color.from_hex(hex) else panic("it's a color") }

fn match_of(recipe: Recipe, hex: Str, distance: F64, is_beyond_screen: Bool = false) -> Match {
  swatch = ScreenColor { color: color_of(hex), is_beyond_screen }
  Match {
    recipe,
    sample: Sample { swatch, light: [0.0; 4] },
    distance_squared: distance * distance,
  }
}

test "each swatch is framed by the wanted color, under labels that say what it is" {
  var palette = small_palette()
  for index, name in ["Yellow", "Rose", "Quinacridone Burnt Scarlet, Extra Deep"] {
    palette.tubes[index].name = name
  }

  scale = Scale { strongest: 1.5, strength_count: 3, ratio_count: 7 }
  rows: List<Answer> = [
    Answer {
      wanted: color_of("0089ac"),
      matches: [match_of(:paper, "f4f1e4", 56.74), match_of(:wash(2, 0), "007fa7", 5.46, true)],
    },
    Answer {
      wanted: color_of("3b4939"),
      matches: [
        match_of(:paper, "f4f1e4", 100.0),
        match_of(:wash(0, 2), "a7bede", 54.4),
        match_of(:pair([0, 1], [2, 4], 1), "28514f", 12.6, true),
        match_of(:triple([0, 1, 2], [3, 2, 1], 0), "454b41", 5.6),
        match_of(:glaze([1, 0], [1, 0]), "3b4939", 0.0, true),
      ],
    },
    Answer { wanted: color_of("ffffff"), matches: [match_of(:paper, "f4f1e4", 8.0, true)] },
  ]

  long_name = "23 Quinacridone Burnt Scarlet, E..."
  labels: List<(Text, List<List<Text>>)> = [
    (
      "#0089ac",
      [["bare paper", "#f4f1e4, off by 56.7"], ["{long_name} at 100%", "#007fa7, off by 5.5"]],
    ),
    (
      "#3b4939",
      [
        ["bare paper", "#f4f1e4, off by 100.0"],
        ["3 Yellow at 6.3%", "#a7bede, off by 54.4"],
        ["3 Yellow", "+ 15 Rose,", "1:2 at 25%", "#28514f, off by 12.6"],
        ["3 Yellow", "+ 15 Rose", "+ {long_name},", "3:2:1 at 100%", "#454b41, off by 5.6"],
        ["15 Rose at 25%", "over 3 Yellow at 100%", "#3b4939, off by 0.0"],
      ],
    ),
    ("#ffffff", [["bare paper", "#f4f1e4, off by 8.0"]]),
  ]

  file = bytes_written(add => {
    expect write(rows, palette, scale, add) == 8
    8
  })

  sheet = read_back(file, layouts.of_matches(labels, scale), palette)
  expect is_legible(sheet)
  expect sheet.swatches.map(swatch => swatch.shown) == rows.flat_map(row => {
    wanted = ScreenColor { color: row.wanted, is_beyond_screen: false }
    row.matches.flat_map(shown => {
      // A dot is read back as `is_beyond_screen`, and bare paper never has one.
      var swatch = shown.sample.swatch
      if shown.recipe is :paper { swatch.is_beyond_screen = false }
      [wanted, swatch]
    })
  })
}
