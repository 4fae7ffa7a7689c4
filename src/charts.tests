// Paints every chart of generated palettes, and compares each pixel with the plain version's.
import random
import ./canvas
import ./color { Color, ScreenColor, on_screen }
import ./layouts
import ./paint { Amount, Pigment, Reflectance, Wash }
import ./paintbox { Paintbox }
import ./palette { Tube }
import ./plain { Ingredients }
import ./reading { bytes_written, read_back }
import ./recipes { Family }
import ./materials {
  any_ground, any_pigment, any_size, flat_pigment, grounds_at_a_tie, grounds_at_a_tie_of,
  mild_pigment, palette_of,
}
import ./shelf { Panels, Shelf }
import ./spectrum { Spectrum, band_count }

with Shelf = Panels()

const names: List<Text> = [
  "Ink",
  "Terre Brûlée",
  "藍 (gypsy)",
  "\u{301}",
  "Quinacridone Burnt Scarlet, Extra Deep",
]

// What's under a swatch, and the washes on it.
type Painting { ground: Spectrum, washes: List<Ingredients> }

// Returns a painting for each of the layout's swatches, in the same order.
fn plain_chart(chart: Chart, palette: Palette, scale: Scale) -> (layouts.Layout, List<Painting>) {
  (paper, pigments, full) =
    (palette.paper.bands, palette.tubes.map(tube => tube.pigment), F64(scale.strongest))
  var paintings = List<Painting>()
  layout = match chart {
    :ramps => {
      for pigment in pigments {
        for share in scale.strengths() {
          for ground in [paper, [0.02; band_count]] {
            paintings.push(Painting { ground, washes: [[(pigment, full * share)]] })
          }
        }
      }

      layouts.of_ramps(palette, scale)
    }
    :glazes => {
      lanes = pigments.flat_map(pigment => [1.0, 0.3, 0.1].map(share => (pigment, full * share)))
      for lane in lanes {
        paintings.grow_by(2, Painting { ground: paper, washes: [[lane]] })
      }

      for under in lanes {
        for over in lanes {
          paintings.push(Painting { ground: paper, washes: [[under], [over]] })
        }
      }

      layouts.of_glazes(palette, scale)
    }
    :overview => {
      for first in pigments {
        for share in [1.0, 0.3] {
          for second in pigments {
            paintings.push(mixture(paper, first, second, full * share, 1.0 / 3.0))
          }
        }
      }

      layouts.of_overview(palette, scale)
    }
    :mixes(base) => {
      for index, other in pigments {
        if index == base { continue }
        for share in scale.strengths() {
          for ratio in scale.ratios() {
            paintings.push(mixture(paper, pigments[base], other, full * share, ratio))
          }
        }
      }

      layouts.of_mixes(palette, palette.tubes[base], scale)
    }
    :matches(_) => panic("match_chart.tests reads that one")
  }

  (layout, paintings)
}

fn mixture(ground: Spectrum, first: Pigment, second: Pigment, amount: F64, ratio: F64) -> Painting {
  Painting { ground, washes: [[(first, amount * (1.0 - ratio)), (second, amount * ratio)]] }
}

test "any palette's charts match the plain version" (seed: u32) {
  set_time_limit(120s)
  var rng = random.new(seed)
  tubes = List.filled_by(1 + rng.below(4), index => Tube {
    number: index + 1,
    name: names[rng.below(names.size)],
    pigment: any_pigment(edit rng),
  })

  palette = Palette { paper: any_ground(edit rng), tubes }
  scale = Scale {
    strongest: any_size(edit rng),
    strength_count: 1 + rng.below(4),
    ratio_count: 2 + rng.below(8),
  }

  wanted = of_kind(ChartKind.all[rng.below(3)], palette)
  template = template_for(wanted, palette, scale)
  for chart in wanted {
    (layout, paintings) = plain_chart(chart, palette, scale)
    var count = 0
    file = bytes_written(add => {
      count = chart.write(palette, scale, template, add)
      count
    })

    sheet = read_back(file, layout, palette)
    expect count == paintings.size and sheet.swatches.size == count
    for index, painting in paintings {
      expect plain.is_swatch_of(
        sheet.swatches[index].shown,
        plain.painted(painting.ground, painting.washes),
      )
    }
  }
}

// Paints the chart, and returns what's in its pixels. `read_back` checks that each swatch is flat.
fn painted_sheet(chart: Chart, palette: Palette, scale: Scale) -> canvas.Sheet {
  template = template_for([chart], palette, scale)
  file = bytes_written(add => chart.write(palette, scale, template, add))
  read_back(file, plain_chart(chart, palette, scale).0, palette)
}

const ink = ScreenColor { color: Color { red: 39, green: 39, blue: 39 }, is_beyond_screen: false }

// Each paper here is on the edge between two colors, where any difference in rounding would show.
fn expect_bare_paper(seed: u32, strongest: F32, pigment_of: fn(edit random.Rng) -> Pigment) {
  var rng = random.new(seed)
  paper = grounds_at_a_tie(edit rng)[rng.below(2)]
  palette = palette_of(paper, [pigment_of(edit rng), pigment_of(edit rng)])
  scale = Scale { strongest, strength_count: 2, ratio_count: 5 }
  for chart in [Chart.ramps, :glazes, :overview, :mixes(rng.below(2))] {
    sheet = painted_sheet(chart, palette, scale)
    bare = ScreenColor { ..on_screen(paper), color: sheet.paper }
    for index, swatch in sheet.swatches {
      expect swatch.shown == if chart is :ramps and index % 2 == 1 { ink } else { bare }
    }
  }
}

test "at a strength of 0, every swatch's pixels are exactly the paper's" (seed: u32) {
  set_time_limit(120s)
  expect_bare_paper(seed, 0.0, any_pigment)
}

test "so are those of pigments that neither absorb nor scatter, at any strength" (
  seed: u32,
  strongest: Amount,
) {
  set_time_limit(120s)
  expect_bare_paper(seed, strongest, (edit _) => flat_pigment(0.0, 0.0))
}

test "water on this paper was once a level greener than the paper" {
  expect_bare_paper(2, 0.0, any_pigment)
}

test "a stripe's pixels are exactly the same where a clear one crosses it" (seed: u32) {
  set_time_limit(120s)
  var rng = random.new(seed)
  palette = palette_of(grounds_at_a_tie(edit rng)[rng.below(2)], [
    any_pigment(edit rng),
    flat_pigment(0.0, 0.0),
  ])
  scale = Scale { strongest: any_size(edit rng), strength_count: 1, ratio_count: 2 }
  shown = painted_sheet(:glazes, palette, scale).swatches.map(swatch => swatch.shown)

  // Each of the six lanes is painted across and down, and then come their crossings, row by row.
  for lane in 0..6 {
    for clear in 3..6 {
      expect shown[12 + 6 * lane + clear] == shown[2 * lane]
      expect shown[12 + 6 * clear + lane] == shown[2 * lane + 1]
    }
  }
}

// Each paper here puts one of the recipes on the edge between two colors.
test "a recipe has exactly the pixels of its swatch on a chart" (seed: u32) {
  set_time_limit(120s)
  var rng = random.new(seed)
  pigments = [mild_pigment(edit rng), mild_pigment(edit rng)]
  scale = Scale { strongest: F32(0.5 + rng.float()), strength_count: 3, ratio_count: 7 }

  // These are the recipes that a chart has, each with its index there.
  (step, run) = (rng.below(3), rng.below(5))
  (chart, place, family, index): (Chart, Int, Family, Int) = match rng.below(3) {
    0 => (:ramps, 6 + 2 * step, :wash(1), step)
    1 => (:mixes(0), 7 * step + run + 1, :pair([0, 1]), 3 * run + step)
    else => (:glazes, 12 + 3, :glaze([1, 0]), 0)
  }

  papers = grounds_at_a_tie_of(edit rng, paper => {
    Paintbox(palette_of(paper, pigments), scale).paint(family)[index].swatch.color
  })

  for paper in papers {
    palette = palette_of(paper, pigments)
    expect Paintbox(palette, scale).paint(family)[index].swatch
      == painted_sheet(chart, palette, scale).swatches[place].shown
  }
}

// Returns each of the chart's swatches, after what's painted there.
fn swatches_of(chart: Chart, palette: Palette, scale: Scale) -> List<(Painting, ScreenColor)> {
  (paintings, sheet) = (plain_chart(chart, palette, scale).1, painted_sheet(chart, palette, scale))
  List.filled_by(paintings.size, index => (paintings[index], sheet.swatches[index].shown))
}

// The paper puts one of the swatches on the edge between two colors.
test "leaving out pigments changes no swatch of those that remain" (seed: u32) {
  set_time_limit(120s)
  var rng = random.new(seed)
  kept = List.filled_by(1 + rng.below(2), _ => mild_pigment(edit rng))
  var all = copy kept
  for _ in 0..1 + rng.below(2) {
    other = if rng.below(2) == 0 { any_pigment(edit rng) } else { mild_pigment(edit rng) }
    all.insert(rng.below(all.size + 1), other)
  }

  scale = Scale { strongest: F32(0.5 + rng.float()), strength_count: 2, ratio_count: 3 }
  (first, second) = (kept[0], kept[kept.size - 1])
  (most, least) = scale.amounts([0.0, 1.0 / 3.0, 0.5][rng.below(3)])
  wash = Wash.mixed(first, most, second, least)
  paper = grounds_at_a_tie_of(edit rng, ground => on_screen(wash.over(ground)).color)[rng.below(2)]

  (few, many) = (palette_of(paper, kept), palette_of(paper, all))
  base = all.find(first) else panic("it's kept")
  var charts: List<(Chart, Chart)> = [(:ramps, :ramps), (:glazes, :glazes), (:overview, :overview)]
  if kept.size > 1 { charts.push((:mixes(0), :mixes(base))) }
  for (cut, whole) in charts {
    among_all = swatches_of(whole, many, scale)
    for swatch in swatches_of(cut, few, scale) { expect among_all.has(swatch) }
  }
}
