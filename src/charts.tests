// Paints every chart of generated palettes, and compares each pixel with the plain version's.
import random
import ./layouts
import ./paint { Pigment }
import ./palette { Tube }
import ./plain { Recipe }
import ./reading { file_of, read_back }
import ./samples { any_ground, any_pigment, any_size }
import ./shelf { Panels, Shelf }
import ./spectrum { Spectrum, band_count }

with Shelf = Panels()

const names: List<Text> = [
  "Ink",
  "Terre Brûlée",
  "藍 (gypsy)",
  "\u{301}",
  "Quinacridone Burnt Scarlet, Extra Deep",
]

// What's under a swatch, and the washes on it.
type Painting { ground: Spectrum, washes: List<Recipe> }

// Returns a painting for each of the layout's swatches, in the same order.
fn plain_chart(chart: Chart, colors: Palette, scale: Scale) -> (layouts.Layout, List<Painting>) {
  (paper, pigments, full) =
    (colors.paper.bands, colors.tubes.map(tube => tube.pigment), F64(scale.strongest))
  var paintings = List<Painting>()
  layout = match chart {
    :ramps => {
      for pigment in pigments {
        for share in scale.strengths() {
          for ground in [paper, [0.02; band_count]] {
            paintings.push(Painting { ground, washes: [[(pigment, full * share)]] })
          }
        }
      }

      layouts.of_ramps(colors, scale)
    }
    :glazes => {
      lanes = pigments.flat_map(pigment => [1.0, 0.3, 0.1].map(share => (pigment, full * share)))
      for lane in lanes {
        paintings.grow_by(2, Painting { ground: paper, washes: [[lane]] })
      }

      for under in lanes {
        for over in lanes {
          paintings.push(Painting { ground: paper, washes: [[under], [over]] })
        }
      }

      layouts.of_glazes(colors, scale)
    }
    :overview => {
      for first in pigments {
        for share in [1.0, 0.3] {
          for second in pigments {
            paintings.push(mixture(paper, first, second, full * share, 1.0 / 3.0))
          }
        }
      }

      layouts.of_overview(colors, scale)
    }
    :mixes(base) => {
      for index, other in pigments {
        if index == base { continue }
        for share in scale.strengths() {
          for ratio in scale.ratios() {
            paintings.push(mixture(paper, pigments[base], other, full * share, ratio))
          }
        }
      }

      layouts.of_mixes(colors, colors.tubes[base], scale)
    }
  }

  (layout, paintings)
}

fn mixture(ground: Spectrum, first: Pigment, second: Pigment, amount: F64, ratio: F64) -> Painting {
  Painting { ground, washes: [[(first, amount * (1.0 - ratio)), (second, amount * ratio)]] }
}

test "any palette's charts match the plain version" (seed: u32) {
  set_time_limit(120s)
  var rng = random.new(seed)
  tubes = List.filled_by(1 + rng.below(4), index => Tube {
    number: index + 1,
    name: names[rng.below(names.size)],
    pigment: any_pigment(edit rng),
  })

  colors = Palette { paper: any_ground(edit rng), tubes }
  scale = Scale {
    strongest: any_size(edit rng),
    strength_count: 1 + rng.below(4),
    ratio_count: 2 + rng.below(8),
  }

  wanted = of_kind(Kind.all[rng.below(3)], colors)
  template = template_for(wanted, colors, scale)
  for chart in wanted {
    (layout, paintings) = plain_chart(chart, colors, scale)
    var count = 0
    file = file_of(add => {
      count = chart.write(colors, scale, template, add)
      count
    })

    sheet = read_back(file, layout, colors)
    expect count == paintings.size and sheet.swatches.size == count
    for index, painting in paintings {
      expect plain.is_swatch_of(
        sheet.swatches[index].shown,
        plain.painted(painting.ground, painting.washes),
      )
    }
  }
}
