import random
import ./cookbook { reflectance_of }
import ./plain
import ./recipes { RecipeKind }
import ./materials {
  any_ground, any_pigment, any_size, flat_pigment, grounds_at_a_tie_of, mild_pigment, palette_of,
}

fn expect_plain_colors(palette: Palette, scale: Scale) {
  box = Paintbox(palette, scale)
  for kind in RecipeKind.all {
    for first in 0..palette.tubes.size {
      for family in recipes.families(kind, first, palette.tubes.size, scale) {
        samples = box.paint(family)
        expect samples.size == family.size(scale)
        for index, sample in samples {
          reflectance = reflectance_of(family.recipe(index, scale), palette, scale)
          expect plain.is_swatch_of(sample.swatch, reflectance)
          for channel, value in plain.linear_rgb(reflectance) {
            expect value.is_near(sample.light[channel], 3e-6)
          }
        }
      }
    }
  }
}

test "any palette's recipes match the plain version" (seed: u32) {
  set_time_limit(120s)
  var rng = random.new(seed)
  pigments = List.filled_by(1 + rng.below(4), _ => match rng.below(5) {
    0 => flat_pigment(0.0, 0.0)
    1 => mild_pigment(edit rng)
    else => any_pigment(edit rng)
  })

  expect_plain_colors(palette_of(any_ground(edit rng), pigments), Scale {
    strongest: any_size(edit rng),
    strength_count: 1 + rng.below(3),
    ratio_count: 2 + rng.below(6),
  })
}

test "so do those of the strongest pigments, in the largest amount" {
  var rng = random.new(1)
  palette = palette_of(any_ground(edit rng), List.filled(3, flat_pigment(1e6, 1e6)))
  expect_plain_colors(palette, Scale { strongest: 1e6, strength_count: 2, ratio_count: 5 })
}

// The paper puts the wash on the edge between two colors.
test "water over a wash, or under it, has exactly that wash's swatch" (seed: u32) {
  var rng = random.new(seed)
  (pigments, step) = ([mild_pigment(edit rng), flat_pigment(0.0, 0.0)], rng.below(3))
  scale = Scale { strongest: 1.0, strength_count: 3, ratio_count: 2 }
  papers = grounds_at_a_tie_of(edit rng, paper => {
    Paintbox(palette_of(paper, pigments), scale).paint(:wash(0))[step].swatch.color
  })

  for paper in papers {
    box = Paintbox(palette_of(paper, pigments), scale)
    wash = box.paint(:wash(0))[step]
    for other in 0..3 {
      expect box.paint(:glaze([1, 0]))[3 * other + step] == wash
      expect box.paint(:glaze([0, 1]))[3 * step + other] == wash
    }
  }
}
