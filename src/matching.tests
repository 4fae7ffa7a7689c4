import random
import ./color { ScreenColor }
import ./cookbook { every_recipe, reflectance_of }
import ./paint { Pigment, Reflectance }
import ./plain
import ./materials { any_ground, any_pigment, flat_ground, flat_pigment, mild_pigment, palette_of }
import ./sheet { Scale }
import ./spectrum { Spectrum, band_count }

// Finds the recipe's sample by looking through its family.
fn sample_of(recipe: Recipe, box: Paintbox) -> Sample {
  family: Family = match recipe {
    :paper => return box.bare()
    :wash(pigment, _) => :wash(pigment)
    :pair(pigments, _, _) => :pair(pigments)
    :triple(pigments, parts, _) => :triple(pigments, parts[0])
    :glaze(pigments, _) => :glaze(pigments)
  }

  for index, sample in box.paint(family) {
    if family.recipe(index, box.scale) == recipe { return sample }
  }

  panic("its family lacks it")
}

fn plain_distance(sample: Sample, wanted: Color) -> F64 {
  if not sample.swatch.is_beyond_screen { return plain.distance(sample.swatch.color, wanted) }
  printed = plain.distance_from(sample.light[..3].map(value => F64(value)), wanted).to_fixed(1)
  printed.to_float() else panic("it's a number")
}

// The plain version, from the words of the rule. `kinds` has every recipe with its sample.
fn plain_answer(wanted: Color, kinds: [List<(Recipe, Sample)>]) -> List<(Recipe, Sample)> {
  var shown = List<(Recipe, Sample)>(), simpler = List<F64>()
  for kind in kinds {
    distances = kind.map(((_, sample)) => plain_distance(sample, wanted))
    least = distances.min() else continue
    tied = kind.filter(((_, sample)) => plain_distance(sample, wanted) == least)
    if simpler.all(distance => least < distance) {
      shown.push(tied.first_where(((_, sample)) => not sample.swatch.is_beyond_screen) else tied[0])
    }

    simpler.extend(distances)
  }

  shown
}

test "the answers match the plain version, with twins and water among the pigments" (seed: u32) {
  set_time_limit(120s)
  var rng = random.new(seed), pigments: List<Pigment> = [mild_pigment(edit rng)]
  for _ in 0..rng.below(5) {
    pigments.push(match rng.below(8) {
      0 => flat_pigment(0.0, 0.0)
      1 | 2 => pigments[rng.below(pigments.size)]
      3 => any_pigment(edit rng)
      else => mild_pigment(edit rng)
    })
  }

  // The faintest and the strongest washes have few colors between them, so many recipes tie.
  box = Paintbox(palette_of(any_ground(edit rng), pigments), Scale {
    strongest: [F32(0), 0.02, 1.0, 1.0, 3.0, 1e6][rng.below(6)],
    strength_count: 1 + rng.below(3),
    ratio_count: 2 + rng.below(6),
  })

  kinds = every_recipe(pigments.size, box.scale)
    .map(kind => kind.map(recipe => (recipe, sample_of(recipe, box))))

  // One color is drawn, and each kind that has recipes gives one that it can paint exactly.
  drawn = Color { red: u8(rng.below(256)), green: u8(rng.below(256)), blue: u8(rng.below(256)) }
  wanted = [drawn] + kinds.filter_map(kind => rng.choice(kind).map(chosen => chosen.1.swatch.color))
  found = answers(wanted, box)
  expect found.map(answer => answer.wanted) == wanted
  for answer in found {
    expect answer.matches.map(shown => (shown.recipe, shown.sample))
      == plain_answer(answer.wanted, kinds)
    for shown in answer.matches {
      distance = plain_distance(shown.sample, answer.wanted)
      expect shown.distance_squared.sqrt().is_near(distance, 1e-9)
    }
  }
}

// Returns a spectrum that has one value over a drawn stretch, and another elsewhere.
fn any_window(edit rng: random.Rng, inside: F32, outside: F32) -> Spectrum {
  var bands = [outside; band_count]
  bands[rng.below(24)..][..4 + rng.below(12)].fill(inside)
  bands
}

// The wanted colors are those that stand in for the paints, which would flatter them most.
test "no recipe is called closer because a screen can't show its color" (seed: u32) {
  set_time_limit(120s)
  var rng = random.new(seed)
  pigments = List.filled_by(1 + rng.below(3), _ => {
    absorption = any_window(edit rng, 0.0, F32(6.0 * rng.float()))
    Pigment.of(absorption, [F32(0.05 * rng.float()); band_count]) else panic("it's in range")
  })

  paper = Reflectance.of(any_window(edit rng, 0.95, [F32(0.02), 0.9, 0.9][rng.below(3)]))
    else panic("it's in range")
  palette = palette_of(paper, pigments)
  box = Paintbox(palette, Scale { strongest: 1.0, strength_count: 2, ratio_count: 4 })
  vivid = every_recipe(pigments.size, box.scale)
    .flatten()
    .map(recipe => (recipe, plain.linear_rgb(reflectance_of(recipe, palette, box.scale))))
    .filter(((_, rgb)) => rgb.any(value => value < -0.00201 or value > 1.00201))

  for answer in answers(vivid.map(((recipe, _)) => sample_of(recipe, box).swatch.color), box) {
    last = answer.matches[answer.matches.size - 1]
    for (recipe, rgb) in vivid {
      in_paint = plain.distance_from(rgb, answer.wanted)
      expect last.distance_squared.sqrt() <= in_paint + 0.051
      if answer.matches.first_where(shown => shown.recipe == recipe) is some(shown) {
        expect shown.distance_squared.sqrt().is_near(in_paint, 0.051)
      }
    }
  }
}

// Returns a stain that only passes cyan. The more that it absorbs, the purer that is.
fn cyan_stain(depth: F32) -> Pigment {
  var absorption = [depth; band_count]
  for band in 8..16 { absorption[band] = 0.0 }
  Pigment.of(absorption, [0.0; band_count]) else panic("it's in range")
}

test "of two recipes that look the same on a screen, the one with no dot is closer" {
  (paper, scale) = (flat_ground(0.9), Scale { strongest: 1.0, strength_count: 1, ratio_count: 2 })

  // These two depths are neighbors, and only the deeper one has a dot.
  var plain_depth = F32(0), dotted_depth = F32(8)
  for _ in 0..20 {
    middle = (plain_depth + dotted_depth) / 2.0
    if Paintbox(palette_of(paper, [cyan_stain(middle)]), scale)
        .paint(:wash(0))[0].swatch.is_beyond_screen {
      dotted_depth = middle
    } else {
      plain_depth = middle
    }
  }

  (dotted, undotted) = (cyan_stain(dotted_depth), cyan_stain(plain_depth))
  box = Paintbox(palette_of(paper, [dotted, undotted, dotted, undotted]), scale)
  wanted = box.paint(:wash(0))[0].swatch
  expect wanted.is_beyond_screen and box.paint(:wash(1))[0].swatch.color == wanted.color
  expect answers([wanted.color], box)[0].matches.map(shown => shown.recipe) == [:paper, :wash(1, 0)]

  // That holds for a harder recipe too.
  halved = Paintbox(palette_of(paper, [dotted, cyan_stain(plain_depth / 2.0 - 1e-5)]), scale)
  expect halved.paint(:glaze([1, 1]))[0].swatch == ScreenColor { ..wanted, is_beyond_screen: false }
  expect answers([wanted.color], halved)[0].matches.map(shown => shown.recipe)
    == [:paper, :wash(0, 0), :glaze([1, 1], [0, 0])]
}

test "a later recipe wins a tie only by having no dot" (color: Color) {
  (first_has_dot, later_has_dot) = (each(false, true), each(false, true))
  sample = Sample {
    swatch: ScreenColor { color, is_beyond_screen: first_has_dot },
    light: [0.0; 4],
  }

  best = Match { recipe: :wash(0, 0), sample, distance_squared: 4.0 }
  expect best.loses_to(4.0, later_has_dot) == (first_has_dot and not later_has_dot)

  // Bare paper has no dot, so it wins every tie.
  expect not Match { ..best, recipe: :paper }.loses_to(4.0, later_has_dot)
}

test "paints that a screen can't show tie if they're within the same tenth" {
  scale = Scale { strongest: 1.0, strength_count: 1, ratio_count: 3 }
  depths: List<F32> = each([1.0, 1.0001], [1.0001, 1.0])
  box = Paintbox(palette_of(flat_ground(0.9), depths.map(cyan_stain)), scale)
  (first, second) = (box.paint(:wash(0))[0], box.paint(:wash(1))[0])
  expect first.swatch.is_beyond_screen
    and first.swatch == second.swatch
    and first.light != second.light
  expect answers([first.swatch.color], box)[0].matches[1].recipe == :wash(0, 0)
}

test "bare paper has no dot, even if a screen can't show it" {
  var bands = [F32(0); band_count]
  for band in 12..16 { bands[band] = 1.0 }
  paper = Reflectance.of(bands) else panic("it's in range")
  scale = Scale { strongest: 1.0, strength_count: 2, ratio_count: 4 }
  box = Paintbox(palette_of(paper, List.filled(3, flat_pigment(0.0, 0.0))), scale)
  water = box.paint(:wash(0))[0].swatch
  expect water.is_beyond_screen
  found = answers([water.color], box)[0].matches
  expect found.map(shown => (shown.recipe, shown.sample.swatch, shown.has_dot()))
    == [(:paper, water, false)]
}
