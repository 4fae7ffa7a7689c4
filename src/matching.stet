// Finds the recipes that come closest to a color, by painting every one.
part proofs/matching

import parallel
import printf
import ./color { Color }
import ./lab { DistanceSquared, Lab }
import ./paintbox { Paintbox, Sample }
import ./palette { Palette }
import ./recipes { Family, RecipeKind, Recipe }
import ./sheet { Scale }

pub data Match { recipe: Recipe, sample: Sample, distance_squared: DistanceSquared }

pub fn Match.distance_text(self) -> Text { @distance_squared.sqrt().to_fixed(1) }

// As on any chart, bare paper never has a dot, even if a screen can't show it.
pub fn Match.has_dot(self) -> Bool { @sample.swatch.is_beyond_screen and @recipe is not :paper }

// The recipes to show for a color, simplest first.
pub data Answer { wanted: Color, matches: List<Match> }

// Returns the lines to print. A name can't add a line, or send a terminal commands.
pub fn Answer.lines(self, palette: Palette, scale: Scale) -> List<Text> {
  names = palette.tubes.map(tube => printf.replace_control_chars(tube.name))
  [@wanted.hex()] + @matches.map(shown => {
    how = shown.recipe.phrases(names, scale.strengths()).join(" ")
    dot = if shown.has_dot() { " (dot)" } else { "" }
    "  {shown.sample.swatch.color.hex()} {shown.distance_text()} {how}{dot}"
  })
}

pub fn answers(wanted: [Color], box: Paintbox) -> List<Answer> {
  claim result.size == wanted.size
  claim every index, answer in result {
    answer.wanted == wanted[index] and answer.is_right(Lab.of(wanted[index]), box)
  }

  targets = wanted.map(Lab.of)
  washes = closest_of(:wash, targets, box)
  pairs = closest_of(:pair, targets, box)
  triples = closest_of(:triple, targets, box)
  glazes = closest_of(:glaze, targets, box)
  List.filled_by(wanted.size, i => {
    Answer.of(wanted[i], targets[i], [washes[i], pairs[i], triples[i], glazes[i]], box)
  })
}

// `closest` has the closest of each kind that takes paint, simplest first.
fn Answer.of(wanted: Color, target: Lab, closest: [Match; 4], box: Paintbox) -> Answer {
  proved require every number in 0..4 {
    closest[number].is_closest_of(RecipeKind.all[number], target, box)
  }

  claim result.wanted == wanted and result.is_right(target, box)

  // Extra trouble has to buy something, so a recipe is only shown if it's closer than the last.
  var matches: List<Match> = [bare_paper(target, box)]
  for number, harder in closest {
    invariant are_sound(matches, target, box)
    invariant every done in 0..number {
      matches[matches.size - 1].distance_squared <= closest[done].distance_squared
    }

    if harder.distance_squared < matches[matches.size - 1].distance_squared { matches.push(harder) }
  }

  Answer { wanted, matches }
}

fn bare_paper(target: Lab, box: Paintbox) -> Match {
  claim result.recipe == :paper and result.is_true(target, box)

  sample = box.bare()
  Match { recipe: :paper, sample, distance_squared: Gauge([sample]).distance_squared(0, target) }
}

// Measures how far samples are from any number of targets. A color that a screen can't show is
// measured from the paint, and not from what stands in for it.
type Gauge { samples: [Sample], places: List<Lab> } where places.size == samples.size
  claim every index, place in @places {
    identical(place, Lab.of_linear(measured_color(@samples[index])))
  }

// This takes two passes, so that the second runs as vector instructions.
fn Gauge.new(samples: [Sample]) -> Gauge {
  Gauge { samples, places: samples.map(measured_color).map(Lab.of_linear) }
}

inline fn measured_color(sample: Sample) -> [F64; 3] {
  if not sample.swatch.is_beyond_screen { return lab.linear(sample.swatch.color) }
  [F64(sample.light[0]), F64(sample.light[1]), F64(sample.light[2])]
}

// A paint's own light isn't cut to a screen's levels, so its distance is rounded, or else the same
// paint under two descriptions wouldn't tie.
inline fn Gauge.distance_squared(self, index: Size, target: Lab) -> DistanceSquared {
  require index < @samples.size
  claim result == gap(@samples[index], target)

  exact = @places[index].distance_squared(target)
  if @samples[index].swatch.is_beyond_screen { lab.rounded(exact) } else { exact }
}

// Recipes are tried in the order that settles ties, so a later one only wins a tie by having no
// dot.
fn Match.loses_to(self, distance_squared: DistanceSquared, has_dot: Bool) -> Bool {
  if distance_squared == @distance_squared {
    @has_dot() and not has_dot
  } else {
    distance_squared < @distance_squared
  }
}

// Returns the closest recipe of this kind to each target, or bare paper if none is closer than
// that.
fn closest_of(kind: RecipeKind, targets: [Lab], box: Paintbox) -> List<Match> {
  claim result.size == targets.size
  claim every index, best in result { best.is_closest_of(kind, targets[index], box) }

  by_pigment =
    parallel.filled_by(box.pigments.size, first => closest_from(first, kind, targets, box))
  List.filled_by(targets.size, index => {
    best_of(by_pigment.map(closest => closest[index]), kind, targets[index], box)
  })
}

// `rivals` has the closest recipe that starts with each pigment.
fn best_of(rivals: [Match], kind: RecipeKind, target: Lab, box: Paintbox) -> Match {
  proved require rivals.size == box.pigments.size
  proved require every first, rival in rivals { rival.is_closest_from(first, kind, target, box) }
  claim result.is_closest_of(kind, target, box)

  var best = bare_paper(target, box)
  for first, rival in rivals {
    invariant best.is_candidate(kind, target, box)
    invariant every done in 0..first { best.distance_squared <= rivals[done].distance_squared }

    if best.loses_to(rival.distance_squared, rival.has_dot()) { best = rival }
  }

  prove every recipe: Recipe {
    if recipe.kind() == kind { best.is_as_close_as(recipe, target, box) }
  } by {
    some_rival_is_as_close(recipe, rivals, kind, target, box)
  }

  best
}

// Like `closest_of`, among just the recipes that start with this pigment.
fn closest_from(first: Size, kind: RecipeKind, targets: [Lab], box: Paintbox) -> List<Match> {
  require first < box.pigments.size
  claim result.size == targets.size
  claim every index, best in result { best.is_closest_from(first, kind, targets[index], box) }

  families = recipes.families(kind, first, box.pigments.size, box.scale)
  var closest = targets.map(target => bare_paper(target, box))
  for number, family in families {
    invariant every index, best in closest { best.is_candidate(kind, targets[index], box) }
    invariant every index, best in closest {
      every done in 0..number {
        is_floor(best.distance_squared, families[done], targets[index], box)
      }
    }

    try_family(edit closest, targets, family, box)
  }

  closest
}

fn try_family(edit closest: [Match], targets: [Lab], family: Family, box: Paintbox) {
  proved require closest.size == targets.size and family.is_possible(box.pigments.size, box.scale)
  claim every index, best in closest {
    best.has_tried(family, (old closest)[index], targets[index], box)
  }

  samples = box.paint(family)
  gauge = Gauge(samples)
  for index in 0..targets.size { closest[index].improve(targets[index], family, gauge, box) }
}

// `gauge` has the family's samples.
fn Match.improve(edit self, target: Lab, family: Family, gauge: Gauge, box: Paintbox) {
  proved require family.is_possible(box.pigments.size, box.scale)
    and is_painting(gauge.samples, family, box)
  claim @has_tried(family, old self, target, box)

  for index, sample in gauge.samples {
    invariant @distance_squared <= old @distance_squared
    invariant every done in 0..index { @distance_squared <= gap(gauge.samples[done], target) }

    distance_squared = gauge.distance_squared(index, target)

    // No family has bare paper, so here a dot just means that a screen can't show it.
    if @loses_to(distance_squared, has_dot: sample.swatch.is_beyond_screen) {
      proof each_sample_is_its_recipes(gauge.samples, index, family, box)
      recipe = family.recipe(index, box.scale)
      self = Match { recipe, sample, distance_squared }
    }
  }
}
