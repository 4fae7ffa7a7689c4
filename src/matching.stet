// Finds the recipes that come closest to a color, by painting every one.
import parallel
import printf
import ./color { Color, ScreenColor }
import ./lab { Lab }
import ./paintbox { Paintbox }
import ./palette { Palette }
import ./recipes { Family, Kind, Recipe }
import ./sheet { Scale }

pub data Match { recipe: Recipe, swatch: ScreenColor, distance_squared: F64 }

pub fn Match.distance_text(self) -> Text { @distance_squared.sqrt().to_fixed(1) }

// The recipes to show for a color, simplest first.
pub data Answer { wanted: Color, matches: List<Match> }

// Returns the lines to print. A name can't add a line, or send a terminal commands.
pub fn Answer.lines(self, palette: Palette, scale: Scale) -> List<Text> {
  names = palette.tubes.map(tube => printf.replace_control_chars(tube.name))
  [@wanted.hex()] + @matches.map(shown => {
    how = shown.recipe.phrases(names, scale.strengths()).join(" ")
    dot = if shown.swatch.is_beyond_screen { " (dot)" } else { "" }
    "  {shown.swatch.color.hex()} {shown.distance_text()} {how}{dot}"
  })
}

pub fn answers(colors: [Color], box: Paintbox) -> List<Answer> {
  var found = colors.map(wanted => Answer { wanted, matches: [bare_paper(wanted, box)] })
  for kind in Kind.all {
    closest = closest_of(kind, colors, box)
    for index, edit answer in found { answer.offer(closest[index]) }
  }

  found
}

// Extra trouble has to buy something, so a recipe is only shown if it's closer than the last.
fn Answer.offer(edit self, harder: Match) {
  if harder.distance_squared < @matches[@matches.size - 1].distance_squared {
    @matches.push(harder)
  }
}

fn bare_paper(wanted: Color, box: Paintbox) -> Match {
  swatch = box.bare()
  distance_squared = Lab.of(swatch.color).distance_squared(Lab.of(wanted))
  Match { recipe: :paper, swatch, distance_squared }
}

// Recipes are tried in the order that settles ties, so a later one only wins a tie by having no
// dot.
fn Match.loses_to(self, later: ScreenColor, distance_squared: F64) -> Bool {
  if distance_squared == @distance_squared {
    @swatch.is_beyond_screen and not later.is_beyond_screen
  } else {
    distance_squared < @distance_squared
  }
}

// Returns the closest recipe of this kind to each color, or bare paper if none is closer than that.
fn closest_of(kind: Kind, colors: [Color], box: Paintbox) -> List<Match> {
  (targets, bare) = (colors.map(Lab.of), colors.map(wanted => bare_paper(wanted, box)))
  by_pigment = parallel.filled_by(box.pigments.size, first => {
    var closest = bare
    for family in recipes.families(kind, first, box.pigments.size, box.scale) {
      try_family(edit closest, targets, family, box)
    }

    closest
  })

  var closest = bare
  for rivals in by_pigment {
    for index, rival in rivals {
      if closest[index].loses_to(rival.swatch, rival.distance_squared) { closest[index] = rival }
    }
  }

  closest
}

fn try_family(edit closest: [Match], targets: [Lab], family: Family, box: Paintbox) {
  swatches = box.paint(family)
  places = swatches.map(swatch => Lab.of(swatch.color))
  for number, edit best in closest {
    for index, place in places {
      distance_squared = place.distance_squared(targets[number])
      if best.loses_to(swatches[index], distance_squared) {
        recipe = family.recipe(index, box.scale)
        best = Match { recipe, swatch: swatches[index], distance_squared }
      }
    }
  }
}
