// Works out the swatches of recipes. Each kind is painted just as its chart paints it, since
// another formula, or another wash beside it in a vector, can round to another level.
import ./color { Light, ScreenColor, Swatches, all_lights, room_for }
import ./dilutions { Series }
import ./paint { Glaze, Pigment, Reflectance, Wash }
import ./palette { Palette }
import ./recipes { Family, Recipe }
import ./sheet { Scale }

// What a recipe paints: its swatch, and its own light before that's fitted to a screen.
pub data Sample { swatch: ScreenColor, light: Light }

fn samples_of(count: Size, reflectance_at: fn(Int) -> Reflectance) -> List<Sample> {
  lights = all_lights(count, reflectance_at)
  swatches = Swatches.of(lights, count)
  List.filled_by(count, index => Sample { swatch: swatches.at(index), light: lights[index] })
}

pub type Paintbox {
  paper: Reflectance,
  pub readonly pigments: List<Pigment>,
  pub readonly scale: Scale,
  strengths: List<F64>,
  series: Series,
}
  claim @strengths.size == @scale.strength_count and @series.size == @scale.strength_count

pub fn Paintbox.new(palette: Palette, scale: Scale) -> Paintbox {
  (pigments, strengths) = (palette.tubes.map(tube => tube.pigment), scale.strengths())
  Paintbox { paper: palette.paper, pigments, scale, strengths, series: dilutions.series(strengths) }
}

pub fn Paintbox.bare(self) -> Sample { samples_of(1, _ => @paper)[0] }

// Returns a sample for each of the family's recipes, in their order.
pub fn Paintbox.paint(self, family: Family) -> List<Sample> {
  claim result.size == family.size(@scale)

  match family {
    :wash(pigment) => @alone(pigment)
    :pair([first, second]) => @diluted(@mixes_of_two(first, second))
    :triple(pigments, first_parts) => @diluted(@mixes_of_three(pigments, first_parts))
    :glaze([top, under]) => @glazed(top, under)
  }
}

// It's a recipe, and that's its sample.
pub spec fn Paintbox.gives(self, recipe: Recipe, sample: Sample) -> Bool {
  opaque

  if not recipe.is_possible(@pigments.size, @scale) { return false }
  family = recipe.family() else return @bare() returns _ and identical(sample, @bare())
  @paint(family) returns _
    and @paint(family).get(recipe.index(@scale)) is some(painted)
    and identical(painted, sample)
}

// Returns a run of samples for each wash, from its strongest dilution to its weakest. They're
// all of the same pigments.
fn Paintbox.diluted(self, washes: [Wash]) -> List<Sample> {
  claim result.size == washes.size * @scale.strength_count

  var lights = room_for(washes.size * @series.size)
  dilutions.fill_in_pairs(edit lights, washes.size, washes.size, @series, @paper, at => washes[at])
  rows = Swatches.of(lights, washes.size * @series.size)
  var runs = List<Sample>()
  runs.reserve(rows.count)
  for column in 0..washes.size {
    for step in 0..@series.size {
      index = step * washes.size + column
      runs.push(Sample { swatch: rows.at(index), light: lights[index] })
    }
  }

  runs
}

fn Paintbox.alone(self, pigment: Int) -> List<Sample> {
  @diluted([Wash.of(@pigments[pigment], @scale.strongest)])
}

fn Paintbox.mixes_of_two(self, first: Int, second: Int) -> List<Wash> {
  @scale.ratios()[1..@scale.whole()].map(ratio => {
    amounts = @scale.amounts(ratio)
    Wash.mixed(@pigments[first], amounts.0, @pigments[second], amounts.1)
  })
}

fn Paintbox.mixes_of_three(self, pigments: [Int; 3], first_parts: Int) -> List<Wash> {
  (whole, rest) = (F64(@scale.whole()), @scale.whole() - first_parts)
  List.filled_by(
    rest - 1,
    run => Wash.of_three(
      @pigments[pigments[0]],
      @scale.amount(F64(first_parts) / whole),
      @pigments[pigments[1]],
      @scale.amount(F64(rest - run - 1) / whole),
      @pigments[pigments[2]],
      @scale.amount(F64(run + 1) / whole),
    ),
  )
}

fn Paintbox.glazed(self, top: Int, under: Int) -> List<Sample> {
  claim result.size == @scale.strength_count * @scale.strength_count

  // A glaze with no pigment has exactly the swatch of the wash beneath it.
  claim if @pigments[top].is_absent(@scale.strongest) {
    every index, sample in result {
      identical(sample, @alone(under)[index % @scale.strength_count])
    }
  }

  steps = @strengths.size

  // A glaze's formula isn't a wash's. So where one layer is only water, this takes the other's
  // wash, or else rounding could make it seem that water changes a color.
  if @is_water(top) {
    washes = @alone(under)
    return List.filled_by(steps * steps, index => washes[index % steps])
  }

  if @is_water(under) {
    washes = @alone(top)
    return List.filled_by(steps * steps, index => washes[index / steps])
  }

  (glazes, grounds) = (@layers(top), @layers(under).map(layer => layer.over(@paper)))
  samples_of(steps * steps, index => glazes[index / steps].over(grounds[index % steps]))
}

fn Paintbox.is_water(self, pigment: Int) -> Bool {
  (absorption, scattering) = (@pigments[pigment].absorption, @pigments[pigment].scattering)
  @scale.strongest == 0.0 or (absorption.all(k => k == 0.0) and scattering.all(s => s == 0.0))
}

fn Paintbox.layers(self, pigment: Int) -> List<Glaze> {
  @strengths.map(strength => Glaze.of(Wash.of(@pigments[pigment], @scale.amount(strength))))
}
