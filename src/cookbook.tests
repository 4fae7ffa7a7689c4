// The plain version of which recipes there are, and of the light that each reflects.
import ./palette { Palette }
import ./plain
import ./recipes { Recipe }
import ./sheet { Scale }

// Returns a list for each of the five kinds, simplest first, with the winner of a tie first.
pub fn every_recipe(pigment_count: Int, scale: Scale) -> List<List<Recipe>> {
  (steps, total) = (scale.strength_count, scale.ratio_count - 1)
  var kinds: List<List<Recipe>> = [[:paper], [], [], [], []]
  for step in 0..steps {
    for a in 0..pigment_count {
      kinds[1].push(:wash(a, step))
      for b in 0..pigment_count {
        for under in 0..steps { kinds[4].push(:glaze([a, b], [step, under])) }
        if a >= b { continue }
        for i in 1..=total {
          for j in 1..=total {
            if i + j == total { kinds[2].push(:pair([a, b], [i, j], step)) }
            if i + j >= total { continue }
            for c in b + 1..pigment_count {
              kinds[3].push(:triple([a, b, c], [i, j, total - i - j], step))
            }
          }
        }
      }
    }
  }

  kinds.map(kind => kind.sorted_by(rank))
}

// Lower pigment numbers, more parts, stronger dilutions.
fn rank(recipe: Recipe) -> List<Int> {
  match recipe {
    :paper => []
    :wash(a, step) => [a, step]
    :pair([a, b], [i, j], step) => [a, b, -i, -j, step]
    :triple([a, b, c], [i, j, k], step) => [a, b, c, -i, -j, -k, step]
    :glaze([a, b], [top, under]) => [a, b, top, under]
  }
}

pub fn reflectance_of(recipe: Recipe, palette: Palette, scale: Scale) -> List<F64> {
  // Each layer has its step, and its pigments with their parts. The lowest comes first.
  layers: List<(Int, List<(Int, Int)>)> = match recipe {
    :paper => []
    :wash(a, step) => [(step, [(a, 1)])]
    :pair([a, b], [i, j], step) => [(step, [(a, i), (b, j)])]
    :triple([a, b, c], [i, j, k], step) => [(step, [(a, i), (b, j), (c, k)])]
    :glaze([a, b], [top, under]) => [(under, [(b, 1)]), (top, [(a, 1)])]
  }

  plain.painted(palette.paper.bands, layers.map(((step, portions)) => {
    share = F64(16.0).pow(-F64(step) / F64(max(scale.strength_count - 1, 1)))
    part = F64(scale.strongest) * share / F64(portions.sum(portion => portion.1))
    portions.map(((pigment, parts)) => (palette.tubes[pigment].pigment, part * F64(parts)))
  }))
}
