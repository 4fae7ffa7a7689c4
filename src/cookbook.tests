// The plain version of which recipes there are. It tries every choice, and sorts those that count.
import ./recipes { Recipe }
import ./sheet { Scale }

// Returns a list for each of the five kinds, simplest first, with the winner of a tie first.
pub fn every_recipe(pigment_count: Int, scale: Scale) -> List<List<Recipe>> {
  (steps, total) = (scale.strength_count, scale.ratio_count - 1)
  var kinds: List<List<Recipe>> = [[:paper], [], [], [], []]
  for step in 0..steps {
    for a in 0..pigment_count {
      kinds[1].push(:wash(a, step))
      for b in 0..pigment_count {
        for under in 0..steps { kinds[4].push(:glaze([a, b], [step, under])) }
        if a >= b { continue }
        for i in 1..=total {
          for j in 1..=total {
            if i + j == total { kinds[2].push(:pair([a, b], [i, j], step)) }
            if i + j >= total { continue }
            for c in b + 1..pigment_count {
              kinds[3].push(:triple([a, b, c], [i, j, total - i - j], step))
            }
          }
        }
      }
    }
  }

  kinds.map(kind => kind.sorted_by(rank))
}

// Lower pigment numbers, more parts, stronger dilutions.
fn rank(recipe: Recipe) -> List<Int> {
  match recipe {
    :paper => []
    :wash(a, step) => [a, step]
    :pair([a, b], [i, j], step) => [a, b, -i, -j, step]
    :triple([a, b, c], [i, j, k], step) => [a, b, c, -i, -j, -k, step]
    :glaze([a, b], [top, under]) => [a, b, top, under]
  }
}
