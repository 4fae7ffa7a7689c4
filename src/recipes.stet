// The ways to paint a color: which there are, and how each is written.
part proofs/recipes

import ./sheet { Scale, percent }

// A pigment is an index among the palette's tubes, and a step is one among the scale's strengths.
// Each list is in its printed order, so a glaze's top layer comes first. A mix's parts add up to
// the scale's `whole`.
pub type Recipe =
  | paper
  | wash(pigment: Int, step: Int)
  | pair(pigments: [Int; 2], parts: [Int; 2], step: Int)
  | triple(pigments: [Int; 3], parts: [Int; 3], step: Int)
  | glaze(pigments: [Int; 2], steps: [Int; 2])

// The kinds that take some paint, simplest first.
pub type RecipeKind = wash | pair | triple | glaze

// Returns how many recipes there are, with bare paper.
pub fn count(pigment_count: Size, scale: Scale) -> i128 {
  (n, steps, whole) = (i128(pigment_count), scale.strength_count, scale.whole())
  pairs = n * (n - 1) / 2 * (whole - 1)
  triples = n * (n - 1) * (n - 2) / 6 * ((whole - 1) * (whole - 2) / 2)
  1 + (n + pairs + triples) * steps + (n * steps) * (n * steps)
}

// Recipes that are painted together. Three pigments have a family for each number of parts of the
// first, so that none has more than 65,536 recipes.
pub type Family =
  | wash(pigment: Int)
  | pair(pigments: [Int; 2])
  | triple(pigments: [Int; 3], first_parts: Int)
  | glaze(pigments: [Int; 2])

// Returns the families of a kind that start with this pigment. They and their recipes are in the
// order that settles ties: lower pigments, then more parts, then stronger dilutions.
pub fn families(kind: RecipeKind, first: Size, pigment_count: Size, scale: Scale) -> List<Family> {
  require first < pigment_count
  claim every family: Family {
    result.has(family)
      == (family.is_possible(pigment_count, scale)
        and family.kind() == kind
        and family.first() == first)
  }

  var found = List<Family>()
  match kind {
    :wash => found.push(:wash(first))
    :pair => {
      if scale.whole() < 2 { return [] }
      for second in first + 1..pigment_count { found.push(:pair([first, second])) }
    }
    :triple => {
      if scale.whole() < 3 { return [] }
      for second in first + 1..pigment_count {
        for third in second + 1..pigment_count {
          for parts in reverse 1..scale.whole() - 1 {
            invariant has_triples_to(found, first, second, third, parts, pigment_count, scale)

            found.push(:triple([first, second, third], parts))
          }
        }
      }
    }
    :glaze => for under in 0..pigment_count {
      invariant every family: Family {
        found.has(family) == (family is :glaze([a, b]) and a == first and 0 <= b < under)
      }

      found.push(:glaze([first, under]))
    }
  }

  found
}

pub fn Family.size(self, scale: Scale) -> Int {
  scale.strength_count * match self {
    :wash(_) => 1
    :pair(_) => scale.whole() - 1
    :triple(_, first_parts) => scale.whole() - first_parts - 1
    :glaze(_) => scale.strength_count
  }
}

// A family is a series of runs, each from the strongest dilution to the weakest.
pub fn Family.recipe(self, index: Size, scale: Scale) -> Recipe {
  (run, step) = (index / scale.strength_count, index % scale.strength_count)
  match self {
    :wash(pigment) => :wash(pigment, step)
    :pair(pigments) => :pair(pigments, [scale.whole() - run - 1, run + 1], step)
    :triple(pigments, first_parts) => {
      :triple(pigments, [first_parts, scale.whole() - first_parts - run - 1, run + 1], step)
    }
    :glaze(pigments) => :glaze(pigments, [run, step])
  }
}

// Says how to paint it, in phrases that can go on one line or on a line each. `names` has one for
// each pigment, and `strengths` are the scale's.
pub fn Recipe.phrases(self, names: [Text], strengths: [F64]) -> List<Text> {
  match self {
    :paper => ["bare paper"]
    :wash(pigment, step) => ["{names[pigment]} at {percent(strengths[step])}"]
    :pair([first, second], parts, step) => {
      [names[first], "+ {names[second]},", "{in_lowest_terms(parts)} at {percent(strengths[step])}"]
    }
    :triple([first, second, third], parts, step) => [
      names[first],
      "+ {names[second]}",
      "+ {names[third]},",
      "{in_lowest_terms(parts)} at {percent(strengths[step])}",
    ]
    :glaze([top, under], [top_step, under_step]) => [
      "{names[top]} at {percent(strengths[top_step])}",
      "over {names[under]} at {percent(strengths[under_step])}",
    ]
  }
}

fn in_lowest_terms(parts: [Int]) -> Text {
  var divisor = 0
  for part in parts { divisor = divisor.gcd(part) }
  parts.map(part => "{part / divisor}").join(":")
}
