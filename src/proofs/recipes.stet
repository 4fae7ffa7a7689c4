// Which recipes a painter may be given, and why the families hold just those.
part of recipes

// A mix has different pigments in the palette's order, and at least one part of each.
pub spec fn Recipe.is_possible(self, pigment_count: Int, scale: Scale) -> Bool {
  (n, steps, total) = (pigment_count, scale.strength_count, scale.ratio_count - 1)
  match self {
    :paper => true
    :wash(a, step) => 0 <= a < n and 0 <= step < steps
    :pair([a, b], [i, j], step) =>
      0 <= a < b < n and i >= 1 and j >= 1 and i + j == total and 0 <= step < steps
    :triple([a, b, c], [i, j, k], step) => 0 <= a < b < c < n
      and i >= 1
      and j >= 1
      and k >= 1
      and i + j + k == total
      and 0 <= step < steps
    :glaze([a, b], [top, under]) =>
      0 <= a < n and 0 <= b < n and 0 <= top < steps and 0 <= under < steps
  }
}

pub spec fn Recipe.family(self) -> Family? {
  match self {
    :paper => none
    :wash(pigment, _) => Family.wash(pigment)
    :pair(pigments, _, _) => Family.pair(pigments)
    :triple(pigments, parts, _) => Family.triple(pigments, parts[0])
    :glaze(pigments, _) => Family.glaze(pigments)
  }
}

// Its place in its family.
pub spec fn Recipe.index(self, scale: Scale) -> Int {
  match self {
    :paper => 0
    :wash(_, step) => step
    :pair(_, parts, step) => (parts[1] - 1) * scale.strength_count + step
    :triple(_, parts, step) => (parts[2] - 1) * scale.strength_count + step
    :glaze(_, steps) => steps[0] * scale.strength_count + steps[1]
  }
}

// Bare paper has none.
pub spec fn Recipe.kind(self) -> RecipeKind? {
  if @family() is some(family) { family.kind() } else { none }
}

pub spec fn Family.kind(self) -> RecipeKind {
  match self {
    :wash(_) => :wash
    :pair(_) => :pair
    :triple(_, _) => :triple
    :glaze(_) => :glaze
  }
}

pub spec fn Family.first(self) -> Int {
  match self {
    :wash(pigment) => pigment
    :pair(pigments) | :glaze(pigments) => pigments[0]
    :triple(pigments, _) => pigments[0]
  }
}

pub spec fn Family.is_possible(self, pigment_count: Int, scale: Scale) -> Bool {
  (n, total) = (pigment_count, scale.ratio_count - 1)
  match self {
    :wash(a) => 0 <= a < n
    :pair([a, b]) => 0 <= a < b < n and total >= 2
    :triple([a, b, c], first_parts) => 0 <= a < b < c < n and 1 <= first_parts <= total - 2
    :glaze([a, b]) => 0 <= a < n and 0 <= b < n
  }
}

// `found` has just the families of three that start with `first`, as far as this one.
spec fn has_triples_to(
  found: [Family],
  first: Int,
  second: Int,
  third: Int,
  parts: Int,
  pigment_count: Int,
  scale: Scale,
) -> Bool {
  every family: Family {
    found.has(family)
      == (family.is_possible(pigment_count, scale)
        and family is :triple([a, b, c], first_parts)
        and a == first
        and (b < second or (b == second and (c < third or (c == third and first_parts >= parts)))))
  }
}

pub proof fn no_recipe_is_left_out(recipe: Recipe, pigment_count: Size, scale: Scale) {
  require recipe.is_possible(pigment_count, scale)
  claim if recipe.family() is some(family) {
    family.is_possible(pigment_count, scale) and 0 <= recipe.index(scale) < family.size(scale)
  }
}

pub proof fn families_hold_only_recipes(
  family: Family,
  index: Size,
  pigment_count: Size,
  scale: Scale,
) {
  require family.is_possible(pigment_count, scale) and index < family.size(scale)
  claim family.recipe(index, scale).is_possible(pigment_count, scale)
  claim family.recipe(index, scale).family() == family
  claim family.recipe(index, scale).index(scale) == index
}
