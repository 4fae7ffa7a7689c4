// What it means for an answer to be right, and for each stage of the search to have done its part.
part of matching

// No recipe at all is closer than the last that's shown.
spec fn Answer.is_right(self, target: Lab, box: Paintbox) -> Bool {
  are_sound(@matches, target, box) and every recipe: Recipe {
    @matches[@matches.size - 1].is_as_close_as(recipe, target, box)
  }
}

// Bare paper comes first. Each match is true, is the closest of its kind, and is closer than those
// before it.
spec fn are_sound(matches: [Match], target: Lab, box: Paintbox) -> Bool {
  matches.size > 0
    and matches[0].recipe == :paper
    and every shown in matches {
      shown.is_true(target, box) and shown.is_unbeaten(target, box)
    }
    and every later in 0..matches.size {
      every earlier in 0..later {
        matches[later].distance_squared < matches[earlier].distance_squared
      }
    }
}

// It's a recipe, with its own sample, and that sample's distance from the target.
spec fn Match.is_true(self, target: Lab, box: Paintbox) -> Bool {
  box.gives(@recipe, @sample) and @distance_squared == gap(@sample, target)
}

spec fn Match.is_unbeaten(self, target: Lab, box: Paintbox) -> Bool {
  every recipe: Recipe {
    if recipe.kind() == @recipe.kind() { @is_as_close_as(recipe, target, box) }
  }
}

spec fn Match.is_as_close_as(self, recipe: Recipe, target: Lab, box: Paintbox) -> Bool {
  every sample: Sample {
    if box.gives(recipe, sample) { @distance_squared <= gap(sample, target) }
  }
}

// Where a screen can't show the paint, what stands in for it has no say in its distance.
spec fn gap(sample: Sample, target: Lab) -> F64 {
  opaque

  if sample.swatch.is_beyond_screen {
    own = sample.light
    lab.rounded(Lab.of_linear([F64(own[0]), F64(own[1]), F64(own[2])]).distance_squared(target))
  } else {
    Lab.of(sample.swatch.color).distance_squared(target)
  }
}

spec fn Match.is_candidate(self, kind: RecipeKind, target: Lab, box: Paintbox) -> Bool {
  @is_true(target, box) and (@recipe == :paper or @recipe.kind() == kind)
}

spec fn Match.is_closest_of(self, kind: RecipeKind, target: Lab, box: Paintbox) -> Bool {
  @is_candidate(kind, target, box) and every recipe: Recipe {
    if recipe.kind() == kind { @is_as_close_as(recipe, target, box) }
  }
}

spec fn Match.is_closest_from(
  self,
  first: Int,
  kind: RecipeKind,
  target: Lab,
  box: Paintbox,
) -> Bool {
  @is_candidate(kind, target, box) and every family: Family {
    if family.is_possible(box.pigments.size, box.scale)
        and family.kind() == kind
        and family.first() == first {
      is_floor(@distance_squared, family, target, box)
    }
  }
}

// It's the closer of `before` and the best of the family.
spec fn Match.has_tried(self, family: Family, before: Match, target: Lab, box: Paintbox) -> Bool {
  @distance_squared <= before.distance_squared
    and is_floor(@distance_squared, family, target, box)
    and (identical(self, before) or (@is_true(target, box) and @recipe.kind() == family.kind()))
}

// None of the family's recipes is closer than this.
spec fn is_floor(least: F64, family: Family, target: Lab, box: Paintbox) -> Bool {
  every recipe: Recipe {
    every sample: Sample {
      if recipe.family() == family and box.gives(recipe, sample) { least <= gap(sample, target) }
    }
  }
}

spec fn is_painting(samples: [Sample], family: Family, box: Paintbox) -> Bool {
  opaque

  box.paint(family) returns _ and identical(samples, box.paint(family))
}

proof fn each_sample_is_its_recipes(samples: [Sample], index: Size, family: Family, box: Paintbox) {
  require family.is_possible(box.pigments.size, box.scale) and is_painting(samples, family, box)
  require index < samples.size
  claim box.gives(family.recipe(index, box.scale), samples[index])
  claim family.recipe(index, box.scale).family() == family

  // The recipe at this index is a real one, and leads back to the same place in the same family.
  recipes.families_hold_only_recipes(family, index, box.pigments.size, box.scale)
}

proof fn some_rival_is_as_close(
  recipe: Recipe,
  rivals: [Match],
  kind: RecipeKind,
  target: Lab,
  box: Paintbox,
) {
  require recipe.kind() == kind and rivals.size == box.pigments.size
  require every first, rival in rivals { rival.is_closest_from(first, kind, target, box) }
  claim every sample: Sample {
    if box.gives(recipe, sample) {
      any rival in rivals { rival.distance_squared <= gap(sample, target) }
    }
  }

  if recipe.is_possible(box.pigments.size, box.scale) and recipe.family() is some(family) {
    // The recipe has a place in a family, which its first pigment's rival has tried.
    recipes.no_recipe_is_left_out(recipe, box.pigments.size, box.scale)
    prove is_floor(rivals[family.first()].distance_squared, family, target, box)
  }
}
