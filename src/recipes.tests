import ./cookbook { every_recipe }

fn scale_of(strength_count: Int, ratio_count: Int) -> Scale {
  Scale { strongest: 1.0, strength_count, ratio_count }
}

test "the families hold each recipe once, in the order that settles ties" {
  (pigment_count, scale) = (each(1..=5), scale_of(each(1, 3), each(2..=7)))
  expected = every_recipe(pigment_count, scale)
  for number, kind in RecipeKind.all {
    var found = List<Recipe>()
    for first in 0..pigment_count {
      for family in families(kind, first, pigment_count, scale) {
        for index in 0..family.size(scale) { found.push(family.recipe(index, scale)) }
      }
    }

    expect found == expected[number + 1]
  }

  expect count(pigment_count, scale) == expected.sum(kind => kind.size)
}

test "recipes are counted beyond the range of an Int" {
  expect count(40, scale_of(10, 21)) == 1 + 400 + 148_200 + 16_894_800 + 160_000
  expect count(100_000, scale_of(256, 256)) > Int.max_value()
}

test "each kind of recipe has its form, with parts in lowest terms" {
  (names, strengths) = (["Yellow", "Rose", "Blue"].map(name => copy name), [1.0, 0.5, 0.0625])
  for (recipe, expected) in [
    (Recipe.paper, "bare paper"),
    (:wash(2, 2), "Blue at 6.3%"),
    (:pair([0, 2], [2, 4], 0), "Yellow + Blue, 1:2 at 100%"),
    (:triple([0, 1, 2], [8, 6, 6], 1), "Yellow + Rose + Blue, 4:3:3 at 50%"),
    (:triple([0, 1, 2], [6, 10, 15], 1), "Yellow + Rose + Blue, 6:10:15 at 50%"),
    (:glaze([2, 0], [1, 0]), "Blue at 50% over Yellow at 100%"),
  ] {
    expect recipe.phrases(names, strengths).join(" ") == expected
  }
}
