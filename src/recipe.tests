import ./helpers { batch_in, request_in }

fn exact_fault(figures: Str) -> Fault? {
  request = request_in(figures)
  exact_recipe(request, batch_in(figures)).fault(request)
}

test "the exact recipe keeps every decimal place" {
  figures = "1000.5 9.5 65 45 batch=1501"
  exact = exact_recipe(request_in(figures), batch_in(figures))
  expect exact.sugar.text().without_trailing_zeros() == "880.6025"
  expect exact.water.text().without_trailing_zeros() == "380.1025"
}

test "each bound may be met, but not passed by a hair" {
  expect exact_fault("450 10 65 45 batch=1000") is none
  expect exact_fault("450 10 65 45.000000000000000000001 batch=1000") == :too_little_fruit
  expect exact_fault("1000 13 65 45 batch=200") is none
  expect exact_fault("1000 13.000000000000000000001 65 45 batch=200") == :negative_sugar
  expect exact_fault("400 10 64 35 batch=1000") is none
  expect exact_fault("400 10 63.999999999999999999999 35 batch=1000") == :negative_water
}

fn planned(figures: Str) -> Text {
  recipe = plan(request_in(figures), batch_in(figures))
  "{recipe.fruit} + {recipe.sugar} - {recipe.water} = {recipe.batch}"
}

test "a half gram goes up, and the water makes the weights add up" {
  expect planned("1005 10 65 45 batch=1500") == "1005 + 875 - 380 = 1500"

  // The exact water is 375.76 g, but 376 g wouldn't add up.
  expect planned("1000.5 9.955 65 45 batch=1500.4") == "1001 + 876 - 377 = 1500"
}

test "the water can be nearly 1.5 g from its exact figure, on either side" {
  // The exact water is 475.505 g in the first, and 475.489 g in the second.
  expect planned("1000.5 0 65.012 45 batch=1500.499") == "1001 + 976 - 477 = 1500"
  expect planned("1000.499 0 65.011 45 batch=1500.5") == "1000 + 975 - 474 = 1501"
}

test "the sugar comes from the weights as given, and not from their rounding" {
  expect planned("1000 10 65 45 batch=1500.5") == "1000 + 875 - 374 = 1501"
  expect planned("1000 10 65 45 batch=1501") == "1000 + 876 - 375 = 1501"
}

test "rounding doesn't excuse a fault in the exact recipe" {
  expect planned("449.9 10 65 45 batch=1000") fails FaultyRecipe {
    fault: :too_little_fruit,
    stage: :exact,
    ..,
  }

  expect planned("1000 13.01 65 45 batch=200") fails FaultyRecipe {
    fault: :negative_sugar,
    stage: :exact,
    ..,
  }

  expect planned("400 10 63.99 35 batch=1000") fails FaultyRecipe {
    fault: :negative_water,
    stage: :exact,
    ..,
  }
}

test "a fault that only rounding causes is caught" {
  expect planned("450.4 10 65 45.04 batch=1000") fails FaultyRecipe {
    fault: :too_little_fruit,
    stage: :rounded,
    ..,
  }

  expect planned("100.4 0 50 45 batch=200.8") fails FaultyRecipe {
    fault: :negative_water,
    stage: :rounded,
    ..,
  }

  expect planned("0.3 10 65 45 batch=0.4") fails FaultyRecipe {
    fault: :empty_batch,
    stage: :rounded,
    ..,
  }

  expect planned("1005 10 100 45 batch=500") fails FaultyRecipe {
    fault: :boiled_dry,
    stage: :rounded,
    ..,
  }
}

fn reason_for(figures: Str) -> (Stage, Fault)? {
  _ = plan(request_in(figures), batch_in(figures)) catch faulty {
    return (faulty.stage, faulty.fault)
  }

  none
}

test "of several faults, the first is the reason" {
  // Both of these need negative sugar and negative water.
  expect reason_for("100 50 10 45 batch=300") == (:exact, :too_little_fruit)
  expect reason_for("100 50 10 30 batch=300") == (:exact, :negative_sugar)

  // This also boils off more water than there is.
  expect reason_for("1005.4 10 100 201.05 batch=500") == (:rounded, :too_little_fruit)

  // Its batch also rounds to 0 g, but the exact recipe is checked first.
  expect reason_for("0.1 10 10 0 batch=0.4") == (:exact, :negative_water)
}

test "the sugar limit may be met, and goes by the sugar in whole grams" {
  expect planned("1000 9.5 65 45 batch=1500 sugar-limit=880") == "1000 + 880 - 380 = 1500"
  expect reason_for("1000 9.5 65 45 batch=1500 sugar-limit=879") == (:rounded, :too_much_sugar)

  // The exact sugar is just under 874.5 g in the first, and just that in the second.
  expect planned("1005 10.000000000000000000001 65 45 batch=1500 sugar-limit=874")
    == "1005 + 874 - 379 = 1500"
  expect reason_for("1005 10 65 45 batch=1500 sugar-limit=874") == (:rounded, :too_much_sugar)

  // The exact sugar is 0.26 g, and then 0.65 g.
  expect planned("1000 13 65 45 batch=200.4 sugar-limit=0") == "1000 + 0 - 800 = 200"
  expect reason_for("1000 13 65 45 batch=201 sugar-limit=0") == (:rounded, :too_much_sugar)
}

test "any other fault, exact or rounded, comes before too much sugar" {
  (figures, stage, fault) = each(
    ("449.9 10 65 45 batch=1000", Stage.exact, Fault.too_little_fruit),
    ("400 10 63.99 35 batch=1000", Stage.exact, Fault.negative_water),
    ("450.4 10 65 45.04 batch=1000", Stage.rounded, Fault.too_little_fruit),
    ("100.4 0 50 45 batch=200.8", Stage.rounded, Fault.negative_water),
    ("1005 10 100 45 batch=500", Stage.rounded, Fault.boiled_dry),
    ("0.4 10 99 0 batch=10", Stage.rounded, Fault.no_fruit),
  )
  expect reason_for("{figures} sugar-limit=0") == (stage, fault)
}
