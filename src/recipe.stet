// Works out a batch of jam, or why it can't be made. All weights are in grams.
import big
import ./fraction { Fraction, value }
import ./conditions
import ./number { Number }

pub type Weight = Number where it.is_positive(), "has to be more than 0"

pub type Brix = Number
  where not it.is_negative() and not Number(100).is_below(it), "has to be from 0 to 100"

// Grams of fruit used per 100 g of jam. Boiling can take this above 100.
pub type FruitContent = Number where not it.is_negative(), "can't be negative"

// The most grams of sugar that a recipe may use.
pub type SugarLimit = Number
  where not it.is_negative() and it.is_whole(), "has to be a whole number, 0 or more"

// These four take every number in README.md's ranges, and no other.
pub proof fn ranges_are_as_stated(figure: Number) {
  claim (Weight.of(figure) is not none) == (figure.top() > 0)
  claim (Brix.of(figure) is not none) == (0 <= figure.top() <= 100 * figure.bottom())
  claim (FruitContent.of(figure) is not none) == (figure.top() >= 0)
  claim (SugarLimit.of(figure) is not none)
    == (figure.top() >= 0 and figure.top() % figure.bottom() == 0)
}

// All that a maker asks for but the batch weight, so that one request can be tried at any weight.
pub data Request {
  fruit: Weight,
  fruit_brix: Brix,
  target_brix: Brix,
  min_fruit: FruitContent,
  sugar_limit: SugarLimit?,
}

// `sugar` is added, and `water` is boiled off.
pub data Recipe { fruit: Number, sugar: Number, water: Number, batch: Number }

// A recipe is rejected for the first of these that it has.
pub type Fault =
  | empty_batch
  | too_little_fruit
  | negative_sugar
  | negative_water
  | boiled_dry  // It would boil off more water than there is.
  | no_fruit
  | too_much_sugar

// The sugar limit goes by the sugar that's shown, so only the rounded recipe is held to it. That
// fault is last in the order, so it never hides another of the exact recipe's.
pub fn Fault.is_checked_before_rounding(self) -> Bool { self is not :too_much_sugar }

pub type Stage = exact | rounded

// The exact or the rounded recipe for one batch, with the fault that rules it out.
pub data FaultyRecipe { fault: Fault, stage: Stage, recipe: Recipe }

// Sugar is all solids, and boiling removes none.
pub spec fn solids_in(recipe: Recipe, request: Request) -> Fraction {
  value(request.fruit_brix).percent_of(value(recipe.fruit)).plus(value(recipe.sugar))
}

pub spec fn water_in_fruit(recipe: Recipe, request: Request) -> Fraction {
  value(recipe.fruit).minus(value(request.fruit_brix).percent_of(value(recipe.fruit)))
}

pub spec fn adds_up(recipe: Recipe) -> Bool {
  value(recipe.fruit)
    .plus(value(recipe.sugar))
    .minus(value(recipe.water))
    .equals(value(recipe.batch))
}

pub spec fn has_fault(recipe: Recipe, request: Request, fault: Fault) -> Bool {
  match fault {
    :empty_batch => recipe.batch.top() <= 0
    :too_little_fruit =>
      value(recipe.fruit).is_below(value(request.min_fruit).percent_of(value(recipe.batch)))
    :negative_sugar => recipe.sugar.top() < 0
    :negative_water => recipe.water.top() < 0
    :boiled_dry => value(recipe.batch).is_below(solids_in(recipe, request))
    :no_fruit => recipe.fruit.top() <= 0
    :too_much_sugar =>
      request.sugar_limit is some(limit) and value(limit).is_below(value(recipe.sugar))
  }
}

pub spec fn is_faultless(recipe: Recipe, request: Request) -> Bool {
  every fault: Fault { not has_fault(recipe, request, fault) }
}

// All that's asked of the exact recipe, since the sugar limit goes by the sugar that's shown.
pub spec fn is_possible(recipe: Recipe, request: Request) -> Bool {
  every fault: Fault {
    fault is :too_much_sugar or not has_fault(recipe, request, fault)
  }
}

// The order of reasons in NOTES.md.
pub spec fn rank(fault: Fault) -> Int {
  match fault {
    :empty_batch => 1
    :too_little_fruit => 2
    :negative_sugar => 3
    :negative_water => 4
    :boiled_dry => 5
    :no_fruit => 6
    :too_much_sugar => 7
  }
}

pub spec fn is_first_fault(recipe: Recipe, request: Request, fault: Fault) -> Bool {
  has_fault(recipe, request, fault) and every other: Fault {
    if has_fault(recipe, request, other) { rank(fault) <= rank(other) }
  }
}

pub spec fn is_in_whole_grams(recipe: Recipe) -> Bool {
  recipe.fruit.places == 0
    and recipe.sugar.places == 0
    and recipe.water.places == 0
    and recipe.batch.places == 0
}

// What any recipe has to be before it's printed.
pub spec fn is_cookable(recipe: Recipe, request: Request) -> Bool {
  is_in_whole_grams(recipe)
    and is_faultless(recipe, request)
    and recipe.fruit.top() >= 1
    and recipe.fruit.top() + recipe.sugar.top() - recipe.water.top() == recipe.batch.top()
}

// Boils off whatever is needed to leave `batch`.
fn boil_down(fruit: Number, sugar: Number, batch: Number) -> Recipe {
  claim result.fruit == fruit and result.sugar == sugar and result.batch == batch
  claim adds_up(result)

  Recipe { fruit, sugar, water: fruit.plus(sugar).minus(batch), batch }
}

// The one recipe that hits the target exactly. Its sugar and water may be negative.
pub fn exact_recipe(request: Request, batch: Weight) -> Recipe {
  claim result.fruit == request.fruit and result.batch == batch
  claim solids_in(result, request).equals(value(request.target_brix).percent_of(value(batch)))
  claim adds_up(result)
  claim if batch.places == 0 { conditions.is_exact(result, request, batch.top()) }

  solids_wanted = request.target_brix.percent_of(batch)
  fruit_solids = request.fruit_brix.percent_of(request.fruit)
  proof fraction.difference_adds_back(value(fruit_solids), value(solids_wanted))
  boil_down(request.fruit, solids_wanted.minus(fruit_solids), batch)
}

pub fn nearest_gram(weight: Number) -> Number {
  claim result.places == 0 and result.bottom() == 1
  claim value(weight).rounds_to(result.top())

  weight.round(0, :half_up)
}

// The water isn't rounded by itself. It's worked out from the others, so that the four add up.
pub fn Recipe.rounded(self) -> Recipe {
  claim is_in_whole_grams(result)
  claim value(@fruit).rounds_to(result.fruit.top())
  claim value(@sugar).rounds_to(result.sugar.top())
  claim value(@batch).rounds_to(result.batch.top())
  claim result.fruit.top() + result.sugar.top() - result.water.top() == result.batch.top()

  boil_down(nearest_gram(@fruit), nearest_gram(@sugar), nearest_gram(@batch))
}

fn Recipe.solids(self, request: Request) -> Number {
  claim value(result) == solids_in(self, request)

  request.fruit_brix.percent_of(@fruit).plus(@sugar)
}

// The Brix that these weights really give, to two decimal places.
pub fn Recipe.brix(self, request: Request) -> Number {
  require @batch.is_positive()
  spec solids = solids_in(self, request)
  claim result.places == 2
  claim big.is_rounded_quotient(
    result.top(),
    100 * solids.top * @batch.bottom() * result.bottom(),
    @batch.top() * solids.bottom,
    :half_up,
  )

  @solids(request).as_percentage(@batch, 2, :half_up)
}

pub fn Recipe.has(self, fault: Fault, request: Request) -> Bool {
  claim result == has_fault(self, request, fault)

  match fault {
    :empty_batch => not @batch.is_positive()
    :too_little_fruit => @fruit.is_below(request.min_fruit.percent_of(@batch))
    :negative_sugar => @sugar.is_negative()
    :negative_water => @water.is_negative()
    :boiled_dry => @batch.is_below(@solids(request))
    :no_fruit => not @fruit.is_positive()
    :too_much_sugar => request.sugar_limit is some(limit) and limit.is_below(@sugar)
  }
}

fn Recipe.fault(self, request: Request) -> Fault? {
  claim if result is some(fault) {
    is_first_fault(self, request, fault)
  } else {
    is_faultless(self, request)
  }

  Fault.all.first_where(fault => @has(fault, request))
}

// Returns the recipe in whole grams.
pub fn plan(request: Request, batch: Weight) -> Recipe fails FaultyRecipe {
  // A target is rejected just when the exact recipe isn't possible or the rounded one has a fault.
  spec ideal = exact_recipe(request, batch)
  claim succeeds == (is_possible(ideal, request) and is_faultless(ideal.rounded(), request))

  // The reason is the exact recipe's first fault, or if it's possible, the rounded recipe's.
  claim if fails FaultyRecipe { fault, stage, recipe } {
    is_first_fault(recipe, request, fault)
      and (stage is :rounded) == is_possible(ideal, request)
      and recipe == if stage is :exact { ideal } else { ideal.rounded() }
  }

  // A batch of whole grams works just when it meets the conditions.
  claim if batch.places == 0 { succeeds == conditions.works(request, batch.top()) }

  // The weights are the exact ones to the nearest gram, and still add up.
  claim if succeeds { is_in_whole_grams(result) and is_faultless(result, request) }
  claim if succeeds { value(request.fruit).rounds_to(result.fruit.top()) }
  claim if succeeds { value(ideal.sugar).rounds_to(result.sugar.top()) }
  claim if succeeds { value(batch).rounds_to(result.batch.top()) }
  claim if succeeds {
    result.fruit.top() + result.sugar.top() - result.water.top() == result.batch.top()
  }

  // The water takes up the other three's rounding, so it's within 1.5 g of its exact figure.
  claim if succeeds { value(ideal.water).is_near(result.water.top(), halves: 3) }

  // There's at least a gram of fruit, whatever the minimum is.
  claim if succeeds { result.fruit.top() >= 1 }

  // There's never more sugar to add than the limit.
  claim if succeeds and request.sugar_limit is some(limit) {
    result.sugar.top() * limit.bottom() <= limit.top()
  }

  // Nobody is told to boil off more water than their fruit holds.
  claim if succeeds {
    not water_in_fruit(result, request).is_below(value(result.water))
  }

  exact = exact_recipe(request, batch)
  proof if batch.places == 0 { conditions.exact_faults(exact, request, batch.top()) }
  if exact.fault(request) is some(fault) and fault.is_checked_before_rounding() {
    fail FaultyRecipe { fault, stage: :exact, recipe: exact }
  }

  rounded = exact.rounded()
  proof if batch.places == 0 { conditions.rounded_faults(rounded, request, batch.top()) }
  if rounded.fault(request) is some(fault) {
    fail FaultyRecipe { fault, stage: :rounded, recipe: rounded }
  }

  proof water_stays_close(exact, rounded)
  proof water_comes_from_fruit(rounded, request)
  rounded
}

proof fn water_stays_close(exact: Recipe, rounded: Recipe) {
  require adds_up(exact)
  require value(exact.fruit).rounds_to(rounded.fruit.top())
  require value(exact.sugar).rounds_to(rounded.sugar.top())
  require value(exact.batch).rounds_to(rounded.batch.top())
  require rounded.fruit.top() + rounded.sugar.top() - rounded.water.top() == rounded.batch.top()
  claim value(exact.water).is_near(rounded.water.top(), halves: 3)

  fruit = rounded.fruit.top()
  sugar = rounded.sugar.top()
  mixture = value(exact.fruit).plus(value(exact.sugar))
  excess = mixture.minus(value(exact.batch))
  fraction.errors_add(value(exact.fruit), fruit, 1, value(exact.sugar), sugar)
  fraction.errors_add(mixture, fruit + sugar, 2, value(exact.batch), rounded.batch.top())
  fraction.equals_are_as_near(excess, value(exact.water), rounded.water.top(), 3)
}

proof fn water_comes_from_fruit(recipe: Recipe, request: Request) {
  require is_in_whole_grams(recipe), not has_fault(recipe, request, :boiled_dry)
  require recipe.fruit.top() + recipe.sugar.top() - recipe.water.top() == recipe.batch.top()
  claim not water_in_fruit(recipe, request).is_below(value(recipe.water))

  prove recipe.fruit.bottom() == 1 and recipe.sugar.bottom() == 1
}
