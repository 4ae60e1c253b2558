// Works out a batch of jam, or why it can't be made. All weights are in grams.
import ./fraction { Fraction, value }
import ./number { Number }

pub type Weight = Number where it.is_positive(), "has to be more than 0"

pub type Brix = Number
  where not it.is_negative() and not Number(100).is_below(it), "has to be from 0 to 100"

// Grams of fruit used per 100 g of jam. Boiling can take this above 100.
pub type FruitContent = Number where not it.is_negative(), "can't be negative"

pub data Request {
  fruit: Weight,
  fruit_brix: Brix,
  target_brix: Brix,
  batch: Weight,
  min_fruit: FruitContent,
}

// `sugar` is added, and `water` is boiled off.
pub data Recipe { fruit: Number, sugar: Number, water: Number, batch: Number }

pub type Fault = too_little_fruit | negative_sugar | negative_water

// Sugar is all solids, and boiling removes none.
pub spec fn solids_in(recipe: Recipe, request: Request) -> Fraction {
  value(request.fruit_brix).percent_of(value(recipe.fruit)).plus(value(recipe.sugar))
}

pub spec fn adds_up(recipe: Recipe) -> Bool {
  value(recipe.fruit)
    .plus(value(recipe.sugar))
    .minus(value(recipe.water))
    .equals(value(recipe.batch))
}

pub spec fn has_fault(recipe: Recipe, request: Request, fault: Fault) -> Bool {
  match fault {
    :too_little_fruit =>
      value(recipe.fruit).is_below(value(request.min_fruit).percent_of(value(recipe.batch)))
    :negative_sugar => recipe.sugar.top() < 0
    :negative_water => recipe.water.top() < 0
  }
}

// Boils off whatever is needed to leave `batch`.
fn boil_down(fruit: Number, sugar: Number, batch: Number) -> Recipe {
  claim result.fruit == fruit and result.sugar == sugar and result.batch == batch
  claim adds_up(result)

  Recipe { fruit, sugar, water: fruit.plus(sugar).minus(batch), batch }
}

// The one recipe that hits the target exactly. Its sugar and water may be negative.
pub fn exact_recipe(request: Request) -> Recipe {
  claim result.fruit == request.fruit and result.batch == request.batch
  claim solids_in(result, request)
    .equals(value(request.target_brix).percent_of(value(request.batch)))
  claim adds_up(result)

  solids_wanted = request.target_brix.percent_of(request.batch)
  fruit_solids = request.fruit_brix.percent_of(request.fruit)
  proof fraction.difference_adds_back(value(fruit_solids), value(solids_wanted))
  boil_down(request.fruit, solids_wanted.minus(fruit_solids), request.batch)
}

pub fn Recipe.fault(self, request: Request) -> Fault? {
  claim if result is some(fault) { has_fault(self, request, fault) }
  claim if result is none {
    every fault: Fault { not has_fault(self, request, fault) }
  }

  if @fruit.is_below(request.min_fruit.percent_of(@batch)) { return :too_little_fruit }
  if @sugar.is_negative() { return :negative_sugar }
  if @water.is_negative() { return :negative_water }
  none
}
