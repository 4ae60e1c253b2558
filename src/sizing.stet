// Plans the batch that was asked for, which is either a weight or the largest that works.
import big
import ./batches { Range }
import ./jars { Jar }
import ./conditions { Whole, holds_solids, works }
import ./number { Number }
import ./numeral
import ./recipe { FaultyRecipe, Recipe, Request }

pub type Amount = max | grams(Number)

pub Amount is Shown, FromText {
  misfit = "has to be a number, such as 1000 or 9.5, or max"

  fn text(self) -> Text {
    match self {
      :max => "max"
      :grams(weight) => weight.text()
    }
  }

  fn read(text: Str) -> Amount? {
    claim (result is some(:max)) == (text == "max")
    claim (result is some(:grams(_))) == numeral.is_plain_decimal(text)
    claim if result is some(:grams(weight)) { weight.is_spelled(text) }

    if text == "max" { :max } else { :grams(try Number.read(text)) }
  }
}

pub type Batch = Amount
  where not (it is :grams(weight) and not weight.is_positive()), "has to be more than 0"

// It takes `max` and every number in README.md's range, and no other.
pub proof fn range_is_as_stated(figure: Number) {
  claim Batch.of(Amount.max) is not none
  claim (Batch.of(Amount.grams(figure)) is not none) == (figure.top() > 0)
}

// What stops the largest batch from being any larger, in the order that "Limited by" names them.
pub type LimitingFactor = fruit_minimum | water_supply | sugar_limit

// Only the largest batch is limited by anything.
pub data Plan { recipe: Recipe, limited_by: List<LimitingFactor> }

// Why a target gets no recipe, and exit code 1. `given_batch` is for a batch that's given as a
// number. The rest are for `max`, and their FaultyRecipe is that of the trial batch.
pub type Rejection =
  | given_batch(FaultyRecipe)
  | no_upper_end
  | no_batch(FaultyRecipe)
  | no_whole_jars(FaultyRecipe)

pub spec fn gives_first_fault(rejection: Rejection, request: Request) -> Bool {
  if rejection is :given_batch(faulty) | :no_batch(faulty) | :no_whole_jars(faulty) {
    recipe.is_first_fault(faulty.recipe, request, faulty.fault)
  }
}

// Batches are counted in whole jars, or in whole grams if there's no jar.
pub spec fn step(jar: Jar?) -> Int {
  claim result >= 1

  if jar is some(given) { jars.grams_in(given) } else { 1 }
}

pub spec fn is_candidate(request: Request, jar: Jar?, grams: Int) -> Bool {
  works(request, grams) and grams % step(jar) == 0
}

pub spec fn stops(factor: LimitingFactor, request: Request, grams: Int) -> Bool {
  match factor {
    :fruit_minimum => not conditions.has_enough_fruit(request, grams)
    :water_supply => not conditions.has_enough_water(request, grams)
    :sugar_limit => not conditions.is_within_sugar_limit(request, grams)
  }
}

pub spec fn has_largest(request: Request) -> Bool {
  any largest: Whole {
    works(request, largest.grams) and every other: Whole {
      if works(request, other.grams) { other.grams <= largest.grams }
    }
  }
}

fn factors_stopping(request: Request, grams: big.Integer) -> List<LimitingFactor> {
  proved require conditions.is_large_enough(request, grams.value())
  claim result == LimitingFactor.all.filter(factor => stops(factor, request, grams.value()))

  exact = recipe.exact_recipe(request, Number.whole(grams))
  rounded = exact.rounded()
  proof conditions.exact_faults(exact, request, grams.value())
  proof conditions.rounded_faults(rounded, request, grams.value())
  LimitingFactor.all.filter(factor => match factor {
    :fruit_minimum =>
      exact.has(:too_little_fruit, request) or rounded.has(:too_little_fruit, request)
    :water_supply => exact.has(:negative_water, request) or rounded.has(:negative_water, request)
    :sugar_limit => rounded.has(:too_much_sugar, request)
  })
}

// The batch that shows why `max` is rejected. It's the fewest whole jars whose exact sugar isn't
// negative, or one jar if every batch's is.
spec fn is_trial_batch(request: Request, jar: Jar?, grams: Int) -> Bool {
  if holds_solids(request, grams) {
    grams % step(jar) == 0 and every other: Whole {
      if holds_solids(request, other.grams) and other.grams % step(jar) == 0 {
        grams <= other.grams
      }
    }
  } else {
    grams == step(jar) and every other: Whole { not holds_solids(request, other.grams) }
  }
}

fn trial_batch(request: Request, jar: Jar?) -> big.Integer {
  claim is_trial_batch(request, jar, result.value())

  least = batches.smallest_to_hold_solids(request) else big.Integer.from_int(1)
  jars.round_up(least, jars.or_one_gram(jar))
}

fn faulty_trial(request: Request, jar: Jar?) -> FaultyRecipe {
  proved require every other: Whole { not is_candidate(request, jar, other.grams) }

  // It's the faulty recipe that typing the trial batch gets.
  claim result.recipe.batch.places == 0 and is_trial_batch(request, jar, result.recipe.batch.top())
  claim any recipe.plan(asked, weight) failed faulty {
    asked == request
      and weight.places == 0
      and weight.top() == result.recipe.batch.top()
      and faulty == result
  }

  _ = recipe.plan(request, Number.whole(trial_batch(request, jar))) catch faulty { return faulty }

  panic("max is only rejected if no batch of whole jars works")
}

fn plan_largest(request: Request, jar: Jar?) -> Plan fails Rejection {
  // The batch works, and no larger one does.
  claim if succeeds { is_candidate(request, jar, result.recipe.batch.top()) }
  claim if succeeds {
    every other: Whole {
      if is_candidate(request, jar, other.grams) { other.grams <= result.recipe.batch.top() }
    }
  }

  // Its recipe is the one that its number would get.
  claim if succeeds {
    any recipe.plan(asked, weight) returned jam {
      asked == request
        and weight.places == 0
        and weight.top() == jam.batch.top()
        and jam == result.recipe
    }
  }

  // It names every factor that stops the next batch up, and no other.
  claim if succeeds {
    every factor: LimitingFactor {
      result.limited_by.has(factor) == stops(factor, request, result.recipe.batch.top() + step(jar))
    }
  }

  claim if succeeds { 1 <= result.limited_by.size <= LimitingFactor.all.size }

  // It's only rejected for a reason that's true.
  claim never fails :given_batch(_)
  claim (fails :no_batch(_) or fails :no_upper_end) == not has_largest(request)
  claim if fails :no_whole_jars(_) {
    every other: Whole { not is_candidate(request, jar, other.grams) }
  }

  // It says why, unless the batches that work have no upper end.
  claim (fails :no_batch(_)) == every other: Whole { not works(request, other.grams) }
  claim if fails :no_batch(trial) | :no_whole_jars(trial) { trial == faulty_trial(request, jar) }

  range = batches.working(request) else fail Rejection.no_batch(faulty_trial(request, jar))
  proof top_of_range_is_largest(request, range)
  largest = range.largest else fail Rejection.no_upper_end

  filling = jars.fill(largest, jars.or_one_gram(jar))
  grams = largest.sub(filling.over)
  proof last_multiple(largest.value(), step(jar), filling.count.value(), grams.value())
  if grams.compare(range.smallest) < 0 { fail Rejection.no_whole_jars(faulty_trial(request, jar)) }

  jam = recipe.plan(request, Number.whole(grams)) catch _ { panic("a batch in the range works") }
  proof conditions.larger_is_large_enough(request, grams.value(), grams.value() + step(jar))
  Plan { recipe: jam, limited_by: factors_stopping(request, grams.add(filling.size)) }
}

pub fn plan(request: Request, batch: Batch, jar: Jar?) -> Plan fails Rejection {
  // These two are here for main's proof: they're what report needs in order to word each answer,
  // and the first also carries the sugar limit. They follow from the claims below, but when main's
  // proof has to work that out, an unrelated edit can lose it.
  claim if succeeds { recipe.is_cookable(result.recipe, request) }
  claim if fails rejection { gives_first_fault(rejection, request) }

  // A batch that's given as a number is planned as it is, whatever the jar.
  claim if batch is :grams(weight) and recipe.plan(request, weight) returns jam {
    succeeds and result.recipe == jam and result.limited_by.is_empty()
  }

  claim if batch is :grams(weight) and recipe.plan(request, weight) fails faulty {
    fails :given_batch(reported) and reported == faulty
  }

  claim if batch is :max and plan_largest(request, jar) returns largest {
    succeeds and result == largest
  }

  claim if batch is :max and plan_largest(request, jar) fails rejection {
    fails reported and reported == rejection
  }

  :grams(weight) = batch else return plan_largest(request, jar)
  jam = recipe.plan(request, weight) catch faulty { fail Rejection.given_batch(faulty) }
  Plan { recipe: jam, limited_by: [] }
}

proof fn top_of_range_is_largest(request: Request, range: Range) {
  require range.has(range.smallest.value())
  require every batch: Whole { range.has(batch.grams) == works(request, batch.grams) }
  claim has_largest(request) == (range.largest is not none)

  if range.largest is some(largest) {
    prove works(request, Whole { grams: largest.value() }.grams)
  } else {
    prove every batch: Whole {
      if works(request, batch.grams) { works(request, Whole { grams: batch.grams + 1 }.grams) }
    }
  }
}

proof fn last_multiple(bound: Int, size: Int, count: Int, last: Int) {
  require last == count * size, last <= bound < last + size
  claim last % size == 0
  claim every other: Whole {
    if other.grams % size == 0 and other.grams <= bound { other.grams <= last }
  }
}
