// Plans the batch that was asked for, which is either a weight or the largest that works.
import big
import ./batches { Range }
import ./jars { Jar }
import ./limits { Whole, holds_solids, works }
import ./number { Number }
import ./numeral
import ./recipe { Recipe, Rejection, Request }

pub type Amount = max | grams(Number)

pub Amount is Shown, FromText {
  misfit = "has to be a number, such as 1000 or 9.5, or max"

  fn text(self) -> Text {
    match self {
      :max => "max"
      :grams(weight) => weight.text()
    }
  }

  fn read(text: Str) -> Amount? {
    claim (result is some(:max)) == (text == "max")
    claim (result is some(:grams(_))) == numeral.is_plain_decimal(text)
    claim if result is some(:grams(weight)) { weight.is_spelled(text) }

    if text == "max" { :max } else { :grams(try Number.read(text)) }
  }
}

pub type Batch = Amount
  where not (it is :grams(weight) and not weight.is_positive()), "has to be more than 0"

// It takes `max` and every number in README.md's range, and no other.
pub proof fn range_is_as_stated(figure: Number) {
  claim Batch.of(Amount.max) is not none
  claim (Batch.of(Amount.grams(figure)) is not none) == (figure.top() > 0)
}

// What stops the largest batch from being any larger, in the order that they're named.
pub type Limit = fruit_minimum | water_in_fruit | sugar_limit

// Only the largest batch is limited by anything.
pub data Plan { recipe: Recipe, limited_by: List<Limit> }

// `faulty` is for a batch that's given as a number, and the rest are for `max`. Their Rejection is
// that of the trial batch.
pub type Refusal = faulty(Rejection) | no_upper_end | no_batch(Rejection) | no_whole_jars(Rejection)

pub spec fn gives_first_fault(refusal: Refusal, request: Request) -> Bool {
  if refusal is :faulty(rejection) | :no_batch(rejection) | :no_whole_jars(rejection) {
    recipe.is_first_fault(rejection.recipe, request, rejection.fault)
  }
}

// Batches are counted in whole jars, or in whole grams if there's no jar.
pub spec fn step(jar: Jar?) -> Int {
  claim result >= 1

  if jar is some(given) { jars.grams_in(given) } else { 1 }
}

pub spec fn is_candidate(request: Request, jar: Jar?, grams: Int) -> Bool {
  works(request, grams) and grams % step(jar) == 0
}

pub spec fn stops(limit: Limit, request: Request, grams: Int) -> Bool {
  match limit {
    :fruit_minimum => not limits.has_enough_fruit(request, grams)
    :water_in_fruit => not limits.has_enough_water(request, grams)
    :sugar_limit => not limits.is_within_sugar_limit(request, grams)
  }
}

pub spec fn has_largest(request: Request) -> Bool {
  any largest: Whole {
    works(request, largest.grams) and every other: Whole {
      if works(request, other.grams) { other.grams <= largest.grams }
    }
  }
}

fn limits_broken_by(request: Request, grams: big.Integer) -> List<Limit> {
  proved require limits.is_large_enough(request, grams.value())
  claim result == Limit.all.filter(limit => stops(limit, request, grams.value()))

  exact = recipe.exact_recipe(request, Number.whole(grams))
  rounded = exact.rounded()
  proof limits.exact_faults(exact, request, grams.value())
  proof limits.rounded_faults(rounded, request, grams.value())
  Limit.all.filter(limit => match limit {
    :fruit_minimum =>
      exact.has(:too_little_fruit, request) or rounded.has(:too_little_fruit, request)
    :water_in_fruit => exact.has(:negative_water, request) or rounded.has(:negative_water, request)
    :sugar_limit => rounded.has(:too_much_sugar, request)
  })
}

// The batch that shows why `max` is rejected. It's the fewest whole jars whose exact sugar isn't
// negative, or one jar if every batch's is.
spec fn is_trial_batch(request: Request, jar: Jar?, grams: Int) -> Bool {
  if holds_solids(request, grams) {
    grams % step(jar) == 0 and every other: Whole {
      if holds_solids(request, other.grams) and other.grams % step(jar) == 0 {
        grams <= other.grams
      }
    }
  } else {
    grams == step(jar) and every other: Whole { not holds_solids(request, other.grams) }
  }
}

fn trial_batch(request: Request, jar: Jar?) -> big.Integer {
  claim is_trial_batch(request, jar, result.value())

  least = batches.smallest_to_hold_solids(request) else big.Integer.from_int(1)
  filling = jars.fill(least, jar else Number(1))
  if filling.over.is_zero() { least } else { least.sub(filling.over).add(filling.size) }
}

fn trial_rejection(request: Request, jar: Jar?) -> Rejection {
  proved require every other: Whole { not is_candidate(request, jar, other.grams) }

  // It's the rejection that typing the trial batch gets.
  claim result.recipe.batch.places == 0 and is_trial_batch(request, jar, result.recipe.batch.top())
  claim any recipe.plan(asked, weight) failed rejection {
    asked == request
      and weight.places == 0
      and weight.top() == result.recipe.batch.top()
      and rejection == result
  }

  _ = recipe.plan(request, Number.whole(trial_batch(request, jar))) catch rejection {
    return rejection
  }

  panic("max is only rejected if no batch of whole jars works")
}

fn plan_largest(request: Request, jar: Jar?) -> Plan fails Refusal {
  // The batch works, and no larger one does.
  claim if succeeds { is_candidate(request, jar, result.recipe.batch.top()) }
  claim if succeeds {
    every other: Whole {
      if is_candidate(request, jar, other.grams) { other.grams <= result.recipe.batch.top() }
    }
  }

  // Its recipe is the one that its number would get.
  claim if succeeds {
    any recipe.plan(asked, weight) returned jam {
      asked == request
        and weight.places == 0
        and weight.top() == jam.batch.top()
        and jam == result.recipe
    }
  }

  // It names every limit that stops the next batch up, and no other.
  claim if succeeds {
    every limit: Limit {
      result.limited_by.has(limit) == stops(limit, request, result.recipe.batch.top() + step(jar))
    }
  }

  claim if succeeds { 1 <= result.limited_by.size <= 3 }

  // It's only refused for a reason that's true.
  claim never fails :faulty(_)
  claim (fails :no_batch(_) or fails :no_upper_end) == not has_largest(request)
  claim if fails :no_whole_jars(_) {
    every other: Whole { not is_candidate(request, jar, other.grams) }
  }

  // It says why, unless the batches that work have no upper end.
  claim (fails :no_batch(_)) == every other: Whole { not works(request, other.grams) }
  claim if fails :no_batch(trial) | :no_whole_jars(trial) { trial == trial_rejection(request, jar) }

  range = batches.working(request) else fail Refusal.no_batch(trial_rejection(request, jar))
  proof top_of_range_is_largest(request, range)
  largest = range.largest else fail Refusal.no_upper_end

  // Counting in whole grams is the same as filling jars of 1 g.
  filling = jars.fill(largest, jar else Number(1))
  grams = largest.sub(filling.over)
  proof last_multiple(largest.value(), step(jar), filling.count.value(), grams.value())
  if grams.compare(range.smallest) < 0 { fail Refusal.no_whole_jars(trial_rejection(request, jar)) }

  jam = recipe.plan(request, Number.whole(grams)) catch _ { panic("a batch in the range works") }
  proof limits.larger_is_large_enough(request, grams.value(), grams.value() + step(jar))
  Plan { recipe: jam, limited_by: limits_broken_by(request, grams.add(filling.size)) }
}

pub fn plan(request: Request, batch: Batch, jar: Jar?) -> Plan fails Refusal {
  claim if succeeds { recipe.is_cookable(result.recipe, request) }
  claim if fails refusal { gives_first_fault(refusal, request) }

  // A batch that's given as a number is planned as it is, whatever the jar.
  claim if batch is :grams(weight) and recipe.plan(request, weight) returns jam {
    succeeds and result.recipe == jam and result.limited_by.is_empty()
  }

  claim if batch is :grams(weight) and recipe.plan(request, weight) fails rejection {
    fails :faulty(reported) and reported == rejection
  }

  claim if batch is :max and plan_largest(request, jar) returns largest {
    succeeds and result == largest
  }

  claim if batch is :max and plan_largest(request, jar) fails refusal {
    fails reported and reported == refusal
  }

  :grams(weight) = batch else return plan_largest(request, jar)
  jam = recipe.plan(request, weight) catch rejection { fail Refusal.faulty(rejection) }
  Plan { recipe: jam, limited_by: [] }
}

proof fn top_of_range_is_largest(request: Request, range: Range) {
  require range.has(range.smallest.value())
  require every batch: Whole { range.has(batch.grams) == works(request, batch.grams) }
  claim has_largest(request) == (range.largest is not none)

  if range.largest is some(largest) {
    prove works(request, Whole { grams: largest.value() }.grams)
  } else {
    prove every batch: Whole {
      if works(request, batch.grams) { works(request, Whole { grams: batch.grams + 1 }.grams) }
    }
  }
}

proof fn last_multiple(limit: Int, size: Int, count: Int, last: Int) {
  require last == count * size, last <= limit < last + size
  claim last % size == 0
  claim every other: Whole {
    if other.grams % size == 0 and other.grams <= limit { other.grams <= last }
  }
}
