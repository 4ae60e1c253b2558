// Finds all the whole-gram batches that get a recipe. There can be far too many to try, but each of
// recipe.plan's checks is a single bound on the batch's weight, so they form one unbroken range.
import big
import ./fraction { integer, value }
import ./conditions { Whole, share, works }
import ./number { Number }
import ./recipe { Request, Weight }

// Every whole number of grams from `smallest` to `largest`, which is none if there's no upper end.
pub data Range { smallest: big.Integer, largest: big.Integer? }

pub spec fn Range.has(self, grams: Int) -> Bool {
  @smallest.value() <= grams and if @largest is some(largest) { grams <= largest.value() }
}

pub spec fn offers(working: Range?, grams: Int) -> Bool {
  working is some(range) and range.has(grams)
}

// A batch passes if `rate` times its grams is at most `room`. Either may be 0 or negative.
data Check { rate: big.Integer, room: big.Integer }

spec fn Check.passes(self, grams: Int) -> Bool { @rate.value() * grams <= @room.value() }

// Passes a batch if `percent` of it is at most `weight`.
fn at_most(percent: Number, weight: Number) -> Check {
  claim every batch: Whole {
    result.passes(batch.grams) == not value(weight).is_below(share(value(percent), batch.grams))
  }

  Check {
    rate: number.shifted(percent.units, weight.places),
    room: number.shifted(weight.units.mul_int(100), percent.places),
  }
}

fn at_least(percent: Number, weight: Number) -> Check {
  claim every batch: Whole {
    result.passes(batch.grams) == not share(value(percent), batch.grams).is_below(value(weight))
  }

  Check { rate, room } = at_most(percent, weight)
  Check { rate: rate.neg(), room: room.neg() }
}

fn more_than(percent: Number, weight: Number) -> Check {
  claim every batch: Whole {
    result.passes(batch.grams) == value(weight).is_below(share(value(percent), batch.grams))
  }

  Check { rate, room } = at_least(percent, weight)
  Check { rate, room: room.sub_int(1) }
}

fn less_than(percent: Number, weight: Number) -> Check {
  claim every batch: Whole {
    result.passes(batch.grams) == share(value(percent), batch.grams).is_below(value(weight))
  }

  Check { rate, room } = at_most(percent, weight)
  Check { rate, room: room.sub_int(1) }
}

// Returns the batches that pass `check`, or none if none of them does.
fn Range.passing(take self, check: Check) -> Range? {
  proved require @has(@smallest.value())
  claim if result is some(range) { range.has(range.smallest.value()) }
  claim every batch: Whole {
    offers(result, batch.grams) == ((old self).has(batch.grams) and check.passes(batch.grams))
  }

  if check.rate.is_zero() {
    return if check.room.sign() < 0 { none } else { self }
  }

  var range = self
  rounding: Round = if check.rate.sign() > 0 { :floor } else { :ceiling }
  edge = check.room.div_rounded(check.rate, rounding) else panic("the rate isn't 0")
  prove every batch: Whole {
    check.passes(batch.grams)
      == if check.rate.value() > 0 {
        batch.grams <= edge.value()
      } else {
        batch.grams >= edge.value()
      }
  }

  if check.rate.sign() < 0 {
    if edge.compare(@smallest) > 0 { range.smallest = edge }
  } else if not (@largest is some(largest) and largest.compare(edge) <= 0) {
    range.largest = edge
  }

  if range.largest is some(largest) and largest.compare(range.smallest) < 0 { return none }
  range
}

// The smallest whole-gram batch whose exact sugar isn't negative, if there is one.
pub fn smallest_to_hold_solids(request: Request) -> big.Integer? {
  claim every batch: Whole {
    conditions.holds_solids(request, batch.grams)
      == (result is some(least) and least.value() <= batch.grams)
  }

  solids = request.fruit_brix.percent_of(request.fruit)
  every_batch = Range { smallest: big.Integer.from_int(1), largest: none }
  check = at_least(request.target_brix, solids)
  prove check.rate.value() <= 0
  range = try every_batch.passing(check)
  prove range.largest is none
  range.smallest
}

// 0.5 g, which is the most that rounding to the nearest gram can add.
fn half_gram() -> Number { Number { units: big.Integer.from_int(5), places: 1 } }

// Returns none if no whole-gram batch works.
pub fn working(request: Request) -> Range? {
  claim every batch: Whole { offers(result, batch.grams) == works(request, batch.grams) }
  claim if result is some(range) { range.has(range.smallest.value()) }

  fruit = recipe.nearest_gram(request.fruit)
  prove fruit.top() == conditions.rounded_fruit(request)
  if not fruit.is_positive() { return none }

  solids = request.fruit_brix.percent_of(request.fruit)
  water_percent = Number(100).minus(request.target_brix)
  prove every batch: Whole {
    share(value(water_percent), batch.grams) == conditions.jam_water(request, batch.grams)
  }

  var range = Range { smallest: big.Integer.from_int(1), largest: none }

  // The exact recipe needs enough fruit, and neither negative sugar nor negative evaporation.
  range = try range.passing(at_most(request.min_fruit, request.fruit))
  range = try range.passing(at_least(request.target_brix, solids))
  range = try range.passing(at_most(water_percent, request.fruit.minus(solids)))

  // Once rounded, it still needs enough fruit. Its evaporation can't turn negative, since the batch
  // is already whole, and the fruit and sugar together lose less than a gram.
  range = try range.passing(at_most(request.min_fruit, fruit))

  // It mustn't boil dry either, so the rounded sugar has to leave whole grams enough for the
  // fruit's solids. The exact sugar leaves `solids` and the jam's water, and may go up by a half
  // gram.
  whole_solids = request.fruit_brix.percent_of(fruit).round(0, :ceiling)
  proof fraction.ceiling_is_unique(
    share(value(request.fruit_brix), fruit.top()),
    whole_solids.top(),
  )
  prove value(solids) == conditions.fruit_solids(request)
  water_that_boils_dry = whole_solids.minus(solids).minus(half_gram())
  prove value(water_that_boils_dry) == conditions.jam_water_that_boils_dry(request)
  range = try range.passing(more_than(water_percent, water_that_boils_dry))

  // The sugar rounds to more than its limit once it's half a gram over.
  sugar_limit = request.sugar_limit else return range
  solids_with_too_much_sugar = solids.plus(sugar_limit).plus(half_gram())
  prove value(solids_with_too_much_sugar)
    == conditions.jam_solids_with_too_much_sugar(request, value(sugar_limit))
  range.passing(less_than(request.target_brix, solids_with_too_much_sugar))
}

// Every whole-gram batch that's offered gets a recipe, and no other does.
pub proof fn offers_just_what_works(request: Request, batch: Weight) {
  require batch.places == 0
  claim if working(request) returns range and recipe.plan(request, batch) returns _ {
    offers(range, batch.top())
  }

  claim if working(request) returns range and recipe.plan(request, batch) fails _ {
    not offers(range, batch.top())
  }
}
