// Restates recipe.plan's checks as conditions on a batch of whole grams, for the claims about which
// batches work. recipe.plan claims that it agrees with `works`. None of this is built.
import ./fraction { Fraction, integer, value }
import ./recipe { Recipe, Request, adds_up, has_fault, is_faultless, is_in_whole_grams, solids_in }

// Lets a claim speak of every batch, since `every grams: Int` would stop at 64 bits.
pub spec data Whole { grams: Int }

pub spec fn share(percent: Fraction, grams: Int) -> Fraction { percent.percent_of(integer(grams)) }

pub spec fn fruit_solids(request: Request) -> Fraction {
  value(request.fruit_brix).percent_of(value(request.fruit))
}

pub spec fn jam_water(request: Request, grams: Int) -> Fraction {
  integer(grams).minus(share(value(request.target_brix), grams))
}

pub spec fn rounded_fruit(request: Request) -> Int { value(request.fruit).nearest() }

// The most that rounding to the nearest gram can add. It's 5/10 and not 1/2 because batches.working
// matches it with the decimal 0.5, top for top and bottom for bottom.
spec fn half_gram() -> Fraction { Fraction { top: 5, bottom: 10 } }

// A batch with no more water than this boils dry once it's rounded.
pub spec fn jam_water_that_boils_dry(request: Request) -> Fraction {
  integer(share(value(request.fruit_brix), rounded_fruit(request)).ceiling())
    .minus(fruit_solids(request))
    .minus(half_gram())
}

// A batch with this many solids, or more, has too much sugar once it's rounded.
pub spec fn jam_solids_with_too_much_sugar(request: Request, sugar_limit: Fraction) -> Fraction {
  fruit_solids(request).plus(sugar_limit).plus(half_gram())
}

pub spec fn has_enough_fruit(request: Request, grams: Int) -> Bool {
  least_fruit = share(value(request.min_fruit), grams)
  not value(request.fruit).is_below(least_fruit)
    and not integer(rounded_fruit(request)).is_below(least_fruit)
}

// Rounding can't make a whole-gram batch's evaporation negative, as `rounded_faults` shows.
pub spec fn has_enough_water(request: Request, grams: Int) -> Bool {
  not value(request.fruit).minus(fruit_solids(request)).is_below(jam_water(request, grams))
}

pub spec fn is_within_sugar_limit(request: Request, grams: Int) -> Bool {
  if request.sugar_limit is some(limit) {
    share(value(request.target_brix), grams)
      .is_below(jam_solids_with_too_much_sugar(request, value(limit)))
  }
}

// Its exact sugar isn't negative.
pub spec fn holds_solids(request: Request, grams: Int) -> Bool {
  grams >= 1 and not share(value(request.target_brix), grams).is_below(fruit_solids(request))
}

pub spec fn is_large_enough(request: Request, grams: Int) -> Bool {
  holds_solids(request, grams)
    and jam_water_that_boils_dry(request).is_below(jam_water(request, grams))
}

pub spec fn is_small_enough(request: Request, grams: Int) -> Bool {
  has_enough_fruit(request, grams)
    and has_enough_water(request, grams)
    and is_within_sugar_limit(request, grams)
}

pub spec fn works(request: Request, grams: Int) -> Bool {
  rounded_fruit(request) >= 1
    and is_large_enough(request, grams)
    and is_small_enough(request, grams)
}

pub proof fn larger_is_large_enough(request: Request, grams: Int, larger: Int) {
  require is_large_enough(request, grams), grams <= larger
  claim is_large_enough(request, larger)

  target = value(request.target_brix)
  mul_monotonic(grams, larger, target.top * fruit_solids(request).bottom)
  mul_monotonic(
    grams,
    larger,
    (100 * target.bottom - target.top) * jam_water_that_boils_dry(request).bottom,
  )
}

// The sugar that hits the target exactly.
spec fn exact_sugar(request: Request, grams: Int) -> Fraction {
  share(value(request.target_brix), grams).minus(fruit_solids(request))
}

pub spec fn is_exact(exact: Recipe, request: Request, grams: Int) -> Bool {
  exact.fruit == request.fruit
    and value(exact.batch) == integer(grams)
    and value(exact.sugar) == exact_sugar(request, grams)
    and adds_up(exact)
}

pub proof fn exact_faults(exact: Recipe, request: Request, grams: Int) {
  require grams >= 1, is_exact(exact, request, grams)
  claim not has_fault(exact, request, :empty_batch) and not has_fault(exact, request, :no_fruit)
  claim not has_fault(exact, request, :boiled_dry)
  claim has_fault(exact, request, :too_little_fruit)
    == value(request.fruit).is_below(share(value(request.min_fruit), grams))
  claim has_fault(exact, request, :negative_sugar)
    == share(value(request.target_brix), grams).is_below(fruit_solids(request))
  claim has_fault(exact, request, :negative_water)
    == value(request.fruit).minus(fruit_solids(request)).is_below(jam_water(request, grams))

  wanted = share(value(request.target_brix), grams)
  mul_monotonic(request.target_brix.top(), 100 * request.target_brix.bottom(), grams)
  solids_fit(wanted, fruit_solids(request), grams)
  water_sign(value(request.fruit), value(exact.sugar), value(exact.water), grams)
  water_balance(value(request.fruit), wanted, fruit_solids(request), grams)
}

pub proof fn rounded_faults(rounded: Recipe, request: Request, grams: Int) {
  require grams >= 1, is_in_whole_grams(rounded), rounded.batch.top() == grams
  require value(request.fruit).rounds_to(rounded.fruit.top())
  require exact_sugar(request, grams).rounds_to(rounded.sugar.top())
  require rounded.fruit.top() + rounded.sugar.top() - rounded.water.top() == grams
  require not share(value(request.target_brix), grams).is_below(fruit_solids(request))
  claim not has_fault(rounded, request, :empty_batch)
  claim not has_fault(rounded, request, :negative_sugar)
  claim if has_enough_water(request, grams) { not has_fault(rounded, request, :negative_water) }
  claim has_fault(rounded, request, :no_fruit) == (rounded_fruit(request) < 1)
  claim has_fault(rounded, request, :too_little_fruit)
    == integer(rounded_fruit(request)).is_below(share(value(request.min_fruit), grams))
  claim has_fault(rounded, request, :boiled_dry)
    == not jam_water_that_boils_dry(request).is_below(jam_water(request, grams))
  claim has_fault(rounded, request, :too_much_sugar) == not is_within_sugar_limit(request, grams)

  fruit = rounded.fruit.top()
  sugar = rounded.sugar.top()
  wanted = share(value(request.target_brix), grams)
  prove fruit == rounded_fruit(request)
  water_balance(value(request.fruit), wanted, fruit_solids(request), grams)
  if has_enough_water(request, grams) {
    rounding_loses_under_a_gram(
      value(request.fruit),
      fruit,
      exact_sugar(request, grams),
      sugar,
      grams,
    )
  }

  solids = share(value(request.fruit_brix), fruit)
  prove solids_in(rounded, request) == solids.plus(integer(sugar))
  whole_grams_hold(solids, sugar, grams)
  sugar_leaves_room(wanted, fruit_solids(request), sugar, solids.ceiling(), grams)
  if request.sugar_limit is some(limit) {
    sugar_fits_limit(wanted, fruit_solids(request), sugar, value(limit))
  }
}

// In these lemmas, `wanted` is the solids in the jam, and `solids` is those in the fruit.
proof fn solids_fit(wanted: Fraction, solids: Fraction, grams: Int) {
  require solids.bottom > 0, not integer(grams).is_below(wanted)
  claim not integer(grams).is_below(solids.plus(wanted.minus(solids)))
}

proof fn water_sign(fruit: Fraction, sugar: Fraction, water: Fraction, grams: Int) {
  require fruit.bottom > 0, sugar.bottom > 0, water.bottom > 0
  require fruit.plus(sugar).minus(water).equals(integer(grams))
  claim (water.top < 0) == fruit.plus(sugar).is_below(integer(grams))
}

proof fn water_balance(fruit: Fraction, wanted: Fraction, solids: Fraction, grams: Int) {
  claim fruit.plus(wanted.minus(solids)).is_below(integer(grams))
    == fruit.minus(solids).is_below(integer(grams).minus(wanted))
}

proof fn rounding_loses_under_a_gram(a: Fraction, near_a: Int, b: Fraction, near_b: Int, sum: Int) {
  require a.bottom > 0, b.bottom > 0, a.top >= 0, b.top >= 0
  require a.rounds_to(near_a), b.rounds_to(near_b), not a.plus(b).is_below(integer(sum))
  claim near_a + near_b >= sum

  // Each of the two loses less than a half.
  mul_monotonic(2 * a.top + 1, (2 * near_a + 1) * a.bottom, b.bottom)

  // The prover can do without this second step, but the argument is the same for both.
  mul_monotonic(2 * b.top + 1, (2 * near_b + 1) * b.bottom, a.bottom)
}

proof fn whole_grams_hold(solids: Fraction, sugar: Int, grams: Int) {
  require solids.bottom > 0
  claim integer(grams).is_below(solids.plus(integer(sugar))) == (grams < solids.ceiling() + sugar)
}

proof fn sugar_leaves_room(wanted: Fraction, solids: Fraction, sugar: Int, room: Int, grams: Int) {
  require wanted.bottom > 0, solids.bottom > 0
  require not wanted.is_below(solids), wanted.minus(solids).rounds_to(sugar)
  claim (room + sugar <= grams)
    == integer(room).minus(solids).minus(half_gram()).is_below(integer(grams).minus(wanted))
}

proof fn sugar_fits_limit(wanted: Fraction, solids: Fraction, sugar: Int, limit: Fraction) {
  require wanted.bottom > 0, solids.bottom > 0, limit.bottom > 0, limit.top % limit.bottom == 0
  require not wanted.is_below(solids), wanted.minus(solids).rounds_to(sugar)
  claim limit.is_below(integer(sugar)) == not wanted.is_below(solids.plus(limit).plus(half_gram()))

  grams = limit.top / limit.bottom
  bottom = wanted.bottom * solids.bottom

  // The limit is a whole number of grams, so the rounded sugar is over it or it's at most `grams`.
  prove limit.is_below(integer(sugar)) == (grams < sugar)
  if sugar <= grams { mul_monotonic(sugar, grams, bottom) }

  // It's at most `grams` just when the exact sugar is less than half a gram more.
  prove (sugar <= grams) == (2 * wanted.minus(solids).top < (2 * grams + 1) * bottom)
  prove wanted.is_below(solids.plus(limit).plus(half_gram()))
    == (limit.bottom * (2 * wanted.minus(solids).top) < limit.bottom * ((2 * grams + 1) * bottom))
}
