// Schoolbook fractions, in which the claims state the rules. None of this is built.
import big
import ./number { Number }

// `bottom` is positive in every Fraction that's made here.
pub spec data Fraction { top: Int, bottom: Int }

pub spec fn value(number: Number) -> Fraction {
  Fraction { top: number.top(), bottom: number.bottom() }
}

pub spec fn integer(top: Int) -> Fraction { Fraction { top, bottom: 1 } }

pub spec fn Fraction.plus(self, other: Fraction) -> Fraction {
  Fraction { top: @top * other.bottom + other.top * @bottom, bottom: @bottom * other.bottom }
}

pub spec fn Fraction.minus(self, other: Fraction) -> Fraction {
  Fraction { top: @top * other.bottom - other.top * @bottom, bottom: @bottom * other.bottom }
}

pub spec fn Fraction.percent_of(self, whole: Fraction) -> Fraction {
  Fraction { top: @top * whole.top, bottom: 100 * @bottom * whole.bottom }
}

// `whole` has to be positive.
pub spec fn Fraction.as_percentage(self, whole: Fraction) -> Fraction {
  Fraction { top: 100 * @top * whole.bottom, bottom: whole.top * @bottom }
}

pub spec fn Fraction.equals(self, other: Fraction) -> Bool {
  @top * other.bottom == other.top * @bottom
}

pub spec fn Fraction.is_below(self, other: Fraction) -> Bool {
  @top * other.bottom < other.top * @bottom
}

// The nearest whole number, with a half going away from 0.
pub spec fn Fraction.rounds_to(self, whole: Int) -> Bool {
  error = whole * @bottom - @top
  if @top >= 0 { -@bottom < 2 * error <= @bottom } else { -@bottom <= 2 * error < @bottom }
}

// The nearest whole number, with a half going up.
pub spec fn Fraction.nearest(self) -> Int {
  require @bottom > 0

  (2 * @top + @bottom).floor_div(2 * @bottom)
}

pub spec fn Fraction.ceiling(self) -> Int {
  require @bottom > 0

  @top.ceil_div(@bottom)
}

// Whether this is `exact`, rounded to a whole number of steps of `1 / bottom`.
pub spec fn Fraction.is_rounded_from(self, exact: Fraction, rounding: Round) -> Bool {
  big.is_rounded_quotient(@top, exact.top * @bottom, exact.bottom, rounding)
}

// Whether this is at most `halves / 2` from `whole`, on either side.
pub spec fn Fraction.is_near(self, whole: Int, halves: Int) -> Bool {
  -halves * @bottom <= 2 * (whole * @bottom - @top) <= halves * @bottom
}

pub proof fn difference_adds_back(part: Fraction, total: Fraction) {
  claim part.plus(total.minus(part)).equals(total)
}

// Adding or subtracting a rounded number adds at most a half to the error.
pub proof fn errors_add(a: Fraction, near_a: Int, halves: Int, b: Fraction, near_b: Int) {
  require a.bottom > 0, b.bottom > 0, a.is_near(near_a, halves), b.rounds_to(near_b)
  claim a.plus(b).is_near(near_a + near_b, halves + 1)
  claim a.minus(b).is_near(near_a - near_b, halves + 1)
}

pub proof fn equals_are_as_near(a: Fraction, b: Fraction, whole: Int, halves: Int) {
  require a.bottom > 0, b.bottom > 0, a.equals(b), a.is_near(whole, halves)
  claim b.is_near(whole, halves)
}

// Rounding down can't cross a bound that lies on one of its steps.
pub proof fn floor_keeps_side(shown: Fraction, exact: Fraction, bound: Fraction, scale: Int) {
  require exact.bottom > 0, bound.bottom > 0, scale > 0, shown.bottom == bound.bottom * scale
  require shown.is_rounded_from(exact, :floor)
  claim shown.is_below(bound) == exact.is_below(bound)
}

pub proof fn ceiling_is_unique(exact: Fraction, whole: Int) {
  require exact.bottom > 0, integer(whole).is_rounded_from(exact, :ceiling)
  claim whole == exact.ceiling()
}
