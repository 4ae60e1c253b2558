// Schoolbook fractions, in which the claims state the rules. None of this is built.
import ./number { Number }

// `bottom` is positive in every Fraction that's made here.
pub spec data Fraction { top: Int, bottom: Int }

pub spec fn value(number: Number) -> Fraction {
  Fraction { top: number.top(), bottom: number.bottom() }
}

pub spec fn Fraction.plus(self, other: Fraction) -> Fraction {
  Fraction { top: @top * other.bottom + other.top * @bottom, bottom: @bottom * other.bottom }
}

pub spec fn Fraction.minus(self, other: Fraction) -> Fraction {
  Fraction { top: @top * other.bottom - other.top * @bottom, bottom: @bottom * other.bottom }
}

pub spec fn Fraction.percent_of(self, whole: Fraction) -> Fraction {
  Fraction { top: @top * whole.top, bottom: 100 * @bottom * whole.bottom }
}

pub spec fn Fraction.equals(self, other: Fraction) -> Bool {
  @top * other.bottom == other.top * @bottom
}

pub spec fn Fraction.is_below(self, other: Fraction) -> Bool {
  @top * other.bottom < other.top * @bottom
}

// The nearest whole number, with a half going away from 0.
pub spec fn Fraction.rounds_to(self, whole: Int) -> Bool {
  error = whole * @bottom - @top
  if @top >= 0 { -@bottom < 2 * error <= @bottom } else { -@bottom <= 2 * error < @bottom }
}

pub proof fn difference_adds_back(part: Fraction, total: Fraction) {
  claim part.plus(total.minus(part)).equals(total)
}
