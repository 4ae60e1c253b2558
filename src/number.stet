// Exact decimal numbers. The spec sets no limit on a figure's size or its decimal places, so the
// built-in Decimal, which fixes both, won't do.
import big
import system
import ./numeral

// The number `units / 10^places`.
pub data Number { units: big.Integer, places: Size }

// Claims treat a Number as the fraction `top() / bottom()`.
pub spec fn Number.top(self) -> Int { @units.value() }

pub spec fn Number.bottom(self) -> Int {
  claim result > 0

  big.power(10, @places)
}

pub spec fn Number.is_spelled(self, text: [u8]) -> Bool {
  numeral.is_plain_decimal(text)
    and numeral.units(text) == @top()
    and numeral.places(text) == @places
}

pub fn Number.new(whole: Int) -> Number {
  claim result.top() == whole and result.bottom() == 1

  Number { units: big.Integer.from_int(whole), places: 0 }
}

pub fn Number.whole(take units: big.Integer) -> Number { Number { units, places: 0 } }

pub fn shifted(units: big.Integer, places: Size) -> big.Integer {
  claim result.value() == units.value() * big.power(10, places)

  units.mul(big.Integer.from_int(10).pow(places))
}

pub fn Number.plus(self, other: Number) -> Number {
  claim result.top() == @top() * other.bottom() + other.top() * @bottom()
  claim result.bottom() == @bottom() * other.bottom() and result.places == @places + other.places

  proof big.exponents_add(10, @places, other.places)
  units = shifted(@units, other.places).add(shifted(other.units, @places))
  Number { units, places: @places + other.places }
}

pub fn Number.minus(self, other: Number) -> Number {
  claim result.top() == @top() * other.bottom() - other.top() * @bottom()
  claim result.bottom() == @bottom() * other.bottom() and result.places == @places + other.places

  @plus(Number { ..other, units: other.units.neg() })
}

// Returns this many hundredths of `whole`.
pub fn Number.percent_of(self, whole: Number) -> Number {
  claim result.top() == @top() * whole.top()
  claim result.bottom() == 100 * @bottom() * whole.bottom()

  proof big.exponents_add(10, @places, whole.places)
  Number { units: @units.mul(whole.units), places: @places + whole.places + 2 }
}

// Returns this number as a percentage of `whole`, rounded once to `places` decimal places.
pub fn Number.as_percentage(self, whole: Number, places: Size, rounding: Round) -> Number {
  require whole.is_positive()
  claim result.places == places
  claim big.is_rounded_quotient(
    result.top(),
    100 * @top() * whole.bottom() * result.bottom(),
    whole.top() * @bottom(),
    rounding,
  )

  dividend = shifted(shifted(@units.mul_int(100), whole.places), places)
  units = dividend.div_rounded(shifted(whole.units, @places), rounding)
    else panic("the whole is positive")
  Number { units, places }
}

pub fn Number.round(self, places: Size, rounding: Round) -> Number {
  claim result.places == places
  claim big.is_rounded_quotient(result.top(), @top() * result.bottom(), @bottom(), rounding)

  units = shifted(@units, places).div_rounded(big.Integer.from_int(10).pow(@places), rounding)
    else panic("a power of ten is positive")
  Number { units, places }
}

pub fn Number.is_below(self, other: Number) -> Bool {
  claim result == (@top() * other.bottom() < other.top() * @bottom())

  @minus(other).is_negative()
}

pub fn Number.is_negative(self) -> Bool {
  claim result == (@top() < 0)

  @units.sign() < 0
}

pub fn Number.is_positive(self) -> Bool {
  claim result == (@top() > 0)

  @units.sign() > 0
}

// This goes by value, so 250.0 is whole.
pub fn Number.is_whole(self) -> Bool {
  claim result == (@top() % @bottom() == 0)

  not @round(0, :floor).is_below(self)
}

// Drops a whole number's decimal places, so 250.0 becomes 250.
pub fn Number.to_integer(self) -> big.Integer {
  proved require @top() % @bottom() == 0
  claim result.value() == @top() / @bottom()

  @round(0, :floor).units
}

pub Number is Shown, FromText {
  // Several options share this message, so its figure has to be in range for all of them.
  misfit = "has to be a number with no unit or comma, such as 50"

  // Writes every decimal place, even a zero at the end.
  fn text(self) -> Text {
    claim @is_spelled(result)
    claim if @places == 0 { result == signed_decimal(@top()) }

    sign = if @is_negative() { "-" } else { "" }
    digits = @units.magnitude.decimal().pad_start(@places + 1, '0')
    if @places == 0 { return "{sign}{digits}" }
    point = digits.size - @places
    written = "{sign}{digits[..point]}.{digits[point..]}"
    spec unpadded = decimal(@units.magnitude.value())
    proof decimal_back(@units.magnitude.value())
    proof numeral.leading_zeros_add_nothing(@places + 1 - unpadded.char_count(), unpadded)
    prove numeral.digits(written) == digits
    written
  }

  // Reads digits with at most one point among them, after an optional minus sign.
  fn read(text: Str) -> Number? {
    claim (result is not none) == numeral.is_plain_decimal(text)
    claim if result is some(number) { number.is_spelled(text) }

    (whole, after_point) = text.trim_prefix("-").cut('.')
    fraction = after_point else ""
    magnitude = try big.Nat.parse_decimal("{whole}{fraction}", system.no_limit)
    units = big.Integer.from_sign_and_magnitude(text.starts_with("-"), magnitude)
    Number { units, places: fraction.size }
  }
}
