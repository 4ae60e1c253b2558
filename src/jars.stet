// Counts the jars that a batch fills.
import big
import ./number { Number }

// The grams of jam in one jar.
pub type Jar = Number
  where it.is_positive() and it.is_whole(), "has to be a whole number, 1 or more"

// It takes every number in README.md's range, and no other.
pub proof fn range_is_as_stated(figure: Number) {
  claim (Jar.of(figure) is not none)
    == (figure.top() >= figure.bottom() and figure.top() % figure.bottom() == 0)
}

pub spec fn grams_in(jar: Jar) -> Int { jar.top() / jar.bottom() }

// `max` counts in whole jars. With no jar it counts in whole grams, which is the same as filling
// jars of 1 g.
pub fn or_one_gram(jar: Jar?) -> Jar { jar else Number(1) }

// `count` full jars of `size` grams each, with `over` grams left.
pub data Filling { count: big.Integer, size: big.Integer, over: big.Integer }

pub fn fill(grams: big.Integer, jar: Jar) -> Filling {
  claim result.size.value() == grams_in(jar) and result.size.value() >= 1

  // No jam is lost or made up, and what's over wouldn't fill another jar.
  claim result.count.value() * result.size.value() + result.over.value() == grams.value()
  claim 0 <= result.over.value() < result.size.value()

  size = jar.to_integer()
  division = grams.div_rem_floor(size) else panic("a jar holds at least a gram")
  Filling { count: division.quotient, size, over: division.remainder }
}

// The least weight that's a whole number of jars, and no less than `grams`.
pub fn round_up(grams: big.Integer, jar: Jar) -> big.Integer {
  filling = fill(grams, jar)
  if filling.over.is_zero() { return grams }
  room_in_last_jar = filling.size.sub(filling.over)
  grams.add(room_in_last_jar)
}
