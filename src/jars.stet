// Counts the jars that a batch fills.
import big
import ./number { Number }

// The grams of jam in one jar.
pub type Jar = Number
  where it.is_positive() and it.is_whole(), "has to be a whole number, 1 or more"

// `count` full jars of `size` grams each, with `over` grams left.
pub data Filling { count: big.Integer, size: big.Integer, over: big.Integer }

pub fn fill(grams: big.Integer, jar: Jar) -> Filling {
  size = jar.round(0, :floor).units
  division = grams.div_rem_floor(size) else panic("a jar holds at least a gram")
  Filling { count: division.quotient, size, over: division.remainder }
}
