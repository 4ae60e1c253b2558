import ./number { Number }
import ./recipe { Request, Weight }

pub fn parsed(text: Str) -> Number { Number.read(text) else panic("the test has a bad number") }

// Reads "FRUIT FRUIT_BRIX TARGET_BRIX BATCH MIN_FRUIT", and then any SUGAR_LIMIT.
pub fn request_for(figures: Str) -> (Request, Weight) {
  numbers = figures.words().map(word => parsed(word))
  [fruit, fruit_brix, target_brix, batch, min_fruit, ..] =
    numbers else panic("a request has five figures")
  (Request { fruit, fruit_brix, target_brix, min_fruit, sugar_limit: numbers.get(5) }, batch)
}
