// Every test writes its figures as a row, which reads the same way everywhere:
//
//     FRUIT FRUIT_BRIX TARGET_BRIX MIN_FRUIT batch=GRAMS jar=GRAMS sugar-limit=GRAMS
//
// The last three are named after their options, and a row leaves out any that it doesn't need.
import ./number { Number }
import ./recipe { Request, Weight }

const unlabeled_options = ["fruit", "fruit-brix", "target-brix", "min-fruit"]
const labeled_options = ["batch", "jar", "sugar-limit"]

// Returns each figure of a row as it's spelled, by the name of its option.
pub fn figures_in(row: Str) -> Map<Text, Text> {
  var figures = Map<Text, Text>()
  for at, word in row.words().list() {
    (option, figure) = match word.cut('=') {
      (label, some(rest)) if labeled_options.has(label) => (label, rest)
      else => (unlabeled_options.get(at) else panic("a row has four figures with no label"), word)
    }

    if figures.has(option) { panic("a row gives each figure once") }
    figures[option] = figure
  }

  figures
}

pub fn parsed(text: Str) -> Number { Number.read(text) else panic("the test has a bad number") }

fn number_in(row: Str, option: Str) -> Number {
  parsed(figures_in(row).get(option) else panic("the row lacks a figure"))
}

pub fn request_in(row: Str) -> Request {
  Request {
    fruit: number_in(row, "fruit"),
    fruit_brix: number_in(row, "fruit-brix"),
    target_brix: number_in(row, "target-brix"),
    min_fruit: number_in(row, "min-fruit"),
    sugar_limit: figures_in(row).get("sugar-limit").map(figure => parsed(figure)),
  }
}

pub fn batch_in(row: Str) -> Weight { number_in(row, "batch") }
