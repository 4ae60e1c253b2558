// A plain model of the spec, in Ints, for figures with up to three decimal places. It gives all
// that the command prints, and calls none of the program's code. model_comparisons.tests runs
// the command against it.
import server/scenarios { CommandResult }

type WeightThousandths = Int where 1 <= it <= 3_000_000
type BrixThousandths = Int where 0 <= it <= 100_000
type ContentThousandths = Int where 0 <= it <= 150_000
type JarGrams = Int where 1 <= it <= 1000
type SugarGrams = Int where 0 <= it <= 3000

pub data Sample {
  fruit: WeightThousandths,
  fruit_brix: BrixThousandths,
  target_brix: BrixThousandths,
  batch: WeightThousandths,
  min_fruit: ContentThousandths,
  jar: JarGrams? = none,
  sugar_limit: SugarGrams? = none,
}

// A figure as it's typed, with one, two or three decimal places.
pub fn typed(thousandths: Int) -> Text {
  if thousandths % 100 == 0 { return "{thousandths / 1000}.{thousandths % 1000 / 100}" }
  if thousandths % 10 == 0 { return hundredths(thousandths / 10) }
  "{thousandths / 1000}.{(thousandths % 1000).zero_pad(3)}"
}

fn hundredths(count: Int) -> Text { "{count / 100}.{(count % 100).zero_pad(2)}" }

const warning = "Warning            more than 1 Brix off target; are your weights in grams?\n"

// `last_line` is empty if there's no warning.
type Outcome = recipe(lines: Text, last_line: Text) | rejected(Text)

fn Outcome.blames(self, words: Str) -> Bool { self is :rejected(reason) and reason.contains(words) }

fn Outcome.is_too_large(self) -> Bool {
  @blames("too little fruit") or @blames("negative evaporation") or @blames("g of sugar")
}

fn rejected_once_rounded(reason: Str) -> Outcome {
  :rejected("once rounded to whole grams, {reason}")
}

// The two weights may be in any one unit.
fn Sample.content(self, fruit: Int, batch: Int) -> Text {
  thousandths = 100_000 * fruit / batch
  two_places = hundredths(thousandths / 10)
  if @min_fruit % 10 == 0 { two_places } else { "{two_places}{thousandths % 10}" }
}

fn Sample.too_little_fruit(self, fruit: Str, batch: Str, content: Str) -> Text {
  "there would be too little fruit: {fruit} g in a {batch} g batch is "
    + "{content} g per 100 g, and the minimum is {typed(@min_fruit)}"
}

fn negative_evaporation(batch: Str, shortfall_hundredths: Int) -> Text {
  "it would need negative evaporation (-{hundredths(shortfall_hundredths)} g): "
    + "the fruit and sugar together weigh less than the {batch} g batch"
}

// The exact weights are in hundred-millionths of a gram, and the rounded ones in grams.
data Weights { exact_sugar: Int, exact_water: Int, fruit: Int, sugar: Int, water: Int, batch: Int }

// `wanted` is the batch, in thousandths of a gram.
fn Sample.weights(self, wanted: Int) -> Weights {
  exact_sugar = @target_brix * wanted - @fruit_brix * @fruit
  exact_water = @fruit * (100_000 - @fruit_brix) - wanted * (100_000 - @target_brix)
  fruit = (@fruit + 500) / 1000
  sugar = (exact_sugar + 50_000_000) / 100_000_000
  batch = (wanted + 500) / 1000
  Weights { exact_sugar, exact_water, fruit, sugar, water: fruit + sugar - batch, batch }
}

fn Sample.limits_broken_by(self, grams: Int) -> Text {
  Weights { exact_water, fruit, sugar, water, .. } = @weights(1000 * grams)
  var names = List<Text>()
  if 100 * min(@fruit, 1000 * fruit) < @min_fruit * grams { names.push("the fruit minimum") }
  if exact_water < 0 or water < 0 { names.push("the water in the fruit") }
  if @sugar_limit is some(limit) and sugar > limit { names.push("the sugar limit") }
  last = names.pop() else panic("the batch breaks no limit")
  if names.is_empty() { last } else { "{names.join(", ")} and {last}" }
}

// A reason quotes the batch as it was `spelled`.
fn Sample.outcome(self, wanted: Int, spelled: Str) -> Outcome {
  Weights { exact_sugar, exact_water, fruit, sugar, water, batch } = @weights(wanted)
  if 100_000 * @fruit < @min_fruit * wanted {
    return :rejected(@too_little_fruit(typed(@fruit), spelled, @content(@fruit, wanted)))
  }

  if exact_sugar < 0 {
    shortfall = hundredths(exact_sugar.abs().ceil_div(1_000_000))
    reason = "it would need negative sugar (-{shortfall} g): the fruit alone has more solids "
      + "than a {spelled} g batch at {typed(@target_brix)} Brix"
    return :rejected(reason)
  }

  if exact_water < 0 {
    return :rejected(negative_evaporation(spelled, exact_water.abs().ceil_div(1_000_000)))
  }

  if batch == 0 { return rejected_once_rounded("the batch would weigh 0 g") }
  content = @content(fruit, batch)
  if 100_000 * fruit < @min_fruit * batch {
    return rejected_once_rounded(@too_little_fruit("{fruit}", "{batch}", content))
  }

  if water < 0 {
    return rejected_once_rounded(negative_evaporation("{batch}", -100 * water))
  }

  if 100_000 * water > fruit * (100_000 - @fruit_brix) {
    reason = "it would need {water} g of water boiled off, which is more than the fruit holds"
    return rejected_once_rounded(reason)
  }

  if fruit == 0 { return rejected_once_rounded("there would be no fruit") }
  if @sugar_limit is some(limit) and sugar > limit {
    return :rejected("it would need {sugar} g of sugar, and the limit is {limit} g")
  }

  brix_thousandths = (fruit * @fruit_brix + 100_000 * sugar) / batch
  brix = (brix_thousandths + 5) / 10
  last_line = if (10 * brix - @target_brix).abs() > 1000 { warning } else { "" }
  weights: List<Text> = ["{fruit}", "{sugar}", "{water}", "{batch}"]
  width = weights.map(weight => weight.size).max() else panic("there are four weights")
  lines = """
    Fruit              {weights[0].pad_start(width)} g
    Sugar to add       {weights[1].pad_start(width)} g
    Water to boil off  {weights[2].pad_start(width)} g
    Finished batch     {weights[3].pad_start(width)} g

    Actual Brix        {hundredths(brix)} (target {typed(@target_brix)})
    Fruit content      {content} g per 100 g (minimum {typed(@min_fruit)})

    """
  jar = @jar else return :recipe(lines, last_line)
  jars_line = "Jars               {batch / jar} of {jar} g, and {batch % jar} g over\n"
  :recipe(lines + jars_line, last_line)
}

fn Sample.outcome_at(self, grams: Int) -> Outcome { @outcome(1000 * grams, "{grams}") }

// No sample's smallest or largest batch is as many grams as this.
const endless = 1_000_000_000

// The first whole-gram batch that `is_reached` holds for, or else `endless`. This search takes the
// batches that work to have no gaps, and src/batches.tests tries each one to check that.
fn Sample.first_batch(self, is_reached: fn(Outcome) -> Bool) -> Int {
  var low = 1, high = endless
  while low < high {
    middle = (low + high) / 2
    if is_reached(@outcome_at(middle)) { high = middle } else { low = middle + 1 }
  }

  low
}

// The smallest and the largest batch that work.
fn Sample.working(self) -> (Int, Int?)? {
  smallest = @first_batch(
    outcome => not outcome.blames("negative sugar")
      and not outcome.blames("more than the fruit holds")
  )
  if @outcome_at(smallest) is :rejected(_) { return none }
  too_large = @first_batch(outcome => outcome.is_too_large())
  (smallest, if too_large == endless { none } else { too_large - 1 })
}

fn Sample.rejected(self, reason: Str) -> CommandResult {
  ending = match @working() {
    none => "no whole-gram batch would work"
    some((smallest, none)) => "whole-gram batches of {smallest} g or more would work"
    some((smallest, some(largest))) =>
      "whole-gram batches from {smallest} g to {largest} g would work"
  }

  CommandResult { exit_code: 1, stderr: "jam: rejected: {reason}; {ending}\n" }
}

pub fn Sample.expected(self) -> CommandResult {
  match @outcome(@batch, typed(@batch)) {
    :recipe(lines, last_line) => CommandResult { stdout: lines + last_line }
    :rejected(reason) => @rejected(reason)
  }
}

// The batch that a rejected `max` gives its reason for.
fn Sample.trial_batch(self) -> Int {
  step = @jar else 1
  if @target_brix == 0 { return step }
  max((@fruit_brix * @fruit).ceil_div(1000 * @target_brix * step), 1) * step
}

fn Sample.max_rejected(self, verdict: Str) -> CommandResult {
  grams = @trial_batch()
  :rejected(reason) = @outcome_at(grams) else panic("max is rejected, but a batch works")
  @rejected("{verdict}; at {grams} g, {reason}")
}

pub fn Sample.expected_for_max(self) -> CommandResult {
  (smallest, upper_end) = @working() else return @max_rejected("there is no largest batch")
  largest = upper_end else return @rejected("there is no largest batch")
  step = @jar else 1
  grams = largest / step * step
  if grams < smallest { return @max_rejected("no whole number of jars can be made") }
  :recipe(lines, last_line) =
    @outcome_at(grams) else panic("there's a gap in the batches that work")
  limits = @limits_broken_by(grams + step)
  CommandResult { stdout: "{lines}Limited by         {limits}\n{last_line}" }
}
