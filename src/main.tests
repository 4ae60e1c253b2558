// These tests run the real main on a simulated machine.
import server/scenarios { CommandResult, run_command }

fn with_tool(scene: fn()) { scenarios.run(main, autostart: false, scene) }

// Takes "FRUIT FRUIT_BRIX TARGET_BRIX BATCH MIN_FRUIT".
fn run_jam(figures: Str) -> CommandResult {
  names = ["fruit", "fruit-brix", "target-brix", "batch", "min-fruit"]
  var arguments = ""
  for at, figure in figures.words().list() { arguments.add("--{names[at]} {figure} ") }
  run_command(arguments)
}

test "a recipe goes to standard output" with scenarios {
  stdout = """
    Fruit              1000 g
    Sugar to add        880 g
    Water to boil off   380 g
    Finished batch     1500 g

    Actual Brix        65.00 (target 65)
    Fruit content      66.66 g per 100 g (minimum 45)

    """
  with_tool(() => {
    expect run_jam("1000 9.5 65 1500 45") == CommandResult { stdout }
  })
}

test "a rejection prints only its reason, and exits with 1" with scenarios {
  stderr = "jam: rejected: there would be too little fruit: "
    + "1000 g in a 2500 g batch is 40.00 g per 100 g, and the minimum is 45\n"
  with_tool(() => {
    expect run_jam("1000 9.5 65 2500 45") == CommandResult { exit_code: 1, stderr }
  })
}

test "the ends of each range are allowed, and so is a minimum above 100" with scenarios {
  figures = each("100 0 0 50 0", "100 100 100 100 100", "1200 10 65 1000 120")
  with_tool(() => { expect run_jam(figures).exit_code == 0 })
}

test "a bad or missing figure is named, and exits with 2" with scenarios {
  (figures, message) = each(
    ("0 10 65 1500 45", "--fruit: has to be more than 0"),
    ("1kg 10 65 1500 45", "--fruit has to be a number, such as 1000 or 9.5"),
    ("1000 -0.1 65 1500 45", "--fruit-brix: has to be from 0 to 100"),
    ("1000 100.01 65 1500 45", "--fruit-brix: has to be from 0 to 100"),
    ("1000 10 -0.1 1500 45", "--target-brix: has to be from 0 to 100"),
    ("1000 10 100.01 1500 45", "--target-brix: has to be from 0 to 100"),
    ("1000 10 65 0 45", "--batch: has to be more than 0"),
    ("1000 10 65 -1500 45", "--batch: has to be more than 0"),
    ("1000 10 65 1500 -1", "--min-fruit: can't be negative"),
    ("1000 10 65 1500", "--min-fruit is needed"),
  )
  with_tool(() => {
    expect run_jam(figures)
      == CommandResult { exit_code: 2, stderr: "jam: {message} (see --help)\n" }
  })
}

// A plain model of the spec, in Ints, for figures with one decimal place. It gives all that the
// command prints, and calls none of the program's code.
type WeightTenths = Int where 1 <= it <= 30_000
type BrixTenths = Int where 0 <= it <= 1000
type ContentTenths = Int where 0 <= it <= 1500

data Sample {
  fruit: WeightTenths,
  fruit_brix: BrixTenths,
  target_brix: BrixTenths,
  batch: WeightTenths,
  min_fruit: ContentTenths,
}

fn tenths(count: Int) -> Text { "{count / 10}.{count % 10}" }

fn hundredths(count: Int) -> Text { "{count / 100}.{(count % 100).zero_pad(2)}" }

fn rejected(reason: Str) -> CommandResult {
  CommandResult { exit_code: 1, stderr: "jam: rejected: {reason}\n" }
}

fn rejected_once_rounded(reason: Str) -> CommandResult {
  rejected("once rounded to whole grams, {reason}")
}

fn Sample.too_little_fruit(self, fruit: Str, batch: Str, content_hundredths: Int) -> Text {
  "there would be too little fruit: {fruit} g in a {batch} g batch is "
    + "{hundredths(content_hundredths)} g per 100 g, and the minimum is {tenths(@min_fruit)}"
}

fn negative_evaporation(batch: Str, shortfall_hundredths: Int) -> Text {
  "it would need negative evaporation (-{hundredths(shortfall_hundredths)} g): "
    + "the fruit and sugar together weigh less than the {batch} g batch"
}

fn Sample.expected(self) -> CommandResult {
  // These two are in ten-thousandths of a gram.
  exact_sugar = @target_brix * @batch - @fruit_brix * @fruit
  exact_water = @fruit * (1000 - @fruit_brix) - @batch * (1000 - @target_brix)
  if 1000 * @fruit < @min_fruit * @batch {
    return rejected(@too_little_fruit(tenths(@fruit), tenths(@batch), 10_000 * @fruit / @batch))
  }

  if exact_sugar < 0 {
    shortfall = hundredths(exact_sugar.abs().ceil_div(100))
    reason = "it would need negative sugar (-{shortfall} g): the fruit alone has more solids "
      + "than a {tenths(@batch)} g batch at {tenths(@target_brix)} Brix"
    return rejected(reason)
  }

  if exact_water < 0 {
    return rejected(negative_evaporation(tenths(@batch), exact_water.abs().ceil_div(100)))
  }

  fruit = (@fruit + 5) / 10
  sugar = (exact_sugar + 5000) / 10_000
  batch = (@batch + 5) / 10
  water = fruit + sugar - batch
  if batch == 0 { return rejected_once_rounded("the batch would weigh 0 g") }
  content_hundredths = 10_000 * fruit / batch
  if 1000 * fruit < @min_fruit * batch {
    return rejected_once_rounded(@too_little_fruit("{fruit}", "{batch}", content_hundredths))
  }

  if water < 0 {
    return rejected_once_rounded(negative_evaporation("{batch}", -100 * water))
  }

  if 1000 * water > fruit * (1000 - @fruit_brix) {
    reason = "it would need {water} g of water boiled off, which is more than the fruit holds"
    return rejected_once_rounded(reason)
  }

  solids_milligrams = fruit * @fruit_brix + 1000 * sugar
  brix_hundredths = (20 * solids_milligrams + batch) / (2 * batch)
  weights: List<Text> = ["{fruit}", "{sugar}", "{water}", "{batch}"]
  width = weights.map(weight => weight.size).max() else panic("there are four weights")
  stdout = """
    Fruit              {weights[0].pad_start(width)} g
    Sugar to add       {weights[1].pad_start(width)} g
    Water to boil off  {weights[2].pad_start(width)} g
    Finished batch     {weights[3].pad_start(width)} g

    Actual Brix        {hundredths(brix_hundredths)} (target {tenths(@target_brix)})
    Fruit content      {hundredths(content_hundredths)} g per 100 g (minimum {tenths(@min_fruit)})

    """
  CommandResult { stdout }
}

fn Sample.compare_with_model(self) {
  figures: List<Int> = [@fruit, @fruit_brix, @target_brix, @batch, @min_fruit]
  expect run_jam(figures.map(tenths).join(" ")) == @expected()
}

test "matches the model" (sample: Sample) with scenarios {
  with_tool(() => sample.compare_with_model())
}

test "matches the model on tiny batches, where rounding matters most" with scenarios {
  sample = Sample {
    fruit: each(4, 14, 15, 104),
    fruit_brix: each(0, 125, 1000),
    target_brix: each(0, 500, 1000),
    batch: each(4, 15, 28, 208),
    min_fruit: each(0, 500),
  }

  with_tool(() => sample.compare_with_model())
}

test "matches the model on kitchen batches, where a weight may gain a digit" with scenarios {
  sample = Sample {
    fruit: each(4504, 9994, 9995),
    fruit_brix: each(95, 700),
    target_brix: each(500, 650, 1000),
    batch: each(9000, 9995, 15_000),
    min_fruit: 450,
  }

  with_tool(() => sample.compare_with_model())
}
