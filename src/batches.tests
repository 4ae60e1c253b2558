import ./helpers { parsed, request_in }

fn range_for(figures: Str) -> Text {
  range = working(request_in(figures)) else return "none"
  if range.largest is some(largest) {
    "{range.smallest} to {largest}"
  } else {
    "{range.smallest} up"
  }
}

test "each check can set an end of the range" {
  // The smallest is set by negative sugar, and the largest by the exact fruit content or water.
  expect range_for("2350 8.5 65 45") == "308 to 5222"
  expect range_for("1000 9.5 65 35") == "147 to 2585"

  // The exact recipe would allow 2223 g.
  expect range_for("1000.4 9.5 65 45") == "147 to 2222"

  // The exact recipe would allow 101 g, but once rounded, a batch below 1001 g boils dry.
  expect range_for("1003 10 99.98 0") == "1001 to 4513500"
}

test "there may be one batch, no upper end or no batch" {
  expect range_for("100 50 50 0") == "100 to 100"
  expect range_for("1000 9.5 100 0") == "95 up"
  expect range_for("1000 70 65 0") == "none"
  expect range_for("1000 10 0 0") == "none"
  expect range_for("0.4 10 99 0") == "none"
  expect range_for("1005 10 100 0") == "none"
}

test "the sugar limit can set the upper end, or leave no batch" {
  // A batch of 4923 g needs 3000.2 g of sugar.
  expect range_for("2350 8.5 65 45 sugar-limit=3000") == "308 to 4923"
  expect range_for("2350 8.5 65 45 sugar-limit=3195") == "308 to 5222"
  expect range_for("1000 9.5 100 0 sugar-limit=500") == "95 to 595"

  // A batch of 401 g needs 100.5 g, which rounds up.
  expect range_for("1000 10 50 0 sugar-limit=100") == "200 to 400"

  // The smallest batch needs 0.45 g in the first, and 0.55 g in the second.
  expect range_for("1000 9.51 65 45 sugar-limit=0") == "147 to 147"
  expect range_for("1000 9.5 65 45 sugar-limit=0") == "none"

  // At 0 Brix, no batch needs any sugar.
  expect range_for("1000 0 0 0 sugar-limit=0") == "1 to 1000"
}

fn compare_with_trying_each(figures: Str) {
  request = request_in(figures)
  range = working(request)
  for grams in 1..=60 {
    batch = big.Integer.from_int(grams)
    is_offered = range is some(Range { smallest, largest })
      and smallest.compare(batch) <= 0
      and batch.compare(largest else batch) <= 0
    expect is_offered == gets_a_recipe(request, parsed("{grams}"))
  }
}

fn gets_a_recipe(request: Request, batch: Number) -> Bool {
  _ = recipe.plan(request, batch) catch _ { return false }
  true
}

test "a batch is in the range just when it gets a recipe, on ties and the ends of each range" {
  fruit = each("0.49", "0.5", "1.4", "2.5", "5", "10.4")
  fruit_brix = each("0", "10", "50", "100")
  target_brix = each("0", "50", "75", "98", "100")
  compare_with_trying_each("{fruit} {fruit_brix} {target_brix} {each("0", "25", "120")}")
}

test "a batch is in the range just when it gets a recipe, on ties with a sugar limit" {
  fruit = each("0.5", "5", "10.4")
  fruit_brix = each("0", "10", "100")
  target_brix = each("0", "50", "75", "100")
  sugar_limit = each("0", "1", "4.0")
  compare_with_trying_each("{fruit} {fruit_brix} {target_brix} 0 sugar-limit={sugar_limit}")
}

type FruitTenths = Int where 1 <= it <= 150
type Percent = Int where 0 <= it <= 100
type SugarGrams = Int where 0 <= it <= 20

test "a batch is in the range just when it gets a recipe, on drawn figures" (
  fruit: FruitTenths,
  fruit_brix: Percent,
  target_brix: Percent,
  minimum: Percent,
  sugar_limit: SugarGrams,
) {
  figures = "{fruit / 10}.{fruit % 10} {fruit_brix} {target_brix} {minimum}"
  compare_with_trying_each(figures)
  compare_with_trying_each("{figures} sugar-limit={sugar_limit}")
}
