// Compares all that the command prints with model.tests, for a given batch and for `max`.
import server/scenarios { CommandResult }
import /src/main { run_jam, with_tool }
import ./model { Sample, typed }

fn Sample.run(self, batch: Str) -> CommandResult {
  start = "{typed(@fruit)} {typed(@fruit_brix)} {typed(@target_brix)} {typed(@min_fruit)}"
  jar = @jar.map(grams => "jar={typed(1000 * grams)}") else ""
  sugar_limit = @sugar_limit.map(grams => "sugar-limit={typed(1000 * grams)}") else ""
  run_jam("{start} batch={batch} {jar} {sugar_limit}")
}

fn Sample.compare_with_model(self) {
  expect @run(typed(@batch)) == @expected()
  expect @run("max") == @expected_for_max()
}

// Ties and limits are met far more often by figures with one decimal place.
fn Sample.in_tenths(self) -> Sample {
  Sample {
    fruit: @fruit.round_up(100),
    fruit_brix: @fruit_brix.round_up(100),
    target_brix: @target_brix.round_up(100),
    batch: @batch.round_up(100),
    min_fruit: @min_fruit.round_up(100),
    jar: @jar,
    sugar_limit: @sugar_limit,
  }
}

test "matches the model" (sample: Sample) with scenarios {
  with_tool(() => {
    for sugar_limit in [none, sample.sugar_limit] {
      limited = Sample { ..sample, sugar_limit }
      limited.compare_with_model()
      limited.in_tenths().compare_with_model()
    }
  })
}

test "a rejected max gives the reason that typing its weight gets" (sample: Sample) with scenarios {
  with_tool(() => {
    answer = sample.run("max")
    if answer.exit_code == 0 or answer.stderr.ends_with("or more would work\n") { return }
    (_, some(rest)) = answer.stderr.cut_text("; at ") else panic("max gives no weight")
    (grams, some(reason_and_ending)) = rest.cut_text(" g, ") else panic("max gives no reason")
    expect sample.run(grams)
      == CommandResult { exit_code: 1, stderr: "jam: rejected: {reason_and_ending}" }
  })
}

test "matches the model on tiny batches, where rounding matters most" with scenarios {
  sample = Sample {
    fruit: each(400, 1400, 1500, 10_400),
    fruit_brix: each(0, 12_500, 100_000),
    target_brix: each(0, 50_000, 100_000),
    batch: each(400, 1500, 2800, 20_800),
    min_fruit: each(0, 50_000),
  }

  with_tool(() => sample.compare_with_model())
}

test "matches the model on about half a gram of fruit" with scenarios {
  sample = Sample {
    fruit: each(1, 499, 500),
    fruit_brix: each(0, 100_000),
    target_brix: each(65_000, 96_000, 100_000),
    batch: each(600, 9500, 10_000),
    min_fruit: each(0, 1),
  }

  with_tool(() => sample.compare_with_model())
}

test "matches the model on kitchen batches, where a weight may gain a digit" with scenarios {
  sample = Sample {
    fruit: each(450_400, 999_400, 999_500),
    fruit_brix: each(9500, 70_000),
    target_brix: each(50_000, 65_000, 100_000),
    batch: each(900_000, 999_500, 1_500_000),
    min_fruit: 45_000,
  }

  with_tool(() => sample.compare_with_model())
}

test "matches the model where every decimal place has to be quoted" with scenarios {
  sample = Sample {
    fruit: each(1, 450_125, 1_000_125),
    fruit_brix: 9125,
    target_brix: each(5125, 65_125),
    batch: each(1, 1_000_375, 2_500_375),
    min_fruit: each(15_125, 45_125),
  }

  with_tool(() => sample.compare_with_model())
}

test "matches the model where the sugar is within a gram of its limit" with scenarios {
  // At 50 Brix, these need from 499.45 g to 501.5 g of sugar.
  sample = Sample {
    fruit: each(1_000_000, 1_000_500),
    fruit_brix: 10_000,
    target_brix: each(50_000, 100_000),
    batch: each(1_199_000, 1_200_999, 1_201_000, 1_203_000),
    min_fruit: each(0, 83_300),
    sugar_limit: each(499, 500, 501),
  }

  with_tool(() => sample.compare_with_model())
}

test "matches the model where the Brix that's shown is about 1 from the target" with scenarios {
  // These get 15 g of sugar, and from 63.994 to 64.005 Brix, which is shown as 63.99, 64 or 64.01.
  sample = Sample {
    fruit: 10_400,
    fruit_brix: each(9985, 9990, 10_000, 10_010, 10_013),
    target_brix: each(62_999, 63_000, 65_000, 65_001),
    batch: 25_000,
    min_fruit: 40_000,
    jar: each(none, 5),
  }

  with_tool(() => {
    expect sample.expected().stdout.contains("Sugar to add       15 g")
    sample.compare_with_model()
  })
}

test "matches the model where any of the three limits may stop the same gram or jar"
    with scenarios {
  // Each limit is reached within a gram or two of 2222 g.
  sample = Sample {
    fruit: each(999_900, 1_000_400),
    fruit_brix: 10_000,
    target_brix: each(59_490, 59_500, 59_530),
    batch: 2_223_000,
    min_fruit: each(45_000, 44_980),
    jar: each(none, 2),
    sugar_limit: each(1222, 1223),
  }

  with_tool(() => sample.compare_with_model())
}
