// These tests run the real main on a simulated machine.
import server/scenarios { CommandResult, run_command }
import ./helpers { figures_in }

pub fn with_tool(scene: fn()) { scenarios.run(main, autostart: false, scene) }

// `figures` is a row, as helpers.tests describes.
pub fn run_jam(figures: Str) -> CommandResult {
  run_command(figures_in(figures).map((option, figure) => "--{option} {figure}").join(" "))
}

test "a recipe goes to standard output" with scenarios {
  stdout = """
    Fruit              1000 g
    Sugar to add        880 g
    Water to boil off   380 g
    Finished batch     1500 g

    Actual Brix        65.00 (target 65)
    Fruit content      66.66 g per 100 g (minimum 45)

    """
  with_tool(() => {
    expect run_jam("1000 9.5 65 45 batch=1500") == CommandResult { stdout }
  })
}

const warning = "Warning            more than 1 Brix off target; are your weights in grams?\n"

test "kilograms typed as grams still get a recipe, but with a warning" with scenarios {
  lines = """
    Fruit              2 g
    Sugar to add       1 g
    Water to boil off  0 g
    Finished batch     3 g

    Actual Brix        39.67 (target 65)
    Fruit content      66.66 g per 100 g (minimum 45)

    """
  with_tool(() => {
    expect run_jam("1.500 9.5 65 45 batch=2.500") == CommandResult { stdout: lines + warning }
  })
}

test "a recipe that's exactly 1 Brix off has no warning" with scenarios {
  stdout = """
    Fruit              10 g
    Sugar to add       15 g
    Water to boil off   0 g
    Finished batch     25 g

    Actual Brix        64.00 (target 65)
    Fruit content      40.00 g per 100 g (minimum 35)

    """
  with_tool(() => {
    expect run_jam("10 10 65 35 batch=25") == CommandResult { stdout }
  })
}

test "the jars are those of the batch that's shown, and change nothing else" with scenarios {
  (batch, jar, jars) = each(
    ("1500", "340", "4 of 340 g, and 140 g over"),
    ("1499.5", "250.0", "6 of 250 g, and 0 g over"),
    ("1500.4", "01500.", "1 of 1500 g, and 0 g over"),
    ("1500", "1501", "0 of 1501 g, and 1500 g over"),
    ("1500", "1", "1500 of 1 g, and 0 g over"),
  )
  with_tool(() => {
    plain = run_jam("1000 9.5 65 45 batch={batch}").stdout
    expect plain.contains("Finished batch     1500 g")
    expect run_jam("1000 9.5 65 45 batch={batch} jar={jar}")
      == CommandResult { stdout: "{plain}Jars               {jars}\n" }
  })
}

test "max plans the largest batch, and says what limits it" with scenarios {
  stdout = """
    Fruit              2350 g
    Sugar to add       3195 g
    Water to boil off   323 g
    Finished batch     5222 g

    Actual Brix        65.01 (target 65)
    Fruit content      45.00 g per 100 g (minimum 45)
    Limited by         the fruit minimum

    """
  with_tool(() => {
    expect run_jam("2350 8.5 65 45 batch=max") == CommandResult { stdout }
  })
}

test "with a jar, max plans the most whole jars" with scenarios {
  stdout = """
    Fruit              2350 g
    Sugar to add       3115 g
    Water to boil off   365 g
    Finished batch     5100 g

    Actual Brix        65.00 (target 65)
    Fruit content      46.07 g per 100 g (minimum 45)
    Jars               15 of 340 g, and 0 g over
    Limited by         the fruit minimum

    """
  with_tool(() => {
    expect run_jam("2350 8.5 65 45 batch=max jar=340") == CommandResult { stdout }
  })
}

test "max prints what its number would, and the limits that the next batch breaks" with scenarios {
  (figures, largest, limit) = each(
    ("1000 9.5 65 35", 2585, "the water in the fruit"),
    ("1000 9.5 65 35 jar=250", 2500, "the water in the fruit"),
    // A jar more would pass the minimum too.
    ("1000 9.5 65 35 jar=500", 2500, "the fruit minimum and the water in the fruit"),
    // A gram more only has too little fruit once it's rounded.
    ("1000.4 9.5 65 45", 2222, "the fruit minimum"),
    // So does this, which only needs negative evaporation before it's rounded.
    ("1000.4 10 59.49 45", 2222, "the fruit minimum and the water in the fruit"),
    ("100 50 50 0 jar=100", 100, "the water in the fruit"),
  )
  with_tool(() => {
    plain = run_jam("{figures} batch={largest}").stdout
    expect run_jam("{figures} batch=max")
      == CommandResult { stdout: "{plain}Limited by         {limit}\n" }
  })
}

test "max is rejected if there's no largest batch, with or without a jar" with scenarios {
  (figures, rest) = each(
    ("1000 9.5 100 0 batch=max", "whole-gram batches of 95 g or more would work"),
    ("1000 9.5 100 0 batch=max jar=340", "whole-gram batches of 95 g or more would work"),
    (
      "1000 70 65 0 batch=max",
      "at 1077 g, it would need negative evaporation (-76.95 g): the fruit and sugar together "
        + "weigh less than the 1077 g batch; no whole-gram batch would work",
    ),
    (
      "1000 70 65 0 batch=max jar=340",
      "at 1360 g, it would need negative evaporation (-176.00 g): the fruit and sugar together "
        + "weigh less than the 1360 g batch; no whole-gram batch would work",
    ),
  )
  stderr = "jam: rejected: there is no largest batch; {rest}\n"
  with_tool(() => {
    expect run_jam(figures) == CommandResult { exit_code: 1, stderr }
  })
}

test "max is rejected if no batch that works is a whole number of jars" with scenarios {
  (figures, reason, range) = each(
    (
      "150 10 65 45 batch=max jar=340",
      "at 340 g, there would be too little fruit: "
        + "150 g in a 340 g batch is 44.11 g per 100 g, and the minimum is 45",
      "24 g to 333 g",
    ),
    // One jar is too small a batch, and two are too large.
    (
      "1000 60 65 45 batch=max jar=900",
      "at 1800 g, it would need negative evaporation (-230.00 g): "
        + "the fruit and sugar together weigh less than the 1800 g batch",
      "924 g to 1142 g",
    ),
  )
  stderr = "jam: rejected: no whole number of jars can be made; {reason}; "
    + "whole-gram batches from {range} would work\n"
  with_tool(() => {
    expect run_jam(figures) == CommandResult { exit_code: 1, stderr }
  })
}

test "a rejection prints only its reason, and exits with 1" with scenarios {
  stderr = "jam: rejected: there would be too little fruit: "
    + "1000 g in a 2500 g batch is 40.00 g per 100 g, and the minimum is 45; "
    + "whole-gram batches from 147 g to 2222 g would work\n"
  with_tool(() => {
    expect run_jam("1000 9.5 65 45 batch=2500") == CommandResult { exit_code: 1, stderr }
  })
}

test "a rejection ends with the batches that would work, whichever was asked for" with scenarios {
  (figures, ending) = each(
    ("2350 8.5 65 45", "whole-gram batches from 308 g to 5222 g would work"),
    ("100 50 50 0", "whole-gram batches from 100 g to 100 g would work"),
    ("1000 70 65 0", "no whole-gram batch would work"),
  )
  batch = each("0.1", "99.5", "5440")
  with_tool(() => {
    answer = run_jam("{figures} batch={batch}")
    expect answer.exit_code == 1 and answer.stdout == ""
    expect answer.stderr.ends_with("; {ending}\n")
  })
}

test "a rejection says so if the batches that would work have no upper end" with scenarios {
  stderr = "jam: rejected: it would need negative sugar (-1.00 g): the fruit alone has more solids "
    + "than a 94 g batch at 100 Brix; whole-gram batches of 95 g or more would work\n"
  with_tool(() => {
    expect run_jam("1000 9.5 100 0 batch=94") == CommandResult { exit_code: 1, stderr }
  })
}

test "a batch with a fraction may be shown as a whole gram that's rejected" with scenarios {
  with_tool(() => {
    expect run_jam("1000 9.5 65 45 batch=146.2").stdout.contains("Finished batch      146 g")
    expect run_jam("1000 9.5 65 45 batch=146").stderr.contains("negative sugar (-0.10 g)")
  })
}

test "fruit that rounds to 0 g is rejected, even with no minimum" with scenarios {
  fruit = each("0.4", "0.499999999999999999999", "0.2")
  stderr = "jam: rejected: once rounded to whole grams, there would be no fruit; "
    + "no whole-gram batch would work\n"
  with_tool(() => {
    expect run_jam("{fruit} 10 99 0 batch=10") == CommandResult { exit_code: 1, stderr }
  })
}

test "half a gram of fruit rounds up, and is enough" with scenarios {
  lines = """
    Fruit               1 g
    Sugar to add        9 g
    Water to boil off   0 g
    Finished batch     10 g

    Actual Brix        91.00 (target 96)
    Fruit content      10.00 g per 100 g (minimum 0)

    """
  with_tool(() => {
    expect run_jam("0.5 10 96 0 batch=9.5") == CommandResult { stdout: lines + warning }
  })
}

test "any other reason comes before having no fruit" with scenarios {
  (figures, reason) = each(
    ("0.4 10 65 0 batch=0.4", "the batch would weigh 0 g"),
    ("0.49 10 99 1 batch=10", "there would be too little fruit: 0 g in a 10 g batch"),
    ("0.4 10 65 0 batch=0.6", "it would need negative evaporation (-1.00 g)"),
  )
  with_tool(() => {
    answer = run_jam(figures)
    expect answer.exit_code == 1 and answer.stdout == ""
    expect answer.stderr.starts_with("jam: rejected: once rounded to whole grams, {reason}")
  })
}

test "a recipe within the sugar limit is printed as usual" with scenarios {
  (figures, sugar_limit, sugar) = each(
    ("1000 9.5 65 45 batch=1500", "3000", " 880"),
    // The exact sugar is 880.26 g.
    ("1000 9.5 65 45 batch=1500.4 jar=340", "880.0", " 880"),
    ("1000 13 65 45 batch=200", "0", "   0"),
    // A gram more needs 3195.2 g, which is within the limit once it's rounded.
    ("2350 8.5 65 45 batch=max", "3195", "3195"),
  )
  with_tool(() => {
    stdout = run_jam(figures).stdout
    expect stdout.contains("Sugar to add       {sugar} g\n")
    expect run_jam("{figures} sugar-limit={sugar_limit}") == CommandResult { stdout }
  })
}

test "a batch that needs more sugar is rejected, and only smaller ones are offered" with scenarios {
  stderr = "jam: rejected: it would need 1622 g of sugar, and the limit is 1621 g; "
    + "whole-gram batches from 172 g to 2666 g would work\n"
  with_tool(() => {
    expect run_jam("1200 9.3 65 45 batch=2666.4 sugar-limit=1621.0")
      == CommandResult { exit_code: 1, stderr }
  })
}

test "another fault is given before too much sugar, but its ending keeps to the limit"
    with scenarios {
  stderr = "jam: rejected: there would be too little fruit: "
    + "1000 g in a 2500 g batch is 40.00 g per 100 g, and the minimum is 45; "
    + "whole-gram batches from 147 g to 2222 g would work\n"
  with_tool(() => {
    expect run_jam("1000 9.5 65 45 batch=2500 sugar-limit=1400")
      == CommandResult { exit_code: 1, stderr }
    expect run_jam("1000 9.5 65 45 batch=2500 sugar-limit=880")
      == CommandResult { exit_code: 1, stderr: stderr.replace("2222", "1500") }
  })
}

test "max keeps within the sugar limit" with scenarios {
  (figures, largest, sugar_limit, limit) = each(
    ("2350 8.5 65 45", 4923, "3000", "the sugar limit"),
    ("2350 8.5 65 45 jar=340", 4760, "3000", "the sugar limit"),
    // A jar more would have too little fruit as well.
    ("2350 8.5 65 45 jar=900", 4500, "3000", "the fruit minimum and the sugar limit"),
    // With no limit, this has no largest batch.
    ("1000 9.5 100 0", 595, "500", "the sugar limit"),
  )
  with_tool(() => {
    plain = run_jam("{figures} batch={largest}").stdout
    expect run_jam("{figures} batch=max sugar-limit={sugar_limit}")
      == CommandResult { stdout: "{plain}Limited by         {limit}\n" }
  })
}

test "max names both limits if two stop the next jar" with scenarios {
  stdout = """
    Fruit              1000 g
    Sugar to add       1085 g
    Water to boil off   269 g
    Finished batch     1816 g

    Actual Brix        64.98 (target 65)
    Fruit content      55.06 g per 100 g (minimum 45)
    Jars               4 of 454 g, and 0 g over
    Limited by         the fruit minimum and the sugar limit

    """
  with_tool(() => {
    expect run_jam("1000 9.5 65 45 batch=max jar=454 sugar-limit=1106") == CommandResult { stdout }
  })
}

test "max names all three limits if each stops the next jar" with scenarios {
  stdout = """
    Fruit              1000 g
    Sugar to add       1381 g
    Water to boil off   111 g
    Finished batch     2270 g

    Actual Brix        65.02 (target 65)
    Fruit content      44.05 g per 100 g (minimum 40)
    Jars               5 of 454 g, and 0 g over
    Limited by         the fruit minimum, the water in the fruit and the sugar limit

    """
  with_tool(() => {
    expect run_jam("1000 9.5 65 40 batch=max jar=454 sugar-limit=1500") == CommandResult { stdout }
  })
}

test "max is rejected if the sugar limit leaves no batch, or no whole jar" with scenarios {
  (sugar_limit, verdict, ending) = each(
    ("0", "there is no largest batch", "no whole-gram batch"),
    ("100", "no whole number of jars can be made", "whole-gram batches from 147 g to 300 g"),
  )
  stderr = "jam: rejected: {verdict}; at 340 g, it would need 126 g of sugar, "
    + "and the limit is {sugar_limit} g; {ending} would work\n"
  with_tool(() => {
    expect run_jam("1000 9.5 65 45 batch=max jar=340 sugar-limit={sugar_limit}")
      == CommandResult { exit_code: 1, stderr }
  })
}

test "a rejected max says why, at the smallest batch without negative sugar" with scenarios {
  (figures, sugar_limit, reason, ending) = each(
    (
      "1000 9.5 65 45 batch=max jar=340",
      "100",
      "no whole number of jars can be made; at 340 g, it would need 126 g of sugar",
      "whole-gram batches from 147 g to 300 g would work",
    ),
    (
      "1000 9.5 65 45 batch=max jar=100",
      "10",
      "no whole number of jars can be made; at 200 g, it would need 35 g of sugar",
      "whole-gram batches from 147 g to 162 g would work",
    ),
    (
      "1000 9.5 65 45 batch=max",
      "0",
      "there is no largest batch; at 147 g, it would need 1 g of sugar",
      "no whole-gram batch would work",
    ),
  )
  stderr = "jam: rejected: {reason}, and the limit is {sugar_limit} g; {ending}\n"
  with_tool(() => {
    expect run_jam("{figures} sugar-limit={sugar_limit}") == CommandResult { exit_code: 1, stderr }
  })
}

test "if every batch needs negative sugar, max says so of one gram or one jar" with scenarios {
  (jar, grams) = each(("", 1), ("jar=340.0", 340))
  stderr = "jam: rejected: there is no largest batch; at {grams} g, it would need negative sugar "
    + "(-95.00 g): the fruit alone has more solids than a {grams} g batch at 0 Brix; "
    + "no whole-gram batch would work\n"
  with_tool(() => {
    expect run_jam("1000 9.5 0 45 batch=max {jar}") == CommandResult { exit_code: 1, stderr }
  })
}

test "a bad sugar limit is named, and exits with 2" with scenarios {
  (sugar_limit, message) = each(
    ("880.5", ": has to be a whole number, 0 or more"),
    ("880.000000000000000000001", ": has to be a whole number, 0 or more"),
    ("-1", ": has to be a whole number, 0 or more"),
    ("3kg", " has to be a number with no unit or comma, such as 50"),
    ("3e3", " has to be a number with no unit or comma, such as 50"),
    ("max", " has to be a number with no unit or comma, such as 50"),
  )
  with_tool(() => {
    expect run_jam("1000 9.5 65 45 batch=1500 sugar-limit={sugar_limit}")
      == CommandResult { exit_code: 2, stderr: "jam: --sugar-limit{message} (see --help)\n" }
  })
}

test "the ends of each range are allowed, and so is a minimum above 100" with scenarios {
  figures = each(
    "100 0 0 0 batch=50",
    "100 100 100 100 batch=100",
    "1200 10 65 120 batch=1000",
    "100000 0 50 1000000 batch=10",
  )
  with_tool(() => { expect run_jam(figures).exit_code == 0 })
}

test "a bad or missing figure is named, and exits with 2" with scenarios {
  (figures, message) = each(
    ("0 10 65 45 batch=1500", "--fruit: has to be more than 0"),
    ("1kg 10 65 45 batch=1500", "--fruit has to be a number with no unit or comma, such as 50"),
    ("1000 -0.1 65 45 batch=1500", "--fruit-brix: has to be from 0 to 100"),
    ("1000 100.01 65 45 batch=1500", "--fruit-brix: has to be from 0 to 100"),
    ("1000 100.000000000000000000001 65 45 batch=1500", "--fruit-brix: has to be from 0 to 100"),
    ("1000 10 -0.1 45 batch=1500", "--target-brix: has to be from 0 to 100"),
    ("1000 10 100.01 45 batch=1500", "--target-brix: has to be from 0 to 100"),
    ("1000 10 100.000000000000000000001 45 batch=1500", "--target-brix: has to be from 0 to 100"),
    ("1000 10 65 45 batch=0", "--batch: has to be more than 0"),
    ("1000 10 65 45 batch=-1500", "--batch: has to be more than 0"),
    ("1000 10 65 45 batch=MAX", "--batch has to be a number, such as 1000 or 9.5, or max"),
    ("max 10 65 45 batch=1500", "--fruit has to be a number with no unit or comma, such as 50"),
    (
      "1000 10 65 45 batch=max jar=max",
      "--jar has to be a number with no unit or comma, such as 50",
    ),
    ("1000 10 65 -1 batch=1500", "--min-fruit: can't be negative"),
    ("1000 10 65 batch=1500", "--min-fruit is needed"),
    ("1000 10 65 45 batch=1500 jar=0", "--jar: has to be a whole number, 1 or more"),
    ("1000 10 65 45 batch=1500 jar=-250", "--jar: has to be a whole number, 1 or more"),
    ("1000 10 65 45 batch=1500 jar=0.5", "--jar: has to be a whole number, 1 or more"),
    (
      "1000 10 65 45 batch=1500 jar=250.000000000000000000001",
      "--jar: has to be a whole number, 1 or more",
    ),
    (
      "1000 10 65 45 batch=1500 jar=250g",
      "--jar has to be a number with no unit or comma, such as 50",
    ),
  )
  with_tool(() => {
    expect run_jam(figures)
      == CommandResult { exit_code: 2, stderr: "jam: {message} (see --help)\n" }
  })
}

test "the help says what each option is" with scenarios {
  stdout = """
    usage: jam [options]
    Works out how much sugar to add and how much water to boil off for a batch of jam.
      --fruit GRAMS        the weight of the fruit (required)
      --fruit-brix BRIX    the fruit's Brix, from 0 to 100 (required)
      --target-brix BRIX   the Brix wanted in the finished jam, from 0 to 100 (required)
      --batch GRAMS        the finished weight wanted, or max for the largest that works (required)
      --min-fruit GRAMS    the least fruit allowed per 100 g of finished jam (required)
      --jar GRAMS          the whole grams of jam in one jar: counts the jars, and max fills whole ones
      --sugar-limit GRAMS  the most sugar that a recipe may use, in whole grams
      -h, --help

    """
  with_tool(() => { expect run_command("--help") == CommandResult { stdout } })
}

fn given_twice(option: Str) -> CommandResult {
  CommandResult { exit_code: 2, stderr: "jam: {option} was given twice (see --help)\n" }
}

test "a repeated option is named, and exits with 2" with scenarios {
  (option, start) = each(
    ("--fruit", "--fruit 500 --fruit-brix 8 --fruit 700 --fruit-brix 12 --batch 1500"),
    ("--fruit", "--fruit abc --fruit 700 --fruit-brix 12 --batch 1500"),
    ("--batch", "--batch=1500 --fruit 1000 --fruit-brix 9.5 --batch 1500"),
    ("--min-fruit", "--min-fruit 35 --fruit 400 --fruit-brix 10 --batch 1000"),
    ("--batch", "--batch max --fruit 1000 --fruit-brix 9.5 --batch max"),
    ("--jar", "--jar 340 --fruit 1000 --fruit-brix 9.5 --batch 1500 --jar=340"),
    (
      "--sugar-limit",
      "--sugar-limit 3000 --fruit 1000 --fruit-brix 9.5 --batch 1500 --sugar-limit 3000",
    ),
  )
  with_tool(() => {
    expect run_command("{start} --target-brix 65 --min-fruit 45") == given_twice(option)
  })
}

test "a second minimum can't let a jam through that the first forbids" with scenarios {
  options = "--min-fruit 45 --fruit 400 --fruit-brix 10 --target-brix 65 --batch 1000"
  with_tool(() => {
    expect run_command("{options} --min-fruit 35") == given_twice("--min-fruit")
  })
}

test "of a repeat and a request for help, the first is answered" with scenarios {
  with_tool(() => {
    expect run_command("--fruit 500 --fruit 700 --help") == given_twice("--fruit")
    expect run_command("--fruit 500 --help --fruit 700") == run_command("--help")
  })
}

// The figures are those of a recipe that works.
table OptionName | flag: Str       | figure: Str {
  fruit          | "--fruit"       | "1000"
  fruit_brix     | "--fruit-brix"  | "9.5"
  target_brix    | "--target-brix" | "65"
  batch          | "--batch"       | "1500"
  min_fruit      | "--min-fruit"   | "45"
}

// Runs a recipe that works, but with `figure` for the option `flag`.
fn run_with(flag: Str, figure: Str) -> CommandResult {
  others = OptionName.all.filter(option => option.flag != flag)
  run_command(others.map(option => "{option.flag} {option.figure} ").join("") + "{flag}={figure}")
}

// Makes a mistake, and then types each figure in its message, apart from the 0 of "more than 0".
fn follow_advice(flag: Str, mistake: Str) {
  answer = run_with(flag, mistake)
  expect answer.exit_code == 2 and answer.stderr.starts_with("jam: {flag}")
  for word in answer.stderr.replace("more than 0", "").replace(",", "").words() {
    if word == "max" or word.to_float() is not none {
      expect run_with(flag, word).exit_code is 0 | 1
    }
  }
}

test "the advice on a mistyped sugar limit, jar or Brix can be followed" with scenarios {
  (flag, mistake) = each(("--sugar-limit", "3kg"), ("--jar", "max"), ("--target-brix", "65%"))
  with_tool(() => follow_advice(flag, mistake))
}

test "every option accepts each figure that any of its messages suggests" with scenarios {
  mistake = each("lots", "3kg", "9,5", "", "-1")
  with_tool(() => {
    // The options come from the help, so that a new one is tried too.
    flags = run_command("--help").stdout
      .words()
      .filter(word => word.starts_with("--") and word != "--help")
    expect flags.size >= 7
    for flag in flags { follow_advice(flag, mistake) }
  })
}

// Options stand on the command line in order of `place`.
data Style { place: u8, is_joined: Bool }
data Extra { option: OptionName, figure: ExtraFigure, style: Style }
type ExtraFigure = same | different | out_of_range | not_a_number

fn Style.write(self, option: OptionName, figure: Str) -> (u8, Text) {
  (@place, if @is_joined { "{option.flag}={figure}" } else { "{option.flag} {figure}" })
}

// Gives each option once, with the extras among them.
fn command_line(styles: [Style; 5], extras: [Extra]) -> Text {
  var options = OptionName.all.map(option => styles[Int(option)].write(option, option.figure))
  for extra in extras {
    figure = match extra.figure {
      :same => extra.option.figure
      :different => "50"
      :out_of_range => "-1"
      :not_a_number => "lots"
    }

    options.push(extra.style.write(extra.option, figure))
  }

  options.sorted_by(((place, _)) => place).map(((_, words)) => words).join(" ")
}

test "five figures are used however they're given, and any more are refused" (
  styles: [Style; 5],
  extras: List<Extra>,
) with scenarios {
  with_tool(() => {
    expect run_command(command_line(styles, [])) == run_jam("1000 9.5 65 45 batch=1500")
    for count in 1..=extras.size {
      answer = run_command(command_line(styles, extras[..count]))
      expect extras[..count].any(extra => answer == given_twice(extra.option.flag))
    }
  })
}

test "a figure that belongs to no option is refused" with scenarios {
  stray = each("700", "-700", "-- 700", "-- --fruit 700")
  start = "--fruit 1000 --fruit-brix 9.5 --target-brix 65 --batch 1500"
  line = each("{start} --min-fruit 45 {stray}", "{start} {stray} --min-fruit 45")
  stderr = "jam: it doesn't take any operands (see --help)\n"
  with_tool(() => {
    expect run_command(line) == CommandResult { exit_code: 2, stderr }
  })
}
