// Reading the command line: each option's range, the help, repeats and stray figures.
import server/scenarios { CommandResult, run_command }
import /src/main { run_jam, with_tool }

test "the ends of each range are allowed, and so is a minimum above 100" with scenarios {
  figures = each(
    "100 0 0 0 batch=50",
    "100 100 100 100 batch=100",
    "1200 10 65 120 batch=1000",
    "100000 0 50 1000000 batch=10",
  )
  with_tool(() => { expect run_jam(figures).exit_code == 0 })
}

test "a bad or missing figure is named, and exits with 2" with scenarios {
  (figures, message) = each(
    ("0 10 65 45 batch=1500", "--fruit: has to be more than 0"),
    ("1kg 10 65 45 batch=1500", "--fruit has to be a number with no unit or comma, such as 50"),
    ("1000 -0.1 65 45 batch=1500", "--fruit-brix: has to be from 0 to 100"),
    ("1000 100.01 65 45 batch=1500", "--fruit-brix: has to be from 0 to 100"),
    ("1000 100.000000000000000000001 65 45 batch=1500", "--fruit-brix: has to be from 0 to 100"),
    ("1000 10 -0.1 45 batch=1500", "--target-brix: has to be from 0 to 100"),
    ("1000 10 100.01 45 batch=1500", "--target-brix: has to be from 0 to 100"),
    ("1000 10 100.000000000000000000001 45 batch=1500", "--target-brix: has to be from 0 to 100"),
    ("1000 10 65 45 batch=0", "--batch: has to be more than 0"),
    ("1000 10 65 45 batch=-1500", "--batch: has to be more than 0"),
    ("1000 10 65 45 batch=MAX", "--batch has to be a number, such as 1000 or 9.5, or max"),
    ("max 10 65 45 batch=1500", "--fruit has to be a number with no unit or comma, such as 50"),
    (
      "1000 10 65 45 batch=max jar=max",
      "--jar has to be a number with no unit or comma, such as 50",
    ),
    ("1000 10 65 -1 batch=1500", "--min-fruit: can't be negative"),
    ("1000 10 65 batch=1500", "--min-fruit is needed"),
    ("1000 10 65 45 batch=1500 jar=0", "--jar: has to be a whole number, 1 or more"),
    ("1000 10 65 45 batch=1500 jar=-250", "--jar: has to be a whole number, 1 or more"),
    ("1000 10 65 45 batch=1500 jar=0.5", "--jar: has to be a whole number, 1 or more"),
    (
      "1000 10 65 45 batch=1500 jar=250.000000000000000000001",
      "--jar: has to be a whole number, 1 or more",
    ),
    (
      "1000 10 65 45 batch=1500 jar=250g",
      "--jar has to be a number with no unit or comma, such as 50",
    ),
  )
  with_tool(() => {
    expect run_jam(figures)
      == CommandResult { exit_code: 2, stderr: "jam: {message} (see --help)\n" }
  })
}

test "a bad sugar limit is named, and exits with 2" with scenarios {
  (sugar_limit, message) = each(
    ("880.5", ": has to be a whole number, 0 or more"),
    ("880.000000000000000000001", ": has to be a whole number, 0 or more"),
    ("-1", ": has to be a whole number, 0 or more"),
    ("3kg", " has to be a number with no unit or comma, such as 50"),
    ("3e3", " has to be a number with no unit or comma, such as 50"),
    ("max", " has to be a number with no unit or comma, such as 50"),
  )
  with_tool(() => {
    expect run_jam("1000 9.5 65 45 batch=1500 sugar-limit={sugar_limit}")
      == CommandResult { exit_code: 2, stderr: "jam: --sugar-limit{message} (see --help)\n" }
  })
}

test "the help says what each option is" with scenarios {
  stdout = """
    usage: jam [options]
    Works out how much sugar to add and how much water to boil off for a batch of jam.
      --fruit GRAMS        the weight of the fruit (required)
      --fruit-brix BRIX    the fruit's Brix, from 0 to 100 (required)
      --target-brix BRIX   the Brix wanted in the finished jam, from 0 to 100 (required)
      --batch GRAMS        the finished weight wanted, or max for the largest that works (required)
      --min-fruit GRAMS    the least fruit allowed per 100 g of finished jam (required)
      --jar GRAMS          the whole grams of jam in one jar: counts the jars, and max fills whole ones
      --sugar-limit GRAMS  the most sugar that a recipe may use, in whole grams
      -h, --help

    """
  with_tool(() => { expect run_command("--help") == CommandResult { stdout } })
}

fn given_twice(option: Str) -> CommandResult {
  CommandResult { exit_code: 2, stderr: "jam: {option} was given twice (see --help)\n" }
}

test "a repeated option is named, and exits with 2" with scenarios {
  rest = "--target-brix 65 --min-fruit 45"
  (option, options) = each(
    ("--fruit", "--fruit 500 --fruit-brix 8 --fruit 700 --fruit-brix 12 --batch 1500 {rest}"),
    ("--fruit", "--fruit abc --fruit 700 --fruit-brix 12 --batch 1500 {rest}"),
    ("--batch", "--batch=1500 --fruit 1000 --fruit-brix 9.5 --batch 1500 {rest}"),
    ("--min-fruit", "--min-fruit 35 --fruit 400 --fruit-brix 10 --batch 1000 {rest}"),
    // The second minimum would let a jam through that the first forbids.
    (
      "--min-fruit",
      "--min-fruit 45 --fruit 400 --fruit-brix 10 --target-brix 65 --batch 1000 --min-fruit 35",
    ),
    ("--batch", "--batch max --fruit 1000 --fruit-brix 9.5 --batch max {rest}"),
    ("--jar", "--jar 340 --fruit 1000 --fruit-brix 9.5 --batch 1500 --jar=340 {rest}"),
    (
      "--sugar-limit",
      "--sugar-limit 3000 --fruit 1000 --fruit-brix 9.5 --batch 1500 --sugar-limit 3000 {rest}",
    ),
  )
  with_tool(() => { expect run_command(options) == given_twice(option) })
}

test "of a repeat and a request for help, the first is answered" with scenarios {
  with_tool(() => {
    expect run_command("--fruit 500 --fruit 700 --help") == given_twice("--fruit")
    expect run_command("--fruit 500 --help --fruit 700") == run_command("--help")
  })
}

// The figures are those of a recipe that works.
table OptionName | flag: Str       | figure: Str {
  fruit          | "--fruit"       | "1000"
  fruit_brix     | "--fruit-brix"  | "9.5"
  target_brix    | "--target-brix" | "65"
  batch          | "--batch"       | "1500"
  min_fruit      | "--min-fruit"   | "45"
}

// Runs a recipe that works, but with `figure` for the option `flag`.
fn run_with(flag: Str, figure: Str) -> CommandResult {
  others = OptionName.all.filter(option => option.flag != flag)
  run_command(others.map(option => "{option.flag} {option.figure} ").join("") + "{flag}={figure}")
}

// Makes a mistake, and then types each figure in its message, apart from the 0 of "more than 0".
fn follow_advice(flag: Str, mistake: Str) {
  answer = run_with(flag, mistake)
  expect answer.exit_code == 2 and answer.stderr.starts_with("jam: {flag}")
  for word in answer.stderr.replace("more than 0", "").replace(",", "").words() {
    if word == "max" or word.to_float() is not none {
      expect run_with(flag, word).exit_code is 0 | 1
    }
  }
}

test "the advice on a mistyped sugar limit, jar or Brix can be followed" with scenarios {
  (flag, mistake) = each(("--sugar-limit", "3kg"), ("--jar", "max"), ("--target-brix", "65%"))
  with_tool(() => follow_advice(flag, mistake))
}

test "every option accepts each figure that any of its messages suggests" with scenarios {
  mistake = each("lots", "3kg", "9,5", "", "-1")
  with_tool(() => {
    // The options come from the help, so that a new one is tried too.
    flags = run_command("--help").stdout
      .words()
      .filter(word => word.starts_with("--") and word != "--help")
    expect flags.size >= 7
    for flag in flags { follow_advice(flag, mistake) }
  })
}

// Options stand on the command line in order of `place`.
data Style { place: u8, is_joined: Bool }
data Extra { option: OptionName, figure: ExtraFigure, style: Style }
type ExtraFigure = same | different | out_of_range | not_a_number

fn Style.write(self, option: OptionName, figure: Str) -> (u8, Text) {
  (@place, if @is_joined { "{option.flag}={figure}" } else { "{option.flag} {figure}" })
}

// Gives each option once, with the extras among them.
fn command_line(styles: [Style; 5], extras: [Extra]) -> Text {
  var options = OptionName.all.map(option => styles[Int(option)].write(option, option.figure))
  for extra in extras {
    figure = match extra.figure {
      :same => extra.option.figure
      :different => "50"
      :out_of_range => "-1"
      :not_a_number => "lots"
    }

    options.push(extra.style.write(extra.option, figure))
  }

  options.sorted_by(((place, _)) => place).map(((_, words)) => words).join(" ")
}

test "five figures are used however they're given, and any more are refused" (
  styles: [Style; 5],
  extras: List<Extra>,
) with scenarios {
  with_tool(() => {
    expect run_command(command_line(styles, [])) == run_jam("1000 9.5 65 45 batch=1500")
    for count in 1..=extras.size {
      answer = run_command(command_line(styles, extras[..count]))
      expect extras[..count].any(extra => answer == given_twice(extra.option.flag))
    }
  })
}

test "a figure that belongs to no option is refused" with scenarios {
  stray = each("700", "-700", "-- 700", "-- --fruit 700")
  start = "--fruit 1000 --fruit-brix 9.5 --target-brix 65 --batch 1500"
  line = each("{start} --min-fruit 45 {stray}", "{start} {stray} --min-fruit 45")
  stderr = "jam: it doesn't take any operands (see --help)\n"
  with_tool(() => {
    expect run_command(line) == CommandResult { exit_code: 2, stderr }
  })
}
