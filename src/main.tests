// These tests run the real main on a simulated machine.
import server/scenarios { CommandResult, run_command }

fn with_tool(scene: fn()) { scenarios.run(main, autostart: false, scene) }

// Takes "FRUIT FRUIT_BRIX TARGET_BRIX BATCH MIN_FRUIT".
fn run_jam(figures: Str) -> CommandResult {
  names = ["fruit", "fruit-brix", "target-brix", "batch", "min-fruit"]
  var arguments = ""
  for at, figure in figures.words().list() { arguments.add("--{names[at]} {figure} ") }
  run_command(arguments)
}

test "a recipe goes to standard output" with scenarios {
  stdout = """
    Fruit              1000 g
    Sugar to add        880 g
    Water to boil off   380 g
    Finished batch     1500 g

    Actual Brix        65.00 (target 65)
    Fruit content      66.66 g per 100 g (minimum 45)

    """
  with_tool(() => {
    expect run_jam("1000 9.5 65 1500 45") == CommandResult { stdout }
  })
}

test "a rejection prints only its reason, and exits with 1" with scenarios {
  stderr = "jam: rejected: there would be too little fruit: "
    + "1000 g in a 2500 g batch is 40.00 g per 100 g, and the minimum is 45\n"
  with_tool(() => {
    expect run_jam("1000 9.5 65 2500 45") == CommandResult { exit_code: 1, stderr }
  })
}

test "the ends of each range are allowed, and so is a minimum above 100" with scenarios {
  figures = each("100 0 0 50 0", "100 100 100 100 100", "1200 10 65 1000 120")
  with_tool(() => { expect run_jam(figures).exit_code == 0 })
}

test "a bad or missing figure is named, and exits with 2" with scenarios {
  (figures, message) = each(
    ("0 10 65 1500 45", "--fruit: has to be more than 0"),
    ("1kg 10 65 1500 45", "--fruit has to be a number, such as 1000 or 9.5"),
    ("1000 -0.1 65 1500 45", "--fruit-brix: has to be from 0 to 100"),
    ("1000 10 100.01 1500 45", "--target-brix: has to be from 0 to 100"),
    ("1000 10 65 -1500 45", "--batch: has to be more than 0"),
    ("1000 10 65 1500 -1", "--min-fruit: can't be negative"),
    ("1000 10 65 1500", "--min-fruit is needed"),
  )
  with_tool(() => {
    expect run_jam(figures)
      == CommandResult { exit_code: 2, stderr: "jam: {message} (see --help)\n" }
  })
}
