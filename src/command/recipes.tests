// The recipe for a batch that's given as a number, with its jars and its warning.
import server/scenarios { CommandResult }
import /src/main { run_jam, with_tool }

test "a recipe goes to standard output" with scenarios {
  stdout = """
    Fruit              1000 g
    Sugar to add        880 g
    Water to boil off   380 g
    Finished batch     1500 g

    Actual Brix        65.00 (target 65)
    Fruit content      66.66 g per 100 g (minimum 45)

    """
  with_tool(() => {
    expect run_jam("1000 9.5 65 45 batch=1500") == CommandResult { stdout }
  })
}

test "a batch with a fraction may be shown as a whole gram that's rejected" with scenarios {
  stdout = """
    Fruit              1000 g
    Sugar to add          0 g
    Water to boil off   854 g
    Finished batch      146 g

    Actual Brix        65.07 (target 65)
    Fruit content      684.93 g per 100 g (minimum 45)

    """
  with_tool(() => {
    expect run_jam("1000 9.5 65 45 batch=146.2") == CommandResult { stdout }
    expect run_jam("1000 9.5 65 45 batch=146").stderr.contains("negative sugar (-0.10 g)")
  })
}

test "the jars are those of the batch that's shown, and change nothing else" with scenarios {
  (batch, jar, jars) = each(
    ("1500", "340", "4 of 340 g, and 140 g over"),
    ("1499.5", "250.0", "6 of 250 g, and 0 g over"),
    ("1500.4", "01500.", "1 of 1500 g, and 0 g over"),
    ("1500", "1501", "0 of 1501 g, and 1500 g over"),
    ("1500", "1", "1500 of 1 g, and 0 g over"),
  )
  with_tool(() => {
    plain = run_jam("1000 9.5 65 45 batch={batch}").stdout
    expect plain.contains("Finished batch     1500 g")
    expect run_jam("1000 9.5 65 45 batch={batch} jar={jar}")
      == CommandResult { stdout: "{plain}Jars               {jars}\n" }
  })
}

test "a batch may fill no jar, and meet a minimum above 100 to its last place" with scenarios {
  stdout = """
    Fruit              1000 g
    Sugar to add        485 g
    Water to boil off   585 g
    Finished batch      900 g

    Actual Brix        65.00 (target 65)
    Fruit content      111.111 g per 100 g (minimum 111.111)
    Jars               0 of 1000 g, and 900 g over

    """
  with_tool(() => {
    expect run_jam("1000 10 65 111.111 batch=900 jar=1000") == CommandResult { stdout }
  })
}

const warning = "Warning            more than 1 Brix off target; are your weights in grams?\n"

test "kilograms typed as grams still get a recipe, but with a warning" with scenarios {
  lines = """
    Fruit              2 g
    Sugar to add       1 g
    Water to boil off  0 g
    Finished batch     3 g

    Actual Brix        39.67 (target 65)
    Fruit content      66.66 g per 100 g (minimum 45)

    """
  with_tool(() => {
    expect run_jam("1.500 9.5 65 45 batch=2.500") == CommandResult { stdout: lines + warning }
  })
}

test "a recipe that's exactly 1 Brix off has no warning" with scenarios {
  stdout = """
    Fruit              10 g
    Sugar to add       15 g
    Water to boil off   0 g
    Finished batch     25 g

    Actual Brix        64.00 (target 65)
    Fruit content      40.00 g per 100 g (minimum 35)

    """
  with_tool(() => {
    expect run_jam("10 10 65 35 batch=25") == CommandResult { stdout }
  })
}

test "half a gram of fruit rounds up, and is enough" with scenarios {
  lines = """
    Fruit               1 g
    Sugar to add        9 g
    Water to boil off   0 g
    Finished batch     10 g

    Actual Brix        91.00 (target 96)
    Fruit content      10.00 g per 100 g (minimum 0)

    """
  with_tool(() => {
    expect run_jam("0.5 10 96 0 batch=9.5") == CommandResult { stdout: lines + warning }
  })
}
