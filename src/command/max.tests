// `--batch max`: the batch that it plans, what that's limited by, and why it may be rejected.
import server/scenarios { CommandResult }
import /src/main { run_jam, with_tool }

test "max plans the largest batch, and says what limits it" with scenarios {
  stdout = """
    Fruit              2350 g
    Sugar to add       3195 g
    Water to boil off   323 g
    Finished batch     5222 g

    Actual Brix        65.01 (target 65)
    Fruit content      45.00 g per 100 g (minimum 45)
    Limited by         the fruit minimum

    """
  with_tool(() => {
    expect run_jam("2350 8.5 65 45 batch=max") == CommandResult { stdout }
  })
}

test "with a jar, max plans the most whole jars" with scenarios {
  stdout = """
    Fruit              2350 g
    Sugar to add       3115 g
    Water to boil off   365 g
    Finished batch     5100 g

    Actual Brix        65.00 (target 65)
    Fruit content      46.07 g per 100 g (minimum 45)
    Jars               15 of 340 g, and 0 g over
    Limited by         the fruit minimum

    """
  with_tool(() => {
    expect run_jam("2350 8.5 65 45 batch=max jar=340") == CommandResult { stdout }
  })
}

test "max prints what its number would, and the limits that the next batch breaks" with scenarios {
  (figures, largest, limit) = each(
    ("1000 9.5 65 35", 2585, "the water in the fruit"),
    ("1000 9.5 65 35 jar=250", 2500, "the water in the fruit"),
    // A jar more would pass the minimum too.
    ("1000 9.5 65 35 jar=500", 2500, "the fruit minimum and the water in the fruit"),
    // A gram more only has too little fruit once it's rounded.
    ("1000.4 9.5 65 45", 2222, "the fruit minimum"),
    // So does this, which only needs negative evaporation before it's rounded.
    ("1000.4 10 59.49 45", 2222, "the fruit minimum and the water in the fruit"),
    ("100 50 50 0 jar=100", 100, "the water in the fruit"),
  )
  with_tool(() => {
    plain = run_jam("{figures} batch={largest}").stdout
    expect run_jam("{figures} batch=max")
      == CommandResult { stdout: "{plain}Limited by         {limit}\n" }
  })
}

test "max says so if the sugar limit stops it" with scenarios {
  stdout = """
    Fruit              2350 g
    Sugar to add       3000 g
    Water to boil off   427 g
    Finished batch     4923 g

    Actual Brix        65.00 (target 65)
    Fruit content      47.73 g per 100 g (minimum 45)
    Limited by         the sugar limit

    """
  with_tool(() => {
    expect run_jam("2350 8.5 65 45 batch=max sugar-limit=3000") == CommandResult { stdout }
  })
}

test "with a jar, the sugar limit can stop the next jar" with scenarios {
  stdout = """
    Fruit              2350 g
    Sugar to add       2894 g
    Water to boil off   484 g
    Finished batch     4760 g

    Actual Brix        64.99 (target 65)
    Fruit content      49.36 g per 100 g (minimum 45)
    Jars               14 of 340 g, and 0 g over
    Limited by         the sugar limit

    """
  with_tool(() => {
    expect run_jam("2350 8.5 65 45 batch=max jar=340 sugar-limit=3000") == CommandResult { stdout }
  })
}

test "max keeps within the sugar limit" with scenarios {
  (figures, largest, sugar_limit, limit) = each(
    ("2350 8.5 65 45", 4923, "3000", "the sugar limit"),
    ("2350 8.5 65 45 jar=340", 4760, "3000", "the sugar limit"),
    // A jar more would have too little fruit as well.
    ("2350 8.5 65 45 jar=900", 4500, "3000", "the fruit minimum and the sugar limit"),
    // With no limit, this has no largest batch.
    ("1000 9.5 100 0", 595, "500", "the sugar limit"),
  )
  with_tool(() => {
    plain = run_jam("{figures} batch={largest}").stdout
    expect run_jam("{figures} batch=max sugar-limit={sugar_limit}")
      == CommandResult { stdout: "{plain}Limited by         {limit}\n" }
  })
}

test "max names both limits if two stop the next jar" with scenarios {
  stdout = """
    Fruit              1000 g
    Sugar to add       1085 g
    Water to boil off   269 g
    Finished batch     1816 g

    Actual Brix        64.98 (target 65)
    Fruit content      55.06 g per 100 g (minimum 45)
    Jars               4 of 454 g, and 0 g over
    Limited by         the fruit minimum and the sugar limit

    """
  with_tool(() => {
    expect run_jam("1000 9.5 65 45 batch=max jar=454 sugar-limit=1106") == CommandResult { stdout }
  })
}

test "max names the water and the sugar limit without the fruit minimum" with scenarios {
  stdout = """
    Fruit              1000 g
    Sugar to add       1530 g
    Water to boil off    30 g
    Finished batch     2500 g

    Actual Brix        65.00 (target 65)
    Fruit content      40.00 g per 100 g (minimum 30)
    Jars               5 of 500 g, and 0 g over
    Limited by         the water in the fruit and the sugar limit

    """
  with_tool(() => {
    expect run_jam("1000 9.5 65 30 batch=max jar=500 sugar-limit=1600") == CommandResult { stdout }
  })
}

test "max names all three limits if each stops the next jar" with scenarios {
  stdout = """
    Fruit              1000 g
    Sugar to add       1381 g
    Water to boil off   111 g
    Finished batch     2270 g

    Actual Brix        65.02 (target 65)
    Fruit content      44.05 g per 100 g (minimum 40)
    Jars               5 of 454 g, and 0 g over
    Limited by         the fruit minimum, the water in the fruit and the sugar limit

    """
  with_tool(() => {
    expect run_jam("1000 9.5 65 40 batch=max jar=454 sugar-limit=1500") == CommandResult { stdout }
  })
}

test "the warning comes after the jars and the limits" with scenarios {
  stdout = """
    Fruit              4 g
    Sugar to add       5 g
    Water to boil off  1 g
    Finished batch     8 g

    Actual Brix        68.10 (target 66)
    Fruit content      50.00 g per 100 g (minimum 50)
    Jars               4 of 2 g, and 0 g over
    Limited by         the fruit minimum
    Warning            more than 1 Brix off target; are your weights in grams?

    """
  with_tool(() => {
    expect run_jam("4.2 11.2 66 50 batch=max jar=2") == CommandResult { stdout }
  })
}

test "max is rejected if there's no largest batch, with or without a jar" with scenarios {
  (figures, rest) = each(
    ("1000 9.5 100 0 batch=max", "whole-gram batches of 95 g or more would work"),
    ("1000 9.5 100 0 batch=max jar=340", "whole-gram batches of 95 g or more would work"),
    (
      "1000 70 65 0 batch=max",
      "at 1077 g, it would need negative evaporation (-76.95 g): the fruit and sugar together "
        + "weigh less than the 1077 g batch; no whole-gram batch would work",
    ),
    (
      "1000 70 65 0 batch=max jar=340",
      "at 1360 g, it would need negative evaporation (-176.00 g): the fruit and sugar together "
        + "weigh less than the 1360 g batch; no whole-gram batch would work",
    ),
  )
  stderr = "jam: rejected: there is no largest batch; {rest}\n"
  with_tool(() => {
    expect run_jam(figures) == CommandResult { exit_code: 1, stderr }
  })
}

test "max is rejected if no batch that works is a whole number of jars" with scenarios {
  (figures, reason, range) = each(
    (
      "150 10 65 45 batch=max jar=340",
      "at 340 g, there would be too little fruit: "
        + "150 g in a 340 g batch is 44.11 g per 100 g, and the minimum is 45",
      "24 g to 333 g",
    ),
    // One jar is too small a batch, and two are too large.
    (
      "1000 60 65 45 batch=max jar=900",
      "at 1800 g, it would need negative evaporation (-230.00 g): "
        + "the fruit and sugar together weigh less than the 1800 g batch",
      "924 g to 1142 g",
    ),
  )
  stderr = "jam: rejected: no whole number of jars can be made; {reason}; "
    + "whole-gram batches from {range} would work\n"
  with_tool(() => {
    expect run_jam(figures) == CommandResult { exit_code: 1, stderr }
  })
}

test "a rejected max says why, at the smallest batch without negative sugar" with scenarios {
  (figures, sugar_limit, reason, ending) = each(
    (
      "1000 9.5 65 45 batch=max jar=340",
      "100",
      "no whole number of jars can be made; at 340 g, it would need 126 g of sugar",
      "whole-gram batches from 147 g to 300 g would work",
    ),
    (
      "1000 9.5 65 45 batch=max jar=100",
      "10",
      "no whole number of jars can be made; at 200 g, it would need 35 g of sugar",
      "whole-gram batches from 147 g to 162 g would work",
    ),
    (
      "1000 9.5 65 45 batch=max",
      "0",
      "there is no largest batch; at 147 g, it would need 1 g of sugar",
      "no whole-gram batch would work",
    ),
    (
      "1000 9.5 65 45 batch=max jar=340",
      "0",
      "there is no largest batch; at 340 g, it would need 126 g of sugar",
      "no whole-gram batch would work",
    ),
  )
  stderr = "jam: rejected: {reason}, and the limit is {sugar_limit} g; {ending}\n"
  with_tool(() => {
    expect run_jam("{figures} sugar-limit={sugar_limit}") == CommandResult { exit_code: 1, stderr }
  })
}

test "a rejected max says so if rounding is to blame" with scenarios {
  stderr = "jam: rejected: there is no largest batch; at 1 g, once rounded to whole grams, "
    + "there would be no fruit; no whole-gram batch would work\n"
  with_tool(() => {
    expect run_jam("0.4 10 99 0 batch=max") == CommandResult { exit_code: 1, stderr }
  })
}

test "if every batch needs negative sugar, max says so of one gram or one jar" with scenarios {
  (jar, grams) = each(("", 1), ("jar=340.0", 340))
  stderr = "jam: rejected: there is no largest batch; at {grams} g, it would need negative sugar "
    + "(-95.00 g): the fruit alone has more solids than a {grams} g batch at 0 Brix; "
    + "no whole-gram batch would work\n"
  with_tool(() => {
    expect run_jam("1000 9.5 0 45 batch=max {jar}") == CommandResult { exit_code: 1, stderr }
  })
}
