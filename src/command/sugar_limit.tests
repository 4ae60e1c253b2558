// What `--sugar-limit` does to a recipe and a rejection. max.tests has how it stops `max`.
import server/scenarios { CommandResult }
import /src/main { run_jam, with_tool }

test "a recipe within the sugar limit is printed as usual" with scenarios {
  (figures, sugar_limit, sugar) = each(
    ("1000 9.5 65 45 batch=1500", "3000", " 880"),
    // The exact sugar is 880.26 g.
    ("1000 9.5 65 45 batch=1500.4 jar=340", "880.0", " 880"),
    ("1000 13 65 45 batch=200", "0", "   0"),
    // A gram more needs 3195.2 g, which is within the limit once it's rounded.
    ("2350 8.5 65 45 batch=max", "3195", "3195"),
  )
  with_tool(() => {
    stdout = run_jam(figures).stdout
    expect stdout.contains("Sugar to add       {sugar} g\n")
    expect run_jam("{figures} sugar-limit={sugar_limit}") == CommandResult { stdout }
  })
}

test "a batch that needs more sugar is rejected, and only smaller ones are offered" with scenarios {
  stderr = "jam: rejected: it would need 1622 g of sugar, and the limit is 1621 g; "
    + "whole-gram batches from 172 g to 2666 g would work\n"
  with_tool(() => {
    expect run_jam("1200 9.3 65 45 batch=2666.4 sugar-limit=1621.0")
      == CommandResult { exit_code: 1, stderr }
  })
}

test "another fault is given before too much sugar, but its ending keeps to the limit"
    with scenarios {
  stderr = "jam: rejected: there would be too little fruit: "
    + "1000 g in a 2500 g batch is 40.00 g per 100 g, and the minimum is 45; "
    + "whole-gram batches from 147 g to 2222 g would work\n"
  with_tool(() => {
    expect run_jam("1000 9.5 65 45 batch=2500 sugar-limit=1400")
      == CommandResult { exit_code: 1, stderr }
    expect run_jam("1000 9.5 65 45 batch=2500 sugar-limit=880")
      == CommandResult { exit_code: 1, stderr: stderr.replace("2222", "1500") }
  })
}
