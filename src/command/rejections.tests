// The reason and the ending for a rejected batch that's given as a number.
import server/scenarios { CommandResult }
import /src/main { run_jam, with_tool }

test "a rejection prints only its reason, and exits with 1" with scenarios {
  stderr = "jam: rejected: there would be too little fruit: "
    + "1000 g in a 2500 g batch is 40.00 g per 100 g, and the minimum is 45; "
    + "whole-gram batches from 147 g to 2222 g would work\n"
  with_tool(() => {
    expect run_jam("1000 9.5 65 45 batch=2500") == CommandResult { exit_code: 1, stderr }
  })
}

test "a recipe is rejected if rounding boils it dry, or empties its batch" with scenarios {
  (figures, reason) = each(
    (
      "1005 10 100 45 batch=500",
      "it would need 905 g of water boiled off, which is more than the fruit holds",
    ),
    ("0.3 10 65 45 batch=0.4", "the batch would weigh 0 g"),
  )
  stderr = "jam: rejected: once rounded to whole grams, {reason}; no whole-gram batch would work\n"
  with_tool(() => {
    expect run_jam(figures) == CommandResult { exit_code: 1, stderr }
  })
}

test "fruit that rounds to 0 g is rejected, even with no minimum" with scenarios {
  fruit = each("0.4", "0.499999999999999999999", "0.2")
  stderr = "jam: rejected: once rounded to whole grams, there would be no fruit; "
    + "no whole-gram batch would work\n"
  with_tool(() => {
    expect run_jam("{fruit} 10 99 0 batch=10") == CommandResult { exit_code: 1, stderr }
  })
}

test "any other reason comes before having no fruit" with scenarios {
  (figures, reason) = each(
    ("0.4 10 65 0 batch=0.4", "the batch would weigh 0 g"),
    ("0.49 10 99 1 batch=10", "there would be too little fruit: 0 g in a 10 g batch"),
    ("0.4 10 65 0 batch=0.6", "it would need negative evaporation (-1.00 g)"),
  )
  with_tool(() => {
    answer = run_jam(figures)
    expect answer.exit_code == 1 and answer.stdout == ""
    expect answer.stderr.starts_with("jam: rejected: once rounded to whole grams, {reason}")
  })
}

test "a rejection ends with the batches that would work, whichever was asked for" with scenarios {
  (figures, ending) = each(
    ("2350 8.5 65 45", "whole-gram batches from 308 g to 5222 g would work"),
    ("100 50 50 0", "whole-gram batches from 100 g to 100 g would work"),
    ("1000 70 65 0", "no whole-gram batch would work"),
  )
  batch = each("0.1", "99.5", "5440")
  with_tool(() => {
    answer = run_jam("{figures} batch={batch}")
    expect answer.exit_code == 1 and answer.stdout == ""
    expect answer.stderr.ends_with("; {ending}\n")
  })
}

test "a rejection says so if the batches that would work have no upper end" with scenarios {
  stderr = "jam: rejected: it would need negative sugar (-1.00 g): the fruit alone has more solids "
    + "than a 94 g batch at 100 Brix; whole-gram batches of 95 g or more would work\n"
  with_tool(() => {
    expect run_jam("1000 9.5 100 0 batch=94") == CommandResult { exit_code: 1, stderr }
  })
}
