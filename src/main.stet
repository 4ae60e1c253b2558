// The jam command: reads a request from the options, and prints its recipe or why there's none.
import cli
import io
import system
import ./recipe { Brix, FruitContent, Request, Weight }
import ./report

// Works out how much sugar to add and how much water to boil off for a batch of jam.
data Options {
  fruit: Weight,            // the weight of the fruit
  fruit_brix: Brix,         // the fruit's Brix, from 0 to 100
  target_brix: Brix,        // the Brix wanted in the finished jam, from 0 to 100
  batch: Weight,            // the finished weight wanted
  min_fruit: FruitContent,  // the least fruit allowed per 100 g of finished jam
}

Options is cli.Cli {
  fruit as "--fruit GRAMS",
  fruit_brix as "--fruit-brix BRIX",
  target_brix as "--target-brix BRIX",
  batch as "--batch GRAMS",
  min_fruit as "--min-fruit GRAMS"
}

const rejected_code: u8 = 1

fn main() -> u8 {
  options = cli.read<Options>("jam") catch e { return cli.report(e) }
  Options { fruit, fruit_brix, target_brix, batch, min_fruit } = take options
  request = Request { fruit, fruit_brix, target_brix, batch, min_fruit }

  jam = recipe.plan(request) catch rejection {
    reason = report.rejection_text(rejection, request)
    return io.report(rejected_code, "jam: rejected: {system.unquoted_line(reason)}")
  }

  Console.print(report.recipe_text(jam, request))
  0
}
