// The jam command: reads a request from the options, and prints its recipe or why there's none.
import cli
import io
import system
import ./fraction { value }
import ./jars { Jar }
import ./number { Number }
import ./recipe { Brix, FruitContent, Request, SugarLimit, Weight }
import ./report
import ./sizing { Batch }

// Works out how much sugar to add and how much water to boil off for a batch of jam.
data Options {
  fruit: Weight,  // the weight of the fruit
  fruit_brix: Brix,  // the fruit's Brix, from 0 to 100
  target_brix: Brix,  // the Brix wanted in the finished jam, from 0 to 100
  batch: Batch,  // the finished weight wanted, or max for the largest that works
  min_fruit: FruitContent,  // the least fruit allowed per 100 g of finished jam
  jar: Jar?,  // the whole grams of jam in one jar: counts the jars, and max fills whole ones
  sugar_limit: SugarLimit?,  // the most sugar that a recipe may use, in whole grams
}

Options is cli.Cli {
  fruit as "--fruit GRAMS",
  fruit_brix as "--fruit-brix BRIX",
  target_brix as "--target-brix BRIX",
  batch as "--batch GRAMS",
  min_fruit as "--min-fruit GRAMS",
  jar as "--jar GRAMS",
  sugar_limit as "--sugar-limit GRAMS"
}

const rejected_code: u8 = 1

spec fn Options.asks_for(self, request: Request, batch: Batch, jar: Jar?) -> Bool {
  request.fruit == @fruit
    and request.fruit_brix == @fruit_brix
    and request.target_brix == @target_brix
    and batch == @batch
    and request.min_fruit == @min_fruit
    and jar == @jar
    and request.sugar_limit == @sugar_limit
}

fn main() -> u8 {
  // The options are read, and if they're accepted, they're planned just as they were given.
  claim cli.read<Options>(_, _, _, _, _) called
  claim after cli.read<Options>(_, _, _, _, _) returned _ { sizing.plan called }
  claim before sizing.plan(planned, amount, size) {
    any cli.read<Options>(_, _, _, _, _) returned given { given.asks_for(planned, amount, size) }
  }

  // What's worded is that plan's answer, unchanged.
  claim before report.answer_text(worded, planned, counted) {
    any sizing.plan(asked, _, size) returned answer {
      asked == planned and size == counted and answer == worded
    }
  }

  claim before report.rejection_text(worded, planned) {
    any sizing.plan(asked, _, _) failed answer { asked == planned and answer == worded }
  }

  // No recipe is worded that has more sugar to add than the limit on the command line.
  claim before report.answer_text(worded, _, _) {
    any cli.read<Options>(_, _, _, _, _) returned given {
      if given.sugar_limit is some(limit) { not value(limit).is_below(value(worded.recipe.sugar)) }
    }
  }

  // A recipe's wording is printed just once, and a rejection prints no recipe.
  claim before Console.print(printed) {
    any report.answer_text(_, _, _) returned wording { printed == wording }
  }

  claim if sizing.plan returned _ { Console.print.calls.size == 1 and result == 0 }
  claim if sizing.plan failed _ { Console.print never called and result == 1 }

  // Nothing else reaches standard output.
  claim not sizing.plan returned _
    or any report.answer_text(_, _, _) returned wording { io.printed() == "{wording}\n".bytes }

  claim if sizing.plan failed _ { io.printed() is some(printed) and printed.is_empty() }

  // A rejection's wording is reported whole, and just once.
  claim io.report.calls.size == if sizing.plan failed _ { 1 } else { 0 }
  claim before io.report(_, line) {
    any report.rejection_text(_, _) returned reason {
      line == "jam: rejected: {system.unquoted_line(reason)}"
    }
  }

  // The two methods add counts of decimal places, which only overflow past 2^56. The recursion is
  // big's, on long numbers, and test/run.sh tries the longest.
  claim never panics except [Number.plus, Number.percent_of, "deep recursion"]

  options = cli.read<Options>("jam", reject_repeats: true) catch e { return cli.report(e) }
  Options { fruit, fruit_brix, target_brix, batch, min_fruit, jar, sugar_limit } = take options
  request = Request { fruit, fruit_brix, target_brix, min_fruit, sugar_limit }

  plan = sizing.plan(request, batch, jar) catch rejection {
    reason = report.rejection_text(rejection, request)
    return io.report(rejected_code, "jam: rejected: {system.unquoted_line(reason)}")
  }

  Console.print(report.answer_text(plan, request, jar))
  0
}
