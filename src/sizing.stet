// Plans the batch that was asked for, which is either a weight or the largest that works.
import big
import ./batches
import ./jars { Jar }
import ./number { Number }
import ./recipe { Recipe, Rejection, Request }

pub type Amount = max | grams(Number)

pub Amount is Shown, FromText {
  misfit = "has to be a number, such as 1000 or 9.5, or max"

  fn text(self) -> Text {
    match self {
      :max => "max"
      :grams(weight) => weight.text()
    }
  }

  fn read(text: Str) -> Amount? {
    if text == "max" { :max } else { :grams(try Number.read(text)) }
  }
}

pub type Batch = Amount
  where not (it is :grams(weight) and not weight.is_positive()), "has to be more than 0"

// What stops the largest batch from being any larger.
pub type Limit = fruit_minimum | water_in_fruit

// Only the largest batch has a `limit`.
pub data Plan { recipe: Recipe, limit: Limit? }

pub type Refusal = faulty(Rejection) | no_largest_batch | no_whole_jars

// `too_large` is a batch above all those that work.
fn limit_on(request: Request, too_large: big.Integer) -> Limit {
  _ = recipe.plan(request, Number.whole(too_large)) catch rejection {
    return match rejection.fault {
      :too_little_fruit => :fruit_minimum
      :negative_water => :water_in_fruit
      else => panic("only those two faults come from being too large")
    }
  }

  panic("a batch above the range doesn't work")
}

fn plan_largest(request: Request, jar: Jar?) -> Plan fails Refusal {
  range = batches.working(request) else fail Refusal.no_largest_batch
  largest = range.largest else fail Refusal.no_largest_batch

  // Counting in whole grams is the same as filling jars of 1 g.
  filling = jars.fill(largest, jar else Number(1))
  grams = largest.sub(filling.over)
  if grams.compare(range.smallest) < 0 { fail Refusal.no_whole_jars }

  jam = recipe.plan(request, Number.whole(grams)) catch _ { panic("a batch in the range works") }
  Plan { recipe: jam, limit: limit_on(request, grams.add(filling.size)) }
}

pub fn plan(request: Request, batch: Batch, jar: Jar?) -> Plan fails Refusal {
  :grams(weight) = batch else return plan_largest(request, jar)
  jam = recipe.plan(request, weight) catch rejection { fail Refusal.faulty(rejection) }
  Plan { recipe: jam, limit: none }
}
