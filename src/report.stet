// Puts a recipe or a rejection into words.
import big
import ./batches { Range }
import ./fraction { value }
import ./jars { Jar }
import ./number { Number }
import ./numeral
import ./recipe { Fault, FaultyRecipe, Recipe, Request, has_fault, is_cookable, is_first_fault }
import ./sizing { LimitingFactor, Plan, Rejection }

// This is rounded down, to at least as many places as the minimum has, so that it looks below the
// minimum only when it really is.
fn fruit_content(jam: Recipe, request: Request) -> Number {
  proved require jam.batch.top() > 0
  spec content = value(jam.fruit).as_percentage(value(jam.batch))
  claim result.places == max(2, request.min_fruit.places)
  claim value(result).is_rounded_from(content, :floor)

  // The figure never contradicts the verdict.
  claim value(result).is_below(value(request.min_fruit))
    == has_fault(jam, request, :too_little_fruit)

  minimum = request.min_fruit
  shown = jam.fruit.as_percentage(jam.batch, max(2, minimum.places), :floor)
  spec extra_places = shown.places - minimum.places
  proof fraction.floor_keeps_side(
    value(shown),
    content,
    value(minimum),
    big.power(10, extra_places),
  )
  shown
}

// This is rounded away from 0, so that a tiny shortfall doesn't show as 0.00.
fn shortfall(weight: Number) -> Number {
  claim result.places == 2
  claim value(result).is_rounded_from(value(weight), :up)
  claim (result.top() < 0) == (weight.top() < 0)

  weight.round(2, :up)
}

// Callers prove that the weight fits, so the column always lines up.
fn cell(weight: Number, width: Int) -> Text {
  proved require weight.places == 0 and weight.top() >= 0
  proved require decimal(weight.top()).size <= width
  claim result.char_count() == width and result == decimal(weight.top()).pad_start(width, ' ')

  weight.text().pad_start(width)
}

spec fn row(label: [u8], weight: Number, width: Int) -> [u8] {
  label + decimal(weight.top()).pad_start(width, ' ') + " g\n"
}

fn recipe_text(jam: Recipe, request: Request) -> Text {
  proved require is_cookable(jam, request)

  // Each figure stands beside its own label, and the column is as wide as the longest weight.
  spec longest = max(
    max(decimal(jam.fruit.top()).size, decimal(jam.sugar.top()).size),
    max(decimal(jam.water.top()).size, decimal(jam.batch.top()).size),
  )

  claim result.starts_with(
    row("Fruit              ", jam.fruit, longest)
      + row("Sugar to add       ", jam.sugar, longest)
      + row("Water to boil off  ", jam.water, longest)
      + row("Finished batch     ", jam.batch, longest)
  )

  claim result.contains("Actual Brix        {jam.brix(request)} ")
  claim result.contains("Fruit content      {fruit_content(jam, request)} g")

  // Its last line can't be taken for the warning, as answer_text explains.
  claim not result.ends_with("?")

  // The sugar never outweighs the batch, nor the water the fruit.
  proof sugar_fits_in_batch(jam, request)
  proof numeral.smaller_is_no_longer(jam.sugar.top(), jam.batch.top())
  proof numeral.smaller_is_no_longer(jam.water.top(), jam.fruit.top())
  width = max(jam.fruit.text().size, jam.batch.text().size)
  prove width == longest
  """
    Fruit              {cell(jam.fruit, width)} g
    Sugar to add       {cell(jam.sugar, width)} g
    Water to boil off  {cell(jam.water, width)} g
    Finished batch     {cell(jam.batch, width)} g

    Actual Brix        {jam.brix(request)} (target {request.target_brix})
    Fruit content      {fruit_content(jam, request)} g per 100 g (minimum {request.min_fruit})
    """
}

fn jars_line(jam: Recipe, jar: Jar?) -> Text {
  // The figures are those of filling the batch that's shown.
  claim if jar is some(given) {
    filled = jars.fill(jam.batch.units, given)
    result
      == "\nJars               "
        + signed_decimal(filled.count.value())
        + " of "
        + signed_decimal(filled.size.value())
        + " g, and "
        + signed_decimal(filled.over.value())
        + " g over"
  } else {
    result == ""
  }

  filling = jars.fill(jam.batch.units, jar else return "")
  "\nJars               {filling.count} of {filling.size} g, and {filling.over} g over"
}

fn factor_name(factor: LimitingFactor) -> Str {
  claim (result == "the fruit minimum") == (factor is :fruit_minimum)
  claim (result == "the water in the fruit") == (factor is :water_supply)
  claim (result == "the sugar limit") == (factor is :sugar_limit)

  match factor {
    :fruit_minimum => "the fruit minimum"
    :water_supply => "the water in the fruit"
    :sugar_limit => "the sugar limit"
  }
}

fn limited_by_line(factors: [LimitingFactor]) -> Text {
  claim result.is_empty() == factors.is_empty()
  claim every factor: LimitingFactor { result.contains(factor_name(factor)) == factors.has(factor) }

  var names: List<Text> =
    LimitingFactor.all.filter(factor => factors.has(factor)).map(factor => "{factor_name(factor)}")
  last = names.pop() else return ""
  if names.is_empty() { return "\nLimited by         {last}" }
  "\nLimited by         {names.join(", ")} and {last}"
}

const warning = "\nWarning            more than 1 Brix off target; are your weights in grams?"

// This goes by the Brix as it's shown, so that the maker can check it against the target.
fn warning_line(jam: Recipe, request: Request) -> Str {
  proved require jam.batch.top() > 0
  claim result.is_empty()
    == value(jam.brix(request)).minus(value(request.target_brix)).is_near(0, halves: 2)

  miss = jam.brix(request).minus(request.target_brix)
  if miss.is_below(Number(-1)) or Number(1).is_below(miss) { warning } else { "" }
}

// All that's printed for a recipe.
pub fn answer_text(plan: Plan, request: Request, jar: Jar?) -> Text {
  proved require is_cookable(plan.recipe, request)

  // The last line is the warning just when the Brix that's shown is more than 1 from the target.
  spec miss = value(plan.recipe.brix(request)).minus(value(request.target_brix))
  claim result.ends_with(warning) == not miss.is_near(0, halves: 2)

  // The claims on each part hold of what's printed, since it's those parts and nothing else.
  claim result
    == recipe_text(plan.recipe, request)
      + jars_line(plan.recipe, jar)
      + limited_by_line(plan.limited_by)
      + warning_line(plan.recipe, request)

  lines = recipe_text(plan.recipe, request)
    + jars_line(plan.recipe, jar)
    + limited_by_line(plan.limited_by)

  // The first claim needs these lines never to end with the warning's words. The prover can't rule
  // that out among so many figures, but it can see that only the warning ends in "?". If a new line
  // has to end in one too, tell it from the warning here by some other ending.
  prove not lines.ends_with("?")
  lines + warning_line(plan.recipe, request)
}

fn fault_text(fault: Fault, jam: Recipe, request: Request) -> Text {
  proved require is_first_fault(jam, request, fault)

  // The words name the fault, with any figure that shows it.
  claim match fault {
    :empty_batch => result.contains("would weigh {jam.batch} g")
    :too_little_fruit => result.contains("too little fruit")
      and result.contains("{fruit_content(jam, request)} g per 100 g")
    :negative_sugar =>
      result.contains("negative sugar") and result.contains("({shortfall(jam.sugar)} g)")
    :negative_water =>
      result.contains("negative evaporation") and result.contains("({shortfall(jam.water)} g)")
    :boiled_dry => result.contains("{jam.water} g of water boiled off")
    :no_fruit => result.contains("no fruit")
    :too_much_sugar => result.contains("{jam.sugar} g of sugar")
      and request.sugar_limit is some(limit)
      and result.ends_with("the limit is " + signed_decimal(limit.top() / limit.bottom()) + " g")
  }

  match fault {
    :empty_batch => "the batch would weigh {jam.batch} g"
    :too_little_fruit =>
      "there would be too little fruit: {jam.fruit} g in a {jam.batch} g batch is "
        + "{fruit_content(jam, request)} g per 100 g, and the minimum is {request.min_fruit}"
    :negative_sugar => "it would need negative sugar ({shortfall(jam.sugar)} g): "
      + "the fruit alone has more solids than a {jam.batch} g batch at {request.target_brix} Brix"
    :negative_water => "it would need negative evaporation ({shortfall(jam.water)} g): "
      + "the fruit and sugar together weigh less than the {jam.batch} g batch"
    :boiled_dry =>
      "it would need {jam.water} g of water boiled off, which is more than the fruit holds"
    :no_fruit => "there would be no fruit"
    :too_much_sugar => {
      limit = request.sugar_limit else panic("only a limit makes it too much")
      "it would need {jam.sugar} g of sugar, and the limit is {limit.to_integer()} g"
    }
  }
}

fn reason_text(faulty: FaultyRecipe, request: Request) -> Text {
  proved require is_first_fault(faulty.recipe, request, faulty.fault)

  // The fault's words are given whole, and follow a mention of rounding just when it's to blame.
  spec words = fault_text(faulty.fault, faulty.recipe, request)
  claim if faulty.stage is :exact or faulty.fault is :too_much_sugar {
    result == words
  } else {
    result.starts_with("once rounded") and result.ends_with(words)
  }

  // Rounding is only to blame for a fault that the exact recipe was checked for, and didn't have.
  is_due_to_rounding = faulty.stage is :rounded and faulty.fault.is_checked_before_rounding()
  reason = fault_text(faulty.fault, faulty.recipe, request)
  if is_due_to_rounding { "once rounded to whole grams, {reason}" } else { reason }
}

fn trial_text(faulty: FaultyRecipe, request: Request) -> Text {
  proved require is_first_fault(faulty.recipe, request, faulty.fault)

  // It quotes the batch that was rejected, and then that batch's own reason, word for word.
  claim result == "at {faulty.recipe.batch} g, " + reason_text(faulty, request)

  "at {faulty.recipe.batch} g, {reason_text(faulty, request)}"
}

fn ending_text(working: Range?) -> Text {
  // The figures are the range's own ends, in full.
  claim match working {
    none => result == "no whole-gram batch would work"
    some(Range { smallest, largest: none }) => result
      == "whole-gram batches of " + signed_decimal(smallest.value()) + " g or more would work"
    some(Range { smallest, largest: some(largest) }) => result
      == "whole-gram batches from "
        + signed_decimal(smallest.value())
        + " g to "
        + signed_decimal(largest.value())
        + " g would work"
  }

  range = working else return "no whole-gram batch would work"
  largest = range.largest else return "whole-gram batches of {range.smallest} g or more would work"
  "whole-gram batches from {range.smallest} g to {largest} g would work"
}

// All that's reported for a rejection: its reason, and then the batches that would work.
pub fn rejection_text(rejection: Rejection, request: Request) -> Text {
  proved require sizing.gives_first_fault(rejection, request)

  spec ending = ending_text(batches.working(request))
  claim match rejection {
    :given_batch(faulty) => result == "{reason_text(faulty, request)}; {ending}"
    :no_upper_end => result == "there is no largest batch; {ending}"
    :no_batch(trial) =>
      result == "there is no largest batch; {trial_text(trial, request)}; {ending}"
    :no_whole_jars(trial) =>
      result == "no whole number of jars can be made; {trial_text(trial, request)}; {ending}"
  }

  reason = match rejection {
    :given_batch(faulty) => reason_text(faulty, request)
    :no_upper_end => "there is no largest batch"
    :no_batch(trial) => "there is no largest batch; {trial_text(trial, request)}"
    :no_whole_jars(trial) => "no whole number of jars can be made; {trial_text(trial, request)}"
  }

  "{reason}; {ending_text(batches.working(request))}"
}

proof fn sugar_fits_in_batch(jam: Recipe, request: Request) {
  require is_cookable(jam, request)
  claim 0 <= jam.sugar.top() <= jam.batch.top() and 0 <= jam.water.top() <= jam.fruit.top()

  prove not has_fault(jam, request, :empty_batch) and not has_fault(jam, request, :too_little_fruit)
  prove jam.fruit.top() >= 0

  mul_nonnegative(request.fruit_brix.top(), jam.fruit.top())
  prove jam.sugar.top() <= jam.batch.top()
}
