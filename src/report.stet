// Puts a recipe or a rejection into words.
import big
import ./fraction { value }
import ./number { Number }
import ./recipe { Recipe, Rejection, Request, has_fault }

// This is rounded down, to at least as many places as the minimum has, so that it looks below the
// minimum only when it really is.
fn fruit_content(jam: Recipe, request: Request) -> Number {
  require jam.batch.is_positive()
  spec content = value(jam.fruit).as_percentage(value(jam.batch))
  claim result.places == max(2, request.min_fruit.places)
  claim value(result).is_rounded_from(content, :floor)

  // The figure never contradicts the verdict.
  claim value(result).is_below(value(request.min_fruit))
    == has_fault(jam, request, :too_little_fruit)

  minimum = request.min_fruit
  shown = jam.fruit.as_percentage(jam.batch, max(2, minimum.places), :floor)
  spec extra_places = shown.places - minimum.places
  proof big.exponents_add(10, minimum.places, extra_places)
  proof fraction.floor_keeps_side(
    value(shown),
    content,
    value(minimum),
    big.power(10, extra_places),
  )
  shown
}

// This is rounded away from 0, so that a tiny shortfall doesn't show as 0.00.
fn shortfall(weight: Number) -> Number {
  claim result.places == 2
  claim value(result).is_rounded_from(value(weight), :up)
  claim (result.top() < 0) == (weight.top() < 0)

  weight.round(2, :up)
}

pub fn recipe_text(jam: Recipe, request: Request) -> Text {
  // The sugar never outweighs the batch, nor the water the fruit.
  width = max(jam.fruit.text().size, jam.batch.text().size)
  """
    Fruit              {jam.fruit.text().pad_start(width)} g
    Sugar to add       {jam.sugar.text().pad_start(width)} g
    Water to boil off  {jam.water.text().pad_start(width)} g
    Finished batch     {jam.batch.text().pad_start(width)} g

    Actual Brix        {jam.brix(request)} (target {request.target_brix})
    Fruit content      {fruit_content(jam, request)} g per 100 g (minimum {request.min_fruit})
    """
}

pub fn rejection_text(rejection: Rejection, request: Request) -> Text {
  jam = rejection.recipe
  reason = match rejection.fault {
    :empty_batch => "the batch would weigh {jam.batch} g"
    :too_little_fruit =>
      "there would be too little fruit: {jam.fruit} g in a {jam.batch} g batch is "
        + "{fruit_content(jam, request)} g per 100 g, and the minimum is {request.min_fruit}"
    :negative_sugar => "it would need negative sugar ({shortfall(jam.sugar)} g): "
      + "the fruit alone has more solids than a {jam.batch} g batch at {request.target_brix} Brix"
    :negative_water => "it would need negative evaporation ({shortfall(jam.water)} g): "
      + "the fruit and sugar together weigh less than the {jam.batch} g batch"
    :boiled_dry =>
      "it would need {jam.water} g of water boiled off, which is more than the fruit holds"
  }

  match rejection.stage {
    :exact => reason
    :rounded => "once rounded to whole grams, {reason}"
  }
}
