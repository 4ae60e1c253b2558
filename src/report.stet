// Puts a recipe or a rejection into words.
import ./number { Number }
import ./recipe { Recipe, Rejection, Request }

// This is rounded down, to at least as many places as the minimum has, so that it looks below the
// minimum only when it really is.
fn fruit_content(jam: Recipe, request: Request) -> Number {
  jam.fruit.as_percentage(jam.batch, max(2, request.min_fruit.places), :floor)
}

// This is rounded away from 0, so that a tiny shortfall doesn't show as 0.00.
fn shortfall(weight: Number) -> Number { weight.round(2, :up) }

pub fn recipe_text(jam: Recipe, request: Request) -> Text {
  // The sugar never outweighs the batch, nor the water the fruit.
  width = max(jam.fruit.text().size, jam.batch.text().size)
  """
    Fruit              {jam.fruit.text().pad_start(width)} g
    Sugar to add       {jam.sugar.text().pad_start(width)} g
    Water to boil off  {jam.water.text().pad_start(width)} g
    Finished batch     {jam.batch.text().pad_start(width)} g

    Actual Brix        {jam.brix(request)} (target {request.target_brix})
    Fruit content      {fruit_content(jam, request)} g per 100 g (minimum {request.min_fruit})
    """
}

pub fn rejection_text(rejection: Rejection, request: Request) -> Text {
  jam = rejection.recipe
  reason = match rejection.fault {
    :empty_batch => "the batch would weigh {jam.batch} g"
    :too_little_fruit =>
      "there would be too little fruit: {jam.fruit} g in a {jam.batch} g batch is "
        + "{fruit_content(jam, request)} g per 100 g, and the minimum is {request.min_fruit}"
    :negative_sugar => "it would need negative sugar ({shortfall(jam.sugar)} g): "
      + "the fruit alone has more solids than a {jam.batch} g batch at {request.target_brix} Brix"
    :negative_water => "it would need negative evaporation ({shortfall(jam.water)} g): "
      + "the fruit and sugar together weigh less than the {jam.batch} g batch"
    :boiled_dry =>
      "it would need {jam.water} g of water boiled off, which is more than the fruit holds"
  }

  match rejection.stage {
    :exact => reason
    :rounded => "once rounded to whole grams, {reason}"
  }
}
