import ./helpers { batch_in, request_in }

fn answer(figures: Str) -> Text {
  request = request_in(figures)
  jam = recipe.plan(request, batch_in(figures)) catch faulty { return reason_text(faulty, request) }

  recipe_text(jam, request)
}

test "the Brix shown is the rounded recipe's" {
  // The exact sugar is 8.75 g. With 9 g, there are 10 g of solids in 15 g.
  expect answer("10 10 65 45 batch=15") == """
    Fruit              10 g
    Sugar to add        9 g
    Water to boil off   4 g
    Finished batch     15 g

    Actual Brix        66.67 (target 65)
    Fruit content      66.66 g per 100 g (minimum 45)
    """
}

test "the fruit content shown is the rounded recipe's" {
  // As given, these would be 69.33 and 64.93 g per 100 g.
  figures = each("10.4 10 65 45 batch=15", "10 10 65 45 batch=15.4")
  expect answer(figures).ends_with("Fruit content      66.66 g per 100 g (minimum 45)")
}

test "the weights line up when the fruit has more digits than the batch" {
  expect answer("1000 10 65 45 batch=900") == """
    Fruit              1000 g
    Sugar to add        485 g
    Water to boil off   585 g
    Finished batch      900 g

    Actual Brix        65.00 (target 65)
    Fruit content      111.11 g per 100 g (minimum 45)
    """
}

test "the fruit content is shown on its true side of the minimum" {
  expect answer("1000 10 80 33.3333 batch=3000").ends_with("33.3333 g per 100 g (minimum 33.3333)")
  expect answer("449.9999 10 65 45 batch=1000")
    == "there would be too little fruit: 449.9999 g in a 1000 g batch is "
      + "44.99 g per 100 g, and the minimum is 45"
}

test "a tiny shortfall doesn't show as zero" {
  expect answer("1000 13.00001 65 45 batch=200")
    == "it would need negative sugar (-0.01 g): "
      + "the fruit alone has more solids than a 200 g batch at 65 Brix"
  expect answer("400 10 63.99999 35 batch=1000")
    == "it would need negative evaporation (-0.01 g): "
      + "the fruit and sugar together weigh less than the 1000 g batch"
}

test "a rejection says when rounding caused it" {
  expect answer("450.4 10 65 45.04 batch=1000")
    == "once rounded to whole grams, there would be too little fruit: "
      + "450 g in a 1000 g batch is 45.00 g per 100 g, and the minimum is 45.04"
  expect answer("100.4 0 50 45 batch=200.8")
    == "once rounded to whole grams, it would need negative evaporation (-1.00 g): "
      + "the fruit and sugar together weigh less than the 201 g batch"
  expect answer("0.3 10 65 45 batch=0.4")
    == "once rounded to whole grams, the batch would weigh 0 g"
  expect answer("1005 10 100 45 batch=500")
    == "once rounded to whole grams, it would need 905 g of water boiled off, "
      + "which is more than the fruit holds"
}

test "too much sugar quotes whole grams, and never blames rounding" {
  // The exact sugar is 1621.56 g.
  limit = each("1621", "1621.0", "01621.")
  expect answer("1200 9.3 65 45 batch=2666.4 sugar-limit={limit}")
    == "it would need 1622 g of sugar, and the limit is 1621 g"
}

test "a sugar limit of 0 is shown as 0, however it's written" {
  zero = each("0", ".00", "-0", "-0.0")
  expect answer("1000 9.5 65 45 batch=1500 sugar-limit={zero}")
    == "it would need 880 g of sugar, and the limit is 0 g"
}
