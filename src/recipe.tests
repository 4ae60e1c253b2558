import ./helpers { request_for }

fn exact_fault(figures: Str) -> Fault? {
  request = request_for(figures)
  exact_recipe(request).fault(request)
}

test "the exact recipe keeps every decimal place" {
  exact = exact_recipe(request_for("1000.5 9.5 65 1501 45"))
  expect exact.sugar.text().without_trailing_zeros() == "880.6025"
  expect exact.water.text().without_trailing_zeros() == "380.1025"
}

test "each limit may be met, but not passed by a hair" {
  expect exact_fault("450 10 65 1000 45") is none
  expect exact_fault("450 10 65 1000 45.000000000000000000001") == :too_little_fruit
  expect exact_fault("1000 13 65 200 45") is none
  expect exact_fault("1000 13.000000000000000000001 65 200 45") == :negative_sugar
  expect exact_fault("400 10 64 1000 35") is none
  expect exact_fault("400 10 63.999999999999999999999 1000 35") == :negative_water
}
