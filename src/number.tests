import ./helpers { parsed }

test "a number prints as it was typed" {
  text = each("0", "7", "9.5", "0.001", "-0.25", "65.00", "123456789012345678901234567890.5")
  expect parsed(text).text() == text
}

test "zeros and a point at either end are optional" {
  expect parsed(".5").text() == "0.5"
  expect parsed("5.").text() == "5"
  expect parsed("007").text() == "7"
  expect parsed("-0").text() == "0"
}

test "anything but a plain decimal is refused" {
  text = each("", ".", "-", "--1", "+1", "1.2.3", "1.-2", ".-2", "1,000", "1e3", " 1", "5g", "٣")
  expect Number.read(text) is none
}

test "what's printed reads back the same" (units: Int, places: u8) {
  value = Number { units: big.Integer.from_int(units), places }
  expect Number.read(value.text()) == value
}

test "arithmetic is exact" {
  expect parsed("0.1").plus(parsed("0.2")).text() == "0.30"
  expect parsed("1").minus(parsed("1.001")).text() == "-0.001"
  expect parsed("9.5").percent_of(parsed("333")).text() == "31.635"
  expect Number(Int.max_value()).plus(Number(1)).text() == "9223372036854775808"
}

test "comparisons go by value" {
  expect parsed("44.999999999999999999999").is_below(parsed("45"))
  expect not parsed("45").is_below(parsed("45.00"))
  expect not parsed("45.00").is_below(parsed("45"))
}

test "rounding looks at every digit" {
  expect parsed("2.5").round(0, :half_up).text() == "3"
  expect parsed("2.499999999999999999999").round(0, :half_up).text() == "2"
  expect parsed("0.0001").round(2, :ceiling).text() == "0.01"
  expect parsed("0.2").as_percentage(parsed("0.30"), 2, :half_up).text() == "66.67"
  expect parsed("2").as_percentage(parsed("3"), 3, :floor).text() == "66.666"
}
