fn ratio(numerator: Size, denominator: Size) -> Fraction {
  require denominator > 0

  Fraction(natural(numerator), natural(denominator))
}

test "decimals are rounded down" {
  expect ratio(0, 7).decimal_text() == "0.00"
  expect ratio(2, 30).decimal_text() == "0.06"
  expect ratio(7_999, 1_000).decimal_text() == "7.99"
  expect ratio(250, 2).decimal_text() == "125.00"
}

test "exact text is in lowest terms" {
  expect ratio(6, 16).exact_text() == "3/8"
  expect ratio(16, 16).exact_text() == "1"
  expect ratio(0, 16).exact_text() == "0"
}

test "a tie meets the target, and a hair less doesn't" {
  expect ratio(17, 2).is_at_least(8.5)
  expect not ratio(8_499_999_999, 1_000_000_000).is_at_least(8.5)
}
