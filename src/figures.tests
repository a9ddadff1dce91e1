import big

fn millionths(numerator: Int, denominator: Int) -> Fraction {
  Fraction {
    numerator: big.Integer.from_int(numerator),
    denominator: big.Integer.from_int(denominator),
  }
}

test "an amount has the currency's places, and any more that it needs" {
  expect [amount(100, 2), amount(100, 0), amount(0.125, 2), amount(0, 6)]
    == ["100.00", "100", "0.125", "0.000000"]
  expect [foreign(5000), foreign(38.5), percent(2.5), percent(20)]
    == ["5000", "38.50", "2.5%", "20%"]
}

test "what's shown is the amount itself" (value: Money, places: Places) {
  expect Money.read(amount(value, places)) == value
}

test "a fraction says when it goes on" {
  expect fraction(millionths(450_000_000, 3), 2) == "150.00"
  expect fraction(millionths(450_000_001, 3), 2) == "150.000000..."
  expect fraction(millionths(5, 1), 2) == "0.000005"
}
