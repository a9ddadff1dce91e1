fn to_cents(amount: Amount, mode: Mode) -> Amount { Rounding { to: 0.01, mode }.round(amount) }

test "each mode, below, at and above a tie" {
  amounts: List<Amount> = [1.12, 1.124999, 1.125, 1.125001, 1.135]
  expect amounts.map(amount => to_cents(amount, :down)) == [1.12, 1.12, 1.12, 1.12, 1.13]
  expect amounts.map(amount => to_cents(amount, :up)) == [1.12, 1.13, 1.13, 1.13, 1.14]
  expect amounts.map(amount => to_cents(amount, :half_up)) == [1.12, 1.12, 1.13, 1.13, 1.14]
  expect amounts.map(amount => to_cents(amount, :half_down)) == [1.12, 1.12, 1.12, 1.13, 1.13]
  expect amounts.map(amount => to_cents(amount, :half_even)) == [1.12, 1.12, 1.12, 1.13, 1.14]
}

test "a step needn't be a power of ten" {
  expect Rounding { to: 0.05, mode: :half_up }.round(1.125) == 1.15
  expect Rounding { to: 100, mode: :down }.round(1299.99) == 1200
}

test "a product is rounded just once" {
  // Rounding 0.00499995 to millionths first would make it a tie.
  expect Rounding { to: 0.01, mode: :half_up }.scale(0.099999, 5, 100) == 0
}

test "a figure that's too large is refused" {
  largest: Amount = Money.units(Int.max_value())
  finest = Rounding { to: 0.000001, mode: :up }
  expect finest.scale(largest, Int.max_value(), Int.max_value()) == largest
  expect finest.scale(largest, Int.max_value(), 1) fails TooLarge {}
  expect to_cents(largest, :up) fails TooLarge {}
  expect total([largest, 0.000001]) fails TooLarge {}
}
