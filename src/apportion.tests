import decimal

test split {
  10, [1, 1, 1]         => [4, 3, 3]
  10, [1, 2, 4]         => [1, 3, 6]
  1, [0, 5, 5]          => [0, 1, 0]
  3, [1, 3, 1, 3, 1, 1] => [1, 1, 0, 1, 0, 0]
  0, [7]                => [0]
}

// With so few measures, ties are common.
type Small = Int where 0 <= it <= 4

test "it agrees with std on small measures" (total: u8, measures: List<Small>) {
  if measures.all(measure => measure == 0) { return }
  expect split(total, measures) == decimal.split_by_weights(total, measures)
}

test "the largest figures don't overflow" {
  most = Int.max_value()
  expect split(most, [most, most, most]) == [most / 3 + 1, most / 3, most / 3]
}
