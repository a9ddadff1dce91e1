test "spare cents go to the largest remainders, and then to the earlier item" {
  expect Postage(10, 0.01).spread([1, 1, 1]) == [3.34, 3.33, 3.33]
  expect Postage(0.1, 0.01).spread([1, 2, 4]) == [0.01, 0.03, 0.06]
  expect Postage(0.01, 0.01).spread([0, 5, 5]) == [0, 0.01, 0]
}

test "shares are in the currency's unit, or a finer one that the postage needs" {
  expect Postage(1000, 1).spread([1, 1, 1]) == [334, 333, 333]
  expect Postage(1.001, 0.01).spread([1, 1]) == [0.501, 0.5]
}

test "free postage and huge measures" {
  expect Postage(0, 0.01).spread([3, 4]) == [0, 0]
  expect Postage(9_000_000_000_000, 0.01).spread([Int.max_value(), Int.max_value()])
    == [4_500_000_000_000, 4_500_000_000_000]
}
