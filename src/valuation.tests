fn rate(foreign: PositiveAmount, home: PositiveAmount) -> Rate {
  Rate { foreign, home, rounding: Rounding { to: 0.01, mode: :half_up } }
}

fn with_goods(goods: List<Amount>, goods_rate: Rate) -> Values {
  Values { goods, goods_rate, postage: 10, postage_rate: home_rate }
}

fn on_goods(figures: Figures, limit: Limit) -> Threshold {
  Threshold { tested_on: :goods, figures, limit }
}

test "a rate can be quoted either way round" {
  expect rate(100, 0.6213).convert(5000) == 31.07
  expect rate(1.25, 1).convert(99.99) == 79.99
}

test "a value that shows as the limit can still be above it" {
  values = with_goods([100], rate(1, 1.50004))
  expect not on_goods(:exact, :at_most(150)).is_met(values)
  expect on_goods(:converted, :at_most(150)).is_met(values)
  expect not on_goods(:converted, :below(150)).is_met(values)
}

test "an exact value keeps what's beyond six places" {
  values = with_goods([450.000001], rate(3, 1))
  expect not on_goods(:exact, :at_most(150)).is_met(values)
  expect on_goods(:exact, :below(150.000001)).is_met(values)
}

test "converted figures are rounded for each item" {
  values = with_goods([1, 1, 1], rate(3, 1))
  expect on_goods(:converted, :below(1)).is_met(values)
  expect not on_goods(:exact, :below(1)).is_met(values)
}

test "postage counts only where the threshold says, at its own rate" {
  values = Values { goods: [100], goods_rate: rate(3, 1), postage: 100, postage_rate: rate(6, 4) }
  both = Threshold { tested_on: :goods_and_postage, figures: :exact, limit: :at_most(100) }
  expect both.is_met(values)
  expect not Threshold { ..both, limit: :below(100) }.is_met(values)
  expect on_goods(:exact, :below(34)).is_met(values)
}
