import ./lots { line, with_origin }

fn edge(first: Money, last: Money) -> Edge { Edge { first: first.units, last: last.units } }

const shares = Span { least: 900, most: 9900 }

test "the lines leave room for each rounding, and for the tax on it" {
  var item = line(Duty { percent: 12 }, 1, 2)
  down = Rounding { to: 0.01, mode: :down }
  item.schedule.taxes = [
    Tax { percent: 0, on: [:postage], rounding: down },
    Tax { percent: 20, on: [:customs_value, :duty, :tax(0)], rounding: down },
  ]

  // Unrounded, it's 34.4% of 1,000 to 10,000.
  expect Band.of(item, shares)
    == Band { below: edge(343.984, 3439.984), above: edge(344.006, 3440.006) }
}

test "a duty by weight is level, and has no room for rounding" {
  expect Band.of(line(Duty { per_kg: 2 }, 0.95, 1.95), shares)
    == Band { below: edge(2, 2), above: edge(4, 4) }
}

test "the greater of two duties is above one of them, and below the line between its ends" {
  expect Band.of(line(Duty { percent: 10, per_kg: 800 }, 1, 1), shares)
    == Band { below: edge(800, 800), above: edge(800, 1000.005) }
}

test "the lower of two duties is below one of them, and above the line between its ends" {
  item = with_origin(line(Duty { percent: 10 }, 1, 1), [Duty { per_kg: 300 }], [Duty { per_kg: 7 }])
  expect Band.of(item, shares) == Band { below: edge(106.995, 307), above: edge(307, 307) }
}

test "a duty that's always the lowest has the band that it would have alone" {
  low = Duty { percent: 4 }
  high = each(Duty { percent: 12 }, Duty { per_kg: 500 })
  alone = Band.of(line(low, 1, 2), shares)
  expect Band.of(with_origin(line(high, 1, 2), [low]), shares) == alone
  expect Band.of(with_origin(line(low, 1, 2), [high]), shares) == alone
}
