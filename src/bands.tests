import ./charges { Duty }
import ./lots { line }

fn edge(first: Money, last: Money) -> Edge { Edge { first: first.units, last: last.units } }

const shares = Span { least: 900, most: 9900 }

test "the lines leave room for each rounding, and for the tax on it" {
  var item = line(Duty { percent: 12 }, 1, 2)
  down = Rounding { to: 0.01, mode: :down }
  item.schedule.taxes = [
    Tax { percent: 0, on: [:postage], rounding: down },
    Tax { percent: 20, on: [:customs_value, :duty, :tax(0)], rounding: down },
  ]

  // Unrounded, it's 34.4% of 1,000 to 10,000.
  expect Band.of(item, shares)
    == Band { below: edge(343.984, 3439.984), above: edge(344.006, 3440.006) }
}

test "a duty by weight is level, and has no room for rounding" {
  expect Band.of(line(Duty { per_kg: 2 }, 0.95, 1.95), shares)
    == Band { below: edge(2, 2), above: edge(4, 4) }
}

test "the greater of two duties is above one of them, and below the line between its ends" {
  expect Band.of(line(Duty { percent: 10, per_kg: 800 }, 1, 1), shares)
    == Band { below: edge(800, 800), above: edge(800, 1000.005) }
}
