const cents = Rounding { to: 0.01, mode: :half_up }

const stages = Stages {
  includes_postage: true,
  customs_value: Rounding { to: 1, mode: :down },
  weight: Rounding { to: 0.1, mode: :up },
  duty: cents,
}

// The customs value is 45.90 rounded down to 45, and 1.21 kg is charged as 1.3.
fn duty_at(duty: Duty) -> Amount {
  Schedule { stages, duty, taxes: [] }.charge(40, 5.9, 1.21).total
}

test "duty by value, by weight, the greater of both and their sum" {
  expect duty_at(Duty {}) == 0
  expect duty_at(Duty { percent: 12.5 }) == 5.63
  expect duty_at(Duty { per_kg: 3 }) == 3.9
  expect duty_at(Duty { percent: 12.5, per_kg: 3 }) == 5.63
  expect duty_at(Duty { percent: 12.5, per_kg: 5 }) == 6.5
  expect duty_at(Duty { percent: 12.5, per_kg: 5, combine: :sum }) == 12.13
}

test "a tax can be on postage that the customs value leaves out" {
  schedule = Schedule {
    stages: Stages { ..stages, includes_postage: false },
    duty: Duty { percent: 5 },
    taxes: [Tax { percent: 10, on: [:customs_value, :duty, :postage], rounding: cents }],
  }

  charges = schedule.charge(40.5, 5.9, 1)
  expect charges.customs_value == 40 and charges.duty == 2 and charges.taxes == [4.79]
}

test "a later tax is on the rounded amount of an earlier one" {
  excise = Tax { percent: 10, on: [:goods], rounding: Rounding { to: 1, mode: :up } }
  vat = Tax { percent: 20, on: [:customs_value, :duty, :tax(0)], rounding: cents }
  charges = Schedule { stages, duty: Duty { percent: 10 }, taxes: [excise, vat] }.charge(41, 4, 1)
  expect charges.taxes == [5, 10.9]
  expect charges.total == 20.4
}

test "the lowest duty is paid, and which one that is can depend on the weight" {
  preferences: List<Duty> = [Duty { per_kg: 3 }, Duty { percent: 5, per_kg: 1, combine: :sum }]
  schedule = Schedule { stages, duty: Duty { percent: 10 }, preferences, taxes: [] }
  expect schedule.charge(100, 0, 1).duty == 3
  expect schedule.charge(100, 0, 3).duty == 8
  expect schedule.charge(100, 0, 9).duty == 10
}

test "each surcharge is rounded by itself, and is part of the duty that's taxed" {
  schedule = Schedule {
    stages,
    duty: Duty { percent: 10 },
    preferences: [Duty { percent: 2 }],
    surcharges: [Duty { percent: 12.5 }, Duty { percent: 0.5 }],
    taxes: [Tax { percent: 50, on: [:duty], rounding: cents }],
  }

  // That's 0.90, 5.625 and 0.225.
  charges = schedule.charge(45, 0, 1)
  expect charges.duty == 6.76 and charges.taxes == [3.38]
}
