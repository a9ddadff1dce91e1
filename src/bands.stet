// Encloses an item's charges between two straight lines, as its share of the postage varies.
//
// A sum or a percentage of straight lines is straight, and a rounding moves a figure by less than
// its step. So the lines stay close, however large the postage is. They only part further if a duty
// by weight can vary, or if either of two duties could be the greater, or the lower.
import ./billing { Line }
import ./bounds { Span }
import ./charges { Base, Charges, Duty, Schedule, Tax }
import ./money { Amount, Money, Rounding, TooLarge }

part proofs/bands

// A straight line, by its height in millionths at the item's least share and at its greatest.
pub data Edge { first: Int, last: Int }

pub data Band { below: Edge, above: Edge }

// A share, and the ends that it lies between.
pub data Place { share: Amount, ends: Span }
  where ends.least <= share <= ends.most and ends.least < ends.most

pub spec fn Place.width(self) -> Int { @ends.most.units - @ends.least.units }

// The line's height at this place, times the width.
pub spec fn Edge.at(self, place: Place) -> Int {
  @first * (place.ends.most.units - place.share.units)
    + @last * (place.share.units - place.ends.least.units)
}

pub spec fn Band.holds(self, figure: Int, place: Place) -> Bool {
  opaque
  @below.at(place) <= figure * place.width() <= @above.at(place)
}

// True if the item could owe these charges, with its share at this place among `shares`.
pub spec fn is_owed(owed: Charges, place: Place, line: Line, shares: Span) -> Bool {
  line.could_owe(owed) and place.share == owed.postage and place.ends == shares
}

// The band for the item's duty and taxes together.
pub fn Band.of(line: Line, shares: Span) -> Band {
  claim if succeeds {
    every owed: Charges {
      every place: Place {
        if is_owed(owed, place, line, shares) { result.holds(owed.total.units, place) }
      }
    }
  }

  var working = Working.before_taxes(line, shares)
  for at, tax in line.schedule.taxes {
    invariant working.taxes.size == at and working.is_for(line, shares)

    working.add_tax(tax)
  }

  working.total
}

// A band for each figure that a tax can be on, and for the total so far.
data Working {
  goods: Band,
  postage: Band,
  customs_value: Band,
  duty: Band,
  taxes: List<Band>,
  total: Band,
}

fn Working.before_taxes(line: Line, shares: Span) -> Working {
  claim if succeeds { result.taxes.size == 0 and result.is_for(line, shares) }

  stages = line.schedule.stages
  goods = Band.level(line.goods.units, line.goods.units)
  postage = Band.of_share(shares)
  value = if stages.includes_postage { goods.add(postage) } else { goods }
  customs_value = value.scale(stages.customs_value, 1, 1)
  weight = Band.level(line.weight.least.units, line.weight.most.units)
  charged_kg = weight.scale(stages.weight, 1, 1)
  duty = Band.of_duties(line.schedule, customs_value, charged_kg)
  Working { goods, postage, customs_value, duty, taxes: [], total: duty }
}

// The lowest of the general duty and the preferences, with the surcharges added.
fn Band.of_duties(schedule: Schedule, value: Band, kg: Band) -> Band {
  claim if succeeds {
    result.holds_duties(schedule, schedule.preferences.size, schedule.surcharges.size, value, kg)
  }

  rounding = schedule.stages.duty
  var band = Band.of_duty(schedule.duty, rounding, value, kg)
  for at, duty in schedule.preferences {
    // The band has the lowest duty so far.
    invariant band.holds_duties(schedule, at, 0, value, kg)

    preference = Band.of_duty(duty, rounding, value, kg)
    lesser = band.lesser(preference)
    proof holds_next_preference(lesser, band, preference, schedule, at, value, kg)
    band = lesser
  }

  for at, duty in schedule.surcharges {
    // It has the lowest of all, and the surcharges so far.
    invariant band.holds_duties(schedule, schedule.preferences.size, at, value, kg)

    surcharge = Band.of_duty(duty, rounding, value, kg)
    sum = band.add(surcharge)
    proof holds_next_surcharge(sum, band, surcharge, schedule, at, value, kg)
    band = sum
  }

  band
}

fn Band.of_duty(duty: Duty, rounding: Rounding, value: Band, kg: Band) -> Band {
  claim if succeeds { result.holds_duty(duty, rounding, value, kg) }

  by_value = value.scale(rounding, duty.percent.units, money.whole)
  by_weight = kg.scale(rounding, duty.per_kg.units, Money(1).units)
  band = match duty.combine {
    :greater => by_value.greater(by_weight)
    :sum => by_value.add(by_weight)
  }

  proof holds_both_parts(band, by_value, by_weight, duty, rounding, value, kg)
  band
}

fn Working.add_tax(edit self, tax: Tax) {
  claim if succeeds {
    @taxes.size == (old @taxes).size + 1 and @follows(old self, tax)
  }

  spec before = self
  base = @base(tax.on)
  charged = base.scale(tax.rounding, tax.percent.units, money.whole)
  @total = @total.add(charged)
  @taxes.push(charged)
  proof holds_next_tax(self, before, tax, base, charged)
}

fn Working.base(self, on: [Base]) -> Band {
  claim if succeeds { @has_base(result, on) }

  var sum = Band.level(0, 0)
  for done, base in on {
    invariant @has_base(sum, on[..done])

    sum = sum.add(match base {
      :goods => @goods
      :postage => @postage
      :customs_value => @customs_value
      :duty => @duty
      :tax(at) => @taxes[at]
    })
  }

  sum
}

// For a figure that doesn't depend on the share.
fn Band.level(least: Int, most: Int) -> Band {
  claim every place: Place {
    every figure: Int { result.holds(figure, place) == (least <= figure <= most) }
  }

  Band { below: Edge { first: least, last: least }, above: Edge { first: most, last: most } }
}

fn Band.of_share(shares: Span) -> Band {
  claim every place: Place {
    if place.ends == shares { result.holds(place.share.units, place) }
  }

  edge = Edge { first: shares.least.units, last: shares.most.units }
  Band { below: edge, above: edge }
}

fn Band.add(self, other: Band) -> Band {
  claim if succeeds { result.holds_sums(self, other) }

  Band { below: @below.add(other.below), above: @above.add(other.above) }
}

// Either lower line is below the greater figure, so this keeps the one that's higher in the middle.
fn Band.greater(self, other: Band) -> Band {
  claim result.holds_greater(self, other)

  Band {
    below: if @below.is_lower(other.below) { other.below } else { @below },
    above: Edge {
      first: max(@above.first, other.above.first),
      last: max(@above.last, other.above.last),
    },
  }
}

// Either upper line is above the lesser figure, so this keeps the one that's lower in the middle.
fn Band.lesser(self, other: Band) -> Band {
  claim result.holds_lesser(self, other)

  Band {
    below: Edge {
      first: min(@below.first, other.below.first),
      last: min(@below.last, other.below.last),
    },
    above: if other.above.is_lower(@above) { other.above } else { @above },
  }
}

// The band for `figure * times / over`, once that's been rounded.
fn Band.scale(self, rounding: Rounding, times: Int, over: Int) -> Band {
  require times >= 0, over > 0
  claim if succeeds { result.holds_scaled(self, rounding, times, over) }

  // A figure that doesn't depend on the share needs no room for its rounding.
  if times == 0 { return Band.level(0, 0) }
  if 0 <= @below.first <= @above.first and self == Band.level(@below.first, @above.first) {
    least = rounding.scale(Money.units(@below.first), times, over)
    most = rounding.scale(Money.units(@above.first), times, over)
    proof ends_keep_order(rounding, @below.first, @above.first, times, over)
    return Band.level(least.units, most.units)
  }

  step = i128(rounding.to.units) * over
  (loss, gain): (i128, i128) = match rounding.mode {
    :down => (step - 1, 0)
    :up => (0, step - 1)
    :half_up | :half_down | :half_even => (step / 2, step / 2)
  }

  scaled = Band {
    below: @below.scale(times, -loss, over),
    above: @above.scale(times, gain + over - 1, over),
  }

  proof leaves_room(scaled, self, rounding, times, over, loss, gain)
  scaled
}

// True if this line is the lower one halfway between the ends.
fn Edge.is_lower(self, other: Edge) -> Bool {
  i128(@first) + @last < i128(other.first) + other.last
}

fn Edge.add(self, other: Edge) -> Edge {
  Edge { first: height(i128(@first) + other.first), last: height(i128(@last) + other.last) }
}

// Each height becomes `(height * times + shift) / over`, rounded down.
fn Edge.scale(self, times: Int, shift: i128, over: Int) -> Edge {
  require over > 0
  claim if succeeds { result.is_scaled(self, times, shift, over) }

  Edge {
    first: height((i128(@first) * times + shift).floor_div(over)),
    last: height((i128(@last) * times + shift).floor_div(over)),
  }
}

fn height(millionths: i128) -> Int { Int.of(millionths) else fail TooLarge {} }
