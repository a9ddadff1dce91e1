part of bands

spec fn Working.holds(self, owed: Charges, place: Place) -> Bool {
  @goods.holds(owed.goods.units, place)
    and @postage.holds(owed.postage.units, place)
    and @customs_value.holds(owed.customs_value.units, place)
    and @duty.holds(owed.duty.units, place)
    and @taxes.size <= owed.taxes.size
    and (every i, tax in @taxes { tax.holds(owed.taxes[i].units, place) })
    and @total.holds(owed.duty.units + owed.taxes[..@taxes.size].sum(tax => tax.units), place)
}

spec fn Working.is_for(self, line: Line, shares: Span) -> Bool {
  every owed: Charges {
    every place: Place {
      if is_owed(owed, place, line, shares) { @holds(owed, place) }
    }
  }
}

// True if this holds the charges that `before` does, where their next tax is this one.
spec fn Working.follows(self, before: Working, tax: Tax) -> Bool {
  at = before.taxes.size
  every owed: Charges {
    every place: Place {
      if before.holds(owed, place)
          and at < owed.taxes.size
          and owed.taxes[at].units == tax.owed(owed, owed.taxes[..at]) {
        @holds(owed, place)
      }
    }
  }
}

spec fn Working.has_base(self, band: Band, on: [Base]) -> Bool {
  every owed: Charges {
    every place: Place {
      if @holds(owed, place) {
        band.holds(on.sum(base => base.units_in(owed, owed.taxes[..@taxes.size])), place)
      }
    }
  }
}

spec fn Band.holds_sums(self, one: Band, other: Band) -> Bool {
  every place: Place {
    every a: Int {
      every b: Int {
        if one.holds(a, place) and other.holds(b, place) { @holds(a + b, place) }
      }
    }
  }
}

spec fn Band.holds_greater(self, one: Band, other: Band) -> Bool {
  every place: Place {
    every a: Int {
      every b: Int {
        if one.holds(a, place) and other.holds(b, place) { @holds(max(a, b), place) }
      }
    }
  }
}

spec fn Band.holds_lesser(self, one: Band, other: Band) -> Bool {
  every place: Place {
    every a: Int {
      every b: Int {
        if one.holds(a, place) and other.holds(b, place) { @holds(min(a, b), place) }
      }
    }
  }
}

spec fn Band.holds_duty(self, duty: Duty, rounding: Rounding, values: Band, kgs: Band) -> Bool {
  every place: Place {
    every value: Amount {
      every kg: Amount {
        if values.holds(value.units, place) and kgs.holds(kg.units, place) {
          @holds(duty.owed(rounding, value, kg), place)
        }
      }
    }
  }
}

// The duty that comes of just so many of the preferences, and of the surcharges.
spec fn duty_so_far(
  schedule: Schedule,
  preferences: Int,
  surcharges: Int,
  value: Amount,
  kg: Amount,
) -> Int {
  if not (0 <= surcharges <= schedule.surcharges.size) { return 0 }
  schedule.lowest_duty(preferences, value, kg)
    + schedule.surcharges[..surcharges].sum(duty => duty.owed(schedule.stages.duty, value, kg))
}

spec fn Band.holds_duties(
  self,
  schedule: Schedule,
  preferences: Int,
  surcharges: Int,
  values: Band,
  kgs: Band,
) -> Bool {
  every place: Place {
    every value: Amount {
      every kg: Amount {
        if values.holds(value.units, place) and kgs.holds(kg.units, place) {
          @holds(duty_so_far(schedule, preferences, surcharges, value, kg), place)
        }
      }
    }
  }
}

spec fn Band.holds_scaled(self, band: Band, rounding: Rounding, times: Int, over: Int) -> Bool {
  every place: Place {
    every figure: Int {
      if figure >= 0 and band.holds(figure, place) {
        @holds(rounding.of(figure * times, over), place)
      }
    }
  }
}

spec fn Edge.is_scaled(self, edge: Edge, times: Int, shift: Int, over: Int) -> Bool {
  0 <= edge.first * times + shift - @first * over < over
    and 0 <= edge.last * times + shift - @last * over < over
}

proof fn holds_both_parts(
  band: Band,
  by_value: Band,
  by_weight: Band,
  duty: Duty,
  rounding: Rounding,
  values: Band,
  kgs: Band,
) {
  require by_value.holds_scaled(values, rounding, duty.percent.units, money.whole)
  require by_weight.holds_scaled(kgs, rounding, duty.per_kg.units, 1_000_000)
  require if duty.combine is :sum {
    band.holds_sums(by_value, by_weight)
  } else {
    band.holds_greater(by_value, by_weight)
  }

  claim band.holds_duty(duty, rounding, values, kgs)

  prove every place: Place {
    every value: Amount {
      every kg: Amount {
        if values.holds(value.units, place) and kgs.holds(kg.units, place) {
          band.holds(duty.owed(rounding, value, kg), place)
        }
      }
    }
  } by {
    held_figure_fits(by_value, rounding.of(value.units * duty.percent.units, money.whole), place)
    held_figure_fits(by_weight, rounding.of(kg.units * duty.per_kg.units, 1_000_000), place)
  }
}

proof fn holds_next_preference(
  after: Band,
  before: Band,
  own: Band,
  schedule: Schedule,
  at: Int,
  values: Band,
  kgs: Band,
) {
  require 0 <= at < schedule.preferences.size, before.holds_duties(schedule, at, 0, values, kgs)
  require own.holds_duty(schedule.preferences[at], schedule.stages.duty, values, kgs)
  require after.holds_lesser(before, own)
  claim after.holds_duties(schedule, at + 1, 0, values, kgs)

  prove every place: Place {
    every value: Amount {
      every kg: Amount {
        if values.holds(value.units, place) and kgs.holds(kg.units, place) {
          after.holds(duty_so_far(schedule, at + 1, 0, value, kg), place)
        }
      }
    }
  } by {
    held_figure_fits(before, duty_so_far(schedule, at, 0, value, kg), place)
    held_figure_fits(own, schedule.preferences[at].owed(schedule.stages.duty, value, kg), place)
  }
}

proof fn holds_next_surcharge(
  after: Band,
  before: Band,
  own: Band,
  schedule: Schedule,
  at: Int,
  values: Band,
  kgs: Band,
) {
  require 0 <= at < schedule.surcharges.size
  require before.holds_duties(schedule, schedule.preferences.size, at, values, kgs)
  require own.holds_duty(schedule.surcharges[at], schedule.stages.duty, values, kgs)
  require after.holds_sums(before, own)
  claim after.holds_duties(schedule, schedule.preferences.size, at + 1, values, kgs)

  all = schedule.preferences.size
  prove every place: Place {
    every value: Amount {
      every kg: Amount {
        if values.holds(value.units, place) and kgs.holds(kg.units, place) {
          after.holds(duty_so_far(schedule, all, at + 1, value, kg), place)
        }
      }
    }
  } by {
    held_figure_fits(before, duty_so_far(schedule, all, at, value, kg), place)
    held_figure_fits(own, schedule.surcharges[at].owed(schedule.stages.duty, value, kg), place)
  }
}

proof fn holds_next_tax(after: Working, before: Working, tax: Tax, base: Band, charged: Band) {
  require before.has_base(base, tax.on)
  require charged.holds_scaled(base, tax.rounding, tax.percent.units, money.whole)
  require after.total.holds_sums(before.total, charged), after.taxes == before.taxes + [charged]
  require after == Working { ..before, taxes: after.taxes, total: after.total }
  claim after.follows(before, tax)

  at = before.taxes.size
  prove every owed: Charges {
    every place: Place {
      if before.holds(owed, place)
          and at < owed.taxes.size
          and owed.taxes[at].units == tax.owed(owed, owed.taxes[..at]) {
        after.holds(owed, place)
      }
    }
  } by {
    taxed = tax.on.sum(each => each.units_in(owed, owed.taxes[..at]))
    held_figure_fits(base, taxed, place)
    so_far = owed.duty.units + owed.taxes[..at].sum(each => each.units)
    held_figure_fits(before.total, so_far, place)
  }
}

// A claim about every Int only applies to a sum that fits in one.
proof fn held_figure_fits(band: Band, figure: Int, place: Place) {
  require band.holds(figure, place)
  claim Int.min_value() <= figure <= Int.max_value()
}

proof fn ends_keep_order(rounding: Rounding, least: Int, most: Int, times: Int, over: Int) {
  require 0 <= least, times >= 0, over > 0
  claim every figure: Int {
    if least <= figure <= most {
      rounding.of(least * times, over)
        <= rounding.of(figure * times, over)
        <= rounding.of(most * times, over)
    }
  } by {
    // Rounding keeps the figure in order with each end.
    money.rounding_keeps_order(rounding, least * times, figure * times, over)
    money.rounding_keeps_order(rounding, figure * times, most * times, over)
  }
}

spec fn is_room_for(rounding: Rounding, over: Int, loss: Int, gain: Int) -> Bool {
  step = rounding.to.units * over
  match rounding.mode {
    :down => loss >= step - 1 and gain >= 0
    :up => loss >= 0 and gain >= step - 1
    else => loss >= step / 2 and gain >= step / 2
  }
}

proof fn rounding_stays_near(rounding: Rounding, exact: Int, over: Int, loss: Int, gain: Int) {
  require exact >= 0, over > 0, is_room_for(rounding, over, loss, gain)
  claim exact - loss <= rounding.of(exact, over) * over <= exact + gain
}

proof fn leaves_room(
  scaled: Band,
  band: Band,
  rounding: Rounding,
  times: Int,
  over: Int,
  loss: Int,
  gain: Int,
) {
  require times >= 0, over > 0, is_room_for(rounding, over, loss, gain)
  require scaled.below.is_scaled(band.below, times, -loss, over)
  require scaled.above.is_scaled(band.above, times, gain + over - 1, over)
  claim every place: Place {
    every figure: Int {
      if figure >= 0 and band.holds(figure, place) {
        scaled.holds(rounding.of(figure * times, over), place)
      }
    }
  } by {
    rounding_stays_near(rounding, figure * times, over, loss, gain)
    scales_between(scaled.below, band.below, times, -loss, over, place)
    scales_between(scaled.above, band.above, times, gain + over - 1, over, place)
    rounded = rounding.of(figure * times, over)
    prove band.below.at(place) * times
      <= figure * times * place.width()
      <= band.above.at(place) * times
    prove scaled.below.at(place) * over
      <= rounded * over * place.width()
      <= scaled.above.at(place) * over
  }
}

// What's true at both ends of a straight line is true between them.
proof fn scales_between(scaled: Edge, edge: Edge, times: Int, shift: Int, over: Int, place: Place) {
  require scaled.is_scaled(edge, times, shift, over)
  claim 0
    <= edge.at(place) * times + shift * place.width() - scaled.at(place) * over
    <= (over - 1) * place.width()
}
