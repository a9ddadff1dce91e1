part of charges

proof fn duty_keeps_order(schedule: Schedule, less: Charges, more: Charges) {
  require schedule.gives_duty(less), schedule.gives_duty(more)
  require less.goods == more.goods, less.weight <= more.weight
  require less.postage <= more.postage or not schedule.charges_postage()
  claim less.duty <= more.duty
  claim if less.postage <= more.postage or not schedule.stages.includes_postage {
    less.customs_value <= more.customs_value
  }

  stages = schedule.stages
  money.rounding_keeps_order(stages.weight, less.weight.units, more.weight.units, 1)

  lowest_keeps_order(schedule, less, more, schedule.preferences.size)
  prove every duty in schedule.surcharges {
    duty.owed(stages.duty, less.customs_value, less.charged_kg)
      <= duty.owed(stages.duty, more.customs_value, more.charged_kg)
  } by {
    one_duty_keeps_order(duty, stages.duty, less, more)
  }
}

proof fn lowest_keeps_order(schedule: Schedule, less: Charges, more: Charges, count: Int) {
  require less.charged_kg <= more.charged_kg, 0 <= count <= schedule.preferences.size
  require less.customs_value <= more.customs_value
    or (schedule.duty.percent == 0 and every duty in schedule.preferences { duty.percent == 0 })
  claim schedule.lowest_duty(count, less.customs_value, less.charged_kg)
    <= schedule.lowest_duty(count, more.customs_value, more.charged_kg)

  if count == 0 {
    one_duty_keeps_order(schedule.duty, schedule.stages.duty, less, more)
  } else {
    lowest_keeps_order(schedule, less, more, count - 1)
    one_duty_keeps_order(schedule.preferences[count - 1], schedule.stages.duty, less, more)
  }
}

proof fn one_duty_keeps_order(duty: Duty, rounding: Rounding, less: Charges, more: Charges) {
  require less.charged_kg <= more.charged_kg
  require less.customs_value <= more.customs_value or duty.percent == 0
  claim duty.owed(rounding, less.customs_value, less.charged_kg)
    <= duty.owed(rounding, more.customs_value, more.charged_kg)

  // The duty by weight keeps its order.
  scaling_keeps_order(
    rounding,
    less.charged_kg.units,
    more.charged_kg.units,
    duty.per_kg.units,
    1_000_000,
  )

  // So does the duty by value.
  scaling_keeps_order(
    rounding,
    less.customs_value.units,
    more.customs_value.units,
    duty.percent.units,
    100_000_000,
  )
}

proof fn scaling_keeps_order(rounding: Rounding, less: Int, more: Int, times: Int, over: Int) {
  require 0 <= less, 0 <= times, 0 < over, less <= more or times == 0
  claim rounding.of(less * times, over) <= rounding.of(more * times, over)
}

// By induction on the taxes, since each can only be on earlier ones.
proof fn taxes_keep_order(schedule: Schedule, less: Charges, more: Charges, count: Int) {
  require schedule.gives_taxes(less), schedule.gives_taxes(more), 0 <= count <= schedule.taxes.size
  require less.goods == more.goods, less.duty <= more.duty
  require less.postage <= more.postage or not schedule.charges_postage()
  require if less.postage <= more.postage or not schedule.stages.includes_postage {
    less.customs_value <= more.customs_value
  }

  claim every i in 0..count { less.taxes[i] <= more.taxes[i] }

  if count > 0 {
    last = count - 1
    taxes_keep_order(schedule, less, more, last)

    // All that the last tax is on is now in order.
    tax_keeps_order(schedule.taxes[last], less, less.taxes[..last], more, more.taxes[..last])
  }
}

proof fn tax_keeps_order(
  tax: Tax,
  less: Charges,
  fewer: [Amount],
  more: Charges,
  greater: [Amount],
) {
  require tax.percent == 0
    or every base in tax.on { base.units_in(less, fewer) <= base.units_in(more, greater) }
  claim tax.owed(less, fewer) <= tax.owed(more, greater)
}

proof fn sums_keep_order(less: [Amount], more: [Amount]) {
  require less.size == more.size, every i in 0..less.size { less[i] <= more[i] }
  claim less.sum(amount => amount.units) <= more.sum(amount => amount.units)
}

proof fn lowest_is_least(schedule: Schedule, count: Int, value: Amount, kg: Amount) {
  require 0 <= count <= schedule.preferences.size

  spec rounding = schedule.stages.duty
  spec lowest = schedule.lowest_duty(count, value, kg)
  claim lowest <= schedule.duty.owed(rounding, value, kg)
  claim every i in 0..count { lowest <= schedule.preferences[i].owed(rounding, value, kg) }
  claim lowest == schedule.duty.owed(rounding, value, kg)
    or any i in 0..count { lowest == schedule.preferences[i].owed(rounding, value, kg) }

  if count > 0 { lowest_is_least(schedule, count - 1, value, kg) }
}
