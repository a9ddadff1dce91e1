part of charges

proof fn duty_keeps_order(schedule: Schedule, less: Charges, more: Charges) {
  require schedule.gives_duty(less), schedule.gives_duty(more)
  require less.goods == more.goods, less.weight <= more.weight
  require less.postage <= more.postage or not schedule.charges_postage()
  claim less.duty <= more.duty
  claim if less.postage <= more.postage or not schedule.stages.includes_postage {
    less.customs_value <= more.customs_value
  }

  stages = schedule.stages
  money.rounding_keeps_order(stages.weight, less.weight.units, more.weight.units, 1)

  // The duty by weight keeps its order, and so does the duty by value.
  scaling_keeps_order(
    stages.duty,
    less.charged_kg.units,
    more.charged_kg.units,
    schedule.duty.per_kg.units,
    1_000_000,
  )

  scaling_keeps_order(
    stages.duty,
    less.customs_value.units,
    more.customs_value.units,
    schedule.duty.percent.units,
    100_000_000,
  )
}

proof fn scaling_keeps_order(rounding: Rounding, less: Int, more: Int, times: Int, over: Int) {
  require 0 <= less, 0 <= times, 0 < over, less <= more or times == 0
  claim rounding.of(less * times, over) <= rounding.of(more * times, over)
}

// By induction on the taxes, since each can only be on earlier ones.
proof fn taxes_keep_order(schedule: Schedule, less: Charges, more: Charges, count: Int) {
  require schedule.gives(less), schedule.gives(more), 0 <= count <= schedule.taxes.size
  require less.goods == more.goods, less.duty <= more.duty
  require less.postage <= more.postage or not schedule.charges_postage()
  require if less.postage <= more.postage or not schedule.stages.includes_postage {
    less.customs_value <= more.customs_value
  }

  claim every i in 0..count { less.taxes[i] <= more.taxes[i] }

  if count > 0 {
    last = count - 1
    taxes_keep_order(schedule, less, more, last)
    tax_keeps_order(schedule.taxes[last], less, less.taxes[..last], more, more.taxes[..last])
  }
}

proof fn tax_keeps_order(
  tax: Tax,
  less: Charges,
  fewer: [Amount],
  more: Charges,
  greater: [Amount],
) {
  require tax.percent == 0
    or every base in tax.on { base.units_in(less, fewer) <= base.units_in(more, greater) }
  claim tax.owed(less, fewer) <= tax.owed(more, greater)
}

proof fn sums_keep_order(less: [Amount], more: [Amount]) {
  require less.size == more.size, every i in 0..less.size { less[i] <= more[i] }
  claim less.sum(amount => amount.units) <= more.sum(amount => amount.units)
}
