// The duty and taxes on one item.
import ./money { Amount, Money, Percent, Rounding }
import ./weight { Mass }

part proofs/charges

// How the parts of a duty are put together. A part that the tariff leaves out is 0.
pub type Combine = greater | sum

pub data Duty { percent: Percent = 0, per_kg: Amount = 0, combine: Combine = :greater }

// A figure that a tax is charged on. `tax` holds the position of an earlier one.
pub type Base = goods | postage | customs_value | duty | tax(Size)

pub data Tax { percent: Percent, on: List<Base>, rounding: Rounding }

// True if the tax can be worked out once this many others have been.
pub fn Tax.can_follow(self, count: Int) -> Bool {
  @on.all(base => base is not :tax(at) or at < count)
}

// True if the goods are in at most one of the figures that this tax is on, and so is the postage.
pub spec fn Tax.counts_once(self, stages: Stages) -> Bool {
  every i, one in @on {
    every other in @on[..i] {
      not (one.has_goods() and other.has_goods())
        and not (one.has_postage(stages) and other.has_postage(stages))
    }
  }
}

spec fn Base.has_goods(self) -> Bool { self is :goods | :customs_value }

spec fn Base.has_postage(self, stages: Stages) -> Bool {
  self is :postage or (self is :customs_value and stages.includes_postage)
}

// The parts of the rules that are the same for every category.
pub data Stages {
  includes_postage: Bool,  // Whether the customs value includes the item's share.
  customs_value: Rounding,
  weight: Rounding,  // Its step is in kilograms.
  duty: Rounding,
}

// The rates for one item, after any exemptions.
pub data Schedule {
  stages: Stages,
  duty: Duty,                    // The general one.
  preferences: List<Duty> = [],  // Just those that are open.
  surcharges: List<Duty> = [],
  taxes: List<Tax>,
} where every i, tax in taxes { tax.can_follow(i) }

// One item's working, from the three figures that it starts with.
pub data Charges {
  goods: Amount,
  postage: Amount,
  weight: Mass,
  customs_value: Amount,
  charged_kg: Amount,
  duty: Amount,
  taxes: List<Amount>,
  total: Amount,
}

// What one duty comes to, and the two parts that it's made of.
pub data DutyCharge { by_value: Amount, by_weight: Amount, amount: Amount }

// True if each figure follows from the earlier ones, as the rules prescribe.
pub spec fn Schedule.gives(self, charges: Charges) -> Bool {
  @gives_duty(charges) and @gives_taxes(charges)
}

pub spec fn Schedule.gives_taxes(self, charges: Charges) -> Bool {
  charges.taxes.size == @taxes.size
    and every i in 0..@taxes.size {
      charges.taxes[i].units == @taxes[i].owed(charges, charges.taxes[..i])
    }
    and charges.total.units == charges.duty.units + charges.taxes.sum(tax => tax.units)
}

pub spec fn Schedule.gives_duty(self, charges: Charges) -> Bool {
  postage = if @stages.includes_postage { charges.postage.units } else { 0 }
  charges.customs_value.units == @stages.customs_value.of(charges.goods.units + postage, 1)
    and charges.charged_kg.units == @stages.weight.of(charges.weight.units, 1)
    and charges.duty.units == @duty_on(charges.customs_value, charges.charged_kg)
}

pub spec fn Schedule.duty_on(self, value: Amount, kg: Amount) -> Int {
  @lowest_duty(@preferences.size, value, kg)
    + @surcharges.sum(duty => duty.owed(@stages.duty, value, kg))
}

// The lowest of the general duty and the first `count` preferences' duties.
pub spec fn Schedule.lowest_duty(self, count: Int, value: Amount, kg: Amount) -> Int {
  if not (0 < count <= @preferences.size) { return @duty.owed(@stages.duty, value, kg) }
  min(@lowest_duty(count - 1, value, kg), @preferences[count - 1].owed(@stages.duty, value, kg))
}

pub spec fn Duty.owed(self, rounding: Rounding, value: Amount, kg: Amount) -> Int {
  by_value = rounding.of(value.units * @percent.units, 100_000_000)
  by_weight = rounding.of(kg.units * @per_kg.units, 1_000_000)
  if @combine is :sum { by_value + by_weight } else { max(by_value, by_weight) }
}

pub spec fn Tax.owed(self, charges: Charges, earlier: [Amount]) -> Int {
  @rounding.of(@on.sum(base => base.units_in(charges, earlier)) * @percent.units, 100_000_000)
}

pub spec fn Base.units_in(self, charges: Charges, earlier: [Amount]) -> Int {
  match self {
    :goods => charges.goods.units
    :postage => charges.postage.units
    :customs_value => charges.customs_value.units
    :duty => charges.duty.units
    :tax(at) => if at < earlier.size { earlier[at].units } else { 0 }
  }
}

pub fn Schedule.charge(self, goods: Amount, postage: Amount, weight: Mass) -> Charges {
  claim if succeeds {
    result.goods == goods and result.postage == postage and result.weight == weight
  }

  claim if succeeds { @gives(result) }

  before_taxes = @charge_duty(goods, postage, weight)
  var taxes = List<Amount>()
  for at, tax in @taxes {
    invariant taxes.size == at
    invariant every i in 0..at { taxes[i].units == @taxes[i].owed(before_taxes, taxes[..i]) }

    taxes.push(tax.charge(before_taxes, taxes))
  }

  total = money.add(before_taxes.duty, money.total(taxes))
  Charges { ..before_taxes, taxes, total }
}

fn Schedule.charge_duty(self, goods: Amount, postage: Amount, weight: Mass) -> Charges {
  claim if succeeds {
    result.goods == goods and result.postage == postage and result.weight == weight
  }

  claim if succeeds { @gives_duty(result) }

  value = if @stages.includes_postage { money.add(goods, postage) } else { goods }
  customs_value = @stages.customs_value.round(value)
  charged_kg = @stages.weight.round(Money.units(weight.units))
  duty = @total_duty(customs_value, charged_kg)
  Charges { goods, postage, weight, customs_value, charged_kg, duty, taxes: [], total: duty }
}

fn Schedule.total_duty(self, value: Amount, kg: Amount) -> Amount {
  claim if succeeds { result.units == @duty_on(value, kg) }

  var lowest = @duty.charge(@stages.duty, value, kg).amount
  for at, duty in @preferences {
    invariant lowest.units == @lowest_duty(at, value, kg)

    lowest = min(lowest, duty.charge(@stages.duty, value, kg).amount)
  }

  var sum = lowest
  for duty in @surcharges {
    sum = money.add(sum, duty.charge(@stages.duty, value, kg).amount)
  }

  sum
}

// `value` is the customs value, and `kg` is the weight after its rounding.
pub fn Duty.charge(self, rounding: Rounding, value: Amount, kg: Amount) -> DutyCharge {
  claim if succeeds {
    result.by_value.units == rounding.of(value.units * @percent.units, 100_000_000)
      and result.by_weight.units == rounding.of(kg.units * @per_kg.units, 1_000_000)
      and result.amount.units == @owed(rounding, value, kg)
  }

  by_value = rounding.scale(value, @percent.units, money.whole)
  by_weight = rounding.scale(kg, @per_kg.units, Money(1).units)
  amount = match @combine {
    :greater => max(by_value, by_weight)
    :sum => money.add(by_value, by_weight)
  }

  DutyCharge { by_value, by_weight, amount }
}

fn Tax.charge(self, charges: Charges, earlier: [Amount]) -> Amount {
  claim if succeeds { result.units == @owed(charges, earlier) }

  @rounding.scale(@base(charges, earlier), @percent.units, money.whole)
}

// The amount that this tax is a percentage of.
pub fn Tax.base(self, charges: Charges, earlier: [Amount]) -> Amount {
  claim if succeeds {
    result.units == @on.sum(base => base.units_in(charges, earlier))
  }

  var sum: Amount = 0
  for base in @on {
    sum = money.add(sum, match base {
      :goods => charges.goods
      :postage => charges.postage
      :customs_value => charges.customs_value
      :duty => charges.duty
      :tax(at) => earlier[at]
    })
  }

  sum
}

// False if the item's share of the postage can't reach its duty or any of its taxes.
pub fn Schedule.charges_postage(self) -> Bool {
  has_duty_by_value = @duty.percent > 0
    or @preferences.any(duty => duty.percent > 0)
    or @surcharges.any(duty => duty.percent > 0)
  (@stages.includes_postage and has_duty_by_value)
    or @taxes.any(tax => tax.charges_postage(@stages.includes_postage))
}

fn Tax.charges_postage(self, is_in_customs_value: Bool) -> Bool {
  @percent > 0 and (@on.has(:postage) or (is_in_customs_value and @on.has(:customs_value)))
}

// A heavier item, or one with more postage, never owes less.
pub proof fn more_never_owes_less(schedule: Schedule, less: Charges, more: Charges) {
  require schedule.gives(less), schedule.gives(more)
  require less.goods == more.goods, less.weight <= more.weight
  require less.postage <= more.postage or not schedule.charges_postage()
  claim less.total <= more.total

  duty_keeps_order(schedule, less, more)
  taxes_keep_order(schedule, less, more, schedule.taxes.size)
  sums_keep_order(less.taxes, more.taxes)
}

// An item's goods, postage and weight decide all of its working.
pub proof fn figures_decide_charges(schedule: Schedule, one: Charges, other: Charges) {
  require schedule.gives(one), schedule.gives(other)
  require one.goods == other.goods, one.postage == other.postage, one.weight == other.weight
  claim one == other

  taxes_keep_order(schedule, one, other, schedule.taxes.size)
  taxes_keep_order(schedule, other, one, schedule.taxes.size)
}

// True if this is the other schedule, but for any more preferences that it has.
pub spec fn Schedule.has_choices_of(self, other: Schedule) -> Bool {
  @stages == other.stages
    and @duty == other.duty
    and @surcharges == other.surcharges
    and @taxes == other.taxes
    and every duty in other.preferences { @preferences.has(duty) }
}

// An item never owes more for having more preferences, whatever the taxes are on.
pub proof fn choice_never_costs_more(
  schedule: Schedule,
  less: Charges,
  other: Schedule,
  more: Charges,
) {
  require schedule.has_choices_of(other), schedule.gives(less), other.gives(more)
  require less.goods == more.goods, less.weight == more.weight, less.postage == more.postage
  claim less.total <= more.total

  lowest_is_least(schedule, schedule.preferences.size, less.customs_value, less.charged_kg)
  lowest_is_least(other, other.preferences.size, more.customs_value, more.charged_kg)
  taxes_keep_order(schedule, less, more, schedule.taxes.size)
}
