// The officer's rules, and the rates that they give an item.
import ./charges { Duty, Schedule, Stages, Tax }
import ./money { Amount, Money, Percent, PositiveAmount, Rounding }
import ./names { Name, NameKey }
import ./valuation { Rate, Threshold }
import ./weight { Tolerance }

pub type Places = Int where 0 <= it <= 6
pub type SpreadBy = value | weight

pub data Rules {
  currency: Name,
  places: Places,
  rates: Map<NameKey, Rate>,  // These include the home currency's.
  spread_postage_by: SpreadBy,
  weight_tolerance: Tolerance,
  stages: Stages,
  due_rounding: Rounding,
  tariff: Map<NameKey, Duty>,
  taxes: List<TaxRule>,
  exemptions: List<Exemption>,
  countries: List<NameKey>,
}
  where (every i, tax in taxes { tax.standard.can_follow(i) })
    and due_rounding.to.units % smallest_unit(places).units == 0

pub data TaxRule { name: Name, standard: Tax, by_category: Map<NameKey, Percent> }

// A charge that can be waived. `tax` holds a position in the rules' taxes.
pub type Levy = duty | tax(Size)

pub data Exemption {
  name: Name,
  threshold: Threshold,
  gifts_only: Bool,
  waives: List<Levy>,
  except: List<NameKey>,
}

// All that decides an item's rates, apart from the parcel's thresholds.
pub data Profile { category: NameKey, origin: NameKey? = none }

// Why an item can't be assessed.
pub type Hold = unknown_category | unlisted_origin

pub fn smallest_unit(places: Places) -> PositiveAmount {
  claim result.units == millionths_per_unit(places)

  Money.units(Int(10).pow(6 - places))
}

pub spec fn millionths_per_unit(places: Places) -> Int {
  [1_000_000, 100_000, 10_000, 1000, 100, 10, 1][places]
}

// True if the amount is a whole number of the currency's smallest unit.
pub spec fn Rules.can_pay(self, amount: Money) -> Bool {
  amount.units % millionths_per_unit(@places) == 0
}

pub proof fn last_stage_is_payable(rules: Rules) {
  claim every amount: Amount {
    if rules.due_rounding.may_give(amount) { rules.can_pay(amount) }
  }
}

// An item with two faults is held for its category.
pub fn Rules.hold(self, item: Profile) -> Hold? {
  claim (result is not none) == @holds(item)

  if not @tariff.has(item.category) { return :unknown_category }
  origin = try item.origin
  if @countries.is_empty() or @countries.has(origin) { none } else { :unlisted_origin }
}

pub spec fn Rules.holds(self, item: Profile) -> Bool {
  not @tariff.has(item.category)
    or (item.origin is some(origin) and @countries.size > 0 and not @countries.has(origin))
}

// Returns none for an item that's held. `granted` are the exemptions that the parcel qualifies for.
pub fn Rules.schedule(self, item: Profile, granted: [Exemption]) -> Schedule? {
  claim (result is none) == @holds(item)
  claim if result is some(schedule) { @prescribes(schedule, item, granted) }

  if @hold(item) is not none { return none }
  category = item.category
  duty = if is_waived(:duty, category, granted) { Duty {} } else { @tariff[category] }
  var taxes = List<Tax>()
  for at, rule in @taxes {
    percent: Percent = if is_waived(:tax(at), category, granted) {
      0
    } else {
      rule.percent_for(category)
    }

    taxes.push(Tax { ..rule.standard, percent })
  }

  Schedule { stages: @stages, duty, taxes }
}

// True if the schedule has the category's duty, and all of the taxes in the rules' order. A charge
// that's waived has a rate of 0, and nothing else about it changes.
pub spec fn Rules.prescribes(
  self,
  schedule: Schedule,
  item: Profile,
  granted: [Exemption],
) -> Bool {
  category = item.category
  @tariff.has(category)
    and schedule.stages == @stages
    and schedule.duty
      == if any_waives(granted, :duty, category) { Duty {} } else { @tariff[category] }
    and schedule.taxes.size == @taxes.size
    and every i in 0..@taxes.size {
      @taxes[i].prescribes(schedule.taxes[i], category, any_waives(granted, :tax(i), category))
    }
}

pub spec fn TaxRule.prescribes(self, tax: Tax, category: NameKey, is_exempt: Bool) -> Bool {
  full = if @by_category.has(category) { @by_category[category] } else { @standard.percent }
  tax.on == @standard.on
    and tax.rounding == @standard.rounding
    and tax.percent.units == if is_exempt { 0 } else { full.units }
}

// True if one and the same exemption names the charge, and doesn't leave the category out.
pub spec fn any_waives(granted: [Exemption], levy: Levy, category: NameKey) -> Bool {
  any exemption in granted {
    (any named in exemption.waives { named == levy })
      and every excepted in exemption.except { excepted != category }
  }
}

fn TaxRule.percent_for(self, category: NameKey) -> Percent {
  @by_category.get(category) else @standard.percent
}

pub fn is_waived(levy: Levy, category: NameKey, granted: [Exemption]) -> Bool {
  claim result == any_waives(granted, levy, category)

  granted.any(exemption => exemption.waives.has(levy) and not exemption.except.has(category))
}
