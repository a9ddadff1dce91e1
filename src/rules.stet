// The officer's rules, and the rates that they give an item.
import ./charges { Duty, Schedule, Stages, Tax }
import ./money { Amount, Money, Percent, PositiveAmount, Rounding }
import ./names { Name, NameKey, key }
import ./valuation { Rate, Threshold }
import ./weight { Tolerance }

pub type Places = Int where 0 <= it <= 6
pub type SpreadBy = value | weight

pub data Rules {
  currency: Name,
  places: Places,
  rates: Map<NameKey, Rate>,  // These include the home currency's.
  spread_postage_by: SpreadBy,
  weight_tolerance: Tolerance,
  stages: Stages,
  due_rounding: Rounding,
  least_to_collect: Amount,
  tariff: Map<NameKey, Duty>,
  taxes: List<TaxRule>,
  exemptions: List<Exemption>,
  countries: List<NameKey>,
  preferences: List<Preference>,
  surcharges: List<OriginTariff>,
}
  where (every i, tax in taxes { tax.standard.can_follow(i) })
    and due_rounding.to.units % smallest_unit(places).units == 0
    and (countries.size > 0 or surcharges.size == 0)

pub data TaxRule { name: Name, standard: Tax, by_category: Map<NameKey, Percent> }

// Duties for some categories, when they come from certain countries.
pub data OriginTariff { name: Name, origins: List<NameKey>, tariff: Map<NameKey, Duty> }

pub data Preference { terms: OriginTariff, without_proof: Threshold? }

// A charge that can be waived. The numbers are positions in the rules' taxes and surcharges.
pub type Levy = duty | tax(Size) | surcharge(Size)

pub data Exemption {
  name: Name,
  threshold: Threshold,
  gifts_only: Bool,
  waives: List<Levy>,
  except: List<NameKey>,
}

// All that decides an item's rates, apart from the parcel's thresholds.
pub data Profile { category: NameKey, origin: NameKey? = none, is_proved: Bool = false }

// Why an item can't be assessed.
pub type Hold = unknown_category | unlisted_origin | no_origin

pub fn Rules.is_home(self, currency: Name) -> Bool { key(currency) == key(@currency) }

pub fn smallest_unit(places: Places) -> PositiveAmount {
  claim result.units == millionths_per_unit(places)

  Money.units(Int(10).pow(6 - places))
}

pub spec fn millionths_per_unit(places: Places) -> Int {
  [1_000_000, 100_000, 10_000, 1000, 100, 10, 1][places]
}

// True if the amount is a whole number of the currency's smallest unit.
pub spec fn Rules.can_pay(self, amount: Money) -> Bool {
  amount.units % millionths_per_unit(@places) == 0
}

// True if the amount is above 0, and too little to collect.
pub spec fn Rules.is_trifle(self, amount: Money) -> Bool { 0 < amount < @least_to_collect }

pub proof fn last_stage_is_payable(rules: Rules) {
  claim every amount: Amount {
    if rules.due_rounding.may_give(amount) { rules.can_pay(amount) }
  }
}

// An item with two faults is held for its category.
pub fn Rules.hold(self, item: Profile, granted: [Exemption]) -> Hold? {
  claim (result is not none) == @holds(item, granted)

  if not @tariff.has(item.category) { return :unknown_category }
  if item.origin is some(origin) {
    return if @countries.is_empty() or @countries.has(origin) { none } else { :unlisted_origin }
  }

  for at, surcharge in @surcharges {
    if surcharge.tariff.has(item.category)
        and not is_waived(:surcharge(at), item.category, granted) {
      return :no_origin
    }
  }

  none
}

pub spec fn Rules.holds(self, item: Profile, granted: [Exemption]) -> Bool {
  not @tariff.has(item.category) or match item.origin {
    some(origin) => @countries.size > 0 and not @countries.has(origin)
    none => any i in 0..@surcharges.size {
      @surcharges[i].tariff.has(item.category)
        and not any_waives(granted, :surcharge(i), item.category)
    }
  }
}

// Returns none for an item that's held. `granted` are the exemptions that the parcel qualifies for,
// and `needs_no_proof` says for each preference whether the parcel meets its threshold.
pub fn Rules.schedule(
  self,
  item: Profile,
  granted: [Exemption],
  needs_no_proof: [Bool],
) -> Schedule? {
  require needs_no_proof.size == @preferences.size
  claim (result is none) == @holds(item, granted)
  claim if result is some(schedule) { @prescribes(schedule, item, granted, needs_no_proof) }

  if @hold(item, granted) is not none { return none }
  category = item.category
  duty = if is_waived(:duty, category, granted) { Duty {} } else { @tariff[category] }
  var taxes = List<Tax>()
  for at, rule in @taxes {
    percent: Percent = if is_waived(:tax(at), category, granted) {
      0
    } else {
      rule.percent_for(category)
    }

    taxes.push(Tax { ..rule.standard, percent })
  }

  Schedule {
    stages: @stages,
    duty,
    preferences: @preference_duties(item, granted, needs_no_proof),
    surcharges: @surcharge_duties(item, granted),
    taxes,
  }
}

fn Rules.preference_duties(
  self,
  item: Profile,
  granted: [Exemption],
  needs_no_proof: [Bool],
) -> List<Duty> {
  require needs_no_proof.size == @preferences.size
  claim result
    == if any_waives(granted, :duty, item.category) {
      []
    } else {
      @preferences_open(@preferences.size, item, needs_no_proof)
    }

  if is_waived(:duty, item.category, granted) { return [] }
  var duties = List<Duty>()
  for at, preference in @preferences {
    duty = preference.terms.duty_for(item) else continue
    if is_open(item, needs_no_proof[at]) { duties.push(duty) }
  }

  duties
}

// True if a preference that covers the item is open to it.
pub fn is_open(item: Profile, needs_no_proof: Bool) -> Bool { item.is_proved or needs_no_proof }

// The duties of those among the first `count` preferences that cover the item and are open.
pub spec fn Rules.preferences_open(
  self,
  count: Int,
  item: Profile,
  needs_no_proof: [Bool],
) -> [Duty] {
  if not (0 < count <= @preferences.size <= needs_no_proof.size) { return [] }
  terms = @preferences[count - 1].terms
  earlier = @preferences_open(count - 1, item, needs_no_proof)
  if terms.covers(item) and (item.is_proved or needs_no_proof[count - 1]) {
    earlier + [terms.tariff[item.category]]
  } else {
    earlier
  }
}

fn Rules.surcharge_duties(self, item: Profile, granted: [Exemption]) -> List<Duty> {
  claim result == @surcharges_owed(@surcharges.size, item, granted)

  var duties = List<Duty>()
  for at, surcharge in @surcharges {
    duty = surcharge.duty_for(item) else continue
    if not is_waived(:surcharge(at), item.category, granted) { duties.push(duty) }
  }

  duties
}

// The duties of those among the first `count` surcharges that cover the item and aren't waived.
pub spec fn Rules.surcharges_owed(self, count: Int, item: Profile, granted: [Exemption]) -> [Duty] {
  if not (0 < count <= @surcharges.size) { return [] }
  at = count - 1
  earlier = @surcharges_owed(at, item, granted)
  if @surcharges[at].covers(item) and not any_waives(granted, :surcharge(at), item.category) {
    earlier + [@surcharges[at].tariff[item.category]]
  } else {
    earlier
  }
}

// Returns none if this doesn't cover the item.
pub fn OriginTariff.duty_for(self, item: Profile) -> Duty? {
  claim (result is not none) == @covers(item)
  claim if result is some(duty) { duty == @tariff[item.category] }

  if @origins.has(try item.origin) { @tariff.get(item.category) } else { none }
}

pub spec fn OriginTariff.covers(self, item: Profile) -> Bool {
  item.origin is some(origin) and @origins.has(origin) and @tariff.has(item.category)
}

// True if the schedule has the item's duties, and all of the taxes in the rules' order. A general
// duty or a tax that's waived has a rate of 0, and nothing else about it changes.
pub spec fn Rules.prescribes(
  self,
  schedule: Schedule,
  item: Profile,
  granted: [Exemption],
  needs_no_proof: [Bool],
) -> Bool {
  category = item.category
  not @holds(item, granted)
    and schedule.stages == @stages
    and schedule.duty
      == if any_waives(granted, :duty, category) { Duty {} } else { @tariff[category] }
    and schedule.preferences
      == if any_waives(granted, :duty, category) {
        []
      } else {
        @preferences_open(@preferences.size, item, needs_no_proof)
      }
    and schedule.surcharges == @surcharges_owed(@surcharges.size, item, granted)
    and schedule.taxes.size == @taxes.size
    and every i in 0..@taxes.size {
      @taxes[i].prescribes(schedule.taxes[i], category, any_waives(granted, :tax(i), category))
    }
}

pub spec fn TaxRule.prescribes(self, tax: Tax, category: NameKey, is_exempt: Bool) -> Bool {
  full = if @by_category.has(category) { @by_category[category] } else { @standard.percent }
  tax.on == @standard.on
    and tax.rounding == @standard.rounding
    and tax.percent.units == if is_exempt { 0 } else { full.units }
}

// True if one and the same exemption names the charge, and doesn't leave the category out.
pub spec fn any_waives(granted: [Exemption], levy: Levy, category: NameKey) -> Bool {
  any exemption in granted {
    (any named in exemption.waives { named == levy })
      and every excepted in exemption.except { excepted != category }
  }
}

fn TaxRule.percent_for(self, category: NameKey) -> Percent {
  @by_category.get(category) else @standard.percent
}

pub fn is_waived(levy: Levy, category: NameKey, granted: [Exemption]) -> Bool {
  claim result == any_waives(granted, levy, category)

  granted.any(exemption => exemption.waives.has(levy) and not exemption.except.has(category))
}
