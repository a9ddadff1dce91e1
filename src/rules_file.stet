// Reads the rules file, and checks that its parts agree with each other.
import json { Json }
import ./charges { Base, Combine, Duty, Stages, Tax }
import ./figures
import ./input { invalid }
import ./money { Amount, Percent, PositiveAmount, Rounding }
import ./names { Name, NameKey, key }
import ./rules {
  Exemption, Levy, OriginTariff, Places, Preference, Rules, SpreadBy, TaxRule, smallest_unit,
}
import ./valuation { Figures, Limit, Rate, Scope, Threshold }
import ./weight { Tolerance }

data RulesFile is Json {
  currency: Name,
  places: Places = 2,
  exchange_rates: List<RateEntry> = [],
  spread_postage_by: SpreadBy,
  customs_value: Scope,
  weight_tolerance_percent: Tolerance,
  rounding: RoundingEntry,
  least_to_collect: Amount = 0,
  tariff: List<TariffEntry>,
  taxes: List<TaxEntry> = [],
  exemptions: List<ExemptionEntry> = [],
  countries: List<Name> = [],
  preferences: List<PreferenceEntry> = [],
  surcharges: List<SurchargeEntry> = [],
}

data RateEntry { currency: Name, foreign: PositiveAmount, home: PositiveAmount }

data RoundingEntry {
  conversion: Rounding,
  customs_value: Rounding = money.unrounded,
  weight_kg: Rounding = money.unrounded,
  duty: Rounding,
  amount_due: Rounding?,
}

data TariffEntry { category: Name, percent: Percent?, per_kg: Amount?, combine: Combine? }

data TaxEntry {
  name: Name,
  percent: Percent,
  by_category: Map<Text, Percent> = Map(),
  on: SomeNames,
  rounding: Rounding,
}

// This repeats a ThresholdEntry's fields, and a PreferenceEntry repeats a SurchargeEntry's. Sharing
// them by `format.Flat` would change which complaint a file with two faults gets.
data ExemptionEntry {
  name: Name,
  tested_on: Scope,
  figures: Figures,
  at_most: Amount?,
  below: Amount?,
  gifts_only: Bool = false,
  waives: SomeNames,
  except: List<Name> = [],
}

// These two have their lists checked later, so that a complaint can give the entry's name.
data SurchargeEntry { name: Name, origins: List<Text>, tariff: List<TariffEntry> }

data PreferenceEntry {
  name: Name,
  origins: List<Text>,
  tariff: List<TariffEntry>,
  without_proof: ThresholdEntry?,
}

data ThresholdEntry { tested_on: Scope, figures: Figures, at_most: Amount?, below: Amount? }

type SomeNames = List<Name> where not it.is_empty(), "can't be empty"

pub fn read(source: [u8]) -> Rules {
  claim if succeeds {
    every tax in result.taxes { tax.standard.counts_once(result.stages) }
  }

  file = input.decode<RulesFile>(source)
  stages = Stages {
    includes_postage: file.customs_value is :goods_and_postage,
    customs_value: file.rounding.customs_value,
    weight: file.rounding.weight_kg,
    duty: file.rounding.duty,
  }

  tariff = read_tariff(file.tariff, "tariff")
  taxes = read_taxes(file.taxes, tariff, stages)
  countries = read_countries(file.countries)
  file.check_origin_names(taxes)
  preferences = file.preferences.map(entry => entry.preference(countries, tariff))
  surcharges = file.surcharges.map(entry => entry.surcharge(countries, tariff))
  var exemptions = List<Exemption>()
  for entry in file.exemptions { exemptions.push(entry.exemption(taxes, surcharges, tariff)) }

  Rules {
    currency: file.currency,
    places: file.places,
    rates: file.rates(),
    spread_postage_by: file.spread_postage_by,
    weight_tolerance: file.weight_tolerance_percent,
    stages,
    due_rounding: file.due_rounding(),
    least_to_collect: file.least_to_collect,
    tariff,
    taxes,
    exemptions,
    countries,
    preferences,
    surcharges,
  }
}

fn RulesFile.rates(self) -> Map<NameKey, Rate> {
  var rates = Map.of_pairs([(key(@currency), valuation.home_rate)])
  for entry in @exchange_rates {
    if rates.has(key(entry.currency)) {
      fail invalid("exchange_rates: \"{entry.currency}\" is listed twice, or is the home currency")
    }

    rates[key(entry.currency)] = Rate {
      foreign: entry.foreign,
      home: entry.home,
      rounding: @rounding.conversion,
    }
  }

  rates
}

// The last stage, which has to leave an amount that can be paid.
fn RulesFile.due_rounding(self) -> Rounding {
  claim if succeeds { result.to.units % smallest_unit(@places).units == 0 }

  if @rounding.amount_due is some(stage) {
    @check_payable(stage, "the step of amount_due")
    return stage
  }

  @check_payable(@rounding.duty, "with no amount_due stage, the step of duty")
  for tax in @taxes {
    @check_payable(tax.rounding, "with no amount_due stage, the step of tax \"{tax.name}\"")
  }

  // Every charge is in whole units, so this leaves their sum as it is.
  Rounding { to: smallest_unit(@places), mode: :half_up }
}

fn RulesFile.check_payable(self, stage: Rounding, subject: Str) {
  unit = smallest_unit(@places)
  if stage.to.units % unit.units != 0 {
    shown = figures.amount(unit, @places)
    fail invalid("rounding: {subject} must be a multiple of {shown}, the currency's smallest unit")
  }
}

fn read_tariff(entries: [TariffEntry], place: Str) -> Map<NameKey, Duty> {
  var tariff = Map<NameKey, Duty>()
  for entry in entries {
    if tariff.has(key(entry.category)) {
      fail invalid("{place}: \"{entry.category}\" is listed twice")
    }

    tariff[key(entry.category)] = match (entry.percent, entry.per_kg, entry.combine) {
      (some(percent), none, none) => Duty { percent }
      (none, some(per_kg), none) => Duty { per_kg }
      (some(percent), some(per_kg), some(combine)) => Duty { percent, per_kg, combine }
      else =>
        fail invalid("{place}: \"{entry.category}\" needs percent, or per_kg, or both with combine")
    }
  }

  tariff
}

fn read_countries(listed: [Name]) -> List<NameKey> {
  var countries = List<NameKey>()
  for name in listed {
    if countries.has(key(name)) { fail invalid("countries: \"{name}\" is listed twice") }
    countries.push(key(name))
  }

  countries
}

fn RulesFile.check_origin_names(self, taxes: [TaxRule]) {
  named = @preferences.map(each => ("preference", each.name))
    + @surcharges.map(each => ("surcharge", each.name))
  var taken = Set<NameKey>()
  for (kind, name) in named {
    if find_base(name, taxes) is not none or not taken.add(key(name)) {
      fail invalid("{kind} \"{name}\": that name is taken")
    }
  }
}

fn PreferenceEntry.preference(
  self,
  countries: [NameKey],
  general: Map<NameKey, Duty>,
) -> Preference {
  place = "preference \"{@name}\""
  terms = read_origin_tariff(@name, @origins, @tariff, countries, general, place)
  entry = @without_proof else return Preference { terms, without_proof: none }
  subject = "{place}: without_proof"
  threshold = read_threshold(entry.tested_on, entry.figures, entry.at_most, entry.below, subject)
  Preference { terms, without_proof: threshold }
}

fn SurchargeEntry.surcharge(
  self,
  countries: [NameKey],
  general: Map<NameKey, Duty>,
) -> OriginTariff {
  read_origin_tariff(@name, @origins, @tariff, countries, general, "surcharge \"{@name}\"")
}

// The origins have to be among `countries`, and the categories in the `general` tariff.
fn read_origin_tariff(
  name: Name,
  origins: [Text],
  entries: [TariffEntry],
  countries: [NameKey],
  general: Map<NameKey, Duty>,
  place: Str,
) -> OriginTariff {
  if origins.is_empty() { fail invalid("{place}: origins can't be empty") }
  if entries.is_empty() { fail invalid("{place}: tariff can't be empty") }
  for origin in origins {
    if not countries.has(key(origin)) { fail invalid("{place}: \"{origin}\" isn't in countries") }
  }

  for entry in entries { _ = known_category(entry.category, general, place) }
  OriginTariff {
    name,
    origins: origins.map(origin => key(origin)),
    tariff: read_tariff(entries, place),
  }
}

fn read_taxes(entries: [TaxEntry], tariff: Map<NameKey, Duty>, stages: Stages) -> List<TaxRule> {
  claim if succeeds { are_read_in_order(result, entries) }
  claim if succeeds {
    every tax in result { tax.standard.counts_once(stages) }
  }

  var taxes = List<TaxRule>()
  for entry in entries { taxes.push(entry.tax_rule(taxes, tariff, stages)) }
  taxes
}

fn TaxEntry.tax_rule(
  self,
  earlier: [TaxRule],
  tariff: Map<NameKey, Duty>,
  stages: Stages,
) -> TaxRule {
  place = "tax \"{@name}\""
  if find_base(@name, earlier) is not none { fail invalid("{place}: that name is taken") }

  on = @read_bases(earlier, place)
  if counted_twice(on, stages) is some(parts) {
    fail invalid("{place}: it counts {parts} twice, once within customs_value")
  }

  TaxRule {
    name: @name,
    standard: Tax { percent: @percent, on, rounding: @rounding },
    by_category: @read_percents(tariff, place),
  }
}

fn TaxEntry.read_bases(self, earlier: [TaxRule], place: Str) -> List<Base> {
  var on = List<Base>()
  for name in @on {
    invariant every base in on { base is not :tax(at) or at < earlier.size }
    invariant every i, base in on { not on[..i].has(base) }

    base = find_base(name, earlier) else fail invalid(
      "{place}: \"{name}\" isn't goods, postage, customs_value, duty or an earlier tax"
    )

    if on.has(base) { fail invalid("{place}: \"{name}\" is listed twice") }
    on.push(base)
  }

  on
}

fn TaxEntry.read_percents(self, tariff: Map<NameKey, Duty>, place: Str) -> Map<NameKey, Percent> {
  var by_category = Map<NameKey, Percent>()
  for name, percent in @by_category {
    category = known_category(name, tariff, place)
    if by_category.has(category) { fail invalid("{place}: \"{name}\" is listed twice") }
    by_category[category] = percent
  }

  by_category
}

// The parts of the customs value that a tax is also on by themselves, if there are any.
fn counted_twice(on: [Base], stages: Stages) -> Text? {
  if not on.has(:customs_value) { return none }
  match (on.has(:goods), stages.includes_postage and on.has(:postage)) {
    (true, true) => "the goods and the postage"
    (true, false) => "the goods"
    (false, true) => "the postage"
    (false, false) => none
  }
}

// True if the taxes keep the file's order, and none is on itself or a later one.
spec fn are_read_in_order(taxes: [TaxRule], entries: [TaxEntry]) -> Bool {
  taxes.size == entries.size and every i, tax in taxes {
    tax.name == entries[i].name
      and tax.standard.percent == entries[i].percent
      and tax.standard.rounding == entries[i].rounding
      and tax.standard.can_follow(i)
  }
}

fn ExemptionEntry.exemption(
  self,
  taxes: [TaxRule],
  surcharges: [OriginTariff],
  tariff: Map<NameKey, Duty>,
) -> Exemption {
  place = "exemption \"{@name}\""
  threshold = read_threshold(@tested_on, @figures, @at_most, @below, place)
  waivable = if surcharges.is_empty() { "duty or a tax" } else { "duty, a tax or a surcharge" }
  var waives = List<Levy>(), except = List<NameKey>()
  for name in @waives {
    waives.push(match find_base(name, taxes) {
      some(:duty) => :duty
      some(:tax(at)) => :tax(at)
      else => :surcharge(
        surcharges.find_where(surcharge => key(surcharge.name) == key(name))
          else fail invalid("{place}: \"{name}\" isn't {waivable}")
      )
    })
  }

  for name in @except { except.push(known_category(name, tariff, place)) }

  Exemption { name: @name, threshold, gifts_only: @gifts_only, waives, except }
}

fn read_threshold(
  tested_on: Scope,
  figures: Figures,
  at_most: Amount?,
  below: Amount?,
  place: Str,
) -> Threshold {
  limit: Limit = match (at_most, below) {
    (some(amount), none) => :at_most(amount)
    (none, some(amount)) => :below(amount)
    else => fail invalid("{place}: it needs just one of at_most and below")
  }

  Threshold { tested_on, figures, limit }
}

fn find_base(name: Str, taxes: [TaxRule]) -> Base? {
  claim if result is some(:tax(at)) { at < taxes.size }

  wanted = key(name)
  match Str(wanted) {
    "goods" => :goods
    "postage" => :postage
    "customs_value" => :customs_value
    "duty" => :duty
    else => :tax(try taxes.find_where(tax => key(tax.name) == wanted))
  }
}

fn known_category(name: Str, tariff: Map<NameKey, Duty>, place: Str) -> NameKey {
  if not tariff.has(key(name)) { fail invalid("{place}: \"{name}\" isn't in the tariff") }
  key(name)
}
