// Works out what a case owes, plainly and slowly.
import ./cases {
  Case, Currency, Duty, Kind, Levy, Preference, Relief, Stage, Terms, Threshold, cent, million,
}

fn Stage.apply(self, numerator: Int, denominator: Int = 1) -> Int {
  mode = Round.read(@direction.name) else panic("the names are the same")
  steps = numerator.mul_div(1, denominator * @step.millionths, mode) else panic("it's small")
  steps * @step.millionths
}

pub fn rounded(stage: Stage?, figure: Int) -> Int {
  if stage is some(given) { given.apply(figure) } else { figure }
}

pub fn convert(case: Case, cents: Int, currency: Currency) -> Int {
  if currency is :home { return cents * cent }
  case.conversion.apply(cents * cent * case.rate(currency).home, case.rate(currency).foreign)
}

pub fn home_postage(case: Case) -> Int { convert(case, case.postage, case.postage_currency) }

pub fn shares(case: Case, weights: [Int]) -> List<Int> {
  var unit = million / Int(10).pow(case.places)
  while home_postage(case) % unit != 0 { unit /= 10 }
  units = home_postage(case) / unit

  var measures = if case.by_weight {
    copy weights
  } else {
    case.items().map(item => Int(item.value))
  }

  if measures.sum() == 0 { measures = measures.map(_ => 1) }
  whole = measures.sum()
  var shares = measures.map(measure => units * measure / whole)
  var lost = measures.map(measure => units * measure % whole)
  while shares.sum() < units {
    at = lost.find(lost.max() else panic("there's an item")) else panic("it's there")
    shares[at] += 1
    lost[at] = -1
  }

  shares.map(share => share * unit)
}

// The value that a threshold is tested on, as a numerator and a denominator.
pub fn tested(case: Case, threshold: Threshold) -> (Int, Int) {
  var amounts = case.items().map(item => (Int(item.value), case.currency))
  if threshold.tests_postage { amounts.push((case.postage, case.postage_currency)) }
  if not threshold.tests_exactly {
    return (amounts.sum(((cents, currency)) => convert(case, cents, currency)), 1)
  }

  common = case.rates[0].foreign * case.rates[1].foreign
  sum = amounts.sum(
    ((cents, currency)) => cents * cent * case.rate(currency).home
      * (common / case.rate(currency).foreign)
  )
  (sum, common)
}

pub fn limit(case: Case, threshold: Threshold) -> Int {
  (value, over) = tested(case, threshold)
  max(value / over / cent + threshold.nudge, 0) * cent
}

pub fn meets(case: Case, threshold: Threshold) -> Bool {
  (value, over) = tested(case, threshold)
  value < limit(case, threshold) * over
    or (threshold.limit_is_included and value == limit(case, threshold) * over)
}

fn grants(case: Case, relief: Relief) -> Bool {
  (case.is_gift or not relief.gifts_only) and meets(case, relief.threshold)
}

pub fn waives(case: Case, charge: Str, kind: Kind) -> Bool {
  case.exemptions().any(
    relief => grants(case, relief)
      and case.waived(relief).has(charge)
      and not relief.except.has(some(kind))
  )
}

pub fn has_unknown_origin(case: Case, at: Int) -> Bool {
  if case.stray_at == at { return case.lists_countries() }
  kind = case.items()[at].kind
  case.origin_of(at) is none and any i in 0..2 {
    case.surcharges[i] is some(terms)
      and terms.duties[Int(kind)] is not none
      and not waives(case, "Extra{i}", kind)
  }
}

fn holds(case: Case, at: Int) -> Bool { case.unknown_at == at or has_unknown_origin(case, at) }

pub fn is_held(case: Case) -> Bool { case.positions().any(at => holds(case, at)) }

// The duty that these terms give the item, if they cover it.
pub fn duty_under(case: Case, terms: Terms?, at: Int) -> Duty? {
  given = try terms
  if not given.origins().has(try case.origin_of(at)) { return none }
  given.duties[Int(case.items()[at].kind)]
}

pub fn is_open(case: Case, preference: Preference, at: Int) -> Bool {
  case.items()[at].has_proof
    or (preference.without_proof is some(threshold) and meets(case, threshold))
}

// What a duty comes to by value, by weight, and in all.
pub fn duty_parts(case: Case, duty: Duty, customs: Int, charged_weight: Int) -> (Int, Int, Int) {
  (percent, cents_per_kg) = duty.rates()
  by_value = case.duty.apply(customs * percent, 100)
  by_weight = case.duty.apply(charged_weight * cents_per_kg, 100)
  in_all = if duty.combine() is :sum { by_value + by_weight } else { max(by_value, by_weight) }
  (by_value, by_weight, in_all)
}

fn item_duty(case: Case, at: Int, customs: Int, charged_weight: Int) -> Int {
  kind = case.items()[at].kind
  var choices: List<Duty> = [kind.duty], extras = List<Duty>()
  for slot in case.preferences {
    preference = slot else continue
    if duty_under(case, preference.terms, at) is some(duty) and is_open(case, preference, at) {
      choices.push(duty)
    }
  }

  for i, terms in case.surcharges {
    if duty_under(case, terms, at) is some(duty) and not waives(case, "Extra{i}", kind) {
      extras.push(duty)
    }
  }

  lowest = choices.map(duty => duty_parts(case, duty, customs, charged_weight).2).sorted()[0]
  extra = extras.sum(duty => duty_parts(case, duty, customs, charged_weight).2)
  if waives(case, "duty", kind) { extra } else { lowest + extra }
}

// One item's figures.
pub data Working {
  goods: Int,
  share: Int,
  customs: Int,
  charged_weight: Int,
  duty: Int,
  excise_base: Int = 0,
  excise: Int = 0,
  vat_base: Int = 0,
  vat: Int = 0,
}

pub fn Working.total(self) -> Int { @duty + @excise + @vat }

pub fn tax_base(levy: Levy, item: Working) -> Int {
  Int(levy.on_goods) * item.goods
    + Int(levy.on_postage) * item.share
    + Int(levy.on_customs_value) * item.customs
    + Int(levy.on_duty) * item.duty
}

fn working(case: Case, at: Int, share: Int, weight: Int) -> Working {
  item = case.items()[at]
  kind = item.kind
  goods = convert(case, item.value, case.currency)
  customs = rounded(case.customs, goods + if case.includes_postage { share } else { 0 })
  charged_weight = rounded(case.weight, weight)
  duty = item_duty(case, at, customs, charged_weight)

  var found = Working { goods, share, customs, charged_weight, duty }
  found.excise_base = tax_base(case.excise, found)
  if not waives(case, "Excise", kind) {
    found.excise = case.excise.stage.apply(found.excise_base * kind.excise, 100)
  }

  found.vat_base = tax_base(case.vat, found) + Int(case.vat_is_on_excise) * found.excise
  if not waives(case, "VAT", kind) {
    found.vat = case.vat.stage.apply(found.vat_base * kind.vat, 100)
  }

  found
}

pub fn workings(case: Case, weights: [Int]) -> List<Working> {
  shares = shares(case, weights)
  List.filled_by(shares.size, at => working(case, at, shares[at], weights[at]))
}

fn comes_to(case: Case, weights: [Int]) -> Int {
  rounded(case.due, workings(case, weights).sum(item => item.total()))
}

pub fn least_to_collect(case: Case) -> Int {
  least = case.least else return 0
  max(comes_to(case, case.items().map(item => case.range(item)[Int(least.near)])) + least.nudge, 0)
}

pub fn is_trifling(case: Case, amount: Int) -> Bool { 0 < amount < least_to_collect(case) }

pub fn amount_due(case: Case, weights: [Int]) -> Int {
  amount = comes_to(case, weights)
  if is_trifling(case, amount) { 0 } else { amount }
}

// What's due if this item is at its lightest, and at its heaviest, with the others as stated.
pub fn trial(case: Case, at: Int) -> (Int, Int) {
  range = case.range(case.items()[at])
  var light = case.middles(), heavy = case.middles()
  light[at] = range[0]
  heavy[at] = range[2]
  (amount_due(case, light), amount_due(case, heavy))
}

pub fn matters_alone(case: Case, at: Int) -> Bool {
  due = amount_due(case, case.middles())
  trial(case, at) != (due, due)
}
