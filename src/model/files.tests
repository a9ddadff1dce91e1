// Writes a case as the two files that the program reads.
import ./calculation { least_to_collect, limit }
import ./cases {
  Case, Country, Currency, Duty, Kind, Levy, Rate, Relief, Stage, Terms, Threshold, cent, chosen,
  decimal,
}

pub fn rules_json(case: Case) -> Text {
  least = if case.least is none {
    ""
  } else {
    ", 'least_to_collect': {decimal(least_to_collect(case))}"
  }

  as_json("""
    <'currency': 'home', 'places': {case.places}, 'weight_tolerance_percent': {case.tolerance},
    'exchange_rates': [{case.rates[0].json(:first)}, {case.rates[1].json(:second)}],
    'spread_postage_by': '{if case.by_weight { "weight" } else { "value" }}',
    'customs_value': '{scope(case.includes_postage)}',
    'rounding': <'conversion': {case.conversion.json()}, 'duty': {case.duty.json()}
      {optional_stage("customs_value", case.customs)} {optional_stage("weight_kg", case.weight)}
      {optional_stage("amount_due", case.due)}>,
    'tariff': [{Kind.all.map(kind => kind.duty.json(kind)).join(",")}],
    'taxes': [
      <'name': 'Excise', 'percent': 0, 'by_category': <'coffee': 3, 'tobacco': 25>,
        {case.excise.json(false)}>,
      <'name': 'VAT', 'percent': 20, 'by_category': <'books': 0, 'coffee': 7>,
        {case.vat.json(case.vat_is_on_excise)}>],
    'exemptions': [{case.exemptions().map(relief => case.relief_json(relief)).join(",")}]
    {least}{case.origin_rules_json()}>
    """)
}

// `weighed` has an entry for each item, which is what the scales showed if it's been weighed.
pub fn parcel_json(case: Case, weighed: [Int?]) -> Text {
  var items = List<Text>()
  for at, item in case.items() {
    stated = match item.weight {
      :range(least, doubt) => "{least}00 to {least + 2 * doubt}00 g"
      :rough(weight) => "{weight}00 g"
    }

    scales = if weighed[at] is some(weight) { ", 'weighed': '{decimal(weight)} kg'" } else { "" }
    origin = if case.stray_at == at { ", 'origin': 'atlantis'" } else { origin_field(item.origin) }
    proved = if item.has_proof and case.origin_of(at) is not none {
      ", 'origin_proved': true"
    } else {
      ""
    }

    items.push(
      "<'description': 'x', 'category': '{case.category(at)}', 'value': {decimal(item.value * cent)}, 'weight': '{stated}'{scales}{origin}{proved}>"
    )
  }

  as_json("""
    <'gift': {case.is_gift}, 'currency': '{case.currency.name}', 'items': [{items.join(",")}],
    'postage': {decimal(case.postage * cent)}, 'postage_currency': '{case.postage_currency.name}'
    {origin_field(case.origin)}>
    """)
}

fn scope(has_postage: Bool) -> Str {
  if has_postage { "goods_and_postage" } else { "goods" }
}

// These texts have ' for ", and < and > for braces.
fn as_json(text: Str) -> Text { text.replace("'", "\"").replace("<", "\{").replace(">", "}") }

fn json_names(names: [Text]) -> Text { "[{names.map(name => "'{name}'").join(",")}]" }

fn Stage.json(self) -> Text {
  "<'to': {decimal(@step.millionths)}, 'mode': '{@direction.name}'>"
}

fn optional_stage(name: Str, stage: Stage?) -> Text {
  if stage is some(given) { ", '{name}': {given.json()}" } else { "" }
}

fn Duty.json(self, kind: Kind) -> Text {
  percent = "'percent': {@rates().0}"
  per_kg = "'per_kg': {decimal(@rates().1 * cent)}"
  rates = match self {
    :by_value(_) => percent
    :by_weight(_) => per_kg
    :both(_, _, combine) => "{percent}, {per_kg}, 'combine': '{combine.name}'"
  }

  "<'category': '{kind.name}', {rates}>"
}

fn Rate.json(self, currency: Currency) -> Text {
  "<'currency': '{currency.name}', 'foreign': {decimal(@foreign * cent)}, 'home': {decimal(@home * cent)}>"
}

fn Levy.json(self, on_excise: Bool) -> Text {
  on = chosen([
    ("goods", @on_goods),
    ("postage", @on_postage),
    ("customs_value", @on_customs_value),
    ("duty", @on_duty),
    ("Excise", on_excise),
  ])
  "'on': {json_names(on)}, 'rounding': {@stage.json()}"
}

fn Case.threshold_json(self, threshold: Threshold) -> Text {
  """
    'tested_on': '{scope(threshold.tests_postage)}',
    'figures': '{if threshold.tests_exactly { "exact" } else { "converted" }}',
    '{if threshold.limit_is_included { "at_most" } else { "below" }}': {decimal(limit(self, threshold))}
    """
}

fn Case.relief_json(self, relief: Relief) -> Text {
  """
    <'name': 'Relief', 'gifts_only': {relief.gifts_only}, {@threshold_json(relief.threshold)},
    'waives': {json_names(@waived(relief))},
    'except': {json_names(relief.except.filter_map(kind => kind).map(kind => "{kind.name}"))}>
    """
}

fn Terms.json(self) -> Text {
  tariff = Kind.all.filter_map(kind => @duties[Int(kind)].map(duty => duty.json(kind)))
  "'origins': {json_names(@origins())}, 'tariff': [{tariff.join(",")}]"
}

fn Case.origin_rules_json(self) -> Text {
  if not @lists_countries() { return "" }
  var preferences = List<Text>(), surcharges = List<Text>()
  for i, slot in @preferences {
    preference = slot else continue
    threshold =
      preference.without_proof.map(given => ", 'without_proof': <{@threshold_json(given)}>")
    preferences.push("<'name': 'Pact{i}', {preference.terms.json()}{threshold else ""}>")
  }

  for i, slot in @surcharges {
    if slot is some(terms) { surcharges.push("<'name': 'Extra{i}', {terms.json()}>") }
  }

  """
    , 'countries': ['North', 'South'], 'preferences': [{preferences.join(",")}],
    'surcharges': [{surcharges.join(",")}]
    """
}

fn origin_field(origin: Country?) -> Text {
  if origin is some(country) { ", 'origin': '{country.name}'" } else { "" }
}
