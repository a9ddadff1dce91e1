// Compares the program, from its two files to its worksheet, with a plain model that counts in
// millionths of a currency and in milligrams. The model calls nothing of the program's.
import ./assessment
import ./model/calculation {
  Working, amount_due, convert, duty_parts, duty_under, has_unknown_origin, home_postage, is_held,
  is_open, is_trifling, least_to_collect, limit, matters_alone, meets, rounded, shares, tax_base,
  tested, trial, waives, workings,
}
import ./model/cases {
  Case, Country, Currency, Duty, Kind, Least, Levy, Rate, Relief, Stage, Step, Terms, Threshold,
  cent, chosen, decimal, million,
}
import ./parcel_file
import ./report { Worksheet }
import ./rules_file

fn scope(has_postage: Bool) -> Str {
  if has_postage { "goods_and_postage" } else { "goods" }
}

// These texts have ' for ", and < and > for braces.
fn as_json(text: Str) -> Text { text.replace("'", "\"").replace("<", "\{").replace(">", "}") }

fn json_names(names: [Text]) -> Text { "[{names.map(name => "'{name}'").join(",")}]" }

fn Stage.json(self) -> Text {
  "<'to': {decimal(@step.millionths)}, 'mode': '{@direction.name}'>"
}

fn optional_stage(name: Str, stage: Stage?) -> Text {
  if stage is some(given) { ", '{name}': {given.json()}" } else { "" }
}

fn Duty.json(self, kind: Kind) -> Text {
  percent = "'percent': {@rates().0}"
  per_kg = "'per_kg': {decimal(@rates().1 * cent)}"
  rates = match self {
    :by_value(_) => percent
    :by_weight(_) => per_kg
    :both(_, _, combine) => "{percent}, {per_kg}, 'combine': '{combine.name}'"
  }

  "<'category': '{kind.name}', {rates}>"
}

fn Rate.json(self, currency: Currency) -> Text {
  "<'currency': '{currency.name}', 'foreign': {decimal(@foreign * cent)}, 'home': {decimal(@home * cent)}>"
}

fn Levy.json(self, on_excise: Bool) -> Text {
  on = chosen([
    ("goods", @on_goods),
    ("postage", @on_postage),
    ("customs_value", @on_customs_value),
    ("duty", @on_duty),
    ("Excise", on_excise),
  ])
  "'on': {json_names(on)}, 'rounding': {@stage.json()}"
}

fn Case.threshold_json(self, threshold: Threshold) -> Text {
  """
    'tested_on': '{scope(threshold.tests_postage)}',
    'figures': '{if threshold.tests_exactly { "exact" } else { "converted" }}',
    '{if threshold.limit_is_included { "at_most" } else { "below" }}': {decimal(limit(self, threshold))}
    """
}

fn Case.relief_json(self, relief: Relief) -> Text {
  """
    <'name': 'Relief', 'gifts_only': {relief.gifts_only}, {@threshold_json(relief.threshold)},
    'waives': {json_names(@waived(relief))},
    'except': {json_names(relief.except.filter_map(kind => kind).map(kind => "{kind.name}"))}>
    """
}

fn Case.rules_json(self) -> Text {
  least = if @least is none {
    ""
  } else {
    ", 'least_to_collect': {decimal(least_to_collect(self))}"
  }

  as_json("""
    <'currency': 'home', 'places': {@places}, 'weight_tolerance_percent': {@tolerance},
    'exchange_rates': [{@rates[0].json(:first)}, {@rates[1].json(:second)}],
    'spread_postage_by': '{if @by_weight { "weight" } else { "value" }}',
    'customs_value': '{scope(@includes_postage)}',
    'rounding': <'conversion': {@conversion.json()}, 'duty': {@duty.json()}
      {optional_stage("customs_value", @customs)} {optional_stage("weight_kg", @weight)}
      {optional_stage("amount_due", @due)}>,
    'tariff': [{Kind.all.map(kind => kind.duty.json(kind)).join(",")}],
    'taxes': [
      <'name': 'Excise', 'percent': 0, 'by_category': <'coffee': 3, 'tobacco': 25>,
        {@excise.json(false)}>,
      <'name': 'VAT', 'percent': 20, 'by_category': <'books': 0, 'coffee': 7>,
        {@vat.json(@vat_is_on_excise)}>],
    'exemptions': [{@exemptions().map(relief => @relief_json(relief)).join(",")}]
    {least}{@origin_rules_json()}>
    """)
}

fn Terms.json(self) -> Text {
  tariff = Kind.all.filter_map(kind => @duties[Int(kind)].map(duty => duty.json(kind)))
  "'origins': {json_names(@origins())}, 'tariff': [{tariff.join(",")}]"
}

fn Case.origin_rules_json(self) -> Text {
  if not @lists_countries() { return "" }
  var preferences = List<Text>(), surcharges = List<Text>()
  for i, slot in @preferences {
    preference = slot else continue
    threshold =
      preference.without_proof.map(given => ", 'without_proof': <{@threshold_json(given)}>")
    preferences.push("<'name': 'Pact{i}', {preference.terms.json()}{threshold else ""}>")
  }

  for i, slot in @surcharges {
    if slot is some(terms) { surcharges.push("<'name': 'Extra{i}', {terms.json()}>") }
  }

  """
    , 'countries': ['North', 'South'], 'preferences': [{preferences.join(",")}],
    'surcharges': [{surcharges.join(",")}]
    """
}

fn origin_field(origin: Country?) -> Text {
  if origin is some(country) { ", 'origin': '{country.name}'" } else { "" }
}

fn Case.parcel_json(self, weighed: [Int?]) -> Text {
  var items = List<Text>()
  for at, item in @items() {
    stated = match item.weight {
      :range(least, doubt) => "{least}00 to {least + 2 * doubt}00 g"
      :rough(weight) => "{weight}00 g"
    }

    scales = if weighed[at] is some(weight) { ", 'weighed': '{decimal(weight)} kg'" } else { "" }
    origin = if @stray_at == at { ", 'origin': 'atlantis'" } else { origin_field(item.origin) }
    proved = if item.has_proof and @origin_of(at) is not none {
      ", 'origin_proved': true"
    } else {
      ""
    }

    items.push(
      "<'description': 'x', 'category': '{@category(at)}', 'value': {decimal(item.value * cent)}, 'weight': '{stated}'{scales}{origin}{proved}>"
    )
  }

  as_json("""
    <'gift': {@is_gift}, 'currency': '{@currency.name}', 'items': [{items.join(",")}],
    'postage': {decimal(@postage * cent)}, 'postage_currency': '{@postage_currency.name}'
    {origin_field(@origin)}>
    """)
}

// Why the rules are refused, which is empty if they aren't.
fn Case.complaint(self) -> Text {
  _ = rules_file.read(@rules_json()) catch e { return e.message }
  ""
}

fn Case.worksheet(self, weighed: [Int?]) -> Text {
  rules = rules_file.read(@rules_json())
  declared = parcel_file.read(@parcel_json(weighed), rules)
  assessed = assessment.assess(rules, declared)
  Worksheet { rules, parcel: declared, assessment: assessed }.text()
}

// The amount that follows each `label` on a worksheet.
fn amounts_after(label: Str, sheet: Str) -> List<Int> {
  sheet.split_text(label).list()[1..].map(rest => {
    word = rest.words().first() else panic("an amount follows")
    (whole, digits) = word.trim_chars(ascii_set(",.")).cut('.')
    "{whole}{(digits else "").pad_end(6, '0')}".to_int() else panic("it's an amount")
  })
}

// What follows writes the worksheet from the model's figures, with one space between columns.

fn Case.amount(self, millionths: Int) -> Text { decimal(millionths, @places) }

fn foreign(cents: Int) -> Text {
  decimal(cents * cent, if cents % 100 == 0 { 0 } else { 2 })
}

fn Case.conversion_text(self, cents: Int, currency: Currency, converted: Int) -> Text {
  home = "{@amount(converted)} home"
  if currency is :home { return home }
  rate = "{foreign(@rate(currency).foreign)} {currency.name} = {foreign(@rate(currency).home)} home"
  "{foreign(cents)} {currency.name} is {home} ({rate})"
}

fn Case.verdict(self, relief: Relief) -> Text {
  if relief.gifts_only and not @is_gift { return "not granted, as the parcel isn't a gift" }
  @threshold_verdict(relief.threshold)
}

fn Case.threshold_verdict(self, threshold: Threshold) -> Text {
  (value, over) = tested(self, threshold)
  shown = if value % over == 0 { @amount(value / over) } else { decimal(value / over, 6) + "..." }
  (answer, comparison) = match (meets(self, threshold), threshold.limit_is_included) {
    (true, true) => ("granted", "at most")
    (true, false) => ("granted", "below")
    (false, true) => ("not granted", "above")
    (false, false) => ("not granted", "not below")
  }

  figures = if threshold.tests_exactly { "exact" } else { "converted" }
  of = if threshold.tests_postage { "goods and postage" } else { "goods" }
  "{answer}, as the {figures} value of {of}, {shown}, is {comparison} {@amount(limit(self, threshold))}"
}

fn Case.heading(self) -> List<Text> {
  declared = @items().sum(item => item.value)
  converted = @items().sum(item => convert(self, item.value, @currency))
  measure = if @by_weight { "weight" } else { "value" }
  lines: List<Text> = [
    "Parcel",
    "Goods: {@conversion_text(declared, @currency, converted)}",
    "Postage: {@conversion_text(@postage, @postage_currency, home_postage(self))}, spread by {measure}",
  ]

  lines
    + @exemptions().map(relief => "Exemption \"Relief\": {@verdict(relief)}")
    + @preference_verdicts()
}

fn Case.preference_verdicts(self) -> List<Text> {
  workings = workings(self, @middles())
  rows = @positions().flat_map(at => @item_rows(at, workings[at]))
  var lines = List<Text>()
  for i, preference in @preferences {
    if preference?.without_proof is some(threshold)
        and rows.any(row => row.starts_with("Pact{i}")) {
      lines.push("Preference \"Pact{i}\" without proof: {@threshold_verdict(threshold)}")
    }
  }

  lines
}

fn Case.item_rows(self, at: Int, figures: Working) -> List<Text> {
  item = @items()[at]
  range = @range(item)
  about = if range[0] < range[2] { "about " } else { "" }
  declared = if @currency is :home { "" } else { "{foreign(item.value)} {@currency.name} " }
  from = if @origin_of(at) is some(origin) { "from {origin}, " } else { "" }
  var rows: List<Text> = [
    "{at + 1}. x ({@category(at)}, {from}{about}{decimal(range[1])} kg)",
    "Goods {declared}{@amount(figures.goods)}",
    "Postage share {@amount(figures.share)}",
  ]

  if @unknown_at == at { return rows + ["Duty and taxes unknown category held"] }
  if has_unknown_origin(self, at) { return rows + ["Duty and taxes unknown origin held"] }
  kind = item.kind
  rows.push("Customs value {@amount(figures.customs)}")
  rows.append(@duty_rows(at, figures))
  rows + [
    @charge_row("Excise", kind, "{kind.excise}% of {@amount(figures.excise_base)}", figures.excise),
    @charge_row("VAT", kind, "{kind.vat}% of {@amount(figures.vat_base)}", figures.vat),
    "Item's charges {@amount(figures.total())}",
  ]
}

fn Case.charge_row(self, label: Str, kind: Kind, working: Str, charge: Int) -> Text {
  is_waived = waives(self, label, kind)
  "{label} {if is_waived { "exempt" } else { working }} {@amount(charge)}"
}

fn Case.duty_rows(self, at: Int, figures: Working) -> List<Text> {
  kind = @items()[at].kind
  var rows = List<Text>()
  for i, slot in @preferences {
    preference = slot else continue
    if duty_under(self, preference.terms, at) is some(duty) and not waives(self, "duty", kind) {
      text = if is_open(self, preference, at) {
        @duty_text(duty, figures)
      } else {
        "no proof of origin refused"
      }

      rows.push("Pact{i} {text}")
    }
  }

  exempt = "exempt {@amount(0)}"
  for i, terms in @surcharges {
    duty = duty_under(self, terms, at) else continue
    rows.push(
      "Extra{i} {if waives(self, "Extra{i}", kind) { exempt } else { @duty_text(duty, figures) }}"
    )
  }

  general = if waives(self, "duty", kind) { exempt } else { @duty_text(kind.duty, figures) }
  if rows.is_empty() { return ["Duty {general}"] }
  rows.insert(0, "General duty {general}")
  rows + ["Duty {@amount(figures.duty)}"]
}

// A duty's working, and its amount.
fn Case.duty_text(self, duty: Duty, figures: Working) -> Text {
  (on_value, on_weight, charge) = duty_parts(self, duty, figures.customs, figures.charged_weight)
  (percent, cents_per_kg) = duty.rates()
  by_value = "{percent}% of {@amount(figures.customs)}"
  by_weight = "{decimal(figures.charged_weight)} kg at {@amount(cents_per_kg * cent)}"
  working = match (percent, cents_per_kg) {
    (_, 0) => by_value
    (0, _) => by_weight
    else => "{duty.combine().name} of {@amount(on_value)} ({by_value}) and {@amount(on_weight)} ({by_weight})"
  }

  "{working} {@amount(charge)}"
}

fn Case.total_rows(self, workings: [Working]) -> List<Text> {
  sum = workings.sum(item => item.total())
  var rows: List<Text> = [
    "Totals",
    "Duty {@amount(workings.sum(item => item.duty))}",
    "Excise {@amount(workings.sum(item => item.excise))}",
    "VAT {@amount(workings.sum(item => item.vat))}",
    "All charges {@amount(sum)}",
  ]

  if @due is some(stage) and rounded(stage, sum) != sum {
    mode = stage.direction.name.replace("_", " ")
    rows.push("Rounded {mode}, to {@amount(stage.step.millionths)} {@amount(rounded(stage, sum))}")
  }

  if is_trifling(self, rounded(@due, sum)) {
    rows.push("Not collected below {@amount(least_to_collect(self))} {@amount(0)}")
  }

  rows
}

// The advice may err toward weighing, so the model doesn't decide it. It's read from the worksheet,
// and the tests judge it by trying weights.
data Advice { picked: List<Int>, least: Int, most: Int }

fn Case.advice_on(self, sheet: Str) -> Advice? {
  (_, notice) = sheet.cut_text("WEIGH THESE ITEMS.")
  text = try notice
  Advice {
    picked: @positions().filter(at => text.contains("  {at + 1}. x")),
    least: amounts_after("at least", text)[0],
    most: amounts_after("at most", text)[0],
  }
}

fn Case.weighing_notice(self, advice: Advice) -> List<Text> {
  var lines: List<Text> = [
    "Provisional amount: {@amount(amount_due(self, @middles()))} home",
    "WEIGH THESE ITEMS. The amount due is at least {@amount(advice.least)}, and at most {@amount(advice.most)}.",
    "Item Could weigh Due if lightest Due if heaviest",
  ]

  for at in advice.picked.sorted_by(each => -(trial(self, each).1 - trial(self, each).0).abs()) {
    range = @range(@items()[at])
    (light, heavy) = trial(self, at)
    mark = if matters_alone(self, at) { "" } else { " *" }
    lines.push(
      "{at + 1}. x {decimal(range[0])} kg to {decimal(range[2])} kg {@amount(light)} {@amount(heavy)}{mark}"
    )
  }

  lines.push("Each row has the other items at their stated weights.")
  if not advice.picked.all(at => matters_alone(self, at)) {
    lines.push("* Neither end changes the amount alone, but a change can't be ruled out.")
  }

  lines
}

fn Case.held_notice(self) -> List<Text> {
  var lines = List<Text>()
  if @unknown_at is some(at) and at < @items().size {
    lines.push("HELD FOR REVIEW. No amount is assessed until every category is in the tariff.")
    lines.push("{at + 1}. x: \"toys\" isn't in the tariff")
  }

  for i, at in @positions().filter(each => has_unknown_origin(self, each) and @unknown_at != each) {
    if i == 0 {
      lines.push("HELD FOR REVIEW. No amount is assessed until these origins are known.")
    }

    fault = if @stray_at == at { `"atlantis" isn't a listed country` } else { "no origin is given" }
    lines.push("{at + 1}. x: {fault}")
  }

  lines
}

fn Case.expected_lines(self, advice: Advice?) -> List<Text> {
  workings = workings(self, @middles())
  var lines = @heading()
  for at, figures in workings { lines.append(@item_rows(at, figures)) }

  if is_held(self) { return lines + @held_notice() }
  lines.append(@total_rows(workings))
  if advice is some(given) { return lines + @weighing_notice(given) }
  lines.push("Amount due: {@amount(amount_due(self, @middles()))} home")
  if @weighings().size > 1 {
    lines.push("No weights within the stated ranges would change it.")
  }

  lines
}

// A drawn case often has rules that are refused, or a parcel that's held or owes too little to
// collect. So the tests of worksheets each try every variant that one of these two gives.

// Cases that get a worksheet, whether held or not. Without its least amount, a case gets more
// advice. Without its origins, it has the plainer files that most officers use.
fn Case.each_assessed(self) -> Case {
  each(self, @without_least(), @without_origins(), @cleared(), @cleared().without_least())
    .made_valid()
}

// The same, for the tests of the advice, which a held parcel doesn't get.
fn Case.each_billed(self) -> Case {
  each(self, @without_least(), @without_origins()).made_valid().cleared()
}

// The same case with nothing to hold it.
fn Case.cleared(self) -> Case {
  case = Case { ..self, unknown_at: none, stray_at: none }
  if is_held(case) { Case { ..case, origin: :north } } else { case }
}

// The same case, with none of the fields for origins in its files.
fn Case.without_origins(self) -> Case {
  var case = Case {
    ..self,
    stray_at: none,
    origin: none,
    always_lists_countries: false,
    preferences: [none, none, none],
    surcharges: [none, none],
  }

  case.first.origin = none
  for edit other in case.others {
    if edit other is some(item) { item.origin = none }
  }

  case
}

// The same case with no least amount.
fn Case.without_least(self) -> Case { Case { ..self, least: none } }

// The steps that the amount due is made of have to be whole units of the currency.
fn Case.is_payable(self) -> Bool {
  steps: List<Step> = if @due is some(stage) {
    [stage.step]
  } else {
    [@duty.step, @excise.stage.step, @vat.stage.step]
  }

  steps.all(step => step.millionths * Int(10).pow(@places) % million == 0)
}

// The same case, with more places if its rules would be refused for too few.
fn Case.made_payable(self) -> Case {
  var case = copy self
  while not case.is_payable() { case.places += 1 }
  case
}

// The same case, with no tax on a part of the customs value as well as on the whole.
fn Case.counted_once(self) -> Case {
  Case {
    ..self,
    excise: @excise.counted_once(@includes_postage),
    vat: @vat.counted_once(@includes_postage),
  }
}

fn Levy.counted_once(self, includes_postage: Bool) -> Levy {
  if not @on_customs_value { return self }
  Levy { ..self, on_goods: false, on_postage: @on_postage and not includes_postage }
}

fn Case.made_valid(self) -> Case { @counted_once().made_payable() }

test "rules are refused just when an amount due might not be payable" (drawn: Case) {
  for case in [drawn, Case { ..drawn, due: none }] {
    // The other fault that's drawn is mended, so that it can't hide this one.
    complaint = case.counted_once().complaint()
    expect if case.is_payable() { complaint == "" } else { complaint.contains("amount_due") }
  }
}

test "rules are refused just when a tax's base would grow faster than the goods or the postage" (
  drawn: Case,
) {
  // Only the steps are mended, so that the taxes are the one thing that can be refused.
  case = drawn.made_payable()
  goods = Working { goods: 1, share: 0, customs: 1, charged_weight: 0, duty: 0 }
  postage = Working { ..goods, goods: 0, share: 1, customs: Int(case.includes_postage) }
  faults = [("Excise", case.excise), ("VAT", case.vat)].filter_map(((name, levy)) => {
    twice = chosen([
      ("the goods", tax_base(levy, goods) > 1),
      ("the postage", tax_base(levy, postage) > 1),
    ])
    if twice.is_empty() { return none }
    some("tax \"{name}\": it counts {twice.join(" and ")} twice, once within customs_value")
  })

  expect case.complaint() == (faults.first() else "")
}

test "every line of the worksheet matches the model's" (drawn: Case) {
  case = drawn.each_assessed()
  sheet = case.worksheet(List.filled(case.items().size, none))
  lines =
    sheet.lines().filter(line => not line.is_empty()).map(line => line.words().list().join(" "))
  expect lines == case.expected_lines(case.advice_on(sheet))
}

test "an item that matters alone is picked out, and one whose weight is known isn't" (drawn: Case) {
  case = drawn.each_billed()
  picked = case.advice_on(case.worksheet(List.filled(case.items().size, none)))?.picked else []
  for at, item in case.items() {
    if matters_alone(case, at) { expect picked.has(at) }
    if case.range(item)[0] == case.range(item)[2] { expect not picked.has(at) }
  }
}

test "the shares and the amount match the model's" (drawn: Case) {
  case = drawn.each_assessed()
  middles = case.middles()
  sheet = case.worksheet(List.filled(middles.size, none))
  expect amounts_after("Postage share", sheet) == shares(case, middles)

  amounts = amounts_after("Provisional amount:", sheet) + amounts_after("Amount due:", sheet)
  expect sheet.contains("HELD FOR REVIEW") == is_held(case)
  if is_held(case) {
    expect amounts.is_empty()
  } else {
    expect amounts == [amount_due(case, middles)]
  }
}

test "weighing what's picked out settles the amount, inside the range that was printed" (
  drawn: Case,
  pick: u16,
) {
  case = drawn.each_billed()
  count = case.items().size
  sheet = case.worksheet(List.filled(count, none))
  advice = case.advice_on(sheet)
  is_picked = List.filled_by(count, at => advice is some(given) and given.picked.has(at))

  weighings = case.weighings()
  truth = weighings[Int(pick) % weighings.size]
  settled =
    case.worksheet(List.filled_by(count, at => if is_picked[at] { some(truth[at]) } else { none }))
  expect amounts_after("Amount due:", settled) == [amount_due(case, truth)]

  dues = weighings.map(weights => amount_due(case, weights))
  if advice is some(given) {
    expect dues.all(due => given.least <= due <= given.most)
    if not case.by_weight {
      expect dues.min() == given.least and dues.max() == given.most
    }
  } else {
    expect dues.min() == dues.max()
  }
}

test "the least amount turns each trifle in the advice to 0, and sends nobody else to the scales" (
  drawn: Case,
  least: Least,
) {
  // This compares one billed case with and without a least amount, so it needs no other variant.
  plain = drawn.made_valid().cleared().without_least()
  case = Case { ..plain, least }
  unweighed: List<Int?> = List.filled(case.items().size, none)
  advice = case.advice_on(case.worksheet(unweighed))
  if plain.advice_on(plain.worksheet(unweighed)) is some(before)
      and before.most >= least_to_collect(case) {
    expect advice
      == Advice { ..before, least: if is_trifling(case, before.least) { 0 } else { before.least } }
  } else {
    expect advice is none
  }
}
