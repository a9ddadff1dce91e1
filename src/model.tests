// Compares the program, from its two files to its worksheet, with a plain model that counts in
// millionths of a currency and in milligrams. The model calls nothing of the program's.
import ./assessment
import ./parcel_file
import ./report { Worksheet }
import ./rules_file

const cent = 10_000
const hectogram = 100_000
const million = 1_000_000

type Cents = Int where 0 <= it <= 30_000
type Hundredths = Int where 1 <= it <= 300
type Hectograms = Int where 1 <= it <= 30
type Doubt = Int where 0 <= it <= 3
type Nudge = Int where -1 <= it <= 1
type Places = Int where 0 <= it <= 4
type Tolerance = Int where 0 <= it <= 40
type Position = Int where 0 <= it <= 9
type Direction = down | up | half_up | half_down | half_even
type Currency = first | second | home
type Country = north | south
type DutyPercent = Int where 0 <= it <= 15

// The last is tobacco's. Drawing rates up to that would seldom let a preference be the lowest duty.
type CentsPerKg = Int where 0 <= it <= 900 or it == 5600
type Combine = greater | sum
type Duty = by_value(DutyPercent) | by_weight(CentsPerKg) | both(DutyPercent, CentsPerKg, Combine)

table Step | millionths: Int {
  cent     | 10_000
  nickel   | 50_000
  fifth    | 200_000
  unit     | 1_000_000
  mill     | 1000
}

table Kind | duty: Duty              | excise: Int | vat: Int {
  books    | :by_value(0)            | 0           | 0
  clothes  | :by_value(12)           | 0           | 20
  coffee   | :by_weight(219)         | 3           | 7
  shoes    | :both(8, 450, :greater) | 0           | 20
  tobacco  | :both(10, 5600, :sum)   | 25          | 20
}

data Stage { step: Step, direction: Direction }

data Rate { foreign: Hundredths, home: Hundredths }

// A range goes from its first weight to two doubts more.
type Statement = range(Hectograms, Doubt) | rough(Hectograms)

data Goods { kind: Kind, value: Cents, weight: Statement, origin: Country?, has_proof: Bool }

// A preference's or a surcharge's terms, with a duty for each Kind that they cover.
data Terms { only_from: Country?, duties: [Duty?; 5] } where duties.any(duty => duty is not none)

data Preference { terms: Terms, without_proof: Threshold? }

data Levy { on_goods: Bool, on_postage: Bool, on_customs_value: Bool, on_duty: Bool, stage: Stage }
  where on_goods or on_postage or on_customs_value or on_duty

data Threshold {
  tests_postage: Bool,
  tests_exactly: Bool,
  limit_is_included: Bool,
  nudge: Nudge,  // The limit is always within two cents of the value that's tested.
}

data Relief {
  gifts_only: Bool,
  threshold: Threshold,
  waives_duty: Bool,
  waives_excise: Bool,
  waives_vat: Bool,
  waives_surcharge: [Bool; 2],
  except: [Kind?; 2],
} where waives_duty or waives_excise or waives_vat or waives_surcharge.has(true)

// The least amount to collect is within a millionth of what the parcel comes to, with every item at
// its lightest, its middle or its heaviest.
data Least { near: Point, nudge: Nudge }
type Point = lightest | middle | heaviest

data Case {
  first: Goods,
  others: [Goods?; 3],
  unknown_at: Position?,  // If there's an item here, its category isn't in the tariff.
  stray_at: Position?,    // If there's an item here, its origin isn't a listed country.
  origin: Country?,
  postage: Cents,
  is_gift: Bool,
  currency: Currency,
  postage_currency: Currency,
  rates: [Rate; 2],
  places: Places,
  tolerance: Tolerance,
  by_weight: Bool,
  includes_postage: Bool,
  conversion: Stage,
  customs: Stage?,
  weight: Stage?,
  duty: Stage,
  due: Stage?,
  least: Least?,
  excise: Levy,
  vat: Levy,
  vat_is_on_excise: Bool,
  reliefs: [Relief?; 3],
  always_lists_countries: Bool,  // Otherwise they're only listed if some terms need them.
  preferences: [Preference?; 3],
  surcharges: [Terms?; 2],
}

fn Case.items(self) -> List<Goods> {
  [@first].map(item => item) + @others.filter_map(item => item)
}

fn Case.exemptions(self) -> List<Relief> {
  @reliefs.filter_map(relief => relief).filter(relief => not @waived(relief).is_empty())
}

fn Case.positions(self) -> List<Int> { List.filled_by(@items().size, at => Int(at)) }

fn Case.lists_countries(self) -> Bool {
  @always_lists_countries
    or @preferences.any(each => each is not none)
    or @surcharges.any(each => each is not none)
}

fn Case.origin_of(self, at: Int) -> Text? {
  if @stray_at == at { return "atlantis" }
  "{(try (@items()[at].origin else @origin)).name}"
}

fn Case.has_unknown_origin(self, at: Int) -> Bool {
  if @stray_at == at { return @lists_countries() }
  kind = @items()[at].kind
  @origin_of(at) is none and any i in 0..2 {
    @surcharges[i] is some(terms)
      and terms.duties[Int(kind)] is not none
      and not @waives("Extra{i}", kind)
  }
}

fn Case.holds(self, at: Int) -> Bool { @unknown_at == at or @has_unknown_origin(at) }

fn Case.is_held(self) -> Bool { @positions().any(at => @holds(at)) }

// The lightest, the middle and the heaviest that an item could weigh.
fn Case.range(self, item: Goods) -> List<Int> {
  (middle, margin) = match item.weight {
    :range(least, doubt) => ((least + doubt) * hectogram, doubt * hectogram)
    :rough(stated) => (stated * hectogram, stated * hectogram * @tolerance / 100)
  }

  [middle - margin, middle, middle + margin]
}

fn Case.middles(self) -> List<Int> { @items().map(item => @range(item)[1]) }

fn Stage.apply(self, numerator: Int, denominator: Int = 1) -> Int {
  mode = Round.read(@direction.name) else panic("the names are the same")
  steps = numerator.mul_div(1, denominator * @step.millionths, mode) else panic("it's small")
  steps * @step.millionths
}

fn rounded(stage: Stage?, figure: Int) -> Int {
  if stage is some(given) { given.apply(figure) } else { figure }
}

fn Case.rate(self, currency: Currency) -> Rate {
  @rates.get(Int(currency)) else Rate { foreign: 1, home: 1 }
}

fn Case.convert(self, cents: Int, currency: Currency) -> Int {
  if currency is :home { return cents * cent }
  @conversion.apply(cents * cent * @rate(currency).home, @rate(currency).foreign)
}

fn Case.home_postage(self) -> Int { @convert(@postage, @postage_currency) }

// The value that a threshold is tested on, as a numerator and a denominator.
fn Case.tested(self, threshold: Threshold) -> (Int, Int) {
  var amounts = @items().map(item => (Int(item.value), @currency))
  if threshold.tests_postage { amounts.push((@postage, @postage_currency)) }
  if not threshold.tests_exactly {
    return (amounts.sum(((cents, currency)) => @convert(cents, currency)), 1)
  }

  common = @rates[0].foreign * @rates[1].foreign
  sum = amounts.sum(
    ((cents, currency)) => cents * cent * @rate(currency).home * (common / @rate(currency).foreign)
  )
  (sum, common)
}

fn Case.limit(self, threshold: Threshold) -> Int {
  (value, over) = @tested(threshold)
  max(value / over / cent + threshold.nudge, 0) * cent
}

fn Case.meets(self, threshold: Threshold) -> Bool {
  (value, over) = @tested(threshold)
  value < @limit(threshold) * over
    or (threshold.limit_is_included and value == @limit(threshold) * over)
}

fn Case.grants(self, relief: Relief) -> Bool {
  (@is_gift or not relief.gifts_only) and @meets(relief.threshold)
}

fn Case.waived(self, relief: Relief) -> List<Text> {
  chosen([
    ("duty", relief.waives_duty),
    ("Excise", relief.waives_excise),
    ("VAT", relief.waives_vat),
    ("Extra0", relief.waives_surcharge[0] and @surcharges[0] is not none),
    ("Extra1", relief.waives_surcharge[1] and @surcharges[1] is not none),
  ])
}

fn chosen(choices: [(Str, Bool)]) -> List<Text> {
  choices.filter(choice => choice.1).map(choice => "{choice.0}")
}

fn Case.waives(self, charge: Str, kind: Kind) -> Bool {
  @exemptions().any(
    relief => @grants(relief) and @waived(relief).has(charge) and not relief.except.has(some(kind))
  )
}

fn Case.shares(self, weights: [Int]) -> List<Int> {
  var unit = million / Int(10).pow(@places)
  while @home_postage() % unit != 0 { unit /= 10 }
  units = @home_postage() / unit

  var measures = if @by_weight { copy weights } else { @items().map(item => Int(item.value)) }
  if measures.sum() == 0 { measures = measures.map(_ => 1) }
  whole = measures.sum()
  var shares = measures.map(measure => units * measure / whole)
  var lost = measures.map(measure => units * measure % whole)
  while shares.sum() < units {
    at = lost.find(lost.max() else panic("there's an item")) else panic("it's there")
    shares[at] += 1
    lost[at] = -1
  }

  shares.map(share => share * unit)
}

// One item's figures.
data Working {
  goods: Int,
  share: Int,
  customs: Int,
  charged_weight: Int,
  duty: Int,
  excise_base: Int = 0,
  excise: Int = 0,
  vat_base: Int = 0,
  vat: Int = 0,
}

fn Working.total(self) -> Int { @duty + @excise + @vat }

fn Levy.base(self, item: Working) -> Int {
  Int(@on_goods) * item.goods
    + Int(@on_postage) * item.share
    + Int(@on_customs_value) * item.customs
    + Int(@on_duty) * item.duty
}

// The percent and the cents per kilogram. A rate that the duty leaves out is 0.
fn Duty.rates(self) -> (Int, Int) {
  match self {
    :by_value(percent) => (percent, 0)
    :by_weight(cents_per_kg) => (0, cents_per_kg)
    :both(percent, cents_per_kg, _) => (percent, cents_per_kg)
  }
}

fn Duty.combine(self) -> Combine {
  if self is :both(_, _, combine) { combine } else { :sum }
}

// The duty that these terms give the item, if they cover it.
fn Case.duty_under(self, terms: Terms?, at: Int) -> Duty? {
  given = try terms
  if not given.origins().has(try @origin_of(at)) { return none }
  given.duties[Int(@items()[at].kind)]
}

fn Terms.origins(self) -> List<Text> {
  if @only_from is some(country) { [country.name] } else { ["north", "south"] }
}

fn Case.is_open(self, preference: Preference, at: Int) -> Bool {
  @items()[at].has_proof or (preference.without_proof is some(threshold) and @meets(threshold))
}

// What a duty comes to by value, by weight, and in all.
fn Case.duty_parts(self, duty: Duty, customs: Int, charged_weight: Int) -> (Int, Int, Int) {
  (percent, cents_per_kg) = duty.rates()
  by_value = @duty.apply(customs * percent, 100)
  by_weight = @duty.apply(charged_weight * cents_per_kg, 100)
  in_all = if duty.combine() is :sum { by_value + by_weight } else { max(by_value, by_weight) }
  (by_value, by_weight, in_all)
}

fn Case.item_duty(self, at: Int, customs: Int, charged_weight: Int) -> Int {
  kind = @items()[at].kind
  var choices: List<Duty> = [kind.duty], extras = List<Duty>()
  for slot in @preferences {
    preference = slot else continue
    if @duty_under(preference.terms, at) is some(duty) and @is_open(preference, at) {
      choices.push(duty)
    }
  }

  for i, terms in @surcharges {
    if @duty_under(terms, at) is some(duty) and not @waives("Extra{i}", kind) { extras.push(duty) }
  }

  lowest = choices.map(duty => @duty_parts(duty, customs, charged_weight).2).sorted()[0]
  extra = extras.sum(duty => @duty_parts(duty, customs, charged_weight).2)
  if @waives("duty", kind) { extra } else { lowest + extra }
}

fn Case.working(self, at: Int, share: Int, weight: Int) -> Working {
  item = @items()[at]
  kind = item.kind
  goods = @convert(item.value, @currency)
  customs = rounded(@customs, goods + if @includes_postage { share } else { 0 })
  charged_weight = rounded(@weight, weight)
  duty = @item_duty(at, customs, charged_weight)

  var found = Working { goods, share, customs, charged_weight, duty }
  found.excise_base = @excise.base(found)
  if not @waives("Excise", kind) {
    found.excise = @excise.stage.apply(found.excise_base * kind.excise, 100)
  }

  found.vat_base = @vat.base(found) + Int(@vat_is_on_excise) * found.excise
  if not @waives("VAT", kind) { found.vat = @vat.stage.apply(found.vat_base * kind.vat, 100) }
  found
}

fn Case.workings(self, weights: [Int]) -> List<Working> {
  shares = @shares(weights)
  List.filled_by(shares.size, at => @working(at, shares[at], weights[at]))
}

fn Case.comes_to(self, weights: [Int]) -> Int {
  rounded(@due, @workings(weights).sum(item => item.total()))
}

fn Case.least_to_collect(self) -> Int {
  least = @least else return 0
  max(@comes_to(@items().map(item => @range(item)[Int(least.near)])) + least.nudge, 0)
}

fn Case.is_trifling(self, amount: Int) -> Bool { 0 < amount < @least_to_collect() }

fn Case.amount_due(self, weights: [Int]) -> Int {
  amount = @comes_to(weights)
  if @is_trifling(amount) { 0 } else { amount }
}

// Writes millionths with at least this many places.
fn decimal(millionths: Int, places: Int = 0) -> Text {
  var digits = (millionths % million).zero_pad(6)
  while digits.size > places and digits.ends_with("0") { _ = digits.pop() }
  "{millionths / million}" + if digits.is_empty() { "" } else { ".{digits}" }
}

fn scope(has_postage: Bool) -> Str {
  if has_postage { "goods_and_postage" } else { "goods" }
}

// These texts have ' for ", and < and > for braces.
fn as_json(text: Str) -> Text { text.replace("'", "\"").replace("<", "\{").replace(">", "}") }

fn json_names(names: [Text]) -> Text { "[{names.map(name => "'{name}'").join(",")}]" }

fn Stage.json(self) -> Text {
  "<'to': {decimal(@step.millionths)}, 'mode': '{@direction.name}'>"
}

fn optional_stage(name: Str, stage: Stage?) -> Text {
  if stage is some(given) { ", '{name}': {given.json()}" } else { "" }
}

fn Duty.json(self, kind: Kind) -> Text {
  percent = "'percent': {@rates().0}"
  per_kg = "'per_kg': {decimal(@rates().1 * cent)}"
  rates = match self {
    :by_value(_) => percent
    :by_weight(_) => per_kg
    :both(_, _, combine) => "{percent}, {per_kg}, 'combine': '{combine.name}'"
  }

  "<'category': '{kind.name}', {rates}>"
}

fn Rate.json(self, currency: Currency) -> Text {
  "<'currency': '{currency.name}', 'foreign': {decimal(@foreign * cent)}, 'home': {decimal(@home * cent)}>"
}

fn Levy.json(self, on_excise: Bool) -> Text {
  on = chosen([
    ("goods", @on_goods),
    ("postage", @on_postage),
    ("customs_value", @on_customs_value),
    ("duty", @on_duty),
    ("Excise", on_excise),
  ])
  "'on': {json_names(on)}, 'rounding': {@stage.json()}"
}

fn Case.threshold_json(self, threshold: Threshold) -> Text {
  """
    'tested_on': '{scope(threshold.tests_postage)}',
    'figures': '{if threshold.tests_exactly { "exact" } else { "converted" }}',
    '{if threshold.limit_is_included { "at_most" } else { "below" }}': {decimal(@limit(threshold))}
    """
}

fn Case.relief_json(self, relief: Relief) -> Text {
  """
    <'name': 'Relief', 'gifts_only': {relief.gifts_only}, {@threshold_json(relief.threshold)},
    'waives': {json_names(@waived(relief))},
    'except': {json_names(relief.except.filter_map(kind => kind).map(kind => "{kind.name}"))}>
    """
}

fn Case.rules_json(self) -> Text {
  least = if @least is none { "" } else { ", 'least_to_collect': {decimal(@least_to_collect())}" }
  as_json("""
    <'currency': 'home', 'places': {@places}, 'weight_tolerance_percent': {@tolerance},
    'exchange_rates': [{@rates[0].json(:first)}, {@rates[1].json(:second)}],
    'spread_postage_by': '{if @by_weight { "weight" } else { "value" }}',
    'customs_value': '{scope(@includes_postage)}',
    'rounding': <'conversion': {@conversion.json()}, 'duty': {@duty.json()}
      {optional_stage("customs_value", @customs)} {optional_stage("weight_kg", @weight)}
      {optional_stage("amount_due", @due)}>,
    'tariff': [{Kind.all.map(kind => kind.duty.json(kind)).join(",")}],
    'taxes': [
      <'name': 'Excise', 'percent': 0, 'by_category': <'coffee': 3, 'tobacco': 25>,
        {@excise.json(false)}>,
      <'name': 'VAT', 'percent': 20, 'by_category': <'books': 0, 'coffee': 7>,
        {@vat.json(@vat_is_on_excise)}>],
    'exemptions': [{@exemptions().map(relief => @relief_json(relief)).join(",")}]
    {least}{@origin_rules_json()}>
    """)
}

fn Terms.json(self) -> Text {
  tariff = Kind.all.filter_map(kind => @duties[Int(kind)].map(duty => duty.json(kind)))
  "'origins': {json_names(@origins())}, 'tariff': [{tariff.join(",")}]"
}

fn Case.origin_rules_json(self) -> Text {
  if not @lists_countries() { return "" }
  var preferences = List<Text>(), surcharges = List<Text>()
  for i, slot in @preferences {
    preference = slot else continue
    threshold =
      preference.without_proof.map(given => ", 'without_proof': <{@threshold_json(given)}>")
    preferences.push("<'name': 'Pact{i}', {preference.terms.json()}{threshold else ""}>")
  }

  for i, slot in @surcharges {
    if slot is some(terms) { surcharges.push("<'name': 'Extra{i}', {terms.json()}>") }
  }

  """
    , 'countries': ['North', 'South'], 'preferences': [{preferences.join(",")}],
    'surcharges': [{surcharges.join(",")}]
    """
}

fn origin_field(origin: Country?) -> Text {
  if origin is some(country) { ", 'origin': '{country.name}'" } else { "" }
}

fn Case.category(self, at: Int) -> Text {
  if @unknown_at == at { "toys" } else { @items()[at].kind.name }
}

fn Case.parcel_json(self, weighed: [Int?]) -> Text {
  var items = List<Text>()
  for at, item in @items() {
    stated = match item.weight {
      :range(least, doubt) => "{least}00 to {least + 2 * doubt}00 g"
      :rough(weight) => "{weight}00 g"
    }

    scales = if weighed[at] is some(weight) { ", 'weighed': '{decimal(weight)} kg'" } else { "" }
    origin = if @stray_at == at { ", 'origin': 'atlantis'" } else { origin_field(item.origin) }
    proved = if item.has_proof and @origin_of(at) is not none {
      ", 'origin_proved': true"
    } else {
      ""
    }

    items.push(
      "<'description': 'x', 'category': '{@category(at)}', 'value': {decimal(item.value * cent)}, 'weight': '{stated}'{scales}{origin}{proved}>"
    )
  }

  as_json("""
    <'gift': {@is_gift}, 'currency': '{@currency.name}', 'items': [{items.join(",")}],
    'postage': {decimal(@postage * cent)}, 'postage_currency': '{@postage_currency.name}'
    {origin_field(@origin)}>
    """)
}

// Why the rules are refused, which is empty if they aren't.
fn Case.complaint(self) -> Text {
  _ = rules_file.read(@rules_json()) catch e { return e.message }
  ""
}

fn Case.worksheet(self, weighed: [Int?]) -> Text {
  rules = rules_file.read(@rules_json())
  declared = parcel_file.read(@parcel_json(weighed), rules)
  assessed = assessment.assess(rules, declared)
  Worksheet { rules, parcel: declared, assessment: assessed }.text()
}

// The amount that follows each `label` on a worksheet.
fn amounts_after(label: Str, sheet: Str) -> List<Int> {
  sheet.split_text(label).list()[1..].map(rest => {
    word = rest.words().first() else panic("an amount follows")
    (whole, digits) = word.trim_chars(ascii_set(",.")).cut('.')
    "{whole}{(digits else "").pad_end(6, '0')}".to_int() else panic("it's an amount")
  })
}

// Each way that the items could weigh, from the ends and the middle of each range.
fn Case.weighings(self) -> List<List<Int>> {
  var all: List<List<Int>> = [[]]
  for item in @items() {
    var choices = @range(item)
    choices.dedup()
    all = all.flat_map(start => choices.map(weight => start + [weight]))
  }

  all
}

// What follows writes the worksheet from the model's figures, with one space between columns.

fn Case.amount(self, millionths: Int) -> Text { decimal(millionths, @places) }

fn foreign(cents: Int) -> Text {
  decimal(cents * cent, if cents % 100 == 0 { 0 } else { 2 })
}

fn Case.conversion_text(self, cents: Int, currency: Currency, converted: Int) -> Text {
  home = "{@amount(converted)} home"
  if currency is :home { return home }
  rate = "{foreign(@rate(currency).foreign)} {currency.name} = {foreign(@rate(currency).home)} home"
  "{foreign(cents)} {currency.name} is {home} ({rate})"
}

fn Case.verdict(self, relief: Relief) -> Text {
  if relief.gifts_only and not @is_gift { return "not granted, as the parcel isn't a gift" }
  @threshold_verdict(relief.threshold)
}

fn Case.threshold_verdict(self, threshold: Threshold) -> Text {
  (value, over) = @tested(threshold)
  shown = if value % over == 0 { @amount(value / over) } else { decimal(value / over, 6) + "..." }
  (answer, comparison) = match (@meets(threshold), threshold.limit_is_included) {
    (true, true) => ("granted", "at most")
    (true, false) => ("granted", "below")
    (false, true) => ("not granted", "above")
    (false, false) => ("not granted", "not below")
  }

  figures = if threshold.tests_exactly { "exact" } else { "converted" }
  of = if threshold.tests_postage { "goods and postage" } else { "goods" }
  "{answer}, as the {figures} value of {of}, {shown}, is {comparison} {@amount(@limit(threshold))}"
}

fn Case.heading(self) -> List<Text> {
  declared = @items().sum(item => item.value)
  converted = @items().sum(item => @convert(item.value, @currency))
  measure = if @by_weight { "weight" } else { "value" }
  lines: List<Text> = [
    "Parcel",
    "Goods: {@conversion_text(declared, @currency, converted)}",
    "Postage: {@conversion_text(@postage, @postage_currency, @home_postage())}, spread by {measure}",
  ]

  lines
    + @exemptions().map(relief => "Exemption \"Relief\": {@verdict(relief)}")
    + @preference_verdicts()
}

fn Case.preference_verdicts(self) -> List<Text> {
  workings = @workings(@middles())
  rows = @positions().flat_map(at => @item_rows(at, workings[at]))
  var lines = List<Text>()
  for i, preference in @preferences {
    if preference?.without_proof is some(threshold)
        and rows.any(row => row.starts_with("Pact{i}")) {
      lines.push("Preference \"Pact{i}\" without proof: {@threshold_verdict(threshold)}")
    }
  }

  lines
}

fn Case.item_rows(self, at: Int, figures: Working) -> List<Text> {
  item = @items()[at]
  range = @range(item)
  about = if range[0] < range[2] { "about " } else { "" }
  declared = if @currency is :home { "" } else { "{foreign(item.value)} {@currency.name} " }
  from = if @origin_of(at) is some(origin) { "from {origin}, " } else { "" }
  var rows: List<Text> = [
    "{at + 1}. x ({@category(at)}, {from}{about}{decimal(range[1])} kg)",
    "Goods {declared}{@amount(figures.goods)}",
    "Postage share {@amount(figures.share)}",
  ]

  if @unknown_at == at { return rows + ["Duty and taxes unknown category held"] }
  if @has_unknown_origin(at) { return rows + ["Duty and taxes unknown origin held"] }
  kind = item.kind
  rows.push("Customs value {@amount(figures.customs)}")
  rows.append(@duty_rows(at, figures))
  rows + [
    @charge_row("Excise", kind, "{kind.excise}% of {@amount(figures.excise_base)}", figures.excise),
    @charge_row("VAT", kind, "{kind.vat}% of {@amount(figures.vat_base)}", figures.vat),
    "Item's charges {@amount(figures.total())}",
  ]
}

fn Case.charge_row(self, label: Str, kind: Kind, working: Str, charge: Int) -> Text {
  is_waived = @waives(label, kind)
  "{label} {if is_waived { "exempt" } else { working }} {@amount(charge)}"
}

fn Case.duty_rows(self, at: Int, figures: Working) -> List<Text> {
  kind = @items()[at].kind
  var rows = List<Text>()
  for i, slot in @preferences {
    preference = slot else continue
    if @duty_under(preference.terms, at) is some(duty) and not @waives("duty", kind) {
      text = if @is_open(preference, at) {
        @duty_text(duty, figures)
      } else {
        "no proof of origin refused"
      }

      rows.push("Pact{i} {text}")
    }
  }

  exempt = "exempt {@amount(0)}"
  for i, terms in @surcharges {
    duty = @duty_under(terms, at) else continue
    rows.push(
      "Extra{i} {if @waives("Extra{i}", kind) { exempt } else { @duty_text(duty, figures) }}"
    )
  }

  general = if @waives("duty", kind) { exempt } else { @duty_text(kind.duty, figures) }
  if rows.is_empty() { return ["Duty {general}"] }
  rows.insert(0, "General duty {general}")
  rows + ["Duty {@amount(figures.duty)}"]
}

// A duty's working, and its amount.
fn Case.duty_text(self, duty: Duty, figures: Working) -> Text {
  (on_value, on_weight, charge) = @duty_parts(duty, figures.customs, figures.charged_weight)
  (percent, cents_per_kg) = duty.rates()
  by_value = "{percent}% of {@amount(figures.customs)}"
  by_weight = "{decimal(figures.charged_weight)} kg at {@amount(cents_per_kg * cent)}"
  working = match (percent, cents_per_kg) {
    (_, 0) => by_value
    (0, _) => by_weight
    else => "{duty.combine().name} of {@amount(on_value)} ({by_value}) and {@amount(on_weight)} ({by_weight})"
  }

  "{working} {@amount(charge)}"
}

fn Case.total_rows(self, workings: [Working]) -> List<Text> {
  sum = workings.sum(item => item.total())
  var rows: List<Text> = [
    "Totals",
    "Duty {@amount(workings.sum(item => item.duty))}",
    "Excise {@amount(workings.sum(item => item.excise))}",
    "VAT {@amount(workings.sum(item => item.vat))}",
    "All charges {@amount(sum)}",
  ]

  if @due is some(stage) and stage.apply(sum) != sum {
    mode = stage.direction.name.replace("_", " ")
    rows.push("Rounded {mode}, to {@amount(stage.step.millionths)} {@amount(stage.apply(sum))}")
  }

  if @is_trifling(rounded(@due, sum)) {
    rows.push("Not collected below {@amount(@least_to_collect())} {@amount(0)}")
  }

  rows
}

// What's due if this item is at its lightest, and at its heaviest, with the others as stated.
fn Case.trial(self, at: Int) -> (Int, Int) {
  range = @range(@items()[at])
  var light = @middles(), heavy = @middles()
  light[at] = range[0]
  heavy[at] = range[2]
  (@amount_due(light), @amount_due(heavy))
}

fn Case.matters_alone(self, at: Int) -> Bool {
  due = @amount_due(@middles())
  @trial(at) != (due, due)
}

// The advice may err toward weighing, so the model doesn't decide it. It's read from the worksheet,
// and the tests judge it by trying weights.
data Advice { picked: List<Int>, least: Int, most: Int }

fn Case.advice_on(self, sheet: Str) -> Advice? {
  (_, notice) = sheet.cut_text("WEIGH THESE ITEMS.")
  text = try notice
  Advice {
    picked: @positions().filter(at => text.contains("  {at + 1}. x")),
    least: amounts_after("at least", text)[0],
    most: amounts_after("at most", text)[0],
  }
}

fn Case.weighing_notice(self, advice: Advice) -> List<Text> {
  var lines: List<Text> = [
    "Provisional amount: {@amount(@amount_due(@middles()))} home",
    "WEIGH THESE ITEMS. The amount due is at least {@amount(advice.least)}, and at most {@amount(advice.most)}.",
    "Item Could weigh Due if lightest Due if heaviest",
  ]

  for at in advice.picked.sorted_by(each => -(@trial(each).1 - @trial(each).0).abs()) {
    range = @range(@items()[at])
    (light, heavy) = @trial(at)
    mark = if @matters_alone(at) { "" } else { " *" }
    lines.push(
      "{at + 1}. x {decimal(range[0])} kg to {decimal(range[2])} kg {@amount(light)} {@amount(heavy)}{mark}"
    )
  }

  lines.push("Each row has the other items at their stated weights.")
  if not advice.picked.all(at => @matters_alone(at)) {
    lines.push("* Neither end changes the amount alone, but a change can't be ruled out.")
  }

  lines
}

fn Case.held_notice(self) -> List<Text> {
  var lines = List<Text>()
  if @unknown_at is some(at) and at < @items().size {
    lines.push("HELD FOR REVIEW. No amount is assessed until every category is in the tariff.")
    lines.push("{at + 1}. x: \"toys\" isn't in the tariff")
  }

  for i, at in @positions().filter(each => @has_unknown_origin(each) and @unknown_at != each) {
    if i == 0 {
      lines.push("HELD FOR REVIEW. No amount is assessed until these origins are known.")
    }

    fault = if @stray_at == at { `"atlantis" isn't a listed country` } else { "no origin is given" }
    lines.push("{at + 1}. x: {fault}")
  }

  lines
}

fn Case.expected_lines(self, advice: Advice?) -> List<Text> {
  workings = @workings(@middles())
  var lines = @heading()
  for at, figures in workings { lines.append(@item_rows(at, figures)) }

  if @is_held() { return lines + @held_notice() }
  lines.append(@total_rows(workings))
  if advice is some(given) { return lines + @weighing_notice(given) }
  lines.push("Amount due: {@amount(@amount_due(@middles()))} home")
  if @weighings().size > 1 {
    lines.push("No weights within the stated ranges would change it.")
  }

  lines
}

// A drawn case often has rules that are refused, or a parcel that's held or owes too little to
// collect. So the tests of worksheets each try every variant that one of these two gives.

// Cases that get a worksheet, whether held or not. Without its least amount, a case gets more
// advice. Without its origins, it has the plainer files that most officers use.
fn Case.each_assessed(self) -> Case {
  each(self, @without_least(), @without_origins(), @cleared(), @cleared().without_least())
    .made_valid()
}

// The same, for the tests of the advice, which a held parcel doesn't get.
fn Case.each_billed(self) -> Case {
  each(self, @without_least(), @without_origins()).made_valid().cleared()
}

// The same case with nothing to hold it.
fn Case.cleared(self) -> Case {
  case = Case { ..self, unknown_at: none, stray_at: none }
  if case.is_held() { Case { ..case, origin: :north } } else { case }
}

// The same case, with none of the fields for origins in its files.
fn Case.without_origins(self) -> Case {
  var case = Case {
    ..self,
    stray_at: none,
    origin: none,
    always_lists_countries: false,
    preferences: [none, none, none],
    surcharges: [none, none],
  }

  case.first.origin = none
  for edit other in case.others {
    if edit other is some(item) { item.origin = none }
  }

  case
}

// The same case with no least amount.
fn Case.without_least(self) -> Case { Case { ..self, least: none } }

// The steps that the amount due is made of have to be whole units of the currency.
fn Case.is_payable(self) -> Bool {
  steps: List<Step> = if @due is some(stage) {
    [stage.step]
  } else {
    [@duty.step, @excise.stage.step, @vat.stage.step]
  }

  steps.all(step => step.millionths * Int(10).pow(@places) % million == 0)
}

// The same case, with more places if its rules would be refused for too few.
fn Case.made_payable(self) -> Case {
  var case = copy self
  while not case.is_payable() { case.places += 1 }
  case
}

// The same case, with no tax on a part of the customs value as well as on the whole.
fn Case.counted_once(self) -> Case {
  Case {
    ..self,
    excise: @excise.counted_once(@includes_postage),
    vat: @vat.counted_once(@includes_postage),
  }
}

fn Levy.counted_once(self, includes_postage: Bool) -> Levy {
  if not @on_customs_value { return self }
  Levy { ..self, on_goods: false, on_postage: @on_postage and not includes_postage }
}

fn Case.made_valid(self) -> Case { @counted_once().made_payable() }

test "rules are refused just when an amount due might not be payable" (drawn: Case) {
  for case in [drawn, Case { ..drawn, due: none }] {
    // The other fault that's drawn is mended, so that it can't hide this one.
    complaint = case.counted_once().complaint()
    expect if case.is_payable() { complaint == "" } else { complaint.contains("amount_due") }
  }
}

test "rules are refused just when a tax's base would grow faster than the goods or the postage" (
  drawn: Case,
) {
  // Only the steps are mended, so that the taxes are the one thing that can be refused.
  case = drawn.made_payable()
  goods = Working { goods: 1, share: 0, customs: 1, charged_weight: 0, duty: 0 }
  postage = Working { ..goods, goods: 0, share: 1, customs: Int(case.includes_postage) }
  faults = [("Excise", case.excise), ("VAT", case.vat)].filter_map(((name, levy)) => {
    twice = chosen([("the goods", levy.base(goods) > 1), ("the postage", levy.base(postage) > 1)])
    if twice.is_empty() { return none }
    some("tax \"{name}\": it counts {twice.join(" and ")} twice, once within customs_value")
  })

  expect case.complaint() == (faults.first() else "")
}

test "every line of the worksheet matches the model's" (drawn: Case) {
  case = drawn.each_assessed()
  sheet = case.worksheet(List.filled(case.items().size, none))
  lines =
    sheet.lines().filter(line => not line.is_empty()).map(line => line.words().list().join(" "))
  expect lines == case.expected_lines(case.advice_on(sheet))
}

test "an item that matters alone is picked out, and one whose weight is known isn't" (drawn: Case) {
  case = drawn.each_billed()
  picked = case.advice_on(case.worksheet(List.filled(case.items().size, none)))?.picked else []
  for at, item in case.items() {
    if case.matters_alone(at) { expect picked.has(at) }
    if case.range(item)[0] == case.range(item)[2] { expect not picked.has(at) }
  }
}

test "the shares and the amount match the model's" (drawn: Case) {
  case = drawn.each_assessed()
  middles = case.middles()
  sheet = case.worksheet(List.filled(middles.size, none))
  expect amounts_after("Postage share", sheet) == case.shares(middles)

  amounts = amounts_after("Provisional amount:", sheet) + amounts_after("Amount due:", sheet)
  expect sheet.contains("HELD FOR REVIEW") == case.is_held()
  if case.is_held() {
    expect amounts.is_empty()
  } else {
    expect amounts == [case.amount_due(middles)]
  }
}

test "weighing what's picked out settles the amount, inside the range that was printed" (
  drawn: Case,
  pick: u16,
) {
  case = drawn.each_billed()
  count = case.items().size
  sheet = case.worksheet(List.filled(count, none))
  advice = case.advice_on(sheet)
  is_picked = List.filled_by(count, at => advice is some(given) and given.picked.has(at))

  weighings = case.weighings()
  truth = weighings[Int(pick) % weighings.size]
  settled =
    case.worksheet(List.filled_by(count, at => if is_picked[at] { some(truth[at]) } else { none }))
  expect amounts_after("Amount due:", settled) == [case.amount_due(truth)]

  dues = weighings.map(weights => case.amount_due(weights))
  if advice is some(given) {
    expect dues.all(due => given.least <= due <= given.most)
    if not case.by_weight {
      expect dues.min() == given.least and dues.max() == given.most
    }
  } else {
    expect dues.min() == dues.max()
  }
}

test "the least amount turns each trifle in the advice to 0, and sends nobody else to the scales" (
  drawn: Case,
  least: Least,
) {
  // This compares one billed case with and without a least amount, so it needs no other variant.
  plain = drawn.made_valid().cleared().without_least()
  case = Case { ..plain, least }
  unweighed: List<Int?> = List.filled(case.items().size, none)
  advice = case.advice_on(case.worksheet(unweighed))
  if plain.advice_on(plain.worksheet(unweighed)) is some(before)
      and before.most >= case.least_to_collect() {
    expect advice
      == Advice { ..before, least: if case.is_trifling(before.least) { 0 } else { before.least } }
  } else {
    expect advice is none
  }
}
