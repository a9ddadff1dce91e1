// Compares the program, from its two files to its worksheet, with a plain model that counts in
// millionths of a currency and in milligrams. The model calls nothing of the program's.
import ./assessment
import ./parcel
import ./report { Worksheet }
import ./rules_file

const cent = 10_000
const hectogram = 100_000
const million = 1_000_000

type Cents = Int where 0 <= it <= 30_000
type Hundredths = Int where 1 <= it <= 300
type Hectograms = Int where 1 <= it <= 30
type Doubt = Int where 0 <= it <= 3
type Nudge = Int where -1 <= it <= 1
type Places = Int where 0 <= it <= 4
type Tolerance = Int where 0 <= it <= 40
type Position = Int where 0 <= it <= 9
type Direction = down | up | half_up | half_down | half_even
type Currency = first | second | home

table Step | millionths: Int {
  cent     | 10_000
  nickel   | 50_000
  fifth    | 200_000
  unit     | 1_000_000
  mill     | 1000
}

table Kind | percent: Int | cents_per_kg: Int | combine: Str | excise: Int | vat: Int {
  books    | 0            | 0                 | "sum"        | 0           | 0
  clothes  | 12           | 0                 | "sum"        | 0           | 20
  coffee   | 0            | 219               | "sum"        | 3           | 7
  shoes    | 8            | 450               | "greater"    | 0           | 20
  tobacco  | 10           | 5600              | "sum"        | 25          | 20
}

data Stage { step: Step, direction: Direction }

data Rate { foreign: Hundredths, home: Hundredths }

// A range goes from its first weight to two doubts more.
type Statement = range(Hectograms, Doubt) | rough(Hectograms)

data Goods { kind: Kind, value: Cents, weight: Statement }

data Levy { on_goods: Bool, on_postage: Bool, on_customs_value: Bool, on_duty: Bool, stage: Stage }
  where on_goods or on_postage or on_customs_value or on_duty

data Relief {
  gifts_only: Bool,
  tests_postage: Bool,
  tests_exactly: Bool,
  limit_is_included: Bool,
  nudge: Nudge,  // The limit is always within two cents of the value that's tested.
  waives_duty: Bool,
  waives_excise: Bool,
  waives_vat: Bool,
  except: [Kind?; 2],
} where waives_duty or waives_excise or waives_vat

data Case {
  first: Goods,
  others: [Goods?; 3],
  unknown_at: Position?,  // If there's an item here, its category isn't in the tariff.
  postage: Cents,
  is_gift: Bool,
  currency: Currency,
  postage_currency: Currency,
  rates: [Rate; 2],
  places: Places,
  tolerance: Tolerance,
  by_weight: Bool,
  includes_postage: Bool,
  conversion: Stage,
  customs: Stage?,
  weight: Stage?,
  duty: Stage,
  due: Stage?,
  excise: Levy,
  vat: Levy,
  vat_is_on_excise: Bool,
  reliefs: [Relief?; 3],
}

fn Case.items(self) -> List<Goods> {
  [@first].map(item => item) + @others.filter_map(item => item)
}

fn Case.exemptions(self) -> List<Relief> { @reliefs.filter_map(relief => relief) }

fn Case.is_held(self) -> Bool { @unknown_at is some(at) and at < @items().size }

// The steps that the amount due is made of have to be whole units of the currency.
fn Case.is_payable(self) -> Bool {
  steps: List<Step> = if @due is some(stage) {
    [stage.step]
  } else {
    [@duty.step, @excise.stage.step, @vat.stage.step]
  }

  steps.all(step => step.millionths * Int(10).pow(@places) % million == 0)
}

// The same case, with more places if its rules would be refused for too few.
fn Case.made_payable(self) -> Case {
  var case = copy self
  while not case.is_payable() { case.places += 1 }
  case
}

// The lightest, the middle and the heaviest that an item could weigh.
fn Case.range(self, item: Goods) -> List<Int> {
  (middle, margin) = match item.weight {
    :range(least, doubt) => ((least + doubt) * hectogram, doubt * hectogram)
    :rough(stated) => (stated * hectogram, stated * hectogram * @tolerance / 100)
  }

  [middle - margin, middle, middle + margin]
}

fn Case.middles(self) -> List<Int> { @items().map(item => @range(item)[1]) }

fn Stage.apply(self, numerator: Int, denominator: Int = 1) -> Int {
  mode = Round.read(@direction.name) else panic("the names are the same")
  steps = numerator.mul_div(1, denominator * @step.millionths, mode) else panic("it's small")
  steps * @step.millionths
}

fn rounded(stage: Stage?, figure: Int) -> Int {
  if stage is some(given) { given.apply(figure) } else { figure }
}

fn Case.rate(self, currency: Currency) -> Rate {
  @rates.get(Int(currency)) else Rate { foreign: 1, home: 1 }
}

fn Case.convert(self, cents: Int, currency: Currency) -> Int {
  if currency is :home { return cents * cent }
  @conversion.apply(cents * cent * @rate(currency).home, @rate(currency).foreign)
}

fn Case.home_postage(self) -> Int { @convert(@postage, @postage_currency) }

// The value that a threshold is tested on, as a numerator and a denominator.
fn Case.tested(self, relief: Relief) -> (Int, Int) {
  var amounts = @items().map(item => (Int(item.value), @currency))
  if relief.tests_postage { amounts.push((@postage, @postage_currency)) }
  if not relief.tests_exactly {
    return (amounts.sum(((cents, currency)) => @convert(cents, currency)), 1)
  }

  common = @rates[0].foreign * @rates[1].foreign
  sum = amounts.sum(
    ((cents, currency)) => cents * cent * @rate(currency).home * (common / @rate(currency).foreign)
  )
  (sum, common)
}

fn Case.limit(self, relief: Relief) -> Int {
  (value, over) = @tested(relief)
  max(value / over / cent + relief.nudge, 0) * cent
}

fn Case.grants(self, relief: Relief) -> Bool {
  if relief.gifts_only and not @is_gift { return false }
  (value, over) = @tested(relief)
  value < @limit(relief) * over or (relief.limit_is_included and value == @limit(relief) * over)
}

fn Relief.waived(self) -> List<Text> {
  chosen([("duty", @waives_duty), ("Excise", @waives_excise), ("VAT", @waives_vat)])
}

fn chosen(choices: [(Str, Bool)]) -> List<Text> {
  choices.filter(choice => choice.1).map(choice => "{choice.0}")
}

fn Case.waives(self, charge: Str, kind: Kind) -> Bool {
  @exemptions().any(
    relief => @grants(relief) and relief.waived().has(charge) and not relief.except.has(some(kind))
  )
}

fn Case.shares(self, weights: [Int]) -> List<Int> {
  var unit = million / Int(10).pow(@places)
  while @home_postage() % unit != 0 { unit /= 10 }
  units = @home_postage() / unit

  var measures = if @by_weight { copy weights } else { @items().map(item => Int(item.value)) }
  if measures.sum() == 0 { measures = measures.map(_ => 1) }
  whole = measures.sum()
  var shares = measures.map(measure => units * measure / whole)
  var lost = measures.map(measure => units * measure % whole)
  while shares.sum() < units {
    at = lost.find(lost.max() else panic("there's an item")) else panic("it's there")
    shares[at] += 1
    lost[at] = -1
  }

  shares.map(share => share * unit)
}

// One item's figures.
data Working {
  goods: Int,
  share: Int,
  customs: Int,
  charged_weight: Int,
  by_value: Int,
  by_weight: Int,
  duty: Int,
  excise_base: Int = 0,
  excise: Int = 0,
  vat_base: Int = 0,
  vat: Int = 0,
}

fn Working.total(self) -> Int { @duty + @excise + @vat }

fn Levy.base(self, item: Working) -> Int {
  Int(@on_goods) * item.goods
    + Int(@on_postage) * item.share
    + Int(@on_customs_value) * item.customs
    + Int(@on_duty) * item.duty
}

fn Case.working(self, item: Goods, share: Int, weight: Int) -> Working {
  kind = item.kind
  goods = @convert(item.value, @currency)
  customs = rounded(@customs, goods + if @includes_postage { share } else { 0 })
  charged_weight = rounded(@weight, weight)
  by_value = @duty.apply(customs * kind.percent, 100)
  by_weight = @duty.apply(charged_weight * kind.cents_per_kg, 100)
  var duty = if kind is :shoes { max(by_value, by_weight) } else { by_value + by_weight }
  if @waives("duty", kind) { duty = 0 }

  var found = Working { goods, share, customs, charged_weight, by_value, by_weight, duty }
  found.excise_base = @excise.base(found)
  if not @waives("Excise", kind) {
    found.excise = @excise.stage.apply(found.excise_base * kind.excise, 100)
  }

  found.vat_base = @vat.base(found) + Int(@vat_is_on_excise) * found.excise
  if not @waives("VAT", kind) { found.vat = @vat.stage.apply(found.vat_base * kind.vat, 100) }
  found
}

fn Case.workings(self, weights: [Int]) -> List<Working> {
  items = @items()
  shares = @shares(weights)
  List.filled_by(items.size, at => @working(items[at], shares[at], weights[at]))
}

fn Case.amount_due(self, weights: [Int]) -> Int {
  rounded(@due, @workings(weights).sum(item => item.total()))
}

// Writes millionths with at least this many places.
fn decimal(millionths: Int, places: Int = 0) -> Text {
  var digits = (millionths % million).zero_pad(6)
  while digits.size > places and digits.ends_with("0") { _ = digits.pop() }
  "{millionths / million}" + if digits.is_empty() { "" } else { ".{digits}" }
}

fn scope(has_postage: Bool) -> Str {
  if has_postage { "goods_and_postage" } else { "goods" }
}

// These texts have ' for ", and < and > for braces.
fn as_json(text: Str) -> Text { text.replace("'", "\"").replace("<", "\{").replace(">", "}") }

fn json_names(names: [Text]) -> Text { "[{names.map(name => "'{name}'").join(",")}]" }

fn Stage.json(self) -> Text {
  "<'to': {decimal(@step.millionths)}, 'mode': '{@direction.name}'>"
}

fn optional_stage(name: Str, stage: Stage?) -> Text {
  if stage is some(given) { ", '{name}': {given.json()}" } else { "" }
}

fn Kind.json(self) -> Text {
  per_kg = "'per_kg': {decimal(@cents_per_kg * cent)}"
  rates = match self {
    :books | :clothes => "'percent': {@percent}"
    :coffee => per_kg
    :shoes | :tobacco => "'percent': {@percent}, {per_kg}, 'combine': '{@combine}'"
  }

  "<'category': '{@name}', {rates}>"
}

fn Rate.json(self, currency: Currency) -> Text {
  "<'currency': '{currency.name}', 'foreign': {decimal(@foreign * cent)}, 'home': {decimal(@home * cent)}>"
}

fn Levy.json(self, on_excise: Bool) -> Text {
  on = chosen([
    ("goods", @on_goods),
    ("postage", @on_postage),
    ("customs_value", @on_customs_value),
    ("duty", @on_duty),
    ("Excise", on_excise),
  ])
  "'on': {json_names(on)}, 'rounding': {@stage.json()}"
}

fn Case.relief_json(self, relief: Relief) -> Text {
  """
    <'name': 'Relief', 'gifts_only': {relief.gifts_only}, 'tested_on': '{scope(relief.tests_postage)}',
    'figures': '{if relief.tests_exactly { "exact" } else { "converted" }}',
    '{if relief.limit_is_included { "at_most" } else { "below" }}': {decimal(@limit(relief))},
    'waives': {json_names(relief.waived())},
    'except': {json_names(relief.except.filter_map(kind => kind).map(kind => "{kind.name}"))}>
    """
}

fn Case.rules_json(self) -> Text {
  as_json("""
    <'currency': 'home', 'places': {@places}, 'weight_tolerance_percent': {@tolerance},
    'exchange_rates': [{@rates[0].json(:first)}, {@rates[1].json(:second)}],
    'spread_postage_by': '{if @by_weight { "weight" } else { "value" }}',
    'customs_value': '{scope(@includes_postage)}',
    'rounding': <'conversion': {@conversion.json()}, 'duty': {@duty.json()}
      {optional_stage("customs_value", @customs)} {optional_stage("weight_kg", @weight)}
      {optional_stage("amount_due", @due)}>,
    'tariff': [{Kind.all.map(kind => kind.json()).join(",")}],
    'taxes': [
      <'name': 'Excise', 'percent': 0, 'by_category': <'coffee': 3, 'tobacco': 25>,
        {@excise.json(false)}>,
      <'name': 'VAT', 'percent': 20, 'by_category': <'books': 0, 'coffee': 7>,
        {@vat.json(@vat_is_on_excise)}>],
    'exemptions': [{@exemptions().map(relief => @relief_json(relief)).join(",")}]>
    """)
}

fn Case.category(self, at: Int) -> Text {
  if @unknown_at == at { "toys" } else { @items()[at].kind.name }
}

fn Case.parcel_json(self, weighed: [Int?]) -> Text {
  var items = List<Text>()
  for at, item in @items() {
    stated = match item.weight {
      :range(least, doubt) => "{least}00 to {least + 2 * doubt}00 g"
      :rough(weight) => "{weight}00 g"
    }

    scales = if weighed[at] is some(weight) { ", 'weighed': '{decimal(weight)} kg'" } else { "" }
    items.push(
      "<'description': 'x', 'category': '{@category(at)}', 'value': {decimal(item.value * cent)}, 'weight': '{stated}'{scales}>"
    )
  }

  as_json("""
    <'gift': {@is_gift}, 'currency': '{@currency.name}', 'items': [{items.join(",")}],
    'postage': {decimal(@postage * cent)}, 'postage_currency': '{@postage_currency.name}'>
    """)
}

fn Case.worksheet(self, weighed: [Int?]) -> Text {
  rules = rules_file.read(@rules_json())
  declared = parcel.read(@parcel_json(weighed), rules)
  assessed = assessment.assess(rules, declared)
  Worksheet { rules, parcel: declared, assessment: assessed }.text()
}

// The amount that follows each `label` on a worksheet.
fn amounts_after(label: Str, sheet: Str) -> List<Int> {
  sheet.split_text(label).list()[1..].map(rest => {
    word = rest.words().first() else panic("an amount follows")
    (whole, digits) = word.trim_chars(ascii_set(",.")).cut('.')
    "{whole}{(digits else "").pad_end(6, '0')}".to_int() else panic("it's an amount")
  })
}

// Each way that the items could weigh, from the ends and the middle of each range.
fn Case.weighings(self) -> List<List<Int>> {
  var all: List<List<Int>> = [[]]
  for item in @items() {
    var choices = @range(item)
    choices.dedup()
    all = all.flat_map(start => choices.map(weight => start + [weight]))
  }

  all
}

// What follows writes the worksheet from the model's figures, with one space between columns.

fn Case.amount(self, millionths: Int) -> Text { decimal(millionths, @places) }

fn foreign(cents: Int) -> Text {
  decimal(cents * cent, if cents % 100 == 0 { 0 } else { 2 })
}

fn Case.conversion_text(self, cents: Int, currency: Currency, converted: Int) -> Text {
  home = "{@amount(converted)} home"
  if currency is :home { return home }
  rate = "{foreign(@rate(currency).foreign)} {currency.name} = {foreign(@rate(currency).home)} home"
  "{foreign(cents)} {currency.name} is {home} ({rate})"
}

fn Case.verdict(self, relief: Relief) -> Text {
  if relief.gifts_only and not @is_gift { return "not granted, as the parcel isn't a gift" }
  (value, over) = @tested(relief)
  shown = if value % over == 0 { @amount(value / over) } else { decimal(value / over, 6) + "..." }
  (answer, comparison) = match (@grants(relief), relief.limit_is_included) {
    (true, true) => ("granted", "at most")
    (true, false) => ("granted", "below")
    (false, true) => ("not granted", "above")
    (false, false) => ("not granted", "not below")
  }

  figures = if relief.tests_exactly { "exact" } else { "converted" }
  of = if relief.tests_postage { "goods and postage" } else { "goods" }
  "{answer}, as the {figures} value of {of}, {shown}, is {comparison} {@amount(@limit(relief))}"
}

fn Case.heading(self) -> List<Text> {
  declared = @items().sum(item => item.value)
  converted = @items().sum(item => @convert(item.value, @currency))
  measure = if @by_weight { "weight" } else { "value" }
  lines: List<Text> = [
    "Parcel",
    "Goods: {@conversion_text(declared, @currency, converted)}",
    "Postage: {@conversion_text(@postage, @postage_currency, @home_postage())}, spread by {measure}",
  ]

  lines + @exemptions().map(relief => "Exemption \"Relief\": {@verdict(relief)}")
}

fn Case.item_rows(self, at: Int, figures: Working) -> List<Text> {
  item = @items()[at]
  range = @range(item)
  about = if range[0] < range[2] { "about " } else { "" }
  declared = if @currency is :home { "" } else { "{foreign(item.value)} {@currency.name} " }
  rows: List<Text> = [
    "{at + 1}. x ({@category(at)}, {about}{decimal(range[1])} kg)",
    "Goods {declared}{@amount(figures.goods)}",
    "Postage share {@amount(figures.share)}",
  ]

  if @unknown_at == at { return rows + ["Duty and taxes unknown category held"] }
  kind = item.kind
  rows + [
    "Customs value {@amount(figures.customs)}",
    @charge_row("Duty", kind, @duty_text(kind, figures), figures.duty),
    @charge_row("Excise", kind, "{kind.excise}% of {@amount(figures.excise_base)}", figures.excise),
    @charge_row("VAT", kind, "{kind.vat}% of {@amount(figures.vat_base)}", figures.vat),
    "Item's charges {@amount(figures.total())}",
  ]
}

fn Case.charge_row(self, label: Str, kind: Kind, working: Str, charge: Int) -> Text {
  is_waived = @waives(label.replace("Duty", "duty"), kind)
  "{label} {if is_waived { "exempt" } else { working }} {@amount(charge)}"
}

fn Case.duty_text(self, kind: Kind, figures: Working) -> Text {
  by_value = "{kind.percent}% of {@amount(figures.customs)}"
  by_weight = "{decimal(figures.charged_weight)} kg at {@amount(kind.cents_per_kg * cent)}"
  match kind {
    :books | :clothes => by_value
    :coffee => by_weight
    :shoes | :tobacco => "{kind.combine} of {@amount(figures.by_value)} ({by_value}) and {@amount(figures.by_weight)} ({by_weight})"
  }
}

fn Case.total_rows(self, workings: [Working]) -> List<Text> {
  sum = workings.sum(item => item.total())
  var rows: List<Text> = [
    "Totals",
    "Duty {@amount(workings.sum(item => item.duty))}",
    "Excise {@amount(workings.sum(item => item.excise))}",
    "VAT {@amount(workings.sum(item => item.vat))}",
    "All charges {@amount(sum)}",
  ]

  if @due is some(stage) and stage.apply(sum) != sum {
    mode = stage.direction.name.replace("_", " ")
    rows.push("Rounded {mode}, to {@amount(stage.step.millionths)} {@amount(stage.apply(sum))}")
  }

  rows
}

// What's due if this item is at its lightest, and at its heaviest, with the others as stated.
fn Case.trial(self, at: Int) -> (Int, Int) {
  range = @range(@items()[at])
  var light = @middles(), heavy = @middles()
  light[at] = range[0]
  heavy[at] = range[2]
  (@amount_due(light), @amount_due(heavy))
}

fn Case.matters_alone(self, at: Int) -> Bool {
  due = @amount_due(@middles())
  @trial(at) != (due, due)
}

// The advice may err toward weighing, so the model doesn't decide it. It's read from the worksheet,
// and the tests judge it by trying weights.
data Advice { picked: List<Int>, least: Int, most: Int }

fn Case.advice_on(self, sheet: Str) -> Advice? {
  (_, notice) = sheet.cut_text("WEIGH THESE ITEMS.")
  text = try notice
  Advice {
    picked: List
      .filled_by(@items().size, at => Int(at))
      .filter(at => text.contains("  {at + 1}. x")),
    least: amounts_after("at least", text)[0],
    most: amounts_after("at most", text)[0],
  }
}

fn Case.weighing_notice(self, advice: Advice) -> List<Text> {
  var lines: List<Text> = [
    "Provisional amount: {@amount(@amount_due(@middles()))} home",
    "WEIGH THESE ITEMS. The amount due is at least {@amount(advice.least)}, and at most {@amount(advice.most)}.",
    "Item Could weigh Due if lightest Due if heaviest",
  ]

  for at in advice.picked.sorted_by(each => -(@trial(each).1 - @trial(each).0).abs()) {
    range = @range(@items()[at])
    (light, heavy) = @trial(at)
    mark = if @matters_alone(at) { "" } else { " *" }
    lines.push(
      "{at + 1}. x {decimal(range[0])} kg to {decimal(range[2])} kg {@amount(light)} {@amount(heavy)}{mark}"
    )
  }

  lines.push("Each row has the other items at their stated weights.")
  if not advice.picked.all(at => @matters_alone(at)) {
    lines.push("* Neither end changes the amount alone, but a change can't be ruled out.")
  }

  lines
}

fn Case.expected_lines(self, advice: Advice?) -> List<Text> {
  workings = @workings(@middles())
  var lines = @heading()
  for at, figures in workings { lines.append(@item_rows(at, figures)) }

  if @unknown_at is some(at) and @is_held() {
    lines.push("HELD FOR REVIEW. No amount is assessed until every category is in the tariff.")
    lines.push("{at + 1}. x: \"toys\" isn't in the tariff")
    return lines
  }

  lines.append(@total_rows(workings))
  if advice is some(given) { return lines + @weighing_notice(given) }
  lines.push("Amount due: {@amount(@amount_due(@middles()))} home")
  if @weighings().size > 1 {
    lines.push("No weights within the stated ranges would change it.")
  }

  lines
}

test "rules are refused just when an amount due might not be payable" (drawn: Case) {
  for case in [drawn, Case { ..drawn, due: none }] {
    var complaint = ""
    _ = rules_file.read(case.rules_json()) catch e { complaint = e.message }
    expect if case.is_payable() { complaint == "" } else { complaint.contains("amount_due") }
  }
}

test "every line of the worksheet matches the model's" (drawn: Case) {
  case = drawn.made_payable()
  sheet = case.worksheet(List.filled(case.items().size, none))
  lines =
    sheet.lines().filter(line => not line.is_empty()).map(line => line.words().list().join(" "))
  expect lines == case.expected_lines(case.advice_on(sheet))
}

test "an item that matters alone is picked out, and one whose weight is known isn't" (drawn: Case) {
  case = Case { ..drawn.made_payable(), unknown_at: none }
  picked = case.advice_on(case.worksheet(List.filled(case.items().size, none)))?.picked else []
  for at, item in case.items() {
    if case.matters_alone(at) { expect picked.has(at) }
    if case.range(item)[0] == case.range(item)[2] { expect not picked.has(at) }
  }
}

test "the shares and the amount match the model's" (drawn: Case) {
  case = drawn.made_payable()
  middles = case.middles()
  sheet = case.worksheet(List.filled(middles.size, none))
  expect amounts_after("Postage share", sheet) == case.shares(middles)

  amounts = amounts_after("Provisional amount:", sheet) + amounts_after("Amount due:", sheet)
  expect sheet.contains("HELD FOR REVIEW") == case.is_held()
  if case.is_held() {
    expect amounts.is_empty()
  } else {
    expect amounts == [case.amount_due(middles)]
  }
}

test "weighing what's picked out settles the amount, inside the range that was printed" (
  drawn: Case,
  pick: u16,
) {
  case = Case { ..drawn.made_payable(), unknown_at: none }  // A held parcel gets no advice.
  count = case.items().size
  sheet = case.worksheet(List.filled(count, none))
  advice = case.advice_on(sheet)
  is_picked = List.filled_by(count, at => advice is some(given) and given.picked.has(at))

  weighings = case.weighings()
  truth = weighings[Int(pick) % weighings.size]
  settled =
    case.worksheet(List.filled_by(count, at => if is_picked[at] { some(truth[at]) } else { none }))
  expect amounts_after("Amount due:", settled) == [case.amount_due(truth)]

  dues = weighings.map(weights => case.amount_due(weights))
  if advice is some(given) {
    expect dues.all(due => given.least <= due <= given.most)
    if not case.by_weight {
      expect dues.min() == given.least and dues.max() == given.most
    }
  } else {
    expect dues.min() == dues.max()
  }
}
