// Compares the program, from its two files to its worksheet, with a plain model that counts in
// cents and hectograms. The model calls nothing of the program's.
import ./assessment
import ./parcel
import ./report { Worksheet }
import ./rules_file

type Cents = Int where 0 <= it <= 30_000
type Hundredths = Int where 1 <= it <= 300
type Hectograms = Int where 1 <= it <= 30
type Doubt = Int where 0 <= it <= 3
type Nudge = Int where -1 <= it <= 1
type Direction = down | up | half_up | half_down | half_even

table Step | cents: Int {
  cent     | 1
  nickel   | 5
  unit     | 100
}

table Kind | percent: Int | cents_per_kg: Int | combine: Str | excise: Int {
  books    | 0            | 0                 | "sum"        | 0
  clothes  | 12           | 0                 | "sum"        | 0
  coffee   | 0            | 219               | "sum"        | 0
  shoes    | 8            | 450               | "greater"    | 0
  tobacco  | 10           | 5600              | "sum"        | 25
}

data Stage { step: Step, direction: Direction }

// It weighs `least`, or one or two doubts more.
data Goods { kind: Kind, value: Cents, least: Hectograms, doubt: Doubt }

data Case {
  first: Goods,
  others: [Goods?; 3],
  postage: Cents,
  postage_is_foreign: Bool,
  foreign: Hundredths,
  home: Hundredths,
  by_weight: Bool,
  includes_postage: Bool,
  conversion: Stage,
  customs: Stage,
  duty: Stage,
  tax: Stage,
  due: Stage,
  tests_postage: Bool,
  tests_exactly: Bool,
  limit_is_included: Bool,
  nudge: Nudge,  // The limit is always within two cents of the value that's tested.
}

fn Case.items(self) -> List<Goods> {
  [@first].map(item => item) + @others.filter_map(item => item)
}

fn Stage.apply(self, numerator: Int, denominator: Int = 1) -> Int {
  mode = Round.read(@direction.name) else panic("the names are the same")
  (numerator.mul_div(1, denominator * @step.cents, mode) else panic("it's small")) * @step.cents
}

fn Case.convert(self, cents: Int) -> Int { @conversion.apply(cents * @home, @foreign) }

fn Case.home_postage(self) -> Int {
  if @postage_is_foreign { @convert(@postage) } else { @postage }
}

// The value that the threshold is tested on, times `foreign`.
fn Case.tested(self) -> Int {
  items = @items()
  if not @tests_exactly {
    return @foreign
      * (items.sum(item => @convert(item.value)) + if @tests_postage { @home_postage() } else { 0 })
  }

  postage = @postage * if @postage_is_foreign { @home } else { @foreign }
  items.sum(item => item.value * @home) + if @tests_postage { postage } else { 0 }
}

fn Case.limit(self) -> Int { max(@tested() / @foreign + @nudge, 0) }

fn Case.is_exempt(self) -> Bool {
  @tested() < @limit() * @foreign or (@limit_is_included and @tested() == @limit() * @foreign)
}

fn Case.shares(self, weights: [Int]) -> List<Int> {
  var measures = if @by_weight { copy weights } else { @items().map(item => Int(item.value)) }
  if measures.sum() == 0 { measures = measures.map(_ => 1) }
  whole = measures.sum()
  var shares = measures.map(measure => @home_postage() * measure / whole)
  var lost = measures.map(measure => @home_postage() * measure % whole)
  while shares.sum() < @home_postage() {
    at = lost.find(lost.max() else panic("there's an item")) else panic("it's there")
    shares[at] += 1
    lost[at] = -1
  }

  shares
}

fn Case.amount_due(self, weights: [Int]) -> Int {
  shares = @shares(weights)
  var sum = 0
  for at, item in @items() {
    goods = @convert(item.value)
    customs = @customs.apply(goods + if @includes_postage { shares[at] } else { 0 })
    by_value = @duty.apply(customs * item.kind.percent, 100)
    by_weight = @duty.apply(weights[at].round_up(2) * item.kind.cents_per_kg, 10)
    var duty = if item.kind is :shoes { max(by_value, by_weight) } else { by_value + by_weight }
    if @is_exempt() and item.kind is not :tobacco { duty = 0 }
    excise = @tax.apply((goods + shares[at]) * item.kind.excise, 100)
    vat = if item.kind is :books { 0 } else { @tax.apply((customs + duty + excise) * 20, 100) }
    sum += duty + excise + vat
  }

  @due.apply(sum)
}

fn decimal(cents: Int) -> Text { "{cents / 100}.{(cents % 100).zero_pad(2)}" }

fn scope(has_postage: Bool) -> Str {
  if has_postage { "goods_and_postage" } else { "goods" }
}

// These texts have ' for ", and < and > for braces.
fn as_json(text: Str) -> Text { text.replace("'", "\"").replace("<", "\{").replace(">", "}") }

fn Stage.json(self) -> Text {
  "<'to': {decimal(@step.cents)}, 'mode': '{@direction.name}'>"
}

fn Kind.json(self) -> Text {
  "<'category': '{@name}', 'percent': {@percent}, 'per_kg': {decimal(@cents_per_kg)}, 'combine': '{@combine}'>"
}

fn Case.rules_json(self) -> Text {
  as_json("""
    <'currency': 'H', 'weight_tolerance_percent': 0,
    'exchange_rates': [<'currency': 'F', 'foreign': {decimal(@foreign)}, 'home': {decimal(@home)}>],
    'spread_postage_by': '{if @by_weight { "weight" } else { "value" }}',
    'customs_value': '{scope(@includes_postage)}',
    'rounding': <'conversion': {@conversion.json()}, 'customs_value': {@customs.json()},
      'weight_kg': <'to': 0.2, 'mode': 'up'>, 'duty': {@duty.json()}, 'amount_due': {@due.json()}>,
    'tariff': [{Kind.all.map(kind => kind.json()).join(",")}],
    'taxes': [
      <'name': 'Excise', 'percent': 0, 'by_category': <'tobacco': 25>, 'on': ['goods', 'postage'],
        'rounding': {@tax.json()}>,
      <'name': 'VAT', 'percent': 20, 'by_category': <'books': 0>,
        'on': ['customs_value', 'duty', 'Excise'], 'rounding': {@tax.json()}>],
    'exemptions': [<'name': 'Low', 'tested_on': '{scope(@tests_postage)}',
      'figures': '{if @tests_exactly { "exact" } else { "converted" }}',
      '{if @limit_is_included { "at_most" } else { "below" }}': {decimal(@limit())},
      'waives': ['duty'], 'except': ['tobacco']>]>
    """)
}

fn Case.worksheet(self, weighed: [Int?]) -> Text {
  var items = List<Text>()
  for at, item in @items() {
    range = "{item.least}00 to {item.least + 2 * item.doubt}00 g"
    scales = if weighed[at] is some(weight) { ", 'weighed': '{weight}00 g'" } else { "" }
    items.push(
      "<'description': 'x', 'category': '{item.kind.name}', 'value': {decimal(item.value)}, 'weight': '{range}'{scales}>"
    )
  }

  postage = "'postage': {decimal(@postage)}, 'postage_currency': '{if @postage_is_foreign { "F" } else { "H" }}'"
  rules = rules_file.read(@rules_json())
  declared =
    parcel.read(as_json("<'currency': 'F', {postage}, 'items': [{items.join(",")}]>"), rules)
  assessed = assessment.assess(rules, declared)
  Worksheet { rules, parcel: declared, assessment: assessed }.text()
}

// The amount that follows each `label` on a worksheet.
fn amounts_after(label: Str, sheet: Str) -> List<Int> {
  sheet.split_text(label).list()[1..].map(rest => {
    word = rest.words().first() else panic("an amount follows")
    word.replace(".", "").replace(",", "").to_int() else panic("it's an amount")
  })
}

// Each way that the items could weigh, from the ends and the middle of each range.
fn Case.weighings(self) -> List<List<Int>> {
  var all: List<List<Int>> = [[]]
  for item in @items() {
    choices = if item.doubt == 0 { 1 } else { 3 }
    all = all.flat_map(start => List.filled_by(choices, n => start + [item.least + n * item.doubt]))
  }

  all
}

test "the shares and the amount match the model's" (case: Case) {
  middles = case.items().map(item => item.least + item.doubt)
  sheet = case.worksheet(List.filled(middles.size, none))
  expect amounts_after("Postage share", sheet) == case.shares(middles)
  expect amounts_after("Provisional amount:", sheet) + amounts_after("Amount due:", sheet)
    == [case.amount_due(middles)]
}

test "weighing what's picked out settles the amount, inside the range that was printed" (
  case: Case,
  pick: u16,
) {
  count = case.items().size
  sheet = case.worksheet(List.filled(count, none))
  (_, notice) = sheet.cut_text("WEIGH THESE ITEMS.")
  is_picked = List.filled_by(count, at => notice is some(text) and text.contains("  {at + 1}. x"))

  weighings = case.weighings()
  truth = weighings[Int(pick) % weighings.size]
  settled =
    case.worksheet(List.filled_by(count, at => if is_picked[at] { some(truth[at]) } else { none }))
  expect amounts_after("Amount due:", settled) == [case.amount_due(truth)]

  if notice is some(text) {
    least = amounts_after("at least", text)[0]
    most = amounts_after("at most", text)[0]
    dues = weighings.map(weights => case.amount_due(weights))
    expect dues.all(due => least <= due <= most)
    if not case.by_weight { expect dues.min() == least and dues.max() == most }
  }
}
