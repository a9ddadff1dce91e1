// The rules and parcels that the model's tests draw. Amounts are counted in millionths of a
// currency, and weights in milligrams. Nothing in this folder calls the program's code.

pub const cent = 10_000
pub const hectogram = 100_000
pub const million = 1_000_000

pub type Cents = Int where 0 <= it <= 30_000
pub type Hundredths = Int where 1 <= it <= 300
pub type Hectograms = Int where 1 <= it <= 30
pub type Doubt = Int where 0 <= it <= 3
pub type Nudge = Int where -1 <= it <= 1
pub type Places = Int where 0 <= it <= 4
pub type Tolerance = Int where 0 <= it <= 40
pub type Position = Int where 0 <= it <= 9
pub type Direction = down | up | half_up | half_down | half_even
pub type Currency = first | second | home
pub type Country = north | south
pub type DutyPercent = Int where 0 <= it <= 15

// The last is tobacco's. Drawing rates up to that would seldom let a preference be the lowest duty.
pub type CentsPerKg = Int where 0 <= it <= 900 or it == 5600
pub type Combine = greater | sum

pub type Duty =
  | by_value(DutyPercent)
  | by_weight(CentsPerKg)
  | both(DutyPercent, CentsPerKg, Combine)

pub table Step | millionths: Int {
  cent         | 10_000
  nickel       | 50_000
  fifth        | 200_000
  unit         | 1_000_000
  mill         | 1000
}

pub table Kind | duty: Duty              | excise: Int | vat: Int {
  books        | :by_value(0)            | 0           | 0
  clothes      | :by_value(12)           | 0           | 20
  coffee       | :by_weight(219)         | 3           | 7
  shoes        | :both(8, 450, :greater) | 0           | 20
  tobacco      | :both(10, 5600, :sum)   | 25          | 20
}

pub data Stage { step: Step, direction: Direction }

pub data Rate { foreign: Hundredths, home: Hundredths }

// A range goes from its first weight to two doubts more.
pub type Statement = range(Hectograms, Doubt) | rough(Hectograms)

pub data Goods { kind: Kind, value: Cents, weight: Statement, origin: Country?, has_proof: Bool }

// A preference's or a surcharge's terms, with a duty for each Kind that they cover.
pub data Terms { only_from: Country?, duties: [Duty?; 5] }
  where duties.any(duty => duty is not none)

pub data Preference { terms: Terms, without_proof: Threshold? }

pub data Levy {
  on_goods: Bool,
  on_postage: Bool,
  on_customs_value: Bool,
  on_duty: Bool,
  stage: Stage,
} where on_goods or on_postage or on_customs_value or on_duty

pub data Threshold {
  tests_postage: Bool,
  tests_exactly: Bool,
  limit_is_included: Bool,
  nudge: Nudge,  // The limit is always within two cents of the value that's tested.
}

pub data Relief {
  gifts_only: Bool,
  threshold: Threshold,
  waives_duty: Bool,
  waives_excise: Bool,
  waives_vat: Bool,
  waives_surcharge: [Bool; 2],
  except: [Kind?; 2],
} where waives_duty or waives_excise or waives_vat or waives_surcharge.has(true)

// The least amount to collect is within a millionth of what the parcel comes to, with every item at
// its lightest, its middle or its heaviest.
pub data Least { near: Point, nudge: Nudge }
pub type Point = lightest | middle | heaviest

pub data Case {
  first: Goods,
  others: [Goods?; 3],
  unknown_at: Position?,  // If there's an item here, its category isn't in the tariff.
  stray_at: Position?,    // If there's an item here, its origin isn't a listed country.
  origin: Country?,
  postage: Cents,
  is_gift: Bool,
  currency: Currency,
  postage_currency: Currency,
  rates: [Rate; 2],
  places: Places,
  tolerance: Tolerance,
  by_weight: Bool,
  includes_postage: Bool,
  conversion: Stage,
  customs: Stage?,
  weight: Stage?,
  duty: Stage,
  due: Stage?,
  least: Least?,
  excise: Levy,
  vat: Levy,
  vat_is_on_excise: Bool,
  reliefs: [Relief?; 3],
  always_lists_countries: Bool,  // Otherwise they're only listed if some terms need them.
  preferences: [Preference?; 3],
  surcharges: [Terms?; 2],
}

pub fn Case.items(self) -> List<Goods> {
  [@first].map(item => item) + @others.filter_map(item => item)
}

pub fn Case.positions(self) -> List<Int> { List.filled_by(@items().size, at => Int(at)) }

pub fn Case.category(self, at: Int) -> Text {
  if @unknown_at == at { "toys" } else { @items()[at].kind.name }
}

pub fn Case.origin_of(self, at: Int) -> Text? {
  if @stray_at == at { return "atlantis" }
  "{(try (@items()[at].origin else @origin)).name}"
}

// The lightest, the middle and the heaviest that an item could weigh.
pub fn Case.range(self, item: Goods) -> List<Int> {
  (middle, margin) = match item.weight {
    :range(least, doubt) => ((least + doubt) * hectogram, doubt * hectogram)
    :rough(stated) => (stated * hectogram, stated * hectogram * @tolerance / 100)
  }

  [middle - margin, middle, middle + margin]
}

pub fn Case.middles(self) -> List<Int> { @items().map(item => @range(item)[1]) }

// Each way that the items could weigh, from the ends and the middle of each range.
pub fn Case.weighings(self) -> List<List<Int>> {
  var all: List<List<Int>> = [[]]
  for item in @items() {
    var choices = @range(item)
    choices.dedup()
    all = all.flat_map(start => choices.map(weight => start + [weight]))
  }

  all
}

pub fn Case.rate(self, currency: Currency) -> Rate {
  @rates.get(Int(currency)) else Rate { foreign: 1, home: 1 }
}

pub fn Case.lists_countries(self) -> Bool {
  @always_lists_countries
    or @preferences.any(each => each is not none)
    or @surcharges.any(each => each is not none)
}

pub fn Case.exemptions(self) -> List<Relief> {
  @reliefs.filter_map(relief => relief).filter(relief => not @waived(relief).is_empty())
}

pub fn Case.waived(self, relief: Relief) -> List<Text> {
  chosen([
    ("duty", relief.waives_duty),
    ("Excise", relief.waives_excise),
    ("VAT", relief.waives_vat),
    ("Extra0", relief.waives_surcharge[0] and @surcharges[0] is not none),
    ("Extra1", relief.waives_surcharge[1] and @surcharges[1] is not none),
  ])
}

pub fn chosen(choices: [(Str, Bool)]) -> List<Text> {
  choices.filter(choice => choice.1).map(choice => "{choice.0}")
}

pub fn Terms.origins(self) -> List<Text> {
  if @only_from is some(country) { [country.name] } else { ["north", "south"] }
}

// The percent and the cents per kilogram. A rate that the duty leaves out is 0.
pub fn Duty.rates(self) -> (Int, Int) {
  match self {
    :by_value(percent) => (percent, 0)
    :by_weight(cents_per_kg) => (0, cents_per_kg)
    :both(percent, cents_per_kg, _) => (percent, cents_per_kg)
  }
}

pub fn Duty.combine(self) -> Combine {
  if self is :both(_, _, combine) { combine } else { :sum }
}

// Writes millionths with at least this many places.
pub fn decimal(millionths: Int, places: Int = 0) -> Text {
  var digits = (millionths % million).zero_pad(6)
  while digits.size > places and digits.ends_with("0") { _ = digits.pop() }
  "{millionths / million}" + if digits.is_empty() { "" } else { ".{digits}" }
}
