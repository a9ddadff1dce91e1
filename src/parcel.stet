// A parcel's declaration, and the reader of its file.
import json { Json }
import ./input { invalid, may_mark_thousands }
import ./money { Amount }
import ./names { Name, key }
import ./rules { Profile, Rules }
import ./valuation { Rate, Threshold, Values }
import ./weight { Mass, Tolerance, UnclearPoint, Weight }

// The value and the weight are for the whole line, however many articles it has.
pub data Item {
  description: Name,
  category: Text,
  origin: Text?,  // The item's own, or else the parcel's, as it was written.
  is_origin_proved: Bool,
  value: Amount,
  weight: Weight,
}

pub fn Item.profile(self) -> Profile {
  // The code and its claims both start from this, so it has claims of its own.
  claim result.category == key(@category) and result.is_proved == @is_origin_proved
  claim if @origin is some(origin) { result.origin == key(origin) } else { result.origin is none }

  Profile {
    category: key(@category),
    origin: @origin.map(origin => key(origin)),
    is_proved: @is_origin_proved,
  }
}

pub data Currency { name: Name, rate: Rate }

pub data Parcel {
  reference: Name?,
  is_gift: Bool,
  currency: Currency,
  items: List<Item>,
  postage_currency: Currency,
  postage: Amount,
} where items.size > 0

// True if the declared values are within the threshold. This reads the parcel's own fields, and not
// `values`, so that a slip there can't change the code and its claims together.
pub spec fn Parcel.meets(self, threshold: Threshold) -> Bool {
  goods_rate = @currency.rate
  postage_rate = @postage_currency.rate
  has_postage = threshold.tested_on is :goods_and_postage
  match threshold.figures {
    :converted => {
      goods = @items.sum(item => goods_rate.converted(item.value))
      threshold.limit.admits(
        goods + if has_postage { postage_rate.converted(@postage) } else { 0 },
        1,
      )
    }
    :exact => {
      goods =
        @items.sum(item => item.value.units) * goods_rate.home.units * postage_rate.foreign.units
      postage = @postage.units * postage_rate.home.units * goods_rate.foreign.units
      threshold.limit.admits(
        goods + if has_postage { postage } else { 0 },
        goods_rate.foreign.units * postage_rate.foreign.units,
      )
    }
  }
}

pub fn Parcel.values(self) -> Values {
  claim every threshold: Threshold { threshold.holds_for(result) == @meets(threshold) }

  Values {
    goods: @items.map(item => item.value),
    goods_rate: @currency.rate,
    postage: @postage,
    postage_rate: @postage_currency.rate,
  }
}

data ParcelFile is Json {
  reference: Name?,
  gift: Bool = false,
  currency: Name,
  postage: Amount,
  postage_currency: Name?,
  origin: Text?,
  items: List<ItemEntry>,
}

data ItemEntry {
  description: Name,
  category: Text,
  origin: Text?,
  origin_proved: Bool = false,
  value: Amount,
  weight: Text?,
  weighed: Text?,
}

pub fn read(source: [u8], rules: Rules) -> Parcel {
  file = input.decode<ParcelFile>(source)
  var items = List<Item>()
  for at, entry in file.items {
    place = "item {at + 1}"
    weight = entry.read_weight(rules.weight_tolerance, place) catch UnclearPoint { figure } {
      fail invalid(
        "{place}: the point in {figure} g may mark thousands. "
          + "Write {figure.replace(".", "")} g or {figure}0 g for \"{entry.description}\""
      )
    }

    origin = entry.origin else file.origin
    if entry.origin_proved and origin is none {
      fail invalid("{place}: \"{entry.description}\" has origin_proved, but no origin")
    }

    items.push(Item {
      description: entry.description,
      category: entry.category,
      origin,
      is_origin_proved: entry.origin_proved,
      value: entry.value,
      weight,
    })
  }

  if items.is_empty() { fail invalid("the parcel has no items") }
  parcel = Parcel {
    reference: file.reference,
    is_gift: file.gift,
    currency: find_currency(file.currency, rules),
    items,
    postage_currency: find_currency(file.postage_currency else file.currency, rules),
    postage: file.postage,
  }

  parcel.check_points(source, rules) catch json.Error(e) { fail invalid("{e}") }
  parcel
}

// A decoded amount has lost its spelling, so this looks at the file again.
fn Parcel.check_points(self, source: [u8], rules: Rules) {
  written = json.parse(source)
  for at, entry in written.at("items").items() {
    figure = unclear_figure(entry.at("value"), @currency, rules) else continue
    fail invalid(
      "item {at + 1}: {point_complaint(figure, @currency)} for \"{@items[at].description}\""
    )
  }

  if unclear_figure(written.at("postage"), @postage_currency, rules) is some(figure) {
    fail invalid("postage: {point_complaint(figure, @postage_currency)}")
  }
}

// The amount as it was written, if its point may mark thousands. Three places are only expected of
// the home currency, since another's places aren't known.
fn unclear_figure(amount: json.Node, currency: Currency, rules: Rules) -> Text? {
  if rules.places >= 3 and rules.is_home(currency.name) { return none }
  match amount.value() {
    :number(figure) | :text(figure) if may_mark_thousands(figure) => figure
    else => none
  }
}

fn point_complaint(figure: Str, currency: Currency) -> Text {
  "the point in {figure} {currency.name} may mark thousands. "
    + "Write {figure.replace(".", "")} or {figure}0"
}

// What the scales showed replaces what was stated, even outside the stated range, unless it's a
// slip.
fn ItemEntry.read_weight(self, tolerance: Tolerance, place: Str) -> Weight {
  // If both can be read, a weighing is taken just when it's within a factor of ten of the range.
  claim if @weighed is some(shown)
      and weight.read_mass(shown) returns some(mass)
      and @weight is some(declared)
      and weight.read_stated(declared, tolerance) returns some(range) {
    if range.least.units <= 10 * mass.units and mass.units <= 10 * range.most.units {
      succeeds and result == Weight { least: mass, likely: mass, most: mass }
    } else {
      fails
    }
  }

  if @weighed is some(text) {
    mass = weight.read_mass(text)
      else fail invalid("{place}: weighed must be like \"1.234 kg\" or \"350 g\"")
    if @weight is some(stated) and is_slip(mass, stated, tolerance) {
      fail invalid(
        "{place}: \"{@description}\" weighed {text}, which is too far from the stated {stated}. "
          + "Correct weighed, or remove weight if the scales are right"
      )
    }

    return Weight.exact(mass)
  }

  text = @weight else fail invalid("{place}: it needs weight or weighed")
  weight.read_stated(text, tolerance)
    else fail invalid("{place}: weight must be like \"1.2 kg\" or \"400 to 600 g\"")
}

// A stated weight that would be refused by itself says nothing against the scales.
fn is_slip(weighed: Mass, stated: Str, tolerance: Tolerance) -> Bool {
  range = weight.read_stated(stated, tolerance) catch UnclearPoint { .. } { none }
  range is some(known) and known.is_far_from(weighed)
}

fn find_currency(name: Name, rules: Rules) -> Currency {
  rate =
    rules.rates.get(key(name)) else fail invalid("the rules have no exchange rate for \"{name}\"")
  Currency { name, rate }
}
