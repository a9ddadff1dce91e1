// Reads a parcel's file, and refuses the likely slips in it.
import json { Json }
import ./input { Invalid, UnclearPoint, invalid, may_mark_thousands }
import ./money { Amount }
import ./names { Name, key }
import ./parcel { Currency, Item, Parcel }
import ./rules { Rules }
import ./weight { Mass, Tolerance, Weight }

data ParcelFile is Json {
  reference: Name?,
  gift: Bool = false,
  currency: Name,
  postage: Amount,
  postage_currency: Name?,
  origin: Text?,
  items: List<ItemEntry>,
}

data ItemEntry {
  description: Name,
  category: Text,
  origin: Text?,
  origin_proved: Bool = false,
  value: Amount,
  weight: Text?,
  weighed: Text?,
}

// A file with several faults gets the complaint of the first check here that it fails.
pub fn read(source: [u8], rules: Rules) -> Parcel {
  file = input.decode<ParcelFile>(source)
  var items = List<Item>()
  for at, entry in file.items {
    items.push(entry.item(at, file.origin, rules.weight_tolerance))
  }

  if items.is_empty() { fail invalid("the parcel has no items") }
  currency = find_currency(file.currency, rules)
  postage_currency = find_currency(file.postage_currency else file.currency, rules)
  file.check_amounts(source, rules)
  Parcel {
    reference: file.reference,
    is_gift: file.gift,
    currency,
    items,
    postage_currency,
    postage: file.postage,
  }
}

fn find_currency(name: Name, rules: Rules) -> Currency {
  rate =
    rules.rates.get(key(name)) else fail invalid("the rules have no exchange rate for \"{name}\"")
  Currency { name, rate }
}

fn ItemEntry.item(self, at: Size, parcel_origin: Text?, tolerance: Tolerance) -> Item {
  place = place_of(at)
  weight = @read_weight(tolerance, place) catch UnclearPoint(point) { fail @unclear(point, place) }
  origin = @origin else parcel_origin
  if @origin_proved and origin is none {
    fail invalid("{place}: \"{@description}\" has origin_proved, but no origin")
  }

  Item {
    description: @description,
    category: @category,
    origin,
    is_origin_proved: @origin_proved,
    value: @value,
    weight,
  }
}

fn place_of(at: Size) -> Text { "item {at + 1}" }

fn ItemEntry.unclear(self, point: UnclearPoint, place: Str) -> Invalid {
  invalid("{place}: {point.complaint()} for \"{@description}\"")
}

// What the scales showed replaces what was stated, even outside the stated range, unless it's a
// slip.
fn ItemEntry.read_weight(self, tolerance: Tolerance, place: Str) -> Weight {
  // If both can be read, a weighing is taken just when it's within a factor of ten of the range.
  claim if @weighed is some(shown)
      and weight.read_mass(shown) returns some(mass)
      and @weight is some(declared)
      and weight.read_stated(declared, tolerance) returns some(range) {
    if range.least.units <= 10 * mass.units and mass.units <= 10 * range.most.units {
      succeeds and result == Weight { least: mass, likely: mass, most: mass }
    } else {
      fails
    }
  }

  declared = @weight else {
    shown = @weighed else fail invalid("{place}: it needs weight or weighed")
    return Weight.exact(read_weighed(shown, place))
  }

  // A stated weight that would be refused by itself says nothing against the scales.
  stated = weight.read_stated(declared, tolerance) catch UnclearPoint(point) {
    if @weighed is none { fail point }
    none
  }

  shown = @weighed else {
    return stated else fail invalid("{place}: weight must be like \"1.2 kg\" or \"400 to 600 g\"")
  }

  mass = read_weighed(shown, place)
  if stated is some(range) and range.is_far_from(mass) {
    fail invalid(
      "{place}: \"{@description}\" weighed {shown}, which is too far from the stated {declared}. "
        + "Correct weighed, or remove weight if the scales are right"
    )
  }

  Weight.exact(mass)
}

fn read_weighed(shown: Str, place: Str) -> Mass {
  weight.read_mass(shown)
    else fail invalid("{place}: weighed must be like \"1.234 kg\" or \"350 g\"")
}

// A decoded amount has lost its spelling, so this looks at the file again for an unclear point.
fn ParcelFile.check_amounts(self, source: [u8], rules: Rules) {
  written = json.parse(source) catch e { fail invalid("{e}") }
  entries = written.at("items").items() catch e { fail invalid("{e}") }
  for at, entry in entries {
    check_point(entry.at("value"), @currency, rules) catch point {
      fail @items[at].unclear(point, place_of(at))
    }
  }

  check_point(written.at("postage"), @postage_currency else @currency, rules) catch point {
    fail invalid("postage: {point.complaint()}")
  }
}

// Three places are only expected of the home currency, since another's places aren't known.
fn check_point(amount: json.Node, currency: Name, rules: Rules) {
  if rules.places >= 3 and rules.is_home(currency) { return }
  if amount.value() is :number(figure) | :text(figure) and may_mark_thousands(figure) {
    fail UnclearPoint { figure, unit: :currency(currency) }
  }
}
