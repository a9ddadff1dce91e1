// Reads a parcel's file, and refuses the likely slips in it.
import json { Json }
import ./input { invalid, may_mark_thousands }
import ./money { Amount }
import ./names { Name, key }
import ./parcel { Currency, Item, Parcel }
import ./rules { Rules }
import ./weight { Mass, Tolerance, UnclearPoint, Weight }

data ParcelFile is Json {
  reference: Name?,
  gift: Bool = false,
  currency: Name,
  postage: Amount,
  postage_currency: Name?,
  origin: Text?,
  items: List<ItemEntry>,
}

data ItemEntry {
  description: Name,
  category: Text,
  origin: Text?,
  origin_proved: Bool = false,
  value: Amount,
  weight: Text?,
  weighed: Text?,
}

pub fn read(source: [u8], rules: Rules) -> Parcel {
  file = input.decode<ParcelFile>(source)
  var items = List<Item>()
  for at, entry in file.items {
    place = "item {at + 1}"
    weight = entry.read_weight(rules.weight_tolerance, place) catch UnclearPoint { figure } {
      fail invalid(
        "{place}: the point in {figure} g may mark thousands. "
          + "Write {figure.replace(".", "")} g or {figure}0 g for \"{entry.description}\""
      )
    }

    origin = entry.origin else file.origin
    if entry.origin_proved and origin is none {
      fail invalid("{place}: \"{entry.description}\" has origin_proved, but no origin")
    }

    items.push(Item {
      description: entry.description,
      category: entry.category,
      origin,
      is_origin_proved: entry.origin_proved,
      value: entry.value,
      weight,
    })
  }

  if items.is_empty() { fail invalid("the parcel has no items") }
  declared = Parcel {
    reference: file.reference,
    is_gift: file.gift,
    currency: find_currency(file.currency, rules),
    items,
    postage_currency: find_currency(file.postage_currency else file.currency, rules),
    postage: file.postage,
  }

  check_points(declared, source, rules) catch json.Error(e) { fail invalid("{e}") }
  declared
}

// A decoded amount has lost its spelling, so this looks at the file again.
fn check_points(declared: Parcel, source: [u8], rules: Rules) {
  written = json.parse(source)
  for at, entry in written.at("items").items() {
    figure = unclear_figure(entry.at("value"), declared.currency, rules) else continue
    fail invalid(
      "item {at + 1}: {point_complaint(figure, declared.currency)} for \"{declared.items[at].description}\""
    )
  }

  if unclear_figure(written.at("postage"), declared.postage_currency, rules) is some(figure) {
    fail invalid("postage: {point_complaint(figure, declared.postage_currency)}")
  }
}

// The amount as it was written, if its point may mark thousands. Three places are only expected of
// the home currency, since another's places aren't known.
fn unclear_figure(amount: json.Node, currency: Currency, rules: Rules) -> Text? {
  if rules.places >= 3 and rules.is_home(currency.name) { return none }
  match amount.value() {
    :number(figure) | :text(figure) if may_mark_thousands(figure) => figure
    else => none
  }
}

fn point_complaint(figure: Str, currency: Currency) -> Text {
  "the point in {figure} {currency.name} may mark thousands. "
    + "Write {figure.replace(".", "")} or {figure}0"
}

// What the scales showed replaces what was stated, even outside the stated range, unless it's a
// slip.
fn ItemEntry.read_weight(self, tolerance: Tolerance, place: Str) -> Weight {
  // If both can be read, a weighing is taken just when it's within a factor of ten of the range.
  claim if @weighed is some(shown)
      and weight.read_mass(shown) returns some(mass)
      and @weight is some(declared)
      and weight.read_stated(declared, tolerance) returns some(range) {
    if range.least.units <= 10 * mass.units and mass.units <= 10 * range.most.units {
      succeeds and result == Weight { least: mass, likely: mass, most: mass }
    } else {
      fails
    }
  }

  if @weighed is some(text) {
    mass = weight.read_mass(text)
      else fail invalid("{place}: weighed must be like \"1.234 kg\" or \"350 g\"")
    if @weight is some(stated) and is_slip(mass, stated, tolerance) {
      fail invalid(
        "{place}: \"{@description}\" weighed {text}, which is too far from the stated {stated}. "
          + "Correct weighed, or remove weight if the scales are right"
      )
    }

    return Weight.exact(mass)
  }

  text = @weight else fail invalid("{place}: it needs weight or weighed")
  weight.read_stated(text, tolerance)
    else fail invalid("{place}: weight must be like \"1.2 kg\" or \"400 to 600 g\"")
}

// A stated weight that would be refused by itself says nothing against the scales.
fn is_slip(weighed: Mass, stated: Str, tolerance: Tolerance) -> Bool {
  range = weight.read_stated(stated, tolerance) catch UnclearPoint { .. } { none }
  range is some(known) and known.is_far_from(weighed)
}

fn find_currency(name: Name, rules: Rules) -> Currency {
  rate =
    rules.rates.get(key(name)) else fail invalid("the rules have no exchange rate for \"{name}\"")
  Currency { name, rate }
}
