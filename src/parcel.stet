// A parcel's declaration, and the reader of its file.
import json { Json }
import ./input { invalid }
import ./money { Amount }
import ./names { Name, key }
import ./rules { Rules }
import ./valuation { Rate, Values }
import ./weight { Tolerance, Weight }

// The value and the weight are for the whole line, however many articles it has.
pub data Item { description: Name, category: Text, value: Amount, weight: Weight }

pub data Currency { name: Name, rate: Rate }

pub data Parcel {
  reference: Name?,
  is_gift: Bool,
  currency: Currency,
  items: List<Item>,
  postage_currency: Currency,
  postage: Amount,
} where items.size > 0

pub fn Parcel.values(self) -> Values {
  Values {
    goods: @items.map(item => item.value),
    goods_rate: @currency.rate,
    postage: @postage,
    postage_rate: @postage_currency.rate,
  }
}

data ParcelFile is Json {
  reference: Name?,
  gift: Bool = false,
  currency: Name,
  postage: Amount,
  postage_currency: Name?,
  items: List<ItemEntry>,
}

data ItemEntry { description: Name, category: Text, value: Amount, weight: Text?, weighed: Text? }

pub fn read(source: [u8], rules: Rules) -> Parcel {
  file = input.decode<ParcelFile>(source)
  var items = List<Item>()
  for at, entry in file.items {
    weight = entry.read_weight(rules.weight_tolerance, "item {at + 1}")
    items.push(Item {
      description: entry.description,
      category: entry.category,
      value: entry.value,
      weight,
    })
  }

  if items.is_empty() { fail invalid("the parcel has no items") }
  Parcel {
    reference: file.reference,
    is_gift: file.gift,
    currency: find_currency(file.currency, rules),
    items,
    postage_currency: find_currency(file.postage_currency else file.currency, rules),
    postage: file.postage,
  }
}

// What the scales showed replaces what was stated, even if it's outside the stated range.
fn ItemEntry.read_weight(self, tolerance: Tolerance, place: Str) -> Weight {
  if @weighed is some(text) {
    mass = weight.read_mass(text)
      else fail invalid("{place}: weighed must be like \"1.234 kg\" or \"350 g\"")
    return Weight.exact(mass)
  }

  text = @weight else fail invalid("{place}: it needs weight or weighed")
  weight.read_stated(text, tolerance)
    else fail invalid("{place}: weight must be like \"1.2 kg\" or \"400 to 600 g\"")
}

fn find_currency(name: Name, rules: Rules) -> Currency {
  rate =
    rules.rates.get(key(name)) else fail invalid("the rules have no exchange rate for \"{name}\"")
  Currency { name, rate }
}
