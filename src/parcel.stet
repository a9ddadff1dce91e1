// A parcel as it was declared, and the values that its thresholds are tested on.
import ./money { Amount }
import ./names { Name, key }
import ./rules { Preference, Profile }
import ./valuation { Rate, Threshold, Values }
import ./weight { Weight }

// The value and the weight are for the whole line, however many articles it has.
pub data Item {
  description: Name,
  category: Text,
  origin: Text?,  // The item's own, or else the parcel's, as it was written.
  is_origin_proved: Bool,
  value: Amount,
  weight: Weight,
}

pub fn Item.profile(self) -> Profile {
  // The code and its claims both start from this, so it has claims of its own.
  claim result.category == key(@category) and result.is_proved == @is_origin_proved
  claim if @origin is some(origin) { result.origin == key(origin) } else { result.origin is none }

  Profile {
    category: key(@category),
    origin: @origin.map(origin => key(origin)),
    is_proved: @is_origin_proved,
  }
}

pub data Currency { name: Name, rate: Rate }

pub data Parcel {
  reference: Name?,
  is_gift: Bool,
  currency: Currency,
  items: List<Item>,
  postage_currency: Currency,
  postage: Amount,
} where items.size > 0

// True if the declared values are within the threshold. This reads the parcel's own fields, and not
// `values`, so that a slip there can't change the code and its claims together.
pub spec fn Parcel.meets(self, threshold: Threshold) -> Bool {
  goods_rate = @currency.rate
  postage_rate = @postage_currency.rate
  has_postage = threshold.tested_on is :goods_and_postage
  match threshold.figures {
    :converted => {
      goods = @items.sum(item => goods_rate.converted(item.value))
      threshold.limit.admits(
        goods + if has_postage { postage_rate.converted(@postage) } else { 0 },
        1,
      )
    }
    :exact => {
      goods =
        @items.sum(item => item.value.units) * goods_rate.home.units * postage_rate.foreign.units
      postage = @postage.units * postage_rate.home.units * goods_rate.foreign.units
      threshold.limit.admits(
        goods + if has_postage { postage } else { 0 },
        goods_rate.foreign.units * postage_rate.foreign.units,
      )
    }
  }
}

// True if the preference has a threshold for parcels without proof of origin, and this one meets
// it.
pub spec fn Parcel.needs_no_proof(self, preference: Preference) -> Bool {
  preference.without_proof is some(threshold) and @meets(threshold)
}

pub fn Parcel.values(self) -> Values {
  claim every threshold: Threshold { threshold.holds_for(result) == @meets(threshold) }

  Values {
    goods: @items.map(item => item.value),
    goods_rate: @currency.rate,
    postage: @postage,
    postage_rate: @postage_currency.rate,
  }
}
