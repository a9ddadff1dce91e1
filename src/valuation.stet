// Converts a parcel's values to the home currency, and tests thresholds on them.
import big
import ./money { Amount, PositiveAmount, Rounding }

// So much of a foreign currency is worth so much at home.
pub data Rate { foreign: PositiveAmount, home: PositiveAmount, rounding: Rounding }

// An amount that's already in the home currency is left as it is.
pub const home_rate = Rate { foreign: 1, home: 1, rounding: money.unrounded }

pub spec fn Rate.converted(self, amount: Amount) -> Int {
  @rounding.of(amount.units * @home.units, @foreign.units)
}

pub fn Rate.convert(self, amount: Amount) -> Amount {
  claim if succeeds { result.units == @converted(amount) }
  claim if succeeds and self == home_rate { result == amount }

  @rounding.scale(amount, @home.units, @foreign.units)
}

// A parcel's values as they were declared, with the rates for their currencies.
pub data Values { goods: List<Amount>, goods_rate: Rate, postage: Amount, postage_rate: Rate }

pub type Scope = goods | goods_and_postage

// `exact` figures have no rounding at all. `converted` ones have the conversion stage's, on each
// item and on the postage.
pub type Figures = exact | converted

pub type Limit = at_most(Amount) | below(Amount)

pub data Threshold { tested_on: Scope, figures: Figures, limit: Limit }

// A number of millionths of the home currency, which needn't be whole.
pub data Fraction { numerator: big.Integer, denominator: big.Integer }

// The value that a threshold is tested on is `numerator(values) / denominator(values)`.
pub spec fn Threshold.numerator(self, values: Values) -> Int {
  has_postage = @tested_on is :goods_and_postage
  match @figures {
    :converted => values.goods.sum(amount => values.goods_rate.converted(amount))
      + if has_postage { values.postage_rate.converted(values.postage) } else { 0 }
    :exact => values.goods.sum(amount => amount.units) * values.goods_rate.home.units
        * values.postage_rate.foreign.units
      + if has_postage {
        values.postage.units * values.postage_rate.home.units * values.goods_rate.foreign.units
      } else {
        0
      }
  }
}

pub spec fn Threshold.denominator(self, values: Values) -> Int {
  if @figures is :exact {
    values.goods_rate.foreign.units * values.postage_rate.foreign.units
  } else {
    1
  }
}

pub spec fn Threshold.holds_for(self, values: Values) -> Bool {
  @limit.admits(@numerator(values), @denominator(values))
}

// True if this fraction of millionths is within the limit.
pub spec fn Limit.admits(self, numerator: Int, denominator: Int) -> Bool {
  match self {
    :at_most(limit) => numerator <= limit.units * denominator
    :below(limit) => numerator < limit.units * denominator
  }
}

pub fn Threshold.is_met(self, values: Values) -> Bool {
  claim if succeeds { result == @holds_for(values) }

  value = @value(values)
  match @limit {
    :at_most(limit) => value.numerator.compare(value.denominator.mul_int(limit.units)) <= 0
    :below(limit) => value.numerator.compare(value.denominator.mul_int(limit.units)) < 0
  }
}

pub fn Threshold.value(self, values: Values) -> Fraction {
  claim if succeeds { result.numerator.value() == @numerator(values) }
  claim if succeeds { result.denominator.value() == @denominator(values) }

  postage: Amount = if @tested_on is :goods_and_postage { values.postage } else { 0 }
  match @figures {
    :exact => exactly(money.total(values.goods), values.goods_rate)
      .add(exactly(postage, values.postage_rate))
    :converted => {
      var sum = values.postage_rate.convert(postage)
      for amount in values.goods { sum = money.add(sum, values.goods_rate.convert(amount)) }
      Fraction { numerator: big.Integer.from_int(sum.units), denominator: big.Integer.from_int(1) }
    }
  }
}

fn exactly(amount: Amount, rate: Rate) -> Fraction {
  Fraction {
    numerator: big.Integer.from_int(amount.units).mul_int(rate.home.units),
    denominator: big.Integer.from_int(rate.foreign.units),
  }
}

fn Fraction.add(self, other: Fraction) -> Fraction {
  Fraction {
    numerator: @numerator.mul(other.denominator).add(other.numerator.mul(@denominator)),
    denominator: @denominator.mul(other.denominator),
  }
}
