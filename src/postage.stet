// Spreads one postage charge over a parcel's items.
import ./apportion { comes_first }
import ./money { Amount, Money, PositiveAmount }

part proofs/postage

// The postage in the home currency, and the unit that its shares are counted in.
pub data Postage { paid: Amount, unit: PositiveAmount } where paid.units % unit.units == 0

// Shares are in the currency's smallest unit, unless the postage itself has more places than that.
pub fn Postage.new(paid: Amount, currency_unit: PositiveAmount) -> Postage {
  claim result.paid == paid
  claim if paid.units % currency_unit.units == 0 { result.unit == currency_unit }
  claim if is_decimal_place(currency_unit.units) { result.has_unit_for(currency_unit.units) }

  var unit = currency_unit.units
  while paid.units % unit != 0 { unit = unit.ceil_div(10) }
  Postage { paid, unit: Money.units(unit) }
}

// True if the unit is the currency's, or else the postage's last decimal place.
pub spec fn Postage.has_unit_for(self, currency_unit: Int) -> Bool {
  is_decimal_place(@unit.units)
    and (@unit.units == currency_unit
      or (@unit.units < currency_unit and @paid.units % (10 * @unit.units) != 0))
}

pub spec fn is_decimal_place(millionths: Int) -> Bool {
  millionths is 1 | 10 | 100 | 1000 | 10_000 | 100_000 | 1_000_000
}

// A share is a whole number of units, and less than one unit from its exact part of the postage.
pub spec fn Postage.is_fair(self, share: Int, measure: Int, whole: Int) -> Bool {
  share % @unit.units == 0 and (share * whole - @paid.units * measure).abs() < @unit.units * whole
}

// True if the shares add up, each is fair, and the units that are left over went to the largest
// remainders, and to the earlier item in a tie.
pub spec fn Postage.is_spread(self, shares: [Amount], measures: [Int]) -> Bool {
  shares.size == measures.size
    and shares.sum(share => share.units) == @paid.units
    and every i in 0..shares.size { @is_fair(shares[i].units, measures[i], measures.sum()) }
    and every i in 0..shares.size {
      every j in 0..shares.size {
        if @has_spare(shares[i].units, measures[i], measures.sum())
            and not @has_spare(shares[j].units, measures[j], measures.sum()) {
          comes_first(
            @remainder(measures[i], measures.sum()),
            i,
            @remainder(measures[j], measures.sum()),
            j,
          )
        }
      }
    }
}

// True if the share is above its exact part of the postage.
pub spec fn Postage.has_spare(self, share: Int, measure: Int, whole: Int) -> Bool {
  share * whole > @paid.units * measure
}

// The fraction of a unit that an exact part loses when it's rounded down, times `whole`.
pub spec fn Postage.remainder(self, measure: Int, whole: Int) -> Int {
  if whole <= 0 { 0 } else { @paid.units / @unit.units * measure % whole }
}

// Returns a share for each measure, which is an item's value or weight.
pub fn Postage.spread(self, measures: [Int]) -> List<Amount> {
  require measures.all(measure => measure >= 0), measures.any(measure => measure > 0)
  claim @is_spread(result, measures)

  counts = apportion.split(@paid.units / @unit.units, measures)
  var shares = List<Amount>()
  for at, count in counts {
    invariant shares.size == at
    invariant shares.sum(share => share.units) == @unit.units * counts[..at].sum()
    invariant every i in 0..at {
      @is_fair(shares[i].units, measures[i], measures.sum())
        and @has_spare(shares[i].units, measures[i], measures.sum())
          == (counts[i] * measures.sum() > @paid.units / @unit.units * measures[i])
    }

    proof fair_in_units(self, count, measures[at], measures.sum())
    shares.push(@unit * count)
  }

  shares
}

// Nobody pays more postage than an item that's larger, or than an equal one that's listed earlier.
// An item with no value or weight pays none.
pub proof fn shares_keep_order(
  postage: Postage,
  shares: [Amount],
  measures: [Int],
  i: Int,
  j: Int,
) {
  require postage.is_spread(shares, measures), measures.sum() > 0
  require 0 <= i < shares.size, 0 <= j < shares.size, measures[j] >= 0
  claim if measures[j] < measures[i] or (measures[j] == measures[i] and i < j) {
    shares[j] <= shares[i]
  }

  claim if measures[j] == 0 { shares[j] == 0 }

  if measures[j] <= measures[i] and shares[j] > shares[i] {
    smaller_is_ahead(
      postage,
      shares[j].units,
      measures[j],
      shares[i].units,
      measures[i],
      measures.sum(),
    )
  }
}

// The rule leaves no choice about any share.
pub proof fn spread_is_unique(postage: Postage, one: [Amount], other: [Amount], measures: [Int]) {
  require postage.is_spread(one, measures), postage.is_spread(other, measures)
  claim one == other

  // Neither gives any item more than the other does, and they have the same sum.
  none_is_ahead(postage, one, other, measures)
}

// The share of an item that weighs `own` among `others`, rounded down to a unit. No fair share is
// lower, as long as the item is no lighter and the others are no heavier.
pub fn Postage.least_share(self, own: Int, others: i128) -> Amount {
  require own > 0, others >= 0
  claim @is_floor(result.units, own, others)

  @unit * Int(i128(@paid.units / @unit.units) * own / (own + others))
}

// The same, rounded up, for an item that's no heavier among others that are no lighter.
pub fn Postage.greatest_share(self, own: Int, others: i128) -> Amount {
  require own > 0, others >= 0
  claim @is_ceiling(result.units, own, others)

  whole = own + others
  @unit * Int((i128(@paid.units / @unit.units) * own + whole - 1) / whole)
}

pub spec fn Postage.is_floor(self, share: Int, own: Int, others: Int) -> Bool {
  share % @unit.units == 0
    and share * (own + others) <= @paid.units * own < (share + @unit.units) * (own + others)
}

pub spec fn Postage.is_ceiling(self, share: Int, own: Int, others: Int) -> Bool {
  share % @unit.units == 0
    and (share - @unit.units) * (own + others) < @paid.units * own <= share * (own + others)
}

// If an item's part of the whole is no smaller, its fair share is at least the floor.
pub proof fn floor_is_least(
  postage: Postage,
  floor: Int,
  least: Int,
  heaviest_others: Int,
  share: Int,
  own: Int,
  others: Int,
) {
  require 0 < least <= own, 0 <= others <= heaviest_others
  require postage.is_floor(floor, least, heaviest_others), postage.is_fair(share, own, own + others)
  claim floor <= share

  // The floor is at most the exact part, which is less than a unit above the share.
  prove floor * (own + others) <= postage.paid.units * own
  prove floor < share + postage.unit.units
}

pub proof fn ceiling_is_greatest(
  postage: Postage,
  ceiling: Int,
  most: Int,
  lightest_others: Int,
  share: Int,
  own: Int,
  others: Int,
) {
  require 0 < own <= most, 0 <= lightest_others <= others
  require postage.is_ceiling(ceiling, most, lightest_others),
    postage.is_fair(share, own, own + others)
  claim share <= ceiling

  // The ceiling is at least the exact part, which is less than a unit below the share.
  prove ceiling * (own + others) >= postage.paid.units * own
  prove share < ceiling + postage.unit.units
}
