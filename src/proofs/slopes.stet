part of slopes

spec fn BandedItem.holds(self, owed: Charges) -> Bool {
  @shares.least <= owed.postage <= @shares.most
    and @band.holds(owed.total.units, Place { share: owed.postage, ends: @shares })
}

spec fn are_first_of(items: [BandedItem], lot: Lot) -> Bool {
  every bill: Bill {
    if lot.could_owe(bill) { all_hold(items, bill.charges) }
  }
}

spec fn all_hold(items: [BandedItem], owed: [Charges]) -> Bool {
  items.size <= owed.size and every i, item in items { item.holds(owed[i]) }
}

spec fn has_totals_of(span: Span, items: [BandedItem], paid: Amount) -> Bool {
  every bill: Bill {
    if shares_out(bill.charges, items, paid) {
      span.least.units <= bill.charges.sum(each => each.total.units) <= span.most.units
    }
  }
}

spec fn shares_out(owed: [Charges], items: [BandedItem], paid: Amount) -> Bool {
  owed.size == items.size
    and all_hold(items, owed)
    and owed.sum(each => each.postage.units) == paid.units
}

// What these charges come to beyond the slope's rate on their shares, times the run.
spec fn Slope.beyond(self, owed: [Charges]) -> Int {
  owed.sum(each => each.total.units) * @run - @rise * owed.sum(each => each.postage.units)
}

spec fn Slope.bound_first(self, items: [BandedItem], count: Int, least: Int, most: Int) -> Bool {
  0 <= count <= items.size and every bill: Bill {
    if all_hold(items, bill.charges) { least <= @beyond(bill.charges[..count]) <= most }
  }
}

spec fn Slope.bound_ends(self, item: BandedItem, low: Int, high: Int) -> Bool {
  low <= item.band.below.first * @run - @rise * item.shares.least.units
    and low <= item.band.below.last * @run - @rise * item.shares.most.units
    and high >= item.band.above.first * @run - @rise * item.shares.least.units
    and high >= item.band.above.last * @run - @rise * item.shares.most.units
}

// What's true at both ends of a straight line is true between them.
proof fn ends_bound_excess(slope: Slope, item: BandedItem, owed: Charges, low: Int, high: Int) {
  require item.holds(owed), slope.bound_ends(item, low, high)
  claim low <= owed.total.units * slope.run - slope.rise * owed.postage.units <= high

  place = Place { share: owed.postage, ends: item.shares }
  on_share = slope.rise * owed.postage.units
  prove item.band.below.at(place) <= owed.total.units * place.width() <= item.band.above.at(place)
  prove (low + on_share) * place.width() <= item.band.below.at(place) * slope.run
  prove (high + on_share) * place.width() >= item.band.above.at(place) * slope.run
}

proof fn bounds_one_more(
  slope: Slope,
  items: [BandedItem],
  at: Int,
  least: Int,
  most: Int,
  low: Int,
  high: Int,
) {
  require slope.bound_first(items, at, least, most),
    at < items.size,
    slope.bound_ends(items[at], low, high)
  claim slope.bound_first(items, at + 1, least + low, most + high)

  prove every bill: Bill {
    if all_hold(items, bill.charges) {
      least + low <= slope.beyond(bill.charges[..at + 1]) <= most + high
    }
  } by {
    ends_bound_excess(slope, items[at], bill.charges[at], low, high)
  }
}

proof fn has_every_bill(span: Span, items: [BandedItem], lot: Lot, postage: Postage) {
  require lot.sharing is :by_weight(spread) and spread == postage
  require items.size == lot.lines.size,
    are_first_of(items, lot),
    has_totals_of(span, items, postage.paid)
  claim every bill: Bill {
    if lot.could_owe(bill) { span.least <= bill.sum <= span.most }
  }
}
