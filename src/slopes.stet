// Bounds the sum of the charges from the items' bands, with no search.
//
// Take any one rate on postage. The shares add up, so at that rate the whole postage costs the same
// however it's spread. Only what each item owes beyond that is in doubt, and its band is straight,
// so that's least and greatest at the ends of its share. For an item that's charged at that very
// rate, the only doubt left is its roundings. So this tries each item's own rate.
import ./bands { Band, Edge, Place }
import ./billing { Bill, Lot }
import ./bounds { Bounds, Span, encloses_bill }
import ./charges { Charges }
import ./money { Amount, Money, TooLarge }
import ./postage { Postage }

part proofs/slopes

// The span of an item's share of the postage, and the band for its charges across that span.
data BandedItem { shares: Span, band: Band } where shares.least < shares.most

// A rate of `rise` in charges for each `run` of postage.
data Slope { rise: Int, run: Int } where run > 0

// Every share has to be in doubt. Among several items, one rough weight is enough for that.
pub fn sum_span(lot: Lot, bounds: Bounds, postage: Postage) -> Span {
  proved require bounds.are_for(lot), lot.sharing is :by_weight(spread) and spread == postage
  claim if succeeds { result.has_sums_of(lot) }

  items = banded_items(lot, bounds)
  var sum = Span { least: 0, most: Money.units(Int.max_value()) }
  for item in items {
    invariant sum.has_sums_of(lot)

    for edge in [item.band.below, item.band.above] {
      rise = edge.last.checked_sub(edge.first) else fail TooLarge {}
      slope = Slope { rise, run: (item.shares.most - item.shares.least).units }
      found = slope.sum_span(items, postage.paid)
      proof has_every_bill(found, items, lot, postage)
      sum = sum.overlap(found)
    }
  }

  sum
}

fn banded_items(lot: Lot, bounds: Bounds) -> List<BandedItem> {
  proved require bounds.are_for(lot)
  claim if succeeds { result.size == lot.lines.size and are_first_of(result, lot) }

  var items = List<BandedItem>()
  for at, line in lot.lines {
    invariant items.size == at and are_first_of(items, lot)

    shares = Span { least: bounds.low.charges[at].postage, most: bounds.high.charges[at].postage }
    item = BandedItem { shares, band: Band.of(line, shares) }
    prove every bill: Bill {
      if lot.could_owe(bill) { item.holds(bill.charges[at]) }
    } by {
      encloses_bill(bounds, lot, bill, bill.shares(), bill.weights())
      prove line.could_owe(bill.charges[at])
    }

    items.push(item)
  }

  items
}

// These sums are all times the run, so that nothing is rounded until the end.
fn Slope.sum_span(self, items: [BandedItem], paid: Amount) -> Span {
  claim if succeeds { has_totals_of(result, items, paid) }

  on_postage = i128(@rise) * paid.units
  var least = on_postage, most = on_postage
  for at, item in items {
    // What's been added bounds what the earlier items owe beyond this rate.
    invariant @bound_first(items, at, least - on_postage, most - on_postage)

    (low_first, low_last) = @excess(item.band.below, item.shares)
    (high_first, high_last) = @excess(item.band.above, item.shares)
    low = min(low_first, low_last)
    high = max(high_first, high_last)
    proof bounds_one_more(self, items, at, least - on_postage, most - on_postage, low, high)
    least = least.checked_add(low) else fail TooLarge {}
    most = most.checked_add(high) else fail TooLarge {}
  }

  span = Span { least: @amount(least), most: @amount(most) }
  span
}

// How far the edge is above this rate on the share, at each of its ends.
fn Slope.excess(self, edge: Edge, shares: Span) -> (i128, i128) {
  (
    i128(edge.first) * @run - i128(@rise) * shares.least.units,
    i128(edge.last) * @run - i128(@rise) * shares.most.units,
  )
}

// A band can dip below 0, which no charges do.
fn Slope.amount(self, times_run: i128) -> Amount {
  claim if succeeds { result.units == max(times_run, 0) / @run }

  Money.units(Int.of(max(times_run, 0) / @run) else fail TooLarge {})
}
