// The least and the most that a parcel could owe, whatever its items really weigh.
//
// An item's charges never fall as its weight or its share of the postage rises. So one bill with
// all of those at their lowest, and one with all at their highest, enclose every true bill.
import ./billing { Bill, Line, Lot }
import ./charges { Charges }
import ./money { Amount }
import ./postage { Postage }
import ./weight { Mass }

part proofs/bounds

pub data Bounds { low: Bill, high: Bill }

pub data Span { least: Amount, most: Amount }

pub fn Span.overlap(self, other: Span) -> Span {
  Span { least: max(@least, other.least), most: min(@most, other.most) }
}

// True if the span has the sum of the items' charges, whatever they weigh.
pub spec fn Span.has_sums_of(self, lot: Lot) -> Bool {
  every bill: Bill {
    if lot.could_owe(bill) { @least <= bill.sum <= @most }
  }
}

pub fn Bounds.of(lot: Lot) -> Bounds {
  claim if succeeds { result.are_for(lot) }

  (low_shares, high_shares) = match lot.sharing {
    :fixed(shares) => (copy shares, copy shares)
    :by_weight(postage) => share_bounds(postage, lot.lines)
  }

  Bounds {
    low: lot.bill_with(low_shares, lot.least_weights()),
    high: lot.bill_with(high_shares, lot.greatest_weights()),
  }
}

pub fn Bounds.charges_vary(self, at: Size) -> Bool {
  @low.charges[at].total != @high.charges[at].total
}

pub fn Bounds.share_varies(self, at: Size) -> Bool {
  @low.charges[at].postage != @high.charges[at].postage
}

// An item's share is least when it's at its lightest and the others are at their heaviest.
fn share_bounds(postage: Postage, lines: [Line]) -> (List<Amount>, List<Amount>) {
  claim result.0.size == lines.size and result.1.size == lines.size
  claim every i in 0..lines.size { bound_share(postage, lines, i, result.0[i], result.1[i]) }

  lightest = lines.sum(line => i128(line.weight.least.units))
  heaviest = lines.sum(line => i128(line.weight.most.units))
  var lows = List<Amount>(), highs = List<Amount>()
  for line in lines {
    least = line.weight.least.units
    most = line.weight.most.units
    lows.push(postage.least_share(least, heaviest - most))
    highs.push(postage.greatest_share(most, lightest - least))
  }

  (lows, highs)
}

pub spec fn bound_share(
  postage: Postage,
  lines: [Line],
  at: Int,
  low: Amount,
  high: Amount,
) -> Bool {
  if not (0 <= at < lines.size) { return false }
  own = lines[at].weight
  postage.is_floor(
    low.units,
    own.least.units,
    lines.sum(line => line.weight.most.units) - own.most.units,
  )
    and postage.is_ceiling(
      high.units,
      own.most.units,
      lines.sum(line => line.weight.least.units) - own.least.units,
    )
}

pub spec fn Bounds.are_for(self, lot: Lot) -> Bool {
  lot.gives(@low, @low.charges.map(each => each.postage), lot.lines.map(line => line.weight.least))
    and lot.gives(
      @high,
      @high.charges.map(each => each.postage),
      lot.lines.map(line => line.weight.most),
    )
    and every i in 0..lot.lines.size {
      match lot.sharing {
        :fixed(shares) =>
          @low.charges[i].postage == shares[i] and @high.charges[i].postage == shares[i]
        :by_weight(postage) =>
          bound_share(postage, lot.lines, i, @low.charges[i].postage, @high.charges[i].postage)
      }
    }
}

pub proof fn encloses_bill(
  bounds: Bounds,
  lot: Lot,
  bill: Bill,
  shares: [Amount],
  weights: [Mass],
) {
  require bounds.are_for(lot), lot.allows(weights)
  require lot.sharing.may_give(shares, weights), lot.gives(bill, shares, weights)
  claim every i in 0..lot.lines.size {
    bounds.low.charges[i].postage <= shares[i] <= bounds.high.charges[i].postage
      and bounds.low.charges[i].total <= bill.charges[i].total <= bounds.high.charges[i].total
  }

  claim bounds.low.sum <= bill.sum <= bounds.high.sum
  claim bounds.low.due <= bill.due <= bounds.high.due

  prove every i in 0..lot.lines.size {
    bounds.low.charges[i].postage <= shares[i] <= bounds.high.charges[i].postage
      and bounds.low.charges[i].total <= bill.charges[i].total <= bounds.high.charges[i].total
  } by {
    encloses_line(bounds, lot, bill, shares, weights, i)
  }

  // The sums are in the same order as the items' totals.
  totals_keep_order(bounds.low.charges, bill.charges)
  totals_keep_order(bill.charges, bounds.high.charges)

  // Neither the last rounding nor the least amount can put the three sums out of order.
  billing.due_keeps_order(lot, bounds.low.sum, bill.sum)

  // The same goes for the upper end.
  billing.due_keeps_order(lot, bill.sum, bounds.high.sum)
}
