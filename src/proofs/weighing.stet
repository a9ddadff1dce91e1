part of weighing

spec fn are_picked(lot: Lot, bounds: Bounds, to_weigh: [Bool]) -> Bool {
  low = bounds.low.charges
  high = bounds.high.charges
  to_weigh.size == lot.lines.size
    and low.size == lot.lines.size
    and high.size == lot.lines.size
    and every i in 0..to_weigh.size {
      to_weigh[i]
        == (lot.lines[i].weight.is_rough()
          and (low[i].total != high[i].total or any_share_matters(lot, bounds)))
    }
}

spec fn any_share_matters(lot: Lot, bounds: Bounds) -> Bool {
  low = bounds.low.charges
  high = bounds.high.charges
  low.size == lot.lines.size and high.size == lot.lines.size and any i in 0..lot.lines.size {
    low[i].total != high[i].total
      and low[i].postage != high[i].postage
      and lot.lines[i].schedule.charges_postage()
  }
}

proof fn others_make_no_difference(
  lot: Lot,
  bounds: Bounds,
  to_weigh: [Bool],
  bill: Bill,
  shares: [Amount],
  weights: [Mass],
  other_bill: Bill,
  other_shares: [Amount],
  other_weights: [Mass],
) {
  require bounds.are_for(lot), are_picked(lot, bounds, to_weigh)
  require lot.allows(weights),
    lot.sharing.may_give(shares, weights),
    lot.gives(bill, shares, weights)
  require lot.allows(other_weights), lot.sharing.may_give(other_shares, other_weights)
  require lot.gives(other_bill, other_shares, other_weights)
  require agree_on(to_weigh, weights, other_weights)
  require if weights == other_weights { shares == other_shares }
  claim bill.due == other_bill.due

  encloses_bill(bounds, lot, bill, shares, weights)
  encloses_bill(bounds, lot, other_bill, other_shares, other_weights)
  prove if any_share_matters(lot, bounds) { weights == other_weights }
  prove every i in 0..lot.lines.size { bill.charges[i].total == other_bill.charges[i].total } by {
    if bounds.low.charges[i].total != bounds.high.charges[i].total {
      // Shares that aren't charged on may differ here, so `figures_decide_charges` doesn't apply.
      charges.more_never_owes_less(lot.lines[i].schedule, bill.charges[i], other_bill.charges[i])
      charges.more_never_owes_less(lot.lines[i].schedule, other_bill.charges[i], bill.charges[i])
    }
  }
}

proof fn weights_decide_shares(lot: Lot, one: Bill, other: Bill) {
  require lot.could_owe(one), lot.could_owe(other)
  claim if one.weights() == other.weights() { one.shares() == other.shares() }

  if one.weights() == other.weights() and lot.sharing is :by_weight(spread) {
    postage.spread_is_unique(
      spread,
      one.shares(),
      other.shares(),
      one.weights().map(mass => mass.units),
    )
  }
}

proof fn weights_decide_due(lot: Lot, one: Bill, other: Bill) {
  require lot.could_owe(one), lot.could_owe(other), one.weights() == other.weights()
  claim one.due == other.due

  weights_decide_shares(lot, one, other)
  prove every i in 0..lot.lines.size { one.charges[i].total == other.charges[i].total } by {
    charges.figures_decide_charges(lot.lines[i].schedule, one.charges[i], other.charges[i])
  }
}

// True if the first `count` items owe this much between them, at these weights.
spec fn is_sum_of_first(sum: Int, lot: Lot, weights: [Mass], count: Int) -> Bool {
  0 <= count <= lot.lines.size and every bill: Bill {
    if is_bill_at(bill, lot, weights) { bill.charges[..count].sum(each => each.total.units) == sum }
  }
}

proof fn sums_one_more(
  sum: Int,
  lot: Lot,
  shares: [Amount],
  weights: [Mass],
  at: Int,
  owed: Charges,
) {
  require is_sum_of_first(sum, lot, weights, at), at < lot.lines.size
  require weights.size == lot.lines.size, lot.sharing.may_give(shares, weights)
  require lot.lines[at].gives(owed, shares[at], weights[at])
  claim is_sum_of_first(sum + owed.total.units, lot, weights, at + 1)

  prove every bill: Bill {
    if is_bill_at(bill, lot, weights) { bill.charges[at].total == owed.total }
  } by {
    if lot.sharing is :by_weight(spread) {
      postage.spread_is_unique(spread, bill.shares(), shares, weights.map(mass => mass.units))
    }

    charges.figures_decide_charges(lot.lines[at].schedule, bill.charges[at], owed)
  }
}
