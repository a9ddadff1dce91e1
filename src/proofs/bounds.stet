part of bounds

proof fn encloses_line(
  bounds: Bounds,
  lot: Lot,
  bill: Bill,
  shares: [Amount],
  weights: [Mass],
  at: Int,
) {
  require bounds.are_for(lot), lot.allows(weights), 0 <= at < lot.lines.size
  require lot.sharing.may_give(shares, weights), lot.gives(bill, shares, weights)
  claim bounds.low.charges[at].postage <= shares[at] <= bounds.high.charges[at].postage
  claim bounds.low.charges[at].total <= bill.charges[at].total <= bounds.high.charges[at].total

  low = bounds.low.charges[at]
  high = bounds.high.charges[at]
  if lot.sharing is :by_weight(spread) {
    encloses_share(spread, lot.lines, weights, at, low.postage, shares[at], high.postage)
  }

  charges.more_never_owes_less(lot.lines[at].schedule, low, bill.charges[at])
  charges.more_never_owes_less(lot.lines[at].schedule, bill.charges[at], high)
}

proof fn encloses_share(
  spread: Postage,
  lines: [Line],
  weights: [Mass],
  at: Int,
  low: Amount,
  share: Amount,
  high: Amount,
) {
  require weights.size == lines.size, 0 <= at < lines.size
  require every i in 0..lines.size { lines[i].weight.allows(weights[i]) }
  require bound_share(spread, lines, at, low, high)
  require spread.is_fair(share.units, weights[at].units, weights.sum(mass => mass.units))
  claim low <= share <= high

  own = lines[at].weight
  others = weights.sum(mass => mass.units) - weights[at].units
  lightest = lines.sum(line => line.weight.least.units) - own.least.units
  heaviest = lines.sum(line => line.weight.most.units) - own.most.units
  postage.floor_is_least(
    spread,
    low.units,
    own.least.units,
    heaviest,
    share.units,
    weights[at].units,
    others,
  )
  postage.ceiling_is_greatest(
    spread,
    high.units,
    own.most.units,
    lightest,
    share.units,
    weights[at].units,
    others,
  )
}

proof fn totals_keep_order(less: [Charges], more: [Charges]) {
  require less.size == more.size, every i in 0..less.size { less[i].total <= more[i].total }
  claim less.sum(each => each.total.units) <= more.sum(each => each.total.units)
}
