part of narrowing

proof fn bounds_enclose_sum(lot: Lot, bounds: Bounds, sum: Span) {
  require bounds.are_for(lot), sum.least == bounds.low.sum, sum.most == bounds.high.sum
  claim every bill: Bill {
    if lot.could_owe(bill) { sum.least <= bill.sum <= sum.most }
  } by {
    encloses_bill(bounds, lot, bill, bill.shares(), bill.weights())
  }
}

proof fn last_stage_keeps_span(lot: Lot, sum: Span, due: Span) {
  require due.least.units == lot.collects(sum.least)
  require due.most.units == lot.collects(sum.most)
  require sum.has_sums_of(lot)
  claim every bill: Bill {
    if lot.could_owe(bill) { due.least <= bill.due <= due.most }
  } by {
    // Neither the last rounding nor the least amount can take a sum below the lower end.
    billing.due_keeps_order(lot, sum.least, bill.sum)

    // The same goes for the upper end.
    billing.due_keeps_order(lot, bill.sum, sum.most)
  }
}

proof fn ends_enclose(line: Line, light: Charges, heavy: Charges) {
  require line.gives(light, light.postage, line.weight.least)
  require line.gives(heavy, heavy.postage, line.weight.most)
  claim every owed: Charges {
    if line.could_owe(owed) and light.postage <= owed.postage <= heavy.postage {
      light.total <= owed.total <= heavy.total
    }
  } by {
    charges.more_never_owes_less(line.schedule, light, owed)
    charges.more_never_owes_less(line.schedule, owed, heavy)
  }
}

// An item's own table has its share and its charges in every bill.
proof fn covers_own(own: Table, lot: Lot, bounds: Bounds, grid: Grid, bill: Bill, at: Int) {
  require bounds.are_for(lot), lot.could_owe(bill), 0 <= at < lot.lines.size
  require lot.sharing is :by_weight(spread) and spread.unit.units == grid.unit
  require own.is_for(
    lot.lines[at],
    bounds.low.charges[at].postage.units / grid.unit,
    bounds.high.charges[at].postage.units / grid.unit,
    grid,
  )
  claim own.covers(grid.blocks_in(bill.charges[at].postage), bill.charges[at].total.units)

  encloses_bill(bounds, lot, bill, bill.shares(), bill.weights())
  owed = bill.charges[at]
  count = owed.postage.units / grid.unit
  covers_share(
    own,
    lot.lines[at],
    bounds.low.charges[at].postage.units / grid.unit,
    bounds.high.charges[at].postage.units / grid.unit,
    grid,
    owed,
    count,
  )
}

proof fn covers_share(
  own: Table,
  line: Line,
  fewest: Int,
  most: Int,
  grid: Grid,
  owed: Charges,
  count: Int,
) {
  require own.is_for(line, fewest, most, grid), line.could_owe(owed)
  require 0 <= fewest <= count <= most, count * grid.unit == owed.postage.units
  claim own.covers(count / grid.block, owed.total.units)
}

proof fn covers_one_more(
  joined: Table,
  table: Table,
  own: Table,
  owed: [Charges],
  at: Int,
  grid: Grid,
) {
  require joined.is_join_of(table, own), table.covers_first(owed, at, grid), at < owed.size
  require own.covers(grid.blocks_in(owed[at].postage), owed[at].total.units)
  claim joined.covers_first(owed, at + 1, grid)
}

proof fn units_add_up(lot: Lot, postage: Postage, bill: Bill) {
  require lot.could_owe(bill), lot.sharing is :by_weight(spread) and spread == postage
  claim bill.charges.sum(each => each.postage.units / postage.unit.units)
    == postage.paid.units / postage.unit.units

  prove every i in 0..bill.charges.size {
    bill.charges[i].postage.units % postage.unit.units == 0
  } by {
    prove bill.shares()[i] == bill.charges[i].postage
  }

  whole_units_add_up(bill.charges, postage.unit.units)
}

proof fn whole_units_add_up(owed: [Charges], unit: Int) {
  require unit > 0, every each in owed { each.postage.units % unit == 0 }
  claim owed.sum(each => each.postage.units / unit) * unit == owed.sum(each => each.postage.units)

  if owed.size > 0 { whole_units_add_up(owed[..owed.size - 1], unit) }
}

proof fn blocks_add_up(owed: [Charges], grid: Grid) {
  claim 0
    <= owed.sum(each => each.postage.units / grid.unit)
      - owed.sum(each => grid.blocks_in(each.postage)) * grid.block
    <= owed.size * (grid.block - 1)

  if owed.size > 0 { blocks_add_up(owed[..owed.size - 1], grid) }
}
