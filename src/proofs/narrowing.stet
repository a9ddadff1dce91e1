part of narrowing

proof fn last_stage_keeps_span(lot: Lot, sum: Span, due: Span) {
  require due.least.units == lot.due_rounding.of(sum.least.units, 1)
  require due.most.units == lot.due_rounding.of(sum.most.units, 1)
  require every bill: Bill {
    if lot.could_owe(bill) { sum.least <= bill.sum <= sum.most }
  }

  claim every bill: Bill {
    if lot.could_owe(bill) { due.least <= bill.due <= due.most }
  } by {
    money.rounding_keeps_order(lot.due_rounding, sum.least.units, bill.sum.units, 1)

    // The same goes for the upper end.
    money.rounding_keeps_order(lot.due_rounding, bill.sum.units, sum.most.units, 1)
  }
}

proof fn ends_enclose(line: Line, light: Charges, heavy: Charges) {
  require line.gives(light, light.postage, line.weight.least)
  require line.gives(heavy, light.postage, line.weight.most)
  claim every owed: Charges {
    if line.gives(owed, light.postage, owed.weight) and line.weight.allows(owed.weight) {
      light.total <= owed.total <= heavy.total
    }
  } by {
    charges.more_never_owes_less(line.schedule, light, owed)
    charges.more_never_owes_less(line.schedule, owed, heavy)
  }
}

// An item's own table has its share and its charges in every bill.
proof fn covers_own(own: Table, lot: Lot, limits: Bounds, unit: Int, bill: Bill, at: Int) {
  require limits.are_for(lot), lot.could_owe(bill), 0 <= at < lot.lines.size
  require lot.sharing is :by_weight(spread) and spread.unit.units == unit
  require own.is_for(
    lot.lines[at],
    limits.low.charges[at].postage.units / unit,
    limits.high.charges[at].postage.units / unit,
    unit,
  )
  claim own.covers(bill.charges[at].postage.units / unit, bill.charges[at].total.units)

  bounds.encloses_bill(limits, lot, bill, bill.shares(), bill.weights())
  owed = bill.charges[at]
  count = owed.postage.units / unit
  prove count * unit == owed.postage.units
}

proof fn covers_one_more(
  joined: Table,
  table: Table,
  own: Table,
  owed: [Charges],
  at: Int,
  unit: Int,
) {
  require joined.is_join_of(table, own), table.covers_first(owed, at, unit), at < owed.size
  require own.covers(owed[at].postage.units / unit, owed[at].total.units)
  claim joined.covers_first(owed, at + 1, unit)
}

proof fn units_add_up(lot: Lot, postage: Postage, bill: Bill) {
  require lot.could_owe(bill), lot.sharing is :by_weight(spread) and spread == postage
  claim bill.charges.sum(each => each.postage.units / postage.unit.units)
    == postage.paid.units / postage.unit.units

  prove every i in 0..bill.charges.size {
    bill.charges[i].postage.units % postage.unit.units == 0
  } by {
    prove bill.shares()[i] == bill.charges[i].postage
  }

  whole_units_add_up(bill.charges, postage.unit.units)
}

proof fn whole_units_add_up(owed: [Charges], unit: Int) {
  require unit > 0, every each in owed { each.postage.units % unit == 0 }
  claim owed.sum(each => each.postage.units / unit) * unit == owed.sum(each => each.postage.units)

  if owed.size > 0 { whole_units_add_up(owed[..owed.size - 1], unit) }
}
