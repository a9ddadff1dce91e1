// Narrows the bounds on the amount due, where postage is spread by weight.
//
// The bounds give every item its least share at once, or its greatest. But the shares add up to the
// postage, so what one item gains, another loses. This finds the least and the most that's owed
// over just those shares that add up.
import ./billing { Bill, Line, Lot }
import ./bounds { Bounds }
import ./charges { Charges }
import ./money { Amount, Money }
import ./postage { Postage }

part proofs/narrowing

// The work grows with the square of the units of postage that are in doubt, over all of the items.
// This many take a fraction of a second. With more, the bounds are used as they are.
const max_units_in_doubt = 20_000

pub data Span { least: Amount, most: Amount }

// Returns a span for the amount due.
pub fn due_span(lot: Lot, limits: Bounds) -> Span {
  proved require limits.are_for(lot)
  claim if succeeds {
    every bill: Bill {
      if lot.could_owe(bill) { result.least <= bill.due <= result.most }
    }
  }

  claim if succeeds {
    lot.due_rounding.may_give(result.least) and lot.due_rounding.may_give(result.most)
  }

  claim if succeeds and lot.sharing is :fixed(_) {
    result.least == limits.low.due and result.most == limits.high.due
  }

  if lot.sharing is :by_weight(postage)
      and limits.low.due != limits.high.due
      and units_in_doubt(limits, postage) <= max_units_in_doubt {
    sum = sum_span(lot, limits, postage)
    due = Span { least: lot.due_rounding.round(sum.least), most: lot.due_rounding.round(sum.most) }
    proof last_stage_keeps_span(lot, sum, due)
    return due
  }

  prove every bill: Bill {
    if lot.could_owe(bill) { limits.low.due <= bill.due <= limits.high.due }
  } by {
    bounds.encloses_bill(limits, lot, bill, bill.shares(), bill.weights())
  }

  Span { least: limits.low.due, most: limits.high.due }
}

fn units_in_doubt(limits: Bounds, postage: Postage) -> i128 {
  greatest = limits.high.charges.sum(each => i128(each.postage.units))
  least = limits.low.charges.sum(each => i128(each.postage.units))
  (greatest - least) / postage.unit.units
}

// Returns a span for the sum of the items' charges, when they have all of the postage between them.
fn sum_span(lot: Lot, limits: Bounds, postage: Postage) -> Span {
  proved require limits.are_for(lot), lot.sharing is :by_weight(spread) and spread == postage
  claim if succeeds {
    every bill: Bill {
      if lot.could_owe(bill) { result.least <= bill.sum <= result.most }
    }
  }

  unit = postage.unit.units
  var table = Table { fewest: 0, spans: [Span { least: 0, most: 0 }] }
  for at, line in lot.lines {
    invariant every bill: Bill {
      if lot.could_owe(bill) { table.covers_first(bill.charges, at, unit) }
    }

    fewest = limits.low.charges[at].postage.units / unit
    most = limits.high.charges[at].postage.units / unit
    own = Table.of(line, fewest, most, unit)
    joined = table.join(own)
    prove every bill: Bill {
      if lot.could_owe(bill) { joined.covers_first(bill.charges, at + 1, unit) }
    } by {
      covers_own(own, lot, limits, unit, bill, at)
      covers_one_more(joined, table, own, bill.charges, at, unit)
    }

    table = joined
  }

  prove every bill: Bill {
    if lot.could_owe(bill) { table.covers(postage.paid.units / unit, bill.sum.units) }
  } by {
    units_add_up(lot, postage, bill)
  }

  table.spans[postage.paid.units / unit - table.fewest]
}

// What some items could owe in all, for each count of units of postage that they could have between
// them. The first span is for `fewest` units, and each of the others is for one more.
data Table { fewest: Int, spans: List<Span> }

spec fn Table.covers(self, count: Int, owed: Int) -> Bool {
  0 <= count - @fewest < @spans.size
    and @spans[count - @fewest].least.units <= owed <= @spans[count - @fewest].most.units
}

spec fn Table.covers_first(self, charges: [Charges], items: Int, unit: Int) -> Bool {
  unit > 0
    and 0 <= items <= charges.size
    and @covers(
      charges[..items].sum(each => each.postage.units / unit),
      charges[..items].sum(each => each.total.units),
    )
}

// The table for one item, whose share is from `fewest` to `most` units.
fn Table.of(line: Line, fewest: Int, most: Int, unit: Int) -> Table {
  require 0 <= fewest <= most, unit > 0
  claim if succeeds { result.is_for(line, fewest, most, unit) }

  var spans = List<Span>()
  for extra in 0..most - fewest + 1 {
    spans.push(Span.of(line, Money.units((fewest + extra) * unit)))
  }

  Table { fewest, spans }
}

spec fn Table.is_for(self, line: Line, fewest: Int, most: Int, unit: Int) -> Bool {
  @fewest == fewest
    and @spans.size == most - fewest + 1
    and every i, span in @spans { span.is_for(line, (fewest + i) * unit) }
}

fn Span.of(line: Line, share: Amount) -> Span {
  claim if succeeds { result.is_for(line, share.units) }

  light = line.schedule.charge(line.goods, share, line.weight.least)
  heavy = line.schedule.charge(line.goods, share, line.weight.most)
  proof ends_enclose(line, light, heavy)
  Span { least: light.total, most: heavy.total }
}

// True if the span has all that the item could owe with this share, whatever it weighs.
spec fn Span.is_for(self, line: Line, share: Int) -> Bool {
  every owed: Charges {
    if line.schedule.gives(owed)
        and owed.goods == line.goods
        and owed.postage.units == share
        and line.weight.allows(owed.weight) {
      @least <= owed.total <= @most
    }
  }
}

// The table for both tables' items together.
fn Table.join(self, other: Table) -> Table {
  claim result.is_join_of(self, other)

  empty = Span { least: Money.units(Int.max_value()), most: 0 }
  var spans = List.filled(@spans.size + other.spans.size - 1, empty)
  for i, one in @spans {
    for j, another in other.spans {
      spans[i + j] = Span {
        least: min(spans[i + j].least, one.least + another.least),
        most: max(spans[i + j].most, one.most + another.most),
      }
    }
  }

  Table { fewest: @fewest + other.fewest, spans }
}

spec fn Table.is_join_of(self, one: Table, other: Table) -> Bool {
  @fewest == one.fewest + other.fewest and every i in 0..one.spans.size {
    every j in 0..other.spans.size { holds_sum(@spans, i + j, one.spans[i], other.spans[j]) }
  }
}

spec fn holds_sum(spans: [Span], at: Int, one: Span, other: Span) -> Bool {
  0 <= at < spans.size
    and spans[at].least.units <= one.least.units + other.least.units
    and spans[at].most.units >= one.most.units + other.most.units
}
