// Narrows the bounds on the amount due, where postage is spread by weight.
//
// The bounds give every item its least share at once, or its greatest. But the shares add up to the
// postage, so what one item gains, another loses. This finds the least and the most that's owed
// over just those shares that add up.
import ./billing { Bill, Line, Lot }
import ./bounds { Bounds, Span, encloses_bill }
import ./charges { Charges }
import ./money { Amount, Money }
import ./postage { Postage }
import ./slopes

part proofs/narrowing

// The search counts postage in blocks, and its work grows with the square of the blocks that are in
// doubt, over all of the items. This many take a fraction of a second, so up to here a block is one
// unit.
const max_units_in_doubt = 20_000

// With more in doubt, the blocks are larger. Each share can be off by under a block, so together
// they're off by under a thousandth of the postage in doubt.
const blocks_per_item = 1000

// More items would need too many blocks, so their bounds are used as they are.
const max_items = max_units_in_doubt / blocks_per_item

// Returns a span for the amount due.
pub fn due_span(lot: Lot, bounds: Bounds) -> Span {
  proved require bounds.are_for(lot)
  claim if succeeds {
    every bill: Bill {
      if lot.could_owe(bill) { result.least <= bill.due <= result.most }
    }
  }

  claim if succeeds {
    bounds.low.due <= result.least and result.most <= bounds.high.due
  }

  claim if succeeds { lot.may_ask(result.least) and lot.may_ask(result.most) }

  claim if succeeds and lot.sharing is :fixed(_) {
    result.least == bounds.low.due and result.most == bounds.high.due
  }

  var sum = Span { least: bounds.low.sum, most: bounds.high.sum }
  proof bounds_enclose_sum(lot, bounds, sum)
  if lot.sharing is :by_weight(postage) and bounds.low.due != bounds.high.due {
    in_doubt = units_in_doubt(bounds, postage)
    if in_doubt <= max_units_in_doubt {
      sum = sum.overlap(sum_span(lot, bounds, postage, block: 1))
    } else if lot.lines.size <= max_items {
      block = Int(in_doubt / (blocks_per_item * lot.lines.size)) + 1
      sum = sum.overlap(sum_span(lot, bounds, postage, block))

      // The search's margin grows with the postage, and this one's doesn't. A band can be too large
      // to hold where the charges aren't, which is no reason to refuse the parcel.
      sum = sum.overlap(slopes.sum_span(lot, bounds, postage) catch money.TooLarge(_) { sum })
    }
  }

  due = Span { least: lot.due_on(sum.least), most: lot.due_on(sum.most) }
  proof last_stage_keeps_span(lot, sum, due)
  proof billing.due_keeps_order(lot, bounds.low.sum, sum.least)
  proof billing.due_keeps_order(lot, sum.most, bounds.high.sum)
  due
}

fn units_in_doubt(bounds: Bounds, postage: Postage) -> i128 {
  greatest = bounds.high.charges.sum(each => i128(each.postage.units))
  least = bounds.low.charges.sum(each => i128(each.postage.units))
  (greatest - least) / postage.unit.units
}

// Returns a span for the sum of the items' charges, when they have all of the postage between them.
// Shares are counted in blocks of `block` units.
fn sum_span(lot: Lot, bounds: Bounds, postage: Postage, block: Int) -> Span {
  proved require bounds.are_for(lot), lot.sharing is :by_weight(spread) and spread == postage
  require block > 0
  claim if succeeds { result.has_sums_of(lot) }

  grid = Grid { unit: postage.unit.units, block }
  var table = Table { fewest: 0, spans: [Span { least: 0, most: 0 }] }
  for at, line in lot.lines {
    invariant every bill: Bill {
      if lot.could_owe(bill) { table.covers_first(bill.charges, at, grid) }
    }

    fewest = bounds.low.charges[at].postage.units / grid.unit
    most = bounds.high.charges[at].postage.units / grid.unit
    own = Table.of(line, fewest, most, grid)
    joined = table.join(own)
    prove every bill: Bill {
      if lot.could_owe(bill) { joined.covers_first(bill.charges, at + 1, grid) }
    } by {
      covers_own(own, lot, bounds, grid, bill, at)
      covers_one_more(joined, table, own, bill.charges, at, grid)
    }

    table = joined
  }

  // Each share can have part of a block that isn't counted.
  paid = postage.paid.units / grid.unit
  fewest_blocks = (paid - lot.lines.size * (block - 1)).ceil_div(block)
  most_blocks = paid / block
  sum = table.span_between(fewest_blocks, most_blocks)
  prove every bill: Bill {
    if lot.could_owe(bill) { sum.least <= bill.sum <= sum.most }
  } by {
    units_add_up(lot, postage, bill)
    blocks_add_up(bill.charges, grid)
    count = bill.charges.sum(each => grid.blocks_in(each.postage))
    prove fewest_blocks <= count <= most_blocks
  }

  sum
}

// A unit of postage in millionths, and a block in units.
data Grid { unit: Int, block: Int } where unit > 0 and block > 0

spec fn Grid.blocks_in(self, share: Amount) -> Int { share.units / @unit / @block }

// What some items could owe in all, for each count of whole blocks that their shares could have
// between them. The first span is for `fewest` blocks, and each of the others is for one more.
data Table { fewest: Int, spans: List<Span> }

const empty = Span { least: Money.units(Int.max_value()), most: 0 }

spec fn Table.covers(self, count: Int, owed: Int) -> Bool {
  0 <= count - @fewest < @spans.size
    and @spans[count - @fewest].least.units <= owed <= @spans[count - @fewest].most.units
}

spec fn Table.covers_first(self, charges: [Charges], items: Int, grid: Grid) -> Bool {
  0 <= items <= charges.size
    and @covers(
      charges[..items].sum(each => grid.blocks_in(each.postage)),
      charges[..items].sum(each => each.total.units),
    )
}

// What the items could owe with any count of blocks from `fewest` to `most`.
fn Table.span_between(self, fewest: Int, most: Int) -> Span {
  claim every i, span in @spans {
    if fewest <= @fewest + i <= most { result.least <= span.least and span.most <= result.most }
  }

  var found = empty
  for i, span in @spans {
    if fewest <= @fewest + i <= most {
      found = Span { least: min(found.least, span.least), most: max(found.most, span.most) }
    }
  }

  found
}

// The table for one item, whose share is from `fewest` to `most` units.
fn Table.of(line: Line, fewest: Int, most: Int, grid: Grid) -> Table {
  require 0 <= fewest <= most
  claim if succeeds { result.is_for(line, fewest, most, grid) }

  first = fewest / grid.block
  var spans = List<Span>()
  for extra in 0..most / grid.block - first + 1 {
    start = (first + extra) * grid.block
    low = max(start, fewest)
    high = start + min(grid.block - 1, most - start)
    spans.push(span_of_shares(line, Money.units(low * grid.unit), Money.units(high * grid.unit)))
  }

  Table { fewest: first, spans }
}

spec fn Table.is_for(self, line: Line, fewest: Int, most: Int, grid: Grid) -> Bool {
  @fewest == fewest / grid.block
    and @spans.size == most / grid.block - @fewest + 1
    and every i, span in @spans {
      is_for_shares(
        span,
        line,
        max((@fewest + i) * grid.block, fewest) * grid.unit,
        min((@fewest + i) * grid.block + grid.block - 1, most) * grid.unit,
      )
    }
}

fn span_of_shares(line: Line, low: Amount, high: Amount) -> Span {
  claim if succeeds { is_for_shares(result, line, low.units, high.units) }

  light = line.schedule.charge(line.goods, low, line.weight.least)
  heavy = line.schedule.charge(line.goods, high, line.weight.most)
  proof ends_enclose(line, light, heavy)
  Span { least: light.total, most: heavy.total }
}

// True if the span has all that the item could owe with these shares, whatever it weighs.
spec fn is_for_shares(span: Span, line: Line, low: Int, high: Int) -> Bool {
  every owed: Charges {
    if line.could_owe(owed) and low <= owed.postage.units <= high {
      span.least <= owed.total <= span.most
    }
  }
}

// The table for both tables' items together.
fn Table.join(self, other: Table) -> Table {
  claim result.is_join_of(self, other)

  var spans = List.filled(@spans.size + other.spans.size - 1, empty)
  for i, one in @spans {
    for j, another in other.spans {
      spans[i + j] = Span {
        least: min(spans[i + j].least, one.least + another.least),
        most: max(spans[i + j].most, one.most + another.most),
      }
    }
  }

  Table { fewest: @fewest + other.fewest, spans }
}

spec fn Table.is_join_of(self, one: Table, other: Table) -> Bool {
  @fewest == one.fewest + other.fewest and every i in 0..one.spans.size {
    every j in 0..other.spans.size { holds_sum(@spans, i + j, one.spans[i], other.spans[j]) }
  }
}

spec fn holds_sum(spans: [Span], at: Int, one: Span, other: Span) -> Bool {
  0 <= at < spans.size
    and spans[at].least.units <= one.least.units + other.least.units
    and spans[at].most.units >= one.most.units + other.most.units
}
