import ./charges { Duty }
import ./lots { line, posted_by_weight }
import ./money { Percentage }

fn span_of(lot: Lot) -> Span { due_span(lot, Bounds.of(lot)) }

type Cents = Int where 0 <= it <= 60
type Rate = Int where 0 <= it <= 100

test "the span's ends are the least and the most for any shares that add up" (
  rates: [Rate; 3],
  cents: Cents,
) {
  lines = [
    line(Duty { percent: Percentage(rates[0]) }, 0.1, 2),
    line(Duty { percent: Percentage(rates[1]), per_kg: 30 }, 1, 2),
    line(Duty { percent: Percentage(rates[2]), per_kg: 2, combine: :sum }, 0.5, 1),
  ]
  lot = posted_by_weight(copy lines[..], Money.units(cents * 10_000))
  bounds = Bounds.of(lot)
  var lightest = List<Amount>(), heaviest = List<Amount>()
  for first in 0..=cents {
    for second in 0..=cents - first {
      shares: List<Amount> =
        [first, second, cents - first - second].map(count => Money.units(count * 10_000))
      if every i in 0..3 {
        bounds.low.charges[i].postage <= shares[i] <= bounds.high.charges[i].postage
      } {
        lightest.push(lot.bill_with(shares, lot.least_weights()).due)
        heaviest.push(lot.bill_with(shares, lot.greatest_weights()).due)
      }
    }
  }

  span = span_of(lot)
  expect lightest.min() == span.least and heaviest.max() == span.most
}

type Block = Int where 2 <= it <= 9

test "counting in blocks costs no more than the duty on part of a block for each item" (
  rates: [Rate; 3],
  cents: Cents,
  block: Block,
) {
  // These rates are whole multiples of the value, so that no duty is rounded.
  lines = rates.map(rate => line(Duty { percent: Percentage(rate * 100), per_kg: 3000 }, 1, 2))
  paid = Money.units(cents * 50_000)
  lot = posted_by_weight(lines, paid)
  exact = span_of(lot)
  coarse = sum_span(lot, Bounds.of(lot), Postage(paid, 0.01), block)
  margin = Money.units(3 * (block - 1) * 10_000) * max(rates[0], max(rates[1], rates[2]))
  expect exact.least - margin <= coarse.least <= exact.least
  expect exact.most <= coarse.most <= exact.most + margin
}

test "the search is exact up to its limit, and has a margin past it" {
  // Each share is from a third to two thirds of the postage, so 300.00 leaves 20,000 cents in
  // doubt.
  either = line(Duty { percent: 100 }, 1, 2)
  expect span_of(posted_by_weight([either, either], 300)) == Span { least: 500, most: 500 }
  expect span_of(posted_by_weight([either, either], 300.03)) == Span { least: 500.02, most: 500.04 }
}

test "with over 20 items and too much postage in doubt, the bounds are used as they are" {
  lot = posted_by_weight(List.filled(21, line(Duty { percent: 100 }, 1, 2)), 300)
  bounds = Bounds.of(lot)
  expect span_of(lot) == Span { least: bounds.low.due, most: bounds.high.due }
}

test "a parcel isn't refused because its bands are too large to hold" {
  var either = line(Duty { percent: 100 }, 1, 2)
  either.schedule.stages.duty = money.Rounding { to: 4_000_000_000_000, mode: :up }
  lot = posted_by_weight([either, either], 3_000_000_000_000)
  expect slopes.sum_span(
    lot,
    Bounds.of(lot),
    Postage(3_000_000_000_000, 0.01),
  ) fails money.TooLarge {}
  expect span_of(lot) == Span { least: 8_000_000_000_000, most: 8_000_000_000_000 }
}
