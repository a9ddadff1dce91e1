import ./charges { Duty }
import ./lots { line, posted_by_weight }

test "the span is only wider than shares that add up by each item's rounding" {
  lines = [
    line(Duty { percent: 10 }, 1, 2),
    line(Duty { percent: 20 }, 1, 2),
    line(Duty { percent: 50 }, 1, 2),
  ]
  lot = posted_by_weight(copy lines[..], 1_000_000_000)

  // Each share is from 20% to 50%. The least is owed on 50%, 30% and 20%, and the most on the
  // reverse. The goods add 80.
  expect sum_span(lot, Bounds.of(lot), Postage(1_000_000_000, 0.01))
    == Span { least: 210_000_079.985, most: 330_000_080.015 }
}
