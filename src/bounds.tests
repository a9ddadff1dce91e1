import ./charges { Duty }
import ./lots { line, post_free, posted_by_weight }

test "with fixed shares, the bounds are the lightest and the heaviest parcel" {
  bounds = Bounds.of(post_free([line(Duty { per_kg: 2 }, 1, 2), line(Duty { percent: 5 }, 1, 9)]))
  expect bounds.low.due == 7 and bounds.high.due == 9
}

test "a share by weight is bounded by the other items' opposite ends" {
  lot = posted_by_weight([line(Duty { percent: 50 }, 1, 2), line(Duty {}, 1, 2)], 10)
  bounds = Bounds.of(lot)
  expect bounds.low.charges[0].postage == 3.33 and bounds.high.charges[0].postage == 6.67
  expect bounds.low.due == lot.bill([1, 2]).due and bounds.high.due == lot.bill([2, 1]).due
}

test "a lone item has all of the postage, whatever it weighs" {
  bounds = Bounds.of(posted_by_weight([line(Duty { percent: 50 }, 1, 2)], 10))
  expect bounds.low.due == 55 and bounds.high.due == 55
}
