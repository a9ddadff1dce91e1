import ./billing { Line }
import ./charges { Duty }
import ./lots { line, post_free, posted_by_weight, with_origin }
import ./money { Money, Percentage, Rounding }
import ./weight { Kilograms, Weight }

const per_kg = Duty { per_kg: 2 }
const by_value = Duty { percent: 10 }

test "only an item whose duty goes by weight is picked out" {
  expect advise(post_free([line(by_value, 1, 2), line(per_kg, 1, 2), line(per_kg, 3, 3)]))
    == Advice { least: 18, most: 20, to_weigh: [false, true, false] }
}

test "the greater of both only needs weighing if the weight's duty could win" {
  greater = Duty { percent: 10, per_kg: 2 }
  expect advise(post_free([line(greater, 1, 5), line(greater, 1, 5.000001)])).to_weigh
    == [false, true]
}

test "a range inside one step of weight doesn't matter" {
  expect advise(post_free([line(per_kg, 0.41, 0.5)])).is_final()
  expect not advise(post_free([line(per_kg, 0.4, 0.5)])).is_final()
}

test "the last rounding can hide one item's doubt, but not two together" {
  whole_units = Rounding { to: 1, mode: :down }
  expect advise(post_free([line(per_kg, 1, 1.3), line(per_kg, 1, 1)], whole_units)).is_final()
  expect advise(post_free([line(per_kg, 1, 1.3), line(per_kg, 1, 1.3)], whole_units))
    == Advice { least: 4, most: 5, to_weigh: [true, true] }
}

test "a free item matters if its weight moves postage onto a dutiable one" {
  expect advise(posted_by_weight([line(Duty {}, 1, 2), line(by_value, 1, 1)], 10)).to_weigh
    == [true, false]
  expect advise(posted_by_weight([line(Duty {}, 1, 2), line(by_value, 1, 1)], 0)).is_final()
}

test "postage that nothing is charged on doesn't make other weights matter" {
  expect advise(posted_by_weight([line(Duty {}, 1, 2), line(per_kg, 1, 2)], 10)).to_weigh
    == [false, true]
}

test "once everything is weighed, the amount is final" {
  expect advise(posted_by_weight([line(Duty { percent: 100 }, 1, 1), line(Duty {}, 2, 2)], 10))
    == Advice { least: 103.33, most: 103.33, to_weigh: [false, false] }
}

test "the item that could change the most comes first" {
  lot = post_free([line(per_kg, 1, 2), line(by_value, 1, 9), line(per_kg, 1, 5)])
  expect trials(lot, advise(lot)) == [
    Trial { at: 2, if_lightest: 15, if_heaviest: 23 },
    Trial { at: 0, if_lightest: 18, if_heaviest: 20 },
  ]
}

test "a duty by weight only needs weighing if it could be the lowest, or is a surcharge" {
  lot = post_free([
    with_origin(line(per_kg, 5, 9), [by_value]),
    with_origin(line(by_value, 4, 9), [per_kg]),
    with_origin(line(by_value, 1, 2), [], [per_kg]),
  ])
  expect advise(lot) == Advice { least: 30, most: 34, to_weigh: [false, true, true] }
}

test "a free item matters if it moves postage onto a preference or a surcharge" {
  general = line(per_kg, 9, 9)
  other = each(with_origin(general, [by_value]), with_origin(general, [], [by_value]))
  expect advise(posted_by_weight([line(Duty {}, 1, 2), other], 10)).to_weigh == [true, false]
}

test "two items can reach the least amount together, though neither does alone" {
  lot = Lot { ..post_free([line(per_kg, 1, 2), line(per_kg, 1, 2)]), least_to_collect: 8 }
  expect advise(lot) == Advice { least: 0, most: 8, to_weigh: [true, true] }
  expect trials(lot, advise(lot)).all(trial => trial.if_lightest == 0 and trial.if_heaviest == 0)
  expect advise(Lot { ..lot, least_to_collect: 8.000001 })
    == Advice { least: 0, most: 0, to_weigh: [false, false] }
}

test "nothing needs weighing if only shares that don't add up would reach the least amount" {
  // The most that can be due is 22.00, and it's 22.66 with both shares at their greatest.
  shared = posted_by_weight([line(by_value, 1, 2), line(by_value, 1, 2)], 20)
  lot = Lot { ..shared, least_to_collect: 22.5 }
  expect Bounds.of(lot).high.due == 22.66
  expect advise(lot) == Advice { least: 0, most: 0, to_weigh: [false, false] }
}

test "the items are in order of the difference that they make to what's collected" {
  // The first item moves the charges further, but only the second can take them below the least.
  lopsided = Line { ..line(per_kg, 1, 3), weight: Weight { least: 1, likely: 3, most: 3 } }
  lot = Lot { ..post_free([line(per_kg, 1, 4), lopsided]), least_to_collect: 8 }
  expect trials(lot, advise(lot)) == [
    Trial { at: 1, if_lightest: 0, if_heaviest: 11 },
    Trial { at: 0, if_lightest: 8, if_heaviest: 14 },
  ]
}

type Cents = Int where 0 <= it <= 4000
type Grams = Int where 1 <= it <= 3000
type Rate = Int where 0 <= it <= 100

fn cents(count: Int) -> Amount { Money.units(count * 10_000) }

// A line whose duty goes by value, so that its weight only moves the postage.
fn line_between(rate: Rate, grams: (Grams, Grams)) -> Line {
  line(
    Duty { percent: Percentage(rate) },
    Kilograms.units(min(grams.0, grams.1) * 1000),
    Kilograms.units(max(grams.0, grams.1) * 1000),
  )
}

test "items of one rate are only in doubt by their roundings" (
  rate: Rate,
  first: (Grams, Grams),
  others: [(Grams, Grams)?; 4],
  paid: Cents,
) {
  ranges = others.filter_map(grams => grams) + [first]
  advice = advise(posted_by_weight(ranges.map(grams => line_between(rate, grams)), cents(paid)))

  // Each item's duty is within half a cent of exact, and the exact duties have a fixed sum.
  expect advice.most - advice.least < cents(ranges.size)
}

test "the range for two items is within three cents of amounts that can be due" (
  rates: [Rate; 2],
  grams: [(Grams, Grams); 2],
  paid: Cents,
) {
  one = line_between(rates[0], grams[0])
  other = line_between(rates[1], grams[1])
  lot = posted_by_weight([one, other], cents(paid))
  light = lot.bill([one.weight.least, other.weight.most]).due
  heavy = lot.bill([one.weight.most, other.weight.least]).due

  // One cent is for a share's rounding, and two are for the duties'.
  advice = advise(lot)
  expect min(light, heavy) - cents(3) <= advice.least <= min(light, heavy)
  expect max(light, heavy) <= advice.most <= max(light, heavy) + cents(3)
}

// Postage from 1,000.00 to 4,000,000,000.00, with each size as likely as the others.
data Large { leading: Leading, zeros: Zeros, odd_cents: Cents }
type Leading = Int where 1000 <= it <= 4000
type Zeros = Int where 2 <= it <= 8

fn Large.amount(self) -> Amount { cents(@leading * Int(10).pow(@zeros) + @odd_cents) }

test "items of one rate are only in doubt by their roundings, however large the postage" (
  rate: Rate,
  first: (Grams, Grams),
  others: [(Grams, Grams)?; 2],
  paid: Large,
) {
  ranges = others.filter_map(grams => grams) + [first]
  advice = advise(posted_by_weight(ranges.map(grams => line_between(rate, grams)), paid.amount()))
  expect advice.most - advice.least <= cents(ranges.size)
}

test "with any duties, the range for two items is within a thousandth of the postage in doubt" (
  rates: [Rate; 2],
  grams: (Grams, Grams),
  other_grams: Grams,
  paid: Large,
  weight_rate: Rate,
) {
  // The second item's duty is the greater of two, and either may win as its share moves.
  one = line_between(rates[0], grams)
  mass = Kilograms.units(other_grams * 1000)
  by_weight = paid.amount().div(200, :down) * weight_rate
  other = line(Duty { percent: Percentage(rates[1]), per_kg: by_weight }, mass, mass)
  lot = posted_by_weight([one, other], paid.amount())
  light = lot.bill([one.weight.least, mass])
  heavy = lot.bill([one.weight.most, mass])
  in_doubt = (heavy.charges[0].postage - light.charges[0].postage) * 2
  margin = in_doubt.div(1000, :up) + cents(4)

  // Apart from its roundings, the amount is convex in the share. So it's greatest at an end, and
  // least at an end or where the two duties meet.
  var dues: List<Amount> = [light.due, heavy.due]
  if rates[1] > 0 {
    parts = other.schedule.duty.charge(other.schedule.stages.duty, 0, light.charges[1].charged_kg)
    meeting = (parts.by_weight * 100).div(rates[1], :down) - other.goods
    share = meeting.clamp(heavy.charges[1].postage, light.charges[1].postage)
    dues.push(lot.bill_with([paid.amount() - share, share], lot.likely_weights()).due)
  }

  advice = advise(lot)
  expect dues.any(due => (advice.least - due).abs() <= margin)
  expect max(light.due, heavy.due) <= advice.most <= max(light.due, heavy.due) + margin
}

test "duties that can't be the lowest add no doubt, however large the postage" (
  rates: [Rate; 3],
  grams: [(Grams, Grams); 2],
  paid: Large,
) {
  // Both items pay the lower of two rates, one as its general duty and one as a preference.
  duties = rates.map(rate => Duty { percent: Percentage(rate) })
  never_lowest = Duty { per_kg: (paid.amount() + 101) * 10 }
  one = with_origin(line_between(rates[0], grams[0]), [duties[1], never_lowest], [duties[2]])
  other = with_origin(line_between(rates[1], grams[1]), [never_lowest, duties[0]], [duties[2]])
  advice = advise(posted_by_weight([one, other], paid.amount()))

  // That's a cent for each item's duty, and one for its surcharge.
  expect advice.most - advice.least <= cents(4)
}

test "if either duty could be the lowest, the range is within a thousandth of the postage in doubt" (
  rates: [Rate; 2],
  grams: (Grams, Grams),
  paid: Large,
  weight_rate: Rate,
) {
  one = line_between(rates[0], grams)
  by_weight = cents(paid.amount().units / 2_000_000 * weight_rate)
  other = with_origin(line_between(rates[1], (1000, 1000)), [Duty { per_kg: by_weight }])
  lot = posted_by_weight([one, other], paid.amount())
  light = lot.bill([one.weight.least, 1])
  heavy = lot.bill([one.weight.most, 1])
  in_doubt = (heavy.charges[0].postage - light.charges[0].postage) * 2
  margin = in_doubt.div(1000, :up) + cents(4)

  // Apart from its roundings, the amount is concave in the share. So it's least at an end, and
  // greatest at an end or where the two duties meet.
  var most = max(light.due, heavy.due)
  if rates[1] > 0 {
    meeting = (by_weight * 100).div(rates[1], :down) - other.goods
    share = meeting.clamp(heavy.charges[1].postage, light.charges[1].postage)
    whole_share = cents(share.units / 10_000)
    most =
      max(most, lot.bill_with([paid.amount() - whole_share, whole_share], lot.likely_weights()).due)
  }

  advice = advise(lot)
  expect min(light.due, heavy.due) - margin <= advice.least <= min(light.due, heavy.due)
  expect most <= advice.most <= most + margin
}
