part of postage

proof fn fair_in_units(postage: Postage, count: Int, measure: Int, whole: Int) {
  require (count * whole - postage.paid.units / postage.unit.units * measure).abs() < whole
  claim postage.is_fair(postage.unit.units * count, measure, whole)
  claim postage.has_spare(postage.unit.units * count, measure, whole)
    == (count * whole > postage.paid.units / postage.unit.units * measure)
}

// A smaller item can only be ahead by a spare unit, which its remainder doesn't earn it.
proof fn smaller_is_ahead(
  postage: Postage,
  more: Int,
  small: Int,
  less: Int,
  large: Int,
  whole: Int,
) {
  require whole > 0, 0 <= small <= large, 0 <= less < more
  require postage.is_fair(more, small, whole), postage.is_fair(less, large, whole)
  claim postage.has_spare(more, small, whole) and not postage.has_spare(less, large, whole)
  claim if small < large {
    postage.remainder(small, whole) < postage.remainder(large, whole)
  }

  unit = postage.unit.units
  total = postage.paid.units / unit
  count = less / unit
  prove more >= less + unit
  prove count * whole < total * small <= total * large < (count + 1) * whole

  // Both round down to the same count, so the smaller part has the smaller remainder.
  prove total * small % whole == total * small - count * whole

  // This is the larger one's.
  prove total * large % whole == total * large - count * whole
}

// If one spread gave an item more, it would give another less, and each would have to come first.
proof fn none_is_ahead(postage: Postage, one: [Amount], other: [Amount], measures: [Int]) {
  require postage.is_spread(one, measures), postage.is_spread(other, measures)
  claim every i in 0..one.size { one[i] <= other[i] }

  prove every i in 0..one.size { one[i] <= other[i] } by {
    if one[i] > other[i] {
      ahead_by_a_spare(postage, one[i].units, other[i].units, measures[i], measures.sum())
      prove every j in 0..one.size { other[j] <= one[j] }
    }
  }
}

proof fn ahead_by_a_spare(postage: Postage, more: Int, less: Int, measure: Int, whole: Int) {
  require 0 <= less < more,
    postage.is_fair(more, measure, whole),
    postage.is_fair(less, measure, whole)
  claim postage.has_spare(more, measure, whole) and not postage.has_spare(less, measure, whole)
}
