part of postage

proof fn fair_in_units(postage: Postage, count: Int, measure: Int, whole: Int) {
  require (count * whole - postage.paid.units / postage.unit.units * measure).abs() < whole
  claim postage.is_fair(postage.unit.units * count, measure, whole)
  claim postage.has_spare(postage.unit.units * count, measure, whole)
    == (count * whole > postage.paid.units / postage.unit.units * measure)
}

// A smaller item can only be ahead by a spare unit, which its remainder doesn't earn it.
proof fn smaller_is_ahead(
  postage: Postage,
  more: Int,
  small: Int,
  less: Int,
  large: Int,
  whole: Int,
) {
  require whole > 0, 0 <= small <= large, 0 <= less < more
  require postage.is_fair(more, small, whole), postage.is_fair(less, large, whole)
  claim postage.has_spare(more, small, whole) and not postage.has_spare(less, large, whole)
  claim if small < large {
    postage.remainder(small, whole) < postage.remainder(large, whole)
  }

  unit = postage.unit.units
  total = postage.paid.units / unit
  count = less / unit
  prove more >= less + unit
  prove less * whole
    < postage.paid.units * small
    <= postage.paid.units * large
    < (less + unit) * whole
  prove less == count * unit and postage.paid.units == total * unit
  prove count * whole < total * small <= total * large < (count + 1) * whole
  prove total * small % whole == total * small - count * whole
  prove total * large % whole == total * large - count * whole
}
