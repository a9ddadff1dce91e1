part of apportion

// Each remainder is less than a unit, so there are at least as many of them as spare units.
proof fn enough_remainders(remainders: [i128], whole: Int, spare: Int) {
  require whole > 0, spare * whole == remainders.sum()
  require every remainder in remainders { 0 <= remainder < whole }
  claim 0 <= spare <= remainders.count(each => each > 0)

  sum_is_within_count(remainders, whole)
}

proof fn sum_is_within_count(remainders: [i128], whole: Int) {
  require every remainder in remainders { 0 <= remainder < whole }
  claim 0 <= remainders.sum() <= whole * remainders.count(each => each > 0)

  if remainders.size > 0 {
    sum_is_within_count(remainders[..remainders.size - 1], whole)
  }
}
