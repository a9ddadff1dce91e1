// Splits a count of units by the largest remainder method. std's `split_by_weights` does the same,
// but doesn't claim who gets the units that are left over.
part proofs/apportion

// Returns a count for each measure.
pub fn split(total: Int, measures: [Int]) -> List<Int> {
  require total >= 0, measures.all(measure => measure >= 0), measures.any(measure => measure > 0)
  claim result.size == measures.size and result.sum() == total

  // Each count is its exact part, rounded down or up.
  claim every i in 0..measures.size {
    (result[i] * measures.sum() - total * measures[i]).abs() < measures.sum()
  }

  // One that's rounded up comes before any that isn't.
  claim every i in 0..measures.size {
    every j in 0..measures.size {
      if result[i] * measures.sum() > total * measures[i]
          and result[j] * measures.sum() <= total * measures[j] {
        comes_first(
          total * measures[i] % measures.sum(),
          i,
          total * measures[j] % measures.sum(),
          j,
        )
      }
    }
  }

  whole = measures.sum(measure => i128(measure))
  var counts = List<Int>(), remainders = List<i128>(), spare = total
  for at, measure in measures {
    invariant counts.size == at and remainders.size == at and spare == total - counts.sum()
    invariant counts.sum() * whole + remainders.sum() == total * measures[..at].sum()
    invariant every i in 0..at {
      counts[i] * whole + remainders[i] == total * measures[i]
        and remainders[i] == total * measures[i] % whole
    }

    part = i128(total) * measure
    count = Int(part / whole)
    counts.push(count)
    remainders.push(part % whole)
    spare -= count
  }

  proof enough_remainders(remainders, whole, spare)
  gets_spare = largest(remainders, spare)
  var shares = List<Int>()
  for at, count in counts {
    invariant shares.size == at
      and shares.sum() == counts[..at].sum() + gets_spare[..at].count(each => each)
    invariant every i in 0..at { shares[i] == counts[i] + Int(gets_spare[i]) }

    shares.push(count + Int(gets_spare[at]))
  }

  shares
}

// The larger remainder comes first, and the earlier position in a tie.
pub spec fn comes_first(remainder: Int, at: Int, other: Int, other_at: Int) -> Bool {
  remainder > other or (remainder == other and at < other_at)
}

// Marks the `wanted` remainders that come first.
fn largest(remainders: [i128], wanted: Int) -> List<Bool> {
  proved require 0 <= wanted <= remainders.count(each => each > 0)
  claim result.size == remainders.size and result.count(each => each) == wanted
  claim every i in 0..result.size {
    if result[i] { remainders[i] > 0 }
  }

  claim every i in 0..result.size {
    every j in 0..result.size {
      if result[i] and not result[j] { comes_first(remainders[i], i, remainders[j], j) }
    }
  }

  if wanted == 0 { return List.filled(remainders.size, false) }
  ascending = remainders.sorted()
  cutoff = ascending[remainders.size - wanted]
  prove remainders.count(each => each > cutoff) < wanted <= remainders.count(each => each >= cutoff)
  prove cutoff > 0

  // Those above the cutoff leave this many units for those that equal it.
  for_ties = wanted - remainders.count(each => each > cutoff)
  var marks = List<Bool>(), ties = 0
  for at, remainder in remainders {
    invariant marks.size == at and ties == remainders[..at].count(each => each == cutoff)
    invariant marks.count(each => each)
      == remainders[..at].count(each => each > cutoff) + min(ties, for_ties)
    invariant every i in 0..at {
      if marks[i] { remainders[i] >= cutoff } else { remainders[i] <= cutoff }
    }

    invariant every j in 0..at {
      if not marks[j] and remainders[j] == cutoff { ties >= for_ties }
    }

    // A later item is only marked in place of an earlier one if its remainder is larger.
    invariant every i in 0..at {
      every j in 0..i {
        if marks[i] and not marks[j] { remainders[i] > remainders[j] }
      }
    }

    marks.push(remainder > cutoff or (remainder == cutoff and ties < for_ties))
    if remainder == cutoff { ties += 1 }
  }

  marks
}
