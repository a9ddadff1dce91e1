// Picks out the items whose weighing could change the amount due.
import ./billing { Bill, Lot }
import ./bounds { Bounds, encloses_bill }
import ./charges { Charges }
import ./money { Amount }
import ./narrowing
import ./postage
import ./weight { Mass }

part proofs/weighing

// The amount due can't be outside `least` to `most`. `to_weigh` has an entry for each item.
pub data Advice { least: Amount, most: Amount, to_weigh: List<Bool> }

pub fn Advice.is_final(self) -> Bool {
  claim result == every is_picked in @to_weigh { not is_picked }

  not @to_weigh.has(true)
}

pub fn advise(lot: Lot) -> Advice {
  claim if succeeds { result.to_weigh.size == lot.lines.size }
  claim if succeeds { result.encloses(lot) }
  claim if succeeds { result.settles(lot) }
  claim if succeeds { lot.may_ask(result.least) and lot.may_ask(result.most) }

  // Nobody is sent to weigh an item whose weight is known, or when the range is a single amount.
  claim if succeeds {
    every i in 0..lot.lines.size {
      if result.to_weigh[i] {
        lot.lines[i].weight.least < lot.lines[i].weight.most and result.least != result.most
      }
    }
  }

  // With fixed shares, both ends of the range can really be due, and an item is only picked out if
  // its own charges differ between them.
  claim if succeeds and lot.sharing is :fixed(_) {
    if lot.bill(lot.lines.map(line => line.weight.least)) returns light
        and lot.bill(lot.lines.map(line => line.weight.most)) returns heavy {
      result.least == light.due and result.most == heavy.due and every i in 0..lot.lines.size {
        if result.to_weigh[i] { light.charges[i].total != heavy.charges[i].total }
      }
    }
  }

  // Bounds would leave a unit's doubt in each share by weight, though here the shares are known.
  if not lot.lines.any(line => line.weight.is_rough()) {
    bill = lot.bill(lot.likely_weights())
    prove every other: Bill {
      if lot.could_owe(other) { other.due == bill.due }
    } by {
      prove other.weights() == bill.weights()
      weights_decide_due(lot, bill, other)
    }

    return Advice.final(lot, bill.due)
  }

  bounds = Bounds.of(lot)
  due = narrowing.due_span(lot, bounds)
  if due.least == due.most { return Advice.final(lot, due.least) }

  to_weigh = pick_out(lot, bounds)
  prove every one: Bill {
    every other: Bill {
      if lot.could_owe(one)
          and lot.could_owe(other)
          and agree_on(to_weigh, one.weights(), other.weights()) {
        one.due == other.due
      }
    }
  } by {
    weights_decide_shares(lot, one, other)
    others_make_no_difference(
      lot,
      bounds,
      to_weigh,
      one,
      one.shares(),
      one.weights(),
      other,
      other.shares(),
      other.weights(),
    )
  }

  Advice { least: due.least, most: due.most, to_weigh }
}

fn Advice.final(lot: Lot, due: Amount) -> Advice {
  Advice { least: due, most: due, to_weigh: List.filled(lot.lines.size, false) }
}

// Whatever the scales show, the amount due is in the range.
pub spec fn Advice.encloses(self, lot: Lot) -> Bool {
  every bill: Bill {
    if lot.could_owe(bill) { @least <= bill.due <= @most }
  }
}

// Once the items that are picked out have been weighed, the others make no difference.
pub spec fn Advice.settles(self, lot: Lot) -> Bool {
  every one: Bill {
    every other: Bill {
      if lot.could_owe(one)
          and lot.could_owe(other)
          and agree_on(@to_weigh, one.weights(), other.weights()) {
        one.due == other.due
      }
    }
  }
}

pub spec fn agree_on(to_weigh: [Bool], one: [Mass], other: [Mass]) -> Bool {
  one.size == to_weigh.size and other.size == to_weigh.size and every i in 0..to_weigh.size {
    if to_weigh[i] { one[i] == other[i] }
  }
}

// A rough weight matters if its own item's charges can vary. If any item's charges can vary with
// its share of the postage, then every rough weight matters, since each moves all of the shares.
fn pick_out(lot: Lot, bounds: Bounds) -> List<Bool> {
  require bounds.low.charges.size == lot.lines.size, bounds.high.charges.size == lot.lines.size
  claim are_picked(lot, bounds, result)

  shares_matter = any at in 0..lot.lines.size {
    bounds.charges_vary(at) and bounds.share_varies(at) and lot.lines[at].schedule.charges_postage()
  }

  List.filled_by(
    lot.lines.size,
    at => lot.lines[at].weight.is_rough() and (shares_matter or bounds.charges_vary(at)),
  )
}

// What would be due if one item were at either end of its range, with the others as stated.
pub data Trial { at: Size, if_lightest: Amount, if_heaviest: Amount }

pub spec fn Trial.difference(self) -> Int { (@if_heaviest.units - @if_lightest.units).abs() }

// True if the trials are of just those items that are picked out.
pub spec fn Advice.is_listed_by(self, trials: [Trial]) -> Bool {
  (every trial in trials { trial.at < @to_weigh.size and @to_weigh[trial.at] })
    and every i, is_picked in @to_weigh {
      not is_picked or any trial in trials { trial.at == i }
    }
}

// True if the parcel's bill comes to `due` when one item has this weight, and the others are as
// stated.
pub spec fn is_due_with(due: Amount, lot: Lot, at: Int, mass: Mass) -> Bool {
  0 <= at < lot.lines.size and every bill: Bill {
    if is_bill_at(bill, lot, lot.lines.map(line => line.weight.likely).with_item_at(at, mass)) {
      bill.due == due
    }
  }
}

pub spec fn is_bill_at(bill: Bill, lot: Lot, weights: [Mass]) -> Bool {
  lot.could_owe(bill) and bill.weights() == weights
}

// Returns a trial for each item that's picked out, with the widest difference first.
pub fn trials(lot: Lot, advice: Advice) -> List<Trial> {
  require advice.to_weigh.size == lot.lines.size

  // The worksheet lists the trials, so no item that's picked out may be missing from them.
  claim if succeeds { result.size == advice.to_weigh.count(is_picked => is_picked) }
  claim if succeeds {
    every i, is_picked in advice.to_weigh {
      is_picked == any trial in result { trial.at == i }
    }
  }

  claim if succeeds {
    every trial in result {
      trial.at < lot.lines.size
        and is_due_with(trial.if_lightest, lot, trial.at, lot.lines[trial.at].weight.least)
        and is_due_with(trial.if_heaviest, lot, trial.at, lot.lines[trial.at].weight.most)
    }
  }

  claim if succeeds {
    every i in 1..result.size { result[i - 1].difference() >= result[i].difference() }
  }

  claim if succeeds {
    every trial in result {
      lot.may_ask(trial.if_lightest) and lot.may_ask(trial.if_heaviest)
    }
  }

  stated = lot.bill(lot.likely_weights())
  var found = List<Trial>()
  for at, line in lot.lines {
    if not advice.to_weigh[at] { continue }
    if_lightest = due_with(lot, stated, at, line.weight.least)
    if_heaviest = due_with(lot, stated, at, line.weight.most)
    found.push(Trial { at, if_lightest, if_heaviest })
  }

  found.sorted_by(trial => -(trial.if_heaviest - trial.if_lightest).units.abs())
}

// What's due if one item has this weight. Most shares stay as they were in `stated`, and those
// items aren't charged again, since each may have many duties to work out.
fn due_with(lot: Lot, stated: Bill, at: Size, mass: Mass) -> Amount {
  require at < lot.lines.size
  proved require lot.could_owe(stated)
  claim if succeeds { lot.may_ask(result) }
  claim if succeeds { is_due_with(result, lot, at, mass) }

  var weights = lot.likely_weights()
  weights[at] = mass
  shares = lot.sharing.shares(weights)
  var sum: Amount = 0
  for i, line in lot.lines {
    invariant is_sum_of_first(sum.units, lot, weights, i)

    known = stated.charges[i]
    if known.postage == shares[i] and known.weight == weights[i] {
      proof sums_one_more(sum.units, lot, shares, weights, i, known)
      sum = money.add(sum, known.total)
    } else {
      owed = line.schedule.charge(line.goods, shares[i], weights[i])
      proof sums_one_more(sum.units, lot, shares, weights, i, owed)
      sum = money.add(sum, owed.total)
    }
  }

  lot.due_on(sum)
}
