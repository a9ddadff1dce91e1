// Assesses a parcel under the officer's rules.
import ./billing { Bill, Line, Lot, Sharing }
import ./charges { Charges, Schedule }
import ./money { Amount }
import ./parcel { Parcel }
import ./postage { Postage }
import ./rules { Exemption, Rules, last_stage_is_payable, millionths_per_unit, smallest_unit }
import ./weighing { Advice, Trial }

// The goods and the shares have an entry for each item. Amounts are in the home currency.
pub data Assessment {
  goods: List<Amount>,
  postage: Postage,
  shares: List<Amount>,
  granted: List<Exemption>,
  needs_no_proof: List<Bool>,  // For each preference, whether the parcel meets its threshold.
  outcome: Outcome,
}

// A parcel that's held has no bill. It has an entry for each item, which is none if that one is
// held.
pub type Outcome = held(List<Charged?>) | billed(Billed)

// An item's rates, and what they come to.
pub data Charged { schedule: Schedule, charges: Charges }

pub data Billed {
  lot: Lot,
  bill: Bill,  // This is for the weights as they were stated.
  advice: Advice,
  trials: List<Trial>,
}

// Each item's rates, which are none if it's held.
pub spec fn Assessment.schedules(self) -> [Schedule?] {
  match @outcome {
    :held(items) => items.map(item => item?.schedule)
    :billed(billed) => billed.lot.lines.map(line => some(line.schedule))
  }
}

// The claims go in the order of the work: postage, thresholds, items, holds, the bill and the
// advice.
pub fn assess(rules: Rules, parcel: Parcel) -> Assessment {
  // The postage is converted once, at its own currency's rate.
  claim if succeeds {
    result.postage.paid.units == parcel.postage_currency.rate.converted(parcel.postage)
  }

  // Each item has a share of it, and the shares add up to it exactly.
  claim if succeeds { result.shares.size == parcel.items.size }
  claim if succeeds {
    result.shares.sum(share => share.units) == result.postage.paid.units
  }

  // They go by value or by weight, as the rules say.
  claim if succeeds { result.spreads_postage(rules, parcel) }

  // An exemption is granted just when the parcel qualifies, on the value that the rules name.
  claim if succeeds {
    result.granted == rules.exemptions.filter(each => qualifies(parcel, each))
  }

  // A preference needs no proof of origin just when the parcel meets its threshold.
  claim if succeeds {
    says_which_need_no_proof(result.needs_no_proof, rules, parcel)
  }

  // Each item has its own value, and the rates for its own category and origin.
  claim if succeeds { result.has_items_of(rules, parcel) }

  // The parcel is held just when one of its items is, for its category or its origin.
  claim if succeeds {
    (result.outcome is :held(_))
      == parcel.items.any(item => rules.holds(item.profile(), result.granted))
  }

  // In a held parcel, the items that aren't held themselves still have the right charges.
  claim if succeeds and result.outcome is :held(items) {
    are_known_charges(items, parcel, result.goods, result.shares)
  }

  // Any other has a bill, which charges each item on the share that's shown for it.
  claim if succeeds and result.outcome is :billed(Billed { bill, .. }) {
    bill.charges.size == result.shares.size
      and every i in 0..result.shares.size { bill.charges[i].postage == result.shares[i] }
  }

  // The bill, the advice and the trials are all for a lot that's made of the parcel's items.
  claim if succeeds and result.outcome is :billed(Billed { lot, bill, advice, trials }) {
    result.is_made_into(lot, rules, parcel)
      and lot.gives(bill, result.shares, parcel.items.map(item => item.weight.likely))
      and lot.could_owe(bill)
      and advice == weighing.advise(lot)
      and trials == weighing.trials(lot, advice)
  }

  // The amount due stays in the range that's given, and weighing the listed items settles it.
  claim if succeeds and result.outcome is :billed(Billed { lot, advice, trials, .. }) {
    advice.to_weigh.size == parcel.items.size
      and advice.encloses(lot)
      and advice.settles(lot)
      and advice.is_listed_by(trials)
  }

  // Every amount due that's shown can be paid in the currency.
  claim if succeeds and result.outcome is :billed(Billed { bill, advice, trials, .. }) {
    rules.can_pay(bill.due)
      and rules.can_pay(advice.least)
      and rules.can_pay(advice.most)
      and every trial in trials {
        rules.can_pay(trial.if_lightest) and rules.can_pay(trial.if_heaviest)
      }
  }

  // None of them is a trifle.
  claim if succeeds and result.outcome is :billed(Billed { bill, advice, trials, .. }) {
    not rules.is_trifle(bill.due)
      and not rules.is_trifle(advice.least)
      and not rules.is_trifle(advice.most)
      and every trial in trials {
        not rules.is_trifle(trial.if_lightest) and not rules.is_trifle(trial.if_heaviest)
      }
  }

  var goods = List<Amount>()
  for at, item in parcel.items {
    invariant goods.size == at and every i in 0..at {
      goods[i].units == parcel.currency.rate.converted(parcel.items[i].value)
    }

    goods.push(parcel.currency.rate.convert(item.value))
  }

  postage =
    Postage(parcel.postage_currency.rate.convert(parcel.postage), smallest_unit(rules.places))
  sharing: Sharing = match rules.spread_postage_by {
    :value => :fixed(spread_by_value(postage, parcel))
    :weight => :by_weight(postage)
  }

  weights = parcel.items.map(item => item.weight.likely)
  shares = sharing.shares(weights)
  granted = granted_exemptions(rules, parcel)
  needs_no_proof = which_need_no_proof(rules, parcel)
  schedules = parcel.items.map(item => rules.schedule(item.profile(), granted, needs_no_proof))

  outcome: Outcome = if lines_of(parcel, goods, schedules) is some(lines) {
    lot = Lot {
      lines,
      sharing,
      due_rounding: rules.due_rounding,
      least_to_collect: rules.least_to_collect,
    }

    advice = weighing.advise(lot)
    bill = lot.bill(weights)
    trials = weighing.trials(lot, advice)
    proof last_stage_is_payable(rules)
    :billed(Billed { lot, bill, advice, trials })
  } else {
    :held(known_charges(parcel, goods, shares, schedules))
  }

  Assessment { goods, postage, shares, granted, needs_no_proof, outcome }
}

pub spec fn Assessment.has_items_of(self, rules: Rules, parcel: Parcel) -> Bool {
  @goods.size == parcel.items.size
    and @schedules().size == parcel.items.size
    and every i, item in parcel.items {
      @goods[i].units == parcel.currency.rate.converted(item.value) and match @schedules()[i] {
        some(schedule) => rules.prescribes(schedule, item.profile(), @granted, @needs_no_proof)
        none => rules.holds(item.profile(), @granted)
      }
    }
}

// True if the lot has the parcel's own goods, weights, rates and postage, and the rules' last
// stage and least amount.
pub spec fn Assessment.is_made_into(self, lot: Lot, rules: Rules, parcel: Parcel) -> Bool {
  are_lines_of(lot.lines, parcel, @goods, @schedules())
    and lot.due_rounding == rules.due_rounding
    and lot.least_to_collect == rules.least_to_collect
    and match lot.sharing {
      :fixed(shares) => rules.spread_postage_by is :value and shares == @shares
      :by_weight(postage) => rules.spread_postage_by is :weight and postage == @postage
    }
}

pub spec fn are_lines_of(
  lines: [Line],
  parcel: Parcel,
  goods: [Amount],
  schedules: [Schedule?],
) -> Bool {
  lines.size == parcel.items.size
    and goods.size == lines.size
    and schedules.size == lines.size
    and every i, line in lines {
      line.goods == goods[i]
        and line.weight == parcel.items[i].weight
        and schedules[i] == line.schedule
    }
}

// True if each item that has charges has the right ones for its own figures and rates.
pub spec fn are_known_charges(
  items: [Charged?],
  parcel: Parcel,
  goods: [Amount],
  shares: [Amount],
) -> Bool {
  count = parcel.items.size
  items.size == count and goods.size == count and shares.size == count and every i in 0..count {
    if items[i] is some(Charged { schedule, charges }) {
      charges.goods == goods[i]
        and charges.postage == shares[i]
        and charges.weight == parcel.items[i].weight.likely
        and schedule.gives(charges)
    }
  }
}

// True if the postage is spread in the right unit, by the measure that the rules name.
pub spec fn Assessment.spreads_postage(self, rules: Rules, parcel: Parcel) -> Bool {
  @postage.has_unit_for(millionths_per_unit(rules.places)) and match rules.spread_postage_by {
    :value => @postage.is_spread(@shares, value_measures(parcel))
    :weight => @postage.is_spread(@shares, parcel.items.map(item => item.weight.likely.units))
  }
}

// Rules that spread the postage in the same way give the same shares, whatever else differs.
pub proof fn same_shares(
  rules: Rules,
  first: Assessment,
  other: Rules,
  second: Assessment,
  parcel: Parcel,
) {
  require rules.places == other.places, rules.spread_postage_by == other.spread_postage_by
  require first.postage.paid == second.postage.paid
  require first.spreads_postage(rules, parcel), second.spreads_postage(other, parcel)
  claim first.shares == second.shares

  prove first.postage == second.postage

  measures = match rules.spread_postage_by {
    :value => value_measures(parcel)
    :weight => parcel.items.map(item => item.weight.likely.units)
  }

  postage.spread_is_unique(first.postage, first.shares, second.shares, measures)
}

// If nothing has a value, the items share equally.
pub spec fn value_measures(parcel: Parcel) -> [Int] {
  if parcel.items.all(item => item.value == 0) {
    parcel.items.map(_ => 1)
  } else {
    parcel.items.map(item => item.value.units)
  }
}

fn spread_by_value(postage: Postage, parcel: Parcel) -> List<Amount> {
  claim postage.is_spread(result, value_measures(parcel))

  has_value = parcel.items.any(item => item.value > 0)
  postage.spread(parcel.items.map(item => if has_value { item.value.units } else { 1 }))
}

pub spec fn qualifies(parcel: Parcel, exemption: Exemption) -> Bool {
  (parcel.is_gift or not exemption.gifts_only) and parcel.meets(exemption.threshold)
}

fn granted_exemptions(rules: Rules, parcel: Parcel) -> List<Exemption> {
  claim if succeeds {
    result == rules.exemptions.filter(each => qualifies(parcel, each))
  }

  values = parcel.values()
  var granted = List<Exemption>()
  for exemption in rules.exemptions {
    if exemption.gifts_only and not parcel.is_gift { continue }
    if exemption.threshold.is_met(values) { granted.push(exemption) }
  }

  granted
}

pub spec fn says_which_need_no_proof(needs_no_proof: [Bool], rules: Rules, parcel: Parcel) -> Bool {
  needs_no_proof.size == rules.preferences.size
    and every i, each in needs_no_proof { each == parcel.needs_no_proof(rules.preferences[i]) }
}

fn which_need_no_proof(rules: Rules, parcel: Parcel) -> List<Bool> {
  claim if succeeds { says_which_need_no_proof(result, rules, parcel) }

  values = parcel.values()
  rules.preferences.map(each => each.without_proof is some(threshold) and threshold.is_met(values))
}

// Returns none if any item has no schedule.
fn lines_of(parcel: Parcel, goods: [Amount], schedules: [Schedule?]) -> List<Line>? {
  require goods.size == parcel.items.size, schedules.size == parcel.items.size
  claim (result is none) == schedules.any(schedule => schedule is none)
  claim if result is some(lines) { are_lines_of(lines, parcel, goods, schedules) }

  var lines = List<Line>()
  for at, schedule in schedules {
    lines.push(Line { goods: goods[at], weight: parcel.items[at].weight, schedule: try schedule })
  }

  lines
}

fn known_charges(
  parcel: Parcel,
  goods: [Amount],
  shares: [Amount],
  take schedules: List<Schedule?>,
) -> List<Charged?> {
  require goods.size == parcel.items.size, shares.size == goods.size, schedules.size == goods.size
  claim if succeeds { are_known_charges(result, parcel, goods, shares) }
  claim if succeeds { result.map(item => item?.schedule) == schedules }

  var items = List<Charged?>()
  for at, rates in take schedules {
    items.push(match take rates {
      some(schedule) => {
        charges = schedule.charge(goods[at], shares[at], parcel.items[at].weight.likely)
        Charged { schedule, charges }
      }
      none => none
    })
  }

  items
}
