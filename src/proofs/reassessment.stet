part of reassessment

// The second bill is one of those that the first assessment's advice covers.
proof fn first_lot_could_owe(rules: Rules, stated: Parcel, weighed: Parcel) {
  require is_reweighed(weighed, stated)
  claim if assess(rules, stated) returns first
      and first.outcome is :billed(Billed { lot, .. })
      and assess(rules, weighed) returns second {
    second.outcome is :billed(Billed { bill, .. })
      and lot.could_owe(bill)
      and bill.weights() == weighed.items.map(item => item.weight.likely)
  }

  if assess(rules, stated) returns first
      and first.outcome is :billed(Billed { lot, .. })
      and assess(rules, weighed) returns second {
    same_exemptions(rules, stated, weighed)
    prove first.postage == second.postage
    prove first.goods == second.goods
    same_schedules(rules, stated, first, weighed, second)
    if second.outcome is :billed(Billed { bill, .. }) {
      prove bill.weights() == weighed.items.map(item => item.weight.likely)
      prove bill.shares() == second.shares
      if rules.spread_postage_by is :value {
        prove assessment.value_measures(stated) == assessment.value_measures(weighed)
        postage.spread_is_unique(
          first.postage,
          first.shares,
          second.shares,
          assessment.value_measures(stated),
        )
      }

      prove lot.allows(bill.weights())
      prove lot.gives(bill, bill.shares(), bill.weights())
    }
  }
}

proof fn same_exemptions(rules: Rules, stated: Parcel, weighed: Parcel) {
  require is_reweighed(weighed, stated)
  claim rules.exemptions.filter(each => assessment.qualifies(stated, each))
    == rules.exemptions.filter(each => assessment.qualifies(weighed, each))

  prove every each in rules.exemptions {
    assessment.qualifies(stated, each) == assessment.qualifies(weighed, each)
  }
}

proof fn meets_same_thresholds(stated: Parcel, weighed: Parcel, threshold: Threshold) {
  require is_reweighed(weighed, stated)
  claim stated.meets(threshold) == weighed.meets(threshold)
}

proof fn same_schedules(
  rules: Rules,
  stated: Parcel,
  first: Assessment,
  weighed: Parcel,
  second: Assessment,
) {
  require is_reweighed(weighed, stated), first.granted == second.granted
  require assessment.says_which_need_no_proof(first.needs_no_proof, rules, stated)
  require assessment.says_which_need_no_proof(second.needs_no_proof, rules, weighed)
  require first.has_items_of(rules, stated), second.has_items_of(rules, weighed)
  claim first.schedules() == second.schedules()

  prove every i in 0..rules.preferences.size {
    first.needs_no_proof[i] == second.needs_no_proof[i]
  } by {
    if rules.preferences[i].without_proof is some(threshold) {
      meets_same_thresholds(stated, weighed, threshold)
    }
  }
}

proof fn advice_covers(advice: Advice, lot: Lot, one: Bill, other: Bill) {
  require advice.encloses(lot), advice.settles(lot), lot.could_owe(one), lot.could_owe(other)
  require advice.to_weigh.size == lot.lines.size
  claim advice.least <= other.due <= advice.most
  claim if agree_on(advice.to_weigh, one.weights(), other.weights()) { one.due == other.due }
  claim if advice.is_final() { one.due == other.due }
}
