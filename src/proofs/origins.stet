part of origins

spec fn opens(rules: Rules, at: Int, duty: Duty, item: Profile, needs_no_proof: [Bool]) -> Bool {
  0 <= at < rules.preferences.size <= needs_no_proof.size
    and rules.preferences[at].terms.covers(item)
    and rules.preferences[at].terms.tariff[item.category] == duty
    and (item.is_proved or needs_no_proof[at])
}

proof fn lists_open_ones(rules: Rules, count: Int, item: Profile, needs_no_proof: [Bool]) {
  require 0 <= count <= rules.preferences.size, needs_no_proof.size == rules.preferences.size
  claim every duty: Duty {
    rules.preferences_open(count, item, needs_no_proof).has(duty)
      == any i in 0..count { opens(rules, i, duty, item, needs_no_proof) }
  }

  if count > 0 { lists_open_ones(rules, count - 1, item, needs_no_proof) }
}

proof fn open_ones_are_earned(
  rules: Rules,
  parcel: Parcel,
  item: Item,
  profile: Profile,
  needs_no_proof: [Bool],
) {
  require profile == item.profile()
  require assessment.says_which_need_no_proof(needs_no_proof, rules, parcel)
  claim every duty in rules.preferences_open(rules.preferences.size, profile, needs_no_proof) {
    any preference in rules.preferences { is_earned(duty, preference, item, parcel) }
  } by {
    lists_open_ones(rules, rules.preferences.size, profile, needs_no_proof)
  }
}

proof fn lists_surcharge(
  rules: Rules,
  count: Int,
  item: Profile,
  granted: [Exemption],
  which: Size,
) {
  require which < count <= rules.surcharges.size
  claim if rules.surcharges[which].covers(item)
      and not any_waives(granted, :surcharge(which), item.category) {
    rules.surcharges_owed(count, item, granted).has(rules.surcharges[which].tariff[item.category])
  }

  if which < count - 1 { lists_surcharge(rules, count - 1, item, granted, which) }
}

proof fn stays_open(
  rules: Rules,
  needs_no_proof: [Bool],
  fewer: Rules,
  fewer_needs_no_proof: [Bool],
  parcel: Parcel,
  item: Profile,
) {
  require has_fewer_preferences(fewer, rules)
  require assessment.says_which_need_no_proof(needs_no_proof, rules, parcel)
  require assessment.says_which_need_no_proof(fewer_needs_no_proof, fewer, parcel)
  claim every duty in fewer.preferences_open(fewer.preferences.size, item, fewer_needs_no_proof) {
    rules.preferences_open(rules.preferences.size, item, needs_no_proof).has(duty)
  } by {
    lists_open_ones(rules, rules.preferences.size, item, needs_no_proof)
    lists_open_ones(fewer, fewer.preferences.size, item, fewer_needs_no_proof)
  }
}

spec fn has_more_choice(lot: Lot, other: Lot) -> Bool {
  lot.lines.size == other.lines.size
    and lot.due_rounding == other.due_rounding
    and lot.least_to_collect == other.least_to_collect
    and every i, line in lot.lines {
      line.goods == other.lines[i].goods and line.schedule.has_choices_of(other.lines[i].schedule)
    }
}

proof fn lines_have_more_choice(
  rules: Rules,
  first: Assessment,
  lot: Lot,
  fewer: Rules,
  second: Assessment,
  other: Lot,
  parcel: Parcel,
) {
  require has_fewer_preferences(fewer, rules), first.granted == second.granted
  require assessment.says_which_need_no_proof(first.needs_no_proof, rules, parcel)
  require assessment.says_which_need_no_proof(second.needs_no_proof, fewer, parcel)
  require first.has_items_of(rules, parcel), first.is_made_into(lot, rules, parcel)
  require second.has_items_of(fewer, parcel), second.is_made_into(other, fewer, parcel)
  claim has_more_choice(lot, other)

  prove every i, line in lot.lines { line.schedule.has_choices_of(other.lines[i].schedule) } by {
    item = parcel.items[i].profile()
    stays_open(rules, first.needs_no_proof, fewer, second.needs_no_proof, parcel, item)
  }
}

proof fn bill_is_no_higher(
  lot: Lot,
  bill: Bill,
  other_lot: Lot,
  other: Bill,
  shares: [Amount],
  weights: [Mass],
) {
  require has_more_choice(lot, other_lot)
  require lot.gives(bill, shares, weights), other_lot.gives(other, shares, weights)
  claim bill.due <= other.due

  prove every i in 0..lot.lines.size { bill.charges[i].total <= other.charges[i].total } by {
    charges.choice_never_costs_more(
      lot.lines[i].schedule,
      bill.charges[i],
      other_lot.lines[i].schedule,
      other.charges[i],
    )
  }
}
