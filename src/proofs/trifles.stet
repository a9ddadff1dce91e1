part of trifles

proof fn same_schedules(
  rules: Rules,
  first: Assessment,
  plain: Rules,
  second: Assessment,
  parcel: Parcel,
) {
  require has_no_least(plain, rules), first.granted == second.granted
  require assessment.are_thresholds_met(first.needs_no_proof, rules, parcel)
  require assessment.are_thresholds_met(second.needs_no_proof, plain, parcel)
  require first.has_items_of(rules, parcel), second.has_items_of(plain, parcel)
  claim first.schedules == second.schedules

  prove first.needs_no_proof == second.needs_no_proof
  prove every i in 0..parcel.items.size { first.schedules[i] == second.schedules[i] } by {
    item = parcel.items[i].profile()
    same_preferences(rules, plain, rules.preferences.size, item, first.needs_no_proof)
    same_surcharges(rules, plain, rules.surcharges.size, item, first.granted)
  }
}

proof fn same_preferences(rules: Rules, plain: Rules, count: Int, item: Profile, verdicts: [Bool]) {
  require has_no_least(plain, rules)
  claim rules.preferences_open(count, item, verdicts)
    == plain.preferences_open(count, item, verdicts)

  if count > 0 { same_preferences(rules, plain, count - 1, item, verdicts) }
}

proof fn same_surcharges(
  rules: Rules,
  plain: Rules,
  count: Int,
  item: Profile,
  granted: [Exemption],
) {
  require has_no_least(plain, rules)
  claim rules.surcharges_owed(count, item, granted) == plain.surcharges_owed(count, item, granted)

  if count > 0 { same_surcharges(rules, plain, count - 1, item, granted) }
}
