part of trifles

proof fn same_schedules(
  rules: Rules,
  first: Assessment,
  plain: Rules,
  second: Assessment,
  parcel: Parcel,
) {
  require has_no_least(plain, rules), first.granted == second.granted
  require assessment.says_which_need_no_proof(first.needs_no_proof, rules, parcel)
  require assessment.says_which_need_no_proof(second.needs_no_proof, plain, parcel)
  require first.has_items_of(rules, parcel), second.has_items_of(plain, parcel)
  claim first.schedules() == second.schedules()

  prove first.needs_no_proof == second.needs_no_proof
}
