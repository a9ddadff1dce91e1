// What the officer can rely on from a least amount to collect. This compares whole assessments, so
// it holds wherever that amount is applied.
import ./assessment { Assessment, Billed, assess }
import ./billing { Bill }
import ./charges { Charges }
import ./parcel { Parcel }
import ./rules { Exemption, Profile, Rules }

part proofs/trifles

// True if `plain` are the same rules, with no least amount.
pub spec fn has_no_least(plain: Rules, rules: Rules) -> Bool {
  identical(plain, Rules { ..rules, least_to_collect: 0 })
}

// The least amount never raises what's due, and has no say in an item's charges or in a hold. What
// would have been due is collected in full if it reaches that amount, and otherwise not at all.
pub proof fn only_trifles_are_forgone(rules: Rules, plain: Rules, parcel: Parcel) {
  require has_no_least(plain, rules)
  claim if assess(rules, parcel) returns first and assess(plain, parcel) returns second {
    match first.outcome {
      :held(known) => second.outcome is :held(other) and known == other
      :billed(Billed { bill, .. }) => second.outcome is :billed(Billed { bill: full, .. })
        and bill.charges == full.charges
        and bill.rounded == full.due
        and bill.due <= full.due
        and if full.due >= rules.least_to_collect { bill.due == full.due } else { bill.due == 0 }
    }
  }

  if assess(rules, parcel) returns first and assess(plain, parcel) returns second {
    assessment.same_shares(rules, first, plain, second, parcel)
    prove first.goods == second.goods
    same_schedules(rules, first, plain, second, parcel)

    if first.outcome is :held(known) and second.outcome is :held(other) {
      prove every i in 0..known.size { known[i] == other[i] } by {
        if known[i] is some(one) and other[i] is some(another) {
          charges.figures_decide_charges(one.schedule, one.charges, another.charges)
        }
      }
    }

    if first.outcome is :billed(Billed { lot, bill, .. })
        and second.outcome is :billed(Billed { bill: full, .. }) {
      prove every i in 0..lot.lines.size { bill.charges[i] == full.charges[i] } by {
        charges.figures_decide_charges(lot.lines[i].schedule, bill.charges[i], full.charges[i])
      }
    }
  }
}
