// What the officer can rely on where duty goes by origin. These are about whole assessments, so
// they hold however an item's rates are chosen.
import ./assessment { Assessment, assess }
import ./billing { Bill, Lot }
import ./charges { Duty, Schedule }
import ./money { Amount }
import ./names { key }
import ./parcel { Item, Parcel }
import ./rules { Exemption, Preference, Profile, Rules, any_waives }
import ./weight { Mass }

part proofs/origins

// True if `fewer` are the same rules, with any or all of their preferences struck out.
pub spec fn has_fewer_preferences(fewer: Rules, rules: Rules) -> Bool {
  identical(fewer, Rules { ..rules, preferences: fewer.preferences })
    and every kept in fewer.preferences {
      any preference in rules.preferences { identical(preference, kept) }
    }
}

// A preference never raises the amount due, and has no say in whether a parcel is held.
pub proof fn preferences_never_raise(rules: Rules, fewer: Rules, parcel: Parcel) {
  require has_fewer_preferences(fewer, rules)
  claim if assess(rules, parcel) returns first and assess(fewer, parcel) returns second {
    match first.outcome {
      :held(_) => second.outcome is :held(_)
      :billed(one) => second.outcome is :billed(other) and one.bill.due <= other.bill.due
    }
  }

  if assess(rules, parcel) returns first and assess(fewer, parcel) returns second {
    assessment.same_shares(rules, first, fewer, second, parcel)

    if first.outcome is :billed(one) and second.outcome is :billed(other) {
      lines_have_more_choice(rules, first, one.lot, fewer, second, other.lot, parcel)
      bill_is_no_higher(
        one.lot,
        one.bill,
        other.lot,
        other.bill,
        first.shares,
        parcel.items.map(item => item.weight.likely),
      )
    }
  }
}

// True if the preference has this duty for the item's origin and category, and the origin is proved
// or the parcel meets the preference's own threshold.
pub spec fn is_earned(duty: Duty, preference: Preference, item: Item, parcel: Parcel) -> Bool {
  item.origin is some(origin)
    and preference.terms.origins.has(key(origin))
    and preference.terms.tariff.get(key(item.category)) == duty
    and (item.is_origin_proved or parcel.needs_no_proof(preference))
}

// No duty is among an item's choices unless the item has earned it. `assess` takes each item's
// profile, so supposing that that returns leaves nothing out.
pub proof fn preferences_are_earned(rules: Rules, parcel: Parcel, at: Size) {
  require at < parcel.items.size
  claim if assess(rules, parcel) returns assessed
      and parcel.items[at].profile() returns _
      and assessed.schedules()[at] is some(schedule) {
    every duty in schedule.preferences {
      any preference in rules.preferences { is_earned(duty, preference, parcel.items[at], parcel) }
    }
  }

  if assess(rules, parcel) returns assessed {
    open_ones_are_earned(
      rules,
      parcel,
      parcel.items[at],
      parcel.items[at].profile(),
      assessed.needs_no_proof,
    )
  }
}

// If a surcharge that isn't waived lists an item's category, there's only an amount due when the
// item comes from a listed country. If that's one of the surcharge's, it's among the item's duties.
pub proof fn no_surcharge_is_escaped(rules: Rules, parcel: Parcel, at: Size, which: Size) {
  require at < parcel.items.size, which < rules.surcharges.size

  spec item = parcel.items[at]
  spec surcharge = rules.surcharges[which]
  claim if assess(rules, parcel) returns assessed
      and assessed.outcome is :billed(billed)
      and surcharge.tariff.get(key(item.category)) is some(duty)
      and not any_waives(assessed.granted, :surcharge(which), key(item.category)) {
    item.origin is some(origin)
      and rules.countries.has(key(origin))
      and if surcharge.origins.has(key(origin)) {
        billed.lot.lines[at].schedule.surcharges.has(duty)
      }
  }

  if assess(rules, parcel) returns assessed {
    lists_surcharge(rules, rules.surcharges.size, item.profile(), assessed.granted, which)
  }
}
