// What the officer can rely on when a parcel is assessed again, after some of it has been weighed.
// These compare whole assessments, so they hold however the advice is worked out.
import ./assessment { Assessment, Billed, assess }
import ./billing { Bill, Lot }
import ./parcel { Parcel }
import ./postage
import ./rules { Rules }
import ./valuation { Threshold }
import ./weighing { Advice, Trial, agree_on }

part proofs/reassessment

// True if only the weights differ, and each is now taken at a point in the range that was stated.
pub spec fn is_reweighed(weighed: Parcel, stated: Parcel) -> Bool {
  weighed.is_gift == stated.is_gift
    and weighed.currency == stated.currency
    and weighed.postage_currency == stated.postage_currency
    and weighed.postage == stated.postage
    and weighed.items.size == stated.items.size
    and every i, item in stated.items {
      weighed.items[i].category == item.category
        and weighed.items[i].origin == item.origin
        and weighed.items[i].is_origin_proved == item.is_origin_proved
        and weighed.items[i].value == item.value
        and item.weight.least <= weighed.items[i].weight.likely <= item.weight.most
    }
}

// Whatever the scales show, the parcel isn't held, and its amount stays in the range that was
// given. An amount that was called final doesn't change at all.
pub proof fn stays_in_range(rules: Rules, stated: Parcel, weighed: Parcel) {
  require is_reweighed(weighed, stated)
  claim if assess(rules, stated) returns first
      and first.outcome is :billed(before)
      and assess(rules, weighed) returns second {
    second.outcome is :billed(after)
      and before.advice.least <= after.bill.due <= before.advice.most
      and if before.advice.is_final() { after.bill.due == before.bill.due }
  }

  first_lot_could_owe(rules, stated, weighed)
  if assess(rules, stated) returns first
      and first.outcome is :billed(before)
      and assess(rules, weighed) returns second
      and second.outcome is :billed(after) {
    advice_covers(before.advice, before.lot, before.bill, after.bill)
  }
}

// If the listed items are weighed, it makes no difference what the others weigh.
pub proof fn listed_items_settle_it(rules: Rules, stated: Parcel, one: Parcel, other: Parcel) {
  require is_reweighed(one, stated), is_reweighed(other, stated)
  claim if assess(rules, stated) returns first
      and first.outcome is :billed(before)
      and (every trial in before.trials {
        one.items[trial.at].weight.likely == other.items[trial.at].weight.likely
      })
      and assess(rules, one) returns second
      and assess(rules, other) returns third {
    second.outcome is :billed(after)
      and third.outcome is :billed(other_after)
      and after.bill.due == other_after.bill.due
  }

  first_lot_could_owe(rules, stated, one)
  first_lot_could_owe(rules, stated, other)
  if assess(rules, stated) returns first
      and first.outcome is :billed(before)
      and assess(rules, one) returns second
      and second.outcome is :billed(after)
      and assess(rules, other) returns third
      and third.outcome is :billed(other_after) {
    advice_covers(before.advice, before.lot, after.bill, other_after.bill)
  }
}
