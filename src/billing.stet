// What a parcel owes, given what its items weigh.
import ./charges { Charges, Schedule }
import ./money { Amount, Rounding }
import ./postage { Postage }
import ./weight { Mass, Weight }

// Shares that go by value are fixed. Those that go by weight move whenever any weight does.
pub type Sharing = fixed(List<Amount>) | by_weight(Postage)

pub data Line { goods: Amount, weight: Weight, schedule: Schedule }

// A parcel that isn't held, for a category or for an origin. Each item's rates are settled, and
// only the weights are still open.
pub data Lot {
  lines: List<Line>,
  sharing: Sharing,
  due_rounding: Rounding,
  least_to_collect: Amount,
} where lines.size > 0 and (sharing is not :fixed(shares) or shares.size == lines.size)

// `rounded` is the sum after the last stage. That's what is due, unless it's too little to collect.
pub data Bill { charges: List<Charges>, sum: Amount, rounded: Amount, due: Amount }

pub spec fn Bill.weights(self) -> [Mass] { @charges.map(each => each.weight) }

pub spec fn Bill.shares(self) -> [Amount] { @charges.map(each => each.postage) }

pub fn Sharing.shares(self, weights: [Mass]) -> List<Amount> {
  require weights.size > 0
  claim @may_give(result, weights)

  match self {
    :fixed(shares) => shares
    :by_weight(postage) => postage.spread(weights.map(mass => mass.units))
  }
}

pub spec fn Sharing.may_give(self, shares: [Amount], weights: [Mass]) -> Bool {
  match self {
    :fixed(fixed) => shares == fixed
    :by_weight(postage) => postage.is_spread(shares, weights.map(mass => mass.units))
  }
}

// True if the scales could show these weights.
pub spec fn Lot.allows(self, weights: [Mass]) -> Bool {
  weights.size == @lines.size and every i in 0..weights.size { @lines[i].weight.allows(weights[i]) }
}

pub fn Lot.likely_weights(self) -> List<Mass> { @lines.map(line => line.weight.likely) }

pub fn Lot.least_weights(self) -> List<Mass> { @lines.map(line => line.weight.least) }

pub fn Lot.greatest_weights(self) -> List<Mass> { @lines.map(line => line.weight.most) }

pub fn Lot.bill(self, weights: [Mass]) -> Bill {
  require weights.size == @lines.size
  claim if succeeds { @gives(result, @sharing.shares(weights), weights) }
  claim if succeeds { result.weights() == weights }
  claim if succeeds { @may_ask(result.due) }
  claim if succeeds and @allows(weights) { @could_owe(result) }

  @bill_with(@sharing.shares(weights), weights)
}

// True if the bill is right for some weights that the scales could show.
pub spec fn Lot.could_owe(self, bill: Bill) -> Bool {
  @allows(bill.weights())
    and @sharing.may_give(bill.shares(), bill.weights())
    and @gives(bill, bill.shares(), bill.weights())
}

// True if the bill has each line's charges for these shares and weights, and what's due on their
// sum.
pub spec fn Lot.gives(self, bill: Bill, shares: [Amount], weights: [Mass]) -> Bool {
  bill.charges.size == @lines.size
    and shares.size == @lines.size
    and weights.size == @lines.size
    and every i in 0..@lines.size { @lines[i].gives(bill.charges[i], shares[i], weights[i]) }
    and bill.sum.units == bill.charges.sum(each => each.total.units)
    and bill.rounded.units == @due_rounding.of(bill.sum.units, 1)
    and bill.due.units == @collects(bill.sum)
}

pub spec fn Line.gives(self, charges: Charges, share: Amount, mass: Mass) -> Bool {
  charges.goods == @goods
    and charges.postage == share
    and charges.weight == mass
    and @schedule.gives(charges)
}

// True if the charges are right for their share, at some weight that the scales could show.
pub spec fn Line.could_owe(self, charges: Charges) -> Bool {
  @weight.allows(charges.weight) and @gives(charges, charges.postage, charges.weight)
}

// The shares needn't add up here, so that this can also find bounds.
pub fn Lot.bill_with(self, shares: [Amount], weights: [Mass]) -> Bill {
  require shares.size == @lines.size, weights.size == @lines.size
  claim if succeeds { @gives(result, shares, weights) }

  var charges = List<Charges>(), sum: Amount = 0
  for at, line in @lines {
    invariant charges.size == at and sum.units == charges.sum(each => each.total.units)

    owed = line.schedule.charge(line.goods, shares[at], weights[at])
    sum = money.add(sum, owed.total)
    charges.push(owed)
  }

  Bill { charges, sum, rounded: @due_rounding.round(sum), due: @due_on(sum) }
}

// The amount due, if the items' charges come to `sum`.
pub fn Lot.due_on(self, sum: Amount) -> Amount {
  claim if succeeds { result.units == @collects(sum) }
  claim if succeeds { @may_ask(result) }

  rounded = @due_rounding.round(sum)
  if rounded < @least_to_collect { 0 } else { rounded }
}

// The rounded sum is collected in full, unless it's a trifle. This is in millionths.
pub spec fn Lot.collects(self, sum: Amount) -> Int {
  rounded = @due_rounding.of(sum.units, 1)
  if 0 < rounded < @least_to_collect.units { 0 } else { rounded }
}

// True if the amount is in the last stage's steps, and is nothing or enough to collect.
pub spec fn Lot.may_ask(self, amount: Amount) -> Bool {
  @due_rounding.may_give(amount) and (amount == 0 or amount >= @least_to_collect)
}

// More charges never leave less due, so a range for their sum gives one for the amount due.
pub proof fn due_keeps_order(lot: Lot, less: Amount, more: Amount) {
  require less <= more
  claim lot.collects(less) <= lot.collects(more)
}
