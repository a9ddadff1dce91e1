// Exact amounts, and the one operation that rounds them.
import json { Json }

pub type Money = Decimal(6)
pub type Amount = Money where it >= 0, "can't be negative"
pub type PositiveAmount = Money where it > 0, "must be above 0"

pub type Percentage = Decimal(6)
pub type Percent = Percentage where it >= 0, "can't be negative"

// 100%, in a Percent's units.
pub const whole = 100_000_000

pub type Mode = down | up | half_up | half_down | half_even

// A stage's rounding, such as down to a multiple of 0.05.
pub data Rounding { to: PositiveAmount, mode: Mode }
pub Rounding is Json

// For a stage at which the rules prescribe no rounding. Every Amount is a multiple of this step.
pub const unrounded = Rounding { to: 0.000001, mode: :down }

pub data TooLarge {}

TooLarge is Shown {
  fn text(self) -> LogLine {
    "a figure comes to more than 9,223,372,036,854, which is too large"
  }
}

// The whole number that a fraction rounds to.
pub spec fn rounded_quotient(numerator: Int, denominator: Int, mode: Mode) -> Int {
  if denominator <= 0 { return 0 }
  below = numerator / denominator
  excess = numerator % denominator
  if excess == 0 { return below }
  if 2 * excess == denominator and mode is :half_even { return below + below % 2 }
  match mode {
    :down => below
    :up => below + 1
    :half_up => if 2 * excess < denominator { below } else { below + 1 }
    :half_down | :half_even => if 2 * excess <= denominator { below } else { below + 1 }
  }
}

// What a fraction of millionths comes to at this stage, in millionths.
pub spec fn Rounding.of(self, numerator: Int, denominator: Int) -> Int {
  rounded_quotient(numerator, denominator * @to.units, @mode) * @to.units
}

// True if the amount is a whole number of this stage's steps.
pub spec fn Rounding.may_give(self, amount: Money) -> Bool { amount.units % @to.units == 0 }

// Returns `amount * times / over`, which is worked out exactly and then rounded once.
pub fn Rounding.scale(self, amount: Amount, times: Int, over: Int) -> Amount {
  require times >= 0, over > 0
  claim fails == (@of(amount.units * times, over) > Int.max_value())
  claim if succeeds { result.units == @of(amount.units * times, over) }

  // Rounding never adds or loses a whole step, and leaves nothing finer than one.
  claim if succeeds {
    (result.units * over - amount.units * times).abs() < @to.units * over
  }

  claim if succeeds { result.units % @to.units == 0 }

  steps = divide(i128(amount.units) * times, i128(over) * @to.units, @mode)
  Money.units(Int.of(steps * @to.units) else fail TooLarge {})
}

pub fn Rounding.round(self, amount: Amount) -> Amount {
  claim if succeeds { result.units == @of(amount.units, 1) }
  claim if succeeds { @may_give(result) }

  @scale(amount, 1, 1)
}

fn divide(numerator: i128, denominator: i128, mode: Mode) -> i128 {
  require numerator >= 0, denominator > 0
  claim result == rounded_quotient(numerator, denominator, mode)
  claim result >= 0 and (result * denominator - numerator).abs() < denominator

  quotient = numerator / denominator
  to_lower = numerator % denominator
  to_upper = denominator - to_lower
  goes_up = match mode {
    :down => false
    :up => to_lower > 0
    :half_up => to_upper <= to_lower
    :half_down => to_upper < to_lower
    :half_even => to_upper < to_lower or (to_upper == to_lower and quotient % 2 == 1)
  }

  if goes_up { quotient + 1 } else { quotient }
}

pub fn add(a: Amount, b: Amount) -> Amount {
  claim fails == (a.units + b.units > Int.max_value())
  claim if succeeds { result.units == a.units + b.units }

  Money.units(a.units.checked_add(b.units) else fail TooLarge {})
}

pub fn total(amounts: [Amount]) -> Amount {
  claim fails == (amounts.sum(amount => amount.units) > Int.max_value())
  claim if succeeds { result.units == amounts.sum(amount => amount.units) }

  var sum: Amount = 0
  for amount in amounts { sum = add(sum, amount) }
  sum
}

// More never rounds to less. The search for items to weigh rests on this.
pub proof fn rounding_keeps_order(rounding: Rounding, less: Int, more: Int, denominator: Int) {
  require 0 <= less <= more, denominator > 0
  claim 0 <= rounding.of(less, denominator) <= rounding.of(more, denominator)
}
