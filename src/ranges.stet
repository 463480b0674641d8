// The values that a number may turn out to have, and exact arithmetic on them.
part ranges_claims

import big { Nat }
import ./engine { Truth }
import ./rules { Comparison }
import ./terms { Whole }

// Both ends are included. With no high end, it's `low` or more.
pub type Range { low: Nat, high: Nat? }
  claim if @high is some(high) { @low.value() <= high.value() }

pub fn Range.exactly(number: Whole) -> Range {
  claim result.bounds() == only(number)

  end = Nat.from_u64(u64(number))
  Range { low: end, high: end }
}

pub fn Range.unknown() -> Range { Range { low: Nat.zero(), high: none } }

pub fn Range.is_exact(self) -> Bool {
  claim result == @bounds().is_one_number()

  @is_at_most(self)
}

pub fn Range.is_zero(self) -> Bool {
  claim result == (@bounds() == only(0))

  @high is some(high) and high.is_zero()
}

pub Range is Shown {
  fn text(self) -> Text {
    high = @high else return "{@low} or more"
    if @is_exact() { "{@low}" } else { "{@low} to {high}" }
  }
}

// What's added by an amount that may be left out.
pub fn Range.or_zero(self) -> Range { Range { low: Nat.zero(), high: @high } }

pub fn Range.times(self, factor: Whole) -> Range {
  claim result.bounds() == @bounds().times(factor)

  if factor == 0 { return Range.exactly(0) }
  multiplier = Nat.from_u64(u64(factor))
  Range { low: @low.mul(multiplier), high: @high.map(high => high.mul(multiplier)) }
}

pub fn Range.plus(self, other: Range) -> Range {
  claim result.bounds() == @bounds().plus(other.bounds())

  low = @low.add(other.low)
  if @high is some(one) and other.high is some(another) {
    Range { low, high: one.add(another) }
  } else {
    Range { low, high: none }
  }
}

// The least is left when the most is taken off, so each end goes with the deduction's other end.
pub fn Range.minus(self, deduction: Range) -> Range {
  claim result.bounds() == @bounds().minus(deduction.bounds())

  Range {
    low: if deduction.high is some(most) { take_off(@low, most) } else { Nat.zero() },
    high: @high.map(high => take_off(high, deduction.low)),
  }
}

// A deduction takes off at most what's there, and the rest of it is lost.
fn take_off(amount: Nat, deduction: Nat) -> Nat { amount.checked_sub(deduction) else Nat.zero() }

// These two ask about every pair of values.
fn Range.is_below(self, other: Range) -> Bool {
  @high is some(high) and high.compare(other.low) < 0
}

fn Range.is_at_most(self, other: Range) -> Bool {
  @high is some(high) and high.compare(other.low) <= 0
}

// It's yes if the comparison holds for every pair of values, and no if it holds for none.
pub fn compare(left: Range, comparison: Comparison, right: Range) -> Truth {
  claim result == compared(left.bounds(), comparison, right.bounds())

  match comparison {
    :below => below(left, right)
    :above => below(right, left)
    :at_least => below(left, right).opposite()
    :at_most => below(right, left).opposite()
    :equal => equal(left, right)
    :unequal => equal(left, right).opposite()
  }
}

fn below(one: Range, other: Range) -> Truth {
  if one.is_below(other) { :yes } else if other.is_at_most(one) { :no } else { :open }
}

fn equal(one: Range, other: Range) -> Truth {
  if one.is_below(other) or other.is_below(one) { return :no }
  if one.is_exact() and other.is_exact() { :yes } else { :open }
}
