// What ranges mean, in a proof's own numbers. None of this is built.
part of ranges

pub spec data Bounds { low: Int, high: Int? }

pub spec fn Range.bounds(self) -> Bounds {
  Bounds { low: @low.value(), high: if @high is some(high) { high.value() } else { none } }
}

pub spec fn only(number: Int) -> Bounds { Bounds { low: number, high: number } }

pub spec fn Bounds.is_one_number(self) -> Bool { @high is some(high) and high == @low }

pub spec fn Bounds.has(self, value: Int) -> Bool {
  @low <= value and if @high is some(high) { value <= high }
}

// It has some value, and all of its values are whole and in `wide`.
pub spec fn Bounds.is_within(self, wide: Bounds) -> Bool {
  0 <= wide.low <= @low
    and @has(@low)
    and if wide.high is some(most) { @high is some(high) and high <= most }
}

pub spec fn Bounds.times(self, factor: Int) -> Bounds {
  if factor == 0 { return only(0) }
  Bounds { low: @low * factor, high: if @high is some(high) { high * factor } else { none } }
}

pub spec fn Bounds.plus(self, other: Bounds) -> Bounds {
  Bounds {
    low: @low + other.low,
    high: if @high is some(one) and other.high is some(another) { one + another } else { none },
  }
}

pub spec fn Bounds.minus(self, deduction: Bounds) -> Bounds {
  Bounds {
    low: if deduction.high is some(most) { max(@low - most, 0) } else { 0 },
    high: if @high is some(high) { max(high - deduction.low, 0) } else { none },
  }
}

pub spec fn total(parts: [Bounds]) -> Bounds {
  last = parts.last() else return only(0)
  total(parts[..parts.size - 1]).plus(last)
}

pub proof fn total_narrows(narrow: [Bounds], wide: [Bounds]) {
  require narrow.size == wide.size and every at, part in narrow { part.is_within(wide[at]) }
  claim total(narrow).is_within(total(wide))

  if narrow.size > 0 {
    total_narrows(narrow[..narrow.size - 1], wide[..wide.size - 1])
  }
}

pub proof fn total_is_one_number(parts: [Bounds]) {
  require every part in parts { part.is_one_number() }
  claim total(parts).is_one_number()

  if parts.size > 0 { total_is_one_number(parts[..parts.size - 1]) }
}

pub spec fn holds(x: Int, comparison: Comparison, y: Int) -> Bool {
  match comparison {
    :at_most => x <= y
    :below => x < y
    :at_least => x >= y
    :above => x > y
    :equal => x == y
    :unequal => x != y
  }
}

// It goes by which of the three orders some pair of values can have.
pub spec fn compared(left: Bounds, comparison: Comparison, right: Bounds) -> Truth {
  may_be_below = if right.high is some(high) { left.low < high } else { true }
  may_be_above = if left.high is some(high) { high > right.low } else { true }
  may_tie = left.has(right.low) or right.has(left.low)
  may_hold = (may_be_below and holds(0, comparison, 1))
    or (may_tie and holds(0, comparison, 0))
    or (may_be_above and holds(1, comparison, 0))
  may_fail = (may_be_below and not holds(0, comparison, 1))
    or (may_tie and not holds(0, comparison, 0))
    or (may_be_above and not holds(1, comparison, 0))
  if not may_fail { :yes } else if may_hold { :open } else { :no }
}

// Unlike `every x: Int`, this isn't limited to 64 bits.
spec data Pair { x: Int, y: Int }

// Whatever an amount and its deduction turn out to be, what's left is in range.
pub proof fn every_remainder_is_in_range(amount: Bounds, deduction: Bounds) {
  claim every pair: Pair {
    if amount.has(pair.x) and deduction.has(pair.y) {
      amount.minus(deduction).has(pair.x - min(pair.x, pair.y))
    }
  }

  claim if amount.is_one_number() and deduction.is_one_number() {
    amount.minus(deduction).is_one_number()
  }
}

spec fn Pair.gives(self, left: Bounds, comparison: Comparison, right: Bounds) -> Bool? {
  if left.has(@x) and right.has(@y) { holds(@x, comparison, @y) } else { none }
}

spec fn always_gives(left: Bounds, comparison: Comparison, right: Bounds, answer: Bool) -> Bool {
  every pair: Pair { pair.gives(left, comparison, right) != (not answer) }
}

// A comparison is met just if it holds for every pair of values, and fails just if it holds for
// none.
pub proof fn every_pair_decides(left: Bounds, comparison: Comparison, right: Bounds) {
  require left.has(left.low) and right.has(right.low)
  claim (compared(left, comparison, right) is :yes) == always_gives(left, comparison, right, true)
  claim (compared(left, comparison, right) is :no) == always_gives(left, comparison, right, false)

  // If any pair is below, tied or above, then these three are.
  tie = max(left.low, right.low)
  samples = [
    Pair { x: left.low, y: right.high else (tie + 1) }.gives(left, comparison, right),
    Pair { x: tie, y: tie }.gives(left, comparison, right),
    Pair { x: left.high else (tie + 1), y: right.low }.gives(left, comparison, right),
  ]
  prove compared(left, comparison, right) is :yes or samples.has(false)
  prove compared(left, comparison, right) is :no or samples.has(true)
}
