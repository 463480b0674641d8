// What a test means, and how it can change as answers are filled in. None of this is built.
part of givens

// `many` has every answer that `few` has, and may fill in missing ones.
pub spec fn adds_answers(few: [Answer?], many: [Answer?]) -> Bool {
  few.size == many.size and every at, answer in few { answer is none or many[at] == answer }
}

pub spec fn is_missing(answers: [Answer?], question: Int) -> Bool {
  answers.get(question) is some(none)
}

// All that a test may read.
pub spec data Values { answers: List<Answer?>, figures: List<Range> }

pub spec fn parts_of(test: Test) -> [Part] {
  match test.check {
    :is_yes(question) => [Part { source: :answer(question) }]
    :numbers(left, _, right) => [Part { source: left }, Part { source: right }]
    :ranges(left, _, right) => left + right
  }
}

// The code never adds up anything but a number, so the rest are just 0 here.
pub spec fn Values.bounds(self, source: Source) -> Bounds {
  match source {
    :constant(number) => ranges.only(number)
    :figure(at) => if @figures.get(at) is some(range) { range.bounds() } else { ranges.only(0) }
    :answer(at) => match @answers.get(at) {
      some(none) => Bounds { low: 0, high: none }
      some(some(:number(number))) => ranges.only(number)
      else => ranges.only(0)
    }
  }
}

pub spec fn Values.part(self, part: Part) -> Bounds { @bounds(part.source).times(part.factor) }

pub spec fn Values.parts(self, parts: [Part]) -> [Bounds] { parts.map(part => @part(part)) }

spec fn Values.apply(self, so_far: Bounds, part: Part) -> Bounds {
  if part.is_deducted { so_far.minus(@part(part)) } else { so_far.plus(@part(part)) }
}

pub spec fn Values.side(self, parts: [Part]) -> Bounds {
  // No deduction takes it below 0.
  claim result.low >= 0 and result.has(result.low)

  last = parts.last() else return ranges.only(0)
  @apply(@side(parts[..parts.size - 1]), last)
}

// No deduction comes off a part that's written after it.
pub proof fn deductions_spare_later_parts(values: Values, parts: [Part], at: Int) {
  require 0 <= at <= parts.size

  // Whatever comes before the later parts, the side is worth at least what they are alone.
  claim values.side(parts).low >= values.side(parts[at..]).low
  claim if values.side(parts).high is some(high) {
    values.side(parts[at..]).high is some(alone) and high >= alone
  }

  // Those after the last deduction are added in full. So a side with none is just a total.
  claim if every part in parts[at..] { not part.is_deducted } {
    values.side(parts) == values.side(parts[..at]).plus(ranges.total(values.parts(parts[at..])))
  }

  if at < parts.size {
    deductions_spare_later_parts(values, parts[..parts.size - 1], at)
  }
}

// All of a side's parts but the deductions from 0.
spec fn Values.live(self, parts: [Part]) -> [Part] {
  claim every part in result { parts.has(part) }
  claim if every part in parts { not part.is_deducted } { result == parts }

  last = parts.last() else return []
  earlier = parts[..parts.size - 1]
  if last.is_deducted and @side(earlier) == ranges.only(0) { return @live(earlier) }
  @live(earlier) + [last]
}

pub spec fn Values.live_parts(self, test: Test) -> [Part] {
  claim every part in result { parts_of(test).has(part) }

  if test.check is :ranges(left, _, right) { @live(left) + @live(right) } else { parts_of(test) }
}

spec fn Values.passes(self, check: Check) -> Truth {
  match check {
    :is_yes(question) => match @answers.get(question) {
      some(none) => :open
      some(some(:yes)) => :yes
      else => :no
    }
    :numbers(left, comparison, right) => {
      (x, y) = (@bounds(left), @bounds(right))
      if not (x.is_one_number() and y.is_one_number()) { return :open }
      if ranges.holds(x.low, comparison, y.low) { :yes } else { :no }
    }
    :ranges(left, comparison, right) => ranges.compared(@side(left), comparison, @side(right))
  }
}

pub spec fn Values.truth(self, test: Test) -> Truth {
  if test.is_denied { @passes(test.check).opposite() } else { @passes(test.check) }
}

pub proof fn narrowing_keeps_a_truth(test: Test, early: Values, late: Values) {
  require adds_answers(early.answers, late.answers)
  require every part in parts_of(test) {
    late.bounds(part.source).is_within(early.bounds(part.source))
  }

  claim early.truth(test) is :open or late.truth(test) == early.truth(test)

  if test.check is :ranges(left, _, right) {
    sum_narrows(left, early, late)
    sum_narrows(right, early, late)
  }
}

pub proof fn sum_narrows(parts: [Part], early: Values, late: Values) {
  require every part in parts {
    late.bounds(part.source).is_within(early.bounds(part.source))
  }

  claim late.side(parts).is_within(early.side(parts))

  if parts.last() is some(last) { sum_narrows(parts[..parts.size - 1], early, late) }
}

pub proof fn exact_parts_settle(test: Test, early: Values, late: Values) {
  require every part in parts_of(test) {
    late.bounds(part.source).is_within(early.bounds(part.source))
  }

  require every part in early.live_parts(test) {
    part.factor == 0 or late.bounds(part.source).is_one_number()
  }

  claim late.truth(test) is not :open

  // Both sides are then one number, so there's only one pair to compare.
  if test.check is :ranges(left, _, right) {
    sum_is_one_number(left, early, late)
    sum_is_one_number(right, early, late)
  }
}

proof fn sum_is_one_number(parts: [Part], early: Values, late: Values) {
  require every part in parts {
    late.bounds(part.source).is_within(early.bounds(part.source))
  }

  require every part in early.live(parts) {
    part.factor == 0 or late.bounds(part.source).is_one_number()
  }

  claim late.side(parts).is_one_number()

  // A deduction that had nothing to come off still has nothing.
  if parts.size > 0 {
    sum_narrows(parts[..parts.size - 1], early, late)
    sum_is_one_number(parts[..parts.size - 1], early, late)
  }
}

pub proof fn same_parts_keep_a_truth(test: Test, early: Values, late: Values) {
  require adds_answers(early.answers, late.answers)
  require every part in early.live_parts(test) {
    part.factor == 0 or late.bounds(part.source) == early.bounds(part.source)
  }

  claim late.truth(test) == early.truth(test)

  if test.check is :ranges(left, _, right) {
    same_parts_keep_a_sum(left, early, late)
    same_parts_keep_a_sum(right, early, late)
  }
}

// A part that's multiplied by 0 or taken off 0 may have changed, but what it does to its side
// hasn't.
proof fn same_parts_keep_a_sum(parts: [Part], early: Values, late: Values) {
  require every part in early.live(parts) {
    part.factor == 0 or late.bounds(part.source) == early.bounds(part.source)
  }

  claim late.side(parts) == early.side(parts)

  if parts.size > 0 { same_parts_keep_a_sum(parts[..parts.size - 1], early, late) }
}
