// What a test means, and how it can change as answers are filled in. None of this is built.
part of givens

// `many` has every answer that `few` has, and may fill in missing ones.
pub spec fn adds_answers(few: [Answer?], many: [Answer?]) -> Bool {
  few.size == many.size and every at, answer in few { answer is none or many[at] == answer }
}

pub spec fn is_missing(answers: [Answer?], question: Int) -> Bool {
  answers.get(question) is some(none)
}

// All that a test may read.
pub spec data Values { answers: List<Answer?>, figures: List<Range> }

pub spec fn parts_of(test: Test) -> [Part] {
  match test.check {
    :is_yes(question) => [Part { source: :answer(question) }]
    :numbers(left, _, right) => [Part { source: left }, Part { source: right }]
    :ranges(left, _, right) => left + right
  }
}

// The code never adds up anything but a number, so the rest are just 0 here.
pub spec fn Values.bounds(self, source: Source) -> Bounds {
  match source {
    :constant(number) => ranges.only(number)
    :figure(at) => if @figures.get(at) is some(range) { range.bounds() } else { ranges.only(0) }
    :answer(at) => match @answers.get(at) {
      some(none) => Bounds { low: 0, high: none }
      some(some(:number(number))) => ranges.only(number)
      else => ranges.only(0)
    }
  }
}

pub spec fn Values.part(self, part: Part) -> Bounds { @bounds(part.source).times(part.factor) }

pub spec fn Values.parts(self, parts: [Part]) -> [Bounds] { parts.map(part => @part(part)) }

spec fn Values.passes(self, check: Check) -> Truth {
  match check {
    :is_yes(question) => match @answers.get(question) {
      some(none) => :open
      some(some(:yes)) => :yes
      else => :no
    }
    :numbers(left, comparison, right) => {
      (x, y) = (@bounds(left), @bounds(right))
      if not (x.is_one_number() and y.is_one_number()) { return :open }
      if ranges.holds(x.low, comparison, y.low) { :yes } else { :no }
    }
    :ranges(left, comparison, right) =>
      ranges.compared(ranges.total(@parts(left)), comparison, ranges.total(@parts(right)))
  }
}

pub spec fn Values.truth(self, test: Test) -> Truth {
  if test.is_denied { @passes(test.check).opposite() } else { @passes(test.check) }
}

pub proof fn narrowing_keeps_a_truth(test: Test, early: Values, late: Values) {
  require adds_answers(early.answers, late.answers)
  require every part in parts_of(test) {
    late.bounds(part.source).is_within(early.bounds(part.source))
  }

  claim early.truth(test) is :open or late.truth(test) == early.truth(test)

  if test.check is :ranges(left, _, right) {
    sum_narrows(left, early, late)
    sum_narrows(right, early, late)
  }
}

proof fn sum_narrows(parts: [Part], early: Values, late: Values) {
  require every part in parts {
    late.bounds(part.source).is_within(early.bounds(part.source))
  }

  claim ranges.total(late.parts(parts)).is_within(ranges.total(early.parts(parts)))

  ranges.total_narrows(late.parts(parts), early.parts(parts))
}

pub proof fn exact_parts_settle(test: Test, values: Values) {
  require every part in parts_of(test) {
    part.factor == 0 or values.bounds(part.source).is_one_number()
  }

  claim values.truth(test) is not :open

  // Both sides are then one number, so there's only one pair to compare.
  if test.check is :ranges(left, _, right) {
    ranges.total_is_one_number(values.parts(left))
    ranges.total_is_one_number(values.parts(right))
  }
}

pub proof fn same_parts_keep_a_truth(test: Test, early: Values, late: Values) {
  require adds_answers(early.answers, late.answers)
  require every part in parts_of(test) {
    part.factor == 0 or late.bounds(part.source) == early.bounds(part.source)
  }

  claim late.truth(test) == early.truth(test)

  // A part that's multiplied by 0 may have changed, but what it adds to its side hasn't.
  if test.check is :ranges(left, _, right) {
    prove late.parts(left) == early.parts(left) and late.parts(right) == early.parts(right)
  }
}
