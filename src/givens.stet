// Turns answers and figures into the truths that the engine is given. Both are numbered here.
part givens_claims

import ./engine { Truth }
import ./household { Answer }
import ./ranges { Bounds, Range }
import ./rules { Comparison }
import ./terms { Whole }

// Where a value comes from.
pub type Source = constant(Whole) | answer(Size) | figure(Size)

// A part of a sum.
pub data Part { factor: Whole = 1, source: Source, is_deducted: Bool = false }

pub type Check =
  | is_yes(Size)
  // A comparison with no figure, `+`, `-` or `*`, which is open while an answer in it is missing.
  | numbers(Source, Comparison, Source)
  | ranges(List<Part>, Comparison, List<Part>)

pub data Test { check: Check, is_denied: Bool }

// All that the test reads.
pub fn Test.parts(self) -> List<Part> {
  claim result == parts_of(self)

  match @check {
    :is_yes(question) => [Part { source: :answer(question) }]
    :numbers(left, _, right) => [Part { source: left }, Part { source: right }]
    :ranges(left, _, right) => left + right
  }
}

// Its questions and figures, once each.
pub fn Test.sources(self) -> List<Source> {
  Set.of(@parts().map(part => part.source)).keys().filter(source => source is not :constant(_))
}

fn Source.number(self, answers: [Answer?]) -> Whole? {
  match self {
    :constant(number) => number
    :answer(question) => {
      :number(number) = try answers[question] else panic("only numbers are compared")
      number
    }
    :figure(_) => panic("a figure is only read as a range")
  }
}

pub fn Source.range(self, answers: [Answer?], figures: [Range]) -> Range {
  claim result.bounds() == Values { answers, figures }.bounds(self)

  if self is :figure(figure) { return figures[figure] }
  Range.exactly(@number(answers) else return Range.unknown())
}

fn Part.applied_to(self, total: Range, answers: [Answer?], figures: [Range]) -> Range {
  claim result.bounds() == Values { answers, figures }.apply(total.bounds(), self)

  amount = @source.range(answers, figures).times(@factor)
  if @is_deducted { total.minus(amount) } else { total.plus(amount) }
}

// It goes from left to right, so a deduction only comes off what's before it.
pub fn sum(parts: [Part], answers: [Answer?], figures: [Range]) -> Range {
  claim result.bounds() == Values { answers, figures }.side(parts)

  var total = Range.exactly(0)
  for part in parts { total = part.applied_to(total, answers, figures) }

  total
}

// Leaves out each deduction that's sure to have nothing to come off.
fn live_parts(parts: [Part], answers: [Answer?], figures: [Range]) -> List<Part> {
  claim result == Values { answers, figures }.live(parts)

  var live = List<Part>(), total = Range.exactly(0)
  for at, part in parts {
    invariant total.bounds() == Values { answers, figures }.side(parts[..at])

    if not (part.is_deducted and total.is_zero()) { live.push(part) }
    total = part.applied_to(total, answers, figures)
  }

  live
}

pub fn Test.live_parts(self, answers: [Answer?], figures: [Range]) -> List<Part> {
  claim result == Values { answers, figures }.live_parts(self)

  // Without a deduction, there's no need to work the sides out again.
  parts = @parts()
  if @check is :ranges(left, _, right) and parts.any(part => part.is_deducted) {
    live_parts(left, answers, figures) + live_parts(right, answers, figures)
  } else {
    parts
  }
}

fn compare(left: Int, comparison: Comparison, right: Int) -> Bool {
  match comparison {
    :at_most => left <= right
    :below => left < right
    :at_least => left >= right
    :above => left > right
    :equal => left == right
    :unequal => left != right
  }
}

fn Check.truth(self, answers: [Answer?], figures: [Range]) -> Truth {
  claim result == Values { answers, figures }.passes(self)

  passes = match self {
    :is_yes(question) => (answers[question] else return :open) is :yes
    :numbers(left, comparison, right) => compare(
      left.number(answers) else return :open,
      comparison,
      right.number(answers) else return :open,
    )
    :ranges(left, comparison, right) =>
      return ranges.compare(sum(left, answers, figures), comparison, sum(right, answers, figures))
  }

  if passes { :yes } else { :no }
}

pub fn Test.truth(self, answers: [Answer?], figures: [Range]) -> Truth {
  claim result == Values { answers, figures }.truth(self)

  // A missing answer is neither yes nor no, even in an exception.
  claim if @check is not :ranges(_, _, _) {
    (result is :open) == @parts()
      .any(part => part.source is :answer(question) and answers.get(question) is some(none))
  }

  truth = @check.truth(answers, figures)
  if @is_denied { truth.opposite() } else { truth }
}
