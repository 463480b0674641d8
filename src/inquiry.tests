import random
import ./helpers { atom_of, case_from, case_of, outcome_of }
import ./model
import ./samples { Sample }

test "an altered answer gives what a household with that answer would, until it's undone" (
  seed: u64,
) {
  var sample = Sample.of_each_kind(seed), rng = random.new(seed)
  var inquiry = Inquiry.new(case_from(sample))
  for _ in 0..4 {
    question = rng.below(inquiry.outcome.answers.size)
    atom = atom_of(inquiry.case.questions.items[question])
    answer = if rng.below(3) == 0 { none } else { some(samples.draw_answer(edit rng, atom.name)) }
    inquiry.alter(question, answer)
    sample.lines.retain(line => not model.states(line, atom))
    sample.lines.push(samples.Line { name: atom.name, about: atom.about, answer })

    loaded = Inquiry.new(case_from(sample))
    expect inquiry.outcome.findings == loaded.outcome.findings
    expect inquiry.outcome.ranges == loaded.outcome.ranges
    for fact in 0..loaded.case.facts.items.size {
      expect inquiry.hold_ups.missing_for([:fact(fact)])
        == loaded.hold_ups.missing_for([:fact(fact)])
    }
  }

  while inquiry.undo() is not none {}
  expect inquiry.outcome.findings == outcome_of(inquiry.case).findings
  expect inquiry.altered_questions().is_empty()
}

test "an answer that's put back isn't altered, and repeating one is nothing to undo" {
  var inquiry = Inquiry.new(case_of("ask x decide a rule a if x", "people p x = yes"))
  inquiry.alter(0, :yes)
  expect inquiry.undo() is none
  inquiry.alter(0, :no)
  expect inquiry.altered_questions() == [0]
  inquiry.alter(0, :yes)
  expect inquiry.altered_questions().is_empty()
}
