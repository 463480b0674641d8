// A case, and what follows from its answers as the analyst alters them.
part inquiry_reload

import ./grounding { Case }
import ./hold_ups { HoldUps }
import ./household { Answer }
import ./outcome { Outcome }
import ./subjects { Subject }
import ./terms { Term }

data Alteration { question: Size, before: Answer? }

// The screen copies this at each key, so its large parts are shared.
pub type Inquiry {
  pub readonly case: Frozen<Case>,
  // What followed from the household's own answers.
  pub readonly original: Frozen<Outcome>,
  pub readonly outcome: Frozen<Outcome>,
  pub readonly hold_ups: Frozen<HoldUps>,
  alterations: List<Alteration> = [],
  // These are from the last reload that dropped any.
  pub readonly dropped: Frozen<List<Dropped>> = Frozen.of([]),
}
  // Nothing is left over from an earlier answer.
  claim identical(@outcome.value, Outcome.new(@case.value, @outcome.answers))
  claim identical(@hold_ups.value, HoldUps.new(@case.value, @outcome.value))

pub fn Inquiry.new(take case: Case) -> Inquiry {
  claim result.outcome.answers == result.case.supplied_answers()

  outcome = Frozen.of(Outcome.new(case, case.supplied_answers()))
  hold_ups = Frozen.of(HoldUps.new(case, outcome))
  Inquiry { case: Frozen.of(case), original: outcome, outcome, hold_ups }
}

fn Inquiry.set_answer(edit self, question: Size, answer: Answer?) {
  var answers = copy @outcome.answers
  answers[question] = answer
  @set_answers(answers)
}

fn Inquiry.set_answers(edit self, answers: [Answer?]) {
  outcome = Outcome.new(@case, answers)
  @hold_ups = Frozen.of(HoldUps.new(@case, outcome))
  @outcome = Frozen.of(outcome)
}

pub fn Inquiry.alter(edit self, question: Size, answer: Answer?) {
  require question < @outcome.answers.size
  require answer is none or (answer is some(:number(_))) == @case.is_number(question)
  claim @outcome.answers.size == old @outcome.answers.size
  claim every at, now in @outcome.answers {
    now == if at == question { answer } else { (old @outcome.answers)[at] }
  }

  before = @outcome.answers[question]
  if answer == before { return }
  @alterations.push(Alteration { question, before })
  @set_answer(question, answer)
}

// Takes back the last alteration, and returns its question.
pub fn Inquiry.undo(edit self) -> Size? {
  last = try @alterations.pop()
  @set_answer(last.question, last.before)
  last.question
}

// Undo takes back just the last alteration, so that those before it can be undone in turn.
pub proof fn undo_takes_back_an_alteration(inquiry: Inquiry, question: Size, answer: Answer?) {
  require question < inquiry.outcome.answers.size and answer != inquiry.outcome.answers[question]

  claim if altered_and_undone(inquiry, question, answer) returns after {
    after.outcome.answers == inquiry.outcome.answers and after.alterations == inquiry.alterations
  }
}

fn altered_and_undone(take inquiry: Inquiry, question: Size, answer: Answer?) -> Inquiry {
  inquiry.alter(question, answer)
  _ = inquiry.undo()
  inquiry
}

pub fn Inquiry.is_altered(self, question: Size) -> Bool {
  @outcome.answers[question] != @original.answers[question]
}

pub fn Inquiry.altered_questions(self) -> List<Size> {
  Set.of(@alterations.map(alteration => alteration.question))
    .keys()
    .filter(question => @is_altered(question))
}
