// A case, and what follows from its answers as the analyst alters them.
import ./grounding { Case }
import ./hold_ups { HoldUps }
import ./household { Answer }
import ./outcome { Outcome }
import ./terms { Term }

data Alteration { question: Size, before: Answer? }

// An altered answer that a reload didn't keep. The rules may not ask its question any more.
pub data Dropped { question: Term, answer: Answer? }

// The screen copies this at each key, so its large parts are shared.
pub type Inquiry {
  pub readonly case: Frozen<Case>,
  // What followed from the household's own answers.
  pub readonly original: Frozen<Outcome>,
  pub readonly outcome: Frozen<Outcome>,
  pub readonly hold_ups: Frozen<HoldUps>,
  alterations: List<Alteration> = [],
  // These are from the last reload that dropped any.
  pub readonly dropped: Frozen<List<Dropped>> = Frozen.of([]),
}
  // Nothing is left over from an earlier answer.
  claim identical(@outcome.value, Outcome.new(@case.value, @outcome.answers))
  claim identical(@hold_ups.value, HoldUps.new(@case.value, @outcome.value))

pub fn Inquiry.new(take case: Case) -> Inquiry {
  claim result.outcome.answers == result.case.supplied_answers()

  outcome = Frozen.of(Outcome.new(case, case.supplied_answers()))
  hold_ups = Frozen.of(HoldUps.new(case, outcome))
  Inquiry { case: Frozen.of(case), original: outcome, outcome, hold_ups }
}

fn Inquiry.set_answer(edit self, question: Size, answer: Answer?) {
  var answers = copy @outcome.answers
  answers[question] = answer
  @set_answers(answers)
}

fn Inquiry.set_answers(edit self, answers: [Answer?]) {
  outcome = Outcome.new(@case, answers)
  @hold_ups = Frozen.of(HoldUps.new(@case, outcome))
  @outcome = Frozen.of(outcome)
}

pub fn Inquiry.alter(edit self, question: Size, answer: Answer?) {
  require question < @outcome.answers.size
  require answer is none or (answer is some(:number(_))) == @case.is_number(question)
  claim @outcome.answers.size == old @outcome.answers.size
  claim every at, now in @outcome.answers {
    now == if at == question { answer } else { (old @outcome.answers)[at] }
  }

  before = @outcome.answers[question]
  if answer == before { return }
  @alterations.push(Alteration { question, before })
  @set_answer(question, answer)
}

// Takes back the last alteration, and returns its question.
pub fn Inquiry.undo(edit self) -> Size? {
  last = try @alterations.pop()
  @set_answer(last.question, last.before)
  last.question
}

// Undo takes back just the last alteration, so that those before it can be undone in turn.
pub proof fn undo_takes_back_an_alteration(inquiry: Inquiry, question: Size, answer: Answer?) {
  require question < inquiry.outcome.answers.size and answer != inquiry.outcome.answers[question]

  claim if altered_and_undone(inquiry, question, answer) returns after {
    after.outcome.answers == inquiry.outcome.answers and after.alterations == inquiry.alterations
  }
}

fn altered_and_undone(take inquiry: Inquiry, question: Size, answer: Answer?) -> Inquiry {
  inquiry.alter(question, answer)
  _ = inquiry.undo()
  inquiry
}

pub fn Inquiry.is_altered(self, question: Size) -> Bool {
  @outcome.answers[question] != @original.answers[question]
}

pub fn Inquiry.altered_questions(self) -> List<Size> {
  Set.of(@alterations.map(alteration => alteration.question))
    .keys()
    .filter(question => @is_altered(question))
}

// Starts again from edited files, with the altered answers that still apply. Each earlier set of
// answers is carried over too, so that undo goes back the way she came.
pub fn Inquiry.reloaded(self, take case: Case) -> Inquiry {
  var fresh = Inquiry.new(case), answers = copy @outcome.answers
  var later = @carried_over(answers, fresh)
  if later != fresh.outcome.answers { fresh.set_answers(later) }
  for alteration in reverse @alterations {
    answers[alteration.question] = alteration.before
    earlier = @carried_over(answers, fresh)
    for question, before in earlier {
      if before != later[question] { fresh.alterations.push(Alteration { question, before }) }
    }

    later = earlier
  }

  fresh.alterations.reverse()
  dropped = @dropped_in(fresh).sorted().map(question => Dropped {
    question: @case.questions.items[question],
    answer: @outcome.answers[question],
  })

  fresh.dropped = if dropped.is_empty() { @dropped } else { Frozen.of(dropped) }
  fresh
}

// The answers of `fresh`'s household, altered as `answers` are. If a question has become mutual and
// its two orders were altered differently, neither counts.
fn Inquiry.carried_over(self, answers: [Answer?], fresh: Inquiry) -> List<Answer?> {
  var altered = Map<Size, List<Answer?>>()
  for question, answer in answers {
    if answer == @original.answers[question] { continue }
    for same in @case.same_questions(question, fresh.case) {
      altered.get_or_insert(same, []).push_unique(answer)
    }
  }

  var carried = copy fresh.original.answers
  for question, given in altered {
    if given is [answer] { carried[question] = answer }
  }

  carried
}

// The altered answers that don't hold any more in `fresh`, which was reloaded from this.
pub fn Inquiry.dropped_in(self, fresh: Inquiry) -> List<Size> {
  @altered_questions().filter(question => {
    @case.same_questions(question, fresh.case)
      .all(same => fresh.outcome.answers[same] != @outcome.answers[question])
  })
}
