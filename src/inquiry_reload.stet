// Carries an inquiry over to edited files. Their case numbers everything afresh, so whatever is
// kept has to be found again by its name.
part of inquiry

// An altered answer that a reload didn't keep. The rules may not ask its question any more.
pub data Dropped { question: Term, answer: Answer? }

pub type Reload {
  before: Inquiry,
  pub readonly after: Inquiry,
  // The questions of `before` whose altered answers don't hold any more, in the order that she
  // first altered them.
  dropped: List<Size>,
}

// Starts again from edited files, with the altered answers that still apply.
pub fn Reload.new(before: Inquiry, take case: Case) -> Reload {
  var after = Inquiry.new(case)
  after.take_on_alterations(before)
  dropped = before.altered_questions().filter(question => {
    same_questions(before.case, question, after.case)
      .all(same => after.outcome.answers[same] != before.outcome.answers[question])
  })

  // The answers page has them in the order of the old files.
  listed = dropped.sorted().map(question => Dropped {
    question: before.case.questions.items[question],
    answer: before.outcome.answers[question],
  })

  after.dropped = if listed.is_empty() { before.dropped } else { Frozen.of(listed) }
  Reload { before, after, dropped }
}

// Each earlier set of answers is carried over too, so that undo goes back the way she came.
fn Inquiry.take_on_alterations(edit self, previous: Inquiry) {
  var answers = copy previous.outcome.answers
  var later = previous.carried_over(answers, self)
  if later != @outcome.answers { @set_answers(later) }
  for alteration in reverse previous.alterations {
    answers[alteration.question] = alteration.before
    earlier = previous.carried_over(answers, self)
    for question, before in earlier {
      if before != later[question] { @alterations.push(Alteration { question, before }) }
    }

    later = earlier
  }

  @alterations.reverse()
}

// The answers of `fresh`'s household, altered as `answers` are. If a question has become mutual and
// its two orders were altered differently, neither counts.
fn Inquiry.carried_over(self, answers: [Answer?], fresh: Inquiry) -> List<Answer?> {
  var altered = Map<Size, List<Answer?>>()
  for question, answer in answers {
    if answer == @original.answers[question] { continue }
    for same in same_questions(@case, question, fresh.case) {
      altered.get_or_insert(same, []).push_unique(answer)
    }
  }

  var carried = copy fresh.original.answers
  for question, given in altered {
    if given is [answer] { carried[question] = answer }
  }

  carried
}

// The questions of `edited` that ask what this one of `case` does, and take the same kind of
// answer. There are two if it has stopped being mutual.
fn same_questions(case: Case, question: Size, edited: Case) -> List<Size> {
  term = case.questions.items[question]
  var orders: List<Term> = [term]
  if case.book.asks[term.name].is_mutual {
    orders.push(Term { name: term.name, arguments: term.arguments.reversed() })
  }

  Set.of(orders.filter_map(order => edited.find_question(order)))
    .keys()
    .filter(same => edited.is_number(same) == case.is_number(question))
}

// What a subject has become, if the edited files have one of the same name and kind.
pub fn Reload.find(self, subject: Subject) -> Subject? {
  (term, edited) = (subject.term(@before.case), @after.case)
  match subject {
    :fact(_) => :fact(try edited.facts.find(term))
    :figure(_) => :figure(try edited.figures.find(term))
    :question(_) => :question(try edited.find_question(term))
    :comparison(_) => panic("no page lists comparisons")
  }
}

pub fn Reload.notice(self) -> Text {
  altered = @before.altered_questions().size
  if altered == 0 { return "Reloaded." }
  tally =
    "Answers that differ from the file: {@after.altered_questions().size}, of {altered} before."
  if @dropped.is_empty() { return "Reloaded. {tally}" }

  // The screen cuts a long notice short, so the names come last.
  count = @dropped.size.with_noun("answer was", "answers were")
  names = @dropped.map(question => @before.case.questions.items[question].text()).join(", ")
  "Reloaded. {count} dropped: see the end of the answers page (2).\n{tally} Dropped: {names}."
}
