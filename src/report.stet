// Writes explanations out in full, to be read without the program.
import ./explain { Reason, Subject }
import ./inquiry { Inquiry }

// Explains each of these facts, and then all that they rest on. Each fact has one numbered step,
// however many others refer to it.
pub fn write(inquiry: Inquiry, facts: [Size]) -> Text {
  (case, outcome) = (inquiry.case, inquiry.outcome)
  var report = Report { inquiry }
  report.line(
    "People (household line {case.household.people_line}): {case.household.people.join(", ")}"
  )
  for question in inquiry.altered_questions() {
    report.line("What if: {explain.describe_answer(case, outcome, question)}")
  }

  report.line("\nCONCLUSIONS\n")
  for fact in facts {
    report.line("{report.headline(fact)}, see [{report.step_number(fact)}]")
    for question in inquiry.hold_ups.missing_for([fact]) {
      report.line(
        "    held up by {case.questions.items[question]}: {explain.wording(case, question)}"
      )
    }
  }

  report.line("\nREASONS")
  while report.waiting.pop_front() is some(fact) { report.write_step(fact) }
  report.text
}

type Report {
  inquiry: read Inquiry,
  text: Text = "",
  step_numbers: Map<Size, Int> = Map(),
  // The facts that have been referred to, but not explained yet.
  waiting: Deque<Size> = Deque(),
}

fn Report.line(edit self, line: Str) { @text += "{line}\n" }

fn Report.headline(self, fact: Size) -> Text {
  case = @inquiry.case
  "{case.facts.items[fact]}: {explain.verdict(case, fact, @inquiry.outcome.truth(fact))}"
}

fn Report.step_number(edit self, fact: Size) -> Int {
  if @step_numbers.get(fact) is some(number) { return number }
  @step_numbers[fact] = @step_numbers.size + 1
  @waiting.push_back(fact)
  @step_numbers.size
}

fn Report.write_step(edit self, fact: Size) {
  (case, outcome) = (@inquiry.case, @inquiry.outcome)
  @line("\n[{@step_numbers[fact]}] {@headline(fact)} ({explain.when_settled(case, outcome, fact)})")
  for section in explain.step_back(case, outcome, fact) {
    @line("    {section.heading}:\n      {section.rule}")
    for reason in section.reasons { @write_reason(reason) }
  }
}

fn Report.write_reason(edit self, reason: Reason) {
  (case, outcome) = (@inquiry.case, @inquiry.outcome)
  var sources = List<Text>()
  if reason.is_circular { sources.push(explain.circle_note) }
  subjects = explain.subjects(case, reason.condition)
  for subject in subjects {
    sources.push(match subject {
      :fact(fact) => "see [{@step_number(fact)}]"
      :question(question) => explain.answer_behind(case, outcome, reason, question)
      :comparison(test) => explain.describe_sides(case, outcome, test)
      :figure(_) => panic("a condition only has a figure inside a comparison")
    })
  }

  status = match reason.truth {
    :yes => "met  "
    :no => "fails"
    :open => "open "
  }

  @line("      {status} {reason.text}: {sources.join(", ")}")
  if subjects is [:comparison(test)] {
    for subject in explain.subjects_in(case, test) { @line("            {@describe(subject)}") }
  }
}

// A number that's added up, and where it comes from.
fn Report.describe(self, subject: Subject) -> Text {
  match subject {
    :question(question) => explain.describe_answer(@inquiry.case, @inquiry.outcome, question)
    :figure(figure) => explain.describe_figure(@inquiry.case, @inquiry.outcome, figure)
    :fact(_) | :comparison(_) => panic("only numbers are added up")
  }
}
