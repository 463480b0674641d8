// Writes explanations out in full, to be read without the program.
import ./explain { Reason, Share }
import ./givens { Source }
import ./inquiry { Inquiry }
import ./subjects { Topic }

// Explains each of these facts or figures, and then all that they rest on. Each has one numbered
// step, however many others refer to it.
pub fn write(inquiry: Inquiry, topics: [Topic]) -> Text {
  (case, outcome) = (inquiry.case, inquiry.outcome)
  var report = Report { inquiry }
  report.line(
    "People (household line {case.household.people_line}): {case.household.people.join(", ")}"
  )
  for question in inquiry.altered_questions() {
    report.line("What if: {explain.describe_answer(case, outcome, question)}")
  }

  report.line("\nCONCLUSIONS\n")
  for topic in topics {
    report.line("{explain.headline(case, outcome, topic)}, see [{report.step_number(topic)}]")
    report.write_hold_ups(topic)
  }

  report.line("\nREASONS")
  while report.waiting.pop_front() is some(topic) {
    report.begin_step(topic)
    match topic {
      :fact(fact) => report.write_fact(fact)
      :figure(figure) => report.write_figure(figure)
    }
  }

  report.text
}

pub fn write_facts(inquiry: Inquiry, facts: [Size]) -> Text {
  write(inquiry, facts.map(fact => Topic.fact(fact)))
}

type Report {
  inquiry: read Inquiry,
  text: Text = "",
  step_numbers: Map<Topic, Int> = Map(),
  // Those that have been referred to, but not explained yet.
  waiting: Deque<Topic> = Deque(),
}

fn Report.line(edit self, line: Str) { @text += "{line}\n" }

fn Report.step_number(edit self, topic: Topic) -> Int {
  if @step_numbers.get(topic) is some(number) { return number }
  @step_numbers[topic] = @step_numbers.size + 1
  @waiting.push_back(topic)
  @step_numbers.size
}

fn Report.write_hold_ups(edit self, topic: Topic) {
  case = @inquiry.case
  for question in @inquiry.hold_ups.missing_for([topic]) {
    @line("    held up by {case.questions.items[question]}: {explain.wording(case, question)}")
  }
}

fn Report.begin_step(edit self, topic: Topic) {
  (case, outcome) = (@inquiry.case, @inquiry.outcome)
  when = explain.when_settled(case, outcome, topic)
  @line("\n[{@step_numbers[topic]}] {explain.headline(case, outcome, topic)} ({when})")
}

fn Report.write_fact(edit self, fact: Size) {
  for section in explain.step_back(@inquiry.case, @inquiry.outcome, fact) {
    @line("    {section.heading}:\n      {section.rule}")
    for reason in section.reasons { @write_reason(reason) }
  }
}

fn Report.write_figure(edit self, figure: Size) {
  (case, outcome) = (@inquiry.case, @inquiry.outcome)
  if not outcome.ranges[figure].is_exact() { @write_hold_ups(:figure(figure)) }
  rule = explain.definition(case, figure)
  shares = explain.shares(case, outcome, figure)
  @line("    Figure at line {rule.line} has {explain.headcount(shares)}:\n      {rule}")
  for share in shares { @write_share(share) }
}

fn Report.write_share(edit self, share: Share) {
  @line("    {share.heading}:")
  if share.grounds.is_empty() { @line("      {share.remark}") }
  for ground in share.grounds {
    if not ground.scope.is_empty() { @line("      {ground.scope}") }
    for reason in ground.reasons { @write_reason(reason) }
  }

  if share.amount is some(source) { @line("      {@describe(source)}") }
}

fn Report.write_reason(edit self, reason: Reason) {
  (case, outcome) = (@inquiry.case, @inquiry.outcome)
  var sources = List<Text>()
  if reason.is_circular { sources.push(explain.circle_note) }
  subjects = explain.subjects_in(case, reason.condition)
  for subject in subjects {
    sources.push(match subject {
      :fact(fact) => "see [{@step_number(:fact(fact))}]"
      :question(question) => explain.answer_behind(case, outcome, reason, question)
      :comparison(test) => explain.describe_sides(case, outcome, test)
      :figure(_) => panic("a condition only has a figure inside a comparison")
    })
  }

  status = match reason.truth {
    :yes => "met  "
    :no => "fails"
    :open => "open "
  }

  @line("      {status} {reason.text}: {sources.join(", ")}")
  if subjects is [:comparison(test)] {
    for source in case.tests[test].sources() { @line("            {@describe(source)}") }
  }
}

// A number that's added up, and where it comes from.
fn Report.describe(edit self, source: Source) -> Text {
  (case, outcome) = (@inquiry.case, @inquiry.outcome)
  match source {
    :constant(number) => "{number}"
    :answer(question) => explain.describe_answer(case, outcome, question)
    :figure(figure) => {
      step = @step_number(:figure(figure))
      "{case.figures.items[figure]} = {outcome.ranges[figure]}, see [{step}]"
    }
  }
}
