// What the screen's lists say. How they look is for view.stet.
import ./engine { Condition, Truth }
import ./explain { Reason, Share }
import ./givens { Part }
import ./household
import ./inquiry { Dropped, Inquiry }
import ./subjects { Subject, Topic }
import ./terms { Term }

// A part of a list, whatever its heading says of its verdict. No subject is in two groups that
// are both `main`.
pub type Group = main | missing | rule(Size) | person(Size) | amount(Size) | side(Size) | dropped

// Tells an entry from the other copies of its subject in a list, however the answers are altered.
pub data Slot {
  group: Group = :main,
  // A failed condition stands for every choice of people, and so has none.
  choice: Size? = none,
  condition: Condition? = none,
  // A rule may repeat a condition, and a side may repeat a part.
  position: Size = 0,
}

// Whether they're in the same group and, if both are under a choice of people, the same one.
pub fn Slot.overlaps(self, other: Slot) -> Bool {
  @group == other.group and (@choice is none or other.choice is none or @choice == other.choice)
}

// One item of a list. The first of a group carries the group's heading.
pub data Entry {
  heading: Text = "",
  subheading: Text = "",
  truth: Truth? = none,
  text: Text,
  value: Text = "",
  note: Text = "",
  subject: Subject? = none,
  slot: Slot = Slot {},
}

fn add_group(edit entries: List<Entry>, heading: Str, subheading: Str, take group: List<Entry>) {
  if group.is_empty() { group.push(Entry { text: "(none)" }) }
  group[0].heading = heading
  group[0].subheading = subheading
  entries.append(group)
}

fn people_in(term: Term) -> Text {
  if term.arguments.is_empty() { "the household" } else { term.arguments.join(", ") }
}

pub fn name(inquiry: Inquiry, subject: Subject) -> Text {
  if subject is :comparison(_) { "comparison" } else { subject.term(inquiry.case).text() }
}

// A question's wording, and then its name if the wording doesn't say whose answer it is.
pub fn full_wording(inquiry: Inquiry, question: Size) -> Text {
  (term, wording) =
    (inquiry.case.questions.items[question], explain.wording(inquiry.case, question))
  if inquiry.case.book.asks[term.name].names_every_place() { wording } else { "{wording} ({term})" }
}

pub fn decisions(inquiry: Inquiry) -> List<Entry> {
  (case, outcome) = (inquiry.case, inquiry.outcome)
  var entries = List<Entry>()
  for group in case.decisions.chunks_by(fact => case.facts.items[fact].name) {
    add_group(edit entries, case.facts.items[group[0]].name, "", group.map(fact => Entry {
      truth: outcome.truth(fact),
      text: people_in(case.facts.items[fact]),
      value: explain.verdict(case, fact, outcome.truth(fact)),
      note: if inquiry.original.truth(fact) == outcome.truth(fact) {
        ""
      } else {
        "was {explain.verdict(case, fact, inquiry.original.truth(fact))}"
      },
      subject: :fact(fact),
    }))
  }

  entries
}

// The questions that a rule reads or the household mentions, and any that she has altered. Those
// that hold up a decision come first, and those that a reload dropped come last.
pub fn answers(inquiry: Inquiry) -> List<Entry> {
  case = inquiry.case
  var entries = List<Entry>(), by_name = Map<Text, List<Entry>>()
  missing = inquiry.hold_ups.missing_for(case.decisions.map(fact => Topic.fact(fact)))
  if not missing.is_empty() {
    add_group(edit entries, "Holding up decisions", "", missing.map(question => Entry {
      truth: :open,
      text: name(inquiry, :question(question)),
      subject: :question(question),
      slot: Slot { group: :missing },
    }))
  }

  tested = case.questions_read()
  for question, term in case.questions.items {
    is_stated = case.household.statements.has(term) or inquiry.is_altered(question)
    if not tested.has(question) and not is_stated { continue }
    by_name.get_or_insert(term.name, []).push(Entry {
      text: people_in(term),
      value: household.answer_text(inquiry.outcome.answers[question]),
      note: if inquiry.is_altered(question) {
        "was {household.answer_text(inquiry.original.answers[question])}"
      } else {
        ""
      },
      subject: :question(question),
    })
  }

  for heading, group in by_name { add_group(edit entries, heading, "", group) }
  add_dropped(edit entries, inquiry.dropped)
  entries
}

// These have no subject, so she can't step into them or alter them.
fn add_dropped(edit entries: List<Entry>, dropped: [Dropped]) {
  if dropped.is_empty() { return }
  add_group(
    edit entries,
    "Dropped at a reload",
    "",
    List.filled_by(dropped.size, position => Entry {
      text: "{dropped[position].question} {household.answer_text(dropped[position].answer)}",
      slot: Slot { group: :dropped, position },
    }),
  )
}

// Every fact and figure, in the order that the run settled them.
pub fn rounds(inquiry: Inquiry) -> List<Entry> {
  (case, outcome) = (inquiry.case, inquiry.outcome)
  facts = List.filled_by(outcome.findings.size, fact => Topic.fact(fact))
  figures = List.filled_by(outcome.ranges.size, figure => Topic.figure(figure))
  var timed = (facts + figures).map(topic => (explain.when_settled(case, outcome, topic), topic))
  timed.sort_by(((when, _)) => when.round)

  var entries = List<Entry>()
  for group in timed.chunks_by(((when, _)) => when.round) {
    (when, _) = group[0]
    add_group(edit entries, when.text(), "", group.map(((_, topic)) => Entry {
      truth: if topic is :fact(fact) { outcome.truth(fact) } else { none },
      text: name(inquiry, topic.subject()),
      // Beside its name, a range would leave too little room to say whose it is.
      note: if topic is :figure(figure) { outcome.ranges[figure].text() } else { "" },
      subject: topic.subject(),
    }))
  }

  entries
}

// Stands for a question that has left its list while she was on it. It has no truth, so that it
// doesn't look like a reason or a missing answer.
pub fn just_answered(inquiry: Inquiry, question: Size, is_worded: Bool) -> Entry {
  Entry {
    heading: "Just answered",
    text: if is_worded {
      full_wording(inquiry, question)
    } else {
      name(inquiry, :question(question))
    },
    value: household.answer_text(inquiry.outcome.answers[question]),
    subject: :question(question),
  }
}

// What stands above a subject's details.
pub fn summary(inquiry: Inquiry, subject: Subject) -> Entry {
  (case, outcome) = (inquiry.case, inquiry.outcome)
  match subject {
    :fact(fact) => Entry { ..topic_summary(inquiry, :fact(fact)), truth: outcome.truth(fact) }
    :figure(figure) => topic_summary(inquiry, :figure(figure))
    :question(question) => Entry {
      text: explain.wording(case, question),
      note: explain.describe_answer(case, outcome, question),
    }
    :comparison(test) => {
      :ranges(_, comparison, _) = case.tests[test].check else panic("the test compares ranges")
      Entry {
        truth: outcome.givens[test],
        text: "{if case.tests[test].is_denied { "not " } else { "" }}left side {comparison.symbol} right side",
        note: explain.describe_sides(case, outcome, test),
      }
    }
  }
}

fn topic_summary(inquiry: Inquiry, topic: Topic) -> Entry {
  Entry {
    text: explain.headline(inquiry.case, inquiry.outcome, topic),
    note: explain.when_settled(inquiry.case, inquiry.outcome, topic).text(),
  }
}

// What a question holds up, or what anything else rests on.
pub fn details(inquiry: Inquiry, subject: Subject) -> List<Entry> {
  match subject {
    :fact(fact) => fact_details(inquiry, fact)
    :figure(figure) => figure_details(inquiry, figure)
    :question(question) => question_details(inquiry, question)
    :comparison(test) => comparison_details(inquiry, test)
  }
}

fn fact_details(inquiry: Inquiry, fact: Size) -> List<Entry> {
  var entries = List<Entry>()
  add_hold_ups(edit entries, inquiry, :fact(fact))
  for section in explain.step_back(inquiry.case, inquiry.outcome, fact) {
    slot = Slot { group: :rule(section.rule_number), choice: section.choice }
    group = reason_group(inquiry, section.reasons, slot)
    add_group(edit entries, section.heading, section.rule, group)
  }

  entries
}

fn figure_details(inquiry: Inquiry, figure: Size) -> List<Entry> {
  var entries = List<Entry>()
  add_hold_ups(edit entries, inquiry, :figure(figure))
  rule = explain.definition(inquiry.case, figure)
  shares = explain.shares(inquiry.case, inquiry.outcome, figure)
  headcount = Entry { text: explain.headcount(shares) }
  add_group(edit entries, "Figure at line {rule.line}", rule.text(), [headcount])
  for share in shares { add_share(edit entries, inquiry, share) }

  entries
}

fn question_details(inquiry: Inquiry, question: Size) -> List<Entry> {
  var entries = List<Entry>()
  held = inquiry.hold_ups.held_by(question, inquiry.case.decisions)
    .map(fact => Entry { truth: :open, text: name(inquiry, :fact(fact)), subject: :fact(fact) })
  add_group(edit entries, "Decisions that it holds up", "", held)
  entries
}

fn comparison_details(inquiry: Inquiry, test: Size) -> List<Entry> {
  var entries = List<Entry>()
  for at, side in explain.sides(inquiry.case, inquiry.outcome, test) {
    heading = "{if at == 0 { "Left" } else { "Right" }} side: {side.range}"
    add_group(edit entries, heading, "", List.filled_by(side.parts.size, position => {
      part_entry(inquiry, side.parts[position], Slot { group: :side(at), position })
    }))
  }

  entries
}

fn add_hold_ups(edit entries: List<Entry>, inquiry: Inquiry, topic: Topic) {
  questions = inquiry.hold_ups.missing_for([topic])
  if questions.is_empty() { return }
  heading = "Held up by {questions.size.with_noun("missing answer", "missing answers")}"
  add_group(edit entries, heading, "", questions.map(question => Entry {
    truth: :open,
    text: full_wording(inquiry, question),
    subject: :question(question),
    slot: Slot { group: :missing },
  }))
}

fn add_share(edit entries: List<Entry>, inquiry: Inquiry, share: Share) {
  (first, slot) = (entries.size, Slot { group: :person(share.person) })
  if share.grounds.is_empty() {
    entries.push(Entry { truth: share.standing, text: share.remark, slot })
  }

  for ground in share.grounds {
    group = reason_group(inquiry, ground.reasons, Slot { ..slot, choice: ground.choice })
    add_group(edit entries, "", ground.scope, group)
  }

  if share.amount is some(source) {
    entries.push(part_entry(inquiry, Part { source }, Slot { group: :amount(share.person) }))
  }

  entries[first].heading = share.heading
}

fn part_entry(inquiry: Inquiry, part: Part, slot: Slot) -> Entry {
  sign = if part.is_deducted { "- " } else { "" }
  (subject, value) = match part.source {
    :constant(number) => return Entry { text: "{sign}{number}", slot }
    :figure(figure) => (Subject.figure(figure), inquiry.outcome.ranges[figure].text())
    :answer(question) =>
      (Subject.question(question), explain.sourced_answer(inquiry.case, inquiry.outcome, question))
  }

  term = name(inquiry, subject)
  Entry {
    text: if part.factor == 1 { "{sign}{term}" } else { "{sign}{part.factor} * {term}" },
    note: if part.factor == 1 { value } else { "{term} = {value}" },
    subject,
    slot,
  }
}

fn reason_group(inquiry: Inquiry, reasons: [Reason], under: Slot) -> List<Entry> {
  if reasons.is_empty() { return [Entry { text: "(none)", slot: under }] }
  var group = List<Entry>()
  for position, reason in reasons {
    group += reason_entries(inquiry, reason, Slot {
      ..under,
      condition: reason.condition,
      position,
    })
  }

  group
}

// A comparison of two answers has an entry for each, so that either can be altered.
fn reason_entries(inquiry: Inquiry, reason: Reason, slot: Slot) -> List<Entry> {
  explain.subjects_in(inquiry.case, reason.condition).map(subject => Entry {
    truth: reason.truth,
    text: reason.text,
    note: match subject {
      :question(question) => explain.answer_behind(inquiry.case, inquiry.outcome, reason, question)
      :fact(_) => if reason.is_circular { explain.circle_note } else { "" }
      :comparison(test) => explain.describe_sides(inquiry.case, inquiry.outcome, test)
      :figure(_) => panic("a condition only has a figure inside a comparison")
    },
    subject,
    slot,
  })
}
