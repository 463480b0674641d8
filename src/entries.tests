import ./audit { Citation }
import ./grounding
import ./helpers { atom_of, case_from, case_of, every_topic, truth_of }
import ./inquiry { Reload }
import ./model { Model }
import ./report
import ./samples { Sample }

// An entry as a line of text, which ends with what she'd step into or alter there.
fn outline(inquiry: Inquiry, entry: Entry) -> Text {
  parts = [
    entry.heading,
    entry.subheading,
    entry.truth?.name else "",
    entry.text,
    entry.value,
    entry.note,
    entry.subject.map(subject => name(inquiry, subject)) else "",
  ]

  parts.filter(part => not part.is_empty()).join(" | ")
}

test "each page says what an altered answer has changed" {
  rules = """
    ask age(P) number ask funded ask unread(P) decide fund decide grant(P)
    rule fund if funded
    rule grant(P) if age(P) > 1 and fund
    """
  var inquiry = Inquiry.new(case_of(rules, "people b, a every other age = 2 unread(a) = no"))
  inquiry.alter(0, :number(0))
  expect decisions(inquiry).map(entry => outline(inquiry, entry)) == [
    "fund | open | the household | open | fund",
    "grant | no | b | refused | was open | grant(b)",
    "open | a | open | grant(a)",
  ]
  expect answers(inquiry).map(entry => outline(inquiry, entry)) == [
    "Holding up decisions | open | funded | funded",
    "age | b | 0 | was 2 | age(b)",
    "a | 2 | age(a)",
    "funded | the household | unknown | funded",
    "unread | a | no | unread(a)",
  ]
  expect rounds(inquiry).map(entry => outline(inquiry, entry)) == [
    "stage 1, round 1 | open | fund | fund",
    "stage 1, round 2 | open | grant(a) | grant(a)",
    "stage 1, round 3 | no | grant(b) | grant(b)",
  ]
  expect details(inquiry, :question(2)).map(entry => outline(inquiry, entry))
    == ["Decisions that it holds up | open | fund | fund", "open | grant(a) | grant(a)"]
  expect outline(inquiry, summary(inquiry, :question(0))) == "age(b)? | age(b) = 0 (altered from 2)"
}

test "a figure has a round between what it relies on and what relies on it, and explains each share" {
  rules = """
    ask pay(P) number ask away(P) decide a
    rule a if t > 9
    rule gone(P) if away(P)
    total t of pay(P) unless gone(P)
    """
  inquiry =
    Inquiry.new(case_of(rules, "people p, q, r away(p) = yes away(r) = no every other pay = 5"))
  expect rounds(inquiry)[3..].map(entry => outline(inquiry, entry))
    == ["stage 2, round 4 | t | 5 to 10 | t", "stage 3, round 5 | open | a | a"]
  expect details(inquiry, :figure(0)).map(entry => outline(inquiry, entry)) == [
    "Held up by 1 missing answer | open | away(q)? | away(q)",
    "Figure at line 4 | total t of pay(P) if not gone(P) | 1 in, 1 undecided, 1 out",
    "r is in, and adds 5 | yes | not gone(r) | gone(r)",
    "pay(r) | 5 (household line 1, for every other) | pay(r)",
    "q is undecided, and would add 5 | open | not gone(q) | gone(q)",
    "pay(q) | 5 (household line 1, for every other) | pay(q)",
    "p is out | no | not gone(p) | gone(p)",
  ]
}

test "the answers page has the amounts of a total, though they hold nothing up" {
  inquiry = Inquiry.new(
    case_of("ask pay(P) number decide a rule a if t >= 0 total t of pay(P)", "people p")
  )
  expect answers(inquiry).map(entry => outline(inquiry, entry)) == ["pay | p | unknown | pay(p)"]
}

test "a deducted part has its `-` in front, whatever its kind" {
  rules = "ask m number count n of P decide a rule a if 9 - m - 2 * n + m > m - 1 - n - 3 * m"
  inquiry = Inquiry.new(case_of(rules, "people p m = 4"))
  expect details(inquiry, :comparison(0)).map(entry => outline(inquiry, entry)) == [
    "Left side: 7 | 9",
    "- m | 4 (household line 1) | m",
    "- 2 * n | n = 1 | n",
    "m | 4 (household line 1) | m",
    "Right side: 0 | m | 4 (household line 1) | m",
    "- 1",
    "- n | 1 | n",
    "- 3 * m | m = 4 (household line 1) | m",
  ]
}

// The entries that say what a line of a saved explanation does: one for each of its sources.
fn entries_for(citation: Citation, case: grounding.Case) -> List<Entry> {
  truth: Truth = match citation.status {
    "met" => :yes
    "fails" => :no
    else => :open
  }

  entry = Entry { truth, text: citation.condition }
  if not citation.numbers.is_empty() { return [Entry { ..entry, note: citation.sources }] }
  if citation.sources.cut_text("see [") is (note, some(step)) {
    number = step.trim_suffix("]").to_int() else panic("a step has a number")
    return [Entry { ..entry, note: note.trim_suffix(", "), subject: :fact(number - 1) }]
  }

  citation.sources.replace("), ", ")\n").lines().map(note => {
    named = if note.cut_text(" = ") is (question, some(_)) {
      question
    } else {
      citation.condition[..]
    }

    question =
      case.questions.items.find_where(term => term.text() == named) else panic("it's asked")
    Entry { ..entry, note, subject: :question(question) }
  })
}

// Checks that each comparison of ranges among the details leads to the numbers that were saved with
// it. Returns the details, without their slots or the subjects of those comparisons.
fn checked_comparisons(inquiry: Inquiry, subject: Subject, step: audit.Step) -> List<Entry> {
  var shown = details(inquiry, subject), found = List<List<Text>>()
  for edit entry in shown {
    entry.slot = Slot {}
    some(:comparison(test)) = entry.subject else continue
    numbers = details(inquiry, :comparison(test)).filter_map(part => {
      term = name(inquiry, try part.subject)
      "{term} = {part.note.trim_prefix("{term} = ")}"
    })

    found.push(Set.of(numbers).keys())
    entry.subject = none
  }

  saved =
    step.sections.flat_map(section => section.citations).filter(one => not one.numbers.is_empty())
  expect found == saved.map(one => one.numbers.map(number => copy number.cut_text(", see [").0))
  shown
}

test "the details of a figure say all that its saved explanation does" (seed: u64) {
  inquiry = Inquiry.new(case_from(Sample.with_figures(seed)))
  case = inquiry.case
  steps = audit.read_steps(report.write(inquiry, every_topic(case)))
  for figure, step in steps[case.facts.items.size..] {
    expect summary(inquiry, :figure(figure)).text == "{step.fact}: {step.verdict}"

    shown = checked_comparisons(inquiry, :figure(figure), step)
    missing = step.sections.count(section => section.heading.starts_with("held up by"))
    for at, entry in shown[..missing] { expect step.sections[at].heading.ends_with(entry.text) }
    expect step.sections[missing] == audit.Section {
      heading: "{shown[missing].heading} has {shown[missing].text}",
      rule: shown[missing].subheading,
    }

    expect shown[missing + 1..].map(entry => outline(inquiry, entry)).join(" | ")
      == step.sections[missing + 1..].map(section => share_outline(inquiry, section)).join(" | ")
  }
}

fn share_outline(inquiry: Inquiry, section: audit.Section) -> Text {
  var parts: List<Text> = [section.heading]
  for citation in section.citations {
    line = citation.sources
    if not citation.status.is_empty() {
      parts += entries_for(citation, inquiry.case).map(entry => outline(inquiry, entry))
    } else if line.starts_with("with ") or line.starts_with("for every ") {
      parts.push(line)
    } else if line.cut_text(" = ") is (amount, some(value)) {
      parts.push("{amount} | {value.cut_text(", see [").0} | {amount}")
    } else {
      parts.push("{if section.heading.ends_with("is out") { "no" } else { "yes" }} | {line}")
    }
  }

  parts.join(" | ")
}

// report.tests checks the saved explanation against the model.
test "the details of a fact say all that its saved explanation does" (seed: u64) {
  sample = Sample.of_each_kind(seed)
  (inquiry, model) = (Inquiry.new(case_from(sample)), Model.new(sample))
  case = inquiry.case
  for fact, step in audit.read_steps(
    report.write(inquiry, every_topic(case))
  )[..case.facts.items.size] {
    var expected = model.missing_for(step.fact).map(question => Entry {
      truth: :open,
      text: "{question}?",
      subject: case.questions.items.map(atom_of).find(question).map(at => Subject.question(at)),
    })

    if not expected.is_empty() {
      expected[0].heading =
        "Held up by {expected.size.with_noun("missing answer", "missing answers")}"
    }

    for section in step.sections {
      var group = section.citations.flat_map(citation => entries_for(citation, case))
      if group.is_empty() { group.push(Entry { text: "(none)" }) }
      group[0] = Entry { ..group[0], heading: section.heading, subheading: section.rule }
      expected.append(group)
    }

    expect checked_comparisons(inquiry, :fact(fact), step) == expected
    title = summary(inquiry, :fact(fact))
    expect title.text == "{step.fact}: {step.verdict}"
      and title.note.ends_with("round {step.round}")
    expect title.truth == truth_of(model.holds(step.fact))
  }
}

test "the answers page has every question that holds up a decision, and all that it holds up" (
  seed: u64,
) {
  sample = Sample.of_each_kind(seed)
  (inquiry, model) = (Inquiry.new(case_from(sample)), Model.new(sample))
  var expected = Map<Text, List<Text>>()
  for fact in model.facts_of(sample.decisions) {
    for question in model.missing_for(fact) {
      expected.get_or_insert(question.text(), []).push(fact.text())
    }
  }

  listed = answers(inquiry).filter(entry => entry.truth == Truth.open)
  expect listed.size == expected.size
  for entry in listed {
    question = entry.subject else panic("a missing answer can be altered")
    expect details(inquiry, question).map(held => held.text) == expected.get(entry.text)
  }
}

test "an altered answer stays on the answers page, though the reloaded rules don't read it" {
  var inquiry = Inquiry.new(case_of("ask x ask y decide a rule a if x and y", "people p y = no"))
  inquiry.alter(0, :yes)
  fresh = Reload(inquiry, case_of("ask x ask y decide a rule a if y", "people p y = no")).after
  expect answers(fresh).map(entry => outline(fresh, entry))
    == ["x | the household | yes | was unknown | x", "y | the household | no | y"]
}
