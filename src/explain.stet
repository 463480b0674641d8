// Takes one step back from a fact, to the conditions that it rests on.
import ./engine { Condition, Truth }
import ./givens { Part, Source }
import ./grounding { Case, Casting }
import ./household
import ./outcome { Outcome }
import ./ranges { Range }
import ./syntax { Rule }

pub const circle_note = "only a circle could support it"

// Something that the analyst can look into.
pub type Subject =
  | fact(Size)
  | question(Size)
  | comparison(Size)  // a test that compares ranges

// A condition of a rule, with people in place of its variables.
pub data Reason {
  text: Text,
  condition: Condition,
  truth: Truth,
  // It failed in the same round as the fact, as nothing outside a circle supports either.
  is_circular: Bool,
}

// What one rule did for the fact.
pub data Section { heading: Text, rule: Text, reasons: List<Reason> }

pub table decision_word(truth: Truth) -> Str {
  :yes  => "approved"
  :no   => "refused"
  :open => "open"
}

// An entitlement is approved or refused, where any other fact is yes or no.
pub fn verdict(case: Case, fact: Size, truth: Truth) -> Str {
  if case.book.decisions.has(case.facts.items[fact].name) {
    decision_word(truth)
  } else {
    truth.name
  }
}

pub fn when_settled(case: Case, outcome: Outcome, fact: Size) -> Text {
  "stage {case.plan.facts[fact].stage + 1}, round {outcome.findings[fact].round}"
}

pub fn subject_of(source: Source) -> Subject? {
  match source {
    :constant(_) | :figure(_) => none
    :answer(question) => :question(question)
  }
}

pub fn subjects(case: Case, condition: Condition) -> List<Subject> {
  match condition {
    :holds(fact) | :unless(fact) => [:fact(fact)]
    :given(test) if case.tests[test].check is :ranges(_, _, _) => [:comparison(test)]
    :given(test) => subjects_in(case, test)
  }
}

// All that a test reads, once each.
pub fn subjects_in(case: Case, test: Size) -> List<Subject> {
  Set.of(case.tests[test].parts().filter_map(part => subject_of(part.source))).keys()
}

pub data Side { parts: List<Part>, range: Range }

pub fn sides(case: Case, outcome: Outcome, test: Size) -> List<Side> {
  :ranges(left, _, right) = case.tests[test].check else panic("the test compares ranges")
  [left, right].map(parts => Side {
    parts,
    range: givens.sum(parts, outcome.answers, outcome.ranges),
  })
}

pub fn describe_sides(case: Case, outcome: Outcome, test: Size) -> Text {
  sides(case, outcome, test).map(side => side.range.text()).join(" against ")
}

// Where the current answer to a question comes from.
fn origin(case: Case, outcome: Outcome, question: Size) -> Text {
  statement = case.household.statement_for(case.questions.items[question])
  supplied = statement?.answer
  if outcome.answers[question] != supplied {
    return "altered from {household.answer_text(supplied)}"
  }

  match statement {
    some(stated) if supplied is not none => {
      "household line {stated.line}{if stated.is_for_every_other { ", for every other" } else { "" }}"
    }
    else => "not supplied"
  }
}

pub fn describe_answer(case: Case, outcome: Outcome, question: Size) -> Text {
  answer = household.answer_text(outcome.answers[question])
  "{case.questions.items[question]} = {answer} ({origin(case, outcome, question)})"
}

// The answer behind a reason. It doesn't repeat the question if that's all the reason says.
pub fn answer_behind(case: Case, outcome: Outcome, reason: Reason, question: Size) -> Text {
  describe_answer(case, outcome, question).trim_prefix("{reason.text} = ")
}

pub fn wording(case: Case, question: Size) -> Text {
  term = case.questions.items[question]
  case.book.asks[term.name].worded_for(term.arguments)
}

// The way that a fact was derived, every way that's still open, or why each way failed.
pub fn step_back(case: Case, outcome: Outcome, fact: Size) -> List<Section> {
  step = Step {
    case,
    outcome,
    fact,
    rules: case.book.conclusions[case.facts.items[fact].name].rules,
  }

  ways = case.plan.facts[fact].ways
  match outcome.truth(fact) {
    :yes => [step.whole_way(step.proving_way(), "holds")]
    :open => {
      var sections = List<Section>()
      for at, way in ways {
        if way.reaches(:open, outcome.givens, outcome.findings) {
          sections.push(step.whole_way(at, "may hold"))
        }
      }

      sections
    }
    :no => List.filled_by(step.rules.size, rule => step.failures(rule))
  }
}

type Step { case: read Case, outcome: read Outcome, fact: Size, rules: [Rule] }

fn Step.finding(self, condition: Condition) -> engine.Finding {
  condition.finding(@outcome.givens, @outcome.findings)
}

fn Step.is_earlier(self, condition: Condition) -> Bool {
  @finding(condition).round < @outcome.findings[@fact].round
}

// Other ways may hold by the end of the run, but some of those rest on the fact itself.
fn Step.proving_way(self) -> Size {
  way = @case.plan.facts[@fact].ways.find_where(way => {
    way.conditions.all(condition => @finding(condition).truth is :yes and @is_earlier(condition))
  })

  way else panic("a run supports every fact that holds")
}

fn Step.casting(self, way: Size) -> Casting {
  application = @case.applications[@fact][way]
  Casting.new(@rules[application.rule].variables(), @case.household.people, application.choice)
}

// One for each of the way's conditions.
fn Step.reasons(self, way: Size) -> List<Reason> {
  casting = @casting(way)
  rule = @rules[@case.applications[@fact][way].rule]
  clauses = rule.clauses.filter(clause => clause.check is not :different(_, _))
  List.filled_by(clauses.size, at => {
    condition = @case.plan.facts[@fact].ways[way].conditions[at]
    truth = @finding(condition).truth
    Reason {
      text: clauses[at].text_for(term => casting.term(term)),
      condition,
      truth,
      is_circular: truth is :no and not @is_earlier(condition),
    }
  })
}

// The variables that the head doesn't fix.
fn free_variables(rule: Rule) -> List<Text> {
  rule.variables().filter(name => not rule.head.arguments.has(name))
}

fn Step.whole_way(self, way: Size, verb: Str) -> Section {
  rule = @rules[@case.applications[@fact][way].rule]
  casting = @casting(way)
  chosen = free_variables(rule).map(name => "{name} = {casting.people[name]}")
  suffix: Text = if chosen.is_empty() { "" } else { " with {chosen.join(", ")}" }
  Section {
    heading: "Rule at line {rule.line} {verb}{suffix}",
    rule: rule.text(),
    reasons: @reasons(way),
  }
}

// Lists enough failed conditions to rule out every choice of people. It takes each way's earliest,
// so that it only points into a circle when nothing else failed first.
fn Step.failures(self, rule_number: Size) -> Section {
  var reasons = List<Reason>(), listed = Set<Condition>()
  for at, way in @case.plan.facts[@fact].ways {
    if @case.applications[@fact][at].rule != rule_number { continue }
    if way.conditions.any(condition => listed.has(condition) and @is_earlier(condition)) {
      continue
    }

    failed = @reasons(at).filter(reason => reason.truth is :no)
    earliest =
      failed.min_by(reason => @finding(reason.condition).round) else panic("a run misses no way")
    if not listed.has(earliest.condition) { reasons.push(earliest) }
    listed.add(earliest.condition)
  }

  rule = @rules[rule_number]
  free = free_variables(rule)
  ending: Text = if reasons.is_empty() {
    "has nobody here to apply to"
  } else if free.is_empty() {
    "fails"
  } else {
    "fails for every {free.join(" and ")} in the household"
  }

  Section { heading: "Rule at line {rule.line} {ending}", rule: rule.text(), reasons }
}
