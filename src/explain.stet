// Takes one step back from a fact or a figure, to the conditions that it rests on.
import ./engine { Condition, Truth, Way }
import ./givens { Part, Source }
import ./grounding { Application, Case, Casting }
import ./household
import ./outcome { Outcome }
import ./ranges { Range }
import ./rules { Rule }
import ./subjects { Subject, Topic }

pub const circle_note = "only a circle could support it"

// A condition of a rule, with people in place of its variables.
pub data Reason {
  text: Text,
  condition: Condition,
  truth: Truth,
  // It failed in the same round as the fact, as nothing outside a circle supports either.
  is_circular: Bool,
}

// What one rule did for the fact, with one choice of people or, if it failed, with all of them.
pub data Section {
  heading: Text,
  rule: Text,
  rule_number: Size,
  choice: Size?,
  reasons: List<Reason>,
}

// Why a person is in a figure, undecided or out. Its scope is a choice of the remaining variables
// or all of them, and is empty if there are none.
pub data Ground { scope: Text, choice: Size?, reasons: List<Reason> }

// What one person does for a figure.
pub data Share {
  person: Size,
  heading: Text,
  standing: Truth,
  grounds: List<Ground>,
  // The reason, if there are no grounds because the list of people alone decides.
  remark: Text,
  // The question or figure that's added up, unless they're out.
  amount: Source?,
}

pub table decision_word(truth: Truth) -> Str {
  :yes  => "approved"
  :no   => "refused"
  :open => "open"
}

// An entitlement is approved or refused, where any other fact is yes or no.
pub fn verdict(case: Case, fact: Size, truth: Truth) -> Str {
  if case.book.decisions.has(case.facts.items[fact].name) {
    decision_word(truth)
  } else {
    truth.name
  }
}

// A fact with its verdict, or a figure with its range.
pub fn headline(case: Case, outcome: Outcome, topic: Topic) -> Text {
  term = topic.subject().term(case)
  match topic {
    :fact(fact) => "{term}: {verdict(case, fact, outcome.truth(fact))}"
    :figure(figure) => "{term}: {outcome.ranges[figure]}"
  }
}

pub data Timing { stage: Size, round: Size }

pub Timing is Shown {
  fn text(self) -> Text { "stage {@stage + 1}, round {@round}" }
}

pub fn when_settled(case: Case, outcome: Outcome, topic: Topic) -> Timing {
  match topic {
    :fact(fact) => Timing {
      stage: case.plan.facts[fact].stage,
      round: outcome.findings[fact].round,
    }
    :figure(figure) => {
      stage = case.definitions[figure].stage
      Timing { stage, round: outcome.first_rounds[stage] }
    }
  }
}

fn subject_of(source: Source) -> Subject? {
  match source {
    :constant(_) => none
    :figure(figure) => :figure(figure)
    :answer(question) => :question(question)
  }
}

pub fn subjects_in(case: Case, condition: Condition) -> List<Subject> {
  match condition {
    :holds(fact) | :unless(fact) => [:fact(fact)]
    :given(test) if case.tests[test].check is :ranges(_, _, _) => [:comparison(test)]
    :given(test) => case.tests[test].sources().filter_map(subject_of)
  }
}

pub data Side { parts: List<Part>, range: Range }

pub fn sides(case: Case, outcome: Outcome, test: Size) -> List<Side> {
  :ranges(left, _, right) = case.tests[test].check else panic("the test compares ranges")
  [left, right].map(parts => Side {
    parts,
    range: givens.sum(parts, outcome.answers, outcome.ranges),
  })
}

pub fn describe_sides(case: Case, outcome: Outcome, test: Size) -> Text {
  sides(case, outcome, test).map(side => side.range.text()).join(" against ")
}

// Where the current answer to a question comes from.
fn origin(case: Case, outcome: Outcome, question: Size) -> Text {
  statement = case.household.statement_for(case.questions.items[question])
  supplied = statement?.answer
  if outcome.answers[question] != supplied {
    return "altered from {household.answer_text(supplied)}"
  }

  match statement {
    some(stated) if supplied is not none => {
      "household line {stated.line}{if stated.is_for_every_other { ", for every other" } else { "" }}"
    }
    else => "not supplied"
  }
}

// Such as "9 (household line 2)".
pub fn sourced_answer(case: Case, outcome: Outcome, question: Size) -> Text {
  "{household.answer_text(outcome.answers[question])} ({origin(case, outcome, question)})"
}

// Such as "age(cleo) = 9 (household line 2)".
pub fn describe_answer(case: Case, outcome: Outcome, question: Size) -> Text {
  "{case.questions.items[question]} = {sourced_answer(case, outcome, question)}"
}

// The answer behind a reason. It doesn't repeat the question if that's all the reason says.
pub fn answer_behind(case: Case, outcome: Outcome, reason: Reason, question: Size) -> Text {
  (term, answer) = (case.questions.items[question].text(), sourced_answer(case, outcome, question))
  if reason.text == term { answer } else { "{term} = {answer}" }
}

pub fn wording(case: Case, question: Size) -> Text {
  term = case.questions.items[question]
  case.book.asks[term.name].worded_for(term.arguments)
}

// The way that a fact was derived, every way that's still open, or why each way failed.
pub fn step_back(case: Case, outcome: Outcome, fact: Size) -> List<Section> {
  rule_count = case.book.conclusions[case.facts.items[fact].name].rules.size
  var sections = List<Section>()
  for number in 0..rule_count {
    applied = AppliedRule.to_fact(case, outcome, fact, number)
    match outcome.truth(fact) {
      :yes => if applied.proving_way() is some(way) {
        return [applied.way_section(number, way, "holds")]
      }
      :open => for way in applied.open_ways() {
        sections.push(applied.way_section(number, way, "may hold"))
      }
      :no => sections.push(applied.failed_section(number))
    }
  }

  if sections.is_empty() { panic("a run supports every fact that holds or is open") }
  sections
}

pub fn definition(case: Case, figure: Size) -> read Rule {
  case.book.conclusions[case.figures.items[figure].name].definition() else panic("it's a figure")
}

// Those who are in, then the undecided, and then those who are out.
pub fn shares(case: Case, outcome: Outcome, figure: Size) -> List<Share> {
  List
    .filled_by(case.household.people.size, person => share(case, outcome, figure, person))
    .sorted_by(one => -one.standing.rank)
}

pub fn headcount(people: [Share]) -> Text {
  counts = [(Truth.yes, "in"), (Truth.open, "undecided"), (Truth.no, "out")].map(
    ((standing, word)) => "{people.count(one => one.standing == standing)} {word}"
  )
  counts.join(", ")
}

fn share(case: Case, outcome: Outcome, figure: Size, person: Size) -> Share {
  member = case.definitions[figure].members[person]
  applied = AppliedRule {
    case,
    outcome,
    rule: definition(case, figure),
    ways: member.ways,
    applications: member.applications,
    round: when_settled(case, outcome, :figure(figure)).round,
  }

  (name, standing) = (case.household.people[person], outcome.standing(member))
  amount = member.amount.range(outcome.answers, outcome.ranges)
  grounds = applied.grounds(standing).filter(ground => not ground.reasons.is_empty())
  Share {
    person,
    heading: match standing {
      :yes => "{name} is in, and adds {amount}"
      :open => "{name} is undecided, and would add {amount}"
      :no => "{name} is out"
    },
    standing,
    remark: if grounds.is_empty() { applied.remark() } else { "" },
    grounds,
    amount: if standing is :no or member.amount is :constant(_) { none } else { member.amount },
  }
}

// One rule as it was applied to a fact, or a figure's definition as it was to a person. It has a
// way for each choice of people, and `round` is the one that settled the fact or the figure.
type AppliedRule {
  case: read Case,
  outcome: read Outcome,
  rule: read Rule,
  ways: [Way],
  applications: [Application],
  round: Size,
}

fn AppliedRule.to_fact(case: Case, outcome: Outcome, fact: Size, rule_number: Size) -> AppliedRule {
  applications = case.applications[fact]
  from = applications.partition_point(application => application.rule < rule_number)
  to = applications.partition_point(application => application.rule <= rule_number)
  AppliedRule {
    case,
    outcome,
    rule: case.book.conclusions[case.facts.items[fact].name].rules[rule_number],
    ways: case.plan.facts[fact].ways[from..to],
    applications: applications[from..to],
    round: outcome.findings[fact].round,
  }
}

// The engine puts every test in round 0, with the answers. But a comparison is as late as its
// latest figure.
fn AppliedRule.finding(self, condition: Condition) -> engine.Finding {
  found = condition.finding(@outcome.givens, @outcome.findings)
  :given(test) = condition else return found
  stage = @case.plan.given_stages[test]
  if stage == 0 { return found }  // It has no figure.

  // A test waits for the stage after its latest figure's, and a figure has its stage's first round.
  figure_stage = stage - 1
  engine.Finding { ..found, round: @outcome.first_rounds[figure_stage] }
}

fn AppliedRule.is_earlier(self, condition: Condition) -> Bool { @finding(condition).round < @round }

// Other ways may hold by the end of the run, but some of those rest on the fact itself.
fn AppliedRule.proving_way(self) -> Size? {
  @ways.find_where(way => {
    way.conditions.all(condition => @finding(condition).truth is :yes and @is_earlier(condition))
  })
}

fn AppliedRule.open_ways(self) -> List<Size> {
  List
    .filled_by(@ways.size, way => Size(way))
    .filter(way => @ways[way].reaches(:open, @outcome.givens, @outcome.findings))
}

fn AppliedRule.casting(self, way: Size) -> Casting {
  Casting.new(@rule.variables(), @case.household.people, @applications[way].choice)
}

// One for each of the way's conditions.
fn AppliedRule.reasons(self, way: Size) -> List<Reason> {
  casting = @casting(way)
  clauses = @rule.clauses.filter(clause => clause.check is not :different(_, _))
  List.filled_by(clauses.size, at => {
    condition = @ways[way].conditions[at]
    truth = @finding(condition).truth
    Reason {
      text: clauses[at].text_for(term => casting.term(term)),
      condition,
      truth,
      is_circular: truth is :no and not @is_earlier(condition),
    }
  })
}

fn free_variables(rule: Rule) -> List<Text> { copy rule.variables()[rule.fixed_variables().size..] }

// Such as " with Q = ada", or empty if the rule has no free variables.
fn AppliedRule.with_choice(self, way: Size) -> Text {
  casting = @casting(way)
  chosen = free_variables(@rule).map(name => "{name} = {casting.people[name]}")
  if chosen.is_empty() { "" } else { " with {chosen.join(", ")}" }
}

fn for_every_choice(rule: Rule) -> Text {
  free = free_variables(rule)
  if free.is_empty() { "" } else { " for every {free.join(" and ")} in the household" }
}

fn AppliedRule.way_section(self, rule_number: Size, way: Size, verb: Str) -> Section {
  Section {
    heading: "Rule at line {@rule.line} {verb}{@with_choice(way)}",
    rule: @rule.text(),
    rule_number,
    choice: @applications[way].choice,
    reasons: @reasons(way),
  }
}

// Lists enough failed conditions to rule out every choice of people. It takes each way's earliest,
// so that it only points into a circle when nothing else failed first.
fn AppliedRule.failures(self) -> List<Reason> {
  var reasons = List<Reason>(), listed = Set<Condition>()
  for at, way in @ways {
    if way.conditions.any(condition => listed.has(condition) and @is_earlier(condition)) {
      continue
    }

    failed = @reasons(at).filter(reason => reason.truth is :no)
    earliest =
      failed.min_by(reason => @finding(reason.condition).round) else panic("a run misses no way")
    if not listed.has(earliest.condition) { reasons.push(earliest) }
    listed.add(earliest.condition)
  }

  reasons
}

fn AppliedRule.failed_section(self, rule_number: Size) -> Section {
  reasons = @failures()
  ending: Text = if reasons.is_empty() {
    "has nobody here to apply to"
  } else {
    "fails{for_every_choice(@rule)}"
  }

  Section {
    heading: "Rule at line {@rule.line} {ending}",
    rule: @rule.text(),
    rule_number,
    choice: none,
    reasons,
  }
}

fn AppliedRule.grounds(self, standing: Truth) -> List<Ground> {
  ways: List<Size> = match standing {
    :yes => [@proving_way() else panic("whoever is in has a way that holds")]
    :open => @open_ways()
    :no => return [
      Ground { scope: for_every_choice(@rule).trim(), choice: none, reasons: @failures() },
    ]
  }

  ways.map(way => Ground {
    scope: @with_choice(way).trim(),
    choice: @applications[way].choice,
    reasons: @reasons(way),
  })
}

fn AppliedRule.remark(self) -> Text {
  if not @ways.is_empty() {
    return "one of the people (household line {@case.household.people_line})"
  }

  limits = @rule.clauses.filter(clause => clause.check is :different(_, _))
  "ruled out by {limits.map(clause => clause.text_for(term => term)).join(" and ")}"
}
