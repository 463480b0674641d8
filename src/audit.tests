// Reads a saved explanation back from its text, and checks each thing that it says against the
// slow model. It calls none of the program's code.
import ./model { Instance, Model }
import ./samples { Addend, Atom, Literal, SampleRule, is_figure }

// A line such as "fails age(al) > 1: age(al) = 0 (household line 2)". A comparison of ranges has a
// line below it for each of its `numbers`. Any other line of a figure's step has only `sources`.
pub data Citation {
  status: Text = "",
  condition: Text = "",
  sources: Text,
  numbers: List<Text> = [],
}

pub data Section { heading: Text, rule: Text = "", citations: List<Citation> = [] }

pub data Step { fact: Atom, verdict: Text, round: Int, sections: List<Section> = [] }

fn halves(text: Str, separator: Str) -> (Text, Text) {
  (before, some(after)) = text.cut_text(separator) else panic("`{text}` lacks `{separator}`")
  (before, after)
}

fn read_atom(text: Str) -> Atom {
  (name, some(people)) = text.cut('(') else return Atom { name: text, about: [] }
  Atom { name, about: people.trim_suffix(")").split_text(", ").map(person => copy person) }
}

// Step [n] is at index n - 1.
pub fn read_steps(explanation: Str) -> List<Step> {
  var steps = List<Step>()
  for line in halves(explanation, "\nREASONS\n").1.lines() {
    if line.is_empty() { continue }
    if line.strip_prefix("[{steps.size + 1}] ") is some(title) {
      (fact, rest) = halves(title, ": ")
      round = halves(rest, "round ").1.trim_suffix(")").to_int() else panic("no round in `{line}`")
      steps.push(Step { fact: read_atom(fact), verdict: halves(rest, " (").0, round })
      continue
    }

    edit sections = steps[steps.size - 1].sections
    if not line.starts_with("     ") {
      sections.push(Section { heading: line.trim().trim_suffix(":") })
      continue
    }

    edit section = sections[sections.size - 1]
    if section.rule.is_empty() and section.heading.contains(" at line ") {
      section.rule = line.trim()
    } else if line.starts_with("       ") {
      section.citations[section.citations.size - 1].numbers.push(line.trim())
    } else if not line.contains(": ") {
      section.citations.push(Citation { sources: line.trim() })
    } else {
      (status, rest) = halves(line.trim(), " ")
      (condition, sources) = halves(rest.trim(), ": ")
      section.citations.push(Citation { status, condition, sources })
    }
  }

  steps
}

// The explanation has to be of these facts or figures, with no answer altered.
pub fn check(explanation: Str, facts: [Atom], model: Model) {
  audit = Audit { model, steps: read_steps(explanation) }
  expect audit.steps.first_items(facts.size).map(step => step.fact) == facts

  var conclusions = ""
  for at, fact in facts {
    conclusions += "{fact}: {audit.verdict(fact)}, see [{at + 1}]\n"
    for question in model.missing_for(fact) {
      conclusions += "    held up by {question}: {question}?\n"
    }
  }

  people = model.sample.people.join(", ")
  expect halves(explanation, "\nREASONS\n").0
    == "People (household line 1): {people}\n\nCONCLUSIONS\n\n{conclusions}"

  for step in audit.steps {
    expect step.verdict == audit.verdict(step.fact)
    if is_figure(step.fact.name) {
      audit.check_figure(step)
      continue
    }

    match model.holds(step.fact) {
      some(true) => audit.check_approval(step)
      some(false) => audit.check_refusal(step)
      none => audit.check_open(step)
    }
  }
}

type Audit { model: read Model, steps: List<Step> }

fn Audit.verdict(self, fact: Atom) -> Text {
  if is_figure(fact.name) { return @model.span(fact).text() }
  is_decision = @model.sample.decisions.any(heading => heading.name == fact.name)
  match @model.holds(fact) {
    some(true) => if is_decision { "approved" } else { "yes" }
    some(false) => if is_decision { "refused" } else { "no" }
    none => "open"
  }
}

// It gives one choice of people for which a rule holds, by facts of earlier rounds.
fn Audit.check_approval(self, step: Step) {
  expect step.sections.size == 1
  section = step.sections[0]
  instance = @model.instances[step.fact].first_where(
    one => @heading(one, "holds") == section.heading
  ) else panic("`{section.heading}` doesn't conclude {step.fact}")
  @check_whole(section, instance)
  for literal in instance.literals {
    expect @model.is_met(literal) == true and @round(literal) < step.round
  }
}

// It gives every choice of people for which a rule hasn't failed.
fn Audit.check_open(self, step: Step) {
  instances = @model.instances[step.fact].filter(instance => not @model.has_failed(instance))
  expect step.sections.map(section => section.heading)
    == instances.map(instance => @heading(instance, "may hold"))
  for at, instance in instances { @check_whole(step.sections[at], instance) }
}

// It gives every rule, with a failed condition for every choice of people.
fn Audit.check_refusal(self, step: Step) {
  var lines = List<Int>()
  for at, rule in @model.sample.rules {
    if rule.head.name == step.fact.name { lines.push(at + 2) }
  }

  expect step.sections.size == lines.size
  for at, section in step.sections {
    line = lines[at]
    instances = @model.instances[step.fact].filter(instance => instance.line == line)
    free = free_variables(@rule(line))
    ending: Text = if instances.is_empty() {
      "has nobody here to apply to"
    } else if free.is_empty() {
      "fails"
    } else {
      "fails for every {free.join(" and ")} in the household"
    }

    expect section.heading == "Rule at line {line} {ending}" and section.rule == @quoted(line)

    @check_failures(step, section.citations, instances)
  }
}

fn Audit.check_failures(self, step: Step, citations: [Citation], instances: [Instance]) {
  literals = instances.flat_map(instance => instance.literals)
  cited = citations.map(citation => meaning(@check_failure(step, citation, literals)))
  expect Set.of(cited).size == cited.size
  @check_coverage(step, cited, instances)
}

// It gives what holds the figure up, its definition, and then each person once.
fn Audit.check_figure(self, step: Step) {
  figure = step.fact
  groups = [some(true), none, some(false)].map(standing => {
    @model.sample.people.filter(person => @model.holds(figure.and_person(person)) == standing)
  })

  line = @model.definition(figure.name) + 2
  var headings = @model.missing_for(figure).map(question => "held up by {question}: {question}?")
  headings.push(
    "Figure at line {line} has {groups[0].size} in, {groups[1].size} undecided, {groups[2].size} out"
  )
  expect step.sections.size == headings.size + @model.sample.people.size
  expect step.sections[..headings.size].map(section => section.heading) == headings
  expect step.sections[headings.size - 1].rule == @quoted(line)
  for at, person in groups.flat_map(group => group) {
    @check_share(step, step.sections[headings.size + at], @rule(line), person)
  }
}

fn Audit.check_share(self, step: Step, section: Section, rule: SampleRule, person: Text) {
  member = step.fact.and_person(person)
  instances = @model.instances[member]
  if @model.holds(member) == false {
    expect section.heading == "{person} is out"
    @check_out(step, section.citations, rule, instances)
    return
  }

  var amount = List<Citation>()
  if @model.amount_atom(member) is some(atom) {
    expect @round_of(atom) < step.round
    amount.push(Citation { sources: @number(atom) })
  }

  var shown = instances.filter(instance => not @model.has_failed(instance))
  if @model.holds(member) == true {
    expect section.heading == "{person} is in, and adds {@model.amount(member)}"
    shown.retain(instance => instance.literals.all(literal => @model.is_met(literal) == true))
    shown.truncate(1)
  } else {
    expect section.heading == "{person} is undecided, and would add {@model.amount(member)}"
  }

  expect section.citations == shown.flat_map(instance => @grounds(instance)) + amount
  expect shown.all(instance => instance.literals.all(literal => @round(literal) < step.round))
}

fn Audit.check_out(
  self,
  step: Step,
  citations: [Citation],
  rule: SampleRule,
  instances: [Instance],
) {
  free = free_variables(rule)
  if instances.is_empty() {
    limits = rule.conditions
      .filter(literal => literal.check is :different(_, _))
      .map(literal => literal.text())
    expect citations == [Citation { sources: "ruled out by {limits.join(" and ")}" }]
  } else if free.is_empty() {
    @check_failures(step, citations, instances)
  } else {
    expect citations[0] == Citation { sources: "for every {free.join(" and ")} in the household" }
    @check_failures(step, citations[1..], instances)
  }
}

fn Audit.grounds(self, instance: Instance) -> List<Citation> {
  if instance.literals.is_empty() {
    return [Citation { sources: "one of the people (household line 1)" }]
  }

  citations = instance.literals.map(literal => @citation(literal))
  chosen = @chosen(instance)
  if chosen.is_empty() { citations } else { [Citation { sources: "with {chosen}" }] + citations }
}

// Each choice of people is ruled out by something that's cited, and by a circle only if nothing
// else failed. Whatever is cited was the first to fail for some choice.
fn Audit.check_coverage(self, step: Step, cited: [Literal], instances: [Instance]) {
  var earliest = Set<Literal>()
  for instance in instances {
    failed = instance.literals.filter(literal => @model.is_met(literal) == false).map(meaning)

    // Only the facts and figures that have a step have a known round.
    dated = failed.filter(literal => literal.check.atoms()
      .all(atom => { is_asked(atom) or @steps.any(other => other.fact == atom) }))

    first = dated.map(literal => @round(literal)).min() else panic("nothing rules a choice out")
    earliest.extend(dated.filter(literal => @round(literal) == first))
    expect dated.any(
      literal => cited.has(literal) and (@round(literal) < step.round or first == step.round)
    )
  }

  expect cited.all(literal => earliest.has(literal))
}

// A condition on a mutual question is the same condition in either order. In a comparison of
// ranges, `1 * x` is the same as `x`.
fn meaning(literal: Literal) -> Literal {
  if literal.check is :concluded(_) { return literal }
  asked = literal.with_atoms(model.as_asked)
  if not literal.check.has_ranges() { return asked }
  asked.with_addends(addend => Addend { ..addend, number: addend.number else 1 })
}

fn is_asked(atom: Atom) -> Bool { samples.Question.from_name(atom.name) is not none }

// Returns the one of `literals` that's cited.
fn Audit.check_failure(self, step: Step, citation: Citation, literals: [Literal]) -> Literal {
  literal = literals.first_where(one => one.text() == citation.condition)
    else panic("the rule has no condition `{citation.condition}` for {step.fact}")
  expect @model.is_met(literal) == false and @round(literal) <= step.round

  // Without the note the rounds fall, so the chain ends. With it, there has to be a real circle.
  var expected = @citation(literal)
  if @round(literal) == step.round {
    expect literal.check is :concluded(fact) and @model.needs_circle(fact)
    expect @model.needs_circle(step.fact)
    expected.sources = "only a circle could support it, {expected.sources}"
  }

  expect citation == expected
  literal
}

fn Audit.check_whole(self, section: Section, instance: Instance) {
  expect section.rule == @quoted(instance.line)
  expect section.citations == instance.literals.map(literal => @citation(literal))
}

fn Audit.rule(self, line: Int) -> read SampleRule { @model.sample.rules[line - 2] }

fn Audit.quoted(self, line: Int) -> Text {
  rule = @rule(line)
  SampleRule { ..rule, conditions: rule.literals(), exceptions: [] }.text().trim_prefix("rule ")
}

fn free_variables(rule: SampleRule) -> List<Text> {
  rule.variables().filter(variable => not rule.goal().about.has(variable))
}

fn Audit.chosen(self, instance: Instance) -> Text {
  free_variables(@rule(instance.line)).map(name => "{name} = {instance.cast[name]}").join(", ")
}

fn Audit.heading(self, instance: Instance, verb: Str) -> Text {
  (heading, chosen) = ("Rule at line {instance.line} {verb}", @chosen(instance))
  if chosen.is_empty() { heading } else { "{heading} with {chosen}" }
}

// Every fact or figure that's referred to has to have just one step.
fn Audit.find_step(self, fact: Atom) -> Size {
  expect @steps.count(step => step.fact == fact) <= 1
  @steps.find_where(step => step.fact == fact) else panic("{fact} has no step")
}

fn Audit.round(self, literal: Literal) -> Int {
  literal.check.atoms().map(atom => @round_of(atom)).max() else panic("a condition has an atom")
}

fn Audit.round_of(self, atom: Atom) -> Int {
  if is_asked(atom) { 0 } else { @steps[@find_step(atom)].round }
}

fn Audit.number(self, atom: Atom) -> Text {
  if is_asked(atom) { return "{model.as_asked(atom)} = {@answer(atom)}" }
  "{atom} = {@model.span(atom)}, see [{@find_step(atom) + 1}]"
}

fn Audit.citation(self, literal: Literal) -> Citation {
  condition = literal.text()
  status = match @model.is_met(literal) {
    some(true) => "met"
    some(false) => "fails"
    none => "open"
  }

  if literal.check is :sums(left, _, right) and literal.check.has_ranges() {
    numbers = Set.of(literal.check.atoms().map(atom => @number(atom))).keys()
    return Citation {
      status,
      condition,
      sources: "{@model.sum(left)} against {@model.sum(right)}",
      numbers,
    }
  }

  sources = literal.check.atoms().map(atom => {
    if literal.check is :concluded(_) { return "see [{@find_step(atom) + 1}]" }
    question = model.as_asked(atom).text()
    if question == condition { @answer(atom) } else { "{question} = {@answer(atom)}" }
  })

  // An answer that's compared with itself is cited once.
  Citation { status, condition, sources: Set.of(sources).keys().join(", ") }
}

fn Audit.answer(self, question: Atom) -> Text {
  (some(at), some(answer)) =
    (@model.source(question), @model.answer(question)) else return "unknown (not supplied)"
  scope = if @model.sample.lines[at].about is none { ", for every other" } else { "" }
  "{samples.written(answer)} (household line {at + 2}{scope})"
}
