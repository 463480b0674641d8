// Reads a saved explanation back from its text, and checks each thing that it says against the
// slow model. It calls none of the program's code.
import ./model { Instance, Model }
import ./samples { Atom, Literal, SampleRule }

// A line such as "fails age(al) > 1: age(al) = 0 (household line 2)".
pub data Citation { status: Text, condition: Text, sources: Text }

pub data Section { heading: Text, rule: Text = "", citations: List<Citation> = [] }

pub data Step { fact: Atom, verdict: Text, round: Int, sections: List<Section> = [] }

fn halves(text: Str, separator: Str) -> (Text, Text) {
  (before, some(after)) = text.cut_text(separator) else panic("`{text}` lacks `{separator}`")
  (before, after)
}

fn read_atom(text: Str) -> Atom {
  (name, some(people)) = text.cut('(') else return Atom { name: text, about: [] }
  Atom { name, about: people.trim_suffix(")").split_text(", ").map(person => copy person) }
}

// Step [n] is at index n - 1.
pub fn read_steps(explanation: Str) -> List<Step> {
  var steps = List<Step>()
  for line in halves(explanation, "\nREASONS\n").1.lines() {
    if line.is_empty() { continue }
    if line.strip_prefix("[{steps.size + 1}] ") is some(title) {
      (fact, rest) = halves(title, ": ")
      round = halves(rest, "round ").1.trim_suffix(")").to_int() else panic("no round in `{line}`")
      steps.push(Step { fact: read_atom(fact), verdict: halves(rest, " (").0, round })
      continue
    }

    edit sections = steps[steps.size - 1].sections
    if line.starts_with("    Rule at") {
      sections.push(Section { heading: line.trim().trim_suffix(":") })
      continue
    }

    edit section = sections[sections.size - 1]
    if section.rule.is_empty() {
      section.rule = line.trim()
    } else {
      (status, rest) = halves(line.trim(), " ")
      (condition, sources) = halves(rest.trim(), ": ")
      section.citations.push(Citation { status, condition, sources })
    }
  }

  steps
}

// The explanation has to be of these facts, with no answer altered.
pub fn check(explanation: Str, facts: [Atom], model: Model) {
  audit = Audit { model, steps: read_steps(explanation) }
  expect audit.steps.first_items(facts.size).map(step => step.fact) == facts

  var conclusions = ""
  for at, fact in facts {
    conclusions += "{fact}: {audit.verdict(fact)}, see [{at + 1}]\n"
    for question in model.missing_for(fact) {
      conclusions += "    held up by {question}: {question}?\n"
    }
  }

  people = model.sample.people.join(", ")
  expect halves(explanation, "\nREASONS\n").0
    == "People (household line 1): {people}\n\nCONCLUSIONS\n\n{conclusions}"

  for step in audit.steps {
    expect step.verdict == audit.verdict(step.fact)
    match model.holds(step.fact) {
      some(true) => audit.check_approval(step)
      some(false) => audit.check_refusal(step)
      none => audit.check_open(step)
    }
  }
}

type Audit { model: read Model, steps: List<Step> }

fn Audit.verdict(self, fact: Atom) -> Str {
  is_decision = @model.sample.decisions.any(heading => heading.name == fact.name)
  match @model.holds(fact) {
    some(true) => if is_decision { "approved" } else { "yes" }
    some(false) => if is_decision { "refused" } else { "no" }
    none => "open"
  }
}

// It gives one choice of people for which a rule holds, by facts of earlier rounds.
fn Audit.check_approval(self, step: Step) {
  expect step.sections.size == 1
  section = step.sections[0]
  instance = @model.instances[step.fact].first_where(
    one => @heading(one, "holds") == section.heading
  ) else panic("`{section.heading}` doesn't conclude {step.fact}")
  @check_whole(section, instance)
  for literal in instance.literals {
    expect @model.is_met(literal) == true and @round(literal) < step.round
  }
}

// It gives every choice of people for which a rule hasn't failed.
fn Audit.check_open(self, step: Step) {
  instances = @model.instances[step.fact].filter(instance => not @model.has_failed(instance))
  expect step.sections.map(section => section.heading)
    == instances.map(instance => @heading(instance, "may hold"))
  for at, instance in instances { @check_whole(step.sections[at], instance) }
}

// It gives every rule, with a failed condition for every choice of people.
fn Audit.check_refusal(self, step: Step) {
  var lines = List<Int>()
  for at, rule in @model.sample.rules {
    if rule.head.name == step.fact.name { lines.push(at + 2) }
  }

  expect step.sections.size == lines.size
  for at, section in step.sections {
    line = lines[at]
    instances = @model.instances[step.fact].filter(instance => instance.line == line)
    free = free_variables(@rule(line))
    ending: Text = if instances.is_empty() {
      "has nobody here to apply to"
    } else if free.is_empty() {
      "fails"
    } else {
      "fails for every {free.join(" and ")} in the household"
    }

    expect section.heading == "Rule at line {line} {ending}" and section.rule == @quoted(line)

    literals = instances.flat_map(instance => instance.literals)
    cited = section.citations.map(citation => meaning(@check_failure(step, citation, literals)))
    expect Set.of(cited).size == cited.size
    @check_coverage(step, cited, instances)
  }
}

// Each choice of people is ruled out by something that's cited, and by a circle only if nothing
// else failed. Whatever is cited was the first to fail for some choice.
fn Audit.check_coverage(self, step: Step, cited: [Literal], instances: [Instance]) {
  var earliest = Set<Literal>()
  for instance in instances {
    failed = instance.literals.filter(literal => @model.is_met(literal) == false).map(meaning)

    // Only the facts that have a step have a known round.
    dated = failed.filter(literal => match literal.check {
      :concluded(fact) => @steps.any(other => other.fact == fact)
      else => true
    })

    first = dated.map(literal => @round(literal)).min() else panic("nothing rules a choice out")
    earliest.extend(dated.filter(literal => @round(literal) == first))
    expect dated.any(
      literal => cited.has(literal) and (@round(literal) < step.round or first == step.round)
    )
  }

  expect cited.all(literal => earliest.has(literal))
}

// A condition on a mutual question is the same condition in either order.
fn meaning(literal: Literal) -> Literal {
  if literal.check is :concluded(_) { literal } else { literal.with_atoms(model.as_asked) }
}

// Returns the one of `literals` that's cited.
fn Audit.check_failure(self, step: Step, citation: Citation, literals: [Literal]) -> Literal {
  literal = literals.first_where(one => one.text() == citation.condition)
    else panic("the rule has no condition `{citation.condition}` for {step.fact}")
  expect @model.is_met(literal) == false and @round(literal) <= step.round

  // Without the note the rounds fall, so the chain ends. With it, there has to be a real circle.
  var expected = @citation(literal)
  if @round(literal) == step.round {
    expect literal.check is :concluded(fact) and @model.needs_circle(fact)
    expect @model.needs_circle(step.fact)
    expected.sources = "only a circle could support it, {expected.sources}"
  }

  expect citation == expected
  literal
}

fn Audit.check_whole(self, section: Section, instance: Instance) {
  expect section.rule == @quoted(instance.line)
  expect section.citations == instance.literals.map(literal => @citation(literal))
}

fn Audit.rule(self, line: Int) -> read SampleRule { @model.sample.rules[line - 2] }

fn Audit.quoted(self, line: Int) -> Text {
  rule = @rule(line)
  "{rule.head} if {rule.literals().map(literal => literal.text()).join(" and ")}"
}

fn free_variables(rule: SampleRule) -> List<Text> {
  rule.variables().filter(variable => not rule.head.about.has(variable))
}

fn Audit.heading(self, instance: Instance, verb: Str) -> Text {
  chosen = free_variables(@rule(instance.line)).map(name => "{name} = {instance.cast[name]}")
  heading = "Rule at line {instance.line} {verb}"
  if chosen.is_empty() { heading } else { "{heading} with {chosen.join(", ")}" }
}

// Every fact that's referred to has to have just one step.
fn Audit.find_step(self, fact: Atom) -> Size {
  expect @steps.count(step => step.fact == fact) <= 1
  @steps.find_where(step => step.fact == fact) else panic("{fact} has no step")
}

fn Audit.round(self, literal: Literal) -> Int {
  if literal.check is :concluded(fact) { @steps[@find_step(fact)].round } else { 0 }
}

fn Audit.citation(self, literal: Literal) -> Citation {
  condition = literal.text()
  status = match @model.is_met(literal) {
    some(true) => "met"
    some(false) => "fails"
    none => "open"
  }

  sources = literal.check.atoms().map(atom => {
    if literal.check is :concluded(_) { return "see [{@find_step(atom) + 1}]" }
    question = model.as_asked(atom).text()
    if question == condition { @answer(atom) } else { "{question} = {@answer(atom)}" }
  })

  // An answer that's compared with itself is cited once.
  Citation { status, condition, sources: Set.of(sources).keys().join(", ") }
}

fn Audit.answer(self, question: Atom) -> Text {
  (some(at), some(answer)) =
    (@model.source(question), @model.answer(question)) else return "unknown (not supplied)"
  scope = if @model.sample.lines[at].about is none { ", for every other" } else { "" }
  "{samples.written(answer)} (household line {at + 2}{scope})"
}
