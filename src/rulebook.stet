// A set of rules that make sense together, and so can be run.
part rulebook_claims

import ./rules { AnswerKind, Ask, Rule }
import ./stages { Dependency }
import ./syntax
import ./terms { Mistake, Term }

// Something that rules conclude about `arity` people. It's yes or no, unless it's a figure.
pub data Conclusion { arity: Size, rules: List<Rule>, stage: Size = 0 }

// If it's a figure, the one rule that defines it.
pub fn Conclusion.definition(self) -> read Rule? {
  if @rules is [rule] and rule.is_figure() { rule } else { none }
}

pub fn Conclusion.is_figure(self) -> Bool { @definition() is not none }

pub type Rulebook {
  pub readonly text: Text,
  pub readonly asks: Map<Text, Ask> = Map(),
  pub readonly conclusions: Map<Text, Conclusion> = Map(),
  // The conclusions that are entitlements, in the order that they were declared.
  pub readonly decisions: List<Text> = [],
}

pub fn parse(text: Str) -> Rulebook {
  claim if succeeds { files_all(result.conclusions, syntax.parse(text).rules) }
  claim if succeeds {
    is_staged(result.conclusions) and is_founded(result.conclusions)
  }

  statements = syntax.parse(text)
  var book = Rulebook { text }
  for ask in statements.asks { book.add_ask(ask) }
  for at, rule in statements.rules {
    invariant files_all(book.conclusions, statements.rules[..at]) and book.has_distinct_names()

    book.add_rule(rule)
  }

  for rule in statements.rules {
    if rule.is_figure() { check_person_counted(rule) }
    book.check_terms(rule)
    check_variables(rule)
  }

  book.assign_stages()
  book.check_foundations()
  for decide in statements.decides { book.add_decision(decide.term, decide.line) }
  if book.decisions.is_empty() {
    fail Mistake {
      line: 1,
      message: "nothing is decided, so add a line such as `decide pension(P)`",
    }
  }

  book
}

pub fn Rulebook.stage_count(self) -> Size {
  last_stage = @conclusions.map((_, conclusion) => conclusion.stage).max()
    else panic("a rulebook decides something")
  last_stage + 1
}

pub fn check_arity(term: Term, arity: Size, line: Int) {
  if term.arguments.size != arity {
    fail Mistake {
      line,
      message: "`{term.name}` is about {arity.with_noun("person", "people")}, unlike `{term}`",
    }
  }
}

fn check_distinct(term: Term, line: Int) {
  if Set.of(term.arguments).size < term.arguments.size {
    fail Mistake { line, message: "`{term}` repeats a variable" }
  }
}

fn Rulebook.add_ask(edit self, ask: Ask) {
  claim identical(@conclusions, old @conclusions)

  (name, line) = (ask.term.name, ask.line)
  if @asks.get(name) is some(first) {
    fail Mistake { line, message: "`{name}` is already asked at line {first.line}" }
  }

  check_distinct(ask.term, line)
  if ask.is_mutual and ask.term.arguments.size != 2 {
    fail Mistake { line, message: "only a question about two people can be mutual" }
  }

  if ask.worded_for(ask.term.arguments).contains("\{") {
    fail Mistake { line, message: "the wording has braces that don't hold one of its variables" }
  }

  // Its people go by the alphabet, so one place alone could name either of them.
  if ask.is_mutual and not ask.names_every_place() {
    places = ask.term.arguments.map(variable => "`\{{variable}}`").join(" and ")
    fail Mistake { line, message: "a mutual question's wording has to name both {places}" }
  }

  @asks[name] = ask
}

fn Rulebook.add_rule(edit self, rule: Rule) {
  claim if succeeds { not @asks.has(rule.head.name) }
  claim if succeeds {
    @conclusions.get(rule.head.name) is some(now)
      and now.rules == ((old @conclusions).get(rule.head.name)?.rules else []) + [rule]
  }

  claim every other: Text {
    other == rule.head.name or @conclusions.get(other) == (old @conclusions).get(other)
  }

  name = rule.head.name
  if @asks.get(name) is some(ask) {
    if rule.is_figure() { fail shared_name(name, ask.line, rule.line) }
    fail Mistake { line: rule.line, message: "`{name}` is asked, so a rule can't conclude it" }
  }

  edit conclusion =
    @conclusions.get_or_insert(name, Conclusion { arity: rule.head.arguments.size, rules: [] })
  if conclusion.rules.first() is some(first) and (first.is_figure() or rule.is_figure()) {
    fail shared_name(name, first.line, rule.line)
  }

  check_arity(rule.head, conclusion.arity, rule.line)
  conclusion.rules.push(rule)
}

fn shared_name(name: Str, line: Int, other_line: Int) -> Mistake {
  Mistake {
    line: max(line, other_line),
    message: "`{name}` is already used at line {min(line, other_line)}, and a figure has its own name and one definition",
  }
}

fn Rulebook.add_decision(edit self, term: Term, line: Int) {
  conclusion = @conclusions.get(term.name)
    else fail Mistake { line, message: "no rule concludes `{term.name}`" }
  if conclusion.is_figure() {
    fail Mistake { line, message: "`{term.name}` is a figure, so it can't be decided" }
  }

  check_arity(term, conclusion.arity, line)
  check_distinct(term, line)
  if @decisions.has(term.name) {
    fail Mistake { line, message: "`{term.name}` is already decided" }
  }

  @decisions.push(term.name)
}

fn Rulebook.check_terms(self, rule: Rule) {
  for reference in rule.references() { @check_term(reference.term, reference.kind, reference.line) }
  if not rule.is_figure() and rule.clauses.all(clause => clause.check is :different(_, _)) {
    fail Mistake { line: rule.line, message: "this rule doesn't rest on any answer or conclusion" }
  }
}

fn Rulebook.check_term(self, term: Term, wanted: AnswerKind, line: Int) {
  (arity, kind) = if @asks.get(term.name) is some(ask) {
    (ask.term.arguments.size, ask.kind)
  } else if @conclusions.get(term.name) is some(conclusion) {
    (conclusion.arity, if conclusion.is_figure() { AnswerKind.number } else { :yes_or_no })
  } else {
    fail Mistake { line, message: "`{term.name}` is neither asked nor concluded by a rule" }
  }

  check_arity(term, arity, line)
  if kind != wanted {
    message: Text = match kind {
      :number => "`{term.name}` is a number, so compare it with something"
      :yes_or_no => "`{term.name}` is yes or no, so it can't be compared or added up"
    }

    fail Mistake { line, message }
  }
}

fn check_person_counted(figure: Rule) {
  check_distinct(figure.head, figure.line)
  if figure.fixed_variables().size != figure.head.arguments.size + 1 {
    fail Mistake {
      line: figure.line,
      message: "after `of` there has to be exactly one variable that isn't in `{figure.head}`, for the person counted",
    }
  }
}

// `not lives_with(P, Q)` with no other Q could mean "with nobody" or "not with everybody", and a
// wrong guess would decide someone's entitlement.
fn check_variables(rule: Rule) {
  var introduced = Set.of(rule.fixed_variables())
  for clause in rule.clauses {
    if clause.is_denied { continue }
    for term in clause.check.terms() { introduced.extend(term.arguments) }
  }

  for clause in rule.clauses {
    stray = clause.check.variables().first_where(name => not introduced.has(name)) else continue
    fail Mistake {
      line: clause.line,
      message: "nothing says who `{stray}` is; for \"nobody\", conclude \"somebody\" in another rule and deny that",
    }
  }
}

// The dependencies of conclusion number `from`, which has these rules.
fn dependencies_of(from: Size, rules: [Rule], numbers: Map<Text, Size>) -> List<Dependency> {
  claim covers(result, from, rules, numbers)

  rules.flat_map(rule => rule.references().filter_map(reference => Dependency {
    from,
    on: try numbers.get(reference.term.name),
    is_denial: reference.is_denied,
    has_figure: rule.is_figure() or reference.kind is :number,
    line: reference.line,
  }))
}

fn Rulebook.circle_mistake(self, circle: [Dependency]) -> Mistake {
  names = @conclusions.keys()
  figure = circle.find_where(link => @conclusions[names[link.from]].is_figure())
  start = figure else 0
  links = (circle[start..] + circle[..start]).map(link => {
    "`{names[link.from]}` needs `{if link.is_denial { "not " } else { "" }}{names[link.on]}` (line {link.line})"
  })

  fault = if figure is none {
    "depends on its own denial"
  } else {
    "is a figure that depends on itself"
  }

  Mistake {
    line: circle[start].line,
    message: "`{names[circle[start].from]}` {fault}: {links.join(", ")}",
  }
}

fn Rulebook.assign_stages(edit self) {
  claim if succeeds {
    is_staged(@conclusions) and same_rules(old @conclusions, @conclusions)
  }

  names = @conclusions.keys()
  var numbers = Map<Text, Size>(), dependencies = List<Dependency>()
  for number, name in names {
    invariant every at in 0..number { numbers.get(names[at]) is some(found) and found == at }

    numbers[name] = number
  }

  for from, name in names {
    invariant every at in 0..from {
      covers(dependencies, at, @conclusions[names[at]].rules, numbers)
    }

    dependencies += dependencies_of(from, @conclusions[name].rules, numbers)
  }

  assigned = stages.assign(names.size, dependencies) catch circle {
    fail @circle_mistake(circle.links)
  }

  for number, name in names {
    invariant same_rules(old @conclusions, @conclusions)
    invariant every at in 0..number { @conclusions.get(names[at])?.stage == assigned[at] }

    @conclusions[name].stage = assigned[number]
  }
}

// Each conclusion needs some chain of rules that begins with answers alone.
fn Rulebook.check_foundations(self) {
  proved require @has_distinct_names()
  claim if succeeds { is_founded(@conclusions) }

  var founded = Set.of(@asks.keys())
  loop {
    invariant avoids_circles(@conclusions, founded)

    known = founded.size
    for name, conclusion in @conclusions {
      invariant avoids_circles(@conclusions, founded)

      if not founded.has(name) and conclusion.rules.any(rule => rests_on(rule, founded)) {
        founded.add(name)
      }
    }

    if founded.size == known { break }
  }

  for name, conclusion in @conclusions {
    if founded.has(name) { continue }
    fail Mistake {
      line: conclusion.rules[0].line,
      message: "every rule for `{name}` leads into a circle, so it can't rest on supplied facts",
    }
  }
}

fn rests_on(rule: Rule, names: Set<Text>) -> Bool {
  claim every name: Text {
    if result and mentions(rule, name) { names.has(name) }
  }

  rule.references().all(reference => names.has(reference.term.name))
}
