import ./helpers { means_rules, mistake_in }
import ./samples { Sample, SampleRule }

fn problem_in(text: Str) -> Text {
  mistake_in(() => { _ = parse(text) })
}

// The rules begin at line 2.
fn problem(rules: Str) -> Text {
  problem_in("ask age(P) number ask here(P) ask near(A, B) mutual ask open decide a\n{rules}")
}

test "an exception is in an earlier stage than its rule" {
  book = parse("ask x decide a rule a if b unless c rule b if x rule c if not b")
  expect book.conclusions.map((name, conclusion) => (name, conclusion.stage))
    == [("a", 2), ("b", 0), ("c", 1)]
}

test "a conclusion may not depend on its own denial, however far round" {
  expect problem("rule a if open\nunless b\nrule b if c\nrule c if open and a")
    == "3: `a` depends on its own denial: `a` needs `not b` (line 3), `b` needs `c` (line 4), `c` needs `a` (line 5)"
  expect problem("rule a if not b\nrule b if not a").contains("its own denial")
  expect problem("rule a if open\nrule unused unless unused").contains("its own denial")
}

test "a circle needs a way in" {
  expect problem("rule a if b\nrule b if a and open")
    .starts_with("2: every rule for `a` leads into a circle")
  expect problem("rule a if b\nrule b if a\nrule b if open") == "accepted"
}

test "a misspelled name isn't taken as no" {
  expect problem("rule a if open\nunless opne")
    == "3: `opne` is neither asked nor concluded by a rule"
}

test "a variable can't first appear in an exception" {
  expect problem("rule a if here(P) unless near(P, Q)").starts_with("2: nothing says who `Q` is")
  expect problem("rule a if here(P) and P != Q").starts_with("2: nothing says who `Q` is")
  expect problem("rule a if not near(P, Q) and here(P) and age(Q) > 1") == "accepted"
}

test "a name is used in one way throughout" {
  expect problem("rule a if age(P)") == "2: `age` is a number, so compare it with something"
  expect problem("rule a if age(P) > here(P)")
    == "2: `here` is yes or no, so it can't be compared or added up"
  expect problem("rule a if near(P)") == "2: `near` is about 2 people, unlike `near(P)`"
  expect problem("rule a if open\nrule a(P) if open") == "3: `a` is about 0 people, unlike `a(P)`"
  expect problem("rule open if here(P)") == "2: `open` is asked, so a rule can't conclude it"
  expect problem("rule b(P, Q) if P != Q")
    == "2: this rule doesn't rest on any answer or conclusion"
}

test "a mistake in an `ask` or a `decide` is reported at its line" {
  expect problem("ask open") == "2: `open` is already asked at line 1"
  expect problem("ask b(P) mutual") == "2: only a question about two people can be mutual"
  expect problem("ask b(P, P)") == "2: `b(P, P)` repeats a variable"
  expect problem(`ask b(P) "Is {Q}?"`).contains("braces")
  expect problem("") == "1: no rule concludes `a`"
  expect problem("rule a if open decide a") == "2: `a` is already decided"
  expect problem("rule a if open rule b(P) if open decide b")
    == "2: `b` is about 1 person, unlike `b`"
  expect problem("rule a if open rule b(P, Q) if open decide b(P, P)")
    == "2: `b(P, P)` repeats a variable"
  expect parse("") fails Mistake { line: 1, .. }
}

test "a mutual question's wording has to name both of its places" {
  expect problem(`ask lives_with(A, B) mutual "Does {B} live with you?"`)
    == "2: a mutual question's wording has to name both `\{A}` and `\{B}`"
}

test "a mistake about a figure is reported at its line" {
  (line, message) = each(
    ("decide children(P)", "`children` is a figure, so it can't be decided"),
    ("count children(P) of C", "`children` is already used at line 7"),
    ("rule children(P) if student(P)", "`children` is already used at line 7"),
    ("ask children(P) number", "`children` is already used at line 7"),
    ("count support(P) of C", "`support` is already used at line 9"),
    ("count age(P) of C", "`age` is already used at line 1"),
    ("count c(P, P) of C", "`c(P, P)` repeats a variable"),
    ("count c(P) of P", "after `of` there has to be exactly one variable"),
    ("ask owes(A, B) number total t of owes(A, B)", "after `of` there has to be exactly one"),
    ("total t of student(Q)", "`student` is yes or no"),
    ("total t of support(Q)", "`support` is yes or no"),
    ("total t of wage(Q)", "`wage` is neither asked nor concluded"),
    ("total t(P) of children(P, Q)", "`children` is about 1 person"),
    ("count c of Q unless parent_of(Q, C)", "nothing says who `C` is"),
    ("rule g if children(P)", "`children` is a number, so compare it with something"),
    ("rule g if 1 < 2", "this compares only constants"),
  )
  expect problem_in("{means_rules}{line}").starts_with("10: {message}")
}

test "a figure needs no condition, and its exceptions and `!=` may use the person counted" {
  line = each(
    "count size of Q",
    "count others(P) of Q if P != Q",
    "count workers of Q unless student(Q)",
    "total all_children of children(Q)",
    "ask owes(A, B) number total t of owes(Q, Q)",
  )
  expect problem_in("{means_rules}{line}") == "accepted"
}

test "a figure is in a later stage than all that it relies on, and an earlier one than its users" {
  book = parse("ask x decide a rule a if t > 0 total t of n(Q) count n(P) of Q if b rule b if x")
  expect book.conclusions.map((name, conclusion) => (name, conclusion.stage))
    == [("a", 3), ("t", 2), ("n", 1), ("b", 0)]
}

test "a figure may not depend on itself, by a condition, an exception or its amount" {
  expect problem("total t(P) of t(Q)")
    == "2: `t` is a figure that depends on itself: `t` needs `t` (line 2)"
  expect problem("rule a unless n > 0\nrule b if a\ncount n of Q if b")
    == "4: `n` is a figure that depends on itself: `n` needs `b` (line 4), `b` needs `a` (line 3), `a` needs `not n` (line 2)"
  expect problem("count n of Q unless 0 * n > age(Q)").contains("depends on itself")
  expect problem("rule a if open rule a if n > 0 count n of Q if a").contains("depends on itself")
}

// A name that one of a sample's rules relies on.
data Link { from: Text, on: Text, is_denied: Bool, line: Int }

fn links_in(sample: Sample) -> List<Link> {
  var links = List<Link>()
  for at, rule in sample.rules {
    (from, line) = (rule.head.name, at + 2)
    if rule.amount is some(atom) {
      links.push(Link { from, on: atom.name, is_denied: false, line })
    }

    for literal in rule.literals() {
      for atom in literal.check.atoms() {
        links.push(Link { from, on: atom.name, is_denied: literal.is_denied, line })
      }
    }
  }

  links
}

fn leads_to(links: [Link], from: Text, goal: Text, path: [Text]) -> Bool {
  if path.has(from) { return false }
  from == goal
    or links.any(link => link.from == from and leads_to(links, link.on, goal, path + [from]))
}

// Whether some rule for `name` can be followed down to answers, without meeting a name twice.
fn ends_in_answers(sample: Sample, name: Text, path: [Text]) -> Bool {
  if path.has(name) { return false }
  sample.rules.any(
    rule => rule.head.name == name and rule.literals().all(literal => {
      :concluded(atom) = literal.check else return true
      ends_in_answers(sample, atom.name, path + [name])
    })
  )
}

// The message has to give links that the rules really have, from the name at fault back to it.
fn circle_in(mistake: Mistake, fault: Str, links: [Link]) -> List<Link> {
  (start, some(rest)) =
    mistake.message.cut_text(fault) else panic("a circle was reported as: {mistake.message}")
  circle = rest.split_text(", ").map(text => {
    named = links.first_where(link => {
      text
        == "`{link.from}` needs `{if link.is_denied { "not " } else { "" }}{link.on}` (line {link.line})"
    })

    copy named else panic("the rules have no such link: {text}")
  })

  expect circle[0].line == mistake.line and start == "`{circle[0].from}`"
  for at, link in circle { expect link.on == circle[(at + 1) % circle.size].from }
  circle
}

type Fate = accepted | denies_itself | unfounded

// Checks what the program makes of a sample's text, and returns that.
fn checked_fate(sample: Sample) -> Fate {
  links = links_in(sample)
  denies_itself = links.any(link => link.is_denied and leads_to(links, link.on, link.from, []))
  unfounded = sample.rules.find_where(rule => not ends_in_answers(sample, rule.head.name, []))

  _ = parse(sample.rules_text()) catch mistake {
    if denies_itself {
      expect circle_in(mistake, " depends on its own denial: ", links)[0].is_denied
      return :denies_itself
    }

    at = unfounded else panic("sound rules were rejected: {mistake.message}")
    expect mistake.line == at + 2
    expect mistake.message.starts_with(
      "every rule for `{sample.rules[at].head.name}` leads into a circle"
    )
    return :unfounded
  }

  expect not denies_itself and unfounded is none
  :accepted
}

test "a text is rejected exactly when a conclusion denies itself or has no foundation" (seed: u64) {
  _ = checked_fate(Sample.tangled(seed))
}

test "drawn rules are often accepted, often deny themselves and often have no foundation" {
  fates = List.filled_by(300, seed => checked_fate(Sample.tangled(u64(seed))))
  for fate in Fate.all { expect fates.count(met => met == fate) >= 30 }
}

// Checks that the text is rejected just if a figure leads back to itself, and returns whether it
// is.
fn has_circular_figure(sample: Sample) -> Bool {
  links = links_in(sample)
  is_circular =
    links.any(link => samples.is_figure(link.from) and leads_to(links, link.on, link.from, []))
  _ = parse(sample.rules_text()) catch mistake {
    expect is_circular
    expect samples.is_figure(
      circle_in(mistake, " is a figure that depends on itself: ", links)[0].from
    )
    return true
  }

  expect not is_circular
  false
}

test "a drawn figure is rejected exactly when it depends on itself" (seed: u64) {
  _ = has_circular_figure(Sample.with_tangled_figure(seed))
}

test "drawn figures often depend on themselves, and often don't" {
  fates = List.filled_by(100, seed => has_circular_figure(Sample.with_tangled_figure(u64(seed))))
  expect 20 <= fates.count(is_circular => is_circular) <= 80
}
