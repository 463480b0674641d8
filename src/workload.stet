// How much work it is to apply some rules to a household's people.
import ./rulebook { Rulebook }
import ./syntax { Ask, Rule }
import ./terms { Mistake }

const limit = 2_000_000

// An ask, a rule or a figure, for which `width` people have to be chosen in every way.
data Part { line: Int, width: Size, unit: Unit }
type Unit = place | variable

fn ask_part(ask: Ask) -> Part {
  Part { line: ask.line, width: ask.term.arguments.size, unit: :place }
}

// A head that repeats a variable still has a fact for every choice of people for its places.
fn rule_part(rule: Rule) -> Part {
  (variables, places) = (rule.variables().size, rule.head.arguments.size)
  Part {
    line: rule.line,
    width: max(variables, places),
    unit: if places > variables { :place } else { :variable },
  }
}

pub fn check(book: Rulebook, people: Size) {
  claim fails == (total(book, people) > limit)

  rules = book.conclusions.values().flat_map(conclusion => conclusion.rules)
  parts = book.asks.values().map(ask_part) + rules.map(rule_part)
  prove parts.sum(part => people.power(part.width)) == total(book, people)
  if is_over_limit(parts, people) { fail too_large(parts, people) }
}

fn is_over_limit(parts: [Part], people: Size) -> Bool {
  claim result == (parts.sum(part => people.power(part.width)) > limit)

  var room = limit
  for at, part in parts {
    invariant room >= 0 and room == limit - parts[..at].sum(done => people.power(done.width))

    count = people.checked_pow(part.width) else return true
    if count > room { return true }
    room -= count
  }

  false
}

fn too_large(parts: [Part], people: Size) -> Mistake {
  // A count may not fit in an Int, so this compares widths. With one person, every count is 1.
  largest = parts.max_by(part => (if people > 1 { part.width } else { 0 }, -part.line))
    else panic("some part is over the limit")
  width = largest.width.with_noun(largest.unit.name, "{largest.unit.name}s")
  Mistake {
    line: largest.line,
    message: "{width} and {people.with_noun("person", "people")} make this the largest part of a load that's over the limit of {limit.with_commas()} choices of people",
  }
}

pub spec fn total(book: Rulebook, people: Int) -> Int {
  rules = book.conclusions.values().flat_map(conclusion => conclusion.rules)
  book.asks.values().sum(ask => people.power(ask.term.arguments.size))
    + rules.sum(rule => people.power(max(rule.variables().size, rule.head.arguments.size)))
}
