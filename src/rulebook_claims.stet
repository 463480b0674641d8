// What's true of every text that's accepted, and the terms that its proof needs. None of this is
// built.
part of rulebook

spec fn mentions(rule: Rule, name: Text) -> Bool {
  rule.totals(name) or any clause in rule.clauses { clause.is_about(name) }
}

spec fn denies(rule: Rule, name: Text) -> Bool {
  any clause in rule.clauses {
    clause.is_denied and clause.check is :fact(term) and term.name == name
  }
}

// Each of `rules` is filed under its conclusion's name, and no other rule is.
spec fn files_all(conclusions: Map<Text, Conclusion>, rules: [Rule]) -> Bool {
  (every rule in rules {
    conclusions.get(rule.head.name) is some(conclusion) and conclusion.rules.has(rule)
  })
    and every name, conclusion in conclusions {
      every rule in conclusion.rules { rule.head.name == name and rules.has(rule) }
    }
}

spec fn same_rules(before: Map<Text, Conclusion>, after: Map<Text, Conclusion>) -> Bool {
  every name: Text { after.get(name)?.rules == before.get(name)?.rules }
}

// There's a dependency for each conclusion that these rules mention.
spec fn covers(links: [Dependency], from: Int, rules: [Rule], numbers: Map<Text, Size>) -> Bool {
  every rule in rules {
    every name, on in numbers {
      (if mentions(rule, name) {
        any link in links {
          link.from == from and link.on == on and (link.has_figure or not rule.is_figure())
        }
      })
        and if denies(rule, name) {
          any link in links { link.from == from and link.on == on and link.is_denial }
        }
    }
  }
}

// No rule relies on a conclusion of a later stage, or denies one of its own. A figure relies only
// on earlier stages.
spec fn is_staged(conclusions: Map<Text, Conclusion>) -> Bool {
  every _, conclusion in conclusions {
    every rule in conclusion.rules {
      every name, other in conclusions {
        if mentions(rule, name) {
          other.stage <= conclusion.stage
            and (not (denies(rule, name) or rule.is_figure()) or other.stage < conclusion.stage)
        }
      }
    }
  }
}

// Each rule mentions the next one's conclusion.
spec fn is_chain(chain: [Rule]) -> Bool {
  chain.size > 0 and every at in 1..chain.size { mentions(chain[at - 1], chain[at].head.name) }
}

// A text is never accepted if a chain of its rules, of any length, ends by denying its start.
pub proof fn self_denial_is_rejected(text: Str, chain: [Rule]) {
  require is_chain(chain) and denies(chain[chain.size - 1], chain[0].head.name)

  claim if syntax.parse(text) returns statements and parse(text) returns _ {
    not every rule in chain { statements.rules.has(rule) }
  }

  if syntax.parse(text) returns statements
      and parse(text) returns book
      and every rule in chain { statements.rules.has(rule) } {
    stages_never_rise(book.conclusions, statements.rules, chain, chain.size - 1)
  }
}

// Nor is it if a chain of its rules, of any length, leads back to a figure.
pub proof fn circular_figure_is_rejected(text: Str, chain: [Rule]) {
  require is_chain(chain) and chain[chain.size - 1].is_figure()
  require mentions(chain[chain.size - 1], chain[0].head.name)

  claim if syntax.parse(text) returns statements and parse(text) returns _ {
    not every rule in chain { statements.rules.has(rule) }
  }

  if syntax.parse(text) returns statements
      and parse(text) returns book
      and every rule in chain { statements.rules.has(rule) } {
    stages_never_rise(book.conclusions, statements.rules, chain, chain.size - 1)
  }
}

proof fn stages_never_rise(
  conclusions: Map<Text, Conclusion>,
  rules: [Rule],
  chain: [Rule],
  at: Int,
) {
  require files_all(conclusions, rules) and is_staged(conclusions)
  require is_chain(chain) and 0 <= at < chain.size and every rule in chain { rules.has(rule) }
  claim conclusions.get(chain[0].head.name) is some(first)
    and conclusions.get(chain[at].head.name) is some(last)
    and last.stage <= first.stage

  if at > 0 { stages_never_rise(conclusions, rules, chain, at - 1) }
}

spec fn leads_into(rule: Rule, circle: [Text]) -> Bool {
  any name in circle { mentions(rule, name) }
}

// Each of these is a conclusion, and every rule for it mentions one of them.
spec fn is_closed(conclusions: Map<Text, Conclusion>, circle: [Text]) -> Bool {
  every name in circle {
    conclusions.get(name) is some(conclusion)
      and every rule in conclusion.rules { leads_into(rule, circle) }
  }
}

spec fn is_founded(conclusions: Map<Text, Conclusion>) -> Bool {
  every circle: List<Text> { circle.size == 0 or not is_closed(conclusions, circle) }
}

spec fn avoids_circles(conclusions: Map<Text, Conclusion>, names: Set<Text>) -> Bool {
  every circle: List<Text> {
    if is_closed(conclusions, circle) {
      every name in circle { not names.has(name) }
    }
  }
}

// Nothing is both asked and concluded.
spec fn Rulebook.has_distinct_names(self) -> Bool {
  every name, _ in @conclusions { not @asks.has(name) }
}

// A text is never accepted if every rule for some of its conclusions leads back to one of them.
pub proof fn mutual_support_is_rejected(text: Str, circle: List<Text>) {
  require circle.size > 0

  claim if syntax.parse(text) returns statements
      and parse(text) returns _
      and every name in circle {
        any rule in statements.rules { rule.head.name == name }
      } {
    any rule in statements.rules { circle.has(rule.head.name) and not leads_into(rule, circle) }
  }

  if syntax.parse(text) returns statements and parse(text) returns book {
    has_a_way_in(book.conclusions, statements.rules, circle)
  }
}

proof fn has_a_way_in(conclusions: Map<Text, Conclusion>, rules: [Rule], circle: List<Text>) {
  require files_all(conclusions, rules) and is_founded(conclusions) and circle.size > 0
  claim if every name in circle {
    any rule in rules { rule.head.name == name }
  } {
    any rule in rules { circle.has(rule.head.name) and not leads_into(rule, circle) }
  }

  // `is_founded` is about every group of conclusions, and this is the one that's needed.
  prove not is_closed(conclusions, circle)
}
