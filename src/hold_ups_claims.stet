// That the answers which are named are those that hold a fact up. None of this is built.
part of hold_ups

spec fn reads(test: Test, question: Int) -> Bool {
  any part in test.parts() {
    part.factor > 0 and part.source is :answer(asked) and asked == question
  }
}

spec fn is_missing(answers: [Answer?], question: Int) -> Bool {
  answers.get(question) is some(none)
}

// `nodes` has the fact or the missing answers that the condition is about.
spec fn has_nodes_for(nodes: [Int], condition: Condition, case: Case, outcome: Outcome) -> Bool {
  match condition {
    :holds(fact) | :unless(fact) => nodes.has(fact)
    :given(at) => if case.tests.get(at) is some(test) and outcome.givens.get(at) == Truth.open {
      every question, answer in outcome.answers {
        if answer is none and reads(test, question) { nodes.has(case.plan.facts.size + question) }
      }
    } else {
      true
    }
  }
}

spec fn has_waits(nodes: [Int], ways: [Way], case: Case, outcome: Outcome) -> Bool {
  every way in ways {
    if engine.meets(way, :open, outcome.givens, outcome.findings) {
      every condition in way.conditions { has_nodes_for(nodes, condition, case, outcome) }
    }
  }
}

spec fn targets(waits: Graph, node: Int) -> [Int] {
  if 0 <= node < waits.node_count { waits.successors(node).map(target => Int(target)) } else { [] }
}

// The edges of the node that's being built.
spec fn last_targets(waits: Graph) -> [Int] {
  waits.targets[waits.first_edge(waits.node_count)..].map(target => Int(target))
}

spec fn only_adds_edges(before: Graph, after: Graph) -> Bool {
  after.node_count == before.node_count
    and every node in 0..before.node_count { targets(after, node) == targets(before, node) }
    and every target in last_targets(before) { last_targets(after).has(target) }
}

// Each open fact that's in the graph so far leads to all that it's waiting for.
spec fn has_edges(waits: Graph, case: Case, outcome: Outcome) -> Bool {
  every at, fact in case.plan.facts {
    if at < waits.node_count and outcome.findings.get(at)?.truth == Truth.open {
      has_waits(targets(waits, at), fact.ways, case, outcome)
    }
  }
}

spec fn is_closed(waits: Graph, marks: [Bool]) -> Bool {
  marks.size == waits.node_count and every node, is_reached in marks {
    if is_reached {
      every target in targets(waits, node) { engine.is_marked(marks, target) }
    }
  }
}

spec fn names_marked(named: [Size], marks: [Bool], fact_count: Int) -> Bool {
  every node in fact_count..marks.size {
    if marks[node] {
      any question in named { question == node - fact_count }
    }
  }
}

// Whether a test's missing answers are all among those named.
spec fn lacks_only(test: Test, answers: [Answer?], named: [Size]) -> Bool {
  every question, answer in answers {
    if answer is none and reads(test, question) {
      any other in named { other == question }
    }
  }
}

// Giving all the answers that are named settles a fact, whatever they are. Giving only others
// leaves it as it was.
pub proof fn named_answers_hold_a_fact_up(case: Case, few: [Answer?], many: [Answer?], fact: Size) {
  require givens.adds_answers(few, many) and fact < case.plan.facts.size

  claim if Outcome.new(case, few) returns early
      and Outcome.new(case, many) returns late
      and HoldUps.new(case, early) returns hold_ups
      and hold_ups.missing_for([fact]) returns named {
    (if named.all(question => not is_missing(many, question)) { late.truth(fact) is not :open })
      and if named.all(question => is_missing(many, question)) {
        late.truth(fact) == early.truth(fact)
      }
  }

  if Outcome.new(case, few) returns early
      and Outcome.new(case, many) returns late
      and HoldUps.new(case, early) returns hold_ups
      and hold_ups.missing_for([fact]) returns named
      and hold_ups.reached([fact]) returns marks {
    tests = case.tests.map(test => lacks_only(test, few, named))
    search_finds_all(case, early, hold_ups.waits, marks, named, tests)
    runs = engine.Rerun {
      plan: case.plan,
      few: early.givens,
      early: early.findings,
      many: late.givens,
      late: late.findings,
    }

    if every question in named { not is_missing(many, question) } {
      engine.awaited_tests_settle(runs, marks, tests, fact)
    }

    if every question in named { is_missing(many, question) } {
      engine.keeps_what_is_settled(runs)
      engine.other_tests_leave_open(runs, marks, tests, fact, :yes)
      engine.other_tests_leave_open(runs, marks, tests, fact, :no)
    }
  }
}

// Restates what the search of the graph found in the engine's terms.
proof fn search_finds_all(
  case: Case,
  outcome: Outcome,
  waits: Graph,
  marks: [Bool],
  named: [Size],
  tests: [Bool],
) {
  require waits.node_count == case.plan.facts.size + outcome.answers.size
  require case.tests.size == case.plan.given_stages.size and tests.size == case.tests.size
  require has_edges(waits, case, outcome)
    and is_closed(waits, marks)
    and names_marked(named, marks, case.plan.facts.size)
  require every at, test in case.tests { tests[at] == lacks_only(test, outcome.answers, named) }
  claim engine.waits_within(case.plan, outcome.givens, outcome.findings, marks, tests)
}
