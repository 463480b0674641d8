// That the answers which are named are those that hold a fact or a figure up. None of this is
// built.
part of hold_ups

// The node of a figure or a missing answer.
spec fn node_for(source: Source, case: Case, outcome: Outcome) -> Int? {
  match source {
    :figure(at) => case.plan.facts.size + at
    :answer(at) if is_missing(outcome.answers, at) =>
      case.plan.facts.size + case.definitions.size + at
    else => none
  }
}

spec fn has_node_for(nodes: [Int], source: Source, case: Case, outcome: Outcome) -> Bool {
  if node_for(source, case, outcome) is some(node) { nodes.has(node) } else { true }
}

// `nodes` has the fact, the figures or the missing answers that the condition is waiting for.
spec fn has_nodes_for(nodes: [Int], condition: Condition, case: Case, outcome: Outcome) -> Bool {
  match condition {
    :holds(fact) | :unless(fact) => nodes.has(fact)
    :given(at) => if case.tests.get(at) is some(test) and outcome.givens.get(at) == Truth.open {
      every part in outcome.values().live_parts(test) {
        part.factor == 0 or has_node_for(nodes, part.source, case, outcome)
      }
    } else {
      true
    }
  }
}

spec fn has_waits(nodes: [Int], ways: [Way], case: Case, outcome: Outcome) -> Bool {
  every way in ways {
    if engine.meets(way, :open, outcome.givens, outcome.findings) {
      every condition in way.conditions { has_nodes_for(nodes, condition, case, outcome) }
    }
  }
}

spec fn has_figure_waits(nodes: [Int], members: [Member], case: Case, outcome: Outcome) -> Bool {
  every member in members {
    if not outcome.added_by(member).is_one_number() {
      has_node_for(nodes, member.amount, case, outcome)
        and (outcome.has_way(member, :yes) or has_waits(nodes, member.ways, case, outcome))
    }
  }
}

spec fn targets(waits: Graph, node: Int) -> [Int] {
  if 0 <= node < waits.node_count { waits.successors(node).map(target => Int(target)) } else { [] }
}

// The edges of the node that's being built.
spec fn last_targets(waits: Graph) -> [Int] {
  waits.targets[waits.first_edge(waits.node_count)..].map(target => Int(target))
}

spec fn only_adds_edges(before: Graph, after: Graph) -> Bool {
  after.node_count == before.node_count
    and every node in 0..before.node_count { targets(after, node) == targets(before, node) }
    and every target in last_targets(before) { last_targets(after).has(target) }
}

// Each open fact and each figure that's in the graph so far leads to all that it's waiting for.
spec fn has_edges(waits: Graph, case: Case, outcome: Outcome) -> Bool {
  (every at, fact in case.plan.facts {
    if at < waits.node_count and outcome.findings.get(at)?.truth == Truth.open {
      has_waits(targets(waits, at), fact.ways, case, outcome)
    }
  })
    and every at, figure in case.definitions {
      if case.plan.facts.size + at < waits.node_count {
        has_figure_waits(targets(waits, case.plan.facts.size + at), figure.members, case, outcome)
      }
    }
}

spec fn is_closed(waits: Graph, marks: [Bool]) -> Bool {
  marks.size == waits.node_count and every node, is_reached in marks {
    if is_reached {
      every target in targets(waits, node) { engine.is_marked(marks, target) }
    }
  }
}

spec fn names_marked(named: [Size], marks: [Bool], first_question: Int) -> Bool {
  every node in first_question..marks.size {
    if marks[node] {
      any question in named { question == node - first_question }
    }
  }
}

// Giving all the answers that are named settles a fact, whatever they are. Giving only others
// leaves it as it was.
pub proof fn named_answers_hold_a_fact_up(case: Case, few: [Answer?], many: [Answer?], fact: Size) {
  require givens.adds_answers(few, many) and fact < case.plan.facts.size

  claim if Outcome.new(case, few) returns early
      and Outcome.new(case, many) returns late
      and HoldUps.new(case, early) returns hold_ups
      and hold_ups.missing_for([:fact(fact)]) returns named {
    (if named.all(question => not is_missing(many, question)) { late.truth(fact) is not :open })
      and if named.all(question => is_missing(many, question)) {
        late.truth(fact) == early.truth(fact)
      }
  }

  if Outcome.new(case, few) returns early
      and Outcome.new(case, many) returns late
      and HoldUps.new(case, early) returns hold_ups
      and hold_ups.missing_for([:fact(fact)]) returns named
      and hold_ups.reached(hold_ups.nodes_of([:fact(fact)])) returns marks {
    search_decides(Search { case, early, late, marks, has_all: true }, hold_ups.waits, named)
    search_decides(Search { case, early, late, marks, has_all: false }, hold_ups.waits, named)
  }
}

// Giving all the answers that are named makes a figure one number, whatever they are. Giving only
// others leaves its range as it was.
pub proof fn named_answers_hold_a_figure_up(
  case: Case,
  few: [Answer?],
  many: [Answer?],
  figure: Size,
) {
  require givens.adds_answers(few, many) and figure < case.definitions.size

  claim if Outcome.new(case, few) returns early
      and Outcome.new(case, many) returns late
      and HoldUps.new(case, early) returns hold_ups
      and hold_ups.missing_for([:figure(figure)]) returns named {
    (if named.all(question => not is_missing(many, question)) {
      late.ranges[figure].bounds().is_one_number()
    })
      and if named.all(question => is_missing(many, question)) {
        late.ranges[figure].bounds() == early.ranges[figure].bounds()
      }
  }

  if Outcome.new(case, few) returns early
      and Outcome.new(case, many) returns late
      and HoldUps.new(case, early) returns hold_ups
      and hold_ups.missing_for([:figure(figure)]) returns named
      and hold_ups.reached(hold_ups.nodes_of([:figure(figure)])) returns marks {
    search_decides(Search { case, early, late, marks, has_all: true }, hold_ups.waits, named)
    search_decides(Search { case, early, late, marks, has_all: false }, hold_ups.waits, named)
  }
}

proof fn search_decides(search: Search, waits: Graph, named: [Size]) {
  require is_rerun(search.case, search.early, search.late)
  require has_edges(waits, search.case, search.early) and is_closed(waits, search.marks)
  require names_marked(
    named,
    search.marks,
    search.case.plan.facts.size + search.case.definitions.size,
  )
  claim if every question in named { is_missing(search.late.answers, question) != search.has_all } {
    search.follows_before(search.case.plan.stage_count)
  }

  search_finds_all(search, waits)
  if every question in named { is_missing(search.late.answers, question) != search.has_all } {
    stages_follow(search, search.case.plan.stage_count)
  }
}

// Restates what the search of the graph found in terms of facts, figures and tests.
proof fn search_finds_all(search: Search, waits: Graph) {
  require search.early.is_complete(search.case)
  require has_edges(waits, search.case, search.early) and is_closed(waits, search.marks)
  claim search.is_closed()
}
