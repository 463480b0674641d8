// Which missing answers hold up which open facts.
part hold_ups_claims

import graph { Graph }
import ./engine { Condition, Truth, Way }
import ./givens { Test }
import ./grounding { Case }
import ./household { Answer }
import ./outcome { Outcome }

// The graph has a node for each fact and then one for each question. A fact leads to whatever it's
// waiting for.
pub type HoldUps { waits: Graph, fact_count: Size }

pub fn HoldUps.new(case: Case, outcome: Outcome) -> HoldUps {
  claim result.fact_count == case.plan.facts.size and has_edges(result.waits, case, outcome)
  claim result.waits.node_count == case.plan.facts.size + outcome.answers.size

  fact_count = case.plan.facts.size
  var waits = Graph.new()
  for node in 0..fact_count + outcome.answers.size {
    invariant waits.node_count == node and has_edges(waits, case, outcome)

    if node < fact_count and outcome.truth(node) is :open {
      add_waits(edit waits, case.plan.facts[node].ways, case, outcome)
    }

    waits.end_node()
  }

  HoldUps { waits, fact_count }
}

// Adds the edges of an open fact that has these ways.
fn add_waits(edit waits: Graph, ways: [Way], case: Case, outcome: Outcome) {
  claim has_waits(last_targets(waits), ways, case, outcome) and only_adds_edges(old waits, waits)

  for at, way in ways {
    invariant has_waits(last_targets(waits), ways[..at], case, outcome)

    // A way that has already failed waits for nothing, whatever else it lacks.
    if not way.reaches(:open, outcome.givens, outcome.findings) { continue }
    for done, condition in way.conditions {
      invariant every earlier in way.conditions[..done] {
        has_nodes_for(last_targets(waits), earlier, case, outcome)
      }

      add_wait(edit waits, condition, case, outcome)
    }
  }
}

fn add_wait(edit waits: Graph, condition: Condition, case: Case, outcome: Outcome) {
  claim has_nodes_for(last_targets(waits), condition, case, outcome)
  claim only_adds_edges(old waits, waits)

  match condition {
    :holds(fact) | :unless(fact) => waits.add(fact)
    :given(test) => if outcome.givens[test] is :open {
      for part in case.tests[test].parts() {
        if part.factor > 0
            and part.source is :answer(question)
            and outcome.answers[question] is none {
          waits.add(case.plan.facts.size + question)
        }
      }
    }
  }
}

// A flag for each node, which is set for these facts and for all that they're waiting for.
fn HoldUps.reached(self, facts: [Int]) -> List<Bool> {
  claim is_closed(@waits, result) and every fact in facts { engine.is_marked(result, fact) }

  // allow(slow-guard): the search visits each of these facts anyway.
  @waits.reached(facts)
}

// The questions that any of these facts is waiting for, in order.
pub fn HoldUps.missing_for(self, facts: [Int]) -> List<Size> {
  claim @reached(facts) returns _ and names_marked(result, @reached(facts), @fact_count)

  var questions = List<Size>()
  for question, is_reached in @reached(facts)[@fact_count..] {
    if is_reached { questions.push(question) }
  }

  questions
}

// Those of `facts` that are waiting for this question.
pub fn HoldUps.held_by(self, question: Size, facts: [Size]) -> List<Size> {
  is_waiting =
    @waits.ancestors(List.filled_by(@waits.node_count, node => node == @fact_count + question))
  facts.filter(fact => is_waiting[fact])
}
