// Which missing answers hold up which open facts.
import graph { Graph }
import ./grounding { Case }
import ./outcome { Outcome }

// The graph has a node for each fact and then one for each question. A fact leads to whatever it's
// waiting for.
pub type HoldUps { waits: Graph, fact_count: Size }

pub fn HoldUps.new(case: Case, outcome: Outcome) -> HoldUps {
  fact_count = case.plan.facts.size
  waits = Graph.filled_by(fact_count + outcome.answers.size, (edit edges, node) => {
    if node >= fact_count or outcome.truth(node) is not :open { return }

    // A way that has already failed waits for nothing, whatever else it lacks.
    for way in case.plan.facts[node].ways {
      if not way.reaches(:open, outcome.givens, outcome.findings) { continue }
      for condition in way.conditions {
        match condition {
          :holds(fact) | :unless(fact) => edges.add(fact)
          :given(test) => for question in case.tests[test].questions() {
            if outcome.answers[question] is none { edges.add(fact_count + question) }
          }
        }
      }
    }
  })

  HoldUps { waits, fact_count }
}

// The questions that any of these facts is waiting for, in order.
pub fn HoldUps.missing_for(self, facts: [Int]) -> List<Size> {
  var questions = List<Size>()

  // allow(slow-guard): the search visits each of these facts anyway.
  for question, is_reached in @waits.reached(facts)[@fact_count..] {
    if is_reached { questions.push(question) }
  }

  questions
}

// Those of `facts` that are waiting for this question.
pub fn HoldUps.held_by(self, question: Size, facts: [Size]) -> List<Size> {
  is_waiting =
    @waits.ancestors(List.filled_by(@waits.node_count, node => node == @fact_count + question))
  facts.filter(fact => is_waiting[fact])
}
