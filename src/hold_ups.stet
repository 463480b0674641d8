// Which missing answers hold up which open facts and inexact figures.
part hold_ups_claims, hold_ups_settling

import graph { Graph }
import ./engine { Condition, Truth, Way }
import ./givens { Source, is_missing }
import ./grounding { Case, Member }
import ./household { Answer }
import ./outcome { Outcome, answers_only_narrow, is_rerun, share_narrows }
import ./ranges { Bounds }
import ./subjects { Topic }

// The graph has a node for each fact, then each figure and then each question. A fact or a figure
// leads to whatever it's waiting for.
pub type HoldUps { waits: Graph, first_figure: Size, first_question: Size }

pub fn HoldUps.new(case: Case, outcome: Outcome) -> HoldUps {
  claim result.first_figure == case.plan.facts.size and has_edges(result.waits, case, outcome)
  claim result.first_question == result.first_figure + case.definitions.size
  claim result.waits.node_count == result.first_question + outcome.answers.size

  first_figure = case.plan.facts.size
  first_question = first_figure + case.definitions.size
  var waits = Graph.new()
  for node in 0..first_question + outcome.answers.size {
    invariant waits.node_count == node and has_edges(waits, case, outcome)

    if node < first_figure and outcome.truth(node) is :open {
      add_waits(edit waits, case.plan.facts[node].ways, case, outcome)
    } else if first_figure <= node < first_question {
      add_figure_waits(edit waits, case.definitions[node - first_figure].members, case, outcome)
    }

    waits.end_node()
  }

  HoldUps { waits, first_figure, first_question }
}

fn add_figure_waits(edit waits: Graph, members: [Member], case: Case, outcome: Outcome) {
  claim has_figure_waits(last_targets(waits), members, case, outcome)
  claim only_adds_edges(old waits, waits)

  for at, member in members {
    invariant has_figure_waits(last_targets(waits), members[..at], case, outcome)

    // Someone who's out, or whose amount is 0, is sure to add just 0.
    if outcome.share(member).is_exact() { continue }
    add_source_wait(edit waits, member.amount, case, outcome)
    if outcome.standing(member) is :open { add_waits(edit waits, member.ways, case, outcome) }
  }
}

// Adds the edges of an open fact or an undecided person that has these ways.
fn add_waits(edit waits: Graph, ways: [Way], case: Case, outcome: Outcome) {
  claim has_waits(last_targets(waits), ways, case, outcome) and only_adds_edges(old waits, waits)

  for at, way in ways {
    invariant has_waits(last_targets(waits), ways[..at], case, outcome)

    // A way that has already failed waits for nothing, whatever else it lacks.
    if not way.reaches(:open, outcome.givens, outcome.findings) { continue }
    for done, condition in way.conditions {
      invariant every earlier in way.conditions[..done] {
        has_nodes_for(last_targets(waits), earlier, case, outcome)
      }

      add_wait(edit waits, condition, case, outcome)
    }
  }
}

fn add_wait(edit waits: Graph, condition: Condition, case: Case, outcome: Outcome) {
  claim has_nodes_for(last_targets(waits), condition, case, outcome)
  claim only_adds_edges(old waits, waits)

  match condition {
    :holds(fact) | :unless(fact) => waits.add(fact)
    :given(test) => if outcome.givens[test] is :open {
      for part in case.tests[test].live_parts(outcome.answers, outcome.ranges) {
        if part.factor > 0 { add_source_wait(edit waits, part.source, case, outcome) }
      }
    }
  }
}

fn add_source_wait(edit waits: Graph, source: Source, case: Case, outcome: Outcome) {
  claim has_node_for(last_targets(waits), source, case, outcome)
  claim only_adds_edges(old waits, waits)

  match source {
    :constant(_) => {}
    :figure(figure) => waits.add(case.plan.facts.size + figure)
    :answer(question) => if outcome.answers[question] is none {
      waits.add(case.plan.facts.size + case.definitions.size + question)
    }
  }
}

fn HoldUps.nodes_of(self, topics: [Topic]) -> List<Int> {
  topics.map(topic => match topic {
    :fact(fact) => Int(fact)
    :figure(figure) => @first_figure + figure
  })
}

// A flag for each node, which is set for these nodes and for all that they're waiting for.
fn HoldUps.reached(self, nodes: [Int]) -> List<Bool> {
  claim is_closed(@waits, result) and every node in nodes { engine.is_marked(result, node) }

  // allow(slow-guard): the search visits each of these nodes anyway.
  @waits.reached(nodes)
}

// The questions that any of these facts or figures is waiting for, in order.
pub fn HoldUps.missing_for(self, topics: [Topic]) -> List<Size> {
  claim @reached(@nodes_of(topics)) returns _
    and names_marked(result, @reached(@nodes_of(topics)), @first_question)

  var questions = List<Size>()
  for question, is_reached in @reached(@nodes_of(topics))[@first_question..] {
    if is_reached { questions.push(question) }
  }

  questions
}

// Those of `facts` that are waiting for this question.
pub fn HoldUps.held_by(self, question: Size, facts: [Size]) -> List<Size> {
  is_waiting =
    @waits.ancestors(List.filled_by(@waits.node_count, node => node == @first_question + question))
  facts.filter(fact => is_waiting[fact])
}
