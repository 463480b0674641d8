fn fact(stage: Size, ways: [List<Condition>]) -> Fact {
  Fact { stage, ways: ways.map(conditions => Way { conditions }) }
}

fn run_facts(facts: [Fact], givens: [Truth]) -> List<(Truth, Int)> {
  plan = Plan { facts: copy facts, given_stages: List.filled(givens.size, Size(0)), stage_count: 3 }
  var findings = List.filled(facts.size, unsettled), round: Size = 1
  for stage in 0..plan.stage_count { run_stage(plan, givens, stage, edit findings, edit round) }
  findings.map(finding => (finding.truth, finding.round))
}

test "a chain takes a round for each link, whatever its order" {
  facts = [fact(0, [[:holds(1)]]), fact(0, [[:holds(2)]]), fact(0, [[:given(0)]])]
  truth = each(Truth.all)
  expect run_facts(facts, [truth]) == [(truth, 3), (truth, 2), (truth, 1)]
}

test "an exception waits for a fact that takes several rounds" {
  facts = [fact(1, [[:unless(1)]]), fact(0, [[:holds(2)]]), fact(0, [[:given(0)]])]
  expect run_facts(facts, [:yes]) == [(:no, 3), (:yes, 2), (:yes, 1)]
  expect run_facts(facts, [:no]) == [(:yes, 3), (:no, 2), (:no, 1)]
  expect run_facts(facts, [:open]) == [(:open, 3), (:open, 2), (:open, 1)]
}

test "a missing answer doesn't matter beside a failed condition, or a way that holds" {
  expect run_facts([fact(0, [[:given(0), :given(1)]])], [:open, :no]) == [(:no, 1)]
  expect run_facts([fact(0, [[:given(0)], [:given(1)]])], [:open, :yes]) == [(:yes, 1)]
}

test "a long way that holds beats a short one that's open" {
  facts = [fact(0, [[:given(0)], [:holds(1)]]), fact(0, [[:given(1)]])]
  expect run_facts(facts, [:open, :yes]) == [(:yes, 2), (:yes, 1)]
}

test "a circle holds only with support from outside" {
  facts = [fact(0, [[:holds(1)], [:given(0)]]), fact(0, [[:holds(0)]])]
  expect run_facts(facts, [:yes]) == [(:yes, 1), (:yes, 2)]
  expect run_facts(facts, [:open]) == [(:open, 1), (:open, 2)]
  expect run_facts(facts, [:no]) == [(:no, 1), (:no, 1)]
}
