// Checks that each test and figure relies only on what's settled by the start of its stage. The
// proofs about a run depend on that.
part of grounding

spec fn is_known_at(source: Source, stage: Int, figures: [Figure]) -> Bool {
  if source is :figure(at) { at < figures.size and figures[at].stage < stage } else { true }
}

pub spec fn Member.is_ready_at(self, stage: Int, plan: Plan, figures: [Figure]) -> Bool {
  is_known_at(@amount, stage, figures) and every way in @ways {
    every condition in way.conditions {
      match condition {
        :given(test) => test < plan.given_stages.size and plan.given_stages[test] <= stage
        :holds(fact) | :unless(fact) => fact < plan.facts.size and plan.facts[fact].stage < stage
      }
    }
  }
}

spec fn is_in_order(plan: Plan, tests: [Test], figures: [Figure]) -> Bool {
  plan.given_stages.size == tests.size
    and every at, test in tests {
      plan.given_stages[at] < plan.stage_count and every part in givens.parts_of(test) {
        is_known_at(part.source, plan.given_stages[at], figures)
      }
    }
    and every figure in figures {
      figure.stage < plan.stage_count
        and every member in figure.members { member.is_ready_at(figure.stage, plan, figures) }
    }
}

// The first stage that can read it.
fn stage_after(source: Source, figures: [Figure]) -> Size {
  if source is :figure(at) { figures[at].stage + 1 } else { 0 }
}

// A test has to wait for the figures in it.
fn stage_of(test: Test, figures: [Figure]) -> Size {
  claim every part in givens.parts_of(test) { is_known_at(part.source, result, figures) }

  test.parts().map(part => stage_after(part.source, figures)).max()
    else panic("a test reads something")
}

fn Member.waits_for_nothing_at(self, stage: Size, plan: Plan, figures: [Figure]) -> Bool {
  claim if result { @is_ready_at(stage, plan, figures) }

  stage_after(@amount, figures) <= stage
    and @ways.all(way => way.conditions.all(condition => match condition {
      :given(test) => plan.given_stages[test] <= stage
      :holds(fact) | :unless(fact) => plan.facts[fact].stage < stage
    }))
}

fn check_order(plan: Plan, figures: [Figure]) {
  claim every stage in plan.given_stages { stage < plan.stage_count }
  claim every figure in figures {
    figure.stage < plan.stage_count
      and every member in figure.members { member.is_ready_at(figure.stage, plan, figures) }
  }

  is_sound = plan.given_stages.all(stage => stage < plan.stage_count) and figures.all(figure => {
    figure.stage < plan.stage_count
      and figure.members.all(member => member.waits_for_nothing_at(figure.stage, plan, figures))
  })

  if not is_sound {
    panic("a rulebook puts each figure after all that it relies on")
  }
}
