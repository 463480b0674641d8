// Derives facts in rounds. Facts are only numbers here: this module knows nothing of people, of
// the rules' text or of the screen.
part engine_claims, engine_stability, engine_waiting

// `open` means that a missing answer leaves it undecided.
pub table Truth | rank: Int {
  no            | 0
  open          | 1
  yes           | 2
}

pub table Truth.opposite(self) -> Truth {
  :no   => :yes
  :open => :open
  :yes  => :no
}

pub type Condition =
  | given(Size)   // a test of the supplied answers passes
  | holds(Size)   // a derived fact holds
  | unless(Size)  // a derived fact doesn't hold

// One way for a fact to hold, which needs all of its conditions.
pub data Way { conditions: List<Condition> }

pub data Fact { stage: Size, ways: List<Way> }

// Facts that can be run. One may rely on others of its own stage, but its exceptions all belong to
// earlier stages. Each given is known from the start of its stage in `given_stages`.
pub data Plan { facts: List<Fact>, given_stages: List<Size>, stage_count: Size }
  where facts.all(
    fact => fact.stage < stage_count and fact.ways.all(way => {
      way.conditions.all(condition => match condition {
        :given(test) => test < given_stages.size and given_stages[test] <= fact.stage
        :holds(other) => other < facts.size and facts[other].stage <= fact.stage
        :unless(other) => other < facts.size and facts[other].stage < fact.stage
      })
    })
  )

// What the run found about a fact. Rounds count from 1, and the answers belong to round 0.
pub data Finding { truth: Truth, round: Size }

// A fact counts as no until it's settled, so that it can't support anything, even as a maybe. Its
// round of 0 tells it from a real no. No exception reads it, as those are all of earlier stages.
pub const unsettled = Finding { truth: :no, round: 0 }

// A stage goes through these in order, and repeats each until it settles nothing more.
table Phase | truth: Truth {
  // Some way has all of its conditions met.
  proving   | :yes
  // Some way would have, if missing answers turned out right.
  doubting  | :open
  // Every way has a condition that's known to fail.
  refuting  | :no
  // What's left could only hold by supporting itself.
  closing   | :no
}

pub fn Condition.finding(self, givens: [Truth], findings: [Finding]) -> Finding {
  match self {
    :given(test) => Finding { truth: givens[test], round: 0 }
    :holds(fact) => findings[fact]
    :unless(fact) => Finding { truth: findings[fact].truth.opposite(), round: findings[fact].round }
  }
}

// Returns whether every condition is at least as true as `level`.
pub fn Way.reaches(self, level: Truth, givens: [Truth], findings: [Finding]) -> Bool {
  @conditions.all(condition => condition.finding(givens, findings).truth.rank >= level.rank)
}

fn Way.is_ruled_out(self, givens: [Truth], findings: [Finding]) -> Bool {
  @conditions.any(condition => {
    found = condition.finding(givens, findings)
    found.truth is :no and (condition is :given(_) or found.round > 0)
  })
}

fn Fact.is_ready(self, phase: Phase, givens: [Truth], findings: [Finding]) -> Bool {
  match phase {
    :proving | :doubting => @ways.any(way => way.reaches(phase.truth, givens, findings))
    :refuting => @ways.all(way => way.is_ruled_out(givens, findings))
    :closing => true
  }
}

// Settles the facts of this stage that are ready. It sees only what earlier rounds have settled.
fn run_round(
  plan: Plan,
  givens: [Truth],
  findings: [Finding],
  stage: Size,
  phase: Phase,
  round: Size,
) -> List<Finding> {
  proved require givens.size == plan.given_stages.size
    and is_underway(plan, givens, findings, stage, round)
  claim is_underway(plan, givens, result, stage, round + 1)
  claim only_adds(plan, findings, result, stage, phase.truth)
  claim only_settles(findings, result)
  claim if result == findings { is_exhausted(plan, givens, findings, stage, phase) }

  List.filled_by(findings.size, at => {
    fact = plan.facts[at]
    is_due = fact.stage == stage and findings[at].round == 0
    if is_due and fact.is_ready(phase, givens, findings) {
      Finding { truth: phase.truth, round }
    } else {
      findings[at]
    }
  })
}

fn run_phase(
  plan: Plan,
  givens: [Truth],
  stage: Size,
  phase: Phase,
  edit findings: List<Finding>,
  edit round: Size,
) {
  proved require givens.size == plan.given_stages.size
    and is_underway(plan, givens, findings, stage, round)
  claim is_underway(plan, givens, findings, stage, round)
  claim only_adds(plan, old findings, findings, stage, phase.truth)
  claim is_exhausted(plan, givens, findings, stage, phase)

  loop {
    decreases unsettled_count(findings)

    next = run_round(plan, givens, findings, stage, phase, round)
    if next == findings { return }
    findings = next
    round += 1
  }
}

// Settles every fact of a stage, from this round on. The givens of later stages aren't read.
pub fn run_stage(
  plan: Plan,
  givens: [Truth],
  stage: Size,
  edit findings: List<Finding>,
  edit round: Size,
) {
  proved require has_reached(plan, givens, findings, stage, round)
  claim has_reached(plan, givens, findings, stage + 1, round)
  claim every at, fact in plan.facts { fact.stage == stage or findings[at] == (old findings)[at] }
  claim terminates

  spec start = findings
  run_phase(plan, givens, stage, :proving, edit findings, edit round)
  spec proved = findings

  // Proving leaves the earlier stages as they were, and misses nothing that holds in this one.
  proof still_misses_nothing(plan, givens, start, proved, stage, :yes, stage, :yes)
  proof still_misses_nothing(plan, givens, start, proved, stage, :yes, stage, :open)
  prove misses_nothing(plan, givens, proved, stage + 1, :yes)

  run_phase(plan, givens, stage, :doubting, edit findings, edit round)
  spec doubted = findings

  // Whatever is still unsettled has no way that holds or may hold, so it's safe to make it no.
  prove misses_nothing(plan, givens, doubted, stage + 1, :open)

  run_phase(plan, givens, stage, :refuting, edit findings, edit round)
  run_phase(plan, givens, stage, :closing, edit findings, edit round)
  proof still_misses_nothing(plan, givens, doubted, findings, stage, :no, stage + 1, :yes)
  proof still_misses_nothing(plan, givens, doubted, findings, stage, :no, stage + 1, :open)
}
