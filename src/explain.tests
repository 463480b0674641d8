import ./helpers { case_from, case_of, figure_named, means_test, outcome_of }
import ./samples { Sample }

const settling_rules = """
  ask citizen(P) ask partners(A, B) mutual decide settled(P)
  rule settled(P) if partners(P, Q) and P != Q and settled(Q)
  rule settled(P) if citizen(P)
  """

// The step back from the first person's decision.
fn why(home: Str) -> List<Text> {
  case = case_of(settling_rules, home)
  step_back(case, outcome_of(case), case.decisions[0]).map(section => {
    reasons = section.reasons.map(reason => {
      " {reason.text}={reason.truth}{if reason.is_circular { " (circle)" } else { "" }}"
    })

    "{section.heading}:{reasons.join("")}"
  })
}

test "an approval isn't explained by a fact that was derived from it" {
  expect why("people a, b partners(a, b) = yes citizen(a) = yes")
    == ["Rule at line 3 holds: citizen(a)=yes"]
  expect why("people a, b partners(a, b) = yes citizen(b) = yes")
    == ["Rule at line 2 holds with Q = b: partners(a, b)=yes settled(b)=yes"]
}

test "a refusal accounts for every rule and every person" {
  expect why(
    "people a, b, c partners(a, b) = yes every other partners = no every other citizen = no"
  )
    == [
      "Rule at line 2 fails for every Q in the household: settled(b)=no (circle) partners(a, c)=no",
      "Rule at line 3 fails: citizen(a)=no",
    ]
  expect why("people a citizen(a) = no")
    == ["Rule at line 2 has nobody here to apply to:", "Rule at line 3 fails: citizen(a)=no"]
}

test "an open question shows only the ways that are still open" {
  expect why("people a, b, c partners(a, c) = no citizen(a) = no citizen(b) = yes")
    == ["Rule at line 2 may hold with Q = b: partners(a, b)=open settled(b)=yes"]
}

test "an answer says where it came from" {
  case = case_of(settling_rules, "people a, b\ncitizen(a) = yes\nevery other partners = no")
  var answers = case.supplied_answers()
  answers[4] = none
  outcome = Outcome.new(case, answers)
  expect [0, 1, 3, 4].map(question => describe_answer(case, outcome, question)) == [
    "citizen(a) = yes (household line 2)",
    "citizen(b) = unknown (not supplied)",
    "partners(a, b) = no (household line 3, for every other)",
    "partners(b, b) = unknown (altered from no)",
  ]
}

fn who(case: Case, figure: Str) -> List<Text> {
  shares(case, outcome_of(case), figure_named(case, figure)).map(one => {
    grounds = one.grounds.map(ground => {
      "{ground.scope}{ground.reasons.map(reason => " {reason.text}={reason.truth}").join("")}"
    })

    "{one.heading}: {one.remark}{grounds.join("; ").trim()}"
  })
}

test "a count says who's in, undecided or out, and why" {
  expect who(means_test(""), "children(ada)") == [
    "cleo is in, and adds 1: parent_of(ada, cleo)=yes age(cleo) < 16=yes",
    "dev is undecided, and would add 1: parent_of(ada, dev)=yes age(dev) < 16=open",
    "ada is out: parent_of(ada, ada)=no",
    "ben is out: parent_of(ada, ben)=no",
    "eve is out: parent_of(ada, eve)=no",
  ]
}

test "a person's reasons account for the remaining variables" {
  case = case_of(
    "{settling_rules} count n of P if partners(P, Q) and P != Q",
    "people a, b, c partners(a, b) = yes",
  )
  expect who(case, "n")[1..] == [
    "b is in, and adds 1: with Q = a partners(b, a)=yes",
    "c is undecided, and would add 1: with Q = a partners(c, a)=open; with Q = b partners(c, b)=open",
  ]

  alone = case_of("{settling_rules} count n of P if citizen(Q)", "people a citizen(a) = no")
  expect who(alone, "n") == ["a is out: for every Q in the household citizen(a)=no"]
}

test "a person has a reason though no answer bears on them" {
  case = case_of("{settling_rules} count others(P) of Q if P != Q", "\npeople a, b")
  expect who(case, "others(a)") == [
    "b is in, and adds 1: one of the people (household line 2)",
    "a is out: ruled out by P != Q",
  ]
}

// Adds all that the chain passes through to `seen`. It fails at a subject that is on its own path,
// unless the explanation has said that a circle is why a fact fails.
fn follow(
  case: Case,
  outcome: Outcome,
  subject: Subject,
  path: [Subject],
  edit seen: Set<Subject>,
) {
  expect not path.has(subject)
  if seen.has(subject) { return }
  seen.add(subject)
  var reasons = List<Reason>(), numbers = List<Subject>()
  match subject {
    :question(_) => {}
    :comparison(test) => numbers = case.tests[test].sources().filter_map(subject_of)
    :fact(fact) => {
      reasons = step_back(case, outcome, fact).flat_map(section => section.reasons)
      expect reasons.all(reason => reason.truth == outcome.truth(fact))
    }
    :figure(figure) => for one in shares(case, outcome, figure) {
      if one.amount is some(source) and subject_of(source) is some(amount) { numbers.push(amount) }
      if one.standing is :open { continue }
      given = one.grounds.flat_map(ground => ground.reasons)
      expect given.all(reason => reason.truth == one.standing and not reason.is_circular)
      reasons += given
    }
  }

  // A range may rest on a missing answer, but a condition that's settled may not.
  for number in numbers { follow(case, outcome, number, path + [subject], edit seen) }
  for reason in reasons {
    for next in subjects_in(case, reason.condition) {
      if next is :question(question) { expect outcome.answers[question] is not none }
      follow(case, outcome, next, if reason.is_circular { [] } else { path + [subject] }, edit seen)
    }
  }
}

test "a chain has no circular support, and its answers alone give the same decision" (seed: u64) {
  sample = Sample.of_each_kind(seed)
  case = case_from(sample)
  outcome = outcome_of(case)
  for fact in 0..case.facts.items.size {
    if outcome.truth(fact) is :open { continue }
    var seen = Set<Subject>(), cited = copy outcome.answers
    follow(case, outcome, :fact(fact), [], edit seen)
    for question in 0..cited.size {
      if not seen.has(:question(question)) { cited[question] = none }
    }

    expect Outcome.new(case, cited).truth(fact) == outcome.truth(fact)
  }
}
