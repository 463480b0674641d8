// The things that the analyst can look into, by their numbers in a case.
import ./grounding { Case }
import ./terms { Term }

pub type Subject =
  | fact(Size)
  | figure(Size)
  | question(Size)
  | comparison(Size)  // a test that compares ranges

// A subject that the run settles. It has an explanation of its own, which can be saved.
pub type Topic = fact(Size) | figure(Size)

pub fn Topic.subject(self) -> Subject {
  match self {
    :fact(fact) => :fact(fact)
    :figure(figure) => :figure(figure)
  }
}

// Its name and its people.
pub fn Subject.term(self, case: Case) -> read Term {
  match self {
    :fact(fact) => case.facts.items[fact]
    :figure(figure) => case.figures.items[figure]
    :question(question) => case.questions.items[question]
    :comparison(_) => panic("a comparison has no name")
  }
}
