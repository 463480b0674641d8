// All that the program reads and writes.
import io
import ./grounding { Case }
import ./household
import ./rulebook
import ./terms { Mistake }

pub data Files { rules: Path, household: Path }

// A message for the analyst.
pub data Problem { message: Text }

fn read(path: Path) -> Text {
  io.read_text(path) catch e { fail Problem { message: "{e.unquoted()}" } }
}

fn located(path: Path, mistake: Mistake) -> Problem {
  Problem { message: "{path.display()}:{mistake.line}: {mistake.message}" }
}

pub fn Files.load(self) -> Case {
  book = rulebook.parse(read(@rules)) catch Mistake(e) { fail located(@rules, e) }
  home = household.parse(read(@household), book) catch Mistake(e) { fail located(@household, e) }
  Case.new(book, home) catch e { fail located(@rules, e) }
}
