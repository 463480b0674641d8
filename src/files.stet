// All that the program reads and writes.
import io
import unicode
import ./grounding { Case }
import ./household
import ./rulebook
import ./terms { Mistake }

pub data Files { rules: Path, household: Path, explanations: Path }

// A message for the analyst.
pub data Problem { message: Text }

// CR LF comes before CR, so that it ends only one line.
const other_line_ends = ["\r\n", "\r", "\u{85}", "\u{2028}", "\u{2029}"]

// Every line of the result ends with LF, and each accented letter has just one spelling.
fn read(path: Path) -> Text {
  var text = io.read_text(path) catch e { fail Problem { message: "{e.unquoted()}" } }
  for line_end in other_line_ends { text = text.replace(line_end, "\n") }
  unicode.nfc(text)
}

fn located(path: Path, mistake: Mistake) -> Problem {
  Problem { message: "{path.display()}:{mistake.line}: {mistake.message}" }
}

pub fn Files.load(self) -> Case {
  book = rulebook.parse(read(@rules)) catch Mistake(e) { fail located(@rules, e) }
  home = household.parse(read(@household), book) catch Mistake(e) { fail located(@household, e) }
  Case.new(book, home) catch e { fail located(@rules, e) }
}

// Saves an explanation as NAME.txt or, if that's taken, as NAME-2.txt and so on. Returns its path.
pub fn Files.save(self, name: Str, explanation: Str) -> Text {
  text = "Rules: {@rules.display()}\nHousehold: {@household.display()}\n{explanation}"
  io.make_folders(@explanations) catch e { fail not_saved(e) }
  var attempt = 0
  loop {
    attempt += 1
    file_name: Text = if attempt == 1 { "{name}.txt" } else { "{name}-{attempt}.txt" }
    path: Path = "{@explanations}/{file_name}"
    io.save_new(path, text) catch e {
      if e.reason is :exists { continue }
      fail not_saved(e)
    }

    return path.display()
  }
}

fn not_saved(cause: io.Error) -> Problem { Problem { message: "Not saved: {cause.unquoted()}" } }
