import random
import system { FakeDisk }
import ./helpers { case_from, every_fact }
import ./inquiry { Inquiry }
import ./report
import ./samples { Sample }

with Fs, Disk = FakeDisk.new()

fn loaded(rules: Str, home: Str) -> Case {
  Fs.write_file("a.rules", rules)
  Fs.write_file("a.household", home)
  Files { rules: "a.rules", household: "a.household", explanations: "out" }.load()
}

fn explained(case: Case) -> Text { report.write(Inquiry.new(case), every_fact(case)) }

// Ends each line in any way that an editor might, and often with a comment.
fn with_drawn_line_ends(edit rng: random.Rng, text: Str) -> Text {
  line_ends = ["\n", "\r\n", "\r", "\u{85}", "\u{2028}", "\u{2029}"]
  var written = ""
  for line in text.lines() {
    comment = if rng.below(2) == 0 { " # unless x" } else { "" }
    written += "{line}{comment}{line_ends[rng.below(line_ends.size)]}"
  }

  written
}

test "comments and the way that lines end change no decision, and no line number" (seed: u64) {
  run_as_written()
  sample = Sample.new(seed)
  var rng = random.new(seed)
  rules = with_drawn_line_ends(edit rng, sample.rules_text())
  home = with_drawn_line_ends(edit rng, sample.household_text())
  expect explained(loaded(rules, home)) == explained(case_from(sample))
}
