// These tests run the real main on a fake terminal. Time is simulated, so waiting takes no time.
import sockets { FakeSignals }
import system { FakeDisk, FakeEnv, FakeLog, FakeStdin, FakeStdout }
import tasks
import unix { FakeTerminal }
import extra/tui
import ./helpers {
  means_household, means_rules, portal_household, portal_rules, relief_household, relief_rules,
}
import ./screens { backspace, down, end, right, up }

fn disk_with_inputs() -> FakeDisk {
  var disk = FakeDisk.new()
  disk.write_file(
    "a.rules",
    "ask age(P) number\ndecide pension(P)\nrule pension(P) if age(P) >= 66",
  )
  disk.write_file("a.household", "people ada")
  disk
}

with Env = FakeEnv { vars: Map(), arguments: ["a.rules", "a.household"] },
  Fs, Disk = disk_with_inputs(),
  Log = FakeLog.new(),
  Signals = FakeSignals.new(),
  Stdin = FakeStdin { input: [], stays_open: true },
  Stdout, Console = FakeStdout.new(),
  Terminal = FakeTerminal.new()

fn saved(name: Str) -> Text {
  (Fs.files.get(name) else panic("{name} wasn't saved")).utf8_lossy()
}

// What the files now say, if they've been edited, and the keys that she then presses.
data Turn { rules: Text? = none, household: Text? = none, keys: Text }

// Runs the program through these turns, and returns what's on the terminal after each.
fn run_turns<n>(turns: [Turn; n]) -> [Text; n] {
  run_as_written()
  for at, turn in turns { Stdin.after(2s * at + 1s, turn.keys) }
  Stdin.after(2s * n + 1s, "q")
  var shown: [Text; n] = [""; n]
  (_, code) = tasks.all(
    () => for at, turn in turns {
      if turn.rules is some(text) { Fs.write_file("a.rules", text) }
      if turn.household is some(text) { Fs.write_file("a.household", text) }
      _ = tasks.sleep(2s)
      shown[at] = terminal_text()
    },
    () => main(),
  )

  expect code == 0
  shown
}

fn terminal_text() -> Text {
  var pane = tui.Pane.new(80, 24, 0)
  _ = pane.push(Stdout.out)
  screens.single_spaced(pane.frame(0).text())
}

test "q quits, and the terminal is put back" {
  // If the q were lost, the program would rightly keep running.
  run_as_written()
  Stdin.after(2s, "q")
  expect main() == 0 and Terminal.mode is :normal
  expect Stdout.out.contains("pension")
}

test "Ctrl-C isn't a success" {
  run_as_written()
  Stdin.after(1s, "\x03")
  expect main() == 130
}

test "the terminal is put back after SIGTERM" {
  run_as_written()  // If the signal were lost, the program would rightly keep running.
  Signals.after(1s, :term)
  _ = main()
  expect Terminal.mode is :normal and Signals.exit_signal == :term
}

test "the program says so if there's no terminal" {
  Terminal.attached = false
  expect main() == 1 and Log.lines.any(line => line.contains("can't use the terminal"))
}

test "rules that depend on their own denial are rejected before the screen opens" {
  Fs.write_file("a.rules", "decide a\nrule a unless a")
  expect main() == 1 and Stdout.out.is_empty()
  expect Log.lines
    == ["eligibility: a.rules:2: `a` depends on its own denial: `a` needs `not a` (line 2)"]
}

test "rules that only support each other are rejected before the screen opens" {
  Fs.write_file("a.rules", "decide a\nrule a if b\nrule b if a")
  expect main() == 1 and Stdout.out.is_empty()
  expect Log.lines == [
    "eligibility: a.rules:2: every rule for `a` leads into a circle, so it can't rest on supplied facts",
  ]
}

test "a figure that depends on itself is rejected before the screen opens" {
  Fs.write_file("a.rules", means_rules.replace("< 16", "< 16 and support(C)"))
  expect main() == 1 and Stdout.out.is_empty()
  expect Log.lines == [
    "eligibility: a.rules:7: `children` is a figure that depends on itself: `children` needs `support` (line 7), `support` needs `children` (line 9)",
  ]
}

test "a mistake in the household names that file" {
  Fs.write_file("a.household", "people ada\nage(bo) = 3")
  expect main() == 1 and Log.lines == ["eligibility: a.household:2: `bo` isn't one of the people"]
}

test "a rule that's too wide for the household is a mistake in the rules" {
  Fs.write_file(
    "a.rules",
    "decide a rule a if x ask x\nask wide({List.filled_by(64, at => "V{at}").join(", ")})",
  )
  Fs.write_file("a.household", "people ada, bo")
  expect main() == 1
  expect Log.lines == [
    "eligibility: a.rules:2: 64 places and 2 people make this the largest part of a load that's over the limit of 2,000,000 choices of people",
  ]
}

test "a missing household isn't taken as an empty one" {
  _ = Fs.files.swap_remove("a.household")
  expect main() == 1 and Log.lines == ["eligibility: a.household: no such file or folder"]
}

test "a comment doesn't swallow an exception in a file whose lines end with CR" {
  run_as_written()
  Fs.write_file("a.rules", "ask x ask y decide a\rrule a if x # but\r  unless y\r")
  Fs.write_file("a.household", "people ada x = yes y = yes")
  Stdin.after(1s, "sq")
  expect main() == 0 and saved("explanations/a.txt").contains("a: refused")
}

test "a band of ages isn't read as a deduction" {
  condition = each("age(P) = 16-18", "16-18 = age(P)", "age(P) = 5 + 11 - 18")
  Fs.write_file("a.rules", "ask age(P) number\ndecide youth(P)\nrule youth(P) if {condition}")
  Fs.write_file("a.household", "people ann age(ann) = 17")
  Terminal.attached = false
  expect main() == 1
    and Log.lines == [
      "eligibility: a.rules:3: `-` deducts, and this takes off more than is there; a band needs two comparisons, as in `age(P) >= 16 and age(P) <= 18`",
    ]
}

test "each save is a new file, with the answers as they were then" {
  run_as_written()
  Stdin.after(1s, "s\r=70\rsSq")
  expect main() == 0
  expect saved("explanations/pension-ada.txt")
    .starts_with("Rules: a.rules\nHousehold: a.household\n")
  expect saved("explanations/pension-ada.txt").contains("held up by age(ada)")
  expect saved("explanations/pension-ada-2.txt")
    .contains("What if: age(ada) = 70 (altered from unknown)")
  expect saved("explanations/all-decisions.txt").contains("pension(ada): approved")
  expect saved("a.household") == "people ada" and Fs.files.size == 5
}

test "s saves the conclusion that she's at, or the last one on her way to a question" {
  run_as_written()
  Fs.write_file("a.rules", "ask x decide a rule a if b rule b if c rule c if x")
  Fs.write_file("a.household", "people ada x = yes")

  // Each Enter takes her a step along a, b, c and x, and each Backspace takes her back.
  (keys, name, verdict) = each(
    ("", "a", "approved"),
    ("\r", "a", "approved"),
    ("\r\r", "b", "yes"),
    ("\r\r\r", "c", "yes"),
    ("\r\r\r\r", "c", "yes"),
    ("\r\r\r\r{backspace}{backspace}", "b", "yes"),
    ("3", "c", "yes"),
  )
  Stdin.after(1s, "{keys}sq")
  expect main() == 0 and Fs.files.size == 3
  expect saved("explanations/{name}.txt")
    .contains("CONCLUSIONS\n\n{name}: {verdict}, see [1]\n\nREASONS")
}

test "after no and then yes, she saves an approval with that one answer altered" {
  run_as_written()
  Fs.write_file("a.rules", portal_rules)
  Fs.write_file("a.household", portal_household)
  Stdin.after(1s, "{right}nysq")
  expect main() == 0

  text = saved("explanations/child_allowance-ada.txt")
  expect text.lines().filter(line => line.starts_with("What if"))
    == ["What if: student(cleo) = yes (altered from unknown)"]
  expect text.contains("child_allowance(ada): approved") and not text.contains("Just answered")
}

test "s saves the figure that she's in, and the decision once she has stepped out of it" {
  run_as_written()
  Fs.write_file("a.rules", means_rules)
  Fs.write_file("a.household", means_household)
  to_age = "\r{down}\r{down.repeat(3)}\r"
  waiting = "children(ada): 1 to 2, see [1]\n    held up by age(dev): age(dev)?"
  (keys, name, conclusion) = each(
    (to_age, "children-ada", waiting),
    ("3", "children-ada", waiting),
    ("{to_age}\r=15\r", "children-ada", "children(ada): 2, see [1]"),
    ("{to_age}=15\r=16\r{backspace}", "support-ada", "support(ada): refused, see [1]"),
  )
  Stdin.after(1s, "{keys}sq")
  expect main() == 0 and Fs.files.size == 3
  expect saved("explanations/{name}.txt").contains("CONCLUSIONS\n\n{conclusion}\n\nREASONS")
}

test "s saves nothing at a question that she didn't reach from a conclusion" {
  run_as_written()
  Stdin.after(1s, "2s\rs4sq")
  expect main() == 0 and Fs.files.size == 2
}

test "S saves every decision, past the explanations of earlier runs" {
  run_as_written()
  Fs.write_file("a.household", "people ada, bo age(ada) = 66 age(bo) = 65")
  earlier = ["explanations/all-decisions.txt", "explanations/all-decisions-2.txt"]
  for name in earlier { Fs.write_file(name, "earlier") }
  Stdin.after(1s, "Sq")
  expect main() == 0 and earlier.all(name => saved(name) == "earlier")
  expect saved("explanations/all-decisions-3.txt")
    .contains("pension(ada): approved, see [1]\npension(bo): refused, see [2]\n")
}

test "an input that has an explanation's name isn't overwritten" {
  run_as_written()
  Fs.write_file("pension-ada.txt", "people ada")
  Env.arguments = ["a.rules", "pension-ada.txt", "--out", "."]
  Stdin.after(1s, "sq")
  expect main() == 0 and saved("pension-ada.txt") == "people ada"
  expect saved("pension-ada-2.txt").contains("pension(ada): open")
}

test "s makes the folders that --out names, and saves a decision about two people" {
  Fs.write_file(
    "a.rules",
    "ask near(A, B) mutual decide joint(A, B) rule joint(A, B) if near(A, B) and A != B",
  )
  Fs.write_file("a.household", "people tom, ida")
  Env.arguments = ["a.rules", "a.household", "--out", "a/b"]
  [shown] = run_turns([Turn { keys: "{down}s" }])
  expect shown.contains("Saved a/b/joint-tom-ida.txt")

  text = saved("a/b/joint-tom-ida.txt")
  expect text.contains("held up by near(ida, tom): near(ida, tom)?")
  expect text.contains("open  near(tom, ida): near(ida, tom) = unknown (not supplied)")
}

test "a save that fails says so, and leaves no part of a file" {
  run_as_written()
  Fs.free_bytes = 20
  Stdin.after(1s, "s")
  Stdin.after(2s, "q")
  expect main() == 0 and Stdout.out.contains("Not saved") and Fs.files.size == 2
}

// She alters the age, someone edits the rules, and she then reloads them and saves.
fn run_with_edit(rules: Str) {
  _ = run_turns([Turn { keys: "\r=60\r" }, Turn { rules, keys: "r" }, Turn { keys: "S" }])
}

test "r runs the edited rules on the altered answers" {
  run_with_edit("ask age(P) number decide pension(P) rule pension(P) if age(P) >= 60")
  expect not Stdout.out.contains("Dropped")
  expect saved("explanations/all-decisions.txt").contains("pension(ada): approved")
}

test "r says so when it drops an altered answer" {
  run_with_edit("ask age(P) decide pension(P) rule pension(P) if age(P)")
  expect Stdout.out.contains("0, of 1 before. Dropped: age(ada).")
  expect saved("explanations/all-decisions.txt").contains("pension(ada): open")
}

test "rules that are rejected at a reload leave the old ones in place" {
  run_with_edit("decide a rule a unless a")
  expect Stdout.out.contains("its own denial")
  expect saved("explanations/all-decisions.txt").contains("pension(ada): refused")
}

test "a reload that's too large is refused, and keeps her altered answer and its undo" {
  rules = "ask s(P)\ndecide g(P)\nrule g(A) if s(A)"
  Fs.write_file("a.rules", rules)
  Fs.write_file("a.household", "people a, b, c, d, e, f, g, h, i, j")
  _ = run_turns([
    Turn { keys: "\ry" },
    Turn { rules: "{rules}\nrule w(A, A, A, A, A, A, A) if s(A)", keys: "r" },
    Turn { keys: "sus" },
  ])

  expect Stdout.out.contains("a.rules:4: 7 places and 10 people")
  expect saved("explanations/g-a.txt").contains("g(a): approved")
  expect saved("explanations/g-a-2.txt").contains("g(a): open")
}

test "a reload that drops five answers says where to read them, and they change nothing" {
  Fs.write_file("a.rules", portal_rules)
  Fs.write_file("a.household", portal_household)
  [_, renamed, restored, _] = run_turns([
    Turn { keys: "S2{end}y{"{up}y".repeat(4)}" },
    Turn {
      rules: portal_rules.replace("lives_with", "resides_with"),
      household: portal_household.replace("lives_with", "resides_with"),
      keys: "r",
    },
    Turn { rules: portal_rules, household: portal_household, keys: "r{end}" },
    Turn { keys: "nS" },
  ])

  expect renamed.contains("Reloaded. 5 answers were dropped: see the end of the answers page (2).")
  expect restored.contains("Dropped at a reload")
  expect saved("explanations/all-decisions-2.txt") == saved("explanations/all-decisions.txt")
}

test "an answer that a reloaded household agrees with stops being altered, and isn't dropped" {
  Fs.write_file("a.rules", relief_rules)
  Fs.write_file("a.household", relief_household)
  [_, agreed, restored, answers] = run_turns([
    Turn { keys: "{right}{right}{down}{down}=2999\r" },
    Turn { household: relief_household.replace("3000", "2999"), keys: "r" },
    Turn { household: relief_household, keys: "r" },
    Turn { keys: "u2{end}" },
  ])

  expect agreed.contains("Reloaded. Answers that differ from the file: 0, of 1 before.")
  expect agreed.contains("ann refused") and restored.contains("ann approved")
  expect restored.contains("Reloaded.") and not restored.contains("Answers that differ")
  expect answers.contains("There's nothing to undo.")
  expect not answers.contains("Dropped at a reload")
}

test "dropped answers are named in the order that she altered them, but listed in the files' order" {
  Fs.write_file("a.rules", relief_rules)
  Fs.write_file("a.household", relief_household)
  [_, answers, decisions] = run_turns([
    Turn { keys: "2{end}?{up}{up}=1\r" },
    Turn { household: relief_household.replace("ann", "bea"), keys: "r" },
    Turn { keys: "1" },
  ])

  expect answers.contains("2 answers were dropped") and answers.contains("Dropped: pension(ann),")
  expect answers.cut_text("Dropped at a reload") is (_, some(listed))
    and listed.cut_text("earnings(ann) 1 ") is (_, some(rest))
    and rest.contains("pension(ann) unknown")
  expect decisions.contains("bea approved")
}

test "once a question stops being mutual, each of its orders takes its own undo" {
  rules = helpers.discount_rules("mutual")
  Fs.write_file("a.rules", rules)
  Fs.write_file("a.household", "people tom, ida")
  undo = Turn { keys: "u" }
  [_, reloaded, first, second, third] = run_turns([
    Turn { keys: "{right}y" },
    Turn { rules: rules.replace("mutual", ""), keys: "r" },
    undo,
    undo,
    undo,
  ])

  expect reloaded.contains("0 approved 2 refused 0 open")
  expect first.contains(
    "Back to lives_with(tom, ida) = unknown. 1 decision changed: discount(tom) open."
  )
  expect second.contains(
    "Back to lives_with(ida, tom) = unknown. 1 decision changed: discount(ida) open."
  )
  expect third.contains("There's nothing to undo.")
}
