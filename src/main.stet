// eligibility RULES HOUSEHOLD [--out FOLDER]
//
// Derives a household's entitlements, and lets an analyst look into each one.
import cli
import io
import screen_io { ScreenIo }
import system
import terminal
import extra/term_ui as ui
import ./app { App, Notice }
import ./files { Files }
import ./inquiry { Inquiry }
import ./report
import ./view { Request }

// No file is ever replaced or removed.
claim never uses files except [io.read_text, io.make_folders, io.save_new]

// Checks eligibility rules against an invented household.
data Options {
  rules: cli.File,      // the questions, decisions and rules
  household: cli.File,  // the people and their answers
  out: cli.File?,       // where to save explanations, in place of ./explanations
}

Options is cli.Cli {
  rules as "RULES", household as "HOUSEHOLD", out as "--out FOLDER"
}

// How long the program has to finish after a signal such as SIGTERM.
const time_to_stop = 5s

const screen_options = ui.Options { theme: view.theme, uses_mouse: false, uses_alt: false }

// Returns what to tell the analyst.
fn carry_out(request: Request, files: Files, edit app: App) -> Text {
  case = app.inquiry.case
  match request {
    :save(topic) => {
      term = topic.subject().term(case)
      name = ([term.name] + term.arguments).join("-")
      "Saved {files.save(name, report.write(app.inquiry, [topic]))}"
    }
    :save_all =>
      "Saved {files.save("all-decisions", report.write_facts(app.inquiry, case.decisions))}"
    :reload => {
      before = app.inquiry
      app.reload(files.load())
      reload_notice(before, app.inquiry)
    }
  }
}

fn reload_notice(before: Inquiry, after: Inquiry) -> Text {
  altered = before.altered_questions().size
  if altered == 0 { return "Reloaded." }
  dropped = before.dropped_in(after).map(question => before.case.questions.items[question].text())
  tally =
    "Answers that differ from the file: {after.altered_questions().size}, of {altered} before."
  if dropped.is_empty() { return "Reloaded. {tally}" }

  // The screen cuts a long notice short, so the names come last.
  count = dropped.size.with_noun("answer was", "answers were")
  "Reloaded. {count} dropped: see the end of the answers page (2).\n{tally} Dropped: {dropped.join(", ")}."
}

// Takes over the terminal, runs the view until it ends, and then puts the terminal back.
fn run_on_screen(files: Files, edit app: App) -> ui.Ending {
  (ending, received) = terminal.full_screen(time_to_stop, screen => with ScreenIo = screen.io() {
    ui.run(edit app, screen_options, (edit draft, edit provider) => with ui.View = edit provider {
      request = view.show(edit draft) else return
      draft.notice = (Notice { text: carry_out(request, files, edit draft) }) catch e {
        Notice { text: e.message, is_problem: true }
      }
    })
  })

  // If a signal stopped the program, it exits by that signal once main has returned.
  if received is some(signal) { Signals.exit_with_signal(signal) }
  ending
}

fn main() -> u8 {
  options = cli.read<Options>("eligibility") catch e { return cli.report(e) }
  files = Files {
    rules: options.rules.path(),
    household: options.household.path(),
    explanations: if options.out is some(folder) { folder.path() } else { "explanations" },
  }

  case = files.load() catch e {
    return io.report(1, "eligibility: {system.unquoted_line(e.message)}")
  }

  var app = App.new(case)
  ending = run_on_screen(files, edit app) catch e {
    return io.report(1, "eligibility: can't use the terminal: {e}")
  }

  match ending {
    :quit => 0
    :interrupted => 130  // as a shell reports Ctrl-C
  }
}
