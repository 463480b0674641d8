// eligibility RULES HOUSEHOLD [--out FOLDER]
//
// Derives a household's entitlements, and lets an analyst look into each one.
import cli
import io
import screen_io { ScreenIo }
import system
import terminal
import extra/term_ui as ui
import ./app { App, Notice }
import ./files { Files }
import ./report
import ./view { Request }

// No file is ever replaced or removed.
claim never uses files except [io.read_text, io.make_folders, io.save_new]

// Checks eligibility rules against an invented household.
data Options {
  rules: cli.File,      // the questions, decisions and rules
  household: cli.File,  // the people and their answers
  out: cli.File?,       // where to save explanations, in place of ./explanations
}

Options is cli.Cli {
  rules as "RULES", household as "HOUSEHOLD", out as "--out FOLDER"
}

// How long the program has to finish after a signal such as SIGTERM.
const time_to_stop = 5s

const screen_options = ui.Options { theme: view.theme, uses_mouse: false, uses_alt: false }

fn carry_out(request: Request, files: Files, edit app: App) {
  match request {
    :save(topic) => {
      term = topic.subject().term(app.inquiry.case)
      name = ([term.name] + term.arguments).join("-")
      app.notice = save(files, name, report.write(app.inquiry, [topic]))
    }
    :save_all => {
      explanation = report.write_facts(app.inquiry, app.inquiry.case.decisions)
      app.notice = save(files, "all-decisions", explanation)
    }
    :reload => app.reload(files.load())
  }
}

fn save(files: Files, name: Str, explanation: Str) -> Notice {
  Notice { text: "Saved {files.save(name, explanation)}" }
}

// Takes over the terminal, runs the view until it ends, and then puts the terminal back.
fn run_on_screen(files: Files, edit app: App) -> ui.Ending {
  (ending, received) = terminal.full_screen(time_to_stop, screen => with ScreenIo = screen.io() {
    ui.run(edit app, screen_options, (edit draft, edit provider) => with ui.View = edit provider {
      request = view.show(edit draft) else return
      carry_out(request, files, edit draft) catch e {
        draft.notice = Notice { text: e.message, is_problem: true }
      }
    })
  })

  // If a signal stopped the program, it exits by that signal once main has returned.
  if received is some(signal) { Signals.exit_with_signal(signal) }
  ending
}

fn main() -> u8 {
  options = cli.read<Options>("eligibility") catch e { return cli.report(e) }
  files = Files {
    rules: options.rules.path(),
    household: options.household.path(),
    explanations: if options.out is some(folder) { folder.path() } else { "explanations" },
  }

  case = files.load() catch e {
    return io.report(1, "eligibility: {system.unquoted_line(e.message)}")
  }

  var app = App.new(case)
  ending = run_on_screen(files, edit app) catch e {
    return io.report(1, "eligibility: can't use the terminal: {e}")
  }

  match ending {
    :quit => 0
    :interrupted => 130  // as a shell reports Ctrl-C
  }
}
