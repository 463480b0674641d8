// eligibility RULES HOUSEHOLD
//
// Derives a household's entitlements, and lets an analyst look into each one.
import cli
import io
import screen_io { ScreenIo }
import system
import terminal
import extra/term_ui as ui
import ./app { App }
import ./files { Files }
import ./view

// Checks eligibility rules against an invented household.
data Options {
  rules: cli.File,      // the questions, decisions and rules
  household: cli.File,  // the people and their answers
}

Options is cli.Cli { rules as "RULES", household as "HOUSEHOLD" }

// How long the program has to finish after a signal such as SIGTERM.
const time_to_stop = 5s

fn run_on_screen(edit app: App) -> ui.Ending {
  (ending, received) = terminal.full_screen(time_to_stop, screen => with ScreenIo = screen.io() {
    ui.run(
      edit app,
      ui.Options { theme: view.theme, uses_mouse: false, uses_alt: false },
      (edit draft, edit provider) => with ui.View = edit provider { view.show(edit draft) },
    )
  })

  // If a signal stopped the program, it exits by that signal once main has returned.
  if received is some(signal) { Signals.exit_with_signal(signal) }
  ending
}

fn main() -> u8 {
  options = cli.read<Options>("eligibility") catch e { return cli.report(e) }
  places = Files { rules: options.rules.path(), household: options.household.path() }
  case = places.load() catch e {
    return io.report(1, "eligibility: {system.unquoted_line(e.message)}")
  }

  var app = App.new(case)
  ending = run_on_screen(edit app) catch e {
    return io.report(1, "eligibility: can't use the terminal: {e}")
  }

  match ending {
    :quit => 0
    :interrupted => 130  // as a shell reports Ctrl-C
  }
}
