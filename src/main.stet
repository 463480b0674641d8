// eligibility RULES
//
// Shows a file of rules until the user quits.
import cli
import io
import screen_io { ScreenIo }
import system
import terminal
import extra/term_ui as ui
import ./rulebook
import ./view

// Shows eligibility rules.
data Options { rules: cli.File }

Options is cli.Cli { rules as "RULES" }

// How long the program has to finish after a signal such as SIGTERM.
const time_to_stop = 5s

fn run_on_screen(edit rules: Text) -> ui.Ending {
  (ending, received) = terminal.full_screen(time_to_stop, screen => with ScreenIo = screen.io() {
    ui.run(edit rules, (edit draft, edit provider) => with ui.View = edit provider {
      view.show(draft)
    })
  })

  // If a signal stopped the program, it exits by that signal once main has returned.
  if received is some(signal) { Signals.exit_with_signal(signal) }
  ending
}

fn main() -> u8 {
  options = cli.read<Options>("eligibility") catch e { return cli.report(e) }
  var rules = io.read_text(options.rules.path()) catch e { return io.report(1, "eligibility: {e}") }
  _ = rulebook.parse(rules) catch e {
    return io.report(1, "eligibility: {options.rules}:{e.line}: {system.unquoted_line(e.message)}")
  }

  ending = run_on_screen(edit rules) catch e {
    return io.report(1, "eligibility: can't use the terminal: {e}")
  }

  match ending {
    :quit => 0
    :interrupted => 130  // as a shell reports Ctrl-C
  }
}
