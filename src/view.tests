// A Session runs the view with no terminal.
import ./helpers { case_of }

const rules = embed "../examples/portal.rules"
const home = embed "../examples/okafor.household"

fn example() -> App { App.new(case_of(rules.utf8_lossy(), home.utf8_lossy())) }

fn render(edit session: ui.Session, edit app: App) -> tui.Frame {
  session.render((edit provider) => with ui.View = edit provider { show(edit app) })
}

const down = "\x1b[B"
const right = "\x1b[C"
const left = "\x1b[D"

// This selects a decision, from the top of the list.
const to_ida_pension = down.repeat(9)

fn frame_after(keys: Str) -> tui.Frame {
  var app = example(), session = ui.Session.new((80, 24), theme)
  session.send_keys(keys, uses_alt: false)
  render(edit session, edit app)
}

// The screen's text, with each run of spaces as one.
fn screen_after(keys: Str) -> Text { frame_after(keys).text().words().list().join(" ") }

fn highlighted_after(keys: Str) -> Text {
  ui.highlighted_text(frame_after(keys)).words().list().join(" ")
}

test "each decision is approved, refused or open" {
  screen = screen_after("")
  expect screen.contains("✓ dev approved") and screen.contains("✗ ben refused")
  expect highlighted_after(to_ida_pension) == "? ida open"
}

test "an open decision shows what holds it up" {
  expect screen_after("").contains("Held up by 1 missing answer")
  expect highlighted_after(right) == "? Is cleo in full-time education?"
  expect highlighted_after("{to_ida_pension}{right}{right}{down}") == "? lone_adult_discount(ida)"
}

test "she can step back from a decision to a supplied answer, and return the way she came" {
  to_residence = "{right}{down.repeat(4)}"
  to_ben = "{to_residence}{right}{down}{down}"
  expect highlighted_after(to_residence) == "✓ resident(ada)"
  expect highlighted_after(to_ben) == "✓ resident(ben)"
  expect highlighted_after("{to_ben}\r") == "✓ citizen(ben)"
  expect screen_after("{to_ben}\r").contains("yes (household line 12)")
  expect highlighted_after("{to_ben}\r{left}") == "✓ resident(ben)"
  expect highlighted_after("{to_ben}\r{left}\x7f") == "✓ resident(ada)"
  expect highlighted_after("{to_ben}\r{left.repeat(5)}{down}") == "✗ ben refused"
}
