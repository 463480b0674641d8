// A Session runs the view with no terminal.
import ./helpers { case_of }

const rules = embed "../examples/portal.rules"
const home = embed "../examples/okafor.household"

fn example() -> App { App.new(case_of(rules.utf8_lossy(), home.utf8_lossy())) }

fn render(edit session: ui.Session, edit app: App) -> tui.Frame {
  session.render((edit provider) => with ui.View = edit provider { show(edit app) })
}

fn screen_after(keys: Str) -> Text {
  var app = example(), session = ui.Session.new((100, 30))
  session.send_keys(keys, uses_alt: false)
  render(edit session, edit app).text()
}

test "each decision is approved, refused or open" {
  screen = screen_after("")
  expect screen.contains("✓ pension(dev) approved")
  expect screen.contains("✗ pension(ada) refused")
  expect screen.contains("? pension(ida) open")
}
