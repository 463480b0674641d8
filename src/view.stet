// What the screen shows, and what each key does.
import extra/term_ui as ui
import extra/tui { Style }
import ./app { App }
import ./engine { Truth }
import ./explain

table mark(truth: Truth) -> Str {
  :yes  => "✓"
  :no   => "✗"
  :open => "?"
}

table color(truth: Truth) -> tui.Color {
  :yes  => :green
  :no   => :red
  :open => :yellow
}

pub fn show(edit app: App) {
  (case, outcome) = (app.inquiry.case, app.inquiry.outcome)
  ui.panel("Decisions", () => {
    app.select_row(ui.list("rows", case.decisions.size, app.row, at => {
      fact = case.decisions[at]
      truth = outcome.truth(fact)
      text = "{mark(truth)} {case.facts.items[fact]} {explain.verdict(case, fact, truth)}"
      ui.label(text, style: Style { color: color(truth) })
    }))
  })

  if ui.is_pressed(:char('q'), help: "quit") { ui.quit() }
  ui.key_help()
}
