// What the screen shows, and what each key does.
import extra/term_ui as ui

pub fn show(rules: Str) {
  lines = rules.lines()
  ui.panel("Rules", () => ui.scroll_list("rules", lines.size, at => ui.label(lines[at])))
  if ui.is_pressed(:char('q'), help: "quit") { ui.quit() }
  ui.key_help()
}
