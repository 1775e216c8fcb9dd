// What the screen shows, and what each key does.
import extra/term_ui as ui

pub fn show(text: Str) {
  ui.column(height: :fill, () => ui.text(text))
  if ui.is_pressed(:char('q'), mods: :ctrl, help: "quit") { ui.quit() }
  ui.key_help()
}
