// What the screen shows. This runs again after every key, so it changes the text only in a handler.
import extra/term_ui as ui
import ./app { App }
import ./keys
import ./layout
import ./page

pub fn show(edit state: App) {
  text_area(edit state)
  if ui.is_pressed(:char('q'), mods: :ctrl, help: "quit") { ui.quit() }
  ui.key_help()
}

fn text_area(edit state: App) {
  ui.with_size((columns, rows) => ui.control("text", width: :fill, height: :fill, has_focus => {
    width = page.text_width(columns)
    ui.on_event(event => keys.handle(edit state, event, width, rows))
    state.top = layout.scroll(state.pad.draft.text, state.top, state.pad.cursor, width, rows)
    ui.canvas((edit frame) => {
      page.draw(edit frame, state.pad, state.top)
      if not has_focus { frame.cursor = none }
    })
  }))
}
