// The boxes that open over the text.
import extra/term_ui as ui
import extra/tui { Style }
import ./app { App, Dialog }
import ./findings { Warning }

pub fn show(edit state: App, open: Dialog) {
  match open {
    :phrases(warning) => phrases(edit state, warning)
    :reason(warning) => reason(edit state, warning)
  }
}

fn phrases(edit state: App, warning: Warning) {
  simpler = state.pad.draft.suggestions(warning)
  ui.dialog("phrases", "Replace it with", gap: 1, () => {
    state.selected_phrase = ui.list(
      "simpler",
      simpler.size,
      state.selected_phrase,
      height: :fixed(simpler.size),
      index => ui.label(simpler[index]),
    )
    if ui.is_pressed(:enter) {
      state.pad.use_phrase(warning, simpler[state.selected_phrase])
      state.dialog = none
    }

    closing_keys(edit state, "Up/Down choose   Enter replace   Esc cancel")
  })
}

fn reason(edit state: App, warning: Warning) {
  ui.dialog(
    "reason",
    "{warning.kind.title}: why is it justified here?",
    width: :percent(80),
    gap: 1,
    () => {
      if ui.text_input(
        "typed",
        edit state.typed_reason,
        placeholder: "For example: the Act uses this term",
      ) {
        state.confirm_reason(warning)
      }

      closing_keys(edit state, "Enter dismiss   Esc cancel")
    },
  )
}

fn closing_keys(edit state: App, hint: Str) {
  ui.label(hint, style: Style { dim: true })

  // Left alone, Ctrl-C would end the program, and Ctrl-Z would suspend it.
  if ui.is_pressed(:escape)
      or ui.is_pressed(:char('c'), mods: :ctrl)
      or ui.is_pressed(:char('z'), mods: :ctrl) {
    state.dialog = none
  }
}
