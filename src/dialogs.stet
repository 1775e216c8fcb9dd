// The boxes that open over the text.
import extra/term_ui as ui
import extra/tui { Run, Style }
import ./app { App, Dialog }
import ./findings { Kind, Warning }
import ./keys
import ./page

pub fn show(edit state: App, open: Dialog) {
  match open {
    :phrases(warning) => phrases(edit state, warning)
    :reason(warning) => reason(edit state, warning)
    :unsaved => unsaved(edit state)
    :overwrite(then_quit) => overwrite(edit state, then_quit)
    :report(lines) => report(edit state, lines.value)
    :help => help(edit state)
  }
}

fn phrases(edit state: App, warning: Warning) {
  simpler = state.pad.draft.suggestions(warning)
  ui.dialog("phrases", "Replace it with", gap: 1, () => {
    state.selected_phrase = ui.list(
      "simpler",
      simpler.size,
      state.selected_phrase,
      height: :fixed(simpler.size),
      index => ui.label(simpler[index]),
    )
    if ui.is_pressed(:enter) {
      state.pad.use_phrase(warning, simpler[state.selected_phrase])
      state.dialog = none
    }

    closing_keys(edit state, "Up/Down choose   Enter replace   Esc cancel")
  })
}

fn reason(edit state: App, warning: Warning) {
  ui.dialog(
    "reason",
    "{warning.kind.title}: why is it justified here?",
    width: :percent(80),
    gap: 1,
    () => {
      if ui.text_input(
        "typed",
        edit state.typed_reason,
        placeholder: "For example: the Act uses this term",
      ) {
        state.confirm_reason(warning)
      }

      closing_keys(edit state, "Enter dismiss   Esc cancel")
    },
  )
}

// This question and the next can open while the user is typing on, so their answers take Ctrl.
fn unsaved(edit state: App) {
  ui.dialog("unsaved", "Save your changes before you go?", width: :fixed(56), () => {
    if is_ctrl_pressed('s') { state.save(then_quit: true) }
    if is_ctrl_pressed('n') { state.is_done = true }
    closing_keys(edit state, "Ctrl-S save   Ctrl-N discard them   Esc keep editing")
  })
}

fn overwrite(edit state: App, then_quit: Bool) {
  ui.dialog("overwrite", "Someone else has changed this document", gap: 1, () => {
    ui.text(
      "It has been saved by another program since you opened it. If you save, those changes will be lost."
    )
    if is_ctrl_pressed('o') { state.save(then_quit, overwrites: true) }
    closing_keys(edit state, "Ctrl-O overwrite them   Esc don't save")
  })
}

fn report(edit state: App, lines: [Text]) {
  ui.dialog("report", "Report", width: :percent(100), height: :percent(100), () => {
    ui.scroll_list("lines", lines.size, index => ui.text(lines[index]))
    closing_keys(edit state, "Up/Down scroll   Esc close")
  })
}

fn help(edit state: App) {
  ui.dialog("help", "Keys and marks", width: :fixed(72), gap: 1, () => {
    ui.column(() => for (names, action) in keys.guide { ui.label("{names.pad_end(19)}{action}") })
    ui.column(() => {
      ui.styled_text(Kind.all.flat_map(kind => [
        Run { text: "{page.letter(kind)} " },
        Run { text: kind.title, style: page.style_of(kind) },
        Run { text: "   " },
      ]))
      ui.label("A small letter in the margin is a dismissed warning.")
    })

    closing_keys(edit state, "Esc close")
  })
}

fn is_ctrl_pressed(letter: Char) -> Bool { ui.is_pressed(:char(letter), mods: :ctrl) }

fn closing_keys(edit state: App, hint: Str) {
  ui.text(hint, style: Style { dim: true })

  // Left alone, Ctrl-C would end the program, and Ctrl-Z would suspend it.
  if ui.is_pressed(:escape) or is_ctrl_pressed('c') or is_ctrl_pressed('z') { state.dialog = none }
}
