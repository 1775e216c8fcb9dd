// What the screen shows. This runs again after every key, so it changes the text only in a handler.
import extra/term_ui as ui
import extra/tui { Run, Style }
import ./app { App }
import ./dialogs
import ./document { Document }
import ./editor { Editor }
import ./findings { Kind, Warning }
import ./keys
import ./layout
import ./page
import ./words

const faint = Style { dim: true }

pub fn show(edit state: App) {
  ui.intercept_keys(_ => {
    state.notice.clear()
    false
  })

  header(state)
  text_area(edit state)
  advice_panel(state.pad)
  footer(state.notice)
  if state.dialog is some(open) { dialogs.show(edit state, open) }
  if state.is_done { ui.quit() }
}

fn header(state: App) {
  draft = state.pad.draft
  counts = Kind.all.map(kind => "{draft.open_count(kind)} {kind.name}").join(", ")
  ui.row(gap: 2, padding: (1, 0), style: Style { reverse: true }, () => {
    ui.label(
      "{if state.has_unsaved() { "[unsaved] " } else { "" }}{state.store.path.display()}",
      width: :fill,
    )
    ui.label("{counts}, {draft.dismissed_count()} dismissed")
  })
}

fn text_area(edit state: App) {
  ui.with_size((columns, rows) => ui.control("text", width: :fill, height: :fill, has_focus => {
    width = page.text_width(columns)
    ui.on_event(event => keys.handle(edit state, event, width, rows))
    state.top = layout.scroll(state.pad.draft.text, state.top, state.pad.cursor, width, rows)
    ui.canvas((edit frame) => {
      page.draw(edit frame, state.pad, state.top)
      if not has_focus { frame.cursor = none }
    })
  }))
}

fn advice_panel(pad: Editor) {
  ui.panel(sentence_title(pad), height: :fixed(5), padding: (1, 0), () => {
    warning = pad.current_warning() else return ui.label("No warning here.", style: faint)
    reason = pad.draft.reason(warning)
    ui.styled_text(
      [
        Run {
          text: warning.kind.title,
          style: if reason is none { page.style_of(warning.kind) } else { faint },
        },
        Run { text: ": {advice(pad.draft, warning)}" },
      ],
      wraps: false,
    )

    if reason is some(given) {
      ui.text("Dismissed because: {given}")
      ui.label("Ctrl-D restore", style: faint)
    } else {
      can_replace = not pad.draft.suggestions(warning).is_empty()
      ui.label("{if can_replace { "Ctrl-R replace   " } else { "" }}Ctrl-D dismiss", style: faint)
    }
  })
}

fn sentence_title(pad: Editor) -> Text {
  sentences = pad.draft.found.sentences
  sentence =
    pad.draft.sentence_at(pad.cursor) else return sentences.size.with_noun("sentence", "sentences")
  number = sentences.partition_point(each => each.span.start <= sentence.span.start)
  "Sentence {number} of {sentences.size}: {sentence.length.with_noun("word", "words")}"
}

fn advice(draft: Document, warning: Warning) -> Text {
  flagged = "“{words.on_one_line(warning.span.of(draft.text))}”"
  match warning.kind {
    :long => "the limit is {draft.house.max_words} words. Try splitting it."
    :passive => "{flagged}. Try saying who does it."
    :jargon => match draft.suggestions(warning) {
      [] => "{flagged}. Try saying what you mean by it."
      simpler => "{flagged}. Try {simpler.map(each => "“{each}”").join(" or ")}."
    }
  }
}

fn footer(notice: Str) {
  if notice.is_empty() {
    ui.label(
      " Tab next warning   Ctrl-S save   Ctrl-P report   Ctrl-G help   Ctrl-Q quit",
      style: faint,
    )
  } else {
    ui.text(" {notice}", style: Style { bold: true })
  }
}
