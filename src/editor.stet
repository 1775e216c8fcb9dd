// The cursor, the selection, the clipboard and undo, around a document.
import unicode
import ./change { Change }
import ./dismissals { Dismissals }
import ./document { Document }
import ./span { Span }
import ./words { is_word_char, skip_while }

// What leads back to another version.
type Step { change: Change, dismissals: Dismissals, cursor: Size }

pub type Editor {
  pub readonly draft: Document,
  pub readonly cursor: Size = 0,
  // The other end of the selection.
  anchor: Size = 0,
  clipboard: Text = "",
  // The screen's loop copies the editor at each key, so the steps are shared.
  undo_steps: List<Frozen<Step>> = [],
  redo_steps: List<Frozen<Step>> = [],
  // While this is set, more letters join the last step, so that undo takes back a word at a time.
  is_typing_word: Bool = false,
}

pub fn Editor.new(take draft: Document) -> Editor { Editor { draft } }

// It's empty if nothing is selected.
pub fn Editor.selection(self) -> Span {
  Span { start: min(@cursor, @anchor), end: max(@cursor, @anchor) }
}

pub fn Editor.has_selection(self) -> Bool { @cursor != @anchor }

pub fn Editor.move_to(edit self, at: Size, selects: Bool = false) {
  require @draft.text.is_boundary(at)

  @cursor = at
  if not selects { @anchor = at }
  @is_typing_word = false
}

pub fn Editor.previous_char(self) -> Size {
  if @cursor == 0 { 0 } else { unicode.grapheme_start(@draft.text, @cursor - 1) }
}

pub fn Editor.next_char(self) -> Size {
  @cursor + unicode.first_graphemes(@draft.text[@cursor..], 1).size
}

pub fn Editor.previous_word(self) -> Size {
  (through_word, _) =
    unicode.split_suffix_where(@draft.text[..@cursor], char => not is_word_char(char))
  unicode.split_suffix_where(through_word, is_word_char).0.size
}

pub fn Editor.next_word(self) -> Size {
  word_start = skip_while(@draft.text, @cursor, char => not is_word_char(char))
  skip_while(@draft.text, word_start, is_word_char)
}

pub fn Editor.type_char(edit self, char: Char) {
  if @is_typing_word {
    @make(Change { removed: @selection(), inserted: "{char}" })
    @undo_steps[@undo_steps.size - 1].edit_value(
      step => step.change.removed.end += char.utf8_size()
    )
  } else {
    @insert("{char}")
  }

  @is_typing_word = not char.is_space()
}

// The text takes the place of the selection.
pub fn Editor.insert(edit self, text: Str) { @replace(@selection(), text) }

// Deletes the selection, or else what's between the cursor and `limit`.
pub fn Editor.delete_to(edit self, limit: Size) {
  if not @has_selection() { @anchor = limit }
  @insert("")
}

fn Editor.replace(edit self, removed: Span, inserted: Str) {
  if removed.start == removed.end and inserted.is_empty() { return }
  change = Change { removed, inserted }
  @remember(change)
  @make(change)
}

fn Editor.make(edit self, change: Change) {
  @draft.apply(change)
  @move_to(change.inserted_span().end)
}

fn Editor.remember(edit self, coming: Change) {
  @undo_steps.push(@step_back_from(coming))
  @redo_steps.clear()
}

fn Editor.step_back_from(self, coming: Change) -> Frozen<Step> {
  Frozen.of(Step {
    change: coming.inverse(@draft.text),
    dismissals: @draft.dismissals,
    cursor: @cursor,
  })
}

pub fn Editor.undo(edit self) {
  step = @undo_steps.pop() else return
  @redo_steps.push(@step_back_from(step.change))
  @take_step(step.value)
}

pub fn Editor.redo(edit self) {
  step = @redo_steps.pop() else return
  @undo_steps.push(@step_back_from(step.change))
  @take_step(step.value)
}

fn Editor.take_step(edit self, step: Step) {
  @draft.revert(step.change, step.dismissals)
  @move_to(step.cursor)
}

// With no selection, this cuts the sentence at the cursor and the spaces after it.
pub fn Editor.cut(edit self) {
  place = if @has_selection() { @selection() } else { @sentence_with_spaces() else return }
  @clipboard = place.of(@draft.text)
  @replace(place, "")
}

fn Editor.sentence_with_spaces(self) -> Span? {
  sentence = (try @draft.sentence_at(@cursor)).span
  Span { start: sentence.start, end: skip_while(@draft.text, sentence.end, char => char == ' ') }
}

pub fn Editor.copy_selection(edit self) { @clipboard = @selection().of(@draft.text) }

pub fn Editor.paste(edit self) {
  if not @clipboard.is_empty() { @insert(@clipboard) }
}
