// The cursor, the selection, the clipboard and undo, around a document.
import unicode
import ./articles
import ./change { Change }
import ./dismissals { Clipping, Dismissals, Reason }
import ./document { Document }
import ./findings { Warning }
import ./paragraphs
import ./span { Span }
import ./words { is_word_char, skip_while }
import ./wrapping

// What leads back to another version.
type Step { change: Change, dismissals: Dismissals, cursor: Size }

pub type Editor {
  pub readonly draft: Document,
  pub readonly cursor: Size = 0,
  // The other end of the selection.
  anchor: Size = 0,
  // The warning that the cursor last jumped to, since several can start in one place.
  chosen: Warning? = none,
  // The screen's loop copies the editor at each key, so the clipboard and the steps are shared.
  clipboard: Frozen<Clipping>,
  undo_steps: List<Frozen<Step>> = [],
  redo_steps: List<Frozen<Step>> = [],
  // While this is set, more letters join the last step, so that undo takes back a word at a time.
  is_typing_word: Bool = false,
}

pub fn Editor.new(take draft: Document) -> Editor {
  Editor { draft, clipboard: Frozen.of(Clipping.empty()) }
}

// It's empty if nothing is selected.
pub fn Editor.selection(self) -> Span {
  Span { start: min(@cursor, @anchor), end: max(@cursor, @anchor) }
}

pub fn Editor.has_selection(self) -> Bool { @cursor != @anchor }

pub fn Editor.move_to(edit self, at: Size, selects: Bool = false) {
  require @draft.text.is_boundary(at)

  @cursor = at
  if not selects { @anchor = at }
  @chosen = none
  @is_typing_word = false
}

pub fn Editor.previous_char(self) -> Size {
  if @cursor == 0 { 0 } else { unicode.grapheme_start(@draft.text, @cursor - 1) }
}

pub fn Editor.next_char(self) -> Size {
  @cursor + unicode.first_graphemes(@draft.text[@cursor..], 1).size
}

pub fn Editor.previous_word(self) -> Size {
  (through_word, _) =
    unicode.split_suffix_where(@draft.text[..@cursor], char => not is_word_char(char))
  unicode.split_suffix_where(through_word, is_word_char).0.size
}

pub fn Editor.next_word(self) -> Size {
  skip_while(@draft.text, words.letter_from(@draft.text, @cursor), is_word_char)
}

pub fn Editor.type_char(edit self, char: Char) {
  if @is_typing_word {
    @make(Change { removed: @selection(), inserted: "{char}" })
    @undo_steps[@undo_steps.size - 1].edit_value(
      step => step.change.removed.end += char.utf8_size()
    )
  } else {
    @insert("{char}")
  }

  @is_typing_word = not char.is_space()
}

// The text takes the place of the selection.
pub fn Editor.insert(edit self, text: Str) { @replace(@selection(), text) }

// Deletes the selection, or else what's between the cursor and `limit`.
pub fn Editor.delete_to(edit self, limit: Size) {
  if not @has_selection() { @anchor = limit }
  @insert("")
}

fn Editor.replace(edit self, removed: Span, inserted: Str) {
  if removed.start == removed.end and inserted.is_empty() { return }
  change = Change { removed, inserted }
  @remember(change)
  @make(change)
}

fn Editor.make(edit self, change: Change) {
  @draft.apply(change)
  @move_to(change.inserted_span().end)
}

fn Editor.remember(edit self, coming: Change) {
  @undo_steps.push(@step_back_from(coming))
  @redo_steps.clear()
}

fn Editor.step_back_from(self, coming: Change) -> Frozen<Step> {
  Frozen.of(Step {
    change: coming.inverse(@draft.text),
    dismissals: @draft.dismissals,
    cursor: @cursor,
  })
}

pub fn Editor.undo(edit self) {
  claim if (old @undo_steps).last() is some(last) {
    last.change.turns(old @draft.text, @draft.text)
      and identical(@draft.dismissals, last.dismissals)
  }

  step = @undo_steps.pop() else return
  @redo_steps.push(@step_back_from(step.change))
  @take_step(step.value)
}

pub fn Editor.redo(edit self) {
  step = @redo_steps.pop() else return
  @undo_steps.push(@step_back_from(step.change))
  @take_step(step.value)
}

fn Editor.take_step(edit self, step: Step) {
  @draft.revert(step.change, step.dismissals)
  @move_to(step.cursor)
}

// With no selection, this cuts the sentence at the cursor and the spaces after it.
pub fn Editor.cut(edit self) {
  place = if @has_selection() { @selection() } else { @sentence_with_spaces() else return }
  @remember(Change.deletion(place))
  @clipboard = Frozen.of(@draft.cut(place))
  @move_to(place.start)
}

fn Editor.sentence_with_spaces(self) -> Span? {
  sentence = (try @draft.sentence_at(@cursor)).span
  Span { start: sentence.start, end: skip_while(@draft.text, sentence.end, char => char == ' ') }
}

pub fn Editor.copy_selection(edit self) { @clipboard = Frozen.of(@draft.clip(@selection())) }

// What was selected is deleted, so its reasons don't pass to the sentences that replace it.
pub fn Editor.paste(edit self) {
  if @clipboard.text.is_empty() { return }
  change = Change { removed: @selection(), inserted: @clipboard.text }
  @remember(change)
  if @has_selection() { @draft.apply(Change.deletion(change.removed)) }
  @draft.paste(change.removed.start, @clipboard.value)
  @move_to(change.inserted_span().end)
}

// Returns false if there's no paragraph or list item at the cursor.
pub fn Editor.rewrap(edit self) -> Bool {
  spec before = old @draft.text

  // Only the spacing changes, and only in that paragraph. Each word keeps its reasons.
  claim if @draft.text != before {
    wrapping.rewrap(before, old @cursor) is some(made)
      and made.change.turns(before, @draft.text)
      and made.keeps_words_of(before)
      and paragraphs.is_in_paragraph_at(before, made.change.removed, old @cursor)
      and @draft.dismissals.are_respaced(old @draft.dismissals, made)
  }

  // `undo` takes this step. If the text is the same, there's nothing new to save or undo.
  claim if @draft.text != before {
    @undo_steps.last() is some(step)
      and step.change.turns(@draft.text, before)
      and identical(step.dismissals, old @draft.dismissals)
  } else {
    identical(@draft.dismissals, old @draft.dismissals) and identical(@undo_steps, old @undo_steps)
  }

  respacing = wrapping.rewrap(@draft.text, @cursor) else return false
  change = respacing.change
  if change.inserted != change.removed.of(@draft.text) {
    @remember(change)
    @draft.respace(respacing)
  }

  @move_to(respacing.cursor_after(@cursor))
  true
}

// Returns the warning that was jumped to, or else the innermost one at the cursor.
pub fn Editor.current_warning(self) -> Warning? {
  @chosen else @draft.found.warnings.last_where(each => each.span.start <= @cursor <= each.span.end)
}

// Jumps to the next open warning, or the next dismissed one, going round at the end of the text.
// Returns false if there are none.
pub fn Editor.jump(edit self, is_forward: Bool, to_dismissed: Bool) -> Bool {
  warnings = @draft.found.warnings
  current = @current_warning()

  // The warnings before this index are behind the cursor.
  split = if @chosen is some(chosen) and warnings.find(chosen) is some(index) {
    index
  } else {
    warnings.partition_point(each => each.span.start < @cursor)
  }

  var in_turn = warnings[split..] + warnings[..split]
  if not is_forward { in_turn.reverse() }
  in_turn.retain(each => @draft.is_open(each) != to_dismissed)
  target = in_turn.first_where(each => each != current) else in_turn.first() else return false
  @move_to(target.span.start)
  @chosen = target
  true
}

pub fn Editor.use_phrase(edit self, warning: Warning, simpler: Str) {
  spec before = old @draft.text
  spec put = words.with_capitals_of(warning.span.of(before), simpler).bytes
  require warning.span.start < warning.span.end

  // Only the flagged words and their article change.
  claim match (old @draft).article_change(warning, simpler) {
    some(change) => articles.changes_just_the_n(change, before, warning.span.start)
      and @draft.text.bytes
        == before.bytes[..change.removed.start]
          + change.inserted.bytes
          + before.bytes[change.removed.end..warning.span.start]
          + put
          + before.bytes[warning.span.end..]
    none => @draft.text.bytes
      == before.bytes[..warning.span.start] + put + before.bytes[warning.span.end..]
  }

  // `undo` takes this step.
  claim @undo_steps.last() is some(step)
    and step.change.turns(@draft.text, before)
    and identical(step.dismissals, old @draft.dismissals)

  phrase = words.with_capitals_of(warning.span.of(@draft.text), simpler)
  article = @draft.article_change(warning, simpler) else return @replace(warning.span, phrase)

  // One undo takes back both changes.
  both = Change {
    removed: Span { start: article.removed.start, end: warning.span.end },
    inserted: "{article.inserted}{@draft.text[article.removed.end..warning.span.start]}{phrase}",
  }

  @remember(both)
  @draft.apply(Change { removed: warning.span, inserted: phrase })
  @draft.apply(article)
  @move_to(both.inserted_span().end)
}

pub fn Editor.dismiss(edit self, warning: Warning, reason: Reason) {
  @remember_dismissals()
  @draft.dismiss(warning, reason)
}

pub fn Editor.restore(edit self, warning: Warning) {
  @remember_dismissals()
  @draft.restore(warning)
}

fn Editor.remember_dismissals(edit self) {
  @remember(Change.insertion(@cursor, ""))
  @is_typing_word = false
}
