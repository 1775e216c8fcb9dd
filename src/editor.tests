import ./findings
import ./helpers { marks, place_of, test_style, with_dismissed }

pub fn typed(text: Str) -> Editor {
  var pad = Editor.new(Document.new("", test_style()))
  type_text(edit pad, text)
  pad
}

pub fn type_text(edit pad: Editor, text: Str) {
  for char in text.chars { pad.type_char(char) }
}

pub fn select(edit pad: Editor, start: Size, size: Size) {
  pad.move_to(start)
  pad.move_to(start + size, selects: true)
}

pub fn select_first(edit pad: Editor, wording: Str) {
  select(edit pad, place_of(pad.draft.text, wording).start, wording.size)
}

// Puts the text on the clipboard, as if it had been copied from somewhere with no dismissals.
pub fn fill_clipboard(edit pad: Editor, text: Str) {
  var source = typed(text)
  select(edit source, 0, text.size)
  source.copy_selection()
  pad.clipboard = source.clipboard
}

test "warnings appear as the words are typed" {
  expect marks(typed("It is sent in order t").draft) == "is sent"
  expect marks(typed("It is sent in order to").draft) == "is sent|in order to"
}

test "deleting takes a whole character, or the selection" {
  var pad = typed("a cafe\u{301}🇬🇧")
  pad.delete_to(pad.previous_char())
  pad.delete_to(pad.previous_char())
  expect pad.draft.text == "a caf"

  pad.move_to(pad.previous_word(), selects: true)
  pad.delete_to(pad.previous_char())
  pad.delete_to(pad.next_char())
  expect pad.draft.text == "a " and pad.cursor == 2
}

test "there's nothing to cut on a blank line" {
  var pad = typed("Go.\n\n")
  pad.cut()
  expect pad.draft.text == "Go.\n\n"
}

// Returns the words of the warning that the jump lands on.
fn Editor.after_jump(edit self, is_forward: Bool = true, to_dismissed: Bool = false) -> Text {
  if not @jump(is_forward, to_dismissed) { return "nowhere" }
  (@current_warning() else panic("a jump lands on a warning")).span.of(@draft.text)
}

test "jumps visit every open warning in turn, and pass over dismissed ones" {
  var pad = Editor.new(with_dismissed("Go. Commence a b c d e f g h. It is sent. Purchase it.", 2))
  expect pad.after_jump() == "Commence a b c d e f g h."
  expect pad.after_jump() == "Commence"
  expect pad.after_jump() == "Purchase"
  expect pad.after_jump() == "Commence a b c d e f g h."
  expect pad.after_jump(is_forward: false) == "Purchase"
  expect pad.after_jump(to_dismissed: true) == "is sent"
  expect pad.after_jump(to_dismissed: true) == "is sent"
  var clean = typed("Go.")
  expect clean.after_jump() == "nowhere"
}

test "undo takes back a word at a time, and redo lasts until the next edit" {
  var pad = typed("Pay the café")
  pad.undo()
  expect pad.draft.text == "Pay the "
  pad.undo()
  pad.redo()
  expect pad.draft.text == "Pay the " and pad.cursor == 8
  pad.type_char('x')
  pad.redo()
  expect pad.draft.text == "Pay the x"
}

test "undo brings back a dismissal that an edit ended" {
  var pad = Editor.new(with_dismissed("Purchase it.", 0))
  pad.delete_to(pad.next_word())
  pad.undo()
  expect marks(pad.draft) == "Purchase (legal)"
}

test "dismissing and restoring can be undone" {
  var pad = typed("Purchase")
  warning = pad.draft.found.warnings[0]
  pad.dismiss(warning, "legal")
  pad.restore(warning)
  pad.undo()
  expect marks(pad.draft) == "Purchase (legal)"
  pad.undo()
  expect marks(pad.draft) == "Purchase"
}

type Action =
  | type_char(Char)
  | insert(Text)
  | left(selects: Bool)
  | word_left(selects: Bool)
  | word_right(selects: Bool)
  | backspace
  | delete
  | cut
  | paste
  | undo
  | redo
  | jump(is_forward: Bool)
  | dismiss
  | use_phrase

fn Editor.perform(edit self, action: Action) {
  match action {
    :type_char(char) => @type_char(char)
    :insert(text) => @insert(text)
    :left(selects) => @move_to(@previous_char(), selects)
    :word_left(selects) => @move_to(@previous_word(), selects)
    :word_right(selects) => @move_to(@next_word(), selects)
    :backspace => @delete_to(@previous_char())
    :delete => @delete_to(@next_char())
    :cut => @cut()
    :paste => @paste()
    :undo => @undo()
    :redo => @redo()
    :jump(is_forward) => _ = @jump(is_forward, to_dismissed: false)
    :dismiss => if @current_warning() is some(warning) { @dismiss(warning, "needed") }
    :use_phrase => if @current_warning() is some(warning) { @use_phrase(warning, "é") }
  }
}

test "any edits keep the warnings current, and can all be undone and redone" (
  actions: List<Action>,
) {
  first = with_dismissed("Purchase it. It is sent.\n\n- Say \"go\", e.g. now.\n\nCommence.", 0)
  var pad = Editor.new(first)
  for action in actions.first_items(40) {
    pad.perform(action)
    expect pad.draft.found == findings.check(pad.draft.text, first.house.value)
  }

  last = pad.draft
  steps = pad.undo_steps.size
  for _ in 0..steps { pad.undo() }
  expect pad.draft.text == first.text and pad.draft.dismissals == first.dismissals
  for _ in 0..steps { pad.redo() }
  expect pad.draft.text == last.text and pad.draft.dismissals == last.dismissals
}
