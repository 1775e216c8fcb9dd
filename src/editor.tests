import ./findings { Kind }
import ./helpers {
  Gap, built_in, built_in_style, lengths, marks, odd_style, place_of, styled, test_style,
  with_dismissed,
}
import ./style

fn typed(text: Str) -> Editor {
  var pad = Editor.new(Document.new("", test_style()))
  for char in text.chars { pad.type_char(char) }
  pad
}

test "warnings appear as the words are typed" {
  expect marks(typed("It is sent in order t").draft) == "is sent"
  expect marks(typed("It is sent in order to").draft) == "is sent|in order to"
}

test "deleting takes a whole character, or the selection" {
  var pad = typed("a cafe\u{301}🇬🇧")
  pad.delete_to(pad.previous_char())
  pad.delete_to(pad.previous_char())
  expect pad.draft.text == "a caf"

  pad.move_to(pad.previous_word(), selects: true)
  pad.delete_to(pad.previous_char())
  pad.delete_to(pad.next_char())
  expect pad.draft.text == "a " and pad.cursor == 2
}

test "undo takes back a word at a time, and redo lasts until the next edit" {
  var pad = typed("Pay the café")
  pad.undo()
  expect pad.draft.text == "Pay the "
  pad.undo()
  pad.redo()
  expect pad.draft.text == "Pay the " and pad.cursor == 8
  pad.type_char('x')
  pad.redo()
  expect pad.draft.text == "Pay the x"
}

test "cutting and pasting a sentence moves its dismissal, and a copy has its own warning" {
  var pad = Editor.new(with_dismissed("Purchase it. Go. End.", 0))
  pad.cut()
  pad.move_to(4)
  pad.paste()
  expect pad.draft.text == "Go. Purchase it. End." and marks(pad.draft) == "Purchase (legal)"

  pad.move_to(4, selects: true)
  pad.copy_selection()
  pad.move_to(0)
  pad.paste()
  expect marks(pad.draft) == "Purchase|Purchase (legal)"
}

// The first of two identical sentences has its warning dismissed.
fn with_twins() -> Editor {
  Editor.new(with_dismissed("You purchase it. Mid. You purchase it. End.", 0))
}

fn Editor.select(edit self, start: Size, size: Size) {
  @move_to(start)
  @move_to(start + size, selects: true)
}

const twin_size = "You purchase it. ".size

test "a sentence that's moved or copied doesn't take the dismissal of a twin that was cut" {
  var pad = with_twins()
  pad.cut()
  pad.select("Mid. ".size, twin_size)
  if each(true, false) { pad.cut() } else { pad.copy_selection() }
  for _ in 0..2 {
    pad.move_to(0)
    pad.paste()
    expect pad.draft.text.starts_with("You purchase it. ") and pad.draft.dismissed_count() == 0
  }
}

test "a sentence keeps its own warning if its twin is deleted or replaced before it's pasted" {
  var pad = with_twins()
  (moved, twin, expected) =
    each((0, "Mid. ".size, "purchase (legal)"), (twin_size + "Mid. ".size, 0, "purchase"))
  pad.move_to(moved)
  pad.cut()
  pad.select(twin, twin_size)
  if each(true, false) { pad.insert("") }
  pad.paste()
  expect marks(pad.draft) == expected
}

test "a copy has the reasons once its original has gone" {
  var pad = with_twins()
  pad.select(0, each(twin_size, pad.draft.text.size))
  pad.copy_selection()
  if each(true, false) { pad.insert("") }
  pad.paste()
  expect marks(pad.draft) == "purchase (legal)|purchase"
}

test "there's nothing to cut on a blank line" {
  var pad = typed("Go.\n\n")
  pad.cut()
  expect pad.draft.text == "Go.\n\n"
}

test "undo brings back a dismissal that an edit ended" {
  var pad = Editor.new(with_dismissed("Purchase it.", 0))
  pad.delete_to(pad.next_word())
  pad.undo()
  expect marks(pad.draft) == "Purchase (legal)"
}

// Returns the words of the warning that the jump lands on.
fn Editor.after_jump(edit self, is_forward: Bool = true, to_dismissed: Bool = false) -> Text {
  if not @jump(is_forward, to_dismissed) { return "nowhere" }
  (@current_warning() else panic("a jump lands on a warning")).span.of(@draft.text)
}

test "jumps visit every open warning in turn, and pass over dismissed ones" {
  var pad = Editor.new(with_dismissed("Go. Commence a b c d e f g h. It is sent. Purchase it.", 2))
  expect pad.after_jump() == "Commence a b c d e f g h."
  expect pad.after_jump() == "Commence"
  expect pad.after_jump() == "Purchase"
  expect pad.after_jump() == "Commence a b c d e f g h."
  expect pad.after_jump(is_forward: false) == "Purchase"
  expect pad.after_jump(to_dismissed: true) == "is sent"
  expect pad.after_jump(to_dismissed: true) == "is sent"
  var clean = typed("Go.")
  expect clean.after_jump() == "nowhere"
}

test "a simpler phrase takes the jargon's capital" {
  var pad = typed("In order\nto go, purchase it.")
  pad.use_phrase(pad.draft.found.warnings[1], "buy")
  pad.use_phrase(pad.draft.found.warnings[0], "to")
  expect pad.draft.text == "To go, buy it."
}

test "dismissing and restoring can be undone" {
  var pad = typed("Purchase")
  warning = pad.draft.found.warnings[0]
  pad.dismiss(warning, "legal")
  pad.restore(warning)
  pad.undo()
  expect marks(pad.draft) == "Purchase (legal)"
  pad.undo()
  expect marks(pad.draft) == "Purchase"
}

type Action =
  | type_char(Char)
  | insert(Text)
  | left(selects: Bool)
  | word_left(selects: Bool)
  | word_right(selects: Bool)
  | backspace
  | delete
  | cut
  | paste
  | undo
  | redo
  | jump(is_forward: Bool)
  | dismiss
  | use_phrase

fn Editor.perform(edit self, action: Action) {
  match action {
    :type_char(char) => @type_char(char)
    :insert(text) => @insert(text)
    :left(selects) => @move_to(@previous_char(), selects)
    :word_left(selects) => @move_to(@previous_word(), selects)
    :word_right(selects) => @move_to(@next_word(), selects)
    :backspace => @delete_to(@previous_char())
    :delete => @delete_to(@next_char())
    :cut => @cut()
    :paste => @paste()
    :undo => @undo()
    :redo => @redo()
    :jump(is_forward) => _ = @jump(is_forward, to_dismissed: false)
    :dismiss => if @current_warning() is some(warning) { @dismiss(warning, "needed") }
    :use_phrase => if @current_warning() is some(warning) { @use_phrase(warning, "é") }
  }
}

test "any edits keep the warnings current, and can all be undone and redone" (
  actions: List<Action>,
) {
  first = with_dismissed("Purchase it. It is sent.\n\n- Say \"go\", e.g. now.\n\nCommence.", 0)
  var pad = Editor.new(first)
  for action in actions.first_items(40) {
    pad.perform(action)
    expect pad.draft.found == findings.check(pad.draft.text, first.house.value)
  }

  last = pad.draft
  steps = pad.undo_steps.size
  for _ in 0..steps { pad.undo() }
  expect pad.draft.text == first.text and pad.draft.dismissals == first.dismissals
  for _ in 0..steps { pad.redo() }
  expect pad.draft.text == last.text and pad.draft.dismissals == last.dismissals
}

// There are so few sentences that most texts have twins.
table Wording | text: Str {
  short       | "You purchase it. "
  capitals    | "YOU PURCHASE IT! "
  two         | "It is sent, e.g. to a café, in order to pay.\n\n"
}

type Few = Int where 0 <= it < 6

// Some sentences in a row, perhaps none.
data Run { first: Few, count: Few }

type Move = dismiss(Few) | delete(Run) | cut(Run) | copy_run(Run) | paste_over(Run) | undo

// In the model, a sentence simply holds its reason, which is "" if its warnings are open.
data Written { text: Text, reason: Text = "" }

// `removed` has the reasons that have left the text.
data Version { sentences: List<Written>, removed: Set<Text> = Set() }

type Model { now: Version, clipboard: List<Written> = [], past: List<Version> = [] }

// Selects the run in the editor, and returns which of the model's sentences it has.
fn Model.select(self, edit pad: Editor, run: Run) -> Span {
  start = run.first % (@now.sentences.size + 1)
  end = min(start + run.count % 3, @now.sentences.size)
  pad.select(
    @now.sentences[..start].sum(each => each.text.size),
    @now.sentences[start..end].sum(each => each.text.size),
  )
  Span { start, end }
}

// A reason can only come back once, so any other paste of its sentence is a copy.
fn Model.replace(edit self, place: Span, inserted: [Written]) {
  @past.push(@now)
  for each in @now.sentences[place.start..place.end] { _ = @now.removed.add(each.reason) }
  @now.sentences.remove_range(place.start, place.end)
  for index, each in inserted {
    reason = if @now.removed.swap_remove(each.reason) { each.reason } else { "" }
    @now.sentences.insert(place.start + index, Written { text: each.text, reason })
  }
}

fn warnings_in(pad: Editor, place: Span) -> List<Warning> {
  pad.draft.found.warnings.filter(each => place.has(each.span.start))
}

fn Model.perform(edit self, edit pad: Editor, move: Move, new_reason: Reason) {
  match move {
    :dismiss(first) => {
      place = @select(edit pad, Run { first, count: 1 })
      if place.start == place.end or @now.sentences[place.start].reason != "" { return }
      pad.dismiss(warnings_in(pad, pad.selection()).last() else panic("it has one"), new_reason)
      @past.push(@now)
      @now.sentences[place.start].reason = new_reason
    }
    :delete(run) | :cut(run) | :copy_run(run) => {
      place = @select(edit pad, run)
      if place.start == place.end { return }
      if move is not :delete(_) { @clipboard = @now.sentences[place.start..place.end] }
      if move is :copy_run(_) { return pad.copy_selection() }
      if move is :cut(_) { pad.cut() } else { pad.insert("") }
      @replace(place, [])
    }
    :paste_over(run) => {
      place = @select(edit pad, run)
      if @clipboard.is_empty() { return }
      pad.paste()
      @replace(place, copy @clipboard)
    }
    :undo => if @past.pop() is some(earlier) {
      pad.undo()
      @now = earlier
    }
  }
}

test "each sentence has its own reason and no other, through any cuts, copies and deletions" (
  wordings: [Wording; 4],
  moves: List<Move>,
) {
  var model = Model {
    now: Version { sentences: wordings.map(each => Written { text: each.text }) },
  }

  var pad = Editor.new(Document.new(wordings.map(each => each.text).join(""), test_style()))
  first_moves: List<Move> = [:dismiss(0), :dismiss(2)]
  for number, move in first_moves + moves.first_items(30) {
    model.perform(edit pad, move, "reason {number}")
    expect pad.draft.text == model.now.sentences.map(each => each.text).join("")

    // Only a sentence's last warning is ever dismissed.
    var start = 0
    for sentence in model.now.sentences {
      place = Span { start, end: start + sentence.text.size }
      reasons = warnings_in(pad, place).map(each => pad.draft.reason(each) else "")
      expect reasons.last() == sentence.reason and reasons.join("") == sentence.reason
      start = place.end
    }
  }
}

test "a reason doesn't pass from a sentence that's rubbed out to a new one that's typed" {
  var pad = Editor.new(with_dismissed("Purchase it.", 0))
  pad.move_to(pad.draft.text.size)
  while pad.cursor > 0 { pad.delete_to(pad.previous_char()) }

  for char in each("You can purchase a map.", "Purchase a map.").chars { pad.type_char(char) }
  expect pad.draft.open_count(:jargon) == 1
}

test "a deleted heading's reason doesn't pass to its words, pasted into another sentence" {
  var pad = Editor.new(with_dismissed("Tell us the  now.\n\nPurchase price", 0))
  pad.move_to(pad.draft.text.size)
  pad.cut()
  pad.move_to("Tell us the ".size)
  pad.insert("purchase price")
  expect marks(pad.draft) == "purchase price"
}

type Erasing = backspace | word_by_word | forward_delete | selection | cut

fn Editor.erase_all(edit self, how: Erasing) {
  while not @draft.text.is_empty() {
    @move_to(if how is :forward_delete { 0 } else { @draft.text.size })
    match how {
      :backspace => @delete_to(@previous_char())
      :word_by_word => @delete_to(@previous_word())
      :forward_delete => @delete_to(@next_char())
      :selection => @delete_to(0)
      :cut => {
        @move_to(0, selects: true)
        @cut()
      }
    }
  }
}

table Jargon | text: Str {
  heading    | "Purchase price"
  one_word   | "Stakeholders"
  first      | "Commence it."
  passive    | "Is sent."
  last       | "You purchase."
}

// The rest of a sentence that the words are put into.
table Frame | before: Str | after: Str {
  middle    | "Then "     | " now."
  start     | ""          | " now."
  end       | "Then "     | "."
  wrapped   | "Then\n"    | "\nnow."
  list_item | "- Then "   | "\n- Go"
}

test "a new sentence has no reasons, however others were deleted and however it's written" (
  deleted: List<(Jargon, Erasing)>,
  written: List<(Jargon, Frame, Bool)>,
) {
  var pad = typed("")
  for (jargon, how) in deleted.first_items(5) {
    pad.insert(jargon.text)
    pad.dismiss(pad.draft.found.warnings[0], "legal")
    pad.erase_all(how)
  }

  for (jargon, frame, is_pasted) in written.first_items(5) {
    pad.move_to(pad.draft.text.size)
    pad.insert("\n\n{frame.before}{frame.after}")
    pad.move_to(pad.draft.text.size - frame.after.size)
    wording = jargon.text.trim_suffix(".")
    if is_pasted {
      pad.insert(wording)
    } else {
      for char in wording.chars { pad.type_char(char) }
    }

    expect not pad.draft.found.warnings.is_empty() and pad.draft.dismissed_count() == 0
  }
}

fn Editor.select_first(edit self, wording: Str) {
  @select(place_of(@draft.text, wording).start, wording.size)
}

fn Editor.type_text(edit self, text: Str) {
  for char in text.chars { @type_char(char) }
}

type Order = delete_then_type | type_over | type_then_delete

test "splitting a sentence just before dismissed words keeps their reason" {
  var pad = Editor.new(with_dismissed("Fill it in and submit the form.", 0, built_in_style()))
  pad.select_first(" and")
  pad.type_char('.')
  pad.select_first("s")
  order = each(Order.all)
  if order is :delete_then_type { pad.insert("") }
  if order is :type_then_delete { pad.move_to(pad.selection().start) }
  pad.type_char('S')
  if order is :type_then_delete { pad.delete_to(pad.next_char()) }

  expect pad.draft.text == "Fill it in. Submit the form." and lengths(pad.draft) == [3, 3]
  expect marks(pad.draft) == "Submit (legal)"
}

test "putting the first letter back hides a warning again, but typing all of its words doesn't" {
  (text, deleted, retyped, expected) = each(
    ("Submit the form.", "S", "Then s", "submit (legal)"),
    ("We have a number of forms.", "We have a", "A", "A number of (legal)"),
    ("Submit the form.", "Submit", "Submit", "Submit"),
  )
  var pad = Editor.new(with_dismissed(text, 0, built_in_style()))
  pad.select_first(deleted)
  pad.insert("")
  pad.type_text(retyped)
  expect marks(pad.draft) == expected
}

// Dismissed words, as their first letter and the rest.
table Flagged | first: Str | rest: Str {
  one_word    | "s"        | "ubmit"
  one_letter  | "a"        | " number of"
  passive     | "i"        | "s paid"
  apostrophe  | "i"        | "'m told"
  accent      | "é"        | "tude"
  two_chars   | "e\u{301}" | "lan"
  long        | "w"        | "e go on and on and on and on"
}

// The middle one of three identical sentences has its warning dismissed.
fn between_twins(flagged: Flagged) -> Editor {
  house =
    style.parse("[sentences]\nmax words = 8\n[phrases]\nsubmit\na number of\nétude\ne\u{301}lan")
  sentence = "{flagged.first}{flagged.rest}."
  var pad = Editor.new(Document.new("{sentence} {sentence} {sentence}", Frozen.of(house)))
  pad.dismiss(pad.draft.found.warnings[1], "legal")
  pad
}

type Piece = nothing | small | capital | other_letter | space | stop | whole_twin | the_rest

fn Piece.spelled(self, flagged: Flagged) -> Text {
  match self {
    :nothing => ""
    :small => flagged.first
    :capital => unicode.upper(flagged.first)
    :other_letter => "o"
    :space => " "
    :stop => ". "
    :whole_twin => "{flagged.first}{flagged.rest}. "
    :the_rest => "{flagged.rest}. "
  }
}

type Way = keys | outside_paste | cut_then_keys | clipboard

// Puts the text in place of the selection.
fn Editor.put(edit self, text: Str, way: Way) {
  if way is :cut_then_keys and @has_selection() { @cut() }
  if text.is_empty() or way is :outside_paste { return @insert(text) }
  if way is not :clipboard { return @type_text(text) }

  var source = typed(text)
  source.select(0, text.size)
  source.copy_selection()
  @clipboard = source.clipboard
  @paste()
}

test "a reason goes with the rest of its words, whatever is done to the text in front of that" (
  flagged: Flagged,
  edits: List<(Few, Few, Piece, Way)>,
  is_capital: Bool,
  last_way: Way,
) {
  var pad = between_twins(flagged)
  start = "{flagged.first}{flagged.rest}. ".size
  tail_size = "{flagged.rest}. {flagged.first}{flagged.rest}.".size

  // The model is the pieces between the first sentence and the rest of the dismissed words.
  var pieces: List<Text> = [flagged.first]
  for (back, count, piece, way) in edits.first_items(12) {
    to = pieces.size - back % (pieces.size + 1)
    from = max(to - count % 3, 0)
    pad.select(start + pieces[..from].join("").size, pieces[from..to].join("").size)
    pad.put(piece.spelled(flagged), way)
    pieces.remove_range(from, to)
    if piece is not :nothing { pieces.insert(from, piece.spelled(flagged)) }

    rest = pad.draft.text.size - tail_size
    for warning in pad.draft.found.warnings {
      is_the_same = warning.span.has(rest)
        and words.key(warning.span.of(pad.draft.text)) == "{flagged.first}{flagged.rest}"
      expect pad.draft.is_open(warning) != is_the_same
    }
  }

  pad.move_to(pad.draft.text.size - tail_size)
  pad.put(". {(if is_capital { Piece.capital } else { Piece.small }).spelled(flagged)}", last_way)
  warnings = pad.draft.found.warnings
  expect pad.draft.reason(warnings[warnings.size - 2]) == "legal"
  expect pad.draft.dismissed_count() == 1
}

test "words that are all deleted, in any order, and typed again have no reason" (
  flagged: Flagged,
  picks: List<u8>,
) {
  var pad = between_twins(flagged)
  wording = "{flagged.first}{flagged.rest}"
  start = "{wording}. ".size
  var left: List<Size> = unicode.graphemes(wording).map(each => each.size)
  for step in 0..left.size {
    index = Int(picks.get(step) else 0) % left.size
    pad.select(start + left[..index].sum(), left.remove(index))
    pad.insert("")
  }

  pad.type_text(wording)
  expect marks(pad.draft).split('|').count() == 3 and pad.draft.dismissed_count() == 0
}

test "a slip just after the first letter is put right from either side, even after a move" {
  var pad = Editor.new(with_dismissed("Submit it. Go. ", 0, built_in_style()))
  pad.move_to(1)
  pad.type_char('u')
  is_moved = each(true, false)
  if is_moved {
    pad.cut()
    pad.move_to(pad.draft.text.size)
    pad.paste()
  }

  pad.select(each(1, 2) + if is_moved { "Go. ".size } else { 0 }, 1)
  pad.insert("")
  expect marks(pad.draft) == "Submit (legal)"
}

test "a sentence that's moved without its first letter has its reason when that's put back" {
  var pad = Editor.new(with_dismissed("Submit it. Go. ", 0, built_in_style()))
  pad.delete_to(pad.next_char())
  pad.cut()
  pad.move_to(pad.draft.text.size)
  pad.paste()
  pad.move_to("Go. ".size)
  pad.type_text("So s")
  expect marks(pad.draft) == "submit (legal)"
}

test "a quotation of several paragraphs is exempt for as long as it's closed" {
  (opening, closing) = each(("“", "”"), ("\"", "\""))
  var pad = Editor.new(built_in("""
    The Act says:

    {opening}You must obtain a licence.

    {opening}It is granted prior to May.{closing}

    You must obtain one.
    """))
  exempt = pad.draft.found
  expect lengths(pad.draft) == [3, 4] and marks(pad.draft) == "obtain"
  expect exempt.warnings[0].span.end == pad.draft.text.size - " one.".size

  pad.move_to(pad.draft.text.size - "\n\nYou must obtain one.".size)
  pad.delete_to(pad.previous_char())
  expect lengths(pad.draft) == [3, 5, 6, 4]
  expect marks(pad.draft) == "obtain|is granted|prior to|obtain"
  pad.undo()
  expect pad.draft.found == exempt
}

fn Editor.move_to_end(edit self, part: Str) {
  @select_first(part)
  @cut()
  @move_to(@draft.text.size)
  @type_char(' ')
  @paste()
}

test "a sentence beside an abbreviation keeps its reasons when it's moved" {
  var pad =
    Editor.new(with_dismissed("Bring forms etc. You obtain it. Next one.", 0, built_in_style()))
  pad.move_to_end("You obtain it. ")
  expect lengths(pad.draft) == [5, 3] and marks(pad.draft) == "obtain (legal)"

  var first =
    Editor.new(with_dismissed("Submit forms etc. You wait. Next one.", 0, built_in_style()))
  first.move_to_end("Submit forms etc. ")
  expect marks(first.draft) == "Submit (legal)"

  var phrase =
    Editor.new(with_dismissed("Bring forms etc. You obtain it. Next one", 0, built_in_style()))
  phrase.move_to_end("obtain it")
  expect marks(phrase.draft) == "obtain"
}

// Those that end in an abbreviation run on into the next.
table Clause | text: Str {
  ends       | "You purchase it. "
  runs_on    | "You purchase it e.g. "
  bracketed  | "Purchase it (E.G.) "
  footnote   | "It is sent, e.g.[1] "
  comma      | "it is sent, e.g., "
  divided    | "To purchase, e.g. to commence, it is sent.\n\n"
}

test "each part of a sentence takes its own reasons along, and a second paste has none" (
  clauses: [Clause; 5],
  moves: List<(Run, Few, Bool)>,
) {
  var model = Model { now: Version { sentences: clauses.map(each => Written { text: each.text }) } }
  var pad = Editor.new(Document.new(clauses.map(each => each.text).join(""), test_style()))
  for first in [0, 1, 3, 4] {
    place = model.select(edit pad, Run { first, count: 1 })
    model.now.sentences[place.start].reason = "reason {first}"
    for warning in warnings_in(pad, pad.selection()) {
      if warning.kind is not :long { pad.dismiss(warning, "reason {first}") }
    }
  }

  for (run, to, is_pasted_twice) in moves.first_items(10) {
    _ = model.select(edit pad, run)
    if not pad.has_selection() { continue }
    target = Move.paste_over(Run { first: to, count: 0 })
    for move in [:cut(run), target, target].first_items(if is_pasted_twice { 3 } else { 2 }) {
      model.perform(edit pad, move, "unused")
    }

    var start = 0
    for clause in model.now.sentences {
      place = Span { start, end: start + clause.text.size }
      warnings = warnings_in(pad, place).filter(each => each.kind is not :long)
      expect not warnings.is_empty()
      expect warnings.all(each => (pad.draft.reason(each) else "") == clause.reason)
      start = place.end
    }
  }
}

test "a copy of a part has its reasons only once the part has gone" {
  var pad =
    Editor.new(with_dismissed("Bring forms etc. You obtain it. Next one. ", 0, built_in_style()))
  pad.select_first("You obtain it. ")
  pad.copy_selection()
  is_deleted = each(true, false)
  if is_deleted { pad.insert("") }
  pad.move_to(pad.draft.text.size)
  pad.paste()
  expect marks(pad.draft) == "obtain (legal){if is_deleted { "" } else { "|obtain" }}"
}

test "a part doesn't take a long sentence's reason to another with the same words" {
  rest = "c d e f g h i."
  var pad = Editor.new(with_dismissed("A b e.g. {rest} {rest}", 0))
  pad.select_first("A b e.g. ")
  pad.cut()
  pad.move_to("{rest} ".size)
  pad.paste()
  expect marks(pad.draft) == "A b e.g. {rest}"
}

test "changing a dismissed word's form brings its warning back, until it's put right" {
  var pad = Editor.new(with_dismissed("You submit it.", 0, built_in_style()))
  pad.move_to("You submit".size)
  pad.type_text("ted")
  expect marks(pad.draft) == "submitted"
  for _ in 0..3 { pad.delete_to(pad.previous_char()) }
  expect marks(pad.draft) == "submit (legal)"
}

// Replaces the last warning's words with the suggestion at this index.
fn Editor.choose(edit self, index: Size) {
  warning = @draft.found.warnings.last() else panic("nothing is marked")
  @use_phrase(warning, @draft.suggestions(warning)[index])
}

test "replacing the end of a dismissed passive opens it, until that's undone" {
  var pad = Editor.new(with_dismissed("You have been notified. Next one.", 0, built_in_style()))
  pad.choose(0)
  expect marks(pad.draft) == "been told"
  pad.undo()
  expect marks(pad.draft) == "been notified (legal)|notified"
}

test "a replacement is in capitals if the flagged words are" {
  (text, expected) = each(
    ("OBTAIN IT", "GET IT"),
    ("Notifying us helps.", "Telling us helps."),
    ("PRIOR TO May", "BEFORE May"),
    ("Prior To May", "Before May"),
  )
  var pad = Editor.new(built_in(text))
  pad.choose(0)
  expect pad.draft.text == expected
}

// Returns the text after its last warning's first suggestion is chosen. One undo has to restore it.
fn replaced(draft: Document) -> Text {
  var pad = Editor.new(draft)
  pad.choose(0)
  text = pad.draft.text
  pad.undo()
  expect pad.draft.text == draft.text
  text
}

test "the article fits the replacement, and keeps its capitals" {
  (text, expected) = each(
    ("It is a terminated claim.", "It is an ended claim."),
    ("A terminated claim", "An ended claim"),
    ("A TERMINATED CLAIM", "AN ENDED CLAIM"),
    ("a TERMINATED claim", "an ENDED claim"),
    ("An assisted move", "A helped move"),
    ("IT IS AN ASSISTED MOVE", "IT IS A HELPED MOVE"),
    ("An TERMINATED claim", "An ENDED claim"),
    ("Find a utilised room.", "Find a used room."),
    ("Pay an additional fee.", "Pay an extra fee."),
    ("Go. (A\n  terminated claim.)", "Go. (An\n  ended claim.)"),
    ("(a) A terminated claim", "(a) An ended claim"),
  )
  expect replaced(built_in(text)) == expected
}

test "“extra” is offered before “more”, and the article fits either" {
  var pad = Editor.new(built_in("Pay an additional fee."))
  expect pad.draft.suggestions(pad.draft.found.warnings[0]) == ["extra", "more"]
  (choice, expected) = each((0, "Pay an extra fee."), (1, "Pay a more fee."))
  pad.choose(choice)
  expect pad.draft.text == expected
}

test "a style's own exceptions decide the article, for any phrase" {
  (text, expected) = each(
    ("Take a sixty-minute break.", "Take an hour-long break."),
    ("It is an advantageous plan.", "It is a useful plan."),
    ("Obtaining it", "Getting it"),
  )
  expect replaced(styled(text, odd_style)) == expected
}

test "an “a” that isn't the flagged words' article is left alone" {
  lead = each(
    "Part A ",
    "Part a, ",
    "Part (a) ",
    "a) ",
    "Plan a\n\n",
    "# Plan a\n",
    "| a | ",
    "> a\n",
    "“a” ",
    "a *",
    "a new ",
    "The visa ",
    "Type-a ",
    "Form 5a ",
    "The £9 p/a ",
    "See gov.uk/a ",
  )
  var pad = Editor.new(built_in("{lead}ceases."))
  pad.choose(1)
  expect pad.draft.text == "{lead}ends."
}

test "a reason that's anchored at the article outlasts its change" {
  rest = "claim{" goes on".repeat(12)}."
  var pad = Editor.new(with_dismissed("An ended {rest}", 0, built_in_style()))
  pad.select_first("n ended")
  pad.insert(" terminated")
  expect pad.draft.dismissed_count() == 0
  pad.choose(0)
  expect marks(pad.draft) == "An ended {rest} (legal)"
}

// What comes before the flagged words, and what it has to become before each kind of replacement.
table Lead | text: Str | before_vowel: Str | before_capitals: Str | before_consonant: Str {
  small    | "Not a"   | "Not an"          | "Not an"             | "Not a"
  small_an | "Not an"  | "Not an"          | "Not an"             | "Not a"
  first    | "A"       | "An"              | "AN"                 | "A"
  first_an | "An"      | "An"              | "An"                 | "A"
  loud_an  | "NOT AN"  | "NOT AN"          | "NOT AN"             | "NOT A"
  label    | "Part A"  | "Part A"          | "Part A"             | "Part A"
  other    | "Café"    | "Café"            | "Café"               | "Café"
}

table Spacing | text: Str {
  space       | " "
  no_break    | "\u{a0}"
  wrap        | " \n\t"
}

test "a replacement changes just its words and their article, and one undo restores everything" (
  lead: Lead,
  spacing: Spacing,
  is_loud: Bool,
  has_vowel: Bool,
  dismissed: [Bool; 5],
) {
  (head, tail) = ("Submit a form. It is sent. ", " claim is paid. Obtain a code.")
  word = if is_loud { "CEASED" } else { "ceased" }
  var first = built_in("{head}{lead.text}{spacing.text}{word}{tail}")
  for index, warning in copy first.found.warnings {
    if dismissed[index] { first.dismiss(warning, "reason {index}") }
  }

  var pad = Editor.new(first)
  pad.use_phrase(first.found.warnings[2], if has_vowel { "ended" } else { "stopped" })
  expected = match (has_vowel, is_loud) {
    (true, true) => "{lead.before_capitals}{spacing.text}ENDED"
    (true, false) => "{lead.before_vowel}{spacing.text}ended"
    (false, true) => "{lead.before_consonant}{spacing.text}STOPPED"
    (false, false) => "{lead.before_consonant}{spacing.text}stopped"
  }

  expect pad.draft.text == "{head}{expected}{tail}" and pad.cursor == head.size + expected.size
  expect marks(pad.draft).split('|').list()
    == marks(first).split('|').filter(each => not each.starts_with(word))

  last = pad.draft
  pad.undo()
  expect pad.draft.text == first.text and pad.draft.dismissals == first.dismissals
  pad.redo()
  expect pad.draft.text == last.text and pad.draft.dismissals == last.dismissals
}

// The cursor is at the ‸, before and after.
fn rewrapped(text: Str) -> Text {
  var pad = Editor.new(built_in(text.replace("‸", "")))
  pad.move_to(place_of(text, "‸").start)
  expect pad.rewrap()
  "{pad.draft.text[..pad.cursor]}‸{pad.draft.text[pad.cursor..]}"
}

test "rewrapping keeps the cursor before its character, or takes it to the next word" {
  (text, expected) = each(
    ("a  \n caf‸é", "a caf‸é"),
    ("a \n ‸ b", "a ‸b"),
    ("a‸  b", "a ‸b"),
    ("a‸ b", "a ‸b"),
    ("a  b‸\n\nc", "a b‸\n\nc"),
    ("a  b ‸ \n\nc", "a b‸\n\nc"),
    ("a  b  ‸", "a b‸"),
    (" ‸ -  a\nb", " ‸ -  a b"),
    ("- ‸ a\nb", "- ‸ a b"),
  )
  expect rewrapped(text) == expected
}

test "rewrapping ignores a selection, and takes its own undo step between typed letters" {
  var pad = typed("a\nb\n\nc\nd")
  if each(true, false) { pad.select(0, pad.draft.text.size) }
  expect pad.rewrap()
  pad.type_char('e')
  expect pad.draft.text == "a\nb\n\nc de"
  pad.undo()
  expect pad.draft.text == "a\nb\n\nc d"
  pad.undo()
  expect pad.draft.text == "a\nb\n\nc\nd"
}

test "rewrapping what's already wrapped leaves redo as it was" {
  var pad = typed("Go")
  pad.insert(" now")
  pad.undo()
  expect pad.rewrap()
  pad.redo()
  expect pad.draft.text == "Go now"
}

test "a reason whose first letter is being retyped outlasts a rewrap" {
  var pad = Editor.new(with_dismissed("Go  on\n  and purchase it.", 0))
  pad.select_first("urchase")
  pad.move_to(pad.selection().start)
  is_parted = each(true, false)
  if is_parted { pad.type_char('x') } else { pad.delete_to(pad.previous_char()) }
  expect pad.rewrap()
  if is_parted { pad.delete_to(pad.previous_char()) } else { pad.type_char('p') }
  expect pad.draft.text == "Go on and purchase it." and marks(pad.draft) == "purchase (legal)"
}

table Snippet | text: Str {
  twin        | "You purchase it."
  jargon      | "in order to"
  passive     | "is sent"
  filler      | "when you next go to the café on the corner"
  abbreviated | "e.g."
  number      | "12."
  dash        | "-"
  greater     | ">"
  opening     | "“Commence"
  closing     | "now”"
}

// Each warning's kind, words and reason.
fn review(draft: Document) -> List<(Kind, Text, Reason?)> {
  draft.found.warnings.map(
    each => (each.kind, words.on_one_line(each.span.of(draft.text)), draft.reason(each))
  )
}

test "rewrapping keeps each sentence, warning and reason, and one undo restores everything" (
  parts: List<(Snippet, Gap)>,
  dismissed: [Bool; 7],
) {
  head = "You purchase it.\n\n"
  ragged = parts.first_items(25).map(((snippet, gap)) => "{gap.text}{snippet.text}").join("")
  var first = Document.new("{head}Go  on{ragged}\n\nYou purchase it.", test_style())
  for index, warning in copy first.found.warnings {
    if dismissed[index % 7] { first.dismiss(warning, "reason {index}") }
  }

  var pad = Editor.new(first)
  pad.move_to(head.size)
  if not pad.rewrap() {
    // A dash that's alone on the next line makes a heading.
    expect ragged.lines().any(line => line.trim() == "-") and pad.draft.text == first.text
    return
  }

  last = pad.draft
  expect review(last) == review(first) and lengths(last) == lengths(first)
  pad.undo()
  expect pad.draft.text == first.text and pad.draft.dismissals == first.dismissals
  pad.redo()
  expect pad.draft.text == last.text and pad.draft.dismissals == last.dismissals
}

test "a reason outlasts a rewrap that adds or removes a line break in a link's title" {
  (lead, gap) =
    each(("Read what we say about how to pay it in", " "), ("Read what we say in", "\n"))
  first = with_dismissed("{lead} [the guide.](/guide \"Paying.{gap}Read it\") Then go.", 0)
  var pad = Editor.new(first)
  expect pad.rewrap() and pad.draft.text != first.text and review(pad.draft) == review(first)
}

test "typing on after a rewrap doesn't make a list's marker of the last word" {
  lines = [
    "If you look after a child who lives with you for most of the week and",
    "you do not get any other help, you can keep claiming until the child",
    "is 18.",
  ]
  var pad = Editor.new(built_in(lines.join(" ")))
  pad.dismiss(pad.draft.found.warnings[0], "legal")
  expect pad.rewrap()
  wrapped = pad.draft.text
  pad.move_to(wrapped.size)
  for char in " Then tell us.".chars { pad.type_char(char) }
  expect lengths(pad.draft) == [32, 3] and pad.draft.dismissed_count() == 1
  expect wrapped == lines.join("\n")
}
