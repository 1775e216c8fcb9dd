import ../document { Document }
import ../editor { Editor, select, select_first }
import ../helpers { built_in_style, lengths, marks, test_style, with_dismissed }

test "cutting and pasting a sentence moves its dismissal, and a copy has its own warning" {
  var pad = Editor.new(with_dismissed("Purchase it. Go. End.", 0))
  pad.cut()
  pad.move_to(4)
  pad.paste()
  expect pad.draft.text == "Go. Purchase it. End." and marks(pad.draft) == "Purchase (legal)"

  pad.move_to(4, selects: true)
  pad.copy_selection()
  pad.move_to(0)
  pad.paste()
  expect marks(pad.draft) == "Purchase|Purchase (legal)"
}

// The first of two identical sentences has its warning dismissed.
fn with_twins() -> Editor {
  Editor.new(with_dismissed("You purchase it. Mid. You purchase it. End.", 0))
}

const twin_size = "You purchase it. ".size

test "a sentence that's moved or copied doesn't take the dismissal of a twin that was cut" {
  var pad = with_twins()
  pad.cut()
  select(edit pad, "Mid. ".size, twin_size)
  if each(true, false) { pad.cut() } else { pad.copy_selection() }
  for _ in 0..2 {
    pad.move_to(0)
    pad.paste()
    expect pad.draft.text.starts_with("You purchase it. ") and pad.draft.dismissed_count() == 0
  }
}

test "a sentence keeps its own warning if its twin is deleted or replaced before it's pasted" {
  var pad = with_twins()
  (moved, twin, expected) =
    each((0, "Mid. ".size, "purchase (legal)"), (twin_size + "Mid. ".size, 0, "purchase"))
  pad.move_to(moved)
  pad.cut()
  select(edit pad, twin, twin_size)
  if each(true, false) { pad.insert("") }
  pad.paste()
  expect marks(pad.draft) == expected
}

test "a copy has the reasons once its original has gone" {
  var pad = with_twins()
  select(edit pad, 0, each(twin_size, pad.draft.text.size))
  pad.copy_selection()
  if each(true, false) { pad.insert("") }
  pad.paste()
  expect marks(pad.draft) == "purchase (legal)|purchase"
}

// There are so few sentences that most texts have twins.
table Wording | text: Str {
  short       | "You purchase it. "
  capitals    | "YOU PURCHASE IT! "
  two         | "It is sent, e.g. to a café, in order to pay.\n\n"
}

type Few = Int where 0 <= it < 6

// Some sentences in a row, perhaps none.
data Run { first: Few, count: Few }

type Move = dismiss(Few) | delete(Run) | cut(Run) | copy_run(Run) | paste_over(Run) | undo

// In the model, a sentence simply holds its reason, which is "" if its warnings are open.
data Written { text: Text, reason: Text = "" }

// `removed` has the reasons that have left the text.
data Version { sentences: List<Written>, removed: Set<Text> = Set() }

type Model { now: Version, clipboard: List<Written> = [], past: List<Version> = [] }

// Selects the run in the editor, and returns which of the model's sentences it has.
fn Model.select(self, edit pad: Editor, run: Run) -> Span {
  start = run.first % (@now.sentences.size + 1)
  end = min(start + run.count % 3, @now.sentences.size)
  select(
    edit pad,
    @now.sentences[..start].sum(each => each.text.size),
    @now.sentences[start..end].sum(each => each.text.size),
  )
  Span { start, end }
}

// A reason can only come back once, so any other paste of its sentence is a copy.
fn Model.replace(edit self, place: Span, inserted: [Written]) {
  @past.push(@now)
  for each in @now.sentences[place.start..place.end] { _ = @now.removed.add(each.reason) }
  @now.sentences.remove_range(place.start, place.end)
  for index, each in inserted {
    reason = if @now.removed.swap_remove(each.reason) { each.reason } else { "" }
    @now.sentences.insert(place.start + index, Written { text: each.text, reason })
  }
}

fn warnings_in(pad: Editor, place: Span) -> List<Warning> {
  pad.draft.found.warnings.filter(each => place.has(each.span.start))
}

fn Model.perform(edit self, edit pad: Editor, move: Move, new_reason: Reason) {
  match move {
    :dismiss(first) => {
      place = @select(edit pad, Run { first, count: 1 })
      if place.start == place.end or @now.sentences[place.start].reason != "" { return }
      pad.dismiss(warnings_in(pad, pad.selection()).last() else panic("it has one"), new_reason)
      @past.push(@now)
      @now.sentences[place.start].reason = new_reason
    }
    :delete(run) | :cut(run) | :copy_run(run) => {
      place = @select(edit pad, run)
      if place.start == place.end { return }
      if move is not :delete(_) { @clipboard = @now.sentences[place.start..place.end] }
      if move is :copy_run(_) { return pad.copy_selection() }
      if move is :cut(_) { pad.cut() } else { pad.insert("") }
      @replace(place, [])
    }
    :paste_over(run) => {
      place = @select(edit pad, run)
      if @clipboard.is_empty() { return }
      pad.paste()
      @replace(place, copy @clipboard)
    }
    :undo => if @past.pop() is some(earlier) {
      pad.undo()
      @now = earlier
    }
  }
}

test "each sentence has its own reason and no other, through any cuts, copies and deletions" (
  wordings: [Wording; 4],
  moves: List<Move>,
) {
  var model = Model {
    now: Version { sentences: wordings.map(each => Written { text: each.text }) },
  }

  var pad = Editor.new(Document.new(wordings.map(each => each.text).join(""), test_style()))
  first_moves: List<Move> = [:dismiss(0), :dismiss(2)]
  for number, move in first_moves + moves.first_items(30) {
    model.perform(edit pad, move, "reason {number}")
    expect pad.draft.text == model.now.sentences.map(each => each.text).join("")

    // Only a sentence's last warning is ever dismissed.
    var start = 0
    for sentence in model.now.sentences {
      place = Span { start, end: start + sentence.text.size }
      reasons = warnings_in(pad, place).map(each => pad.draft.reason(each) else "")
      expect reasons.last() == sentence.reason and reasons.join("") == sentence.reason
      start = place.end
    }
  }
}

fn Editor.move_to_end(edit self, wording: Str) {
  select_first(edit self, wording)
  @cut()
  @move_to(@draft.text.size)
  @type_char(' ')
  @paste()
}

test "a sentence beside an abbreviation keeps its reasons when it's moved" {
  var pad =
    Editor.new(with_dismissed("Bring forms etc. You obtain it. Next one.", 0, built_in_style()))
  pad.move_to_end("You obtain it. ")
  expect lengths(pad.draft) == [5, 3] and marks(pad.draft) == "obtain (legal)"

  var first =
    Editor.new(with_dismissed("Submit forms etc. You wait. Next one.", 0, built_in_style()))
  first.move_to_end("Submit forms etc. ")
  expect marks(first.draft) == "Submit (legal)"

  var phrase =
    Editor.new(with_dismissed("Bring forms etc. You obtain it. Next one", 0, built_in_style()))
  phrase.move_to_end("obtain it")
  expect marks(phrase.draft) == "obtain"
}

// Those that end in an abbreviation run on into the next.
table Clause | text: Str {
  ends       | "You purchase it. "
  runs_on    | "You purchase it e.g. "
  bracketed  | "Purchase it (E.G.) "
  footnote   | "It is sent, e.g.[1] "
  comma      | "it is sent, e.g., "
  divided    | "To purchase, e.g. to commence, it is sent.\n\n"
}

test "each part of a sentence takes its own reasons along, and a second paste has none" (
  clauses: [Clause; 5],
  moves: List<(Run, Few, Bool)>,
) {
  var model = Model { now: Version { sentences: clauses.map(each => Written { text: each.text }) } }
  var pad = Editor.new(Document.new(clauses.map(each => each.text).join(""), test_style()))
  for first in [0, 1, 3, 4] {
    place = model.select(edit pad, Run { first, count: 1 })
    model.now.sentences[place.start].reason = "reason {first}"
    for warning in warnings_in(pad, pad.selection()) {
      if warning.kind is not :long { pad.dismiss(warning, "reason {first}") }
    }
  }

  for (run, to, is_pasted_twice) in moves.first_items(10) {
    _ = model.select(edit pad, run)
    if not pad.has_selection() { continue }
    target = Move.paste_over(Run { first: to, count: 0 })
    for move in [:cut(run), target, target].first_items(if is_pasted_twice { 3 } else { 2 }) {
      model.perform(edit pad, move, "unused")
    }

    var start = 0
    for clause in model.now.sentences {
      place = Span { start, end: start + clause.text.size }
      warnings = warnings_in(pad, place).filter(each => each.kind is not :long)
      expect not warnings.is_empty()
      expect warnings.all(each => (pad.draft.reason(each) else "") == clause.reason)
      start = place.end
    }
  }
}

test "a copy of a part has its reasons only once the part has gone" {
  var pad =
    Editor.new(with_dismissed("Bring forms etc. You obtain it. Next one. ", 0, built_in_style()))
  select_first(edit pad, "You obtain it. ")
  pad.copy_selection()
  is_deleted = each(true, false)
  if is_deleted { pad.insert("") }
  pad.move_to(pad.draft.text.size)
  pad.paste()
  expect marks(pad.draft) == "obtain (legal){if is_deleted { "" } else { "|obtain" }}"
}

test "a part doesn't take a long sentence's reason to another with the same words" {
  rest = "c d e f g h i."
  var pad = Editor.new(with_dismissed("A b e.g. {rest} {rest}", 0))
  select_first(edit pad, "A b e.g. ")
  pad.cut()
  pad.move_to("{rest} ".size)
  pad.paste()
  expect marks(pad.draft) == "A b e.g. {rest}"
}
