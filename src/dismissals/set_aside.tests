import ../document { Document }
import ../editor { Editor, typed }
import ../helpers { insert_before, marks, rewrite, test_style, with_dismissed }

test "a dismissal moves with a sentence that's cut and pasted, and only once" {
  var draft = with_dismissed("Go. You purchase it, or purchase two. Stop. End.", 1)
  rewrite(edit draft, "You purchase it, or purchase two. ", "")
  rewrite(edit draft, "Go", "Go on")
  insert_before(edit draft, "End", "You purchase it,\nor  purchase two. ")
  expect marks(draft) == "purchase|purchase (legal)"
  insert_before(edit draft, "Go", "You purchase it, or purchase two. ")
  expect marks(draft) == "purchase|purchase|purchase|purchase (legal)"
}

test "a sentence that has been edited still moves with its dismissal" {
  var draft = with_dismissed("Stop. Purchase it.", 0)
  rewrite(edit draft, " it", " a licence")
  rewrite(edit draft, "Purchase a licence.", "")
  insert_before(edit draft, "Stop", "Purchase a licence.")
  insert_before(edit draft, "Stop", " ")
  expect marks(draft) == "Purchase (legal)"
}

test "identical sentences keep their own warnings as they move" {
  var draft = with_dismissed("Go. Purchase it. Purchase it. End.", 1)
  rewrite(edit draft, "Purchase it. Purchase it. ", "")
  insert_before(edit draft, "Go", "Purchase it. Purchase it. ")
  expect marks(draft) == "Purchase|Purchase (legal)"

  rewrite(edit draft, "Purchase it. Go", "Go")
  expect marks(draft) == "Purchase"
  insert_before(edit draft, "Purchase", "Purchase it. ")
  expect marks(draft) == "Purchase (legal)|Purchase"
}

test "a deleted sentence's dismissal doesn't go to its twin, when that's put back by its words" {
  var draft = with_dismissed("You purchase it. Mid. You purchase it. End.", 0)
  rewrite(edit draft, "You purchase it. ", "")
  rewrite(edit draft, "You purchase it. ", "")
  insert_before(edit draft, "Mid", "You purchase it. ")
  expect marks(draft) == "purchase"
  insert_before(edit draft, "End", "You purchase it. ")
  expect marks(draft) == "purchase|purchase (legal)"
}

test "a dismissal doesn't go to another sentence with the flagged words" {
  var whole = with_dismissed("Purchase it. End.", 0)
  rewrite(edit whole, "Purchase it. ", "")
  insert_before(edit whole, "End", "Purchase it now. ")
  expect marks(whole) == "Purchase"

  var part = with_dismissed("Now purchase it. You can go.", 0)
  rewrite(edit part, "purchase ", "")
  insert_before(edit part, "go", "purchase ")
  expect marks(part) == "purchase"
}

type Few = Int where 0 <= it < 8

const pool: List<Text> = [
  "Purchase it. ",
  "Purchase a café’s lease. ",
  "It is sent, e.g. by post, in order to commence.\n\n",
  "Say \"purchase\" to stakeholders. ",
]

// The model is a list of sentences, each with the reasons that were given for its warnings.
test "reasons stay with their sentences through any moves" (
  picks: List<Few>,
  moves: List<(Few, Few)>,
) {
  var model: List<(Text, Text)> = picks.first_items(8).map(pick => (pool[pick % pool.size], ""))
  var draft = Document.new(model.map(each => each.0).join(""), test_style())
  if model.is_empty() { return }

  // Two sentences in three have every warning dismissed, for a reason of their own.
  for index, sentence in copy draft.found.sentences {
    if index % 3 == 1 { continue }
    model[index].1 = "reason {index}"
    for warning in draft.found.warnings.filter(each => sentence.span.has(each.span.start)) {
      draft.dismiss(warning, "reason {index}")
    }
  }

  for (from, to) in moves.first_items(8) {
    start = model[..from % model.size].sum(each => each.0.size)
    target = to % model.size
    moving = model.remove(from % model.size)
    draft.apply(Change { removed: Span { start, end: start + moving.0.size }, inserted: "" })
    at = model[..target].sum(each => each.0.size)
    draft.apply(Change { removed: Span { start: at, end: at }, inserted: moving.0 })
    model.insert(target, moving)
  }

  for index, sentence in draft.found.sentences {
    warnings = draft.found.warnings.filter(each => sentence.span.has(each.span.start))
    expect not warnings.is_empty()
    expect warnings.all(each => (draft.reason(each) else "") == model[index].1)
  }
}

test "a deleted part's reason doesn't go to a sentence from outside that has its words" {
  var draft = with_dismissed("End.\n\nAsk some, e.g. stakeholders.", 0)
  rewrite(edit draft, "stakeholders", each("staff", "staff. Stakeholders"))
  insert_before(edit draft, "End", "# Stakeholders\n\n")
  expect draft.dismissed_count() == 0
}

test "a reason doesn't pass from a sentence that's rubbed out to a new one that's typed" {
  var pad = Editor.new(with_dismissed("Purchase it.", 0))
  pad.move_to(pad.draft.text.size)
  while pad.cursor > 0 { pad.delete_to(pad.previous_char()) }

  for char in each("You can purchase a map.", "Purchase a map.").chars { pad.type_char(char) }
  expect pad.draft.open_count(:jargon) == 1
}

test "a deleted heading's reason doesn't pass to its words, pasted into another sentence" {
  var pad = Editor.new(with_dismissed("Tell us the  now.\n\nPurchase price", 0))
  pad.move_to(pad.draft.text.size)
  pad.cut()
  pad.move_to("Tell us the ".size)
  pad.insert("purchase price")
  expect marks(pad.draft) == "purchase price"
}

type Erasing = backspace | word_by_word | forward_delete | selection | cut

fn Editor.erase_all(edit self, how: Erasing) {
  while not @draft.text.is_empty() {
    @move_to(if how is :forward_delete { 0 } else { @draft.text.size })
    match how {
      :backspace => @delete_to(@previous_char())
      :word_by_word => @delete_to(@previous_word())
      :forward_delete => @delete_to(@next_char())
      :selection => @delete_to(0)
      :cut => {
        @move_to(0, selects: true)
        @cut()
      }
    }
  }
}

table Jargon | text: Str {
  heading    | "Purchase price"
  one_word   | "Stakeholders"
  first      | "Commence it."
  passive    | "Is sent."
  last       | "You purchase."
}

// The rest of a sentence that the words are put into.
table Frame | before: Str | after: Str {
  middle    | "Then "     | " now."
  start     | ""          | " now."
  end       | "Then "     | "."
  wrapped   | "Then\n"    | "\nnow."
  list_item | "- Then "   | "\n- Go"
}

test "a new sentence has no reasons, however others were deleted and however it's written" (
  deleted: List<(Jargon, Erasing)>,
  written: List<(Jargon, Frame, Bool)>,
) {
  var pad = typed("")
  for (jargon, how) in deleted.first_items(5) {
    pad.insert(jargon.text)
    pad.dismiss(pad.draft.found.warnings[0], "legal")
    pad.erase_all(how)
  }

  for (jargon, frame, is_pasted) in written.first_items(5) {
    pad.move_to(pad.draft.text.size)
    pad.insert("\n\n{frame.before}{frame.after}")
    pad.move_to(pad.draft.text.size - frame.after.size)
    wording = jargon.text.trim_suffix(".")
    if is_pasted {
      pad.insert(wording)
    } else {
      for char in wording.chars { pad.type_char(char) }
    }

    expect not pad.draft.found.warnings.is_empty() and pad.draft.dismissed_count() == 0
  }
}
