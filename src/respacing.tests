// What a rewrap does to the cursor, undo and the reasons. wrapping.tests has where lines break.
import ./dismissals { Reason }
import ./document { Document }
import ./editor { Editor, select, select_first, type_text, typed }
import ./findings { Kind }
import ./helpers { Gap, built_in, lengths, marks, place_of, test_style, with_dismissed }
import ./words

// The cursor is at the ‸, before and after.
fn rewrapped(text: Str) -> Text {
  var pad = Editor.new(built_in(text.replace("‸", "")))
  pad.move_to(place_of(text, "‸").start)
  expect pad.rewrap()
  "{pad.draft.text[..pad.cursor]}‸{pad.draft.text[pad.cursor..]}"
}

test "rewrapping keeps the cursor before its character, or takes it to the next word" {
  (text, expected) = each(
    ("a  \n caf‸é", "a caf‸é"),
    ("a \n ‸ b", "a ‸b"),
    ("a‸  b", "a ‸b"),
    ("a‸ b", "a ‸b"),
    ("a  b‸\n\nc", "a b‸\n\nc"),
    ("a  b ‸ \n\nc", "a b‸\n\nc"),
    ("a  b  ‸", "a b‸"),
    (" ‸ -  a\nb", " ‸ -  a b"),
    ("- ‸ a\nb", "- ‸ a b"),
  )
  expect rewrapped(text) == expected
}

test "rewrapping ignores a selection, and takes its own undo step between typed letters" {
  var pad = typed("a\nb\n\nc\nd")
  if each(true, false) { select(edit pad, 0, pad.draft.text.size) }
  expect pad.rewrap()
  pad.type_char('e')
  expect pad.draft.text == "a\nb\n\nc de"
  pad.undo()
  expect pad.draft.text == "a\nb\n\nc d"
  pad.undo()
  expect pad.draft.text == "a\nb\n\nc\nd"
}

test "rewrapping what's already wrapped leaves redo as it was" {
  var pad = typed("Go")
  pad.insert(" now")
  pad.undo()
  expect pad.rewrap()
  pad.redo()
  expect pad.draft.text == "Go now"
}

test "a reason whose first letter is being retyped outlasts a rewrap" {
  var pad = Editor.new(with_dismissed("Go  on\n  and purchase it.", 0))
  select_first(edit pad, "urchase")
  pad.move_to(pad.selection().start)
  is_parted = each(true, false)
  if is_parted { pad.type_char('x') } else { pad.delete_to(pad.previous_char()) }
  expect pad.rewrap()
  if is_parted { pad.delete_to(pad.previous_char()) } else { pad.type_char('p') }
  expect pad.draft.text == "Go on and purchase it." and marks(pad.draft) == "purchase (legal)"
}

table Snippet | text: Str {
  twin        | "You purchase it."
  jargon      | "in order to"
  passive     | "is sent"
  filler      | "when you next go to the café on the corner"
  abbreviated | "e.g."
  number      | "12."
  dash        | "-"
  greater     | ">"
  opening     | "“Commence"
  closing     | "now”"
}

// Each warning's kind, words and reason.
fn review(draft: Document) -> List<(Kind, Text, Reason?)> {
  draft.found.warnings.map(
    each => (each.kind, words.on_one_line(each.span.of(draft.text)), draft.reason(each))
  )
}

test "rewrapping keeps each sentence, warning and reason, and one undo restores everything" (
  parts: List<(Snippet, Gap)>,
  dismissed: [Bool; 7],
) {
  head = "You purchase it.\n\n"
  ragged = parts.first_items(25).map(((snippet, gap)) => "{gap.text}{snippet.text}").join("")
  var first = Document.new("{head}Go  on{ragged}\n\nYou purchase it.", test_style())
  for index, warning in copy first.found.warnings {
    if dismissed[index % 7] { first.dismiss(warning, "reason {index}") }
  }

  var pad = Editor.new(first)
  pad.move_to(head.size)
  if not pad.rewrap() {
    // A dash that's alone on the next line makes a heading.
    expect ragged.lines().any(line => line.trim() == "-") and pad.draft.text == first.text
    return
  }

  last = pad.draft
  expect review(last) == review(first) and lengths(last) == lengths(first)
  pad.undo()
  expect pad.draft.text == first.text and pad.draft.dismissals == first.dismissals
  pad.redo()
  expect pad.draft.text == last.text and pad.draft.dismissals == last.dismissals
}

test "a reason outlasts a rewrap that adds or removes a line break in a link's title" {
  (lead, gap) =
    each(("Read what we say about how to pay it in", " "), ("Read what we say in", "\n"))
  first = with_dismissed("{lead} [the guide.](/guide \"Paying.{gap}Read it\") Then go.", 0)
  var pad = Editor.new(first)
  expect pad.rewrap() and pad.draft.text != first.text and review(pad.draft) == review(first)
}

test "typing on after a rewrap doesn't make a list's marker of the last word" {
  lines = [
    "If you look after a child who lives with you for most of the week and",
    "you do not get any other help, you can keep claiming until the child",
    "is 18.",
  ]
  var pad = Editor.new(built_in(lines.join(" ")))
  pad.dismiss(pad.draft.found.warnings[0], "legal")
  expect pad.rewrap()
  wrapped = pad.draft.text
  pad.move_to(wrapped.size)
  type_text(edit pad, " Then tell us.")
  expect lengths(pad.draft) == [32, 3] and pad.draft.dismissed_count() == 1
  expect wrapped == lines.join("\n")
}
