import io
import system { FakeDisk }
import ./document { Document }
import ./helpers { built_in_style, marks, rewrite, test_style }
import ./pairing { after_rewriting }
import ./storage { opened, rewritten_outside }

with Fs, Disk, FileInfo, FileControl = FakeDisk.new()

test "a dismissal survives rewording, unless that's of the flagged words" {
  before = "Go. Your form is sent by post."
  expect after_rewriting(before, 0, "Then your form is sent by email. Go.") == "is sent (legal)"
  expect after_rewriting(before, 0, "Go. Your form is returned by post.") == "is returned"
  expect after_rewriting(before, 0, "Go. Your form was sent by post.") == "was sent"
}

test "a dismissal doesn't go to a different sentence" {
  expect after_rewriting("You must purchase a licence.", 0, "Traders can purchase stock.")
    == "purchase"

  // The first was deleted, and the second reworded.
  before = "You must purchase a licence. You must purchase a ticket."
  expect after_rewriting(before, 0, "You must purchase a new ticket.") == "purchase"

  // Either could be the one that was dismissed.
  expect after_rewriting(
    "You must purchase a licence.",
    0,
    "You must purchase a map. You must purchase a pen.",
  ) == "purchase|purchase"
}

test "a reason outlasts a rewording elsewhere, or a paste over it, unless its words change" {
  notify = "You must notify us if you move to a new home."
  (before, after, expected) = each(
    (notify, "If you move to a new home, you must notify us.", "notify (legal)"),
    (
      "You must apply in order to get a licence.",
      "You must apply in writing in order to get a licence.",
      "in order to (legal)",
    ),
    (
      "Your form is checked by the council.",
      "Your form is free and is checked by the council.",
      "is checked (legal)",
    ),
    (notify, "If you move to a new home, you must keep notifying us.", "notifying"),
  )
  var (store, draft) = rewritten_outside(before, after, is_pasted: each(false, true))
  expect marks(draft) == expected
  store.save(draft)
  expect marks(opened(built_in_style()).1) == expected
  expect io.read_text("guide.txt.report.txt").contains("Reason: legal") == expected.has('(')
}

test "words that are flagged twice in a reworded sentence keep their own reasons" {
  before = "You must notify the council and notify your landlord."
  after = "Then you must notify the council and notify your landlord today."
  (dismissed, expected) = each((1, "notify|notify (legal)"), (0, "notify (legal)|notify"))
  expect marks(rewritten_outside(before, after, dismissed).1) == expected
}

test "a long sentence's reason outlasts new capitals and a comma elsewhere, but not a new word" {
  before = "If you look after a child who lives with you for most of the week and you do not get any other help, you can keep claiming until the child is 18."
  (wording, reason) = each(("WEEK, and", " (legal)"), ("year and", ""))
  sentence = before.replace("week and", wording)
  expect marks(rewritten_outside(before, "Read this.\n\n{sentence}").1) == "{sentence}{reason}"
}

// No two have the same flagged words, though many have the same first one.
table Clause    | text: Str            | flagged: Str {
  verb          | "purchase it"        | "purchase"
  noun          | "the Purchase price" | "Purchase price"
  quoted        | "say “purchase”"     | ""
  phrase        | "in order to go"     | "in order to"
  like_phrase   | "in order of age"    | ""
  passive       | "it is sent"         | "is sent"
  other_passive | "it is paid"         | "is paid"
  like_passive  | "it is free"         | ""
}

// It shares so many words with any other of these that it's always recognised.
fn sentence_of(clauses: Set<Clause>) -> Text {
  "{clauses.map(each => "{each.text}, ").join("")}a b c d e f g h i j k l m n o p q r s t."
}

test "words that are flagged once keep their own reason, however their sentence is reworded" (
  before: Set<Clause>,
  after: Set<Clause>,
  left_open: Clause,
  is_pasted: Bool,
) {
  var draft = Document.new("Go. Now {sentence_of(before)} Stop.", test_style())
  for warning in copy draft.found.warnings {
    flagged = "{warning.span.of(draft.text)}"
    if flagged != left_open.flagged { draft.dismiss(warning, "for {flagged}") }
  }

  if is_pasted {
    rewrite(edit draft, "Now {sentence_of(before)}", "Then {sentence_of(after)}")
  } else {
    draft.replace_all("Stop. Go. Then {sentence_of(after)}")
  }

  expected = after.keys()
    .filter(each => not each.flagged.is_empty())
    .map(each => if before.has(each) and each != left_open { "for {each.flagged}" } else { "" })
  wording = draft.found.warnings.filter(each => each.kind is not :long)
  expect wording.map(each => draft.reason(each) else "") == expected
}
