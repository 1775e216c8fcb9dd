import ./document { Document }
import ./helpers { marks, test_style, with_dismissed }

fn after_rewriting(before: Str, dismissed: Size, after: Str) -> Text {
  var draft = with_dismissed(before, dismissed)
  draft.replace_all(after)
  marks(draft)
}

test "a dismissal follows its sentence when all of the text is reordered" {
  expect after_rewriting(
    "Purchase it. One. Two. Purchase more.",
    0,
    "One. Purchase more. Two. Purchase it.",
  ) == "Purchase|Purchase (legal)"
}

test "identical sentences are told apart by their neighbours" {
  before = "One. Purchase it. Two. Three. Purchase it. Four."
  expect after_rewriting(before, 1, "Two. Three. Purchase it. Four.") == "Purchase (legal)"
  expect after_rewriting(before, 1, "One. Purchase it. Two. Three. Four.") == "Purchase"
}

test "a dismissal survives rewording, unless that's of the flagged words" {
  before = "Go. Your form is sent by post."
  expect after_rewriting(before, 0, "Then your form is sent by email. Go.") == "is sent (legal)"
  expect after_rewriting(before, 0, "Go. Your form is returned by post.") == "is returned"
  expect after_rewriting(before, 0, "Go. Your form was sent by post.") == "was sent"
}

// No two have the same flagged words, though many have the same first one.
table Clause    | text: Str            | flagged: Str {
  verb          | "purchase it"        | "purchase"
  noun          | "the Purchase price" | "Purchase price"
  quoted        | "say “purchase”"     | ""
  phrase        | "in order to go"     | "in order to"
  like_phrase   | "in order of age"    | ""
  passive       | "it is sent"         | "is sent"
  other_passive | "it is paid"         | "is paid"
  like_passive  | "it is free"         | ""
}

// It shares so many words with any other of these that it's always recognised.
fn sentence_of(clauses: Set<Clause>) -> Text {
  "{clauses.map(each => "{each.text}, ").join("")}a b c d e f g h i j k l m n o p q r s t."
}

test "words that are flagged once keep their own reason, however their sentence is reworded" (
  before: Set<Clause>,
  after: Set<Clause>,
  left_open: Clause,
  is_pasted: Bool,
) {
  var draft = Document.new("Go. Now {sentence_of(before)} Stop.", test_style())
  for warning in copy draft.found.warnings {
    flagged = "{warning.span.of(draft.text)}"
    if flagged != left_open.flagged { draft.dismiss(warning, "for {flagged}") }
  }

  if is_pasted {
    helpers.rewrite(edit draft, "Now {sentence_of(before)}", "Then {sentence_of(after)}")
  } else {
    draft.replace_all("Stop. Go. Then {sentence_of(after)}")
  }

  expected = after.keys()
    .filter(each => not each.flagged.is_empty())
    .map(each => if before.has(each) and each != left_open { "for {each.flagged}" } else { "" })
  wording = draft.found.warnings.filter(each => each.kind is not :long)
  expect wording.map(each => draft.reason(each) else "") == expected
}

test "a dismissal doesn't go to a different sentence" {
  expect after_rewriting("You must purchase a licence.", 0, "Traders can purchase stock.")
    == "purchase"

  // The first was deleted, and the second reworded.
  before = "You must purchase a licence. You must purchase a ticket."
  expect after_rewriting(before, 0, "You must purchase a new ticket.") == "purchase"

  // Either could be the one that was dismissed.
  expect after_rewriting(
    "You must purchase a licence.",
    0,
    "You must purchase a map. You must purchase a pen.",
  ) == "purchase|purchase"
}

test "a sentence that one rewrite drops has its dismissal when another brings it back" {
  var draft = with_dismissed("Go. Purchase it.", 0)
  draft.replace_all("Go.")
  draft.replace_all("Purchase it. Go.")
  expect marks(draft) == "Purchase (legal)"
}

test "identical sentences keep their own reasons when their sections change places" {
  section = each("# ?\n\nPurchase it.\n\n", "? need one. Purchase it.\n\n")
  sections = ["Cars", "Vans", "Boats"].map(name => section.replace("?", name))
  expect after_rewriting(sections.join(""), 0, sections.reversed().join(""))
    == "Purchase|Purchase|Purchase (legal)"
}

test "a twin that's left alone in its paragraph isn't taken for one that used to be" {
  expect after_rewriting(
    "# Cars\n\nPurchase it.\n\n# Vans\n\nPurchase it. Wait.",
    0,
    "# Cars\n\nPurchase it. Go.\n\n# Vans\n\nPurchase it.",
  ) == "Purchase (legal)|Purchase"
}

// `?` stands for a name that no other part of the text has.
table Layout | text: Str {
  heading    | "# ?\n\nPurchase it.\n\n"
  nested     | "# ?\n\n## How to apply\n\nPurchase it.\n\nPurchase it.\n\n"
  list       | "# ?\n- Purchase it\n- Purchase it\n"
}

table Prose | text: Str {
  last      | "? need one. Purchase it.\n\n"
  first     | "Purchase it. ? need one.\n\n"
  both      | "Purchase it. ? need one.\nPurchase it.\n\n"
}

type Parts = sections(List<Layout>) | paragraphs(List<Prose>)

// Every warning has a reason of its own, so the model is just the list of each part's reasons.
test "every twin keeps its own reason, however sections or paragraphs are reordered or dropped" (
  parts: Parts,
  picks: List<u8>,
) {
  layouts = match parts {
    :sections(all) => all.first_items(6).map(each => each.text)
    :paragraphs(all) => all.first_items(6).map(each => each.text)
  }

  var model = List<(Text, List<Text>)>()
  for index, layout in layouts {
    reasons = List.filled_by(layout.count("Purchase"), twin => "{index}.{twin}")
    model.push((layout.replace("?", "Part{index}"), reasons))
  }

  var draft = Document.new(model.map(each => each.0).join(""), test_style())
  for index, reason in model.flat_map(each => each.1) {
    draft.dismiss(draft.found.warnings[index], reason)
  }

  var reordered = List<(Text, List<Text>)>()
  for pick in picks.first_items(model.size) { reordered.push(model.remove(pick % model.size)) }

  draft.replace_all(reordered.map(each => each.0).join(""))
  expect draft.found.warnings.map(each => draft.reason(each) else "")
    == reordered.flat_map(each => each.1)
}
