import ./document { Document }
import ./helpers { marks, test_style, with_dismissed }

fn after_rewriting(before: Str, dismissed: Size, after: Str) -> Text {
  var draft = with_dismissed(before, dismissed)
  draft.replace_all(after)
  marks(draft)
}

test "a dismissal follows its sentence when all of the text is reordered" {
  expect after_rewriting(
    "Purchase it. One. Two. Purchase more.",
    0,
    "One. Purchase more. Two. Purchase it.",
  ) == "Purchase|Purchase (legal)"
}

test "identical sentences are told apart by their neighbours" {
  before = "One. Purchase it. Two. Three. Purchase it. Four."
  expect after_rewriting(before, 1, "Two. Three. Purchase it. Four.") == "Purchase (legal)"
  expect after_rewriting(before, 1, "One. Purchase it. Two. Three. Four.") == "Purchase"
}

test "a dismissal survives rewording, unless that's of the flagged words" {
  before = "Go. Your form is sent by post."
  expect after_rewriting(before, 0, "Then your form is sent by email. Go.") == "is sent (legal)"
  expect after_rewriting(before, 0, "Go. Your form is returned by post.") == "is returned"
  expect after_rewriting(before, 0, "Go. Your form was sent by post.") == "was sent"
}

// No two have the same flagged words, though many have the same first one.
table Clause    | text: Str            | flagged: Str {
  verb          | "purchase it"        | "purchase"
  noun          | "the Purchase price" | "Purchase price"
  quoted        | "say “purchase”"     | ""
  phrase        | "in order to go"     | "in order to"
  like_phrase   | "in order of age"    | ""
  passive       | "it is sent"         | "is sent"
  other_passive | "it is paid"         | "is paid"
  like_passive  | "it is free"         | ""
}

// It shares so many words with any other of these that it's always recognised.
fn sentence_of(clauses: Set<Clause>) -> Text {
  "{clauses.map(each => "{each.text}, ").join("")}a b c d e f g h i j k l m n o p q r s t."
}

test "words that are flagged once keep their own reason, however their sentence is reworded" (
  before: Set<Clause>,
  after: Set<Clause>,
  left_open: Clause,
  is_pasted: Bool,
) {
  var draft = Document.new("Go. Now {sentence_of(before)} Stop.", test_style())
  for warning in copy draft.found.warnings {
    flagged = "{warning.span.of(draft.text)}"
    if flagged != left_open.flagged { draft.dismiss(warning, "for {flagged}") }
  }

  if is_pasted {
    helpers.rewrite(edit draft, "Now {sentence_of(before)}", "Then {sentence_of(after)}")
  } else {
    draft.replace_all("Stop. Go. Then {sentence_of(after)}")
  }

  expected = after.keys()
    .filter(each => not each.flagged.is_empty())
    .map(each => if before.has(each) and each != left_open { "for {each.flagged}" } else { "" })
  wording = draft.found.warnings.filter(each => each.kind is not :long)
  expect wording.map(each => draft.reason(each) else "") == expected
}

test "a dismissal doesn't go to a different sentence" {
  expect after_rewriting("You must purchase a licence.", 0, "Traders can purchase stock.")
    == "purchase"

  // The first was deleted, and the second reworded.
  before = "You must purchase a licence. You must purchase a ticket."
  expect after_rewriting(before, 0, "You must purchase a new ticket.") == "purchase"

  // Either could be the one that was dismissed.
  expect after_rewriting(
    "You must purchase a licence.",
    0,
    "You must purchase a map. You must purchase a pen.",
  ) == "purchase|purchase"
}

test "a sentence that one rewrite drops has its dismissal when another brings it back" {
  var draft = with_dismissed("Go. Purchase it.", 0)
  draft.replace_all("Go.")
  draft.replace_all("Purchase it. Go.")
  expect marks(draft) == "Purchase (legal)"
}

test "identical sentences keep their own reasons when their sections change places" {
  section = each("# ?\n\nPurchase it.\n\n", "? need one. Purchase it.\n\n")
  sections = ["Cars", "Vans", "Boats"].map(name => section.replace("?", name))
  expect after_rewriting(sections.join(""), 0, sections.reversed().join(""))
    == "Purchase|Purchase|Purchase (legal)"
}

test "a twin that's left alone in its paragraph isn't taken for one that used to be" {
  expect after_rewriting(
    "# Cars\n\nPurchase it.\n\n# Vans\n\nPurchase it. Wait.",
    0,
    "# Cars\n\nPurchase it. Go.\n\n# Vans\n\nPurchase it.",
  ) == "Purchase (legal)|Purchase"
}

// `?` stands for a name that no other section or paragraph has.
table Layout | text: Str {
  heading    | "# ?\n\nPurchase it.\n\n"
  nested     | "# ?\n\n## How to apply\n\nPurchase it.\n\nPurchase it.\n\n"
  underlined | "\n?\n====\n\nFees\n----\nPurchase it.\n\n"
  list       | "# ?\n- Purchase it\n- Purchase it\n"
}

table Prose | text: Str {
  last      | "? need one. Purchase it.\n\n"
  first     | "Purchase it. ? need one.\n\n"
  both      | "Purchase it. ? need one.\nPurchase it.\n\n"
}

type Divisions = sections(List<Layout>) | paragraphs(List<Prose>)

// Every warning has a reason of its own, so the model is just the list of each division's reasons.
test "every twin keeps its own reason, however sections or paragraphs are reordered or dropped" (
  drawn: Divisions,
  picks: List<u8>,
) {
  layouts = match drawn {
    :sections(all) => all.first_items(6).map(each => each.text)
    :paragraphs(all) => all.first_items(6).map(each => each.text)
  }

  var model = List<(Text, List<Text>)>()
  for index, layout in layouts {
    reasons = List.filled_by(layout.count("Purchase"), twin => "{index}.{twin}")
    model.push((layout.replace("?", "Name{index}"), reasons))
  }

  var draft = Document.new(model.map(each => each.0).join(""), test_style())
  for index, reason in model.flat_map(each => each.1) {
    draft.dismiss(draft.found.warnings[index], reason)
  }

  var reordered = List<(Text, List<Text>)>()
  for pick in picks.first_items(model.size) { reordered.push(model.remove(pick % model.size)) }

  draft.replace_all(reordered.map(each => each.0).join(""))
  expect draft.found.warnings.map(each => draft.reason(each) else "")
    == reordered.flat_map(each => each.1)
}

table Title     | text: Str {
  hashes        | "## ?\n\n"
  tight         | "## ?\n"
  two_sentences | "## Fishing. ?\n\n"
  underlined    | "?\n----\n\n"
  two_lines     | "Fishing\n?\n----\n"
  nested        | "## ?\n\n### How to apply\n\n"
}

table Body | text: Str {
  alone    | "Purchase it.\n\n"
  first    | "Purchase it. ? need one.\n\n"
  last     | "? need one.\nPurchase it.\n\n"
  apart    | "? need one.\n\nPurchase it.\n\n"
  listed   | "- ? need one.\n- Purchase it.\n\n"
}

// A section's body, before and after it's edited.
data Section { title: Title, before: Body, after: Body }

fn Section.text(self, name: Str, body: Body) -> Text {
  "{@title.text}{body.text}".replace("?", name)
}

test "a sentence keeps its reason under its heading, and its copies in new sections have none" (
  sections: List<Section>,
  added: Section,
  also_added: Section?,
  places: [u8; 6],
) {
  kept = sections.first_items(4)
  before = List.filled_by(kept.size, index => kept[index].text("Old{index}", kept[index].before))
  var draft = Document.new(before.join(""), test_style())

  // The model has each section's text afterwards, and its reason.
  var model = List<(Text, Text)>()
  for index, section in kept + [added] + [also_added].filter_map(each => each) {
    name = if index < kept.size { "Old{index}" } else { "New{index}" }
    if index < kept.size { draft.dismiss(draft.found.warnings[index], name) }
    reason = if index < kept.size { name } else { "" }
    model.insert(places[index] % (index + 1), (section.text(name, section.after), reason))
  }

  draft.replace_all(model.map(each => each.0).join(""))
  expect draft.found.warnings.map(each => draft.reason(each) else "") == model.map(each => each.1)
}

// Returns the marks of the old section and then of the new one, whichever of them is put first.
fn after_adding(before: Str, old_section: Str, new_section: Str, is_new_first: Bool) -> Text {
  if not is_new_first {
    return after_rewriting(before, 0, "{old_section}\n\n{new_section}")
  }

  all = after_rewriting(before, 0, "{new_section}\n\n{old_section}")
  (new_mark, old_marks) = all.cut('|')
  "{old_marks else ""}|{new_mark}"
}

test "a sentence is still under its heading if that changes its level, or others come around it" {
  rods = each("Rods\n====", "### 2. RODS", "# Fishing\n\n## Rods", "## Rods\n\n### Fees")
  expect after_adding(
    "## Rods\n\nPurchase it.",
    "{rods}\n\nPurchase it. Pay £5.",
    "## Boats\n\nPurchase it.",
    is_new_first: each(false, true),
  ) == "Purchase (legal)|Purchase"
}

test "a copy under a new subheading, or under a text's first heading, has no reason" {
  (title, retitled) = each(("", ""), ("## Rods", "## Rods"), ("## Rods", "# Fishing\n## Rods"))
  after = "{retitled}\n\nPurchase it. Pay £5.\n\n### Boats\n\nPurchase it."
  expect after_rewriting("{title}\n\nPurchase it.", 0, after) == "Purchase (legal)|Purchase"
}

test "a copy under a subheading has no reason, even if there's another beside the original" {
  after = "## Rods\n\nPurchase it. Go. Purchase it.\n\n### Boats\n\nWait. Purchase it."
  expect after_rewriting("## Rods\n\nPurchase it.", 0, after)
    == "Purchase (legal)|Purchase|Purchase"
}

test "a paste that leaves the heading alone keeps the reason under it" {
  var draft = with_dismissed("## Rods\n\nPurchase it.", 0)
  helpers.rewrite(edit draft, "Purchase it.", "Purchase it. Pay £5.\n\n## Boats\n\nPurchase it.")
  expect marks(draft) == "Purchase (legal)|Purchase"
}

test "a paragraph that moves whole takes its reason from the heading, and one that's copied doesn't" {
  (title, marker) = (each(Title.all).text, each("", "- Wait.\n- "))
  (rods, boats) = ("{title.replace("?", "Rods")}{marker}", title.replace("?", "Boats"))
  (left, expected) = each(
    ("Purchase it.", "Purchase|Purchase (legal)"),
    ("Purchase it. Go now.", "Purchase|Purchase (legal)"),
    ("Purchase it. Pay £5.", "Purchase (legal)|Purchase"),
    ("Purchase it. Pay £5. Go now.", "Purchase (legal)|Purchase"),
  )
  other = each("", "\n\n## Nets\n\nPay £5.")
  expect after_adding(
    "{rods}Purchase it. Pay £5.{other}",
    "{rods}{left}{other}",
    "{boats}Purchase it. Pay £5.",
    is_new_first: each(false, true),
  ) == expected
}

test "twins under one heading keep their own reasons when they gain a copy" {
  (cars, vans) = ("Purchase it. Cars need one.", "Purchase it. Vans need one.")
  (edited, expected) = each(
    ("{cars} Go.\n\n{vans} Stop.", "Purchase (legal)|Purchase|Purchase"),
    ("{vans}\n\n{cars}", "Purchase|Purchase (legal)|Purchase"),
  )
  expect after_adding(
    "## Roads\n\n{cars}\n\n{vans}",
    "## Roads\n\n{edited}",
    "## Boats\n\nPurchase it.",
    is_new_first: each(false, true),
  ) == expected
}
