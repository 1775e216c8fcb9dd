import system { FakeDisk }
import ./document { Document }
import ./helpers { marks, rewrite, test_style, with_dismissed }
import ./pairing { after_rewriting }
import ./storage { rewritten_outside }

with Fs, Disk, FileInfo, FileControl = FakeDisk.new()

test "a copy in a new section doesn't take the reason from a paragraph that has grown" {
  before = "## Rods\n\nYou must purchase a licence."
  (rods, boats) = ("{before} It costs £5.", "## Boats\n\nYou must purchase a licence.")
  (after, expected) = each(
    ("{rods}\n\n{boats}", "purchase (legal)|purchase"),
    ("{boats}\n\n{rods}", "purchase|purchase (legal)"),
  )
  expect marks(rewritten_outside(before, after, is_pasted: each(false, true)).1) == expected
}

table Title     | text: Str {
  hashes        | "## ?\n\n"
  tight         | "## ?\n"
  two_sentences | "## Fishing. ?\n\n"
  underlined    | "?\n----\n\n"
  two_lines     | "Fishing\n?\n----\n"
  nested        | "## ?\n\n### How to apply\n\n"
}

table Body | text: Str {
  alone    | "Purchase it.\n\n"
  first    | "Purchase it. ? need one.\n\n"
  last     | "? need one.\nPurchase it.\n\n"
  apart    | "? need one.\n\nPurchase it.\n\n"
  listed   | "- ? need one.\n- Purchase it.\n\n"
}

// A section's body, before and after it's edited.
data Section { title: Title, before: Body, after: Body }

fn Section.text(self, name: Str, body: Body) -> Text {
  "{@title.text}{body.text}".replace("?", name)
}

test "a sentence keeps its reason under its heading, and its copies in new sections have none" (
  sections: List<Section>,
  added: Section,
  also_added: Section?,
  places: [u8; 6],
) {
  kept = sections.first_items(4)
  before = List.filled_by(kept.size, index => kept[index].text("Old{index}", kept[index].before))
  var draft = Document.new(before.join(""), test_style())

  // The model has each section's text afterwards, and its reason.
  var model = List<(Text, Text)>()
  for index, section in kept + [added] + [also_added].filter_map(each => each) {
    name = if index < kept.size { "Old{index}" } else { "New{index}" }
    if index < kept.size { draft.dismiss(draft.found.warnings[index], name) }
    reason = if index < kept.size { name } else { "" }
    model.insert(places[index] % (index + 1), (section.text(name, section.after), reason))
  }

  draft.replace_all(model.map(each => each.0).join(""))
  expect draft.found.warnings.map(each => draft.reason(each) else "") == model.map(each => each.1)
}

// Returns the marks of the old section and then of the new one, whichever of them is put first.
fn after_adding(before: Str, old_section: Str, new_section: Str, is_new_first: Bool) -> Text {
  if not is_new_first {
    return after_rewriting(before, 0, "{old_section}\n\n{new_section}")
  }

  all = after_rewriting(before, 0, "{new_section}\n\n{old_section}")
  (new_mark, old_marks) = all.cut('|')
  "{old_marks else ""}|{new_mark}"
}

test "a sentence is still under its heading if that changes its level, or others come around it" {
  rods = each("Rods\n====", "### 2. RODS", "# Fishing\n\n## Rods", "## Rods\n\n### Fees")
  expect after_adding(
    "## Rods\n\nPurchase it.",
    "{rods}\n\nPurchase it. Pay £5.",
    "## Boats\n\nPurchase it.",
    is_new_first: each(false, true),
  ) == "Purchase (legal)|Purchase"
}

test "a copy under a new subheading, or under a text's first heading, has no reason" {
  (title, retitled) = each(("", ""), ("## Rods", "## Rods"), ("## Rods", "# Fishing\n## Rods"))
  after = "{retitled}\n\nPurchase it. Pay £5.\n\n### Boats\n\nPurchase it."
  expect after_rewriting("{title}\n\nPurchase it.", 0, after) == "Purchase (legal)|Purchase"
}

test "a copy under a subheading has no reason, even if there's another beside the original" {
  after = "## Rods\n\nPurchase it. Go. Purchase it.\n\n### Boats\n\nWait. Purchase it."
  expect after_rewriting("## Rods\n\nPurchase it.", 0, after)
    == "Purchase (legal)|Purchase|Purchase"
}

test "a paste that leaves the heading alone keeps the reason under it" {
  var draft = with_dismissed("## Rods\n\nPurchase it.", 0)
  rewrite(edit draft, "Purchase it.", "Purchase it. Pay £5.\n\n## Boats\n\nPurchase it.")
  expect marks(draft) == "Purchase (legal)|Purchase"
}

test "a paragraph that moves whole takes its reason from the heading, and one that's copied doesn't" {
  (title, marker) = (each(Title.all).text, each("", "- Wait.\n- "))
  (rods, boats) = ("{title.replace("?", "Rods")}{marker}", title.replace("?", "Boats"))
  (left, expected) = each(
    ("Purchase it.", "Purchase|Purchase (legal)"),
    ("Purchase it. Go now.", "Purchase|Purchase (legal)"),
    ("Purchase it. Pay £5.", "Purchase (legal)|Purchase"),
    ("Purchase it. Pay £5. Go now.", "Purchase (legal)|Purchase"),
  )
  other = each("", "\n\n## Nets\n\nPay £5.")
  expect after_adding(
    "{rods}Purchase it. Pay £5.{other}",
    "{rods}{left}{other}",
    "{boats}Purchase it. Pay £5.",
    is_new_first: each(false, true),
  ) == expected
}

test "twins under one heading keep their own reasons when they gain a copy" {
  (cars, vans) = ("Purchase it. Cars need one.", "Purchase it. Vans need one.")
  (edited, expected) = each(
    ("{cars} Go.\n\n{vans} Stop.", "Purchase (legal)|Purchase|Purchase"),
    ("{vans}\n\n{cars}", "Purchase|Purchase (legal)|Purchase"),
  )
  expect after_adding(
    "## Roads\n\n{cars}\n\n{vans}",
    "## Roads\n\n{edited}",
    "## Boats\n\nPurchase it.",
    is_new_first: each(false, true),
  ) == expected
}
