import ./document { Document }
import ./helpers { marks, test_style, with_dismissed }

// Dismisses one warning, replaces all of the text, and returns its marks.
pub fn after_rewriting(before: Str, dismissed: Size, after: Str) -> Text {
  var draft = with_dismissed(before, dismissed)
  draft.replace_all(after)
  marks(draft)
}

test "a dismissal follows its sentence when all of the text is reordered" {
  expect after_rewriting(
    "Purchase it. One. Two. Purchase more.",
    0,
    "One. Purchase more. Two. Purchase it.",
  ) == "Purchase|Purchase (legal)"
}

test "identical sentences are told apart by their neighbours" {
  before = "One. Purchase it. Two. Three. Purchase it. Four."
  expect after_rewriting(before, 1, "Two. Three. Purchase it. Four.") == "Purchase (legal)"
  expect after_rewriting(before, 1, "One. Purchase it. Two. Three. Four.") == "Purchase"
}

test "a sentence that one rewrite drops has its dismissal when another brings it back" {
  var draft = with_dismissed("Go. Purchase it.", 0)
  draft.replace_all("Go.")
  draft.replace_all("Purchase it. Go.")
  expect marks(draft) == "Purchase (legal)"
}

test "identical sentences keep their own reasons when their sections change places" {
  section = each("# ?\n\nPurchase it.\n\n", "? need one. Purchase it.\n\n")
  sections = ["Cars", "Vans", "Boats"].map(name => section.replace("?", name))
  expect after_rewriting(sections.join(""), 0, sections.reversed().join(""))
    == "Purchase|Purchase|Purchase (legal)"
}

test "a twin that's left alone in its paragraph isn't taken for one that used to be" {
  expect after_rewriting(
    "# Cars\n\nPurchase it.\n\n# Vans\n\nPurchase it. Wait.",
    0,
    "# Cars\n\nPurchase it. Go.\n\n# Vans\n\nPurchase it.",
  ) == "Purchase (legal)|Purchase"
}

// `?` stands for a name that no other section or paragraph has.
table Layout | text: Str {
  heading    | "# ?\n\nPurchase it.\n\n"
  nested     | "# ?\n\n## How to apply\n\nPurchase it.\n\nPurchase it.\n\n"
  underlined | "\n?\n====\n\nFees\n----\nPurchase it.\n\n"
  list       | "# ?\n- Purchase it\n- Purchase it\n"
}

table Prose | text: Str {
  last      | "? need one. Purchase it.\n\n"
  first     | "Purchase it. ? need one.\n\n"
  both      | "Purchase it. ? need one.\nPurchase it.\n\n"
}

type Divisions = sections(List<Layout>) | paragraphs(List<Prose>)

// Every warning has a reason of its own, so the model is just the list of each division's reasons.
test "every twin keeps its own reason, however sections or paragraphs are reordered or dropped" (
  drawn: Divisions,
  picks: List<u8>,
) {
  layouts = match drawn {
    :sections(all) => all.first_items(6).map(each => each.text)
    :paragraphs(all) => all.first_items(6).map(each => each.text)
  }

  var model = List<(Text, List<Text>)>()
  for index, layout in layouts {
    reasons = List.filled_by(layout.count("Purchase"), twin => "{index}.{twin}")
    model.push((layout.replace("?", "Name{index}"), reasons))
  }

  var draft = Document.new(model.map(each => each.0).join(""), test_style())
  for index, reason in model.flat_map(each => each.1) {
    draft.dismiss(draft.found.warnings[index], reason)
  }

  var reordered = List<(Text, List<Text>)>()
  for pick in picks.first_items(model.size) { reordered.push(model.remove(pick % model.size)) }

  draft.replace_all(reordered.map(each => each.0).join(""))
  expect draft.found.warnings.map(each => draft.reason(each) else "")
    == reordered.flat_map(each => each.1)
}
