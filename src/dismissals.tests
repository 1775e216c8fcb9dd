import ./editor { Editor, type_text }
import ./helpers { built_in_style, insert_before, marks, rewrite, with_dismissed }

const long_sentence = "One two three four five six seven eight nine."

test "a dismissal hides one warning, even if another sentence is the same" {
  var draft = with_dismissed("Purchase it. Purchase it. Purchase it.", 1)
  expect marks(draft) == "Purchase|Purchase (legal)|Purchase"
  draft.restore(draft.found.warnings[1])
  expect marks(draft) == "Purchase|Purchase|Purchase"
}

test "dismissing a long sentence leaves the jargon that it starts with" {
  expect marks(with_dismissed("Purchase a b c d e f g h", 0))
    == "Purchase a b c d e f g h (legal)|Purchase"
}

test "a dismissal stays while text comes and goes around it" {
  var draft = with_dismissed("Hello. Purchase a licence.", 0)
  insert_before(edit draft, "Purchase", "Purchase a café.\n\n")
  expect marks(draft) == "Purchase|Purchase (legal)"
  rewrite(edit draft, "Hello. ", "")
  rewrite(edit draft, "licence", "permit")
  expect marks(draft) == "Purchase|Purchase (legal)"
}

test "a warning comes back when its words change" {
  var verb = with_dismissed("It is sent today.", 0)
  rewrite(edit verb, "sent", "paid")
  expect marks(verb) == "is paid"

  var phrase = with_dismissed("The purchase is done.", 0)
  insert_before(edit phrase, " is", " price")
  expect marks(phrase) == "purchase price|is done"
}

test "changing a dismissed word's form brings its warning back, until it's put right" {
  var pad = Editor.new(with_dismissed("You submit it.", 0, built_in_style()))
  pad.move_to("You submit".size)
  type_text(edit pad, "ted")
  expect marks(pad.draft) == "submitted"
  for _ in 0..3 { pad.delete_to(pad.previous_char()) }
  expect marks(pad.draft) == "submit (legal)"
}

test "a long sentence comes back for any new word, but not for a comma or a line break" {
  var draft = with_dismissed(long_sentence, 0)
  rewrite(edit draft, " five", ",\nfive")
  expect marks(draft).ends_with("(legal)")

  (part, inserted) = each(("One", "And "), ("five", "or "), (".", " ten"))
  insert_before(edit draft, part, inserted)
  expect draft.found.warnings.size == 1 and draft.is_open(draft.found.warnings[0])
}

test "adding or renumbering a footnote after its stop doesn't bring a long sentence back" {
  sentence = long_sentence.replace("nine", each("nine", "gov.uk/pay"))
  var draft = with_dismissed("{sentence} Go.", 0)
  insert_before(edit draft, " Go", "[^1]")
  rewrite(edit draft, "1", "2")
  expect marks(draft) == "{sentence}[^2] (legal)"
}

test "a slip that's put right doesn't cost the reason" {
  var draft = with_dismissed("{long_sentence} Go.", 0)
  (right, wrong) =
    each(("five", "fivve"), ("nine. Go", "nine Go"), (" two three ", ` "two three" `))
  rewrite(edit draft, right, wrong)
  expect not marks(draft).contains("legal")
  rewrite(edit draft, wrong, right)
  expect marks(draft) == "{long_sentence} (legal)"
}

test "deleting the flagged words doesn't pass their dismissal to the next ones" {
  var draft = with_dismissed("Now purchase it or purchase more.", 0)
  rewrite(edit draft, "purchase it or ", "")
  expect marks(draft) == "purchase"
}
