// Replacing jargon with a simpler phrase, as Ctrl-R does.
import ./document { Document }
import ./editor { Editor, select_first, typed }
import ./helpers { built_in, built_in_style, marks, odd_style, styled, with_dismissed }

// Replaces the last warning's words with the suggestion at this index.
fn Editor.choose(edit self, index: Size) {
  warning = @draft.found.warnings.last() else panic("nothing is marked")
  @use_phrase(warning, @draft.suggestions(warning)[index])
}

test "a simpler phrase takes the jargon's capital" {
  var pad = typed("In order\nto go, purchase it.")
  pad.use_phrase(pad.draft.found.warnings[1], "buy")
  pad.use_phrase(pad.draft.found.warnings[0], "to")
  expect pad.draft.text == "To go, buy it."
}

test "a replacement is in capitals if the flagged words are" {
  (text, expected) = each(
    ("OBTAIN IT", "GET IT"),
    ("Notifying us helps.", "Telling us helps."),
    ("PRIOR TO May", "BEFORE May"),
    ("Prior To May", "Before May"),
  )
  var pad = Editor.new(built_in(text))
  pad.choose(0)
  expect pad.draft.text == expected
}

test "replacing the end of a dismissed passive opens it, until that's undone" {
  var pad = Editor.new(with_dismissed("You have been notified. Next one.", 0, built_in_style()))
  pad.choose(0)
  expect marks(pad.draft) == "been told"
  pad.undo()
  expect marks(pad.draft) == "been notified (legal)|notified"
}

// Returns the text after its last warning's first suggestion is chosen. One undo has to restore it.
fn replaced(draft: Document) -> Text {
  var pad = Editor.new(draft)
  pad.choose(0)
  text = pad.draft.text
  pad.undo()
  expect pad.draft.text == draft.text
  text
}

test "the article fits the replacement, and keeps its capitals" {
  (text, expected) = each(
    ("It is a terminated claim.", "It is an ended claim."),
    ("A terminated claim", "An ended claim"),
    ("A TERMINATED CLAIM", "AN ENDED CLAIM"),
    ("a TERMINATED claim", "an ENDED claim"),
    ("An assisted move", "A helped move"),
    ("IT IS AN ASSISTED MOVE", "IT IS A HELPED MOVE"),
    ("An TERMINATED claim", "An ENDED claim"),
    ("Find a utilised room.", "Find a used room."),
    ("Pay an additional fee.", "Pay an extra fee."),
    ("Go. (A\n  terminated claim.)", "Go. (An\n  ended claim.)"),
    ("(a) A terminated claim", "(a) An ended claim"),
  )
  expect replaced(built_in(text)) == expected
}

test "“extra” is offered before “more”, and the article fits either" {
  var pad = Editor.new(built_in("Pay an additional fee."))
  expect pad.draft.suggestions(pad.draft.found.warnings[0]) == ["extra", "more"]
  (choice, expected) = each((0, "Pay an extra fee."), (1, "Pay a more fee."))
  pad.choose(choice)
  expect pad.draft.text == expected
}

test "a style's own exceptions decide the article, for any phrase" {
  (text, expected) = each(
    ("Take a sixty-minute break.", "Take an hour-long break."),
    ("It is an advantageous plan.", "It is a useful plan."),
    ("Obtaining it", "Getting it"),
  )
  expect replaced(styled(text, odd_style)) == expected
}

test "an “a” that isn't the flagged words' article is left alone" {
  lead = each(
    "Part A ",
    "Part a, ",
    "Part (a) ",
    "a) ",
    "Plan a\n\n",
    "# Plan a\n",
    "| a | ",
    "> a\n",
    "“a” ",
    "a *",
    "a new ",
    "The visa ",
    "Type-a ",
    "Form 5a ",
    "The £9 p/a ",
    "See gov.uk/a ",
  )
  var pad = Editor.new(built_in("{lead}ceases."))
  pad.choose(1)
  expect pad.draft.text == "{lead}ends."
}

test "a reason that's anchored at the article outlasts its change" {
  rest = "claim{" goes on".repeat(12)}."
  var pad = Editor.new(with_dismissed("An ended {rest}", 0, built_in_style()))
  select_first(edit pad, "n ended")
  pad.insert(" terminated")
  expect pad.draft.dismissed_count() == 0
  pad.choose(0)
  expect marks(pad.draft) == "An ended {rest} (legal)"
}

// What comes before the flagged words, and what it has to become before each kind of replacement.
table Lead | text: Str | before_vowel: Str | before_capitals: Str | before_consonant: Str {
  small    | "Not a"   | "Not an"          | "Not an"             | "Not a"
  small_an | "Not an"  | "Not an"          | "Not an"             | "Not a"
  first    | "A"       | "An"              | "AN"                 | "A"
  first_an | "An"      | "An"              | "An"                 | "A"
  loud_an  | "NOT AN"  | "NOT AN"          | "NOT AN"             | "NOT A"
  label    | "Part A"  | "Part A"          | "Part A"             | "Part A"
  other    | "Café"    | "Café"            | "Café"               | "Café"
}

table Spacing | text: Str {
  space       | " "
  no_break    | "\u{a0}"
  wrap        | " \n\t"
}

test "a replacement changes just its words and their article, and one undo restores everything" (
  lead: Lead,
  spacing: Spacing,
  is_loud: Bool,
  has_vowel: Bool,
  dismissed: [Bool; 5],
) {
  (head, tail) = ("Submit a form. It is sent. ", " claim is paid. Obtain a code.")
  word = if is_loud { "CEASED" } else { "ceased" }
  var first = built_in("{head}{lead.text}{spacing.text}{word}{tail}")
  for index, warning in copy first.found.warnings {
    if dismissed[index] { first.dismiss(warning, "reason {index}") }
  }

  var pad = Editor.new(first)
  pad.use_phrase(first.found.warnings[2], if has_vowel { "ended" } else { "stopped" })
  expected = match (has_vowel, is_loud) {
    (true, true) => "{lead.before_capitals}{spacing.text}ENDED"
    (true, false) => "{lead.before_vowel}{spacing.text}ended"
    (false, true) => "{lead.before_consonant}{spacing.text}STOPPED"
    (false, false) => "{lead.before_consonant}{spacing.text}stopped"
  }

  expect pad.draft.text == "{head}{expected}{tail}" and pad.cursor == head.size + expected.size
  expect marks(pad.draft).split('|').list()
    == marks(first).split('|').filter(each => not each.starts_with(word))

  last = pad.draft
  pad.undo()
  expect pad.draft.text == first.text and pad.draft.dismissals == first.dismissals
  pad.redo()
  expect pad.draft.text == last.text and pad.draft.dismissals == last.dismissals
}
