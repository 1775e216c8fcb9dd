import ./findings { Kind }
import ./helpers {
  Gap, built_in, built_in_style, lengths, marks, odd_style, place_of, styled, test_style,
  with_dismissed,
}

pub fn typed(text: Str) -> Editor {
  var pad = Editor.new(Document.new("", test_style()))
  type_text(edit pad, text)
  pad
}

pub fn type_text(edit pad: Editor, text: Str) {
  for char in text.chars { pad.type_char(char) }
}

pub fn select(edit pad: Editor, start: Size, size: Size) {
  pad.move_to(start)
  pad.move_to(start + size, selects: true)
}

pub fn select_first(edit pad: Editor, wording: Str) {
  select(edit pad, place_of(pad.draft.text, wording).start, wording.size)
}

// Puts the text on the clipboard, as if it had been copied from somewhere with no dismissals.
pub fn fill_clipboard(edit pad: Editor, text: Str) {
  var source = typed(text)
  select(edit source, 0, text.size)
  source.copy_selection()
  pad.clipboard = source.clipboard
}

test "warnings appear as the words are typed" {
  expect marks(typed("It is sent in order t").draft) == "is sent"
  expect marks(typed("It is sent in order to").draft) == "is sent|in order to"
}

test "deleting takes a whole character, or the selection" {
  var pad = typed("a cafe\u{301}🇬🇧")
  pad.delete_to(pad.previous_char())
  pad.delete_to(pad.previous_char())
  expect pad.draft.text == "a caf"

  pad.move_to(pad.previous_word(), selects: true)
  pad.delete_to(pad.previous_char())
  pad.delete_to(pad.next_char())
  expect pad.draft.text == "a " and pad.cursor == 2
}

test "undo takes back a word at a time, and redo lasts until the next edit" {
  var pad = typed("Pay the café")
  pad.undo()
  expect pad.draft.text == "Pay the "
  pad.undo()
  pad.redo()
  expect pad.draft.text == "Pay the " and pad.cursor == 8
  pad.type_char('x')
  pad.redo()
  expect pad.draft.text == "Pay the x"
}

test "there's nothing to cut on a blank line" {
  var pad = typed("Go.\n\n")
  pad.cut()
  expect pad.draft.text == "Go.\n\n"
}

test "undo brings back a dismissal that an edit ended" {
  var pad = Editor.new(with_dismissed("Purchase it.", 0))
  pad.delete_to(pad.next_word())
  pad.undo()
  expect marks(pad.draft) == "Purchase (legal)"
}

// Returns the words of the warning that the jump lands on.
fn Editor.after_jump(edit self, is_forward: Bool = true, to_dismissed: Bool = false) -> Text {
  if not @jump(is_forward, to_dismissed) { return "nowhere" }
  (@current_warning() else panic("a jump lands on a warning")).span.of(@draft.text)
}

test "jumps visit every open warning in turn, and pass over dismissed ones" {
  var pad = Editor.new(with_dismissed("Go. Commence a b c d e f g h. It is sent. Purchase it.", 2))
  expect pad.after_jump() == "Commence a b c d e f g h."
  expect pad.after_jump() == "Commence"
  expect pad.after_jump() == "Purchase"
  expect pad.after_jump() == "Commence a b c d e f g h."
  expect pad.after_jump(is_forward: false) == "Purchase"
  expect pad.after_jump(to_dismissed: true) == "is sent"
  expect pad.after_jump(to_dismissed: true) == "is sent"
  var clean = typed("Go.")
  expect clean.after_jump() == "nowhere"
}

test "a simpler phrase takes the jargon's capital" {
  var pad = typed("In order\nto go, purchase it.")
  pad.use_phrase(pad.draft.found.warnings[1], "buy")
  pad.use_phrase(pad.draft.found.warnings[0], "to")
  expect pad.draft.text == "To go, buy it."
}

test "dismissing and restoring can be undone" {
  var pad = typed("Purchase")
  warning = pad.draft.found.warnings[0]
  pad.dismiss(warning, "legal")
  pad.restore(warning)
  pad.undo()
  expect marks(pad.draft) == "Purchase (legal)"
  pad.undo()
  expect marks(pad.draft) == "Purchase"
}

type Action =
  | type_char(Char)
  | insert(Text)
  | left(selects: Bool)
  | word_left(selects: Bool)
  | word_right(selects: Bool)
  | backspace
  | delete
  | cut
  | paste
  | undo
  | redo
  | jump(is_forward: Bool)
  | dismiss
  | use_phrase

fn Editor.perform(edit self, action: Action) {
  match action {
    :type_char(char) => @type_char(char)
    :insert(text) => @insert(text)
    :left(selects) => @move_to(@previous_char(), selects)
    :word_left(selects) => @move_to(@previous_word(), selects)
    :word_right(selects) => @move_to(@next_word(), selects)
    :backspace => @delete_to(@previous_char())
    :delete => @delete_to(@next_char())
    :cut => @cut()
    :paste => @paste()
    :undo => @undo()
    :redo => @redo()
    :jump(is_forward) => _ = @jump(is_forward, to_dismissed: false)
    :dismiss => if @current_warning() is some(warning) { @dismiss(warning, "needed") }
    :use_phrase => if @current_warning() is some(warning) { @use_phrase(warning, "é") }
  }
}

test "any edits keep the warnings current, and can all be undone and redone" (
  actions: List<Action>,
) {
  first = with_dismissed("Purchase it. It is sent.\n\n- Say \"go\", e.g. now.\n\nCommence.", 0)
  var pad = Editor.new(first)
  for action in actions.first_items(40) {
    pad.perform(action)
    expect pad.draft.found == findings.check(pad.draft.text, first.house.value)
  }

  last = pad.draft
  steps = pad.undo_steps.size
  for _ in 0..steps { pad.undo() }
  expect pad.draft.text == first.text and pad.draft.dismissals == first.dismissals
  for _ in 0..steps { pad.redo() }
  expect pad.draft.text == last.text and pad.draft.dismissals == last.dismissals
}

test "a quotation of several paragraphs is exempt for as long as it's closed" {
  (opening, closing) = each(("“", "”"), ("\"", "\""))
  var pad = Editor.new(built_in("""
    The Act says:

    {opening}You must obtain a licence.

    {opening}It is granted prior to May.{closing}

    You must obtain one.
    """))
  exempt = pad.draft.found
  expect lengths(pad.draft) == [3, 4] and marks(pad.draft) == "obtain"
  expect exempt.warnings[0].span.end == pad.draft.text.size - " one.".size

  pad.move_to(pad.draft.text.size - "\n\nYou must obtain one.".size)
  pad.delete_to(pad.previous_char())
  expect lengths(pad.draft) == [3, 5, 6, 4]
  expect marks(pad.draft) == "obtain|is granted|prior to|obtain"
  pad.undo()
  expect pad.draft.found == exempt
}

// Replaces the last warning's words with the suggestion at this index.
fn Editor.choose(edit self, index: Size) {
  warning = @draft.found.warnings.last() else panic("nothing is marked")
  @use_phrase(warning, @draft.suggestions(warning)[index])
}

test "replacing the end of a dismissed passive opens it, until that's undone" {
  var pad = Editor.new(with_dismissed("You have been notified. Next one.", 0, built_in_style()))
  pad.choose(0)
  expect marks(pad.draft) == "been told"
  pad.undo()
  expect marks(pad.draft) == "been notified (legal)|notified"
}

test "a replacement is in capitals if the flagged words are" {
  (text, expected) = each(
    ("OBTAIN IT", "GET IT"),
    ("Notifying us helps.", "Telling us helps."),
    ("PRIOR TO May", "BEFORE May"),
    ("Prior To May", "Before May"),
  )
  var pad = Editor.new(built_in(text))
  pad.choose(0)
  expect pad.draft.text == expected
}

// Returns the text after its last warning's first suggestion is chosen. One undo has to restore it.
fn replaced(draft: Document) -> Text {
  var pad = Editor.new(draft)
  pad.choose(0)
  text = pad.draft.text
  pad.undo()
  expect pad.draft.text == draft.text
  text
}

test "the article fits the replacement, and keeps its capitals" {
  (text, expected) = each(
    ("It is a terminated claim.", "It is an ended claim."),
    ("A terminated claim", "An ended claim"),
    ("A TERMINATED CLAIM", "AN ENDED CLAIM"),
    ("a TERMINATED claim", "an ENDED claim"),
    ("An assisted move", "A helped move"),
    ("IT IS AN ASSISTED MOVE", "IT IS A HELPED MOVE"),
    ("An TERMINATED claim", "An ENDED claim"),
    ("Find a utilised room.", "Find a used room."),
    ("Pay an additional fee.", "Pay an extra fee."),
    ("Go. (A\n  terminated claim.)", "Go. (An\n  ended claim.)"),
    ("(a) A terminated claim", "(a) An ended claim"),
  )
  expect replaced(built_in(text)) == expected
}

test "“extra” is offered before “more”, and the article fits either" {
  var pad = Editor.new(built_in("Pay an additional fee."))
  expect pad.draft.suggestions(pad.draft.found.warnings[0]) == ["extra", "more"]
  (choice, expected) = each((0, "Pay an extra fee."), (1, "Pay a more fee."))
  pad.choose(choice)
  expect pad.draft.text == expected
}

test "a style's own exceptions decide the article, for any phrase" {
  (text, expected) = each(
    ("Take a sixty-minute break.", "Take an hour-long break."),
    ("It is an advantageous plan.", "It is a useful plan."),
    ("Obtaining it", "Getting it"),
  )
  expect replaced(styled(text, odd_style)) == expected
}

test "an “a” that isn't the flagged words' article is left alone" {
  lead = each(
    "Part A ",
    "Part a, ",
    "Part (a) ",
    "a) ",
    "Plan a\n\n",
    "# Plan a\n",
    "| a | ",
    "> a\n",
    "“a” ",
    "a *",
    "a new ",
    "The visa ",
    "Type-a ",
    "Form 5a ",
    "The £9 p/a ",
    "See gov.uk/a ",
  )
  var pad = Editor.new(built_in("{lead}ceases."))
  pad.choose(1)
  expect pad.draft.text == "{lead}ends."
}

test "a reason that's anchored at the article outlasts its change" {
  rest = "claim{" goes on".repeat(12)}."
  var pad = Editor.new(with_dismissed("An ended {rest}", 0, built_in_style()))
  select_first(edit pad, "n ended")
  pad.insert(" terminated")
  expect pad.draft.dismissed_count() == 0
  pad.choose(0)
  expect marks(pad.draft) == "An ended {rest} (legal)"
}

// What comes before the flagged words, and what it has to become before each kind of replacement.
table Lead | text: Str | before_vowel: Str | before_capitals: Str | before_consonant: Str {
  small    | "Not a"   | "Not an"          | "Not an"             | "Not a"
  small_an | "Not an"  | "Not an"          | "Not an"             | "Not a"
  first    | "A"       | "An"              | "AN"                 | "A"
  first_an | "An"      | "An"              | "An"                 | "A"
  loud_an  | "NOT AN"  | "NOT AN"          | "NOT AN"             | "NOT A"
  label    | "Part A"  | "Part A"          | "Part A"             | "Part A"
  other    | "Café"    | "Café"            | "Café"               | "Café"
}

table Spacing | text: Str {
  space       | " "
  no_break    | "\u{a0}"
  wrap        | " \n\t"
}

test "a replacement changes just its words and their article, and one undo restores everything" (
  lead: Lead,
  spacing: Spacing,
  is_loud: Bool,
  has_vowel: Bool,
  dismissed: [Bool; 5],
) {
  (head, tail) = ("Submit a form. It is sent. ", " claim is paid. Obtain a code.")
  word = if is_loud { "CEASED" } else { "ceased" }
  var first = built_in("{head}{lead.text}{spacing.text}{word}{tail}")
  for index, warning in copy first.found.warnings {
    if dismissed[index] { first.dismiss(warning, "reason {index}") }
  }

  var pad = Editor.new(first)
  pad.use_phrase(first.found.warnings[2], if has_vowel { "ended" } else { "stopped" })
  expected = match (has_vowel, is_loud) {
    (true, true) => "{lead.before_capitals}{spacing.text}ENDED"
    (true, false) => "{lead.before_vowel}{spacing.text}ended"
    (false, true) => "{lead.before_consonant}{spacing.text}STOPPED"
    (false, false) => "{lead.before_consonant}{spacing.text}stopped"
  }

  expect pad.draft.text == "{head}{expected}{tail}" and pad.cursor == head.size + expected.size
  expect marks(pad.draft).split('|').list()
    == marks(first).split('|').filter(each => not each.starts_with(word))

  last = pad.draft
  pad.undo()
  expect pad.draft.text == first.text and pad.draft.dismissals == first.dismissals
  pad.redo()
  expect pad.draft.text == last.text and pad.draft.dismissals == last.dismissals
}

// The cursor is at the ‸, before and after.
fn rewrapped(text: Str) -> Text {
  var pad = Editor.new(built_in(text.replace("‸", "")))
  pad.move_to(place_of(text, "‸").start)
  expect pad.rewrap()
  "{pad.draft.text[..pad.cursor]}‸{pad.draft.text[pad.cursor..]}"
}

test "rewrapping keeps the cursor before its character, or takes it to the next word" {
  (text, expected) = each(
    ("a  \n caf‸é", "a caf‸é"),
    ("a \n ‸ b", "a ‸b"),
    ("a‸  b", "a ‸b"),
    ("a‸ b", "a ‸b"),
    ("a  b‸\n\nc", "a b‸\n\nc"),
    ("a  b ‸ \n\nc", "a b‸\n\nc"),
    ("a  b  ‸", "a b‸"),
    (" ‸ -  a\nb", " ‸ -  a b"),
    ("- ‸ a\nb", "- ‸ a b"),
  )
  expect rewrapped(text) == expected
}

test "rewrapping ignores a selection, and takes its own undo step between typed letters" {
  var pad = typed("a\nb\n\nc\nd")
  if each(true, false) { select(edit pad, 0, pad.draft.text.size) }
  expect pad.rewrap()
  pad.type_char('e')
  expect pad.draft.text == "a\nb\n\nc de"
  pad.undo()
  expect pad.draft.text == "a\nb\n\nc d"
  pad.undo()
  expect pad.draft.text == "a\nb\n\nc\nd"
}

test "rewrapping what's already wrapped leaves redo as it was" {
  var pad = typed("Go")
  pad.insert(" now")
  pad.undo()
  expect pad.rewrap()
  pad.redo()
  expect pad.draft.text == "Go now"
}

test "a reason whose first letter is being retyped outlasts a rewrap" {
  var pad = Editor.new(with_dismissed("Go  on\n  and purchase it.", 0))
  select_first(edit pad, "urchase")
  pad.move_to(pad.selection().start)
  is_parted = each(true, false)
  if is_parted { pad.type_char('x') } else { pad.delete_to(pad.previous_char()) }
  expect pad.rewrap()
  if is_parted { pad.delete_to(pad.previous_char()) } else { pad.type_char('p') }
  expect pad.draft.text == "Go on and purchase it." and marks(pad.draft) == "purchase (legal)"
}

table Snippet | text: Str {
  twin        | "You purchase it."
  jargon      | "in order to"
  passive     | "is sent"
  filler      | "when you next go to the café on the corner"
  abbreviated | "e.g."
  number      | "12."
  dash        | "-"
  greater     | ">"
  opening     | "“Commence"
  closing     | "now”"
}

// Each warning's kind, words and reason.
fn review(draft: Document) -> List<(Kind, Text, Reason?)> {
  draft.found.warnings.map(
    each => (each.kind, words.on_one_line(each.span.of(draft.text)), draft.reason(each))
  )
}

test "rewrapping keeps each sentence, warning and reason, and one undo restores everything" (
  parts: List<(Snippet, Gap)>,
  dismissed: [Bool; 7],
) {
  head = "You purchase it.\n\n"
  ragged = parts.first_items(25).map(((snippet, gap)) => "{gap.text}{snippet.text}").join("")
  var first = Document.new("{head}Go  on{ragged}\n\nYou purchase it.", test_style())
  for index, warning in copy first.found.warnings {
    if dismissed[index % 7] { first.dismiss(warning, "reason {index}") }
  }

  var pad = Editor.new(first)
  pad.move_to(head.size)
  if not pad.rewrap() {
    // A dash that's alone on the next line makes a heading.
    expect ragged.lines().any(line => line.trim() == "-") and pad.draft.text == first.text
    return
  }

  last = pad.draft
  expect review(last) == review(first) and lengths(last) == lengths(first)
  pad.undo()
  expect pad.draft.text == first.text and pad.draft.dismissals == first.dismissals
  pad.redo()
  expect pad.draft.text == last.text and pad.draft.dismissals == last.dismissals
}

test "a reason outlasts a rewrap that adds or removes a line break in a link's title" {
  (lead, gap) =
    each(("Read what we say about how to pay it in", " "), ("Read what we say in", "\n"))
  first = with_dismissed("{lead} [the guide.](/guide \"Paying.{gap}Read it\") Then go.", 0)
  var pad = Editor.new(first)
  expect pad.rewrap() and pad.draft.text != first.text and review(pad.draft) == review(first)
}

test "typing on after a rewrap doesn't make a list's marker of the last word" {
  lines = [
    "If you look after a child who lives with you for most of the week and",
    "you do not get any other help, you can keep claiming until the child",
    "is 18.",
  ]
  var pad = Editor.new(built_in(lines.join(" ")))
  pad.dismiss(pad.draft.found.warnings[0], "legal")
  expect pad.rewrap()
  wrapped = pad.draft.text
  pad.move_to(wrapped.size)
  for char in " Then tell us.".chars { pad.type_char(char) }
  expect lengths(pad.draft) == [32, 3] and pad.draft.dismissed_count() == 1
  expect wrapped == lines.join("\n")
}
