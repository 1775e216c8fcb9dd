import ./findings { all_lengths }
import ./helpers { built_in, lengths }
import ./quotes

const abbreviations: List<Text> = [
  "e.g.", "etc.", "p.m.", "Dr.", "No.", "et al.", "s.", "éd.", "gov't.",
]

fn listed(text: Str) -> Text {
  find(text, quotes.quoted_bytes(text), abbreviations).map(each => each.of(text)).join("|")
}

test "a stop and a space end a sentence, and so does the paragraph's end" {
  expect listed(" Apply now.  Are you sure?!\nYes!\u{a0}go on ")
    == "Apply now.|Are you sure?!|Yes!|go on"
  expect listed("Go to GOV.UK. Sign in.") == "Go to GOV.UK.|Sign in."
  expect listed("  ") == ""
}

test "a decimal point doesn't end a sentence" {
  expect listed("Pay £3.50 or .75 of it. It is 2. 5 is more.")
    == "Pay £3.50 or .75 of it.|It is 2.|5 is more."
}

test "a listed abbreviation doesn't end a sentence, even before a capital" {
  text = each(
    "See Dr. Jones today.",
    "E.G. Bring ID, e.g. A passport.",
    "Bring bills (gas, water etc.) Post them.",
    "Call by 5p.m. Monday.",
    "Ask ex-Dr. Jones—Dr. Ali is away.",
    "Read Smith et\nal. Then apply.",
  )
  expect listed(text) == text
}

test "a space in an abbreviation stands for any spacing" {
  gap = each("\n  ", " \n\t", "  ", "\u{a0}", "\u{202f}", "\t")
  text = "Read Smith et{gap}al. Then apply."
  expect listed(text) == text
  expect listed("Meet{gap}Al. Then apply.") == "Meet{gap}Al.|Then apply."
  expect listed("Read etal. Then apply.") == "Read etal.|Then apply."
}

test "an abbreviation doesn't end a sentence where a list item wraps" {
  expect all_lengths("- Read Smith et\n  al. Then apply.") == [6]
}

test "an abbreviation matches an accented capital, and a curly apostrophe" {
  text = each("See Éd. Two.", "Ask gov’t. Staff.")
  expect listed(text) == text
}

test "an abbreviation isn't found in another word, or without its capital" {
  expect listed("Say no. Use No. 5.") == "Say no.|Use No. 5."
  expect listed("Send forms. It is Ann’s. See s. 4.") == "Send forms.|It is Ann’s.|See s. 4."
  expect listed("Ask Prof. Ali.") == "Ask Prof.|Ali."
  expect listed("Is it gas etc.? Yes.") == "Is it gas etc.?|Yes."
}

test "closing marks stay with their sentence" {
  expect listed(`Say "stop." Wait (a day.) **Go.** Now.`)
    == `Say "stop."|Wait (a day.)|**Go.**|Now.`
}

test "a stop before a footnote's mark or a link's target ends its sentence" {
  text = "You must pay.[^1] Then you can go. See [the guide.](/guide) Then go."
  expect lengths(built_in(text)) == [3, 4, 3, 2]
  expect lengths(built_in("Ask the Dept.[1] Then wait.")) == [5]
}

table Tail | text: Str {
  footnote | "[1]"
  caret    | "[^12]"
  longest  | "[^999]"
  linked   | "[3](#note-3)"
  target   | "](/guide)"
  file     | "](https://example.org/form.pdf?a.)"
  bracket  | ")"
  bold     | "**"
  closing  | "”"
}

table Ending   | text: Str     | is_abbreviation: Bool {
  stop         | "pay."        | false
  question     | "pay?"        | false
  exclamation  | "pay!"        | false
  number       | "3.5."        | false
  address      | "gov.uk/pay." | false
  abbreviation | "e.g."        | true
}

type Tails = List<Tail> where 1 <= it.size <= 3

test "marks after a stop are never words, and end a sentence just as a closing bracket does" (
  parts: List<(Ending, Tails, Bool)>,
) {
  var text = "Go", expected: List<Size> = [1]
  for (ending, tails, is_small) in parts {
    // A web address takes in all that touches it, up to a bracket.
    marks = if ending is :address { "[1]" } else { tails.map(each => each.text).join("") }
    text.add(" {ending.text}{marks} {if is_small { "then" } else { "Then" }}")
    expected[expected.size - 1] += 1
    if not ending.is_abbreviation and not is_small { expected.push(0) }
    expected[expected.size - 1] += 1
  }

  expect all_lengths(text) == expected
}

test "a link's target may have a title, or brackets of its own" {
  target = each(`/guide "The guide"`, `/guide "Read it."`, "/form_(2)")
  expect all_lengths("See [the guide.]({target}) Then go.").last() == 2
  expect all_lengths("See [the guide.](/guide then. Go on) now.") == [4, 3]
}

test "other square brackets end nothing, and hold words" {
  mark = each(".[1234]", ".[a]", ".[^a]", ".[1", ".[^^1]", "[1]", ",[^1]")
  expect all_lengths("You pay{mark} Then go.") == [5]
  expect all_lengths("You pay. [1] Then go.") == [2, 3]
}

test "a stop in a link's target doesn't end the sentence that an abbreviation carries on" {
  expect all_lengths("See [forms, e.g.](/guide?a.) Then go.") == [5]
}

test "a footnote after a bracket that closes on a web address's stop isn't a word" {
  expect all_lengths("Pay (at gov.uk/pay.)[1] Then go.") == [3, 2]
}

test "a sentence carries on through a quotation" {
  expect listed(`It says "Stop. Wait." Then go.`) == `It says "Stop. Wait."|Then go.`
  expect listed("It asks ‘Why?’ and waits... then ends.")
    == "It asks ‘Why?’ and waits... then ends."
}

test "every character but spaces is in exactly one sentence" (text: Text) {
  expect unicode.words(
    find(text, quotes.quoted_bytes(text), abbreviations).map(each => each.of(text)).join(" ")
  ) == unicode.words(text)
}
