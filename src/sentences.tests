import ./quotes

const abbreviations: List<Text> = [
  "e.g.", "etc.", "p.m.", "Dr.", "No.", "et al.", "s.", "éd.", "gov't.",
]

fn listed(text: Str) -> Text {
  find(text, quotes.quoted_bytes(text), abbreviations).map(each => each.of(text)).join("|")
}

test "a stop and a space end a sentence, and so does the paragraph's end" {
  expect listed(" Apply now.  Are you sure?!\nYes!\u{a0}go on ")
    == "Apply now.|Are you sure?!|Yes!|go on"
  expect listed("Go to GOV.UK. Sign in.") == "Go to GOV.UK.|Sign in."
  expect listed("  ") == ""
}

test "a decimal point doesn't end a sentence" {
  expect listed("Pay £3.50 or .75 of it. It is 2. 5 is more.")
    == "Pay £3.50 or .75 of it.|It is 2.|5 is more."
}

test "a listed abbreviation doesn't end a sentence, even before a capital" {
  text = each(
    "See Dr. Jones today.",
    "E.G. Bring ID, e.g. A passport.",
    "Bring bills (gas, water etc.) Post them.",
    "Call by 5p.m. Monday.",
    "Ask ex-Dr. Jones—Dr. Ali is away.",
    "Read Smith et\nal. Then apply.",
  )
  expect listed(text) == text
}

test "a space in an abbreviation stands for any spacing" {
  gap = each("\n  ", " \n\t", "  ", "\u{a0}", "\u{202f}", "\t")
  text = "Read Smith et{gap}al. Then apply."
  expect listed(text) == text
  expect listed("Meet{gap}Al. Then apply.") == "Meet{gap}Al.|Then apply."
  expect listed("Read etal. Then apply.") == "Read etal.|Then apply."
}

test "an abbreviation matches an accented capital, and a curly apostrophe" {
  text = each("See Éd. Two.", "Ask gov’t. Staff.")
  expect listed(text) == text
}

test "an abbreviation isn't found in another word, or without its capital" {
  expect listed("Say no. Use No. 5.") == "Say no.|Use No. 5."
  expect listed("Send forms. It is Ann’s. See s. 4.") == "Send forms.|It is Ann’s.|See s. 4."
  expect listed("Ask Prof. Ali.") == "Ask Prof.|Ali."
  expect listed("Is it gas etc.? Yes.") == "Is it gas etc.?|Yes."
}

test "closing marks stay with their sentence" {
  expect listed(`Say "stop." Wait (a day.) **Go.** Now.`)
    == `Say "stop."|Wait (a day.)|**Go.**|Now.`
}

test "a sentence carries on through a quotation" {
  expect listed(`It says "Stop. Wait." Then go.`) == `It says "Stop. Wait."|Then go.`
  expect listed("It asks ‘Why?’ and waits... then ends.")
    == "It asks ‘Why?’ and waits... then ends."
}

test "every character but spaces is in exactly one sentence" (text: Text) {
  expect unicode.words(
    find(text, quotes.quoted_bytes(text), abbreviations).map(each => each.of(text)).join(" ")
  ) == unicode.words(text)
}
