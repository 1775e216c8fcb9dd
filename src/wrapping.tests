import ./helpers { Gap, place_of }

fn wrapped_at(text: Str, at: Size) -> Text {
  var after: Text = text
  (rewrap(text, at) else panic("there's a paragraph")).change.apply(edit after)
  after
}

// Returns the text after it's rewrapped at the first occurrence of `wording`.
fn wrapped(text: Str, wording: Str = "") -> Text { wrapped_at(text, place_of(text, wording).start) }

test "a list item is rewrapped by itself, and its lines start under its first word" {
  long = "  (a) Tell us if you go into hospital, move to a care home or leave the"
  rest = "country for more than four weeks."
  once = wrapped("You must:\n{long} {rest}\n  (b) Keep your\nletters.", "Tell")
  expect once == "You must:\n{long}\n      {rest}\n  (b) Keep your\nletters."
  expect wrapped(once, each("letters", "  (b)"))
    == "You must:\n{long}\n      {rest}\n  (b) Keep your letters."
}

test "a line has up to 72 characters, however many bytes they take" {
  middle = "if you run a {each("café", "cafe\u{301}")}, and you can pay it online or"
  expect wrapped("The fee is £7.50 {middle} by post today.")
    == "The fee is £7.50 {middle} by post\ntoday."
  expect wrapped("The fee is £72.50 {middle} by post today.")
    == "The fee is £72.50 {middle} by\npost today."
  expect wrapped("The fee is £72.50 {middle} by\u{a0}post today.")
    == "The fee is £72.50 {middle}\nby\u{a0}post today."
}

const travel =
  "You can get help with the cost of travel to work if you are self-employed or on a low income."

const address = "https://www.gov.uk/government/publications/carers-allowance-claim-form/notes"

test "a hyphenated word and a web address are never broken" {
  expect wrapped(travel) == travel.replace("are ", "are\n")
  expect wrapped("Read {address} before you start.") == "Read\n{address}\nbefore you start."
  expect wrapped("- {address} now") == "- {address}\n  now"
}

test "the first line keeps its indent and marker, where a tab or a bullet is one character" {
  (lead, indent) = each(("\t", 1), ("  ", 2), ("•  ", 3), ("\t1.\t", 4), ("1.2.3. \t", 8))
  filler = "x".repeat(70 - indent)
  expect wrapped("{lead}{filler} \t y\tz  \n") == "{lead}{filler} y\n{" ".repeat(indent)}z\n"
}

test "a marker's words join it from the next line" {
  expect wrapped("12. \n  Sign\nit.") == "12. Sign it."
}

test "only prose and list items are rewrapped" {
  text = each(
    "## {travel}",
    "> {travel}",
    "| {travel}",
    "{travel}\n=====",
    "Two\nlines\n---",
    "",
    " \t",
    "* * *",
    "12. ",
    "12. \n**",
  )
  for at in 0..=text.size { expect rewrap(text, at) is none }
}

test "a paragraph reaches from the start of its first line to the end of its last" {
  text = "# A\n b\nc \n\n- d\n---"
  expect List
      .filled_by(text.size + 1, at => if rewrap(text, at) is none { "." } else { "x" })
      .join("")
    == "....xxxxxx.xxxx...."
}

// It's 72 characters long.
const full_line = "{"word ".repeat(13)}and see"

test "a word that would start something new takes the word before it down too" {
  word = each("-", "*", "+", "•", "12.", "1.2.", "(a)", "ii)", "#", ">", ">5", "|")
  rest = "{word}{each(" more", "")}"
  expect wrapped("{full_line} {rest}") == "{full_line.trim_suffix(" see")}\nsee {rest}"
}

test "a last line isn't made into a rule, or a heading's underline" {
  word = each("-", "---", "=", "* * *")
  expect wrapped("{full_line} {word}") == "{full_line.trim_suffix(" see")}\nsee {word}"
}

test "a word that's harmless at the start of a line is put there" {
  rest = each("2024.", "2024. Then", "-2 more", "-- more", "#3 more")
  expect wrapped("{full_line} {rest}") == "{full_line}\n{rest}"
}

test "a line is left too long sooner than start a list, or be a rule" {
  expect wrapped("{address} - see it") == "{address} -\nsee it"
  expect wrapped("{address} 18.") == "{address} 18."
  expect wrapped("** {address} now") == "** {address}\nnow"
  expect wrapped("- ** {address} now") == "- ** {address}\n  now"
}

test "joining lines doesn't make a list item or a heading" {
  lead = each("12.\n", "#\n", "1.\n(a)\n")
  expect wrapped("{lead}Sign\nit.") == "{lead}Sign it."
}

table Lead | text: Str | width: Size {
  flush    | ""        | 0
  indented | " \t"     | 2
  bullet   | "• "      | 2
  lettered | "  (a)  " | 7
}

table Word | text: Str                        | width: Size {
  short    | "I"                              | 1
  accented | "cafe\u{301}"                    | 4
  joined   | "by\u{a0}post."                  | 8
  hyphened | "self-employed"                  | 13
  long     | "gov.uk/government/publications" | 30
  too_long | "https://www.gov.uk/government/publications/carers-allowance-claim-form/notes" | 76
  dash     | "-"                              | 1
  stars    | "**"                             | 2
  number   | "12."                            | 3
  hash     | "#"                              | 1
  greater  | ">"                              | 1
  bar      | "|"                              | 1
}

// The plain rule fills each line up to 72 characters, and knows nothing of markers.
fn plainly_wrapped(lead: Lead, all: [Word]) -> Text {
  var text = "{lead.text}{all[0].text}", used = lead.width + all[0].width
  for word in all[1..] {
    if used + 1 + word.width <= 72 {
      text.add(" {word.text}")
      used += 1 + word.width
    } else {
      text.add("\n{" ".repeat(lead.width)}{word.text}")
      used = lead.width + word.width
    }
  }

  text
}

// The kind of each paragraph, and its words without any marker.
fn outline(text: Str) -> List<(Line, Text)> {
  paragraphs.find(text).map(place => {
    line = text[(text[..place.start].find_last('\n') else -1) + 1..].cut('\n').0
    (classify(line), place.of(text).words().list().join(" "))
  })
}

test "a paragraph stays one, and is wrapped as the plain rule says unless that would change it" (
  lead: Lead,
  first: Word,
  rest: List<(Gap, Word)>,
) {
  // A gap that would end the paragraph is made a space.
  var paragraph = "{lead.text}{first.text}", all: List<Word> = [first]
  for (gap, word) in rest {
    is_safe = outline("{paragraph}{gap.text}{word.text} x") is [only] and only.1.ends_with("x")
    paragraph.add("{if is_safe { gap.text } else { " " }}{word.text}")
    all.push(word)
  }

  (head, tail) = ("Left  as\nit is.\n\n", "\n- So  is\nthis.")
  text = "{head}{paragraph}{tail}"
  is_running = classify(paragraph.cut('\n').0) is :prose | :list_item(_)
    and not outline(paragraph)[0].1.is_empty()
  expect (rewrap(text, head.size) is not none) == is_running
  if not is_running { return }

  after = wrapped_at(text, head.size)
  expect after.starts_with(head) and after.ends_with(tail) and outline(after) == outline(text)
  expect after.words().list() == text.words().list() and wrapped_at(after, head.size) == after

  // Typing on at the end does just what it would have done before.
  expect outline("{after.trim_suffix(tail)} more") == outline("{head}{paragraph} more")

  plain = plainly_wrapped(lead, all)
  if outline(plain) is [(_, kept)]
      and kept == all.map(word => word.text).join(" ")
      and outline(plain) == outline(paragraph)
      and outline("{plain} more") == outline("{paragraph} more") {
    expect after == "{head}{plain}{tail}"
  }
}
