// Returns the text after it's rewrapped at the first occurrence of `part`.
fn wrapped(text: Str, part: Str = "") -> Text {
  at = text.find_bytes(part) else panic("the text has no {part}")
  var after: Text = text
  (rewrap(text, at) else panic("there's a paragraph")).change.apply(edit after)
  after
}

test "a list item is rewrapped by itself, and its lines start under its first word" {
  long = "  (a) Tell us if you go into hospital, move to a care home or leave the"
  rest = "country for more than four weeks."
  once = wrapped("You must:\n{long} {rest}\n  (b) Keep your\nletters.", "Tell")
  expect once == "You must:\n{long}\n      {rest}\n  (b) Keep your\nletters."
  expect wrapped(once, each("letters", "  (b)"))
    == "You must:\n{long}\n      {rest}\n  (b) Keep your letters."
}

test "a line has up to 72 characters, however many bytes they take" {
  middle = "if you run a {each("café", "cafe\u{301}")}, and you can pay it online or"
  expect wrapped("The fee is £7.50 {middle} by post today.")
    == "The fee is £7.50 {middle} by post\ntoday."
  expect wrapped("The fee is £72.50 {middle} by post today.")
    == "The fee is £72.50 {middle} by\npost today."
  expect wrapped("The fee is £72.50 {middle} by\u{a0}post today.")
    == "The fee is £72.50 {middle}\nby\u{a0}post today."
}

const travel =
  "You can get help with the cost of travel to work if you are self-employed or on a low income."

const address = "https://www.gov.uk/government/publications/carers-allowance-claim-form/notes"

test "a hyphenated word and a web address are never broken" {
  expect wrapped(travel) == travel.replace("are ", "are\n")
  expect wrapped("Read {address} before you start.") == "Read\n{address}\nbefore you start."
  expect wrapped("- {address} now") == "- {address}\n  now"
}

test "the first line keeps its indent and marker, where a tab or a bullet is one character" {
  (lead, indent) = each(("\t", 1), ("  ", 2), ("•  ", 3), ("\t1.\t", 4), ("1.2.3. \t", 8))
  filler = "x".repeat(70 - indent)
  expect wrapped("{lead}{filler} \t y\tz  \n") == "{lead}{filler} y\n{" ".repeat(indent)}z\n"
}

test "a marker's words join it from the next line" {
  expect wrapped("12. \n  Sign\nit.") == "12. Sign it."
}

test "only prose and list items are rewrapped" {
  text = each(
    "## {travel}",
    "> {travel}",
    "| {travel}",
    "{travel}\n=====",
    "Two\nlines\n---",
    "",
    " \t",
    "* * *",
    "12. ",
  )
  for at in 0..=text.size { expect rewrap(text, at) is none }
}

test "a paragraph reaches from the start of its first line to the end of its last" {
  text = "# A\n b\nc \n\n- d\n---"
  expect List
      .filled_by(text.size + 1, at => if rewrap(text, at) is none { "." } else { "x" })
      .join("")
    == "....xxxxxx.xxxx...."
}
