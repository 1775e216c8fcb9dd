pub const style_file = """
  [sentences]
  max words = 8
  [abbreviations]
  e.g.
  et al.
  [phrases]
  purchase = buy
  purchase price = price
  price point analysis = pricing
  in order to = to
  order to pay = bill
  to pay off = to clear
  e.g. = for example
  shan't = will not
  """

// Lists each warning's kind and words.
pub fn flagged(text: Str) -> Text {
  check(text, style.parse(style_file)).warnings
    .map(each => "{each.kind.name}:{each.span.of(text)}")
    .join("|")
}

// A sentence that's all quotation has a length of 0.
pub fn all_lengths(text: Str) -> List<Size> {
  check(text, style.parse(style_file)).sentences.map(each => each.length)
}

test "a sentence is long only if it passes the limit" {
  expect flagged("One two three four five six seven eight. Nine.") == ""
  expect flagged("Go. One two three four\nfive six seven eight nine.")
    == "long:One two three four\nfive six seven eight nine."
}

test "quoted words aren't flagged or counted" {
  expect flagged(`Select "purchase" to purchase it.`) == "jargon:purchase"
  expect flagged("> Purchase one two three four five six seven eight.") == ""
  expect flagged("It says ‘one two three four five six seven. Purchase it’ here.") == ""
  expect all_lengths(`It says "one two" here. "All quoted."`) == [3, 0]
}

test "a passive is marked unless it's quoted, and warnings are in the text's order" {
  expect flagged("It is sent if you purchase it.") == "passive:is sent|jargon:purchase"
  expect flagged("It says ‘you were told’ and is ‘signed’.") == ""
}

// These texts are built from parts, so their sentences, words and quotations are known.
table Part | text: Str                                  | word_count: Size {
  in_order | "in order"                                 | 2
  to       | "to"                                       | 1
  pay      | "PAY"                                      | 1
  pay_off  | "pay off"                                  | 2
  purchase | "Purchase"                                 | 1
  price    | "price"                                    | 1
  analysis | "point analysis"                           | 2
  decimal  | "3.5"                                      | 1
  authors  | "et al."                                   | 2
  quoted   | "“purchase it. Say “pay” in order to pay”" | 0
}

table Gap  | text: Str {
  space    | " "
  no_break | "\u{a0}"
  wrap     | "\n  "
}

table Break | text: Str {
  space     | " "
  paragraph | "\n\n"
  item      | "\n12. "
  quote     | "\n> Purchase it in order to pay a b c d e f g.\n"
}

type Parts = List<Part> where it.size <= 8

const listed: List<Text> = [
  "purchase",
  "purchase price",
  "price point analysis",
  "in order to",
  "order to pay",
  "to pay off",
]

// Takes the longest phrase that's left, again and again. The sentence is in lower case.
fn model_jargon(sentence: Str) -> List<Span> {
  var taken = List<Span>()
  for phrase_size in reverse 1..30 {
    for start in 0..sentence.size - phrase_size {
      place = Span { start, end: start + phrase_size }
      if listed.any(phrase => phrase.bytes == sentence.bytes[start..place.end])
          and taken.all(other => other.end <= place.start or place.end <= other.start) {
        taken.push(place)
      }
    }
  }

  taken.sorted_by(each => each.start)
}

test "a whole text has just the sentences and warnings that it was built with" (
  sentences: List<(Parts, Gap, Break)>,
) {
  var text = "", expected_lengths = List<Size>(), expected = List<Text>()
  for (parts, gap, after) in sentences {
    sentence = "Go {parts.map(part => "{part.text} ").join("")}now."
    text.add("{sentence.replace(" ", gap.text)}{after.text}")

    length = 2 + parts.sum(part => part.word_count)
    expected_lengths.push(length)
    if length > 8 { expected.push("long:{sentence}") }
    unquoted = sentence.replace(Part.quoted.text, "?".repeat(Part.quoted.text.size)).lower_ascii()
    for place in model_jargon(unquoted) { expected.push("jargon:{place.of(sentence)}") }
  }

  expect all_lengths(text) == expected_lengths
  expect words.on_one_line(flagged(text)) == expected.join("|")
}

const pieces: List<Text> = [
  "\n", "\n\n", "\n\n", " ", ". ", "\"", "- ", "> ", "# ", "purchase", "is sent", "e.g. ",
  "a b c d e é ", "|", "\n| ", "\\", "(a) ",
]

fn joined(picks: [u8]) -> Text {
  picks.first_items(30).map(pick => pieces[pick % pieces.size]).join("")
}

test "checking only around a change gives the same as checking everything" (
  head: List<u8>,
  removed: List<u8>,
  inserted: List<u8>,
  tail: List<u8>,
) {
  house = style.parse(style_file)
  var text = joined(head) + joined(removed) + joined(tail)
  start = joined(head).size
  change = Change {
    removed: Span { start, end: start + joined(removed).size },
    inserted: joined(inserted),
  }

  before = check(text, house)
  change.apply(edit text)
  expect before.after(change, text, house) == check(text, house)
}
