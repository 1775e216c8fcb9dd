pub const style_file = """
  [sentences]
  max words = 8
  [abbreviations]
  e.g.
  et al.
  [phrases]
  purchase = buy
  purchase price = price
  price point analysis = pricing
  in order to = to
  order to pay = bill
  to pay off = to clear
  e.g. = for example
  shan't = will not
  """

// Lists each warning's kind and words.
pub fn flagged(text: Str) -> Text {
  check(text, style.parse(style_file)).warnings
    .map(each => "{each.kind.name}:{each.span.of(text)}")
    .join("|")
}

// A sentence that's all quotation has a length of 0.
pub fn all_lengths(text: Str) -> List<Size> {
  check(text, style.parse(style_file)).sentences.map(each => each.length)
}

test "a sentence is long only if it passes the limit" {
  expect flagged("One two three four five six seven eight. Nine.") == ""
  expect flagged("Go. One two three four\nfive six seven eight nine.")
    == "long:One two three four\nfive six seven eight nine."
}

test "a phrase matches whole words, whatever their case and spacing" {
  expect flagged("PURCHASE it In  order\nto win.") == "jargon:PURCHASE|jargon:In  order\nto"
  expect flagged("You shan’t, e.g. here.") == "jargon:shan’t|jargon:e.g."
  expect flagged("Repurchase purchases in order today.") == ""
  expect flagged("Put them in order, to win. In order. To win.") == ""
  expect flagged("See https://example.org/purchase now.") == ""
}

test "a phrase isn't found in a short web address, or after a non-breaking hyphen" {
  expect flagged(each("Go to gov.uk/purchase now.", "You can re\u{2011}purchase it.")) == ""
}

test "the longest of overlapping phrases wins, wherever it starts" {
  expect flagged("The purchase price rose.") == "jargon:purchase price"
  expect flagged("Work in order to pay.") == "jargon:order to pay"
  expect flagged("Work in      order to pay.") == "jargon:order to pay"
}

test "a phrase that only overlaps a loser is still marked" {
  expect flagged("A purchase price point analysis.")
    == "jargon:purchase|jargon:price point analysis"
}

test "of two that are as long, the first wins" {
  house = style.parse("[phrases]\nbb cc\naa bb")
  expect check("aa bb cc", house).warnings.map(each => each.span) == [Span { start: 0, end: 5 }]
}

test "quoted words aren't flagged or counted" {
  expect flagged(`Select "purchase" to purchase it.`) == "jargon:purchase"
  expect flagged("> Purchase one two three four five six seven eight.") == ""
  expect flagged("It says ‘one two three four five six seven. Purchase it’ here.") == ""
  expect all_lengths(`It says "one two" here. "All quoted."`) == [3, 0]
}

test "a quotation doesn't run into the next paragraph" {
  expect flagged("Say \"purchase.\n\nPurchase it\" now.") == "jargon:purchase|jargon:Purchase"
}

test "a passive is marked unless it's quoted, and warnings are in the text's order" {
  expect flagged("It is sent if you purchase it.") == "passive:is sent|jargon:purchase"
  expect flagged("It says ‘you were told’ and is ‘signed’.") == ""
}

// These texts are built from parts, so their sentences, words and quotations are known.
table Part | text: Str                                  | word_count: Size {
  in_order | "in order"                                 | 2
  to       | "to"                                       | 1
  pay      | "PAY"                                      | 1
  pay_off  | "pay off"                                  | 2
  purchase | "Purchase"                                 | 1
  price    | "price"                                    | 1
  analysis | "point analysis"                           | 2
  decimal  | "3.5"                                      | 1
  authors  | "et al."                                   | 2
  quoted   | "“purchase it. Say “pay” in order to pay”" | 0
}

table Gap  | text: Str {
  space    | " "
  no_break | "\u{a0}"
  wrap     | "\n  "
}

table Break | text: Str {
  space     | " "
  paragraph | "\n\n"
  item      | "\n12. "
  quote     | "\n> Purchase it in order to pay a b c d e f g.\n"
}

type Parts = List<Part> where it.size <= 8

const listed: List<Text> = [
  "purchase",
  "purchase price",
  "price point analysis",
  "in order to",
  "order to pay",
  "to pay off",
]

// Takes the longest phrase that's left, again and again. The sentence is in lower case.
fn model_jargon(sentence: Str) -> List<Span> {
  var taken = List<Span>()
  for phrase_size in reverse 1..30 {
    for start in 0..sentence.size - phrase_size {
      place = Span { start, end: start + phrase_size }
      if listed.any(phrase => phrase.bytes == sentence.bytes[start..place.end])
          and taken.all(other => other.end <= place.start or place.end <= other.start) {
        taken.push(place)
      }
    }
  }

  taken.sorted_by(each => each.start)
}

test "a whole text has just the sentences and warnings that it was built with" (
  sentences: List<(Parts, Gap, Break)>,
) {
  var text = "", expected_lengths = List<Size>(), expected = List<Text>()
  for (parts, gap, after) in sentences {
    sentence = "Go {parts.map(part => "{part.text} ").join("")}now."
    text.add("{sentence.replace(" ", gap.text)}{after.text}")

    length = 2 + parts.sum(part => part.word_count)
    expected_lengths.push(length)
    if length > 8 { expected.push("long:{sentence}") }
    unquoted = sentence.replace(Part.quoted.text, "?".repeat(Part.quoted.text.size)).lower_ascii()
    for place in model_jargon(unquoted) { expected.push("jargon:{place.of(sentence)}") }
  }

  expect all_lengths(text) == expected_lengths
  expect words.on_one_line(flagged(text)) == expected.join("|")
}

const pieces: List<Text> = [
  "\n", "\n\n", "\n\n", " ", ". ", "\"", "- ", "> ", "# ", "purchase", "is sent", "e.g. ",
  "a b c d e é ", "|", "\n| ", "\\", "(a) ",
]

fn joined(picks: [u8]) -> Text {
  picks.first_items(30).map(pick => pieces[pick % pieces.size]).join("")
}

test "checking only around a change gives the same as checking everything" (
  head: List<u8>,
  removed: List<u8>,
  inserted: List<u8>,
  tail: List<u8>,
) {
  house = style.parse(style_file)
  var text = joined(head) + joined(removed) + joined(tail)
  start = joined(head).size
  change = Change {
    removed: Span { start, end: start + joined(removed).size },
    inserted: joined(inserted),
  }

  before = check(text, house)
  change.apply(edit text)
  expect before.after(change, text, house) == check(text, house)
}

// A quotation can run into or out of a block that `is_running`, but not past something else that's
// above it.
table Block    | before: Str | after: Str   | is_running: Bool | has_something_above: Bool {
  paragraph    | "\n"        | ""           | true             | false
  spaced       | "\n \n\n  " | ""           | true             | false
  wrapped      | "\n"        | "\nthen"     | true             | false
  bullet       | "- "        | ""           | true             | false
  lettered     | "  (a)\t"   | ""           | true             | false
  ruled_item   | "1. "       | "\n---"      | true             | false
  below_rule   | "\n* * *\n" | "\n___"      | true             | false
  below_quote  | "> So.\n"   | ""           | true             | true
  below_dashes | "|---|\n"   | ""           | true             | true
  below_bars   | "||\n"      | ""           | true             | true
  heading      | "# "        | ""           | false            | false
  numbered     | "## 2.1. "  | ""           | false            | false
  underlined   | "\n"        | "\nthen\n==" | false            | false
  dashed       | "\n"        | "\n --- "    | false            | false
  cell         | "| "        | " |"         | false            | false
  bare_cell    | "|"         | ""           | false            | false
}

// A block has "purchase" three times. It may have an opening mark before the first, a closing mark
// after that, and an opening mark before the last.
data Quoting { block: Block?, starts: Bool, closes: Bool, opens: Bool, is_curly: Bool }

fn Quoting.layout(self) -> Block { @block else :paragraph }

fn Quoting.text(self) -> Text {
  (opening, closing) = if @is_curly { ("“", "”") } else { ("\"", "\"") }
  first = "{if @starts { opening } else { "" }}purchase.{if @closes { closing } else { "" }}"
  "{@layout().before}{first} Purchase {if @opens { opening } else { "" }}purchase{@layout().after}\n"
}

// Says of each "purchase" whether it's quoted.
fn model_quoted(blocks: [Quoting]) -> List<Bool> {
  var quoted = List.filled(blocks.size * 3, false), open = List<Size>()
  for index, each in blocks {
    layout = each.layout()
    if not each.starts or not layout.is_running or layout.has_something_above { open.clear() }
    if each.starts and open.is_empty() { open.push(index * 3) }
    if each.closes and open.pop() is some(first) { quoted[first..=index * 3].fill(true) }
    if each.opens { open.push(index * 3 + 2) }
    if not layout.is_running { open.clear() }
  }

  quoted
}

fn written_out(blocks: [Quoting]) -> Text { blocks.map(each => each.text()).join("") }

test "just the words between an opening mark and its own closing mark are exempt" (
  blocks: List<Quoting>,
) {
  text = written_out(blocks)
  marked = check(text, style.parse(style_file)).warnings.map(each => each.span.start)
  expect text.lower_ascii().find_all_bytes("purchase").map(at => not marked.has(at))
    == model_quoted(blocks)
}

test "any change to a run of quotations gives the same as checking everything" (
  blocks: List<Quoting>,
  edits: List<(u16, u8, u8)>,
) {
  house = style.parse(style_file)
  var text = written_out(blocks.first_items(8)), found = check(text, house)
  typed = ["", "", "“", "”", "\"", "x", "\n", "\n\n", "\n\n“", "# ", "|", "\n--", "> "]
  for (place, size, pick) in edits.first_items(8) {
    chars = text.char_list().map(char => char.utf8_size())
    from = place % (chars.size + 1)
    removed = Span { start: chars[..from].sum(), end: chars.first_items(from + size % 4).sum() }
    change = Change { removed, inserted: typed[pick % typed.size] }
    change.apply(edit text)
    found = found.after(change, text, house)
    expect found == check(text, house)
  }
}

test "single marks don't carry a quotation on, and nor does a mark that isn't an opening one" {
  text = each(
    "‘Purchase it.\n\n‘Go.’",
    "'Purchase it.\n\n'Go.'",
    "‘Purchase it.\n\n“Go.”",
    "“Purchase it.\n\n‘Go.’",
    "“Purchase it.\n\n” Go.”",
    "\"Purchase it.\n\n\" Go.\"",
    "“Purchase it.\n\nSo “go.”",
  )
  expect flagged(text) == "jargon:Purchase"
}

test "a long quotation can hold others, and inch marks, and end in a number" {
  text = each(
    "“Purchase it.\n\n“Say “go” to purchase it.\n\n“Say \"box 5\" to purchase it.”",
    "“Purchase “it.\n\n“Go” and purchase it.”",
    "“Use a 5\" nail, type \"*\" and purchase it.\n\n“Go.”",
    "\"Purchase it.\n\n\"Purchase it in 2027\"",
  )
  expect flagged("{text} Purchase it.") == "jargon:Purchase"
}

test "a quotation that has closed at a number isn't carried on" {
  text = each("Tick \"box 5\"", "Say “tick \"box 5\" now”")
  expect flagged("{text} to purchase it.\n\n\"Go.\"") == "jargon:purchase"
}
