fn listed(text: Str) -> Text { find(text).map(word => word.of(text)).join("|") }

test "punctuation separates words" {
  expect listed("Apply (today), and/or wait—please.") == "Apply|today|and|or|wait|please"
  expect listed(" - ... ") == ""
}

test "a name, a number or a contraction is one word" {
  expect listed("GOV.UK won’t pay £1,250.50 at 9:30") == "GOV.UK|won’t|pay|1,250.50|at|9:30"
  expect listed("self-employed, help@example.org.") == "self-employed|help@example.org"
  expect listed("Môn cafe\u{301}s") == "Môn|cafe\u{301}s"
}

test "a web address is one word, and a link's target is none" {
  expect listed("See https://example.org/a/b?c=d.") == "See|https://example.org/a/b?c=d"
  expect listed("(www.example.org/pay) now") == "www.example.org/pay|now"
  expect listed("[Pay online](/pay/online) now") == "Pay|online|now"
}

test "a key ignores capitals, spacing and punctuation" {
  expect key("Don’t  WAIT,\nÉric!") == "don't wait éric"
  expect key("do not wait") != key("donot wait")
  expect key("का") != key("की")
}

test "words are in order, and none is empty" (text: Text) {
  var end = 0
  for word in find(text) {
    expect end <= word.start < word.end <= text.size
    end = word.end
  }
}

const vocabulary: List<Text> = ["a", "b", "ab", "café", "cafe", "don't", "1.5", "15", "का", "की"]
const gaps: List<Text> = [" ", "  ", ", ", "\n", "\u{a0}", "—", " (", "** "]

type Picks = List<(u8, u8, Bool)> where it.size <= 3

fn picked_words(picks: Picks) -> List<Text> {
  picks.map(((word, _, _)) => vocabulary[word % vocabulary.size])
}

fn written(picks: Picks) -> Text {
  var text = ""
  for index, word in picked_words(picks) {
    (_, gap, is_loud) = picks[index]
    text.add(if is_loud { unicode.upper(word).replace("'", "’") } else { word })
    text.add(gaps[gap % gaps.size])
  }

  text
}

test "texts have the same key just if they were built from the same words" (
  one: Picks,
  other: Picks,
) {
  expect folded_words(written(one)) == picked_words(one)
  expect (key(written(one)) == key(written(other))) == (picked_words(one) == picked_words(other))
}

table Scheme | text: Str {
  bare       | ""
  www        | "www."
  loud       | "WWW."
  secure     | "https://"
}

table Host | text: Str {
  short    | "gov.uk"
  loud     | "GOV.UK"
  long     | "tax-2.service.example.org"
}

table Step | text: Str {
  word     | "/notify"
  slug     | "/pay-online"
  query    | "/find?q=a&b=c"
  anchor   | "/guide#part"
}

test "a web address is one word, however it's written" (
  scheme: Scheme,
  host: Host,
  steps: List<Step>,
  is_in_brackets: Bool,
) {
  address = "{scheme.text}{host.text}{steps.map(each => each.text).join("")}"
  text = if is_in_brackets { "See ({address}) now" } else { "See {address}, now" }
  expect listed(text) == "See|{address}|now"
}

test "a slash after anything else separates words" {
  expect listed("£2.50/hour, 9a.m/p.m, yes/no") == "2.50|hour|9a.m|p.m|yes|no"
}

// The hyphens that Unicode has for joining words. The last only shows where a line breaks.
test "any hyphen joins two words, and those that show are all the same letter" {
  hyphen = each("-", "\u{2010}", "\u{2011}", "\u{ad}")
  word = "{each(vocabulary)}{hyphen}{each(vocabulary)}"
  expect listed("so {word}{hyphen} on") == "so|{word}|on"
  if hyphen != "\u{ad}" { expect key(word) == word.replace(hyphen, "-") }
}

test "a replacement is all capitals only for two or more letters that all are" {
  (original, expected) = each(
    ("OK", "CAFÉ FAQ"),
    ("E.G.", "CAFÉ FAQ"),
    ("ÉTÉ\n2027", "CAFÉ FAQ"),
    ("X", "Café FAQ"),
    ("P45", "Café FAQ"),
    ("PRIOR to", "Café FAQ"),
    ("FAQs", "Café FAQ"),
    ("pRIOR TO", "café FAQ"),
    ("24/7", "café FAQ"),
    ("申請", "café FAQ"),
  )
  expect with_capitals_of(original, "café FAQ") == expected
}
