fn listed(text: Str) -> Text { find(text).map(word => word.of(text)).join("|") }

test "punctuation separates words" {
  expect listed("Apply (today), and/or wait—please.") == "Apply|today|and|or|wait|please"
  expect listed(" - ... ") == ""
}

test "a name, a number or a contraction is one word" {
  expect listed("GOV.UK won’t pay £1,250.50 at 9:30") == "GOV.UK|won’t|pay|1,250.50|at|9:30"
  expect listed("self-employed, help@example.org.") == "self-employed|help@example.org"
  expect listed("Môn cafe\u{301}s") == "Môn|cafe\u{301}s"
}

test "a web address is one word, and a link's target is none" {
  expect listed("See https://example.org/a/b?c=d.") == "See|https://example.org/a/b?c=d"
  expect listed("(www.example.org/pay) now") == "www.example.org/pay|now"
  expect listed("[Pay online](/pay/online) now") == "Pay|online|now"
}

test "a key ignores capitals, spacing and punctuation" {
  expect key("Don’t  WAIT,\nÉric!") == "don't wait éric"
  expect key("do not wait") != key("donot wait")
  expect key("का") != key("की")
}

test "words are in order, and none is empty" (text: Text) {
  var end = 0
  for word in find(text) {
    expect end <= word.start < word.end <= text.size
    end = word.end
  }
}

const vocabulary: List<Text> = ["a", "b", "ab", "café", "cafe", "don't", "1.5", "15", "का", "की"]
const gaps: List<Text> = [" ", "  ", ", ", "\n", "\u{a0}", "—", " (", "** "]

type Picks = List<(u8, u8, Bool)> where it.size <= 3

fn picked_words(picks: Picks) -> List<Text> {
  picks.map(((word, _, _)) => vocabulary[word % vocabulary.size])
}

fn written(picks: Picks) -> Text {
  var text = ""
  for index, word in picked_words(picks) {
    (_, gap, is_loud) = picks[index]
    text.add(if is_loud { unicode.upper(word).replace("'", "’") } else { word })
    text.add(gaps[gap % gaps.size])
  }

  text
}

test "texts have the same key just if they were built from the same words" (
  one: Picks,
  other: Picks,
) {
  expect folded_words(written(one)) == picked_words(one)
  expect (key(written(one)) == key(written(other))) == (picked_words(one) == picked_words(other))
}
