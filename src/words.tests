fn listed(text: Str) -> Text { find(text).map(word => word.of(text)).join("|") }

test "punctuation separates words" {
  expect listed("Apply (today), and/or wait—please.") == "Apply|today|and|or|wait|please"
  expect listed(" - ... ") == ""
}

test "a name, a number or a contraction is one word" {
  expect listed("GOV.UK won’t pay £1,250.50 at 9:30") == "GOV.UK|won’t|pay|1,250.50|at|9:30"
  expect listed("self-employed, help@example.org.") == "self-employed|help@example.org"
  expect listed("Môn cafe\u{301}s") == "Môn|cafe\u{301}s"
}

test "a web address is one word, and a link's target is none" {
  expect listed("See https://example.org/a/b?c=d.") == "See|https://example.org/a/b?c=d"
  expect listed("(www.example.org/pay) now") == "www.example.org/pay|now"
  expect listed("[Pay online](/pay/online) now") == "Pay|online|now"
}

test "a key ignores capitals, spacing and punctuation" {
  expect key("Don’t  WAIT,\nÉric!") == "don't wait éric"
  expect key("do not wait") != key("donot wait")
}

test "words are in order, and none is empty" (text: Text) {
  var end = 0
  for word in find(text) {
    expect end <= word.start < word.end <= text.size
    end = word.end
  }
}
