fn listed(text: Str) -> Text {
  house = style.parse("[participles]\nsmitten\n[not passive]\nretired")
  find(text, words.find(text), house).map(each => each.of(text)).join("|")
}

test "a form of be and a participle are a likely passive" {
  expect listed("Forms ARE checked and a letter will be sent.") == "ARE checked|be sent"
  expect listed("It has been agreed, and is being\nwritten.") == "been agreed|being\nwritten"
  expect listed("You’re told if it isn't **paid**.") == "You’re told|isn't **paid"
}

test "adverbs can come between them, and so can a question's subject" {
  expect listed("It is not usually refunded.") == "is not usually refunded"
  expect listed("Were you told?") == "Were you told"
  expect listed("The reason is you moved.") == ""
}

test "an active verb or an adjective isn't marked" {
  expect listed("We sent it, and you have paid.") == ""
  expect listed("It is red and is indeed open.") == ""
  expect listed("This is a signed form.") == ""
  expect listed("Whatever it is, signed forms count.") == ""
}

test "the house style adds participles and excuses words" {
  expect listed("He is smitten and is retired.") == "is smitten"
}
