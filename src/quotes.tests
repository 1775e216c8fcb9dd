// Returns only the quoted characters, with | between the quotations.
fn quoted(text: Str) -> Text {
  flags = quoted_bytes(text)
  var shown = ""
  for (at, char) in unicode.char_indices(text) {
    if not flags[at] { continue }
    if not shown.is_empty() and not flags[at - 1] { shown.add("|") }
    shown.push_char(char)
  }

  shown
}

test "double and single marks, straight or curly, make a quotation" {
  expect quoted(`Say "one", “two”, 'three' or ‘four’.`) == `"one"|“two”|'three'|‘four’`
  expect quoted(`It says ("...and so on") or "stop. "`) == `"...and so on"|"stop. "`
}

test "one quotation can hold another" {
  expect quoted(`Ann said "tick 'yes' now" today.`) == `"tick 'yes' now"`
  expect quoted(`Ann said ‘tick “yes” now’ today.`) == `‘tick “yes” now’`
}

test "an apostrophe or an inch mark isn't a quotation mark" {
  expect quoted("Don't use the claimants' names, it’s rude.") == ""
  expect quoted("In the '90s the claimants' rights grew.") == ""
  expect quoted(`Use a 5" nail or a 6" one.`) == ""
  expect quoted("Tick ‘I don’t know’ here.") == "‘I don’t know’"
}

test "a plural possessive closes a quotation only if nothing clearer does" {
  expect quoted("Tick 'my parents' home' here.") == "'my parents' home'"
  expect quoted("Tick 'benefits' on your parents' form.") == "'benefits'"
  expect quoted("Tick 'benefits' or 'tax'.") == "'benefits'|'tax'"
}

test "a mark that's never closed hides nothing" {
  expect quoted(`Say "one and so on.`) == ""
  expect quoted(`Say "one and then "two".`) == `"two"`
}
