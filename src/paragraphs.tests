fn listed(text: Str) -> Text { find(text).map(each => each.of(text).trim()).join("|") }

test "a blank line ends a paragraph, and a line break doesn't" {
  expect listed("One\ntwo\n \t\nThree\n") == "One\ntwo|Three"
  expect listed("") == ""
}

test "a heading and each list item stand alone" {
  expect listed("## Apply\nBring:\n- a photo\n  of you\n* a bill\n12. Sign\n  3) Post")
    == "## Apply|Bring:|a photo\n  of you|a bill|Sign|Post"
}

test "a number that starts a line isn't always a list's" {
  expect listed("It began in\n2024. It pays\n3.5 times\n-2 more")
    == "It began in\n2024. It pays\n3.5 times\n-2 more"
}

test "a block quote is left out" {
  expect listed("It says:\n> one\n>two\nSo apply.") == "It says:|So apply."
}
