import ./findings { check, flagged }
import ./helpers { built_in, marks, six_sentences, styled }
import ./style

test "a phrase matches whole words, whatever their case and spacing" {
  expect flagged("PURCHASE it In  order\nto win.") == "jargon:PURCHASE|jargon:In  order\nto"
  expect flagged("You shan’t, e.g. here.") == "jargon:shan’t|jargon:e.g."
  expect flagged("Repurchase purchases in order today.") == ""
  expect flagged("Put them in order, to win. In order. To win.") == ""
  expect flagged("See https://example.org/purchase now.") == ""
}

test "a phrase isn't found in a short web address, or after a non-breaking hyphen" {
  expect flagged(each("Go to gov.uk/purchase now.", "You can re\u{2011}purchase it.")) == ""
}

test "the longest of overlapping phrases wins, wherever it starts" {
  expect flagged("The purchase price rose.") == "jargon:purchase price"
  expect flagged("Work in order to pay.") == "jargon:order to pay"
  expect flagged("Work in      order to pay.") == "jargon:order to pay"
}

test "a phrase that only overlaps a loser is still marked" {
  expect flagged("A purchase price point analysis.")
    == "jargon:purchase|jargon:price point analysis"
}

test "of two that are as long, the first wins" {
  house = style.parse("[phrases]\nbb cc\naa bb")
  expect check("aa bb cc", house).warnings.map(each => each.span) == [Span { start: 0, end: 5 }]
}

test "a phrase is marked in each form of its verb, unless it's quoted" {
  expect marks(built_in(six_sentences))
    == "commencing|submitted an application|resides|utilises|ascertained"
}

test "a style with no verbs marks only what it lists" {
  expect marks(styled("We submitted it. Submit it.", "[phrases]\nsubmit = send")) == "Submit"
}

test "a phrase is as long as the form that's used" {
  phrases = "[phrases]\ncommence work = start\nwork placement = job"
  verbs = "[verbs]\ncommence, commences, commencing, commenced\nstart, starts, starting, started"
  (text, expected) = each(
    ("commence work placement", "work placement"),
    ("commencing work placement", "commencing work"),
    ("commenced work placement", "commenced work"),
  )
  expect marks(styled(text, each("{phrases}\n{verbs}", "{verbs}\n{phrases}"))) == expected
}
