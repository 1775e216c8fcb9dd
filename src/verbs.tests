fn forms_of(phrase: Str, take verb: Verb) -> Text {
  var listed = Verbs.new()
  expect listed.add(verb)
  Form.all.map(form => listed.in_form(phrase, form) else "-").join("|")
}

const begin: Verb = ["begin", "begins", "beginning", "began", "begun"]

test "only a phrase's first word changes its form" {
  expect forms_of("begin to begin", begin)
    == "begin to begin|begins to begin|beginning to begin|began to begin|begun to begin"
  expect forms_of("*begin*, then", begin).ends_with("|*begun*, then")
}

test "a phrase that doesn't start with a plain form has no others" {
  phrase = each("to begin", "beginner", "begins", "begin-again", "&", "")
  expect forms_of(phrase, begin) == "{phrase}|-|-|-|-"
}

test "a phrase keeps its capitals in each form" {
  expect forms_of("Begin", begin) == "Begin|Begins|Beginning|Began|Begun"
  expect forms_of("OK it", ["OK", "OKs", "OKing", "OKed", "OKed"]).ends_with("|OKed it")
  expect forms_of("get", ["Get", "Gets", "GETTING", "Got", "Got"]) == "get|gets|getting|got|got"
}
