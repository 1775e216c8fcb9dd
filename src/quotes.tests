import unicode
import ./helpers { built_in, lengths, marks }

fn quoted(text: Str) -> Text { shown(text, quoted_bytes(text)) }

// Returns only the quoted characters, with | between the quotations.
fn shown(text: Str, flags: [Bool]) -> Text {
  var listed = ""
  for (at, char) in unicode.char_indices(text) {
    if not flags[at] { continue }
    if not listed.is_empty() and not flags[at - 1] { listed.add("|") }
    listed.push_char(char)
  }

  listed
}

test "double and single marks, straight or curly, make a quotation" {
  expect quoted(`Say "one", “two”, 'three' or ‘four’.`) == `"one"|“two”|'three'|‘four’`
  expect quoted(`It says ("...and so on") or "stop. "`) == `"...and so on"|"stop. "`
  expect quoted(`Say "stop. "—or "—and so on".`) == `"stop. "|"—and so on"`
  expect quoted(`See **"the *form*"** or non-"standard" “box”es.`)
    == `"the *form*"|"standard"|“box”`
}

test "one quotation can hold another" {
  expect quoted(`Ann said "tick 'yes' now" today.`) == `"tick 'yes' now"`
  expect quoted(`Ann said ‘tick “yes” now’ today.`) == `‘tick “yes” now’`
}

test "one quotation can hold another in the same marks" {
  quotation = each(
    "“use the “form” prior to May”",
    `"use the "form" prior to May"`,
    "‘use the ‘form’ prior to May’",
    "'use the 'forms' prior to May'",
    "'use the 'forms' for your benefits'",
  )
  expect quoted("It says {quotation}. Obtain it.") == quotation
  expect quoted("It says {quotation} here.") == quotation
}

test "an apostrophe or an inch mark isn't a quotation mark" {
  expect quoted("Don't use the claimants' names, it’s rude.") == ""
  expect quoted("In the '90s the claimants' rights grew.") == ""
  expect quoted(`Use a 5" nail or a 6" one.`) == ""
  expect quoted("Tick ‘I don’t know’ here.") == "‘I don’t know’"
}

test "a plural possessive closes a quotation only if nothing clearer does" {
  expect quoted("Tick 'my parents' home' here.") == "'my parents' home'"
  expect quoted("Tick 'benefits' on your parents' form.") == "'benefits'"
  expect quoted("Tick 'benefits' or 'tax'.") == "'benefits'|'tax'"
}

test "a possessive before a stop doesn't stretch a quotation that has ended" {
  expect quoted("The 'terms' apply. You obtain it. It is the parents'.") == "'terms'"
  expect quoted("The ‘terms’ and ‘tax’ are the PARENTS’") == "‘terms’|‘tax’"
  expect quoted("Tick 'my parents' names'. Obtain it.") == "'my parents' names'"
  expect quoted("It says 'Stop. Ask your parents' advice'.") == "'Stop. Ask your parents' advice'"
}

test "an inch mark closes a quotation only if nothing clearer does" {
  expect quoted(`It says "use a 5" nail prior to May".`) == `"use a 5" nail prior to May"`
  expect quoted(`Tick "box 5" here. Obtain a nail of 6".`) == `"box 5"`
}

test "a quoted symbol or file ending doesn't stretch an earlier quotation" {
  expect quoted("Select 'Documents' and submit a '.pdf' file.") == "'Documents'|'.pdf'"
  expect quoted("Select 'Yes' now. Submit it. Fields marked '*' come first.") == "'Yes'|'*'"
}

test "two closing marks can look like a quoted symbol" {
  expect quoted(`It says "say "stop "." Obtain it.`) == `"say "stop "."`
  expect quoted(`It says "type "." here". Obtain it.`) == `"type "." here"`
}

test "a possessive after a bracket, or a curly mark for feet, doesn't stretch a quotation" {
  expect quoted("Select ‘Payments’ and submit it. Give your parent(s)’ income.") == "‘Payments’"
  expect quoted("Select ‘Yes’ and submit it. Build a 6’ fence.") == "‘Yes’"
}

test "a mark after a comma can open a quotation or close one, whatever marks touch it" {
  expect quoted(`Use "x","submit","é" here.`) == `"x"|"submit"|"é"`
  expect quoted(`He said,"*obtain* it" and,"'go' now" too.`) == `"*obtain* it"|"'go' now"`
  expect quoted(`*"Obtain it,"*he said.`) == `"Obtain it,"`
  expect quoted("In '24,'25 obtain the parents form.") == ""
}

test "a quotation can start straight after a comma, and hides nothing unless it's closed" {
  (text, length, expected) = each(
    (`He said,"obtain it" now.`, 3, ""),
    (`He said,'obtain it' now.`, 3, ""),
    (`He said,"obtain it now.`, 5, "obtain"),
    (`He said,'obtain it now.`, 5, "obtain"),
    (`"Pay it," he said, and obtain a "form".`, 5, "obtain"),
  )
  expect lengths(built_in(text)) == [length] and marks(built_in(text)) == expected
}

test "a mark that's never closed hides nothing" {
  expect quoted(`Say "one and so on.`) == ""
  expect quoted(`Say "one and then "two".`) == `"two"`
}

// The drawn texts are built from parts, so it's known which bytes are quoted.
type Sample { text: Text = "", flags: List<Bool> = [] }

fn Sample.add(edit self, part: Str, is_quoted: Bool) {
  @text.add(part)
  @flags.grow_by(part.size, is_quoted)
}

table Pair     | opening: Str | closing: Str {
  double       | "\""         | "\""
  curly_double | "“"          | "”"
  single       | "'"          | "'"
  curly_single | "‘"          | "’"
}

// What comes just outside a quotation's marks.
table Setting | before: Str | after: Str {
  plain       | ""          | ""
  comma       | ""          | ","
  stop        | ""          | "."
  brackets    | "("         | ")"
  bold        | "**"        | "**"
  dashes      | "so—"       | "—then"
  prefix      | "non-"      | ""
  after_comma | "said,"     | ""
  bold_comma  | "said,**"   | "**"
  new_line    | "says:\n"   | "\u{a0}"
}

table Wording | text: Str {
  plain       | "prior to May"
  accent      | "café"
  contraction | "don't say it’s so"
  decade      | "the '90s era"
  question    | "Why?"
  sentences   | "Stop. Wait."
  plural      | "terms"
  number      | "box 5"
  clause      | "pay it,"
  optional    | "form(s)"
}

table Gap    | text: Str {
  space      | " "
  sentence   | " now. "
  possessive | " now. It is the parents'. "
}

// A mark after these isn't always a quotation's.
const lookalikes: List<Text> = [
  "the parents' form",
  "the parents’ form",
  "the parent(s)' form",
  "the parent(s)’ form",
  "the **parents**' form",
  `a 5" nail`,
  "a 6' pole",
  "a 6’ pole",
]

// Guidance quotes these by themselves, when it says what to type or to look for.
const symbols: List<Text> = [
  "*", "**", "_", "?", "!", ".", ",", ";", ":", "/", "-", "—", ")", "]", "#", "£", ".pdf", "*.csv",
]

type Part = words(Wording) | quotation(Pair, Setting, List<Part>) | symbol(Pair, u8) | lookalike(u8)

// The marks can't show where 'the parents' terms' ends, nor tell 'my parents' and 'terms' now' from
// 'terms' and 'my parents' home'. So if a quotation holds a lookalike, or a symbol, whose marks
// could be closing ones too, it and those inside it end in a word that leaves no doubt.
fn Sample.add_part(edit self, part: Part, is_quoted: Bool, ends_clearly: Bool) {
  match part {
    :words(wording) => @add(wording.text, is_quoted)
    :lookalike(pick) => @add(lookalikes[pick % lookalikes.size], is_quoted)
    :symbol(pair, pick) => {
      @add("{pair.opening}{symbols[pick % symbols.size]}{pair.closing}", true)
      @add(" here", is_quoted)
    }
    :quotation(pair, setting, inside) => {
      @add(setting.before, is_quoted)
      @add("{pair.opening}see", true)
      for each in inside {
        @add(" ", true)
        @add_part(each, true, ends_clearly)
      }

      if ends_clearly { @add(" now", true) }
      @add(pair.closing, true)
      @add(setting.after, is_quoted)
    }
  }
}

fn has_lookalike(part: Part) -> Bool {
  match part {
    :words(_) => false
    :symbol(_, _) | :lookalike(_) => true
    :quotation(_, _, inside) => inside.any(has_lookalike)
  }
}

test "just the quotations that a text was built with are found" (parts: List<(Part, Gap)>) {
  var sample = Sample {}
  for (part, gap) in parts {
    sample.add_part(part, is_quoted: false, ends_clearly: has_lookalike(part))
    sample.add(gap.text, false)
  }

  expect shown(sample.text, quoted_bytes(sample.text)) == shown(sample.text, sample.flags)
  expect quoted_bytes(sample.text) == sample.flags
}
