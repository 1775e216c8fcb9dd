import ./findings { all_lengths, flagged }
import ./helpers { built_in, lengths, marks }

fn listed(text: Str) -> Text { find(text).map(each => each.of(text).trim()).join("|") }

test "a blank line ends a paragraph, and a line break doesn't" {
  expect listed("One\ntwo\n \t\nThree\n") == "One\ntwo|Three"
  expect listed("") == ""
}

test "a heading and each list item stand alone" {
  expect listed("## Apply\nBring:\n- a photo\n  of you\n* a bill\n12. Sign\n  3) Post")
    == "## Apply|Bring:|a photo\n  of you|a bill|Sign|Post"
}

test "a block quote is left out" {
  expect listed("It says:\n> one\n>two\nSo apply.") == "It says:|So apply."
}

test "headings and list items are measured apart, and marks aren't words" {
  expect all_lengths("# How to apply\nBring:\n- a bill - any kind\n1. Sign it.\n\n---")
    == [3, 1, 4, 2]
}

test "an underlined heading isn't part of the sentence below it" {
  expect all_lengths("How to apply\n{each("====", "---")}\nYou must send it.") == [3, 4]
}

test "a heading's number isn't a sentence" {
  expect all_lengths("## 1. Overview\n\n### 2.1. Who can apply") == [1, 3]
}

// What Markdown puts around a line of text, to make it stand alone.
table Markup | before: Str | after: Str {
  paragraph  | "\n"        | "\n"
  heading    | "# "        | ""
  closed     | "  ### "    | " ###"
  numbered   | "## 12. "   | ""
  subsection | "## 2.1.\t" | ""
  underlined | "\n"        | "\n==="
  dashed     | "\n"        | "\n --- "
  above_rule | "\n"        | "\n* * *"
  bullet     | "- "        | ""
  step       | "3. "       | ""
}

test "markup never adds a sentence or a word, or joins two sentences" (
  blocks: List<(Markup, u8, Bool)>,
) {
  var text = "", expected = List<Size>()
  for (markup, pick, has_prose_below) in blocks {
    length = 1 + Int(pick) % 4
    text.add("{markup.before}Go{" on".repeat(length - 1)}{markup.after}\n")
    expected.push(length)

    // Prose carries a list item on.
    if has_prose_below and markup is not :bullet | :step {
      text.add("Then wait\n")
      expected.push(2)
    }
  }

  expect all_lengths(text) == expected
}

test "a number that starts a line isn't always a list's" {
  expect listed("It began in\n2024. It pays\n3.5 times\n-2 more")
    == "It began in\n2024. It pays\n3.5 times\n-2 more"
}

test "each item of a lettered or numbered list is measured by itself" {
  [a, b, c] = each(
    ["(a)", "(b)", "(c)"],
    ["a)", "b)", "c)"],
    ["(i)", "(ii)", "(iii)"],
    ["(1)", "(2)", "(3)"],
    ["1.1.", "1.2.", "1.3."],
  )
  draft = built_in("""
    You can claim if:
    {a} you live in England or Wales for most of the year
    {b} you are over 18 and under State Pension age
    {c} you have less than £16,000 in savings
    """)
  expect lengths(draft) == [4, 11, 9, 7] and marks(draft) == ""
  expect lengths(built_in("1.2 million people claim.")) == [4]
}

const numerals = "i ii iii iv v vi vii viii ix x xi xii xiii xiv xv xvi xvii xviii xix xx"

type Label = letter(u8) | numeral(u8) | number(u16)
type Marker = in_brackets(Label) | half_bracket(Label) | dotted(u8, u8, List<u8>)

fn Label.text(self) -> Text {
  match self {
    :letter(pick) => "{Char('a' + pick % 26)}"
    :numeral(pick) => numerals.words().list()[pick % 20]
    :number(pick) => "{pick % 1000}"
  }
}

fn Marker.text(self) -> Text {
  match self {
    :in_brackets(label) => "({label.text()})"
    :half_bracket(label) => "{label.text()})"
    :dotted(first, second, more) => "{first}.{second}.{more.map(each => "{each}.").join("")}"
  }
}

test "any list's marker starts a sentence, and isn't a word" (items: List<(Marker, Bool, Bool)>) {
  var text = "You can if"
  for (marker, is_indented, has_tab) in items {
    text.add("\n{if is_indented { "  " } else { "" }}{marker.text()}")
    text.add("{if has_tab { "\t" } else { " " }}you go\non")
  }

  expect all_lengths(text) == [3] + items.map(_ => 3)
}

test "what only looks like a list's marker is a word" {
  word =
    each("(A)", "(ab)", "(xxi)", "(iiii)", "(vv)", "(II)", "(2024)", "(a", "((a)", "1.2", "1.2)")
  expect all_lengths("You can if\n{word} you go") == [6]
  expect all_lengths(
    each("You can if (a) you go", "You can if\n(a)you go", "You can if\n(a)\nyou go")
  ) == [6]
  expect all_lengths("You can if\n{each("a.", "2024.", ".1.", "(1.2.")} You go") == [4, 2]
}

test "each cell of a table is measured by itself" {
  draft = built_in("""
    | Your age | Weekly rate | How to claim |
    |---|---|---|
    | Under 25 and single | £71.70 | Online or by phone |
    | 25 or over and single | £90.50 | Online or by post |
    | In a couple | £142.25 | By phone only |
    """)
  expect lengths(draft) == [2, 2, 3, 4, 1, 4, 5, 1, 4, 3, 1, 3] and marks(draft) == ""

  row = built_in("| prior | to | You obtain £5. It is paid weekly. |")
  expect lengths(row) == [1, 1, 3, 4] and marks(row) == "obtain|is paid"
}

table Cell | text: Str                | sentences: List<Size> | marked: Str {
  empty    | ""                       | []                    | ""
  dashes   | ":--:"                   | []                    | ""
  words    | " in order "             | [2]                   | ""
  tight    | "to"                     | [1]                   | ""
  two      | " Purchase it. Go on é " | [2, 3]                | "jargon:Purchase|"
  escaped  | ` yes \| no `            | [2]                   | ""
  opening  | " “purchase "            | [1]                   | "jargon:purchase|"
  closing  | " it is sent” "          | [3]                   | "passive:is sent|"
  quoted   | " “purchase” it "        | [1]                   | ""
}

data Row { is_indented: Bool, cells: List<Cell>, is_closed: Bool, has_prose_below: Bool }

test "each cell has just its own sentences and warnings, whatever is beside it" (rows: List<Row>) {
  var text = "Pay a | b", expected: List<Size> = [3], marked = ""
  for row in rows {
    text.add(if row.is_indented { "\n  " } else { "\n" })
    text.add("|{row.cells.map(each => each.text).join("|")}{if row.is_closed { "|" } else { "" }}")
    for cell in row.cells {
      expected.extend(cell.sentences)
      marked.add(cell.marked)
    }

    if row.has_prose_below {
      text.add("\nThen wait")
      expected.push(2)
    }
  }

  expect all_lengths(text) == expected and flagged(text) == marked.trim_suffix("|")
}
