// The report that compares a document with its first draft. Both are checked against the same house
// style, so a difference always comes from the writing.
import unicode
import ./document { Document }
import ./findings { Findings, Kind, Warning }
import ./words

// The shortest length in each band.
const bands = [1, 11, 16, 21, 26, 31, 41]

pub fn write(first_draft: Str, draft: Document) -> Text {
  first = findings.check(first_draft, draft.house.value)
  (before, after) = (lengths(first), lengths(draft.found))
  sections = [
    "Plain language report\nA long sentence has over {draft.house.max_words} words. Quoted words aren't counted.",
    comparison(before, after, first, draft),
    "Each sentence's length\nFirst draft: {listed(before)}\nNow: {listed(after)}",
    warning_list(draft, is_open: true),
    warning_list(draft, is_open: false),
  ]
  "{sections.join("\n\n")}\n"
}

// A sentence that's all quotation is exempt, so it isn't counted.
fn lengths(found: Findings) -> List<Size> {
  found.sentences.map(each => each.length).filter(length => length > 0)
}

fn listed(sizes: [Size]) -> Text {
  if sizes.is_empty() { "none" } else { sizes.map(size => "{size}").join(", ") }
}

fn comparison(before: [Size], after: [Size], first: Findings, draft: Document) -> Text {
  var rows: List<List<Text>> = [
    ["", "First draft", "Now", "Change"],
    count_row("Sentences", before.size, after.size),
    count_row("Words", before.sum(), after.sum()),
    average_row(before, after),
    count_row("Longest sentence", before.max() else 0, after.max() else 0),
    ["", "", "", ""],
    ["Sentences of", "", "", ""],
  ]
  for index, low in bands {
    next = bands.get(index + 1)
    title = if next is some(above) {
      "  {low} to {above - 1} words"
    } else {
      "  {low} words or more"
    }

    rows.push(count_row(title, count_between(before, low, next), count_between(after, low, next)))
  }

  rows.append([["", "", "", ""], ["Open warnings", "", "", ""]])
  for kind in Kind.all {
    rows.push(
      count_row(
        "  {kind.title}",
        first.warnings.count(each => each.kind == kind),
        draft.open_count(kind),
      )
    )
  }

  rows.push(count_row("Dismissed warnings", 0, draft.dismissed_count()))
  unicode.format_table(rows, [:left, :right, :right, :right])
    .lines()
    .map(line => line.trim_end())
    .join("\n")
}

fn count_between(sizes: [Size], low: Int, above: Int?) -> Size {
  sizes.count(size => size >= low and size < (above else Int.max_value()))
}

fn count_row(title: Str, before: Int, after: Int) -> List<Text> {
  [title, "{before}", "{after}", "{sign(after - before)}{(after - before).abs()}"]
}

// The change is between the rounded figures, so that the row adds up.
fn average_row(before: [Size], after: [Size]) -> List<Text> {
  (first, now) = (average_in_tenths(before), average_in_tenths(after))
  change = if first is some(from) and now is some(to) {
    "{sign(to - from)}{decimal((to - from).abs())}"
  } else {
    "-"
  }

  ["Average length", first.map(decimal) else "-", now.map(decimal) else "-", change]
}

fn average_in_tenths(sizes: [Size]) -> Int? {
  if sizes.is_empty() { none } else { (sizes.sum() * 20 + sizes.size) / (sizes.size * 2) }
}

fn decimal(tenths: Int) -> Text { "{tenths / 10}.{tenths % 10}" }

fn sign(change: Int) -> Str {
  if change > 0 { "+" } else if change < 0 { "-" } else { "" }
}

fn warning_list(draft: Document, is_open: Bool) -> Text {
  var entries = List<Text>(), line = 1, counted_to = 0
  for warning in draft.found.warnings.filter(each => draft.is_open(each) == is_open) {
    line += draft.text[counted_to..warning.span.start].count("\n")
    counted_to = warning.span.start
    entries.push("Line {line}: {describe(draft, warning)}")
  }

  title = if is_open { "Open warnings" } else { "Dismissed warnings" }
  "{title}\n{if entries.is_empty() { "None." } else { entries.join("\n") }}"
}

fn describe(draft: Document, warning: Warning) -> Text {
  sentence = draft.sentence_of(warning)
  flagged = words.on_one_line(warning.span.of(draft.text))
  var entry = "{warning.kind.title}: “{flagged}”"
  if warning.kind is :long { entry.add(" ({sentence.length} words)") }
  if draft.reason(warning) is some(reason) {
    if warning.kind is not :long {
      entry.add("\n  Sentence: {words.on_one_line(sentence.span.of(draft.text))}")
    }

    entry.add("\n  Reason: {reason}")
  } else if draft.suggestions(warning) is [_, ..] {
    entry.add(" (try: {draft.suggestions(warning).join(", ")})")
  }

  entry
}
