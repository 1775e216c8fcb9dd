import ./change { Change }
import ./editor { Editor }
import ./findings { check, flagged, style_file }
import ./helpers { built_in, lengths, marks }
import ./style

test "a quotation of several paragraphs is exempt for as long as it's closed" {
  (opening, closing) = each(("“", "”"), ("\"", "\""))
  var pad = Editor.new(built_in("""
    The Act says:

    {opening}You must obtain a licence.

    {opening}It is granted prior to May.{closing}

    You must obtain one.
    """))
  exempt = pad.draft.found
  expect lengths(pad.draft) == [3, 4] and marks(pad.draft) == "obtain"
  expect exempt.warnings[0].span.end == pad.draft.text.size - " one.".size

  pad.move_to(pad.draft.text.size - "\n\nYou must obtain one.".size)
  pad.delete_to(pad.previous_char())
  expect lengths(pad.draft) == [3, 5, 6, 4]
  expect marks(pad.draft) == "obtain|is granted|prior to|obtain"
  pad.undo()
  expect pad.draft.found == exempt
}

test "a quotation doesn't run into the next paragraph" {
  expect flagged("Say \"purchase.\n\nPurchase it\" now.") == "jargon:purchase|jargon:Purchase"
}

test "single marks don't carry a quotation on, and nor does a mark that isn't an opening one" {
  text = each(
    "‘Purchase it.\n\n‘Go.’",
    "'Purchase it.\n\n'Go.'",
    "‘Purchase it.\n\n“Go.”",
    "“Purchase it.\n\n‘Go.’",
    "“Purchase it.\n\n” Go.”",
    "\"Purchase it.\n\n\" Go.\"",
    "“Purchase it.\n\nSo “go.”",
  )
  expect flagged(text) == "jargon:Purchase"
}

test "a long quotation can hold others, and inch marks, and end in a number" {
  text = each(
    "“Purchase it.\n\n“Say “go” to purchase it.\n\n“Say \"box 5\" to purchase it.”",
    "“Purchase “it.\n\n“Go” and purchase it.”",
    "“Use a 5\" nail, type \"*\" and purchase it.\n\n“Go.”",
    "\"Purchase it.\n\n\"Purchase it in 2027\"",
  )
  expect flagged("{text} Purchase it.") == "jargon:Purchase"
}

test "a quotation that has closed at a number isn't carried on" {
  text = each("Tick \"box 5\"", "Say “tick \"box 5\" now”")
  expect flagged("{text} to purchase it.\n\n\"Go.\"") == "jargon:purchase"
}

// A quotation can run into or out of a block that `is_running`, but not past something else that's
// above it.
table Block    | before: Str | after: Str   | is_running: Bool | has_something_above: Bool {
  paragraph    | "\n"        | ""           | true             | false
  spaced       | "\n \n\n  " | ""           | true             | false
  wrapped      | "\n"        | "\nthen"     | true             | false
  bullet       | "- "        | ""           | true             | false
  lettered     | "  (a)\t"   | ""           | true             | false
  ruled_item   | "1. "       | "\n---"      | true             | false
  below_rule   | "\n* * *\n" | "\n___"      | true             | false
  below_quote  | "> So.\n"   | ""           | true             | true
  below_dashes | "|---|\n"   | ""           | true             | true
  below_bars   | "||\n"      | ""           | true             | true
  heading      | "# "        | ""           | false            | false
  numbered     | "## 2.1. "  | ""           | false            | false
  underlined   | "\n"        | "\nthen\n==" | false            | false
  dashed       | "\n"        | "\n --- "    | false            | false
  cell         | "| "        | " |"         | false            | false
  bare_cell    | "|"         | ""           | false            | false
}

// A block has "purchase" three times. It may have an opening mark before the first, a closing mark
// after that, and an opening mark before the last.
data Quoting { block: Block?, starts: Bool, closes: Bool, opens: Bool, is_curly: Bool }

fn Quoting.layout(self) -> Block { @block else :paragraph }

fn Quoting.text(self) -> Text {
  (opening, closing) = if @is_curly { ("“", "”") } else { ("\"", "\"") }
  first = "{if @starts { opening } else { "" }}purchase.{if @closes { closing } else { "" }}"
  "{@layout().before}{first} Purchase {if @opens { opening } else { "" }}purchase{@layout().after}\n"
}

// Says of each "purchase" whether it's quoted.
fn model_quoted(blocks: [Quoting]) -> List<Bool> {
  var quoted = List.filled(blocks.size * 3, false), open = List<Size>()
  for index, each in blocks {
    layout = each.layout()
    if not each.starts or not layout.is_running or layout.has_something_above { open.clear() }
    if each.starts and open.is_empty() { open.push(index * 3) }
    if each.closes and open.pop() is some(first) { quoted[first..=index * 3].fill(true) }
    if each.opens { open.push(index * 3 + 2) }
    if not layout.is_running { open.clear() }
  }

  quoted
}

fn written_out(blocks: [Quoting]) -> Text { blocks.map(each => each.text()).join("") }

test "just the words between an opening mark and its own closing mark are exempt" (
  blocks: List<Quoting>,
) {
  text = written_out(blocks)
  marked = check(text, style.parse(style_file)).warnings.map(each => each.span.start)
  expect text.lower_ascii().find_all_bytes("purchase").map(at => not marked.has(at))
    == model_quoted(blocks)
}

test "any change to a run of quotations gives the same as checking everything" (
  blocks: List<Quoting>,
  edits: List<(u16, u8, u8)>,
) {
  house = style.parse(style_file)
  var text = written_out(blocks.first_items(8)), found = check(text, house)
  typed = ["", "", "“", "”", "\"", "x", "\n", "\n\n", "\n\n“", "# ", "|", "\n--", "> "]
  for (place, size, pick) in edits.first_items(8) {
    chars = text.char_list().map(char => char.utf8_size())
    from = place % (chars.size + 1)
    removed = Span { start: chars[..from].sum(), end: chars.first_items(from + size % 4).sum() }
    change = Change { removed, inserted: typed[pick % typed.size] }
    change.apply(edit text)
    found = found.after(change, text, house)
    expect found == check(text, house)
  }
}
