// Splits a text into paragraphs, headings, list items and tables' cells, as Markdown does. No
// sentence runs from one into the next.
part proofs/paragraphs

import unicode
import ./lines
import ./span { Span }

pub type Line =
  | blank
  | block_quote
  | heading(marker_size: Size)
  | list_item(marker_size: Size)
  | row
  | prose

pub fn classify(line: Str) -> Line {
  claim if result is :heading(marker_size) | :list_item(marker_size) {
    marker_size < line.size and line.is_boundary(marker_size)
  }

  claim if result is :list_item(marker_size) { line[marker_size] is ' ' | '\t' }
  claim line.size > 0 or result is :blank
  claim if line.starts_with(">") { result is :block_quote }
  claim if line.starts_with("|") { result is :row }
  claim if line.size > 0 and line[0].is_letter() {
    result is :prose
      or (result is :list_item(marker_size)
        and 2 <= marker_size <= "xviii)".size
        and line[marker_size - 1] == ')')
  }

  // A heading's underline, or a rule across the page, ends a paragraph as an empty line does.
  if unicode.trim(line).trim_chars(rule_marks).is_empty() { return :blank }
  content = line.trim_start()
  if content.starts_with(">") { return :block_quote }
  if content.starts_with("|") { return :row }
  (marker, some(rest)) = content.cut_in(blanks) else return :prose
  if marker.bytes.all(byte => byte == '#') {
    (number, some(title)) = rest.trim_start().cut_in(blanks) else return :heading(0)
    return :heading(if is_section_number(number) { line.size - title.size - 1 } else { 0 })
  }

  if is_list_marker(marker) { :list_item(line.size - content.size + marker.size) } else { :prose }
}

const blanks = ascii_set(" \t")
const rule_marks = ascii_set("=-*_ \t")

// As "2." and "2.1." are. Its last stop would otherwise end a sentence.
fn is_section_number(word: Str) -> Bool {
  word.ends_with(".") and word.bytes.all(byte => byte.is_digit() or byte == '.')
}

// A longer number is more likely a year that a line happens to start with.
const max_item_digits = 3

fn is_list_marker(marker: Str) -> Bool {
  if marker is "-" | "*" | "+" | "•" { return true }
  if marker.strip_suffix(".") is some(number) {
    return is_item_number(number) or (number.has('.') and number.split('.').all(is_number))
  }

  label = (marker.strip_suffix(")") else return false).trim_prefix("(")
  is_item_number(label) or is_small_letter(label) or is_small_numeral(label)
}

fn is_number(word: Str) -> Bool { word.size > 0 and word.bytes.all(byte => byte.is_digit()) }

fn is_item_number(word: Str) -> Bool { word.size <= max_item_digits and is_number(word) }

fn is_small_letter(word: Str) -> Bool { word.bytes is ['a'..='z'] }

// These are the Roman numerals up to xx that have more than one letter.
fn is_small_numeral(word: Str) -> Bool {
  word is "ii" | "iii" | "iv" | "vi" | "vii" | "viii" | "ix" | "xi" | "xii" | "xiii" | "xiv" | "xv"
    | "xvi" | "xvii" | "xviii" | "xix" | "xx"
}

// Leaves out lists' markers, headings' numbers, and block quotes, which are exempt.
pub fn find(text: Str) -> List<Span> {
  claim span.are_in_order(result, text.size)
  claim every place: Span {
    result.has(place) == is_paragraph(text, place.start, place.end)
  }

  // No line of prose, heading, list item or cell is left out, and nothing in a block quote is let
  // in.
  claim every at in 0..text.size {
    text[at] == '\n'
      or is_content(text, at) == any place in result { place.start <= at < place.end }
  }

  var found = List<Span>(), start = 0, can_continue = false
  while start <= text.size {
    invariant 0 <= start <= text.size + 1 and (start == 0 or is_line_end(text, start - 1))
    invariant span.are_in_order(found, start - 1)
    invariant can_continue == (start > 0 and kind_at(text, start - 1) is :prose | :list_item(_))
    invariant if can_continue { found.size > 0 and found[found.size - 1].end == start - 1 }
    invariant every place in found {
      text.is_boundary(place.start)
        and starts_paragraph(text, place.start)
        and is_unbroken(text, place.start, place.end)
        and (is_line_end(text, place.end) or is_border(text, place.end))
        and (place.end == start - 1 or not carries_on(text, place.end))
    }

    invariant every at in 0..min(start, text.size) {
      text[at] == '\n'
        or is_content(text, at) == any place in found { place.start <= at < place.end }
    }

    invariant every at in 0..start {
      if starts_paragraph(text, at) {
        any place in found { place.start == at }
      }
    }

    end = lines.end(text, start)
    kind = classify(text[start..end])
    prove every at in start..=end { line_start(text, at) == start and line_end(text, at) == end }
    prove every at in start..=end { kind_at(text, at) == kind }
    match kind {
      :blank | :block_quote => {}
      :prose if can_continue => found[found.size - 1].end = end
      :prose => found.push(Span { start, end })
      :heading(marker_size) | :list_item(marker_size) =>
        found.push(Span { start: start + marker_size, end })
      :row => found.append(cells(text, Span { start, end }))
    }

    can_continue = kind is :prose | :list_item(_)
    start = end + 1
  }

  found
}

// Says whether a paragraph and the next are both prose or list items, with no block quote or table
// between them.
pub fn are_running_text(text: Str, place: Span, next: Span) -> Bool {
  gap = text[place.end..next.start]
  not gap.has('>')
    and not gap.has('|')
    and is_running_text(text, place)
    and is_running_text(text, next)
}

// Returns the prose or list item on the line that has this offset, in two parts. The first is its
// indent, and any marker with the spacing after that.
pub fn running_text_at(text: Str, at: Size) -> (Span, Span)? {
  claim if result is some((_, rest)) { is_in_paragraph_at(text, rest, at) }

  end = lines.end(text, at)
  place = try find(text).first_where(each => each.start <= end <= each.end)
  if not is_running_text(text, place) { return none }
  start = text[..place.end].skip(place.start, blanks)
  (Span { start: lines.start(text, place.start), end: start }, Span { start, end: place.end })
}

// `place` runs from after some spacing to the end of the prose or list item on the line at `at`.
pub spec fn is_in_paragraph_at(text: Str, place: Span, at: Int) -> Bool {
  any whole: Span {
    is_paragraph(text, whole.start, whole.end)
      and kind_at(text, whole.start) is :prose | :list_item(_)
      and whole.start <= line_end(text, at) <= whole.end
      and whole.start <= place.start <= place.end
      and place.end == whole.end
      and (place.start == 0 or text[place.start - 1] is ' ' | '\t' | '\n')
  }
}

fn is_running_text(text: Str, place: Span) -> Bool {
  match classify(lines.at(text, place.start)) {
    :list_item(_) => true
    :prose => underline_below(text, place.end) is none
    else => false
  }
}

// Says whether the line that starts here is in the same paragraph as the one above it.
pub fn continues_at(text: Str, start: Size) -> Bool {
  start > 0
    and classify(lines.starting_at(text, start)) is :prose
    and classify(lines.at(text, start - 1)) is :prose | :list_item(_)
}

// Returns none unless an underlined heading starts on the line that starts here.
pub fn underlined_level(text: Str, start: Size) -> Size? {
  var next = start
  while next <= text.size {
    line = lines.starting_at(text, next)
    if classify(line) is not :prose { break }
    next += line.size + 1
  }

  if next == start { none } else { underline_below(text, next - 1) }
}

// An underline makes a heading of the prose above it. If there's one below the line that ends here,
// this returns that heading's level.
fn underline_below(text: Str, end: Size) -> Size? {
  if end == text.size { return none }
  below = lines.starting_at(text, end + 1).trim()
  if not below.bytes.all(byte => byte == below[0]) { return none }
  match below.get(0) {
    some('=') => 1
    some('-') => 2
    else => none
  }
}

// Returns each stretch of the row that's between its bars.
fn cells(text: Str, row: Span) -> List<Span> {
  require row.end <= text.size
  claim span.are_in_order(result, row.end)
  claim every cell in result { is_cell(text, row, cell) }
  claim every at in row.start..row.end {
    is_bar(text, at) or any cell in result { cell.start <= at < cell.end }
  }

  var found = List<Span>(), start = row.start
  for at in row.start..row.end {
    invariant row.start <= start <= at and (start == row.start or is_bar(text, start - 1))
    invariant span.are_in_order(found, start)
    invariant every between in start..at { not is_bar(text, between) }

    if text[at] == '|' and (at == 0 or text[at - 1] != '\\') {
      if start < at { found.push(Span { start, end: at }) }
      start = at + 1
    }
  }

  if start < row.end { found.push(Span { start, end: row.end }) }
  found
}

spec fn is_cell(text: Str, row: Span, cell: Span) -> Bool {
  row.start <= cell.start < cell.end <= row.end
    and (cell.start == row.start or is_bar(text, cell.start - 1))
    and (cell.end == row.end or is_bar(text, cell.end))
    and every at in cell.start..cell.end { not is_bar(text, at) }
}

spec fn is_bar(text: Str, at: Int) -> Bool {
  0 <= at < text.size and text[at] == '|' and not (at > 0 and text[at - 1] == '\\')
}

spec fn is_border(text: Str, at: Int) -> Bool { is_bar(text, at) and kind_at(text, at) is :row }

// These define a paragraph by the lines in it and beside it, without reading from the top.
pub spec fn is_paragraph(text: Str, start: Int, end: Int) -> Bool {
  0 <= start < end <= text.size
    and text.is_boundary(start)
    and starts_paragraph(text, start)
    and is_unbroken(text, start, end)
    and (is_line_end(text, end) or is_border(text, end))
    and not carries_on(text, end)
}

spec fn starts_paragraph(text: Str, at: Int) -> Bool {
  0 <= at < text.size
    and if is_border(text, at - 1) {
      text[at] != '\n' and not is_border(text, at)
    } else {
      content_start(text, at) == at
        and not is_border(text, at)
        and not carries_on(text, line_start(text, at) - 1)
    }
}

spec fn is_unbroken(text: Str, start: Int, end: Int) -> Bool {
  every at in start..end {
    (not is_line_end(text, at) or carries_on(text, at)) and not is_border(text, at)
  }
}

// There's a line break here, and the paragraph goes on after it.
spec fn carries_on(text: Str, at: Int) -> Bool {
  0 <= at < text.size
    and text[at] == '\n'
    and kind_at(text, at) is :prose | :list_item(_)
    and kind_at(text, at + 1) is :prose
}

spec fn is_content(text: Str, at: Int) -> Bool {
  content_start(text, at) is some(start) and start <= at and not is_border(text, at)
}

// Where the text of the line at this offset starts, if it has any that's checked.
spec fn content_start(text: Str, at: Int) -> Int? {
  match kind_at(text, at) {
    :blank | :block_quote => none
    :prose | :row => line_start(text, at)
    :heading(marker_size) | :list_item(marker_size) => line_start(text, at) + marker_size
  }
}

spec fn kind_at(text: Str, at: Int) -> Line {
  if 0 <= at <= text.size {
    classify(text[line_start(text, at)..line_end(text, at)])
  } else {
    :blank
  }
}
