// Splits a text into paragraphs, headings and list items, as Markdown does. No sentence or
// quotation runs from one into the next.
import unicode
import ./span { Span }

type Line = blank | block_quote | heading | list_item(marker_size: Size) | prose

fn classify(line: Str) -> Line {
  claim if result is :list_item(marker_size) { marker_size < line.size }
  claim line.size > 0 or result is :blank

  if unicode.trim(line).is_empty() { return :blank }
  content = line.trim_start()
  if content.starts_with(">") { return :block_quote }
  (marker, some(_)) = content.cut_in(blanks) else return :prose
  if marker.bytes.all(byte => byte == '#') { return :heading }
  if is_list_marker(marker) { :list_item(line.size - content.size + marker.size) } else { :prose }
}

const blanks = ascii_set(" \t")

// A longer number is more likely a year that a line happens to start with.
const max_item_digits = 3

fn is_list_marker(marker: Str) -> Bool {
  if marker is "-" | "*" | "+" | "•" { return true }
  number = marker.strip_suffix(".") else marker.strip_suffix(")") else return false
  1 <= number.size <= max_item_digits and number.bytes.all(byte => byte.is_digit())
}

// Leaves out lists' markers, and block quotes, which are exempt.
pub fn find(text: Str) -> List<Span> {
  claim span.are_in_order(result, text.size)

  var found = List<Span>(), start = 0, can_continue = false
  for line in text.split('\n') {
    invariant span.are_in_order(found, min(start, text.size))
    invariant start + _rest.remaining().sum(each => each.size + 1) == text.size + 1

    end = start + line.size
    kind = classify(line)
    match kind {
      :blank | :block_quote => {}
      :prose if can_continue => found[found.size - 1].end = end
      :prose | :heading => found.push(Span { start, end })
      :list_item(marker_size) => found.push(Span { start: start + marker_size, end })
    }

    can_continue = kind is :prose | :list_item(_)
    start = end + 1
  }

  found
}
