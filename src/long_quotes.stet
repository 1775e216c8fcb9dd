// Finds quotations of several paragraphs. Each paragraph opens with a double mark, and only the
// last is closed.
import ./paragraphs
import ./quotes
import ./span { Span }

// Returns a flag for each byte of the text, which is true in such a quotation and on its marks.
pub fn quoted_bytes(text: Str) -> List<Bool> {
  claim result.size == text.size

  // Nothing is flagged unless it's between an opening double mark and a closing one.
  claim every at in 0..text.size {
    if result[at] { is_between_marks(text, at) }
  }

  // `open` has where each quotation that's carried on began, with the innermost last.
  var quoted = List.filled(text.size, false), open = List<Size>()
  all = paragraphs.find(text)
  for index, place in all {
    invariant quoted.size == text.size
    invariant every start in open { opens_at(text, start) }
    invariant every at in 0..text.size {
      if quoted[at] { is_between_marks(text, at) }
    }

    can_carry_on = all.get(index + 1) is some(next)
      and quotes.starts_with_opening(next.of(text))
      and paragraphs.are_running_text(text, place, next)
    if open.is_empty() and not can_carry_on { continue }

    marks = quotes.unpaired(place.of(text), is_carried_on: not open.is_empty())
    for end in marks.ends {
      invariant quoted.size == text.size
      invariant every start in open { opens_at(text, start) }
      invariant every at in 0..text.size {
        if quoted[at] { is_between_marks(text, at) }
      }

      prove closes_by(text, place.start + end)
      if open.pop() is some(start) { quoted[start..place.start + end].fill(true) }
    }

    for start in marks.starts { open.push(place.start + start) }
    if not can_carry_on { open.clear() }
  }

  quoted
}

spec fn is_between_marks(text: Str, at: Int) -> Bool {
  (any start in 0..=at { opens_at(text, start) })
    and any end in at + 1..=text.size { closes_by(text, end) }
}

spec fn opens_at(text: Str, at: Int) -> Bool {
  any place: Span {
    paragraphs.is_paragraph(text, place.start, place.end)
      and quotes.double_opens_at(place.of(text), at - place.start)
  }
}

spec fn closes_by(text: Str, end: Int) -> Bool {
  any place: Span {
    paragraphs.is_paragraph(text, place.start, place.end)
      and quotes.double_closes_by(place.of(text), end - place.start)
  }
}
