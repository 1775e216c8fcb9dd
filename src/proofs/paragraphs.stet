part of paragraphs

spec fn is_line_end(text: Str, at: Int) -> Bool {
  at == text.size or (0 <= at < text.size and text[at] == '\n')
}

spec fn line_start(text: Str, at: Int) -> Int {
  opaque

  decreases at
  claim if 0 <= at <= text.size {
    0 <= result <= at
      and (result == 0 or text[result - 1] == '\n')
      and every between in result..at { text[between] != '\n' }
  }

  if at <= 0 or at > text.size or text[at - 1] == '\n' { at } else { line_start(text, at - 1) }
}

spec fn line_end(text: Str, at: Int) -> Int {
  opaque

  decreases text.size - at
  claim if 0 <= at <= text.size {
    at <= result <= text.size
      and is_line_end(text, result)
      and every between in at..result { text[between] != '\n' }
  }

  if at < 0 or at >= text.size or text[at] == '\n' { at } else { line_end(text, at + 1) }
}

// This is an empty line, or one end of the text.
pub spec fn is_break(text: Str, at: Int) -> Bool {
  at == 0 or at == text.size or (0 < at < text.size and text[at - 1] == '\n' and text[at] == '\n')
}

// The paragraphs between two breaks don't depend on the rest of the text.
pub proof fn read_alone(text: Str, from: Size, to: Size, start: Int, end: Int) {
  require from <= start < to, is_break(text, from), is_break(text, to)
  claim is_paragraph(text, start, end) == is_paragraph(text[from..to], start - from, end - from)

  spec part = text[from..to]
  prove every at in from..=to {
    kind_at(text, at) == kind_at(part, at - from)
      and line_start(text, at) == from + line_start(part, at - from)
  }

  prove every at in from - 1..=to { carries_on(text, at) == carries_on(part, at - from) }
  prove every at in from - 1..=to { is_border(text, at) == is_border(part, at - from) }
  prove starts_paragraph(text, start) == starts_paragraph(part, start - from)
  prove if is_paragraph(text, start, end) { end <= to }
}
