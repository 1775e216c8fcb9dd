part of paragraphs

spec fn is_line_end(text: Str, at: Int) -> Bool {
  at == text.size or (0 <= at < text.size and text[at] == '\n')
}

spec fn line_start(text: Str, at: Int) -> Int {
  opaque

  decreases at
  claim if 0 <= at <= text.size {
    0 <= result <= at
      and (result == 0 or text[result - 1] == '\n')
      and every between in result..at { text[between] != '\n' }
  }

  if at <= 0 or at > text.size or text[at - 1] == '\n' { at } else { line_start(text, at - 1) }
}

spec fn line_end(text: Str, at: Int) -> Int {
  opaque

  decreases text.size - at
  claim if 0 <= at <= text.size {
    at <= result <= text.size
      and is_line_end(text, result)
      and every between in at..result { text[between] != '\n' }
  }

  if at < 0 or at >= text.size or text[at] == '\n' { at } else { line_end(text, at + 1) }
}
