// Finds what's between quotation marks in a paragraph.
import unicode
import ./span { Span }
import ./words { char_at, char_before, is_word_char }

type Marks { straight: Char, opening: Char, closing: Char }

const all_marks = [
  Marks { straight: '"', opening: '“', closing: '”' },
  Marks { straight: '\'', opening: '‘', closing: '’' },
]

// Returns a flag for each byte, which is true in a quotation and on its marks. A quotation that
// isn't closed doesn't count, so a stray mark can't hide the warnings after it.
pub fn quoted_bytes(paragraph: Str) -> List<Bool> {
  claim result.size == paragraph.size

  var quoted = List.filled(paragraph.size, false)
  for marks in all_marks {
    for quotation in quotations(paragraph, marks) {
      for at in quotation.start..quotation.end { quoted[at] = true }
    }
  }

  quoted
}

fn quotations(text: Str, marks: Marks) -> List<Span> {
  var found = List<Span>(), start: Size? = none

  // The mark in 'your parents' home' may close the quotation, but only if no clearer one follows.
  var possible: Span? = none
  for (at, char) in unicode.char_indices(text) {
    if char != marks.straight and char != marks.opening and char != marks.closing { continue }
    end = at + char.utf8_size()
    if char == marks.opening or (char == marks.straight and can_open(text[..at], text[end..])) {
      if char is '\'' | '‘' and starts_with_decade(text[end..]) { continue }
      if possible.take() is some(quotation) { found.push(quotation) }
      start = at
    } else if start is some(opened) and can_close(text[end..]) {
      if char is '\'' | '’' and may_be_possessive(text[..at], text[end..]) {
        if possible is none { possible = Span { start: opened, end } }
      } else {
        found.push(Span { start: opened, end })
        (start, possible) = (none, none)
      }
    }
  }

  if possible is some(quotation) { found.push(quotation) }
  found
}

fn can_open(before: Str, after: Str) -> Bool {
  previous = char_before(before, before.size) else ' '
  next = char_at(after, 0) else ' '
  (previous.is_space() or previous is '(' | '[' | '—' | '–' | '/' | ':' | '*' | '_' | '"' | '“')
    and not next.is_space()
    and (next is not '.' | ',' | ';' | ':' | '!' | '?' | ')' or after.starts_with("..."))
}

// A mark with a letter after it is an apostrophe.
fn can_close(after: Str) -> Bool { not is_word_char(char_at(after, 0) else ' ') }

fn may_be_possessive(before: Str, after: Str) -> Bool {
  before.ends_with("s") and char_at(after, 0) is some(next) and next.is_space()
}

// As in "the '90s".
fn starts_with_decade(text: Str) -> Bool { text.bytes is ['0'..='9', '0', 's', ..] }
